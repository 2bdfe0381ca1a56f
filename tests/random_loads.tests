// Loads random worlds in random orders, and compares the final trees with the model's. The calls on
// the way there are chosen in random_caller.tests, and checked in checked_load.tests.
import batchtree { Node, Status, Tree }
import random
import ./model { Row, expected_rows, leads_to_gap, places_down_to }
import ./random_caller { load_at_random }
import ./worlds { Shape }

fn row_of(above: [Int], node: Node<Int, Int>) -> Row {
  Row { path: above + [node.key], value: node.value, status: node.status, home: node.home }
}

// Reads the tree from its roots down, so that its links are compared too.
fn rows_of(tree: Tree<Int, Int>) -> List<Row> {
  var rows = tree.roots().map(root => row_of([], root))
  for at, node in tree.nodes {
    expect node.position == at
    expect node.depth == rows[at].path.size - 1 and (node.parent is none) == (node.depth == 0)
    for child in tree.children(node) {
      expect child.parent == at
      rows.push(row_of(rows[at].path, child))
    }
  }

  rows
}

test "every order of replies gives the model's tree, from just the requests that are due" (
  seed: u64,
) {
  var rng = random.new(seed)
  world = each(Shape.all).random_world(edit rng, each(false, true))
  tree = load_at_random(world, edit rng).tree
  expect rows_of(tree) == expected_rows(world)
  expect load_at_random(world, edit rng).tree == tree
}

test "raising the limits at any time gives the model's tree, from just the requests that are due" (
  seed: u64,
) {
  var rng = random.new(seed)
  world = each(Shape.all).random_world(edit rng, each(false, true))
  raises = 1 + rng.below(4)
  expect rows_of(load_at_random(world, edit rng, raises).tree) == expected_rows(world)
}

test "an empty cursor and no cursor give the same tree and the same requests" (seed: u64) {
  var rng = random.new(seed)
  world = each(Shape.all).random_world(edit rng, each(false, true))
  var without = copy world, same_rng = copy rng
  for edit contents in without.by_key {
    if contents.ending is :empty_cursor { contents.ending = :no_cursor }
  }

  raises = each(0, 2)
  expect load_at_random(world, edit rng, raises) == load_at_random(without, edit same_rng, raises)
}

test "a random tree reads the same depth first, upward and as an outline" (seed: u64) {
  var rng = random.new(seed)
  world = each(Shape.all).random_world(edit rng, each(false, true))
  tree = load_at_random(world, edit rng).tree
  rows = expected_rows(world)
  order = List.filled_by(rows.size, at => at).sorted_by(at => places_down_to(tree, at))
  expect tree.depth_first().map(node => copy node) == order.map(at => copy tree.nodes[at])

  var outline = ""
  for at in order {
    row = rows[at]
    expect tree.parent(tree.nodes[at])?.key == row.path.get(row.path.size - 2)
    mark = match row.status {
      :leaf | :complete => ""
      :shared if leads_to_gap(tree, at) => " [shared, has gaps]"
      else => " [{row.status}]"
    }

    outline.add("  ".repeat(row.path.size - 1) + "{row.value}{mark}\n")
  }

  expect tree.outline(node => "{node.value}") == outline
}

// Each key, with the key of its parent.
fn pairs_of(tree: Tree<Int, Int>) -> Set<(Int?, Int)> {
  Set.of(tree.nodes.map(node => (tree.parent(node)?.key, node.key)))
}

test "expanding each key once loses no key or link, and repeats no children" (seed: u64) {
  var rng = random.new(seed)
  var world = each(Shape.all).random_world(edit rng, false)
  world.budget.max_nodes = 300
  full = load_at_random(world, edit rng).tree
  world.budget.expand_once = true
  once = load_at_random(world, edit rng).tree
  if full.nodes.size < 300 { expect pairs_of(once) == pairs_of(full) }

  parents = once.nodes.filter(node => node.child_count > 0).map(node => node.key)
  expect Set.of(parents).size == parents.size
}

test "all that the source has below a node with no gaps is in the tree" (seed: u64) {
  var rng = random.new(seed)
  world = each(Shape.all).random_world(edit rng, each(false, true))
  tree = load_at_random(world, edit rng).tree
  gaps = tree.gaps()
  shown = Set.of(tree.nodes.map(node => node.key))

  // A leaf may be marked, so the search starts from the other nodes.
  var stack = tree.nodes
    .filter(node => not gaps[node.position] and node.status is not :leaf)
    .map(node => node.key)
  var seen = Set.of(stack)
  while stack.pop() is some(key) {
    expect world.by_key[key].ending is :no_cursor | :empty_cursor
    for item in world.by_key[key].pages.flat_map(page => copy page) {
      expect shown.has(item.key)
      if not item.is_leaf and seen.add(item.key) { stack.push(item.key) }
    }
  }
}

test "the random sources reach every way that a branch can end" {
  shape = each(Shape.all)
  expand_once = each(false, true)
  var rng = random.new(1), seen = List<Status>(), longest_path = 0
  for _ in 0..100 {
    for row in expected_rows(shape.random_world(edit rng, expand_once)) {
      seen.push_unique(if row.status is :failed(_) { :failed("") } else { row.status })
      if row.status is :cycle { longest_path = max(longest_path, row.path.size) }
    }
  }

  expect seen.size == 7 + Int(expand_once)
    and seen.has(:shared) == expand_once
    and not seen.has(:loading)
  if shape is :deep { expect longest_path > 25 }
}
