// Loads random sources in random orders, and compares each tree with that of a plain model
// which has the whole source in front of it.
import batchtree { Budget, Item, LimitLowered, Loader, Node, Reply, Request, Status, Tree }
import random
import ./random_caller { load_at_random }
import ./worlds { Shape, World }

// A node, with the keys from its root down to itself.
pub data Row { path: List<Int>, value: Int, status: Status, home: Size? = none }

fn World.row(self, above: [Int], item: Item<Int, Int>) -> Row {
  var status = Status.loading
  if above.size == @budget.max_depth { status = :depth_limit }
  if above.has(item.key) { status = :cycle }
  if item.is_leaf { status = :leaf }
  Row { path: above + [item.key], value: item.value, status }
}

// Adds a row to the tree. `unmarked` has the key of each row, or none for a marked leaf.
fn World.add_row(
  self,
  edit rows: List<Row>,
  edit unmarked: List<Int?>,
  above: [Int],
  item: Item<Int, Int>,
) {
  var row = @row(above, item)
  if @budget.expand_once and not item.is_leaf { row.home = unmarked.find(item.key) }
  if row.home is not none and row.status is not :cycle { row.status = :shared }
  rows.push(row)
  unmarked.push(if item.is_leaf { none } else { item.key })
}

pub fn expected_rows(world: World) -> List<Row> {
  var rows = List<Row>(), unmarked = List<Int?>()
  for root in world.roots { world.add_row(edit rows, edit unmarked, [], root) }
  for at in 0..world.budget.max_nodes {
    if rows.get(at)?.status != :loading { continue }
    path = copy rows[at].path
    key = path[path.size - 1]
    contents = world.by_key[key]
    var status: Status = match contents.ending {
      :no_cursor | :empty_cursor => if contents.pages.all(page => page.is_empty()) {
        :leaf
      } else {
        :complete
      }
      :failure => :failed("no page {contents.pages.size} of {key}")
      :back_to(_) => :repeated_cursor
    }

    // The first page was asked for with no cursor, so a loop back to it shows one page later.
    var pages = copy contents.pages
    if contents.ending is :back_to(0) { pages.push(contents.pages[0]) }

    // A full tree opens no more pages.
    for page in pages {
      if rows.size == world.budget.max_nodes { status = :node_limit }
      for child in page {
        if rows.size < world.budget.max_nodes {
          world.add_row(edit rows, edit unmarked, path, child)
        } else {
          status = :node_limit
        }
      }
    }

    if contents.ending is :failure and rows.size == world.budget.max_nodes { status = :node_limit }
    rows[at].status = status
  }

  rows
}

fn row_of(above: [Int], node: Node<Int, Int>) -> Row {
  Row { path: above + [node.key], value: node.value, status: node.status, home: node.home }
}

// Reads the tree from its roots down, so that its links are compared too.
fn rows_of(tree: Tree<Int, Int>) -> List<Row> {
  var rows = tree.roots().map(root => row_of([], root))
  for at, node in tree.nodes {
    expect node.position == at
    expect node.depth == rows[at].path.size - 1 and (node.parent is none) == (node.depth == 0)
    for child in tree.children(node) {
      expect child.parent == at
      rows.push(row_of(rows[at].path, child))
    }
  }

  rows
}

// What a key's pages have given, from the first one on with no gap, and the page after those.
type Arrived { children: List<Item<Int, Int>> = [], missing: Request<Int>? = none }

fn World.arrived(self, key: Int, answered: Set<Request<Int>>) -> Arrived {
  var arrived = Arrived {}, request = Request { parent: key }, visited = Set<Request<Int>>()
  while answered.has(request) and visited.add(request) {
    :page(children, next) = @reply(request) else break
    arrived.children.extend(children)
    if next is none or next == "" { break }
    request.cursor = next
  }

  if not answered.has(request) { arrived.missing = request }
  arrived
}

// Returns the requests worth making for the tree's own nodes: each unfinished one's first missing
// page, from left to right, until the replies so far would fill the tree.
pub fn useful_requests(
  world: World,
  tree: Tree<Int, Int>,
  answered: Set<Request<Int>>,
) -> List<Request<Int>> {
  var useful = List<Request<Int>>(), size = tree.nodes.size
  for node in tree.nodes.filter(node => node.status is :loading) {
    arrived = world.arrived(node.key, answered)
    size += arrived.children.size - node.child_count
    if size < world.budget.max_nodes and arrived.missing is some(request) {
      useful.push_unique(request)
    }
  }

  useful
}

// Returns the first missing page of every known place, with the depth of its key's shallowest.
// Returns nothing if the known places would fill the budget.
pub fn known_requests(world: World, answered: Set<Request<Int>>) -> Map<Request<Int>, Size> {
  var depths = Map<Request<Int>, Size>(), known = world.roots.map(root => world.row([], root))
  var expanded = Set<Int>()
  for at in 0..world.budget.max_nodes {
    row = copy (known.get(at) else return depths)
    if row.status is not :loading { continue }
    key = row.path[row.path.size - 1]
    if world.budget.expand_once and not expanded.add(key) { continue }
    arrived = world.arrived(key, answered)
    for child in arrived.children { known.push(world.row(row.path, child)) }
    if known.size >= world.budget.max_nodes { break }
    if arrived.missing is some(request) { _ = depths.get_or_insert(request, row.path.size - 1) }
  }

  Map()
}

// Whether a search from this node, by the steps that README.md gives, meets a gap.
pub fn leads_to_gap(tree: Tree<Int, Int>, start: Size) -> Bool {
  var seen = Set.of([start]), stack: List<Size> = [start]
  while stack.pop() is some(at) {
    node = tree.nodes[at]
    next: List<Size> = match node.status {
      :leaf | :complete => tree.children(node).map(child => child.position)
      :shared => [node.home else panic("a shared place has a home")]
      :cycle => places_down_to(tree, at).filter(above => tree.nodes[above].key == node.key)
      else => return true
    }

    for each in next {
      if seen.add(each) { stack.push(each) }
    }
  }

  false
}

pub fn expected_gaps(tree: Tree<Int, Int>) -> List<Bool> {
  List.filled_by(tree.nodes.size, at => leads_to_gap(tree, at))
}

test "every order of replies gives the model's tree, from just the requests that are due" (
  seed: u64,
) {
  var rng = random.new(seed)
  world = each(Shape.all).random_world(edit rng, each(false, true))
  tree = load_at_random(world, edit rng).tree
  expect rows_of(tree) == expected_rows(world)
  expect load_at_random(world, edit rng).tree == tree
}

test "raising the limits at any time gives the model's tree, from just the requests that are due" (
  seed: u64,
) {
  var rng = random.new(seed)
  world = each(Shape.all).random_world(edit rng, each(false, true))
  raises = 1 + rng.below(4)
  expect rows_of(load_at_random(world, edit rng, raises).tree) == expected_rows(world)
}

test "an empty cursor and no cursor give the same tree and the same requests" (seed: u64) {
  var rng = random.new(seed)
  world = each(Shape.all).random_world(edit rng, each(false, true))
  var without = copy world, same_rng = copy rng
  for edit contents in without.by_key {
    if contents.ending is :empty_cursor { contents.ending = :no_cursor }
  }

  raises = each(0, 2)
  expect load_at_random(world, edit rng, raises) == load_at_random(without, edit same_rng, raises)
}

// Returns the positions from a node's root down to itself. An outline is in the order of these.
pub fn places_down_to(tree: Tree<Int, Int>, at: Size) -> List<Size> {
  var places: List<Size> = [at]
  while tree.nodes[places[0]].parent is some(above) { places.insert(0, above) }
  places
}

test "a random tree reads the same depth first, upward and as an outline" (seed: u64) {
  var rng = random.new(seed)
  world = each(Shape.all).random_world(edit rng, each(false, true))
  tree = load_at_random(world, edit rng).tree
  rows = expected_rows(world)
  order = List.filled_by(rows.size, at => at).sorted_by(at => places_down_to(tree, at))
  expect tree.depth_first().map(node => copy node) == order.map(at => copy tree.nodes[at])

  var outline = ""
  for at in order {
    row = rows[at]
    expect tree.parent(tree.nodes[at])?.key == row.path.get(row.path.size - 2)
    mark = match row.status {
      :leaf | :complete => ""
      :shared if leads_to_gap(tree, at) => " [shared, has gaps]"
      else => " [{row.status}]"
    }

    outline.add("  ".repeat(row.path.size - 1) + "{row.value}{mark}\n")
  }

  expect tree.outline(node => "{node.value}") == outline
}

// Each key, with the key of its parent.
fn pairs_of(tree: Tree<Int, Int>) -> Set<(Int?, Int)> {
  Set.of(tree.nodes.map(node => (tree.parent(node)?.key, node.key)))
}

test "expanding each key once loses no key or link, and repeats no children" (seed: u64) {
  var rng = random.new(seed)
  var world = each(Shape.all).random_world(edit rng, false)
  world.budget.max_nodes = 300
  full = load_at_random(world, edit rng).tree
  world.budget.expand_once = true
  once = load_at_random(world, edit rng).tree
  if full.nodes.size < 300 { expect pairs_of(once) == pairs_of(full) }

  parents = once.nodes.filter(node => node.child_count > 0).map(node => node.key)
  expect Set.of(parents).size == parents.size
}

test "all that the source has below a node with no gaps is in the tree" (seed: u64) {
  var rng = random.new(seed)
  world = each(Shape.all).random_world(edit rng, each(false, true))
  tree = load_at_random(world, edit rng).tree
  gaps = tree.gaps()
  shown = Set.of(tree.nodes.map(node => node.key))

  // A leaf may be marked, so the search starts from the other nodes.
  var stack = tree.nodes
    .filter(node => not gaps[node.position] and node.status is not :leaf)
    .map(node => node.key)
  var seen = Set.of(stack)
  while stack.pop() is some(key) {
    expect world.by_key[key].ending is :no_cursor | :empty_cursor
    for item in world.by_key[key].pages.flat_map(page => copy page) {
      expect shown.has(item.key)
      if not item.is_leaf and seen.add(item.key) { stack.push(item.key) }
    }
  }
}

test "the random sources reach every way that a branch can end" {
  shape = each(Shape.all)
  expand_once = each(false, true)
  var rng = random.new(1), seen = List<Status>(), longest_path = 0
  for _ in 0..100 {
    for row in expected_rows(shape.random_world(edit rng, expand_once)) {
      seen.push_unique(if row.status is :failed(_) { :failed("") } else { row.status })
      if row.status is :cycle { longest_path = max(longest_path, row.path.size) }
    }
  }

  expect seen.size == 7 + Int(expand_once)
    and seen.has(:shared) == expand_once
    and not seen.has(:loading)
  if shape is :deep { expect longest_path > 25 }
}
