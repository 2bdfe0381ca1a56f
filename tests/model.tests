// Loads small random sources in random orders, and compares each tree with that of a plain model
// which has the whole source in front of it.
import batchtree { Budget, Item, Loader, Reply, Request, Status, Tree }
import random

// With so few keys, most sources have repeats and loops.
const key_count = 7

type Ending = last | failure | back_to_second_page
type Listing { pages: List<List<Item<Int, Int>>>, ending: Ending }
type World { roots: List<Item<Int, Int>>, listings: List<Listing>, budget: Budget }

fn random_items(edit rng: random.Rng, count: Size) -> List<Item<Int, Int>> {
  List.filled_by(count, _ => Item {
    key: rng.below(key_count),
    value: rng.below(1000),
    is_leaf: rng.below(8) == 0,
  })
}

fn random_listing(edit rng: random.Rng) -> Listing {
  pages = List.filled_by(1 + rng.below(3), _ => {
    count = rng.below(3)
    random_items(edit rng, count)
  })

  ending: Ending = match rng.below(8) {
    0 => :failure
    1 if pages.size > 1 => :back_to_second_page
    else => :last
  }

  Listing { pages, ending }
}

fn random_world(edit rng: random.Rng) -> World {
  root_count = 1 + rng.below(3)
  max_nodes = root_count + rng.below(if rng.below(2) == 0 { 15 } else { 120 })
  max_depth: Size? = if rng.below(2) == 0 { rng.below(5) } else { none }
  World {
    roots: random_items(edit rng, root_count),
    listings: List.filled_by(key_count, _ => random_listing(edit rng)),
    budget: Budget { max_nodes, max_depth },
  }
}

fn World.reply(self, request: Request<Int>) -> Reply<Int, Int> {
  listing = @listings[request.parent]
  number = (request.cursor else "0").to_int() else panic("a cursor is a page's number")
  page = listing.pages.get(number) else return :failed("no page {number} of {request.parent}")
  if number + 1 < listing.pages.size { return :page(page, "{number + 1}") }
  match listing.ending {
    :last => :page(page, none)
    :failure => :page(page, "{number + 1}")
    :back_to_second_page => :page(page, "1")
  }
}

// A node, with the keys from its root down to itself.
type Row { path: List<Int>, value: Int, status: Status }

fn World.row(self, above: [Int], item: Item<Int, Int>) -> Row {
  var status = Status.loading
  if above.size == @budget.max_depth { status = :depth_limit }
  if above.has(item.key) { status = :cycle }
  if item.is_leaf { status = :leaf }
  Row { path: above + [item.key], value: item.value, status }
}

fn World.expected(self) -> List<Row> {
  var rows = @roots.map(root => @row([], root))
  for at in 0..@budget.max_nodes {
    if rows.get(at)?.status != :loading { continue }
    path = copy rows[at].path
    key = path[path.size - 1]
    listing = @listings[key]
    var status: Status = match listing.ending {
      :last => if listing.pages.all(page => page.is_empty()) { :leaf } else { :complete }
      :failure => :failed("no page {listing.pages.size} of {key}")
      :back_to_second_page => :repeated_cursor
    }

    // A full tree opens no more pages.
    for page in listing.pages {
      if rows.size == @budget.max_nodes { status = :node_limit }
      for child in page {
        if rows.size < @budget.max_nodes {
          rows.push(@row(path, child))
        } else {
          status = :node_limit
        }
      }
    }

    if listing.ending is :failure and rows.size == @budget.max_nodes { status = :node_limit }
    rows[at].status = status
  }

  rows
}

// Reads the tree from its roots down, so that its links are compared too.
fn rows_of(tree: Tree<Int, Int>) -> List<Row> {
  var rows =
    tree.roots().map(root => Row { path: [root.key], value: root.value, status: root.status })
  for at, node in tree.nodes {
    expect node.depth == rows[at].path.size - 1 and (node.parent is none) == (node.depth == 0)
    for child in tree.children(node) {
      expect child.parent == at
      rows.push(Row { path: rows[at].path + [child.key], value: child.value, status: child.status })
    }
  }

  rows
}

// Returns the requests worth making: each unfinished node's first missing page, from left to right,
// until the replies so far would fill the tree.
fn useful_requests(
  world: World,
  tree: Tree<Int, Int>,
  answered: Set<Request<Int>>,
) -> List<Request<Int>> {
  var useful = List<Request<Int>>(), size = tree.nodes.size
  for node in tree.nodes.filter(node => node.status is :loading) {
    size -= node.child_count
    var request = Request { parent: node.key }, visited = Set<Request<Int>>()
    while answered.has(request) and visited.add(request) {
      :page(children, next) = world.reply(request) else break
      size += children.size
      request.cursor = next else break
    }

    if size < world.budget.max_nodes and not answered.has(request) { useful.push_unique(request) }
  }

  useful
}

// Mixes asking, answering what's in flight, and answering what hasn't been asked.
fn load_at_random(world: World, edit rng: random.Rng) -> Tree<Int, Int> {
  var loader = Loader.new(world.roots, world.budget)
  var asked = Set<Request<Int>>(), answered = Set<Request<Int>>()
  loop {
    in_flight = asked.difference(answered).keys()
    if in_flight.is_empty() or rng.below(3) == 0 {
      max_size = 1 + rng.below(5)
      useful = useful_requests(world, loader.tree(), answered).filter(each => not asked.has(each))
      batch = loader.next_batch(max_size) else []
      expect batch == useful.first_items(max_size)
      if batch.is_empty() and in_flight.is_empty() { break }
      asked.extend(batch)
      continue
    }

    request = if rng.below(5) == 0 {
      page = rng.below(4)
      Request { parent: rng.below(key_count), cursor: if page == 0 { none } else { "{page}" } }
    } else {
      in_flight[rng.below(in_flight.size)]
    }

    if answered.add(request) { loader.receive(request, world.reply(request)) }
  }

  expect loader.is_done()
  loader.tree()
}

test "every order of replies gives the model's tree, from just the useful requests" (seed: u64) {
  var rng = random.new(seed)
  world = random_world(edit rng)
  tree = load_at_random(world, edit rng)
  expect rows_of(tree) == world.expected()
  expect load_at_random(world, edit rng) == tree
}

test "the random sources reach every way that a branch can end" {
  var rng = random.new(1), seen = List<Status>()
  for _ in 0..100 {
    for row in random_world(edit rng).expected() {
      seen.push_unique(if row.status is :failed(_) { :failed("") } else { row.status })
    }
  }

  expect seen.size == 7 and not seen.has(:loading)
}
