// A plain, slow model of a load, which has the whole source in front of it. It says what the tree
// should be, which requests are due, and which nodes have gaps.
import batchtree { Item, Request, Status, Tree }
import ./worlds { World }

// A node, with the keys from its root down to itself.
pub data Row { path: List<Int>, value: Int, status: Status, home: Size? = none }

fn World.row(self, above: [Int], item: Item<Int, Int>) -> Row {
  var status = Status.loading
  if above.size == @budget.max_depth { status = :depth_limit }
  if above.has(item.key) { status = :cycle }
  if item.is_leaf { status = :leaf }
  Row { path: above + [item.key], value: item.value, status }
}

// Adds a row to the tree. `unmarked` has the key of each row, or none for a marked leaf.
fn World.add_row(
  self,
  edit rows: List<Row>,
  edit unmarked: List<Int?>,
  above: [Int],
  item: Item<Int, Int>,
) {
  var row = @row(above, item)
  if @budget.expand_once and not item.is_leaf { row.home = unmarked.find(item.key) }
  if row.home is not none and row.status is not :cycle { row.status = :shared }
  rows.push(row)
  unmarked.push(if item.is_leaf { none } else { item.key })
}

// Returns the final tree, level by level.
pub fn expected_rows(world: World) -> List<Row> {
  var rows = List<Row>(), unmarked = List<Int?>()
  for root in world.roots { world.add_row(edit rows, edit unmarked, [], root) }
  for at in 0..world.budget.max_nodes {
    if rows.get(at)?.status != :loading { continue }
    path = copy rows[at].path
    key = path[path.size - 1]
    contents = world.by_key[key]
    var status: Status = match contents.ending {
      :no_cursor | :empty_cursor => if contents.pages.all(page => page.is_empty()) {
        :leaf
      } else {
        :complete
      }
      :failure => :failed("no page {contents.pages.size} of {key}")
      :back_to(_) => :repeated_cursor
    }

    // The first page was asked for with no cursor, so a loop back to it shows one page later.
    var pages = copy contents.pages
    if contents.ending is :back_to(0) { pages.push(contents.pages[0]) }

    // A full tree opens no more pages.
    for page in pages {
      if rows.size == world.budget.max_nodes { status = :node_limit }
      for child in page {
        if rows.size < world.budget.max_nodes {
          world.add_row(edit rows, edit unmarked, path, child)
        } else {
          status = :node_limit
        }
      }
    }

    if contents.ending is :failure and rows.size == world.budget.max_nodes { status = :node_limit }
    rows[at].status = status
  }

  rows
}

// What a key's pages have given, from the first one on with no gap, and the page after those.
type Arrived { children: List<Item<Int, Int>> = [], missing: Request<Int>? = none }

fn World.arrived(self, key: Int, answered: Set<Request<Int>>) -> Arrived {
  var arrived = Arrived {}, request = Request { parent: key }, visited = Set<Request<Int>>()
  while answered.has(request) and visited.add(request) {
    :page(children, next) = @reply(request) else break
    arrived.children.extend(children)
    if next is none or next == "" { break }
    request.cursor = next
  }

  if not answered.has(request) { arrived.missing = request }
  arrived
}

// Returns the requests worth making for the tree's own nodes: each unfinished one's first missing
// page, from left to right, until the replies so far would fill the tree.
pub fn useful_requests(
  world: World,
  tree: Tree<Int, Int>,
  answered: Set<Request<Int>>,
) -> List<Request<Int>> {
  var useful = List<Request<Int>>(), size = tree.nodes.size
  for node in tree.nodes.filter(node => node.status is :loading) {
    arrived = world.arrived(node.key, answered)
    size += arrived.children.size - node.child_count
    if size < world.budget.max_nodes and arrived.missing is some(request) {
      useful.push_unique(request)
    }
  }

  useful
}

// Returns the first missing page of every known place, with the depth of its key's shallowest.
// Returns nothing if the known places would fill the budget.
pub fn known_requests(world: World, answered: Set<Request<Int>>) -> Map<Request<Int>, Size> {
  var depths = Map<Request<Int>, Size>(), known = world.roots.map(root => world.row([], root))
  var expanded = Set<Int>()
  for at in 0..world.budget.max_nodes {
    row = copy (known.get(at) else return depths)
    if row.status is not :loading { continue }
    key = row.path[row.path.size - 1]
    if world.budget.expand_once and not expanded.add(key) { continue }
    arrived = world.arrived(key, answered)
    for child in arrived.children { known.push(world.row(row.path, child)) }
    if known.size >= world.budget.max_nodes { break }
    if arrived.missing is some(request) { _ = depths.get_or_insert(request, row.path.size - 1) }
  }

  Map()
}

// Whether a search from this node, by the steps that README.md gives, meets a gap.
pub fn leads_to_gap(tree: Tree<Int, Int>, start: Size) -> Bool {
  var seen = Set.of([start]), stack: List<Size> = [start]
  while stack.pop() is some(at) {
    node = tree.nodes[at]
    next: List<Size> = match node.status {
      :leaf | :complete => tree.children(node).map(child => child.position)
      :shared => [node.home else panic("a shared place has a home")]
      :cycle => places_down_to(tree, at).filter(above => tree.nodes[above].key == node.key)
      else => return true
    }

    for each in next {
      if seen.add(each) { stack.push(each) }
    }
  }

  false
}

pub fn expected_gaps(tree: Tree<Int, Int>) -> List<Bool> {
  List.filled_by(tree.nodes.size, at => leads_to_gap(tree, at))
}

// Returns the positions from a node's root down to itself. An outline is in the order of these.
pub fn places_down_to(tree: Tree<Int, Int>, at: Size) -> List<Size> {
  var places: List<Size> = [at]
  while tree.nodes[places[0]].parent is some(above) { places.insert(0, above) }
  places
}
