// Loads random sources that are very deep and full of repeated keys. A node should take about as
// long as it does in a plain chain, however deep it is, wherever its key was seen before, and
// whatever order the replies come in.
import batchtree { Budget, Item, Loader, Request, Tree }
import random

const node_count = 300_000
const source_count = 12
const allowed_slowdown = 30  // Work that grows with a node's depth is hundreds of times slower.

data TooSlow { seed: Int, nodes: Size, limit: Duration }
data NotDeep { seed: Int, depth: Size }
data OrderMatters { seed: Int }
data WrongCycle { seed: Int, key: Int, depth: Size }

// A history, in which each key from 0 up leads to the next. The roots start at different points of
// it. A negative key is a side branch, which is one to four nodes long.
type Source { roots: List<Int>, children: List<List<Int>> }

fn Source.chain() -> Source {
  Source { roots: [0], children: List.filled_by(node_count, key => [key + 1]) }
}

fn Source.random(edit rng: random.Rng) -> Source {
  roots = List.filled_by(1 + rng.below(3), _ => rng.below(20_000))

  // Every branch passes through the keys from here on, so a link back to one is a cycle.
  shared = roots.max() else panic("there's a root")
  side_keys = 10.pow(rng.below(6))
  children = List.filled_by(shared + node_count, key => {
    var keys: List<Int> = [key + 1]
    if rng.below(2) == 0 { keys.push(-1 - rng.below(side_keys)) }
    if rng.below(2) == 0 and key >= shared { keys.push(shared + rng.below(key - shared + 1)) }
    rng.shuffle(edit keys)
    keys
  })

  Source { roots, children }
}

fn Source.children_of(self, key: Int) -> List<Int> {
  if key >= 0 { return @children[key] }
  if key % 4 == 0 { [] } else { [key - 1] }
}

fn items(keys: [Int]) -> List<Item<Int, Int>> { keys.map(key => Item { key, value: 0 }) }

// Which of the requests in flight is answered next. The last leaves whole branches waiting.
type Order = oldest | either | newest

// Returns the tree as far as it got in that time.
fn Source.load(self, limit: Duration, order: Order, edit rng: random.Rng) -> Tree<Int, Int> {
  started = Clock.monotonic()
  var loader = Loader.new(items(@roots), Budget { max_nodes: node_count })
  var in_flight = Deque<Request<Int>>()
  while Clock.monotonic() - started < limit and not loader.is_done() {
    for request in loader.next_batch(100) else [] { in_flight.push_back(request) }
    is_oldest = order is :oldest or (order is :either and rng.below(2) == 0)
    request = (if is_oldest { in_flight.pop_front() } else { in_flight.pop_back() }) else break
    loader.receive(request, :page(items(@children_of(request.parent)), none))
  }

  loader.tree()
}

// Finds the cycles another way, by keeping the keys above each node on a walk of the tree.
fn check_cycles(seed: Int, tree: Tree<Int, Int>) {
  var path = List<Int>(), above = Set<Int>()
  for node in tree.depth_first() {
    while path.size > node.depth and path.pop() is some(key) { _ = above.swap_remove(key) }
    if above.has(node.key) != (node.status is :cycle) {
      fail WrongCycle { seed, key: node.key, depth: node.depth }
    }

    if above.add(node.key) { path.push(node.key) }
  }
}

fn main() {
  chain = Source.chain()
  started = Clock.monotonic()
  var unused = random.new(0)
  _ = chain.load(1h, :oldest, edit unused)
  limit = (Clock.monotonic() - started) * allowed_slowdown

  for seed in 0..source_count {
    var rng = random.new(u64(seed))
    source = Source.random(edit rng)
    tree = source.load(limit, :oldest, edit rng)
    if tree.nodes.size < node_count { fail TooSlow { seed, nodes: tree.nodes.size, limit } }
    depth = tree.nodes[node_count - 1].depth
    if depth < 20_000 { fail NotDeep { seed, depth } }
    check_cycles(seed, tree)

    order: Order = if seed % 2 == 0 { :newest } else { :either }
    other = source.load(limit, order, edit rng)
    if other.nodes.size < node_count { fail TooSlow { seed, nodes: other.nodes.size, limit } }
    if other != tree { fail OrderMatters { seed } }
  }
}
