// Loads a million nodes with `expand_once`, from sources that are deep or heavily shared, and finds
// their gaps. Work that grew with the square of their size would take hours.
import batchtree { Budget, Item, Loader, Reply, Request }
import random

const million = 1_000_000
const time_limit = 60s  // For each load. They take a few seconds at most.
const slow = -1

data Unexpected { load: Text, nodes: Size, gaps: Size }
data TooSlow { load: Text }

// The root is 0, and a key's children are at its position. The last key may fail.
type Source { name: Text, children: List<List<Int>>, does_last_fail: Bool = false }

fn items(keys: [Int]) -> List<Item<Int, Int>> { keys.map(key => Item { key, value: 0 }) }

fn Source.reply(self, key: Int) -> Reply<Int, Int> {
  if @does_last_fail and key == @children.size - 1 { return :failed("gone") }
  :page(items(@children[key]), none)
}

type Order =
  | newest_first  // Each reply is asked for, and the oldest requests are left waiting.
  | backward      // In the other two, the replies come from a cache.
  | shuffled

// The tree waits on a slow root, which is answered last.
fn Source.load(self, order: Order, expected_gaps: Size, max_depth: Size? = none) {
  load = "{@name}, {order.name}"
  started = Clock.monotonic()
  budget = Budget { max_nodes: 2 * million, max_depth, expand_once: true }
  var loader = Loader.new(items([slow, 0]), budget), rng = random.new(1), waiting = List<Int>()
  if order is not :newest_first { waiting = List.filled_by(@children.size, key => key) }
  if order is :shuffled { rng.shuffle(edit waiting) }
  loop {
    while order is :newest_first and loader.next_batch(100) is some(batch) {
      waiting.append(batch.map(request => request.parent).filter(key => key != slow))
    }

    key = waiting.pop() else break
    loader.receive(Request { parent: key }, @reply(key))
    if Clock.monotonic() - started > time_limit { fail TooSlow { load } }
  }

  loader.receive(Request { parent: slow }, :page([], none))
  loaded = Clock.monotonic()
  nodes = loader.tree().nodes.size
  gaps = loader.tree().gaps().count(has_gaps => has_gaps)
  links = @children.sum(keys => keys.size)
  if not loader.is_done() or nodes != 2 + links or nodes < million or gaps != expected_gaps {
    fail Unexpected { load, nodes, gaps }
  }

  if Clock.monotonic() - started > time_limit { fail TooSlow { load } }
  Console.print("{load}: {loaded - started}, and {Clock.monotonic() - loaded} for the gaps")
}

// Every reply but the slow root's comes while the tree may only have its roots. One raise then has
// the whole source to look ahead through, and another has the whole tree to grow again.
fn Source.raise(self) {
  load = "{@name}, raised"
  budget = Budget { max_nodes: 2, max_depth: 0, expand_once: true }
  var loader = Loader.new(items([slow, 0]), budget)
  for key in reverse 0..@children.size { loader.receive(Request { parent: key }, @reply(key)) }

  started = Clock.monotonic()
  loader.raise_limits(2 * million, million)
  loader.receive(Request { parent: slow }, :page([], none))
  loader.raise_limits(2 * million, none)
  took = Clock.monotonic() - started
  nodes = loader.tree().nodes.size
  if not loader.is_done() or nodes != 2 + @children.sum(keys => keys.size) {
    fail Unexpected { load, nodes, gaps: loader.tree().gaps().count(has_gaps => has_gaps) }
  }

  if took > time_limit { fail TooSlow { load } }
  Console.print("{load}: {took}")
}

// Each step of a stair has a side branch that leads to one long chain. Answered from the bottom up,
// each side branch gives all of the chain a shorter way.
fn ever_shorter_ways(steps: Size, length: Size) -> Source {
  chain = 2 * steps
  children = List.filled_by(chain + length, key => {
    next: List<Int> = if key >= chain {
      if key + 1 < chain + length { [key + 1] } else { [] }
    } else if key % 2 == 1 {
      [chain]
    } else {
      if key + 2 < chain { [key + 1, key + 2] } else { [key + 1] }
    }

    next
  })

  Source { name: "ever shorter ways", children }
}

fn main() {
  // Each level has two keys, and both are children of both keys above them.
  rungs = List.filled_by(million / 2 + 3, key => {
    first = (key + 1) / 2 * 2 + 1
    if key <= million / 2 { [first, first + 1] } else { List<Int>() }
  })

  ladder = Source { name: "a ladder", children: rungs }
  for order in Order.all { ladder.load(order, 0) }
  ladder.load(:newest_first, 0, max_depth: million)

  // Each key leads on and back, so the failure at the far end is a gap for all but the slow root.
  links = List.filled_by(million / 2 + 1, key => {
    if key < million / 2 { [key + 1, key / 2] } else { List<Int>() }
  })

  loops = Source { name: "loops before a failure", children: links, does_last_fail: true }
  for order in Order.all { loops.load(order, million + 1) }

  everything = List.filled(1000, List.filled_by(1000, key => key))
  mesh = Source { name: "all linked to all", children: everything }
  for order in Order.all { mesh.load(order, 0) }

  stair = ever_shorter_ways(200_000, 400_000)
  for order in Order.all { stair.load(order, 0) }

  for source in [ladder, loops, mesh, stair] { source.raise() }
}
