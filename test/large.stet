// Loads large trees of awkward shapes. Work that grew with the square of their size would take
// hours.
import batchtree { Budget, Item, Loader, Reply, Request }

const million = 1_000_000
const time_limit = 60s  // For each shape. They take a few seconds at most.
const slow = -2

type Answer = Reply<Int, Int>
data Unexpected { shape: Text, nodes: Size, requests: Size }
data NoGaps { shape: Text }
data Moved { shape: Text, position: Size }
data TooSlow { shape: Text, nodes: Size }

fn page(first: Int, count: Size, take next: Text? = none) -> Answer {
  :page(List.filled_by(count, i => Item { key: first + i, value: 0 }), next)
}

fn page_number(request: Request<Int>) -> Int {
  (request.cursor else "0").to_int() else panic("a cursor is a page's number")
}

// Grows a tree of a million nodes from the root 0. It does that again beside a slow root, so that
// all that's known has to be asked about before any of it is in the tree.
fn load(shape: Str, batch_size: Int, max_requests: Size, source: fn(Request<Int>) -> Answer) {
  load_from([0], shape, batch_size, max_requests, source)
  load_from([slow, 0], "{shape}, beside a slow root", batch_size, max_requests + 1, source)
}

// Takes every batch that's ready, and then answers them backward, so that most replies have to
// wait. The key `slow` has no children, and is only answered once there's nothing else to ask.
fn load_from(
  roots: [Int],
  shape: Str,
  batch_size: Int,
  max_requests: Size,
  source: fn(Request<Int>) -> Answer,
) {
  started = Clock.monotonic()
  var loader = Loader.new(roots.map(key => Item { key, value: 0 }), Budget { max_nodes: million })
  var requests = 0, rounds = 0, held = List<Request<Int>>()
  while not loader.is_done() {
    var in_flight = List<Request<Int>>()
    while loader.next_batch(batch_size) is some(batch) { in_flight.append(batch) }
    if in_flight.is_empty() { loader.receive(held.pop() else break, :page([], none)) }
    for request in reverse in_flight {
      if request.parent == slow {
        held.push(request)
      } else {
        loader.receive(request, source(request))
      }
    }

    requests += in_flight.size
    rounds += 1
    if Clock.monotonic() - started > time_limit {
      fail TooSlow { shape, nodes: loader.tree().nodes.size }
    }
  }

  nodes = loader.tree().depth_first().size
  if not loader.is_done() or nodes != million or requests > max_requests {
    fail Unexpected { shape, nodes, requests }
  }

  // The tree is full, so some branch was cut, and the last root leads to it.
  if not loader.tree().gaps()[roots.size - 1] { fail NoGaps { shape } }
  if Clock.monotonic() - started > time_limit { fail TooSlow { shape, nodes } }

  Console.print("{shape}: {requests} requests, {rounds} rounds, {Clock.monotonic() - started}")
  show_more(edit loader, shape)
}

// Makes room for a few more nodes, and takes the first batch, which has the whole tree to go over.
fn show_more(edit loader: Loader<Int, Int>, shape: Str) {
  places = loader.tree().nodes.map(node => (node.key, node.parent))
  started = Clock.monotonic()
  loader.raise_limits(million + 1000, none)
  _ = loader.next_batch(100)
  took = Clock.monotonic() - started
  if took > time_limit { fail TooSlow { shape, nodes: loader.tree().nodes.size } }
  for position, place in places {
    node = loader.tree().nodes[position]
    if (node.key, node.parent) != place { fail Moved { shape, position } }
  }

  Console.print("  and {took} to raise the limit")
}

fn main() {
  load("bushy", 100, 111_111, request => page(request.parent * 10 + 1, 10))
  load("chain", 100, million, request => page(request.parent + 1, 1))
  load("wide", 1, million, request => if request.parent == 0 {
    page(1, million - 2)
  } else {
    page(million, if request.parent == million - 2 { 1 } else { 0 })
  })

  // Each of 1,000 parents has pages without end. Following them all would take ten million
  // requests. The 100,000 children on their first pages are known in time to be asked about too.
  load("endless pages", 100, 200_000, request => if request.parent == 0 {
    page(1, 1000)
  } else {
    number = page_number(request)
    page((min(request.parent, 1001) * million + number) * 100, 100, "{number + 1}")
  })

  // The first child's last page leads back to its middle one, and the second child fills the tree.
  half = million / 2
  load("a long loop of pages", 100, million - 1, request => match request.parent {
    0 => page(1, 2)
    1 => {
      number = page_number(request) + 1
      next = if number < half { number } else { half / 2 }
      :page([Item { key: 3, value: 0, is_leaf: true }], "{next}")
    }
    2 => page(3, half - 3)
    else => :page([], none)
  })

  // Each level has two keys, and both are children of both keys above them.
  load("diamonds", 100, 40, request => page(request.parent / 2 * 2 + 2, 2))
  load("all linked to all", 100, 30, _ => page(0, 30))

  // One key has half a million places, which all wait through its 10,000 empty pages. Its last page
  // fills the tree at the first place, so the tree only reads them once.
  load("many places behind empty pages", 100, 10_002, request => match request.parent {
    0 => :page(List.filled(half, Item { key: 1, value: 0 }), none)
    else => {
      number = page_number(request)
      if number < 10_000 { page(2, 0, "{number + 1}") } else { page(2, half) }
    }
  })

  // In the rest, a key comes up again far below where it was first seen, so it could be a cycle.
  load("1,000 levels that link home", 100, 1000, request => {
    next = Item { key: request.parent + 1, value: 0 }
    :page([next] + List.filled(999, Item { key: 0, value: 0 }), none)
  })

  load("a long history with one dependency", 100, half + 1, request => match request.parent {
    -1 => :page([], none)
    else => :page([Item { key: request.parent + 1, value: 0 }, Item { key: -1, value: 0 }], none)
  })

  load("a long history with one slow dependency", 100, half + 1, request => {
    :page([Item { key: slow, value: 0 }, Item { key: request.parent + 1, value: 0 }], none)
  })

  // One branch is 100,000 commits ahead of the other, and they share the rest.
  load("two branches of a history", 100, 600_001, request => match request.parent {
    0 => :page([Item { key: 1, value: 0 }, Item { key: 100_001, value: 0 }], none)
    else => page(request.parent + 1, 1)
  })
}
