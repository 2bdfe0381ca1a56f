// Decides what to ask for next. It affects how much is fetched, and never what the tree holds.
import ./growth { Growth }
import ./source { Reply, Request }

// How far one key's pages have been followed.
type Listing<K: Key + Copy + Owned> {
  first_place: Size,     // The position of the first node that needs these pages.
  missing: Request<K>?,  // The first page with no reply, or none if the pages have ended.
  cursors: Set<Text> = Set(),
}

// A request that hasn't been handed out yet. The lower its place, the sooner the tree needs it.
type Due<K: Key + Copy + Owned> { place: Size, request: Request<K> }

pub type Planner<K: Key + Copy + Owned> {
  // The nodes before this position have been considered.
  horizon: Size = 0,
  listings: Map<K, Listing<K>> = Map(),
  due: Heap<Due<K>> = Heap(),
}

pub fn Planner.new() -> Planner<K> { Planner {} }

// Returns the request that the tree will need soonest, of those that haven't been made or answered.
pub fn Planner.next<K: Key + Copy + Owned, V: Copy + Owned>(
  edit self,
  growth: Growth<K, V>,
  replies: Map<Request<K>, Reply<K, V>>,
) -> Request<K>? {
  loop {
    while @due.pop(is_sooner) is some(due) {
      if not replies.has(due.request) { return due.request }
    }

    node = try growth.tree.nodes.get(@horizon)
    if node.status is :loading and not @listings.has(node.key) {
      @listings[node.key] = Listing { first_place: @horizon, missing: Request { parent: node.key } }
      @follow(node.key, replies)
    }

    @horizon += 1
  }
}

// Call this once a request's reply is in `replies`, since it may lead to another page.
pub fn Planner.note_reply<K: Key + Copy + Owned, V: Copy + Owned>(
  edit self,
  request: Request<K>,
  replies: Map<Request<K>, Reply<K, V>>,
) {
  listing = @listings.get(request.parent) else return
  if listing.missing == request { @follow(request.parent, replies) }
}

// Follows a key's pages as far as they have arrived, and queues the one after them.
fn Planner.follow<K: Key + Copy + Owned, V: Copy + Owned>(
  edit self,
  key: K,
  replies: Map<Request<K>, Reply<K, V>>,
) {
  edit listing = @listings[key]
  while listing.missing.take() is some(request) {
    reply = replies.get(request) else {
      @due.push(Due { place: listing.first_place, request }, is_sooner)
      listing.missing = request
      return
    }

    if reply is :page(_, some(cursor)) and listing.cursors.add(cursor) {
      listing.missing = Request { parent: key, cursor }
    }
  }
}

fn is_sooner<K: Key + Copy + Owned>(a: Due<K>, b: Due<K>) -> Bool { a.place < b.place }
