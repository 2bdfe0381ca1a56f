// Looks ahead of the tree, so that one slow branch doesn't hold up the requests of the others.
//
// A place is known if it's a root, or is listed by the pages that have arrived for a known place.
// The scout finds them all, and offers the page that each is missing, until they would fill the
// budget. It then stops for good, so it never finds many more places than the tree could hold.
import ./growth { Budget }
import ./number_set { NumberSet }
import ./numbering { Numbering }
import ./pager { Pager }
import ./source { Item, Reply, Request }

// An item without the caller's value.
type Child<K: Key + Copy + Owned> { key: K, is_leaf: Bool }

type Place<K: Key + Copy + Owned> {
  key: K,
  depth: Size,
  is_open: Bool,          // It isn't a marked leaf, a cycle or at the depth limit.
  above: NumberSet,       // The keys above it, for as long as it may get more children.
  child_count: Size = 0,  // How many of its key's children have been given a place below it.
}

// One key's pages, and the open places that use them.
type Listing<K: Key + Copy + Owned, V: Copy + Owned> {
  pager: Pager<K, V>,
  children: List<Child<K>> = [],
  places: List<Size> = [],
  depth: Size,  // That of its shallowest place.
}

type Due<K: Key + Copy + Owned> { depth: Size, request: Request<K> }

pub type Scout<K: Key + Copy + Owned, V: Copy + Owned> {
  budget: Budget,
  places: List<Place<K>> = [],  // In the order that they became known.
  visited: Size = 0,            // The open places before this position are in their key's listing.
  listings: Map<K, Listing<K, V>> = Map(),
  numbering: Numbering<K> = Numbering.new(),
  due: Heap<Due<K>> = Heap(),
}

pub fn Scout.new(roots: [Item<K, V>], budget: Budget) -> Scout<K, V> {
  var scout = Scout<K, V> { budget }
  for root in roots { scout.place(child_of(root), 0, :empty) }
  scout.explore(Map())
  scout
}

// Returns the shallowest missing page that's queued. It comes up again if a shallower place of its
// key is found, and the planner may offer it too.
pub fn Scout.next(edit self, replies: Map<Request<K>, Reply<K, V>>) -> Request<K>? {
  if not @has_room() { return none }
  while @due.pop(is_shallower) is some(due) {
    if not replies.has(due.request) { return due.request }
  }

  none
}

// Call this once a request's reply is in `replies`, since it may make more places known.
pub fn Scout.note_reply(edit self, request: Request<K>, replies: Map<Request<K>, Reply<K, V>>) {
  if not @has_room() or @listings.get(request.parent)?.pager.missing != request { return }

  // A key may have very many places, so they aren't told of an empty page that isn't the last.
  has_gained = @follow(request.parent, replies)
  listing = @listings[request.parent]
  if has_gained or listing.pager.missing is none {
    for at in copy listing.places { @add_children(at) }
  }

  @explore(replies)
}

fn Scout.has_room(self) -> Bool { @places.size < @budget.max_nodes }

// Visits each new place, and those that this makes known.
fn Scout.explore(edit self, replies: Map<Request<K>, Reply<K, V>>) {
  while @has_room() and @visited < @places.size {
    if @places[@visited].is_open {
      @join_listing(@visited, replies)
      @add_children(@visited)
    }

    @visited += 1
  }
}

fn Scout.join_listing(edit self, at: Size, replies: Map<Request<K>, Reply<K, V>>) {
  key = copy @places[at].key
  depth = @places[at].depth
  edit listing = @listings.get(key) else {
    @listings[key] = Listing { pager: Pager.new(key), places: [at], depth }
    _ = @follow(key, replies)
    return
  }

  listing.places.push(at)
  if depth < listing.depth {
    listing.depth = depth
    if listing.pager.missing is some(request) { @due.push(Due { depth, request }, is_shallower) }
  }
}

// Follows a key's pages as far as they have arrived, and queues the one after them. Returns whether
// they had any children.
fn Scout.follow(edit self, key: K, replies: Map<Request<K>, Reply<K, V>>) -> Bool {
  edit listing = @listings[key]
  found = listing.pager.follow(key, replies)
  for item in found { listing.children.push(child_of(item)) }
  if listing.pager.missing is some(request) {
    @due.push(Due { depth: listing.depth, request }, is_shallower)
  }

  not found.is_empty()
}

// Gives an open place the children that its key has gained since it last had any.
fn Scout.add_children(edit self, at: Size) {
  if not @has_room() { return }
  edit place = @places[at]
  listing = @listings[place.key]
  children = copy listing.children[place.child_count..]
  above = if children.is_empty() {
    NumberSet.empty
  } else {
    @numbering.plus(place.above, place.key)
  }

  depth = place.depth + 1
  place.child_count = listing.children.size
  if listing.pager.missing is none { place.above = :empty }  // This frees what no other shares.
  for child in children { @place(child, depth, above) }
}

fn Scout.place(edit self, child: Child<K>, depth: Size, above: NumberSet) {
  is_open =
    not child.is_leaf and not @numbering.has(above, child.key) and depth != @budget.max_depth
  @places.push(Place {
    key: child.key,
    depth,
    is_open,
    above: if is_open { above } else { :empty },
  })
}

fn child_of<K: Key + Copy + Owned, V: Copy + Owned>(item: Item<K, V>) -> Child<K> {
  Child { key: item.key, is_leaf: item.is_leaf }
}

fn is_shallower<K: Key + Copy + Owned>(a: Due<K>, b: Due<K>) -> Bool { a.depth < b.depth }
