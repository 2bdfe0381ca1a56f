// Looks ahead of the tree, so that one slow branch doesn't hold up the requests of the others.
//
// A place is known if it's a root, or is listed by the pages that have arrived for a known place.
// The scout finds them all, and offers the page that each is missing, until they would fill the
// budget. It then stops for good, so it never finds many more places than the tree could hold.
part coverage_rules, key_rules, key_scout, scout_rules

import ./growth { Budget }
import ./known_pages { Child, KnownPages, child_of }
import ./number_set { NumberSet }
import ./numbering { Numbering }
import ./paging { has_no_empty_cursor }
import ./scout_queue { ScoutQueue }
import ./source { Item, Reply, Request }

type Place<K: Key + Copy + Owned> {
  key: K,
  depth: Size,
  is_open: Bool,          // It isn't a marked leaf, a cycle or at the depth limit.
  above: NumberSet,       // The keys above it, for as long as it may get more children.
  child_count: Size = 0,  // How many of its key's children have been given a place below it.
  origin: ProofOnly<Origin<K>>,
  below: ProofOnly<List<Size>> = proof_only([]),  // The positions of its children.
}

// One key's pages, and the open places that use them.
type Listing<K: Key + Copy + Owned, V: Copy + Owned> {
  known: KnownPages<K, V>,
  places: List<Size> = [],
  // That of its shallowest place. With `expand_once` and no depth limit, it's that of its first.
  depth: Size,
}

pub type Scout<K: Key + Copy + Owned, V: Copy + Owned> {
  pub readonly budget: Budget,
  places: List<Place<K>> = [],  // In the order that they became known. `expand_once` needs none.
  visited: Size = 0,            // The open places before this position are in their key's listing.
  listings: Map<K, Listing<K, V>> = Map(),
  listed_count: Size,  // The roots, and the children of each listing once.
  numbering: Numbering<K> = Numbering.new(),
  pub readonly queue: ScoutQueue<K> = ScoutQueue.new(),
  pub readonly roots: ProofOnly<List<Item<K, V>>>,
}

pub fn Scout.new(
  roots: [Item<K, V>],
  budget: Budget,
  replies: Map<Request<K>, Reply<K, V>>,
) -> Scout<K, V> {
  claim result.budget == budget and identical(result.roots, roots)
  claim result.is_sound(replies) and result.is_caught_up(replies) and result.queue.offered.size == 0

  var scout = Scout<K, V> { budget, listed_count: roots.size, roots: proof_only(roots) }
  if budget.expand_once {
    scout.reach(roots.map(root => child_of(root)), 0, replies)
    return scout
  }

  for number, root in roots {
    invariant scout.is_linked() and scout.places.size == number

    scout.place(child_of(root), none, :empty)
  }

  scout.explore(replies)
  scout
}

// Returns the shallowest missing page that's queued. It comes up again if a shallower place of its
// key is found, and the planner may offer it too.
pub fn Scout.next(edit self, replies: Map<Request<K>, Reply<K, V>>) -> Request<K>? {
  spec was_sound = (old self).is_sound(replies)

  claim terminates
  claim if was_sound { @is_sound(replies) }
  claim if (old self).is_caught_up(replies) { @is_caught_up(replies) }
  claim @queue.offered
    == if result is some(request) { old @queue.offered + [request] } else { old @queue.offered }
  claim if result is none and @has_room() { @work_left() == 0 }
  claim if result is some(request) {
    not replies.has(request) and @work_left() < (old self).work_left()
  }

  claim if was_sound and result is some(request) { @is_wanted(request, replies) }
  claim if was_sound and has_no_empty_cursor(replies) { result?.cursor != "" }

  if @has_room() { @queue.next(replies) } else { none }
}

// Call this once a request's reply is in `replies`, since it may make more places known.
pub fn Scout.note_reply(edit self, request: Request<K>, replies: Map<Request<K>, Reply<K, V>>) {
  spec was_sound = (old self).is_sound(replies)
  spec was_caught_up = was_sound and (old self).is_caught_up_except(request, replies)

  claim terminates
  claim if was_sound { @is_sound(replies) }
  claim if was_caught_up { @is_caught_up(replies) }

  if not @has_room() or @listings.get(request.parent)?.known.pager.missing != request { return }
  if @budget.expand_once { return @reach_new_children(request.parent, replies) }

  // A key may have very many places, so they aren't told of an empty page that isn't the last.
  has_gained = @follow(request.parent, replies)
  listing = @listings[request.parent]
  if has_gained or listing.known.pager.missing is none {
    waiting = copy listing.places
    for number, at in waiting {
      invariant if was_sound { @is_sound(replies) }
      invariant if was_caught_up and @has_room() {
        every position, place in @places {
          if position < @visited and place.is_open and not waiting[number..].has(position) {
            place.child_count == @children_of(place.key).size
          }
        }
      }

      @add_children(at)
    }
  }

  @explore(replies)
}

fn Scout.has_room(self) -> Bool {
  (if @budget.expand_once { @listed_count } else { @places.size }) < @budget.max_nodes
}

// Visits each new place, and those that this makes known.
fn Scout.explore(edit self, replies: Map<Request<K>, Reply<K, V>>) {
  require not @budget.expand_once

  spec was_sound = (old self).is_sound(replies)
  spec was_on_track = was_sound and (old self).is_on_track(replies)

  claim if was_sound { @is_sound(replies) }
  claim if was_on_track { @is_caught_up(replies) }

  while @has_room() and @visited < @places.size {
    decreases @budget.max_nodes - @visited
    invariant if was_sound { @is_sound(replies) }
    invariant if was_on_track { @is_on_track(replies) }

    if @places[@visited].is_open {
      @join_listing(@visited, replies)
      @add_children(@visited)
    }

    @visited += 1
  }
}

// Adds an open place to its key's listing. The key's missing page is due at its shallowest depth.
fn Scout.join_listing(edit self, at: Size, replies: Map<Request<K>, Reply<K, V>>) {
  require not @budget.expand_once

  claim if (old self).is_sound(replies) and old @places.get(at)?.is_open == true {
    @is_sound(replies)
  }

  claim if (old self).has_joined(at) { @has_joined(at + 1) }
  claim if (old self).has_joined(at) and (old self).has_added(at) { @has_added(at) }
  claim every other: K {
    if (old self).is_waiting_on(other, replies) { @is_waiting_on(other, replies) }
  }

  key = copy @places[at].key
  depth = @places[at].depth
  edit listing = @listings.get(key) else {
    @listings[key] = Listing { known: KnownPages.new(key), places: [at], depth }
    _ = @follow(key, replies)
    return
  }

  listing.places.push(at)
  if depth < listing.depth {
    listing.depth = depth
    if listing.known.pager.missing is some(request) { @queue.push(request, depth) }
  }
}

// Follows a key's pages as far as they have arrived, and queues the one after them. Returns whether
// they had any children.
fn Scout.follow(edit self, key: K, replies: Map<Request<K>, Reply<K, V>>) -> Bool {
  claim if (old self).is_linked() { @is_linked() }
  claim if (old self).has_true_listings(replies) { @has_true_listings(replies) }
  claim if (old self).has_true_listings(replies) and (old self).has_true_queue(replies) {
    @has_true_queue(replies)
  }

  claim every other: K {
    if other == key or (old self).is_waiting_on(other, replies) { @is_waiting_on(other, replies) }
  }

  claim every other: K {
    @listings.get(other)?.places == (old @listings).get(other)?.places
      and if other != key or not result {
        @children_of(other).size == (old self).children_of(other).size
      }
  }

  claim @has_followed(old self, key)
  claim if (old self).is_counted() { @is_counted() }

  edit listing = @listings[key]
  gained = listing.known.follow(key, replies)
  @listed_count += gained
  if listing.known.pager.missing is some(request) { @queue.push(request, listing.depth) }
  gained > 0
}

// Gives an open place the children that its key has gained since it last had any.
fn Scout.add_children(edit self, at: Size) {
  require not @budget.expand_once

  spec was_ready = (old self).is_linked()
    and old @roots.size <= old @places.size
    and old @places.get(at)?.is_open == true

  claim if was_ready { @is_linked() }
  claim @has_grown(old self, at)
  claim if @has_room() and @places.get(at) is some(place) {
    place.child_count == @children_of(place.key).size
  }

  if not @has_room() { return }
  listing = @listings[@places[at].key]
  has_ended = listing.known.pager.missing is none
  children = copy listing.known.children[@places[at].child_count..]
  above = if children.is_empty() { NumberSet.empty } else { @keys_above_children(at) }
  for number, child in children {
    invariant if was_ready { @is_linked() }
    invariant @has_grown(old self, at)
    invariant @places[at].child_count == old @places[at].child_count + number

    @place(child, at, above)
  }

  if has_ended { @places[at].above = :empty }  // This frees what no other place shares.
}

// Returns this place's key and those above it.
fn Scout.keys_above_children(edit self, at: Size) -> NumberSet {
  claim if (old self).knows_ancestors() { @knows_ancestors() }
  claim if (old self).knows_ancestors()
      and @places.get(at) is some(place)
      and place.is_open
      and not @is_finished(place) {
    @numbering.stands_for(result, @keys_down_to(at))
  }

  @numbering.plus(@places[at].above, @places[at].key)
}

// Adds a place. `above` has the keys of its parent and of those above that.
fn Scout.place(edit self, child: Child<K>, parent: Size?, above: NumberSet) {
  spec was_ready = (old self).is_linked()
    and (old self).is_next(child, parent)
    and (old @numbering).stands_for(above, (old self).keys_down_to(parent))

  claim if was_ready { @has_true_places() }
  claim if was_ready { @has_true_children() }
  claim if was_ready { @knows_ancestors() }
  claim if was_ready { @has_true_users() }
  claim @has_grown(old self, parent) and @places.size == old @places.size + 1
  claim if parent is some(at) and (old @places).get(at) is some(was) {
    @places[at].child_count == was.child_count + 1
  }

  spec origin = @origin_of(child, parent)
  var depth: Size = 0
  if parent is some(at) {
    @places[at].child_count += 1
    @places[at].below = proof_only(@places[at].below + [@places.size])
    depth = @places[at].depth + 1
  }

  is_open =
    not child.is_leaf and not @numbering.has(above, child.key) and depth != @budget.max_depth
  @places.push(Place {
    key: child.key,
    depth,
    is_open,
    above: if is_open { above } else { :empty },
    origin: proof_only(origin),
  })
}
