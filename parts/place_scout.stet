// The scout for a load without `expand_once`, where a key's children are shown at each of its
// places. It lays out every known place, as the tree would, so that it can count them and see which
// are cycles.
part place_scout_coverage_rules, place_scout_rules

import ./growth { Budget }
import ./known_pages { Child, KnownPages, child_of }
import ./number_set { NumberSet }
import ./numbering { Numbering }
import ./scout_queue { ScoutQueue }
import ./source { Item, Reply, Request }

type Place<K: Key + Copy + Owned> {
  key: K,
  depth: Size,
  is_open: Bool,          // It isn't a marked leaf, a cycle or at the depth limit.
  above: NumberSet,       // The keys above it, for as long as it may get more children.
  child_count: Size = 0,  // How many of its key's children have been given a place below it.
  origin: ProofOnly<Origin<K>>,
  below: ProofOnly<List<Size>> = proof_only([]),  // The positions of its children.
}

// A key that has open places.
type OpenKey<K: Key + Copy + Owned, V: Copy + Owned> {
  known: KnownPages<K, V>,
  places: List<Size>,  // The positions of those places.
  depth: Size,         // That of the shallowest, which is where its missing page is queued.
}

pub type PlaceScout<K: Key + Copy + Owned, V: Copy + Owned> {
  pub readonly budget: Budget,
  places: List<Place<K>> = [],  // In the order that they became known.
  visited: Size = 0,            // The open places before this position have joined their keys.
  keys: Map<K, OpenKey<K, V>> = Map(),
  numbering: Numbering<K> = Numbering.new(),
  pub readonly queue: ScoutQueue<K> = ScoutQueue.new(),
  pub readonly roots: ProofOnly<List<Item<K, V>>>,
}

pub fn PlaceScout.new(
  roots: [Item<K, V>],
  budget: Budget,
  replies: Map<Request<K>, Reply<K, V>>,
) -> PlaceScout<K, V> {
  claim result.budget == budget and identical(result.roots, roots)
  claim result.is_sound(replies) and result.is_caught_up(replies) and result.queue.offered.size == 0

  var scout = PlaceScout<K, V> { budget, roots: proof_only(roots) }
  for number, root in roots {
    invariant scout.is_linked() and scout.places.size == number

    scout.place(child_of(root), none, :empty)
  }

  scout.explore(replies)
  scout
}

// Returns the shallowest missing page. It comes up again if a shallower place of its key is found.
pub fn PlaceScout.next(edit self, replies: Map<Request<K>, Reply<K, V>>) -> Request<K>? {
  if @has_room() { @queue.next(replies) } else { none }
}

// Call this once a request's reply is in `replies`, since it may make more places known.
pub fn PlaceScout.note_reply(
  edit self,
  request: Request<K>,
  replies: Map<Request<K>, Reply<K, V>>,
) {
  spec was_sound = (old self).is_sound(replies)
  spec was_caught_up = was_sound and (old self).is_caught_up_except(request, replies)

  claim terminates
  claim if was_sound { @is_sound(replies) }
  claim if was_caught_up { @is_caught_up(replies) }

  if not @has_room() or @keys.get(request.parent)?.known.pager.missing != request { return }

  // A key may have very many places, so they aren't told of an empty page that isn't the last.
  has_gained = @follow(request.parent, replies)
  entry = @keys[request.parent]
  if has_gained or entry.known.pager.missing is none {
    waiting = copy entry.places
    for number, at in waiting {
      invariant if was_sound { @is_sound(replies) }
      invariant if was_caught_up and @has_room() {
        every position, place in @places {
          if position < @visited and place.is_open and not waiting[number..].has(position) {
            place.child_count == @children_of(place.key).size
          }
        }
      }

      @add_children(at)
    }
  }

  @explore(replies)
}

fn PlaceScout.has_room(self) -> Bool { @places.size < @budget.max_nodes }

// Visits each new place, and those that this makes known.
fn PlaceScout.explore(edit self, replies: Map<Request<K>, Reply<K, V>>) {
  spec was_sound = (old self).is_sound(replies)
  spec was_on_track = was_sound and (old self).is_on_track(replies)

  claim if was_sound { @is_sound(replies) }
  claim if was_on_track { @is_caught_up(replies) }

  while @has_room() and @visited < @places.size {
    decreases @budget.max_nodes - @visited
    invariant if was_on_track { @is_on_track(replies) }

    if @places[@visited].is_open {
      @join_key(@visited, replies)
      @add_children(@visited)
    }

    @visited += 1
  }
}

// Adds an open place to those of its key. The key's missing page is due at its shallowest depth.
fn PlaceScout.join_key(edit self, at: Size, replies: Map<Request<K>, Reply<K, V>>) {
  claim if (old self).is_sound(replies) and old @places.get(at)?.is_open == true {
    @is_sound(replies)
  }

  claim if (old self).has_joined(at) { @has_joined(at + 1) }
  claim if (old self).has_joined(at) and (old self).has_added(at) { @has_added(at) }
  claim every other: K {
    if (old self).is_waiting_on(other, replies) { @is_waiting_on(other, replies) }
  }

  key = copy @places[at].key
  depth = @places[at].depth
  edit entry = @keys.get(key) else {
    @keys[key] = OpenKey { known: KnownPages.new(key), places: [at], depth }
    _ = @follow(key, replies)
    return
  }

  entry.places.push(at)
  if depth < entry.depth {
    entry.depth = depth
    if entry.known.pager.missing is some(request) { @queue.push(request, depth) }
  }
}

// Follows a key's pages as far as they have arrived, and queues the one after them. Returns whether
// they had any children.
fn PlaceScout.follow(edit self, key: K, replies: Map<Request<K>, Reply<K, V>>) -> Bool {
  claim if (old self).is_linked() { @is_linked() }
  claim if (old self).has_true_pages(replies) { @has_true_pages(replies) }
  claim if (old self).has_true_pages(replies) and (old self).has_true_queue(replies) {
    @has_true_queue(replies)
  }

  claim every other: K {
    if other == key or (old self).is_waiting_on(other, replies) { @is_waiting_on(other, replies) }
  }

  claim every other: K {
    @keys.get(other)?.places == (old @keys).get(other)?.places
      and if other != key or not result {
        @children_of(other).size == (old self).children_of(other).size
      }
  }

  edit entry = @keys[key]
  gained = entry.known.follow(key, replies)
  if entry.known.pager.missing is some(request) { @queue.push(request, entry.depth) }
  gained > 0
}

// Gives an open place the children that its key has gained since it last had any.
fn PlaceScout.add_children(edit self, at: Size) {
  spec was_ready = (old self).is_linked()
    and old @roots.size <= old @places.size
    and old @places.get(at)?.is_open == true

  claim if was_ready { @is_linked() }
  claim @has_grown(old self, at)
  claim if @has_room() and @places.get(at) is some(place) {
    place.child_count == @children_of(place.key).size
  }

  if not @has_room() { return }
  entry = @keys[@places[at].key]
  has_ended = entry.known.pager.missing is none
  children = copy entry.known.children[@places[at].child_count..]
  above = if children.is_empty() { NumberSet.empty } else { @keys_above_children(at) }
  for number, child in children {
    invariant if was_ready { @is_linked() }
    invariant @has_grown(old self, at)
    invariant @places[at].child_count == old @places[at].child_count + number

    @place(child, at, above)
  }

  if has_ended { @places[at].above = :empty }  // This frees what no other place shares.
}

// Returns this place's key and those above it.
fn PlaceScout.keys_above_children(edit self, at: Size) -> NumberSet {
  claim if (old self).knows_ancestors() { @knows_ancestors() }
  claim if (old self).knows_ancestors()
      and @places.get(at) is some(place)
      and place.is_open
      and not @is_finished(place) {
    @numbering.stands_for(result, @keys_down_to(at))
  }

  @numbering.plus(@places[at].above, @places[at].key)
}

// Adds a place. `above` has the keys of its parent and of those above that.
fn PlaceScout.place(edit self, child: Child<K>, parent: Size?, above: NumberSet) {
  spec was_ready = (old self).is_linked()
    and (old self).is_next(child, parent)
    and (old @numbering).stands_for(above, (old self).keys_down_to(parent))

  claim if was_ready { @has_true_places() }
  claim if was_ready { @has_true_children() }
  claim if was_ready { @knows_ancestors() }
  claim if was_ready { @has_true_users() }
  claim @has_grown(old self, parent) and @places.size == old @places.size + 1
  claim if parent is some(at) and (old @places).get(at) is some(was) {
    @places[at].child_count == was.child_count + 1
  }

  spec origin = @origin_of(child, parent)
  var depth: Size = 0
  if parent is some(at) {
    @places[at].child_count += 1
    @places[at].below = proof_only(@places[at].below + [@places.size])
    depth = @places[at].depth + 1
  }

  is_open =
    not child.is_leaf and not @numbering.has(above, child.key) and depth != @budget.max_depth
  @places.push(Place {
    key: child.key,
    depth,
    is_open,
    above: if is_open { above } else { :empty },
    origin: proof_only(origin),
  })
}
