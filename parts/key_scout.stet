// The scout for a load with `expand_once`, where a key's children are shown once. It keeps no
// places. It visits a key once any of its unmarked places is known to be above the depth limit, and
// again if a shallower one could bring more keys within that limit.
part key_scout_rules

import ./growth { Budget }
import ./known_pages { Child, KnownPages, child_of }
import ./scout_queue { ScoutQueue }
import ./source { Item, Reply, Request }

type VisitedKey<K: Key + Copy + Owned, V: Copy + Owned> {
  known: KnownPages<K, V>,
  depth: Size,  // The depth of its latest visit.
}

pub type KeyScout<K: Key + Copy + Owned, V: Copy + Owned> {
  pub readonly budget: Budget,
  keys: Map<K, VisitedKey<K, V>> = Map(),
  listed_count: Size,  // The roots, and the children of each visited key once.
  pub readonly queue: ScoutQueue<K> = ScoutQueue.new(),
  pub readonly roots: ProofOnly<List<Item<K, V>>>,
}

pub fn KeyScout.new(
  roots: [Item<K, V>],
  budget: Budget,
  replies: Map<Request<K>, Reply<K, V>>,
) -> KeyScout<K, V> {
  claim result.budget == budget and identical(result.roots, roots)
  claim result.is_sound(replies) and result.is_caught_up(replies) and result.queue.offered.size == 0

  var scout = KeyScout<K, V> { budget, listed_count: roots.size, roots: proof_only(roots) }
  scout.reach(roots.map(root => child_of(root)), 0, replies)
  scout
}

pub fn KeyScout.next(edit self, replies: Map<Request<K>, Reply<K, V>>) -> Request<K>? {
  if @has_room() { @queue.next(replies) } else { none }
}

// Call this once a request's reply is in `replies`. It follows that key's pages, and goes on to the
// children that they add.
pub fn KeyScout.note_reply(edit self, request: Request<K>, replies: Map<Request<K>, Reply<K, V>>) {
  spec was_sound = (old self).is_sound(replies)
  spec was_caught_up = was_sound and (old self).is_caught_up_except(request, replies)

  claim terminates
  claim if was_sound { @is_sound(replies) }
  claim if was_caught_up { @is_caught_up(replies) }

  if not @has_room() { return }
  key = request.parent
  entry = @keys.get(key) else return
  if entry.known.pager.missing != request { return }

  had = entry.known.children.size
  depth = entry.depth + 1
  @follow(key, replies)
  found = copy @keys[key].known.children[had..]
  proof knowledge_grows(old self, self)
  proof children_are_known(self, key)
  prove if was_caught_up { @has_reached_all_but(found, [], depth) }
  @reach(found, depth, replies)
}

fn KeyScout.has_room(self) -> Bool { @listed_count < @budget.max_nodes }

// Visits these places, which are all at one depth, and then what they lead to. It goes level by
// level, so one call goes over no key twice.
fn KeyScout.reach(
  edit self,
  take first: List<Child<K>>,
  first_depth: Size,
  replies: Map<Request<K>, Reply<K, V>>,
) {
  spec was_sound = (old self).is_sound(replies) and (old self).are_known(old first, first_depth)
  spec was_on_track = (old self).has_reached_all_but(old first, [], first_depth)
    and every key: K { (old self).is_waiting_on(key, replies) }

  claim if was_sound { @is_sound(replies) }
  claim if was_on_track { @is_caught_up(replies) }

  var level = first, depth = first_depth
  while @has_room() and not level.is_empty() and depth < (@budget.max_depth else Int.max_value()) {
    decreases (
      max(0, (@budget.max_depth else 0) - depth),
      max(0, @budget.max_nodes - @listed_count),
      level.size,
    )
    invariant if was_sound { @is_sound(replies) and @are_known(level, depth) }
    invariant if was_on_track { @has_reached_all_but(level, [], depth) }
    invariant if was_on_track {
      every key: K { @is_waiting_on(key, replies) }
    }

    level = @visit_level(level, depth, replies)
    depth += 1
  }
}

// Returns the places one level down that are new, or shallower than they were.
fn KeyScout.visit_level(
  edit self,
  level: [Child<K>],
  depth: Size,
  replies: Map<Request<K>, Reply<K, V>>,
) -> List<Child<K>> {
  spec was_sound = (old self).is_sound(replies)
    and (old self).are_known(level, depth)
    and (old self).is_above_limit(depth)
  spec was_on_track = (old self).has_reached_all_but(level, [], depth)

  claim if was_sound { @is_sound(replies) and @are_known(result, depth + 1) }
  claim if was_on_track { @has_reached_all_but(result, [], depth + 1) }
  claim every key: K {
    if (old self).is_waiting_on(key, replies) { @is_waiting_on(key, replies) }
  }

  claim if @budget.max_depth is none { @listed_count == old @listed_count + result.size }

  var below = List<Child<K>>()
  for number, child in level {
    invariant if was_sound { @are_known(level, depth) and @are_known(below, depth + 1) }
    invariant if was_on_track { @has_reached_all_but(level[number..], below, depth) }

    spec before = self
    if not child.is_leaf and @visit_key(child.key, depth, replies) {
      proof if was_on_track { visit_keeps_track(before, self, level, number, below, depth) }
      below.extend(@keys[child.key].known.children)
    }
  }

  below
}

// Notes an unmarked place above the depth limit. Returns whether its key's children need a visit.
fn KeyScout.visit_key(
  edit self,
  key: K,
  depth: Size,
  replies: Map<Request<K>, Reply<K, V>>,
) -> Bool {
  spec was_sound = (old self).is_sound(replies)
    and (old self).is_known(key, depth)
    and (old self).is_above_limit(depth)

  claim if result { @has_visited(old self, key, depth) } else { identical(self, old self) }
  claim @has_reached(Child { key, is_leaf: false }, depth)
  claim @knows_more(old self) by { knowledge_grows(old self, self) }
  claim if was_sound { @is_sound(replies) }
  claim every other: K {
    if (old self).is_waiting_on(other, replies) { @is_waiting_on(other, replies) }
  }

  claim if result and @budget.max_depth is none {
    @listed_count == old @listed_count + @keys[key].known.children.size
  }

  edit entry = @keys.get(key) else {
    @keys[key] = VisitedKey { known: KnownPages.new(key), depth }
    @follow(key, replies)
    return true
  }

  // With no depth limit, a shorter way makes nothing new due, and there may be very many of them.
  if @budget.max_depth is none or entry.depth <= depth { return false }
  entry.depth = depth
  true
}

// Follows a key's pages as far as they have arrived, and queues the one after them.
fn KeyScout.follow(edit self, key: K, replies: Map<Request<K>, Reply<K, V>>) {
  claim if (old self).has_true_pages(replies) { @has_true_pages(replies) }
  claim if (old self).has_true_pages(replies) and (old self).has_true_queue(replies) {
    @has_true_queue(replies)
  }

  claim every other: K {
    if other == key or (old self).is_waiting_on(other, replies) { @is_waiting_on(other, replies) }
  }

  claim @has_followed(old self, key)
  claim if (old self).is_counted() { @is_counted() }

  edit entry = @keys[key]
  @listed_count += entry.known.follow(key, replies)
  if entry.known.pager.missing is some(request) { @queue.push(request, entry.depth) }
}
