// With `expand_once`, the scout goes by keys and not by places. A key has a listing once any of its
// unmarked places is known to be above the depth limit, and its children are counted just once.
part of scout

// Follows a key's pages, and goes on to the children that they add.
fn Scout.reach_new_children(edit self, key: K, replies: Map<Request<K>, Reply<K, V>>) {
  require @budget.expand_once

  spec was_sound = (old self).is_sound(replies)
  spec was_on_track = was_sound
    and (old self).has_reached_all_but([], [], 0)
    and every other: K { other == key or (old self).is_waiting_on(other, replies) }

  claim if was_sound { @is_sound(replies) }
  claim if was_on_track { @is_caught_up(replies) }

  had = @listings[key].known.children.size
  _ = @follow(key, replies)
  found = copy @listings[key].known.children[had..]
  depth = @listings[key].depth + 1
  proof knowledge_grows(old self, self)
  proof children_are_known(self, key)
  prove if was_on_track { @has_reached_all_but(found, [], depth) }
  @reach(found, depth, replies)
}

// Visits these places, which are all at one depth, and then what they lead to. It goes level by
// level, so one call goes over no key twice.
fn Scout.reach(
  edit self,
  take first: List<Child<K>>,
  first_depth: Size,
  replies: Map<Request<K>, Reply<K, V>>,
) {
  require @budget.expand_once

  spec was_sound = (old self).is_sound(replies) and (old self).are_known(old first, first_depth)
  spec was_on_track = (old self).has_reached_all_but(old first, [], first_depth)
    and every key: K { (old self).is_waiting_on(key, replies) }

  claim if was_sound { @is_sound(replies) }
  claim if was_on_track { @is_caught_up(replies) }

  var level = first, depth = first_depth
  while @has_room() and not level.is_empty() and depth < (@budget.max_depth else Int.max_value()) {
    decreases (
      max(0, (@budget.max_depth else 0) - depth),
      max(0, @budget.max_nodes - @listed_count),
      level.size,
    )
    invariant if was_sound { @is_sound(replies) and @are_known(level, depth) }
    invariant if was_on_track { @has_reached_all_but(level, [], depth) }
    invariant if was_on_track {
      every key: K { @is_waiting_on(key, replies) }
    }

    level = @visit_level(level, depth, replies)
    depth += 1
  }
}

// Returns the places one level down that are new, or shallower than they were.
fn Scout.visit_level(
  edit self,
  level: [Child<K>],
  depth: Size,
  replies: Map<Request<K>, Reply<K, V>>,
) -> List<Child<K>> {
  spec was_sound = old @budget.expand_once
    and (old self).is_sound(replies)
    and (old self).are_known(level, depth)
    and (old self).is_above_limit(depth)
  spec was_on_track = (old self).has_reached_all_but(level, [], depth)

  claim if was_sound { @is_sound(replies) and @are_known(result, depth + 1) }
  claim if was_on_track { @has_reached_all_but(result, [], depth + 1) }
  claim every key: K {
    if (old self).is_waiting_on(key, replies) { @is_waiting_on(key, replies) }
  }

  claim if @budget.max_depth is none { @listed_count == old @listed_count + result.size }

  var below = List<Child<K>>()
  for number, child in level {
    invariant if was_sound { @are_known(level, depth) and @are_known(below, depth + 1) }
    invariant if was_on_track { @has_reached_all_but(level[number..], below, depth) }

    spec before = self
    if not child.is_leaf and @visit_key(child.key, depth, replies) {
      proof if was_on_track { visit_keeps_track(before, self, level, number, below, depth) }
      below.extend(@listings[child.key].known.children)
    }
  }

  below
}

// Notes an unmarked place above the depth limit. Returns whether its key's children need a visit.
fn Scout.visit_key(edit self, key: K, depth: Size, replies: Map<Request<K>, Reply<K, V>>) -> Bool {
  spec was_sound = old @budget.expand_once
    and (old self).is_sound(replies)
    and (old self).is_known(key, depth)
    and (old self).is_above_limit(depth)

  claim if result { @has_visited(old self, key, depth) } else { identical(self, old self) }
  claim @has_reached(Child { key, is_leaf: false }, depth)
  claim @knows_more(old self) by { knowledge_grows(old self, self) }
  claim if was_sound { @is_sound(replies) }
  claim every other: K {
    if (old self).is_waiting_on(other, replies) { @is_waiting_on(other, replies) }
  }

  claim if result and @budget.max_depth is none {
    @listed_count == old @listed_count + @children_of(key).size
  }

  edit listing = @listings.get(key) else {
    @listings[key] = Listing { known: KnownPages.new(key), depth }
    _ = @follow(key, replies)
    return true
  }

  // With no depth limit, a shorter way makes nothing new due, and there may be very many of them.
  if @budget.max_depth is none or listing.depth <= depth { return false }
  listing.depth = depth
  true
}
