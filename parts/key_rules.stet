// The terms that Scout's claims use with `expand_once`. None of this is compiled.
part of scout

// Each listing is for a key that has a known, unmarked place above the depth limit.
spec fn Scout.has_true_keys(self) -> Bool {
  @is_counted() and every key: K {
    if @listings.get(key) is some(listing) {
      @is_above_limit(listing.depth) and @is_known(key, listing.depth)
    }
  }
}

spec fn Scout.is_counted(self) -> Bool {
  @listed_count == @roots.size + @listings.values().sum(listing => listing.known.children.size)
}

spec fn Scout.is_above_limit(self, depth: Int) -> Bool {
  if @budget.max_depth is some(max_depth) { depth < max_depth }
}

// The key has an unmarked place that's no deeper than this. It's a root, or is listed for a key
// that's shallower still, so the way back always ends at a root.
spec fn Scout.is_known(self, key: K, depth: Int) -> Bool {
  (any root in @roots { root.key == key and not root.is_leaf })
    or any parent: K { @lists(parent, key, depth) }
}

spec fn Scout.lists(self, parent: K, key: K, depth: Int) -> Bool {
  @listings.get(parent) is some(listing)
    and listing.depth < depth
    and any child in listing.known.children { child.key == key and not child.is_leaf }
}

spec fn Scout.are_known(self, level: [Child<K>], depth: Int) -> Bool {
  every child in level { child.is_leaf or @is_known(child.key, depth) }
}

// A place at this depth needs nothing more of the scout.
spec fn Scout.has_reached(self, child: Child<K>, depth: Int) -> Bool {
  child.is_leaf
    or not @is_above_limit(depth)
    or (@listings.get(child.key) is some(listing)
      and (@budget.max_depth is none or listing.depth <= depth))
}

// Each root and each listing's child has been reached, or waits for a visit at this depth or the
// next.
spec fn Scout.has_reached_all_but(self, level: [Child<K>], below: [Child<K>], depth: Int) -> Bool {
  (every root in @roots {
    @will_reach(Child { key: root.key, is_leaf: root.is_leaf }, 0, level, below, depth)
  })
    and every key: K {
      if @listings.get(key) is some(listing) {
        every child in listing.known.children {
          @will_reach(child, listing.depth + 1, level, below, depth)
        }
      }
    }
}

spec fn Scout.will_reach(
  self,
  child: Child<K>,
  own_depth: Int,
  level: [Child<K>],
  below: [Child<K>],
  depth: Int,
) -> Bool {
  @has_reached(child, own_depth)
    or (depth <= own_depth and level.has(child))
    or (depth < own_depth and below.has(child))
}

// Each key that has been reached has all of its pages so far, and the next has been asked for.
spec fn Scout.are_keys_covered_by(
  self,
  asked: [Request<K>],
  replies: Map<Request<K>, Reply<K, V>>,
) -> Bool {
  @has_reached_all_but([], [], 0) and every key: K {
    if @listings.get(key) is some(listing) { listing.known.is_covered_by(key, asked, replies) }
  }
}

// Only this key's listing has changed, and it has kept its depth and the children that it had.
spec fn Scout.has_followed(self, before: Scout<K, V>, key: K) -> Bool {
  @listings.get(key) is some(now)
    and before.listings.get(key) is some(was)
    and now.depth == was.depth
    and was.known.children.is_prefix_of(now.known.children)
    and @listed_count - before.listed_count == now.known.children.size - was.known.children.size
    and every other: K {
      other == key or identical(@listings.get(other), before.listings.get(other))
    }
}

// Only this key's listing has changed. It's new at this depth, or has moved up to it.
spec fn Scout.has_visited(self, before: Scout<K, V>, key: K, depth: Int) -> Bool {
  @listings.get(key) is some(now)
    and now.depth == depth
    and (if before.listings.get(key) is some(was) {
      depth < was.depth and identical(now.known.children, was.known.children)
    })
    and every other: K {
      other == key or identical(@listings.get(other), before.listings.get(other))
    }
}

// What was known is still known, and no deeper than it was.
spec fn Scout.knows_more(self, before: Scout<K, V>) -> Bool {
  every key: K, depth: Int {
    if before.is_known(key, depth) { @is_known(key, depth) }
  }
}

proof fn knowledge_grows<K: Key + Copy + Owned, V: Copy + Owned>(
  before: Scout<K, V>,
  after: Scout<K, V>,
) {
  require identical(after.roots, before.roots)
  require every key: K {
    if before.listings.get(key) is some(was) {
      after.listings.get(key) is some(now)
        and now.depth <= was.depth
        and was.known.children.is_prefix_of(now.known.children)
    }
  }

  claim after.knows_more(before)
}

proof fn children_are_known<K: Key + Copy + Owned, V: Copy + Owned>(scout: Scout<K, V>, key: K) {
  require scout.listings.has(key)

  spec listing = scout.listings[key]

  claim scout.are_known(listing.known.children, listing.depth + 1)
}

proof fn visit_keeps_track<K: Key + Copy + Owned, V: Copy + Owned>(
  before: Scout<K, V>,
  after: Scout<K, V>,
  level: [Child<K>],
  number: Int,
  below: [Child<K>],
  depth: Int,
) {
  require identical(after.roots, before.roots) and after.budget == before.budget
  require 0 <= number < level.size and before.has_reached_all_but(level[number..], below, depth)
  require after.has_visited(before, level[number].key, depth)

  claim after.has_reached_all_but(
    level[number + 1..],
    below + after.listings[level[number].key].known.children,
    depth,
  )
}
