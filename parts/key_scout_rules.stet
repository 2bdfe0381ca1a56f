// The terms that KeyScout's claims use. None of this is compiled.
part of key_scout

// What holds between one call and the next.
pub spec fn KeyScout.is_sound(self, replies: Map<Request<K>, Reply<K, V>>) -> Bool {
  @has_true_pages(replies) and @has_true_queue(replies) and @has_true_keys()
}

// So does this: while there's room, no known place has been missed.
pub spec fn KeyScout.is_caught_up(self, replies: Map<Request<K>, Reply<K, V>>) -> Bool {
  if @has_room() {
    @has_reached_all_but([], [], 0) and every key: K { @is_waiting_on(key, replies) }
  }
}

// The same, but this request's reply may not have been noted yet.
pub spec fn KeyScout.is_caught_up_except(
  self,
  request: Request<K>,
  replies: Map<Request<K>, Reply<K, V>>,
) -> Bool {
  if @has_room() {
    @has_reached_all_but([], [], 0) and every key: K {
      @missing_page(key) == request or @is_waiting_on(key, replies)
    }
  }
}

// There's room for all that's known, this key has an unmarked place above the depth limit, and this
// is the first of its pages that's missing.
pub spec fn KeyScout.is_wanted(
  self,
  request: Request<K>,
  replies: Map<Request<K>, Reply<K, V>>,
) -> Bool {
  @known_count() < @budget.max_nodes
    and @keys.get(request.parent) is some(entry)
    and @is_above_limit(entry.depth)
    and @is_known(request.parent, entry.depth)
    and entry.known.is_next(request, replies)
}

pub spec fn KeyScout.known_count(self) -> Int { @listed_count }

spec fn KeyScout.has_true_pages(self, replies: Map<Request<K>, Reply<K, V>>) -> Bool {
  every key: K {
    if @keys.get(key) is some(entry) { entry.known.is_true(key, replies) }
  }
}

// What's queued has been answered, or is the page that its key is missing.
spec fn KeyScout.has_true_queue(self, replies: Map<Request<K>, Reply<K, V>>) -> Bool {
  every request: Request<K> {
    if @queue.holds(request) {
      replies.has(request) or @missing_page(request.parent) == request
    }
  }
}

spec fn KeyScout.missing_page(self, key: K) -> Request<K>? {
  if @keys.get(key) is some(entry) { entry.known.pager.missing } else { none }
}

// The key's missing page has no reply, and has been queued or offered.
spec fn KeyScout.is_waiting_on(self, key: K, replies: Map<Request<K>, Reply<K, V>>) -> Bool {
  @queue.is_waiting_on(@missing_page(key), replies)
}

// Each visited key has a known, unmarked place above the depth limit.
spec fn KeyScout.has_true_keys(self) -> Bool {
  @is_counted() and every key: K {
    if @keys.get(key) is some(entry) {
      @is_above_limit(entry.depth) and @is_known(key, entry.depth)
    }
  }
}

spec fn KeyScout.is_counted(self) -> Bool {
  @listed_count == @roots.size + @keys.values().sum(entry => entry.known.children.size)
}

spec fn KeyScout.is_above_limit(self, depth: Int) -> Bool {
  if @budget.max_depth is some(max_depth) { depth < max_depth }
}

// The key has an unmarked place that's no deeper than this. It's a root, or is listed for a key
// that's shallower still, so the way back always ends at a root.
spec fn KeyScout.is_known(self, key: K, depth: Int) -> Bool {
  (any root in @roots { root.key == key and not root.is_leaf })
    or any parent: K { @lists(parent, key, depth) }
}

spec fn KeyScout.lists(self, parent: K, key: K, depth: Int) -> Bool {
  @keys.get(parent) is some(entry)
    and entry.depth < depth
    and any child in entry.known.children { child.key == key and not child.is_leaf }
}

spec fn KeyScout.are_known(self, level: [Child<K>], depth: Int) -> Bool {
  every child in level { child.is_leaf or @is_known(child.key, depth) }
}

// A place at this depth needs nothing more of the scout.
spec fn KeyScout.has_reached(self, child: Child<K>, depth: Int) -> Bool {
  child.is_leaf
    or not @is_above_limit(depth)
    or (@keys.get(child.key) is some(entry) and (@budget.max_depth is none or entry.depth <= depth))
}

// Each root and each child of a visited key has been reached, or waits for a visit at this depth or
// the next.
spec fn KeyScout.has_reached_all_but(
  self,
  level: [Child<K>],
  below: [Child<K>],
  depth: Int,
) -> Bool {
  (every root in @roots {
    @will_reach(Child { key: root.key, is_leaf: root.is_leaf }, 0, level, below, depth)
  })
    and every key: K {
      if @keys.get(key) is some(entry) {
        every child in entry.known.children {
          @will_reach(child, entry.depth + 1, level, below, depth)
        }
      }
    }
}

spec fn KeyScout.will_reach(
  self,
  child: Child<K>,
  own_depth: Int,
  level: [Child<K>],
  below: [Child<K>],
  depth: Int,
) -> Bool {
  @has_reached(child, own_depth)
    or (depth <= own_depth and level.has(child))
    or (depth < own_depth and below.has(child))
}

// Each key that has been reached has all of its pages so far, and the next has been asked for.
pub spec fn KeyScout.is_covered_by(
  self,
  asked: [Request<K>],
  replies: Map<Request<K>, Reply<K, V>>,
) -> Bool {
  @has_reached_all_but([], [], 0) and every key: K {
    if @keys.get(key) is some(entry) { entry.known.is_covered_by(key, asked, replies) }
  }
}

// Only this key's entry has changed, and it has kept its depth and the children that it had.
spec fn KeyScout.has_followed(self, before: KeyScout<K, V>, key: K) -> Bool {
  @keys.get(key) is some(now)
    and before.keys.get(key) is some(was)
    and now.depth == was.depth
    and was.known.children.is_prefix_of(now.known.children)
    and @listed_count - before.listed_count == now.known.children.size - was.known.children.size
    and every other: K {
      other == key or identical(@keys.get(other), before.keys.get(other))
    }
}

// Only this key's entry has changed. It's new at this depth, or has moved up to it.
spec fn KeyScout.has_visited(self, before: KeyScout<K, V>, key: K, depth: Int) -> Bool {
  @keys.get(key) is some(now)
    and now.depth == depth
    and (if before.keys.get(key) is some(was) {
      depth < was.depth and identical(now.known.children, was.known.children)
    })
    and every other: K {
      other == key or identical(@keys.get(other), before.keys.get(other))
    }
}

// What was known is still known, and no deeper than it was.
spec fn KeyScout.knows_more(self, before: KeyScout<K, V>) -> Bool {
  every key: K, depth: Int {
    if before.is_known(key, depth) { @is_known(key, depth) }
  }
}

proof fn knowledge_grows<K: Key + Copy + Owned, V: Copy + Owned>(
  before: KeyScout<K, V>,
  after: KeyScout<K, V>,
) {
  require identical(after.roots, before.roots)
  require every key: K {
    if before.keys.get(key) is some(was) {
      after.keys.get(key) is some(now)
        and now.depth <= was.depth
        and was.known.children.is_prefix_of(now.known.children)
    }
  }

  claim after.knows_more(before)
}

proof fn children_are_known<K: Key + Copy + Owned, V: Copy + Owned>(scout: KeyScout<K, V>, key: K) {
  require scout.keys.has(key)

  spec entry = scout.keys[key]

  claim scout.are_known(entry.known.children, entry.depth + 1)
}

proof fn visit_keeps_track<K: Key + Copy + Owned, V: Copy + Owned>(
  before: KeyScout<K, V>,
  after: KeyScout<K, V>,
  level: [Child<K>],
  number: Int,
  below: [Child<K>],
  depth: Int,
) {
  require identical(after.roots, before.roots) and after.budget == before.budget
  require 0 <= number < level.size and before.has_reached_all_but(level[number..], below, depth)
  require after.has_visited(before, level[number].key, depth)

  claim after.has_reached_all_but(
    level[number + 1..],
    below + after.keys[level[number].key].known.children,
    depth,
  )
}
