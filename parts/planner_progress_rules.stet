// Proves that the planner never gives up a page that the tree needs. None of this is compiled.
part of planner

// What holds between one call and the next.
pub spec fn Planner.is_sound(
  self,
  growth: Growth<K, V>,
  replies: Map<Request<K>, Reply<K, V>>,
) -> Bool {
  @is_repeat_free(replies)
    and @is_caught_up(replies)
    and @is_within_horizon()
    and @is_counted()
    and @fits(growth)
}

// Its shares are those of this tree's nodes, and the node that it last gave up would fill the tree.
pub spec fn Planner.fits(self, growth: Growth<K, V>) -> Bool {
  @root_count == growth.tree.root_count
    and @shares.size <= growth.tree.nodes.size
    and (if @has_retreated { @forecast_for(@horizon + 1) >= growth.budget.max_nodes })
    and (every key: K {
      if @keys.get(key) is some(entry) { @shares.get(entry.first_place) == :listed(key) }
    })
    and every at, share in @shares {
      node = growth.tree.nodes[at]
      match share {
        :listed(key) => node.key == key and growth.first_status(at) is :loading
        :fixed(count) => node.child_count == count and node.status is not :loading
      }
    }
}

// Each node that hasn't been passed may queue one more request.
pub spec fn Planner.work_left(self, growth: Growth<K, V>) -> Int {
  @due.size + growth.tree.nodes.size - @shares.size
}

// Nothing is queued, and the horizon can go no further.
pub spec fn Planner.is_idle(self, growth: Growth<K, V>) -> Bool {
  @due.items().size == 0 and (@has_retreated or @horizon >= growth.tree.nodes.size)
}

pub proof fn idle_has_offered<K: Key + Copy + Owned, V: Copy + Owned>(
  planner: Planner<K, V>,
  growth: Growth<K, V>,
  replies: Map<Request<K>, Reply<K, V>>,
  needed: Request<K>,
) {
  require planner.is_sound(growth, replies) and growth.is_up_to_date(replies)
  require planner.is_idle(growth) and growth.needs() == needed

  claim planner.offered.has(needed)

  if planner.has_retreated {
    full_is_past_current(planner, growth, replies, planner.horizon + 1)
  }

  has_the_same_pages(planner, growth, replies, growth.current, needed.parent)

  // So this is the page that its key is missing. It isn't queued or given up, so it was offered.
  prove planner.missing_page(needed.parent) == needed
}

// A node that's still loading has this key, and this is the first of its pages that's missing. None
// of those before it was the last, failed, or led back to another.
pub spec fn Planner.is_wanted(
  self,
  request: Request<K>,
  growth: Growth<K, V>,
  replies: Map<Request<K>, Reply<K, V>>,
) -> Bool {
  @keys.get(request.parent) is some(entry)
    and growth.tree.nodes.get(entry.first_place) is some(node)
    and node.key == request.parent
    and node.status is :loading
    and is_all_so_far(entry.pager.pages, request.parent, replies)
    and goes_on(entry.pager.pages)
    and request.cursor == cursor_after(entry.pager.pages)
}

pub proof fn unanswered_is_wanted<K: Key + Copy + Owned, V: Copy + Owned>(
  planner: Planner<K, V>,
  growth: Growth<K, V>,
  replies: Map<Request<K>, Reply<K, V>>,
  request: Request<K>,
) {
  require planner.is_sound(growth, replies) and growth.is_up_to_date(replies)
  require growth.needs() is not none and planner.offered.has(request) and not replies.has(request)

  claim planner.is_wanted(request, growth, replies)
  claim if has_no_empty_cursor(replies) { request.cursor != "" }

  // It was offered and has no reply, so it's still the page that its key is missing.
  prove planner.missing_page(request.parent) == request

  at = planner.keys[request.parent].first_place
  if at <= growth.current {
    has_the_same_pages(planner, growth, replies, at, request.parent)
  }
}

// A forecast can only fill the tree by counting nodes after the current one.
proof fn full_is_past_current<K: Key + Copy + Owned, V: Copy + Owned>(
  planner: Planner<K, V>,
  growth: Growth<K, V>,
  replies: Map<Request<K>, Reply<K, V>>,
  end: Int,
) {
  require planner.is_sound(growth, replies) and growth.is_up_to_date(replies)
  require growth.needs() is not none and 0 <= end <= planner.shares.size
  require planner.forecast_for(end) >= growth.budget.max_nodes

  claim end > growth.current + 1

  if end <= growth.current + 1 { forecast_has_come_true(planner, growth, replies, end) }
}

// As far as the current node, all the children that are forecast are in the tree already.
proof fn forecast_has_come_true<K: Key + Copy + Owned, V: Copy + Owned>(
  planner: Planner<K, V>,
  growth: Growth<K, V>,
  replies: Map<Request<K>, Reply<K, V>>,
  end: Int,
) {
  require planner.is_sound(growth, replies) and growth.is_up_to_date(replies)
  require growth.needs() is not none and 0 <= end <= min(planner.shares.size, growth.current + 1)

  claim planner.forecast_for(end)
    == growth.tree.root_count + children_before(growth.tree.nodes, end)

  if end > 0 {
    forecast_has_come_true(planner, growth, replies, end - 1)
    if planner.shares[end - 1] is :listed(key) {
      has_the_same_pages(planner, growth, replies, end - 1, key)
    }
  }
}

proof fn has_the_same_pages<K: Key + Copy + Owned, V: Copy + Owned>(
  planner: Planner<K, V>,
  growth: Growth<K, V>,
  replies: Map<Request<K>, Reply<K, V>>,
  at: Size,
  key: K,
) {
  require planner.is_sound(growth, replies) and growth.is_up_to_date(replies)
  require at <= growth.current < growth.tree.nodes.size and planner.shares.get(at) == :listed(key)

  claim planner.keys.get(key) is some(entry) and identical(entry.pager.pages, growth.taken[at])

  pages = planner.keys[key].pager.pages
  listing_is_prefix(pages, growth.taken[at], key, replies)
  listing_is_prefix(growth.taken[at], pages, key, replies)
}

pub spec fn Planner.has_same_keys(self, other: Planner<K, V>) -> Bool {
  every key: K { @keys.has(key) == other.keys.has(key) }
}

// A reply only adds to the forecast, so what was given up stays out of reach.
pub proof fn fits_after_reply<K: Key + Copy + Owned, V: Copy + Owned>(
  before: Planner<K, V>,
  after: Planner<K, V>,
  key: K,
  growth: Growth<K, V>,
) {
  require before.is_counted() and before.fits(growth) and after.has_followed(before, key)
  require after.has_same_keys(before)

  claim after.is_counted() and after.fits(growth)

  stays_counted(before, after, key)
  if before.has_retreated {
    gain_counts_for_each_place(before, after, key, before.horizon + 1)
  }
}

// Any planner that fitted the tree before still does.
pub spec fn still_fits<K: Key + Copy + Owned, V: Copy + Owned>(
  before: Growth<K, V>,
  after: Growth<K, V>,
) -> Bool {
  every planner: Planner<K, V> {
    if planner.fits(before) { planner.fits(after) }
  }
}

pub proof fn fits_after_growth<K: Key + Copy + Owned, V: Copy + Owned>(
  before: Growth<K, V>,
  after: Growth<K, V>,
  reply: Reply<K, V>,
) {
  require before.is_ready() and after.has_taken(before, reply) and after.budget == before.budget

  claim still_fits(before, after)
}
