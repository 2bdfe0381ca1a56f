// Decides what to ask next for the nodes that are in the tree. It affects how much is fetched, and
// never what the tree holds.
//
// Replies that are waiting for their turn have a hold on the node budget. The planner counts them,
// and doesn't ask for a page that it can already tell would find the tree full.
part planner_forecast_rules, planner_progress_rules, planner_rules

import ./growth { Growth, children_before }
import ./pager { Pager }
import ./paging { cursor_after, goes_on, has_no_empty_cursor, is_all_so_far, listing_is_prefix }
import ./source { Reply, Request }
import ./tree { Node }

// One key's pages, and the nodes that use them.
type PlannedKey<K: Key + Copy + Owned, V: Copy + Owned> {
  first_place: Size,      // The position of the first node that needs these pages.
  place_count: Size = 0,  // How many nodes before the horizon use them.
  pager: Pager<K, V>,
}

// A request that hasn't been offered yet. The lower its place, the sooner the tree needs it.
type Due<K: Key + Copy + Owned> { place: Size, request: Request<K> }

pub type Planner<K: Key + Copy + Owned, V: Copy + Owned> {
  // Pages are only asked for on behalf of the nodes before this position.
  horizon: Size = 0,
  // The number of roots, plus the children that the nodes before the horizon are known to have.
  forecast: Int,
  // Replies only add children, so a node that the horizon has given up never gets another chance.
  has_retreated: Bool = false,
  keys: Map<K, PlannedKey<K, V>> = Map(),
  due: Heap<Due<K>> = Heap(),
  root_count: ProofOnly<Size>,
  shares: ProofOnly<List<Share<K>>> = proof_only([]),  // One for each node that has been passed.
  // All that `next` has returned.
  pub readonly offered: ProofOnly<List<Request<K>>> = proof_only([]),
}

pub fn Planner.new(root_count: Size) -> Planner<K, V> {
  Planner { forecast: root_count, root_count: proof_only(root_count) }
}

// Returns the request that the tree will need soonest, of those not yet returned or answered.
pub fn Planner.next(
  edit self,
  growth: Growth<K, V>,
  replies: Map<Request<K>, Reply<K, V>>,
) -> Request<K>? {
  spec was_sound = (old self).is_sound(growth, replies) and growth.is_up_to_date(replies)

  claim terminates
  claim if was_sound { @is_sound(growth, replies) }
  claim @offered == if result is some(request) { old @offered + [request] } else { old @offered }
  claim if result is some(request) { not replies.has(request) and growth.needs() is not none }
  claim if result is none and growth.needs() is not none { @is_idle(growth) }
  claim if was_sound { @work_left(growth) <= (old self).work_left(growth) }
  claim if was_sound and result is not none {
    0 <= @work_left(growth) < (old self).work_left(growth)
  }

  if growth.needs() is none { return none }
  loop {
    decreases growth.tree.nodes.size - @horizon

    // The forecast stays true, whichever way the horizon moves.
    invariant if was_sound { @is_sound(growth, replies) }

    spec start = @horizon

    // This stops short of the node that the tree is waiting on, since the tree isn't full there.
    while @forecast >= growth.budget.max_nodes {
      decreases @horizon
      invariant @has_retreated or @horizon == start  // Only a retreat moves it back.
      invariant if was_sound { @is_sound(growth, replies) }

      proof if was_sound { full_is_past_current(self, growth, replies, @horizon) }

      @retreat(growth.tree.nodes[@horizon - 1])
    }

    while @due.pop(is_sooner) is some(due) {
      decreases @due.size
      invariant @work_left(growth) <= (old self).work_left(growth)
      invariant if was_sound { @is_sound(growth, replies) }

      if due.place < @horizon and not replies.has(due.request) {
        @offered = proof_only(@offered + [due.request])
        prove if was_sound { @is_repeat_free(replies) }
        prove if was_sound { @has_true_pages(replies) }
        prove if was_sound { @is_caught_up(replies) }
        return due.request
      }
    }

    if @has_retreated { return none }
    @advance(try growth.tree.nodes.get(@horizon), replies)
  }
}

// Moves the horizon past the node that it's at.
fn Planner.advance(edit self, node: Node<K, V>, replies: Map<Request<K>, Reply<K, V>>) {
  claim if (old self).is_repeat_free(replies) { @is_repeat_free(replies) }
  claim if (old self).is_caught_up(replies)
      and (old self).is_within_horizon()
      and not old @has_retreated {
    @is_caught_up(replies) and @is_within_horizon()
  }

  claim if (old self).is_counted() and (old self).is_within_horizon() and not old @has_retreated {
    @is_counted()
  }

  claim @shares == old @shares + [share_of(node)] and @horizon == old @horizon + 1
  claim @due.size <= old @due.size + 1
  claim every key: K {
    if @keys.get(key) is some(now) and now.first_place != (old @keys).get(key)?.first_place {
      now.first_place == old @horizon and share_of(node) == :listed(key)
    }
  }

  if node.status is :loading {
    if not @keys.has(node.key) {
      @keys[node.key] = PlannedKey { first_place: @horizon, pager: Pager.new(node.key) }
      prove if (old self).is_caught_up(replies) { @may_be_behind_on(node.key, replies) }
      @follow(node.key, replies)
      proof if (old self).is_counted() { stays_counted(old self, self, node.key) }
    }

    prove if (old self).is_caught_up(replies) { @is_caught_up(replies) }
    edit entry = @keys[node.key]
    entry.place_count += 1
    @forecast += entry.pager.child_count
  } else {
    @forecast += node.child_count
  }

  @shares = proof_only(@shares + [share_of(node)])
  @horizon += 1
}

// Moves the horizon back over the node before it, which can't use another page.
fn Planner.retreat(edit self, node: Node<K, V>) {
  claim if (old self).is_counted()
      and (old @shares).get(old @horizon - 1) == share_of(node)
      and node.child_count == 0 {
    @is_counted() and @forecast_for(@horizon + 1) == old @forecast
  }

  if node.status is :loading {
    edit entry = @keys[node.key]
    entry.place_count -= 1
    @forecast -= entry.pager.child_count
  }

  @horizon -= 1
  @has_retreated = true
}

// Call this once a request's reply is in `replies`, since it may lead to another page.
pub fn Planner.note_reply(edit self, request: Request<K>, replies: Map<Request<K>, Reply<K, V>>) {
  claim if (old self).is_repeat_free(replies) and replies.has(request) { @is_repeat_free(replies) }
  claim if (old self).is_caught_up_except(request, replies) { @is_caught_up(replies) }
  claim @has_followed(old self, request.parent) and @has_same_keys(old self)
  claim if (old self).is_within_horizon() { @is_within_horizon() }

  entry = @keys.get(request.parent) else return
  if entry.pager.missing == request { @follow(request.parent, replies) }
}

// Follows a key's pages as far as they have arrived, and queues the one after them.
fn Planner.follow(edit self, key: K, replies: Map<Request<K>, Reply<K, V>>) {
  claim if (old self).may_follow(key, replies) { @is_repeat_free(replies) }
  claim if (old self).may_be_behind_on(key, replies) { @is_caught_up(replies) }
  claim every other: K {
    @keys.get(other)?.first_place == (old @keys).get(other)?.first_place
  }

  claim @has_followed(old self, key) and @due.size <= old @due.size + 1

  edit entry = @keys[key]
  @forecast += entry.pager.follow(key, replies).size * entry.place_count
  if entry.pager.missing is some(request) {
    @due.push(Due { place: entry.first_place, request }, is_sooner)
  }
}

fn is_sooner<K: Key + Copy + Owned>(a: Due<K>, b: Due<K>) -> Bool { a.place < b.place }
