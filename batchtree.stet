// Grows a tree from a remote source, by telling its caller which children to fetch together.
//
// A Loader does no fetching of its own. Take batches from `next_batch`, and give each reply to
// `receive`, in any order, until `is_done`. Then read `tree`, and to get more, call `raise_limits`.

pub module

// The loader keeps every reply, and divides the work among three parts:
// - Growth builds the tree, from one reply at a time in a fixed order. It alone decides what the
//   tree holds, but to ask for just the page that it needs next would take a round trip for each.
// - Planner offers the requests of the nodes that are in the tree, in the tree's order, for as long
//   as their children may fit. That's enough to finish any load.
// - Scout offers the requests of places that replies have named but the tree hasn't reached, so
//   that a slow branch doesn't hold up the others.
//
// Two of them choose requests because they stop at different times. The scout can't tell which of
// its places will get room, so it gives up once they would fill the budget. The planner knows the
// order of its nodes, so it can go on until the tree is full.

part proofs/children
part proofs/gaps
part proofs/growing
part proofs/homes
part proofs/kept
part proofs/leaves
part proofs/links
part proofs/order
part proofs/places
part proofs/raising
part proofs/reasons
part proofs/requests
part proofs/size
part proofs/turns

import ./parts/growth { Growth, children_before, covers, shows }
import ./parts/paging {
  all_items, goes_on, has_no_empty_cursor, is_all_so_far, is_ended, is_listing, is_looped,
  is_once_round, item_count, items_are_prefix, items_of, listing_is_bounded, listing_is_prefix,
  listings_agree, pages_are_prefix, replies_agree,
}
import ./parts/planner {
  Planner, fits_after_growth, fits_after_reply, idle_has_offered, still_fits, unanswered_is_wanted,
}
import ./parts/scout { Scout, idle_has_covered }
import ./parts/source { without_empty_cursor }
import ./parts/tree

pub type Item<K: Key + Copy + Owned, V: Copy + Owned> = source.Item<K, V>
pub type Request<K: Key + Copy + Owned> = source.Request<K>
pub type Reply<K: Key + Copy + Owned, V: Copy + Owned> = source.Reply<K, V>
pub type Budget = growth.Budget
pub type TooManyRoots = growth.TooManyRoots
pub type Tree<K: Key + Copy + Owned, V: Copy + Owned> = tree.Tree<K, V>
pub type Node<K: Key + Copy + Owned, V: Copy + Owned> = tree.Node<K, V>
pub type Status = tree.Status

pub type BatchSize = Int where it >= 1

// If a second reply could replace the first, the tree would depend on when it came.
pub data AlreadyAnswered {}

AlreadyAnswered is Shown {
  fn text(self) -> Text { "that request already has a reply" }
}

// A lower limit could take nodes out of the tree. These are the limits that the load still has.
pub data LimitLowered { max_nodes: Size, max_depth: Size? }

LimitLowered is Shown {
  fn text(self) -> Text {
    depth = if @max_depth is some(depth) { "max_depth is {depth}" } else { "there's no max_depth" }
    "a limit can't be lowered: max_nodes is {@max_nodes}, and {depth}"
  }
}

// One load of one tree. K is the type of the source's keys, and V is what the caller keeps in a
// node.
pub type Loader<K: Key + Copy + Owned, V: Copy + Owned> {
  growth: Growth<K, V>,
  planner: Planner<K, V>,
  scout: Scout<K, V>,
  // The requests that were handed out and have no reply, even if the caller has dropped them. One
  // that's offered again is found here, and so doesn't go out twice.
  owed_requests: Set<Request<K>>,
  // Replies wait here for their turn, and stay in case their key comes up again.
  replies: Map<Request<K>, Reply<K, V>>,
  roots: List<Item<K, V>>,
  history: ProofOnly<List<Growth<K, V>>>,  // Each state that `growth` has been in, with its budget.
  asked: ProofOnly<List<Request<K>>>,      // All that `next_batch` has returned.
}
  claim @growth.is_sound()
  claim every method { identical(@roots, old @roots) }
  claim every method except [raise_limits] { @growth.budget == old @growth.budget }

  // No node is removed or moved, and one that had stopped for good keeps its status.
  claim every method { keeps_nodes(old @growth.tree, @growth.tree) }

  // The tree comes from the roots and the replies alone, and has gone as far as they allow.
  claim is_history(@history, @roots, @replies, @growth)
  claim if @growth.needs() is some(needed) { not @replies.has(needed) }

  // No page leads to the empty cursor, so a reply that's given for it is never used.
  claim has_no_empty_cursor(@replies)

  // Each node has taken its own key's pages, in their order.
  claim is_from_source(@growth, @replies)

  // The tree's links lead to the roots, and to the items of the pages that each node has taken.
  claim is_linked(@growth, @roots)

  // A node is stopped at once if it's a marked leaf, a cycle, shared or at the depth limit, and
  // only then.
  claim stops_for_cause(@growth)

  // The nodes take their pages from left to right, and a full tree opens no more.
  claim takes_turns(@growth)

  // No request is handed out twice.
  claim every request: Request<K> { @asked.count_of(request) <= 1 }
  claim every method except [next_batch] { @asked == old @asked }
  claim are_owed(@owed_requests, @asked, @replies)
  claim every request in @planner.offered { @asked.has(request) }
  claim every request in @scout.offered() { @asked.has(request) }

  // The planner knows each key's first missing page, and how much room its replies will take.
  claim @planner.is_sound(@growth, @replies) and adds_up(@growth)

  // The scout's places are all known from these roots and replies, and none is counted twice.
  claim @scout.is_sound(@replies)
  claim @scout.is_caught_up(@replies)
  claim @scout.budget() == @growth.budget and identical(@scout.roots(), @roots)

  // The budgets are never exceeded.
  claim @growth.tree.nodes.size <= @growth.budget.max_nodes
  claim if @growth.budget.max_depth is some(max_depth) {
    every node in @growth.tree.nodes { node.depth <= max_depth }
  }

  // A branch is only cut for room if the tree is full, and has nothing deeper than what was cut.
  claim every cut in @growth.tree.nodes {
    if cut.status is :node_limit {
      @growth.tree.nodes.size == @growth.budget.max_nodes
        and every node in @growth.tree.nodes { node.depth <= cut.depth + 1 }
    }
  }

pub fn Loader.new(roots: [Item<K, V>], budget: Budget) -> Loader<K, V> fails TooManyRoots {
  claim fails == (roots.size > budget.max_nodes)
  claim if succeeds {
    result.growth.budget == budget and identical(result.roots, roots)
  }

  claim if succeeds { result.replies.is_empty() and result.asked.size == 0 }

  first = Growth.new(roots, budget)
  replies = Map<Request<K>, Reply<K, V>>()
  Loader {
    growth: first,
    planner: Planner.new(roots.size),
    scout: Scout.new(roots, budget, replies),
    owed_requests: Set(),
    replies,
    roots,
    history: proof_only([first]),
    asked: proof_only([]),
  }
}

// Returns requests to fetch together, shallowest first. Each is only handed out once, so several
// batches can be in flight. Returns none if the load is done, or is waiting for replies.
//
// While the budget has room for every place that the replies have named, this asks about those that
// aren't in the tree yet too. A slow, shallower reply may then take their room. With
// `expand_once`, those come last in any order.
pub fn Loader.next_batch(edit self, max_size: BatchSize) -> List<Request<K>>? {
  claim terminates
  claim identical(@replies, old @replies) and identical(@growth, old @growth)
  claim @asked == old @asked + (result else [])
  claim if result is some(requests) {
    1 <= requests.size <= max_size and every request in requests { not @replies.has(request) }
  }

  // Nothing is fetched for a branch that has stopped, past a loop of pages, or once the load is
  // done.
  claim every request in (result else []) {
    @planner.is_wanted(request, @growth, @replies) or @scout.is_wanted(request, @replies)
  }

  claim if @is_done() { result is none }

  // A source would take an empty cursor to mean its first page.
  claim every request in (result else []) { request.cursor != "" }

  // While there's room for all that's known, only a full batch leaves anything to be asked.
  claim if @scout.known_count() < @growth.budget.max_nodes
      and not @is_done()
      and (result else []).size < max_size {
    @scout.is_covered_by(@asked, @replies)
  }

  // A load never stalls. If there's nothing to ask, it's done, or a request is still unanswered.
  claim if result is none and not @is_done() {
    any request in @asked { not @replies.has(request) }
  }

  // Nor does it wait unseen.
  claim if result is none and not @is_done() { not @owed().is_empty() }

  if @is_done() { return none }

  proof is_up_to_date(self)

  // The planner goes first, since the tree's own nodes are no deeper than any place that isn't in
  // it yet.
  var batch = List<Request<K>>()
  while batch.size < max_size
      and (@planner.next(@growth, @replies) else @scout.next(@replies)) is some(request) {
    decreases (@planner.work_left(@growth), @scout.work_left())

    // The batch so far counts as asked.
    invariant are_owed(@owed_requests, @asked + batch, @replies)
    invariant has_each_offer_once(@asked + batch, @planner, @scout)
    invariant every added in batch { is_open_offer(added, @planner, @scout, @replies) }

    if @owed_requests.add(request) { batch.push(request) }
  }

  @asked = proof_only(@asked + batch)
  proof offers_are_wanted(batch, @planner, @scout, @growth, @replies)
  proof if batch.size < max_size { idle_has_asked(@asked, @planner, @scout, @growth, @replies) }

  if batch.is_empty() { none } else { batch }
}

// Takes the reply to a request, and grows the tree as far as it can. A reply may come before it's
// asked for, as from a cache, or after the load is done. A page whose next cursor is empty is the
// last, just as if it had none.
pub fn Loader.receive(edit self, request: Request<K>, take reply: Reply<K, V>)
    fails AlreadyAnswered {
  claim terminates
  claim fails == (old @replies).has(request)
  claim if fails {
    identical(self, old self)
  } else if old reply is :page(children, next) and next == "" {
    @replies.get(request) is some(:page(kept, none)) and identical(kept, children)
  } else {
    identical(@replies.get(request), some(old reply))
  }

  claim every other: Request<K> {
    other == request or identical(@replies.get(other), (old @replies).get(other))
  }

  if @replies.has(request) { fail AlreadyAnswered {} }
  @replies[request] = without_empty_cursor(reply)
  _ = @owed_requests.swap_remove(request)
  prove @scout.is_sound(@replies) and @scout.is_caught_up_except(request, @replies)
  @scout.note_reply(request, @replies)
  prove @planner.is_caught_up_except(request, @replies)
  @planner.note_reply(request, @replies)
  proof fits_after_reply(old @planner, @planner, request.parent, @growth)
  grow(edit @growth, edit @history, @roots, @replies)
}

// Lets the load go on with these limits, where a `max_depth` of none is no limit. Neither may be
// lower than it was. The tree grows at once as far as the replies so far allow, which takes about
// as long as loading it from them would. Requests that are `owed` still need their replies.
pub fn Loader.raise_limits(edit self, max_nodes: Size, max_depth: Size?) fails LimitLowered {
  spec had = old @growth.budget
  spec is_shallower = max_depth is some(depth) and (had.max_depth else depth + 1) > depth

  claim terminates
  claim fails == (max_nodes < had.max_nodes or is_shallower)
  claim if succeeds {
    @growth.budget == Budget { max_nodes, max_depth, expand_once: had.expand_once }
  }

  claim identical(@replies, old @replies)

  // A refusal changes nothing, and nor do the same limits again.
  claim if fails or (max_nodes == had.max_nodes and max_depth == had.max_depth) {
    identical(self, old self)
  }

  // The tree is grown again, and the nodes that it had come out where they were.
  claim keeps_nodes(old @growth.tree, @growth.tree) by { nodes_are_kept(old self, self) }

  was = copy @growth.budget
  budget = Budget { ..was, max_nodes, max_depth }
  if not covers(budget, was) {
    fail LimitLowered { max_nodes: was.max_nodes, max_depth: was.max_depth }
  }

  if budget == was { return }

  // The tree comes from the roots and the replies alone, so it's grown again from those.
  @growth = Growth.new(@roots, budget) catch _ { panic("the roots fit a smaller budget") }
  @history = proof_only([@growth])
  prove identical(started(@roots, budget), some(@growth))
  grow(edit @growth, edit @history, @roots, @replies)

  // These two have given up on what didn't fit. The new ones may offer owed requests again.
  @planner = Planner.new(@roots.size)
  @scout = Scout.new(@roots, budget, @replies)
}

// Returns the requests that were handed out and have no reply, in any order. If there's no batch
// and the load isn't done, it's waiting for one of these.
pub fn Loader.owed(self) -> List<Request<K>> {
  claim every request: Request<K> {
    result.has(request) == (@asked.has(request) and not @replies.has(request))
  }

  claim every request: Request<K> { result.count_of(request) <= 1 }

  @owed_requests.keys()
}

// Whether the tree is final, for these limits. Any requests that are still in flight can then be
// dropped. A raise won't hand them out again, but `owed` still lists them.
pub fn Loader.is_done(self) -> Bool {
  claim result == every node in @tree().nodes { node.status is not :loading }

  @growth.needs() is none
}

// Returns the tree so far. Until the load is done, some of its nodes are `:loading`.
pub fn Loader.tree(self) -> read Tree<K, V> { @growth.tree }

// Applies the replies that the tree needs, in turn, until it's final or needs one that hasn't come.
fn grow<K: Key + Copy + Owned, V: Copy + Owned>(
  edit growth: Growth<K, V>,
  edit history: ProofOnly<List<Growth<K, V>>>,
  roots: [Item<K, V>],
  replies: Map<Request<K>, Reply<K, V>>,
) {
  proved require growth.is_sound() and is_grown_from(growth, roots, replies)
  proved require is_history(history, roots, replies, growth)

  claim terminates
  claim growth.is_sound() and is_grown_from(growth, roots, replies)
  claim is_history(history, roots, replies, growth)
  claim if growth.needs() is some(needed) { not replies.has(needed) }
  claim growth.budget == old growth.budget and keeps_nodes(old growth.tree, growth.tree)
  claim still_fits(old growth, growth)

  while growth.needs() is some(needed) and replies.get(needed) is some(next) {
    decreases (
      growth.budget.max_nodes - growth.current,
      replies.size - (growth.taken.get(growth.current) else []).size,
    )
    invariant growth.is_sound() and is_grown_from(growth, roots, replies)
    invariant is_history(history, roots, replies, growth)
    invariant growth.budget == old growth.budget and keeps_nodes(old growth.tree, growth.tree)

    spec before = growth
    proof listing_is_bounded(before.taken[before.current], needed.parent, replies)
    growth.apply(next)
    proof stays_grown_from(before, growth, needed, next, roots, replies)
    proof fits_after_growth(before, growth, next)
    history = proof_only(history + [growth])
  }
}
