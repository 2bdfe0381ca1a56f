// Proves that the order of the replies doesn't change the tree.
part of batchtree

// Two loads of the same roots and budget have the same tree, if they were given the same replies.
// If both are done, it's enough that no request had a different reply in each.
pub proof fn order_is_ignored<K: Key + Copy + Owned, V: Copy + Owned>(
  a: Loader<K, V>,
  b: Loader<K, V>,
) {
  require identical(a.roots, b.roots) and a.growth.budget == b.growth.budget
  require replies_agree(a.replies, b.replies)
  require (a.is_done() and b.is_done())
    or every request: Request<K> { a.replies.has(request) == b.replies.has(request) }

  claim identical(a.tree(), b.tree())

  histories_agree(a, b, min(a.history.size, b.history.size) - 1)
}

proof fn histories_agree<K: Key + Copy + Owned, V: Copy + Owned>(
  a: Loader<K, V>,
  b: Loader<K, V>,
  step: Int,
) {
  require identical(a.roots, b.roots) and a.growth.budget == b.growth.budget
  require replies_agree(a.replies, b.replies)
  require 0 <= step < min(a.history.size, b.history.size)

  claim identical(a.history[step], b.history[step])

  if step > 0 { histories_agree(a, b, step - 1) }
}

// The history leads from the roots to `latest`, by applying the reply that each state needed.
spec fn is_history<K: Key + Copy + Owned, V: Copy + Owned>(
  history: [Growth<K, V>],
  roots: [Item<K, V>],
  replies: Map<Request<K>, Reply<K, V>>,
  latest: Growth<K, V>,
) -> Bool {
  history.size > 0
    and roots.size <= latest.budget.max_nodes
    and identical(started(roots, latest.budget), some(history[0]))
    and identical(history[history.size - 1], latest)
    and every step in 1..history.size { leads_to(history[step - 1], history[step], replies) }
}

spec fn leads_to<K: Key + Copy + Owned, V: Copy + Owned>(
  before: Growth<K, V>,
  after: Growth<K, V>,
  replies: Map<Request<K>, Reply<K, V>>,
) -> Bool {
  before.is_sound()
    and before.needs() is some(request)
    and replies.get(request) is some(reply)
    and identical(applied(before, reply), some(after))
}

// These two run the real code. To a proof, their result is none if it doesn't return.

fn started<K: Key + Copy + Owned, V: Copy + Owned>(
  roots: [Item<K, V>],
  budget: Budget,
) -> Growth<K, V>? {
  Growth.new(roots, budget) catch _ { return none }
}

fn applied<K: Key + Copy + Owned, V: Copy + Owned>(
  before: Growth<K, V>,
  reply: Reply<K, V>,
) -> Growth<K, V>? {
  var after = copy before
  after.apply(reply)
  after
}
