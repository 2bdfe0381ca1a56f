// Decides what to ask for next. It affects how much is fetched, and never what the tree holds.
import ./growth { Growth }
import ./source { Reply, Request }

pub type Planner<K: Key + Copy + Owned> {
  // The nodes before this position have been considered.
  horizon: Size = 0,
  asked: Set<Request<K>> = Set(),
}

pub fn Planner.new() -> Planner<K> { Planner {} }

// Returns the request that the tree will need soonest, of those that haven't been made or answered.
pub fn Planner.next<K: Key + Copy + Owned, V: Copy + Owned>(
  edit self,
  growth: Growth<K, V>,
  replies: Map<Request<K>, Reply<K, V>>,
) -> Request<K>? {
  while growth.tree.nodes.get(@horizon) is some(node) {
    @horizon += 1
    request = Request { parent: node.key }
    if node.status is :loading and not replies.has(request) and @asked.add(request) {
      return request
    }
  }

  none
}
