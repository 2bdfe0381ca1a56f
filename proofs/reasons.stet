// Proves that an unfinished branch gives the true reason why it stopped.
part of batchtree

// A leaf mark comes first, then a cycle, and then the depth limit. Each of them ends its branch.
pub proof fn early_stops_are_true<K: Key + Copy + Owned, V: Copy + Owned>(
  loader: Loader<K, V>,
  at: Size,
) {
  require at < loader.tree().nodes.size

  spec node = loader.tree().nodes[at]
  spec is_marked = is_marked_leaf(loader, at)
  spec is_own_ancestor = keys_above(loader.tree().nodes, at).has(node.key)
  spec is_deepest = node.depth == loader.growth.budget.max_depth

  claim if is_marked { node.status is :leaf }
  claim (node.status is :cycle) == (is_own_ancestor and not is_marked)
  claim (node.status is :depth_limit) == (is_deepest and not is_own_ancestor and not is_marked)
  claim if is_marked or is_own_ancestor or is_deepest { node.child_count == 0 }

  ancestors_are_above(loader.growth, at)
  prove is_marked == loader.growth.origins[at].is_leaf
}

// The keys that are met by following a node's `parent` links, from the root down.
spec fn keys_above<K: Key + Copy + Owned, V: Copy + Owned>(
  nodes: [Node<K, V>],
  at: Int,
) -> List<K> {
  decreases at

  node = nodes.get(at) else return []
  parent = node.parent else return []
  if parent < at { keys_above(nodes, parent) + [nodes[parent].key] } else { [] }
}

proof fn ancestors_are_above<K: Key + Copy + Owned, V: Copy + Owned>(
  grown: Growth<K, V>,
  at: Size,
) {
  require grown.is_sound() and at < grown.tree.nodes.size
  decreases at

  claim identical(grown.ancestors[at], keys_above(grown.tree.nodes, at))

  if grown.tree.nodes[at].parent is some(parent) { ancestors_are_above(grown, parent) }
}

proof fn still_stops_for_cause<K: Key + Copy + Owned, V: Copy + Owned>(
  before: Growth<K, V>,
  after: Growth<K, V>,
  reply: Reply<K, V>,
) {
  require before.is_ready() and stops_for_cause(before)
  require after.is_sound() and after.has_taken(before, reply) and after.budget == before.budget

  claim stops_for_cause(after)

  prove every at in 0..before.tree.nodes.size { after.first_status(at) == before.first_status(at) }
}

spec fn stops_for_cause<K: Key + Copy + Owned, V: Copy + Owned>(grown: Growth<K, V>) -> Bool {
  grown.taken.size == grown.tree.nodes.size and every at, node in grown.tree.nodes {
    if grown.first_status(at) is :loading {
      node.status is not (:cycle | :depth_limit)
    } else {
      node.status == grown.first_status(at) and grown.taken[at].size == 0
    }
  }
}
