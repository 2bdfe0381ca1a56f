// The terms for one place in a loader's tree, which the other proofs share.
part of batchtree

// Whether the item at this node's place, among the roots or in its parent's pages, has `is_leaf`.
// A mark on the same key anywhere else doesn't count.
spec fn is_marked_leaf<K: Key + Copy + Owned, V: Copy + Owned>(
  loader: Loader<K, V>,
  at: Size,
) -> Bool {
  nodes = loader.growth.tree.nodes
  node = nodes.get(at) else return false
  parent = node.parent else return loader.roots[at].is_leaf
  all_items(loader.growth.taken[parent])[at - nodes[parent].first_child].is_leaf
}

// That's the mark of the item that the node was made from.
proof fn marks_are_kept<K: Key + Copy + Owned, V: Copy + Owned>(loader: Loader<K, V>) {
  claim every at in 0..loader.tree().nodes.size {
    is_marked_leaf(loader, at) == loader.growth.origins[at].is_leaf
  }
}

// This node has this key, and isn't a marked leaf.
spec fn is_place_of<K: Key + Copy + Owned, V: Copy + Owned>(
  loader: Loader<K, V>,
  at: Size,
  key: K,
) -> Bool {
  loader.growth.tree.nodes.get(at)?.key == key and not is_marked_leaf(loader, at)
}

// With `expand_once`, this node is unmarked, and so is an earlier one with its key.
spec fn is_away_from_home<K: Key + Copy + Owned, V: Copy + Owned>(
  loader: Loader<K, V>,
  at: Size,
) -> Bool {
  node = loader.growth.tree.nodes.get(at) else return false
  loader.growth.budget.expand_once
    and not is_marked_leaf(loader, at)
    and any earlier in 0..at { is_place_of(loader, earlier, node.key) }
}

// The keys that are met by following a node's `parent` links, from the root down.
spec fn keys_above<K: Key + Copy + Owned, V: Copy + Owned>(
  nodes: [Node<K, V>],
  at: Int,
) -> List<K> {
  decreases at

  node = nodes.get(at) else return []
  parent = node.parent else return []
  if parent < at { keys_above(nodes, parent) + [nodes[parent].key] } else { [] }
}

// A node's pages are wanted unless it's a marked leaf, its own ancestor, away from its key's home,
// or at the depth limit.
spec fn is_opened<K: Key + Copy + Owned, V: Copy + Owned>(loader: Loader<K, V>, at: Size) -> Bool {
  nodes = loader.growth.tree.nodes
  nodes.get(at) is some(node)
    and not is_marked_leaf(loader, at)
    and not keys_above(nodes, at).has(node.key)
    and not is_away_from_home(loader, at)
    and node.depth != loader.growth.budget.max_depth
}
