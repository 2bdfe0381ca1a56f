// Proves that a node which was kept from an earlier tree leads to what's in the tree now.
part of batchtree

// However out of date the rest of a node is, it stands for the one that's at its position. No call
// removes or moves a node, so that's the same place in the tree.
pub proof fn kept_nodes_are_current<K: Key + Copy + Owned, V: Copy + Owned>(
  loader: Loader<K, V>,
  kept: Node<K, V>,
) {
  require kept.position < loader.tree().nodes.size

  spec now = loader.tree().nodes[kept.position]

  claim identical(loader.tree().children(kept), loader.tree().children(now))
  claim identical(loader.tree().parent(kept), loader.tree().parent(now))
  claim identical(loader.tree().home(kept), loader.tree().home(now))
}
