// Proves that `expand_once` shows a key's children in one place, and that the others lead there.
part of batchtree

// A node with children is its key's first unmarked place, so no other has that key's children.
pub proof fn only_homes_have_children<K: Key + Copy + Owned, V: Copy + Owned>(
  loader: Loader<K, V>,
  at: Size,
) {
  spec nodes = loader.tree().nodes

  require loader.growth.budget.expand_once and at < nodes.size and nodes[at].child_count > 0

  claim is_home_of(loader, at, nodes[at].key)
  claim every other, node in nodes {
    if node.key == nodes[at].key and node.child_count > 0 { other == at }
  }

  marks_are_kept(loader)
}

// `home(node)` leads from a shared place or a cycle to its key's home, and from no other node.
pub proof fn homes_are_true<K: Key + Copy + Owned, V: Copy + Owned>(
  loader: Loader<K, V>,
  at: Size,
) {
  require at < loader.tree().nodes.size

  spec node = loader.tree().nodes[at]

  claim node.position == at
  claim (loader.tree().home(node) is not none)
    == (loader.growth.budget.expand_once and node.status is :shared | :cycle)
  claim if loader.tree().home(node) is some(home) { is_home_of(loader, home.position, node.key) }

  marks_are_kept(loader)
  early_stops_are_true(loader, at)
  if node.status is :cycle { key_above_has_children(loader, at, node.key) }
}

// This is the first node that has this key and isn't a marked leaf.
spec fn is_home_of<K: Key + Copy + Owned, V: Copy + Owned>(
  loader: Loader<K, V>,
  at: Size,
  key: K,
) -> Bool {
  is_place_of(loader, at, key) and every earlier in 0..at { not is_place_of(loader, earlier, key) }
}

// A key that's above a node is that of an earlier one, which has children.
proof fn key_above_has_children<K: Key + Copy + Owned, V: Copy + Owned>(
  loader: Loader<K, V>,
  at: Size,
  key: K,
) {
  spec nodes = loader.tree().nodes

  require at < nodes.size and keys_above(nodes, at).has(key)
  decreases at

  claim any above in 0..at { nodes[above].key == key and nodes[above].child_count > 0 }

  if nodes[at].parent is some(parent) and nodes[parent].key != key {
    key_above_has_children(loader, parent, key)
  }
}
