// Proves that `expand_once` loses no key or link, and adds none.
part of batchtree

// If one load is done with room to spare, it has each key that another has, under the same parent
// key, and no deeper. Either may have the option on, so this goes both ways.
pub proof fn links_are_the_same<K: Key + Copy + Owned, V: Copy + Owned>(
  a: Loader<K, V>,
  b: Loader<K, V>,
  at: Size,
) {
  require identical(a.roots, b.roots) and a.growth.budget.max_depth == b.growth.budget.max_depth
  require replies_agree(a.replies, b.replies)
  require b.is_done() and b.tree().nodes.size < b.growth.budget.max_nodes
  require at < a.tree().nodes.size
  decreases at

  claim any twin in 0..b.tree().nodes.size { is_twin(a, at, b, twin) }

  marks_are_kept(a)
  if a.tree().nodes[at].parent is some(parent) {
    links_are_the_same(a, b, parent)
    key = a.tree().nodes[parent].key
    depth = a.tree().nodes[parent].depth
    prove is_opened_by(b, key, depth) by {
      prove every twin in 0..b.tree().nodes.size {
        if is_twin(a, parent, b, twin) { is_opened_by(b, key, depth) }
      } by {
        has_opened_place(b, twin, depth)
      }
    }

    prove every place in 0..b.tree().nodes.size {
      if is_opened_place(b, place, key, depth) {
        any twin in 0..b.tree().nodes.size { is_twin(a, at, b, twin) }
      }
    } by {
      child_has_twin(a, b, at, parent, place)
    }
  } else {
    prove is_twin(a, at, b, at)
  }
}

// The two nodes have the same key, mark and parent key, and the second is no deeper.
spec fn is_twin<K: Key + Copy + Owned, V: Copy + Owned>(
  a: Loader<K, V>,
  at: Size,
  b: Loader<K, V>,
  twin: Size,
) -> Bool {
  node = a.growth.tree.nodes.get(at) else return false
  other = b.growth.tree.nodes.get(twin) else return false
  other.key == node.key
    and other.depth <= node.depth
    and is_marked_leaf(b, twin) == is_marked_leaf(a, at)
    and parent_key(b, other) == parent_key(a, node)
}

spec fn parent_key<K: Key + Copy + Owned, V: Copy + Owned>(
  loader: Loader<K, V>,
  node: Node<K, V>,
) -> K? {
  if node.parent is some(parent) { loader.growth.tree.nodes.get(parent)?.key } else { none }
}

spec fn is_opened_place<K: Key + Copy + Owned, V: Copy + Owned>(
  loader: Loader<K, V>,
  at: Size,
  key: K,
  depth: Int,
) -> Bool {
  loader.growth.tree.nodes.get(at) is some(node)
    and node.key == key
    and node.depth <= depth
    and is_opened(loader, at)
}

spec fn is_opened_by<K: Key + Copy + Owned, V: Copy + Owned>(
  loader: Loader<K, V>,
  key: K,
  depth: Int,
) -> Bool {
  any at in 0..loader.growth.tree.nodes.size { is_opened_place(loader, at, key, depth) }
}

// An unmarked node above the depth limit is opened, or else its home or an ancestor is.
proof fn has_opened_place<K: Key + Copy + Owned, V: Copy + Owned>(
  loader: Loader<K, V>,
  at: Size,
  depth: Int,
) {
  spec nodes = loader.tree().nodes

  require at < nodes.size and not is_marked_leaf(loader, at) and nodes[at].depth <= depth
  require if loader.growth.budget.max_depth is some(max_depth) { depth < max_depth }
  decreases at

  claim is_opened_by(loader, nodes[at].key, depth)

  marks_are_kept(loader)
  if keys_above(nodes, at).has(nodes[at].key) { key_above_has_children(loader, at, nodes[at].key) }
  if range_list(0, at).first_where(earlier => is_place_of(loader, earlier, nodes[at].key))
      is some(earlier) {
    has_opened_place(loader, earlier, depth)
  } else {
    prove is_opened_place(loader, at, nodes[at].key, depth)
  }
}

proof fn child_has_twin<K: Key + Copy + Owned, V: Copy + Owned>(
  a: Loader<K, V>,
  b: Loader<K, V>,
  at: Size,
  parent: Size,
  place: Size,
) {
  spec nodes = a.tree().nodes

  require replies_agree(a.replies, b.replies)
  require b.is_done() and b.tree().nodes.size < b.growth.budget.max_nodes
  require at < nodes.size and parent < at and nodes[at].parent == parent
  require is_opened_place(b, place, nodes[parent].key, nodes[parent].depth)

  claim any twin in 0..b.tree().nodes.size { is_twin(a, at, b, twin) }

  first = a.growth.taken[parent]
  all = b.growth.taken[place]
  has_taken_all(b, place)
  pages_are_prefix(first, all, nodes[parent].key, a.replies, b.replies)
  items_are_prefix(first, all)
  twin = b.tree().nodes[place].first_child + at - nodes[parent].first_child
  prove is_twin(a, at, b, twin)
}
