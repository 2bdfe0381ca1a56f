// Proves that the tree shows the roots and the children that it was given, and nothing else.
part of batchtree

// `roots()` has the keys and values of the roots, in their order.
pub proof fn roots_are_shown<K: Key + Copy + Owned, V: Copy + Owned>(loader: Loader<K, V>) {
  claim loader.tree().roots().size == loader.roots.size
  claim every number, root in loader.tree().roots() {
    shows(root, loader.roots[number]) and root.parent is none and root.depth == 0
  }
}

// `children(node)` has the keys and values that its own key's pages begin with, in their order.
pub proof fn children_are_shown<K: Key + Copy + Owned, V: Copy + Owned>(
  loader: Loader<K, V>,
  at: Size,
) {
  require at < loader.tree().nodes.size

  spec node = loader.tree().nodes[at]
  spec pages = loader.growth.taken[at]

  claim is_listing(pages, node.key, loader.replies)
  claim loader.tree().children(node).size == node.child_count <= item_count(pages)
  claim every number, child in loader.tree().children(node) {
    shows(child, all_items(pages)[number]) and child.parent == at and child.depth == node.depth + 1
  }
}

// Each node is among the roots or its parent's children, so none of the budget goes on strays.
pub proof fn no_node_is_stray<K: Key + Copy + Owned, V: Copy + Owned>(
  loader: Loader<K, V>,
  at: Size,
) {
  require at < loader.tree().nodes.size

  spec node = loader.tree().nodes[at]

  claim if loader.tree().parent(node) is some(parent) {
    identical(loader.tree().children(parent).get(at - parent.first_child), some(node))
  } else {
    identical(loader.tree().roots().get(at), some(node))
  }
}

proof fn stays_linked<K: Key + Copy + Owned, V: Copy + Owned>(
  before: Growth<K, V>,
  after: Growth<K, V>,
  reply: Reply<K, V>,
  roots: [Item<K, V>],
) {
  require before.is_ready() and is_linked(before, roots)
  require after.is_sound() and after.has_taken(before, reply)

  claim is_linked(after, roots)

  prove every at in 0..after.tree.nodes.size { has_its_children(after, at) }
}

spec fn is_linked<K: Key + Copy + Owned, V: Copy + Owned>(
  grown: Growth<K, V>,
  roots: [Item<K, V>],
) -> Bool {
  nodes = grown.tree.nodes
  grown.tree.root_count == roots.size <= nodes.size
    and grown.origins.size == nodes.size
    and (every at in 0..nodes.size { has_its_children(grown, at) })
    and every at, node in nodes {
      shows(node, grown.origins[at])
        // A node's next page will go just after the children that it has.
        and (if node.status is :loading and node.child_count > 0 {
          at == grown.current and node.first_child + node.child_count == nodes.size
        })
        and if node.parent is some(parent) {
          parent < at and 0 <= at - nodes[parent].first_child < nodes[parent].child_count
        } else {
          at < roots.size
        }
    }
    and every at, root in roots {
      nodes[at].parent is none and identical(grown.origins[at], root)
    }
}

spec fn has_its_children<K: Key + Copy + Owned, V: Copy + Owned>(
  grown: Growth<K, V>,
  at: Int,
) -> Bool {
  node = grown.tree.nodes.get(at) else return false
  pages = grown.taken.get(at) else return false
  end = node.first_child + node.child_count
  end <= grown.origins.size == grown.tree.nodes.size
    and node.child_count <= all_items(pages).size
    and every child in node.first_child..end {
      grown.tree.nodes[child].parent == at
        and identical(grown.origins[child], all_items(pages)[child - node.first_child])
    }
}
