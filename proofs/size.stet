// Proves that the tree's size is the number of its roots and of all its nodes' children.
part of batchtree

// Every node is a root, or one of some node's children.
spec fn adds_up<K: Key + Copy + Owned, V: Copy + Owned>(grown: Growth<K, V>) -> Bool {
  nodes = grown.tree.nodes
  grown.tree.root_count + children_before(nodes, nodes.size) == nodes.size
}

proof fn children_are_added<K: Key + Copy + Owned, V: Copy + Owned>(
  before: Growth<K, V>,
  after: Growth<K, V>,
  reply: Reply<K, V>,
  end: Int,
) {
  require before.is_ready() and after.has_taken(before, reply)
  require 0 <= end <= after.tree.nodes.size

  spec added = if end > before.current { after.tree.nodes.size - before.tree.nodes.size } else { 0 }

  claim children_before(after.tree.nodes, end) == children_before(before.tree.nodes, end) + added

  if end > 0 { children_are_added(before, after, reply, end - 1) }
}
