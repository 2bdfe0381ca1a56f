// Proves that the nodes take their pages in turn, and only while the tree has room.
part of batchtree

// A node only opens a page once all before it have stopped for good, and only if the tree isn't
// full. Its children go just after theirs.
spec fn takes_turns<K: Key + Copy + Owned, V: Copy + Owned>(grown: Growth<K, V>) -> Bool {
  grown.taken.size == grown.tree.nodes.size and every at in 0..grown.tree.nodes.size {
    if grown.taken[at].size > 0 { had_its_turn(grown, at) }
  }
}

spec fn had_its_turn<K: Key + Copy + Owned, V: Copy + Owned>(grown: Growth<K, V>, at: Int) -> Bool {
  node = grown.tree.nodes.get(at) else return false
  pages = grown.taken.get(at) else return false
  pages.size > 0
    and (every earlier in 0..at {
      grown.tree.nodes[earlier].status is not (:loading | :node_limit)
    })
    and size_before_turn(grown, at) + item_count(pages[..pages.size - 1]) < grown.budget.max_nodes
    and if node.child_count > 0 { node.first_child == size_before_turn(grown, at) }
}

// The number of roots, and of children of the nodes before this position.
spec fn size_before_turn<K: Key + Copy + Owned, V: Copy + Owned>(
  grown: Growth<K, V>,
  at: Int,
) -> Int {
  grown.tree.root_count + children_before(grown.tree.nodes, at)
}

proof fn still_takes_turns<K: Key + Copy + Owned, V: Copy + Owned>(
  before: Growth<K, V>,
  after: Growth<K, V>,
  reply: Reply<K, V>,
) {
  require before.is_ready() and adds_up(before) and takes_turns(before)
  require after.has_taken(before, reply) and after.budget == before.budget

  claim takes_turns(after)

  sizes_grow(before, before.current + 1, before.tree.nodes.size)
  children_are_added(before, after, reply, before.current)
  prove had_its_turn(after, before.current)
}

proof fn sizes_grow<K: Key + Copy + Owned, V: Copy + Owned>(
  grown: Growth<K, V>,
  start: Int,
  end: Int,
) {
  spec nodes = grown.tree.nodes
  spec added = size_before_turn(grown, end) - size_before_turn(grown, start)

  require 0 <= start <= end <= nodes.size
  decreases end

  claim added >= 0
  claim if end == start + 1 { added == nodes[start].child_count }
  claim if every at in start..end { nodes[at].child_count == 0 } { added == 0 }

  if start < end { sizes_grow(grown, start, end - 1) }
}
