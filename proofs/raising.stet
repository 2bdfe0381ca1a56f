// Proves that higher limits only add nodes to the end of a tree.
part of batchtree

// With the same roots and replies and no lower limit, each node is where it was. Unless it was
// loading or at a limit, it has the same status too.
proof fn nodes_are_kept<K: Key + Copy + Owned, V: Copy + Owned>(a: Loader<K, V>, b: Loader<K, V>) {
  require is_raised(a, b)

  claim keeps_nodes(a.growth.tree, b.growth.tree)

  turns_agree(a, b, a.growth.tree.nodes.size)
  prove every at in 0..a.growth.tree.nodes.size { is_same_place(a.growth, b.growth, at) }
}

spec fn keeps_nodes<K: Key + Copy + Owned, V: Copy + Owned>(
  before: Tree<K, V>,
  after: Tree<K, V>,
) -> Bool {
  before.nodes.size <= after.nodes.size and every at, was in before.nodes {
    node = after.nodes[at]
    node.key == was.key
      and identical(node.value, was.value)
      and node.parent == was.parent
      and node.position == was.position
      and if is_settled(was.status) { node.status == was.status }
  }
}

spec fn is_settled(status: Status) -> Bool { status is not (:loading | :node_limit | :depth_limit) }

spec fn is_raised<K: Key + Copy + Owned, V: Copy + Owned>(
  a: Loader<K, V>,
  b: Loader<K, V>,
) -> Bool {
  identical(a.roots, b.roots)
    and identical(a.replies, b.replies)
    and a.growth.budget.expand_once == b.growth.budget.expand_once
    and covers(b.growth.budget, a.growth.budget)
}

spec fn is_same_place<K: Key + Copy + Owned, V: Copy + Owned>(
  a: Growth<K, V>,
  b: Growth<K, V>,
  at: Int,
) -> Bool {
  a.tree.nodes.get(at) is some(was)
    and b.tree.nodes.get(at) is some(node)
    and node.key == was.key
    and node.parent == was.parent
    and node.depth == was.depth
    and identical(a.origins.get(at), b.origins.get(at))
    and identical(a.ancestors.get(at), b.ancestors.get(at))
}

// The roots and the children of the nodes before `end` are in the same places. The second tree only
// has more of those children if one of these nodes wasn't settled.
proof fn turns_agree<K: Key + Copy + Owned, V: Copy + Owned>(
  a: Loader<K, V>,
  b: Loader<K, V>,
  end: Int,
) {
  spec nodes = a.growth.tree.nodes

  require is_raised(a, b) and 0 <= end <= nodes.size
  decreases end

  claim every at in 0..size_before_turn(a.growth, end) { is_same_place(a.growth, b.growth, at) }
  claim every at in 0..end {
    if is_settled(nodes[at].status) { b.growth.tree.nodes.get(at)?.status == nodes[at].status }
  }

  claim if every at in 0..end { is_settled(nodes[at].status) } {
    size_before_turn(a.growth, end) == size_before_turn(b.growth, end)
  }

  if end > 0 {
    last = end - 1
    turns_agree(a, b, last)
    comes_before_its_turn(a, last)
    prove is_same_place(a.growth, b.growth, last)
    early_stops_agree(a, b, last)
    sizes_grow(a.growth, last, end)
    sizes_grow(b.growth, last, end)
    if a.growth.taken[last].size > 0 {
      prove every at in 0..last { is_settled(nodes[at].status) }
      pages_are_kept(a, b, last)
      children_are_kept(a, b, last)
      if is_settled(nodes[last].status) { status_is_kept(a, b, last) }
    } else {
      prove has_its_children(a.growth, last) and has_its_children(b.growth, last)
      prove nodes[last].child_count == 0
    }
  }
}

proof fn comes_before_its_turn<K: Key + Copy + Owned, V: Copy + Owned>(
  loader: Loader<K, V>,
  at: Size,
) {
  require at < loader.growth.tree.nodes.size

  claim at < size_before_turn(loader.growth, at)

  if loader.growth.tree.nodes[at].parent is some(parent) {
    prove has_its_children(loader.growth, parent) and had_its_turn(loader.growth, parent)

    // It was in the tree by the end of its parent's turn, and the tree has only grown since.
    sizes_grow(loader.growth, parent + 1, at)
  }
}

// Of the reasons to stop a new node, only the depth limit can go.
proof fn early_stops_agree<K: Key + Copy + Owned, V: Copy + Owned>(
  a: Loader<K, V>,
  b: Loader<K, V>,
  at: Size,
) {
  require is_raised(a, b) and every other in 0..=at { is_same_place(a.growth, b.growth, other) }

  spec first = a.growth.first_status(at)

  claim first is :depth_limit or b.growth.first_status(at) == first

  prove is_same_place(a.growth, b.growth, at)
  prove every other in 0..=at {
    is_place_of(a, other, a.growth.tree.nodes[at].key)
      == is_place_of(b, other, a.growth.tree.nodes[at].key)
  }

  repeats_have_homes(a, at)
  repeats_have_homes(b, at)
}

// A node has opened a page in the first tree, and its turn has come in the second, at the same
// size.
spec fn has_same_turn<K: Key + Copy + Owned, V: Copy + Owned>(
  a: Growth<K, V>,
  b: Growth<K, V>,
  at: Int,
) -> Bool {
  is_same_place(a, b, at)
    and had_its_turn(a, at)
    and size_before_turn(a, at) == size_before_turn(b, at)
    and b.first_status(at) is :loading
    and at <= b.current
}

// There was room for its pages and children then, so there is now.
proof fn pages_are_kept<K: Key + Copy + Owned, V: Copy + Owned>(
  a: Loader<K, V>,
  b: Loader<K, V>,
  at: Size,
) {
  require is_raised(a, b) and has_same_turn(a.growth, b.growth, at)

  spec node = b.growth.tree.nodes[at]
  spec had = a.growth.taken[at]
  spec pages = b.growth.taken[at]

  claim had.is_prefix_of(pages) and a.growth.tree.nodes[at].child_count <= node.child_count

  prove has_its_children(a.growth, at) and has_its_children(b.growth, at)
  if node.status is :node_limit {
    prove every later in at + 1..b.growth.tree.nodes.size {
      b.growth.tree.nodes[later].child_count == 0
    }

    sizes_grow(b.growth, at, at + 1)
    sizes_grow(b.growth, at + 1, b.growth.tree.nodes.size)

    // Its children were the last to be added, so they're what filled the second tree.
    prove size_before_turn(b.growth, at) + node.child_count == b.growth.budget.max_nodes
    prove every i in 0..min(had.size, pages.size) { identical(had[i], pages[i]) } by {
      listings_agree(had, pages, node.key, b.replies, i + 1)
    }

    if pages.size < had.size { items_are_prefix(pages, had[..had.size - 1]) }
  } else {
    prove is_all_so_far(pages, node.key, b.replies) and node.child_count == item_count(pages)
    listing_is_prefix(had, pages, node.key, b.replies)
    items_are_prefix(had, pages)
  }
}

proof fn children_are_kept<K: Key + Copy + Owned, V: Copy + Owned>(
  a: Loader<K, V>,
  b: Loader<K, V>,
  at: Size,
) {
  require has_same_turn(a.growth, b.growth, at)

  spec start = size_before_turn(a.growth, at)
  spec count = a.growth.tree.nodes[at].child_count

  require a.growth.taken[at].is_prefix_of(b.growth.taken[at])
  require count <= b.growth.tree.nodes[at].child_count

  claim every child in start..start + count { is_same_place(a.growth, b.growth, child) }

  prove has_its_children(a.growth, at) and has_its_children(b.growth, at)
  prove had_its_turn(b.growth, at)
  items_are_prefix(a.growth.taken[at], b.growth.taken[at])
  prove every child in start..start + count { is_same_place(a.growth, b.growth, child) } by {
    prove a.growth.tree.nodes[child].parent == at and b.growth.tree.nodes[child].parent == at
    prove identical(a.growth.origins[child], b.growth.origins[child])
  }
}

// Its pages had ended, so it has no more of them now.
proof fn status_is_kept<K: Key + Copy + Owned, V: Copy + Owned>(
  a: Loader<K, V>,
  b: Loader<K, V>,
  at: Size,
) {
  require is_raised(a, b) and has_same_turn(a.growth, b.growth, at)

  spec was = a.growth.tree.nodes[at]
  spec node = b.growth.tree.nodes[at]

  require is_settled(was.status) and was.child_count <= node.child_count
  require a.growth.taken[at].is_prefix_of(b.growth.taken[at])

  claim node.status == was.status and node.child_count == was.child_count

  prove is_all_so_far(a.growth.taken[at], node.key, b.replies) and not goes_on(a.growth.taken[at])
  listing_is_prefix(b.growth.taken[at], a.growth.taken[at], node.key, b.replies)
  prove identical(a.growth.taken[at], b.growth.taken[at])
}
