// Proves that an unfinished branch gives the true reason why it stopped.
part of batchtree

// A leaf mark comes first, then a cycle, then a shared place, and then the depth limit. Each of
// them ends its branch.
pub proof fn early_stops_are_true<K: Key + Copy + Owned, V: Copy + Owned>(
  loader: Loader<K, V>,
  at: Size,
) {
  require at < loader.tree().nodes.size

  spec node = loader.tree().nodes[at]
  spec is_marked = is_marked_leaf(loader, at)
  spec is_own_ancestor = keys_above(loader.tree().nodes, at).has(node.key)
  spec is_repeat = is_away_from_home(loader, at)
  spec is_deepest = node.depth == loader.growth.budget.max_depth

  claim if is_marked { node.status is :leaf }
  claim (node.status is :cycle) == (is_own_ancestor and not is_marked)
  claim (node.status is :shared) == (is_repeat and not is_own_ancestor)
  claim (node.status is :depth_limit)
    == (is_deepest and not is_repeat and not is_own_ancestor and not is_marked)
  claim if is_marked or is_own_ancestor or is_repeat or is_deepest { node.child_count == 0 }

  repeats_have_homes(loader, at)
  ancestors_are_above(loader.growth, at)
}

// Unless it's loading or cut for room, any other node has all the children that its key's pages
// gave, and its status says how those pages end. A failure has the reason that the caller gave.
pub proof fn status_follows_pages<K: Key + Copy + Owned, V: Copy + Owned>(
  loader: Loader<K, V>,
  at: Size,
  pages: [Reply<K, V>],
) {
  require at < loader.tree().nodes.size and is_opened(loader, at)
  require loader.tree().nodes[at].status is not (:node_limit | :loading)
  require is_all_so_far(pages, loader.tree().nodes[at].key, loader.replies)

  spec node = loader.tree().nodes[at]

  claim node.child_count == item_count(pages)
  claim node.status == match pages.last() {
    some(:failed(reason)) => Status.failed(reason)
    some(:page(_, none)) => if item_count(pages) == 0 { Status.leaf } else { Status.complete }
    else => if is_looped(pages) { Status.repeated_cursor } else { Status.loading }
  }

  has_taken_all(loader, at)
  listing_is_prefix(pages, loader.growth.taken[at], node.key, loader.replies)
  listing_is_prefix(loader.growth.taken[at], pages, node.key, loader.replies)
  prove identical(pages, loader.growth.taken[at])
}

// A node that's cut for room has lost a child that its pages gave, or has a page that wasn't
// opened.
pub proof fn cut_is_unfinished<K: Key + Copy + Owned, V: Copy + Owned>(
  loader: Loader<K, V>,
  at: Size,
) {
  require at < loader.tree().nodes.size and loader.tree().nodes[at].status is :node_limit

  spec pages = loader.growth.taken[at]

  claim loader.tree().nodes[at].child_count < item_count(pages) or goes_on(pages)
}

// Whatever its status, a node lacks none of the children that its key's pages have given, if the
// tree has a node deeper than those would be, or is done and has room to spare.
pub proof fn no_shallow_child_is_lost<K: Key + Copy + Owned, V: Copy + Owned>(
  loader: Loader<K, V>,
  at: Size,
  pages: [Reply<K, V>],
) {
  spec nodes = loader.tree().nodes

  require at < nodes.size and is_opened(loader, at)
  require is_all_so_far(pages, nodes[at].key, loader.replies)
  require (loader.is_done() and nodes.size < loader.growth.budget.max_nodes)
    or any deep in nodes { deep.depth > nodes[at].depth + 1 }

  claim nodes[at].child_count == item_count(pages) and not goes_on(pages)

  status_follows_pages(loader, at, pages)
}

// Such pages always exist, so the lemmas that require them leave no node out.
pub proof fn has_taken_all<K: Key + Copy + Owned, V: Copy + Owned>(loader: Loader<K, V>, at: Size) {
  require at < loader.tree().nodes.size and is_opened(loader, at)
  require loader.tree().nodes[at].status is not (:node_limit | :loading)

  spec pages = loader.growth.taken[at]

  claim is_all_so_far(pages, loader.tree().nodes[at].key, loader.replies) and not goes_on(pages)

  early_stops_are_true(loader, at)
}

proof fn repeats_have_homes<K: Key + Copy + Owned, V: Copy + Owned>(
  loader: Loader<K, V>,
  at: Size,
) {
  require at < loader.tree().nodes.size

  spec node = loader.tree().nodes[at]

  claim (node.home is not none) == is_away_from_home(loader, at)

  marks_are_kept(loader)
}

proof fn ancestors_are_above<K: Key + Copy + Owned, V: Copy + Owned>(
  grown: Growth<K, V>,
  at: Size,
) {
  require grown.is_sound() and at < grown.tree.nodes.size
  decreases at

  claim identical(grown.ancestors[at], keys_above(grown.tree.nodes, at))

  if grown.tree.nodes[at].parent is some(parent) { ancestors_are_above(grown, parent) }
}

proof fn still_stops_for_cause<K: Key + Copy + Owned, V: Copy + Owned>(
  before: Growth<K, V>,
  after: Growth<K, V>,
  reply: Reply<K, V>,
) {
  require before.is_ready() and stops_for_cause(before)
  require after.is_sound() and after.has_taken(before, reply) and after.budget == before.budget

  claim stops_for_cause(after)
}

spec fn stops_for_cause<K: Key + Copy + Owned, V: Copy + Owned>(grown: Growth<K, V>) -> Bool {
  grown.taken.size == grown.tree.nodes.size and every at, node in grown.tree.nodes {
    if grown.first_status(at) is :loading {
      node.status is not (:cycle | :shared | :depth_limit)
    } else {
      node.status == grown.first_status(at) and grown.taken[at].size == 0
    }
  }
}
