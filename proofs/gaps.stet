// Proves that nothing is missing below a node that has no gaps.
part of batchtree

// If an unmarked node has no gaps, its key's last page has come, and each item of those pages has a
// place in the tree with no gaps. So the same goes for those places, all the way down.
pub proof fn nothing_is_missing_below<K: Key + Copy + Owned, V: Copy + Owned>(
  loader: Loader<K, V>,
  at: Size,
  pages: [Reply<K, V>],
) {
  spec nodes = loader.tree().nodes
  spec gaps = loader.tree().gaps()

  require at < nodes.size and not is_marked_leaf(loader, at) and not gaps[at]
  require is_all_so_far(pages, nodes[at].key, loader.replies)

  claim is_ended(pages)
  claim every item in all_items(pages) {
    any place in 0..nodes.size {
      shows(nodes[place], item)
        and is_marked_leaf(loader, place) == item.is_leaf
        and not gaps[place]
    }
  }

  // A node is marked just when the item that it was made from is.
  marks_are_kept(loader)
  if nodes[at].status is :leaf | :complete {
    finished_shows_all(loader, at, pages, gaps)
  } else if range_list(0, nodes.size)
        .first_where(to => loader.tree().may_refer(at, to) and not gaps[to])
      is some(target) {
    // It leads to an unmarked place of its key that has no gaps, and so is finished.
    homes_are_true(loader, at)
    homes_are_true(loader, target)
    finished_shows_all(loader, target, pages, gaps)
  }
}

proof fn finished_shows_all<K: Key + Copy + Owned, V: Copy + Owned>(
  loader: Loader<K, V>,
  at: Size,
  pages: [Reply<K, V>],
  gaps: [Bool],
) {
  spec nodes = loader.tree().nodes

  require at < nodes.size
    and not is_marked_leaf(loader, at)
    and nodes[at].status is :leaf | :complete
  require loader.tree().has_spread(gaps) and not gaps[at]
  require is_all_so_far(pages, nodes[at].key, loader.replies)

  claim is_ended(pages)
  claim every number, item in all_items(pages) {
    place = nodes[at].first_child + number
    place < nodes.size
      and shows(nodes[place], item)
      and is_marked_leaf(loader, place) == item.is_leaf
      and not gaps[place]
  }

  finished_is_whole(loader, at)
  listing_is_prefix(pages, loader.growth.taken[at], nodes[at].key, loader.replies)
  listing_is_prefix(loader.growth.taken[at], pages, nodes[at].key, loader.replies)
}
