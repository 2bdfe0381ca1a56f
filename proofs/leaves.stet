// Proves that a branch is only shown as finished if it is.
part of batchtree

// If a key's pages end in a failure, no node with that key is a leaf or complete, unless the source
// itself marked that very place as a leaf.
pub proof fn failure_is_never_hidden<K: Key + Copy + Owned, V: Copy + Owned>(
  loader: Loader<K, V>,
  at: Size,
  pages: [Reply<K, V>],
) {
  require at < loader.tree().nodes.size
  require is_listing(pages, loader.tree().nodes[at].key, loader.replies)
  require pages.last() is some(:failed(_))
  require not is_marked_leaf(loader, at)

  claim loader.tree().nodes[at].status is not (:leaf | :complete)

  taken = loader.growth.taken[at]
  listings_agree(
    pages,
    taken,
    loader.tree().nodes[at].key,
    loader.replies,
    min(pages.size, taken.size),
  )
}

// Any other leaf or complete node has had its key's last page, and shows all that its pages gave.
pub proof fn finished_is_whole<K: Key + Copy + Owned, V: Copy + Owned>(
  loader: Loader<K, V>,
  at: Size,
) {
  require at < loader.tree().nodes.size
  require loader.tree().nodes[at].status is :leaf | :complete
  require not is_marked_leaf(loader, at)

  spec node = loader.tree().nodes[at]
  spec pages = loader.growth.taken[at]

  claim is_listing(pages, node.key, loader.replies) and is_ended(pages)
  claim node.child_count == item_count(pages) and (node.status is :leaf) == (node.child_count == 0)
  claim every number, item in all_items(pages) {
    loader.tree().children(node).get(number) is some(child) and shows(child, item)
  }
}

proof fn stays_from_source<K: Key + Copy + Owned, V: Copy + Owned>(
  before: Growth<K, V>,
  after: Growth<K, V>,
  request: Request<K>,
  reply: Reply<K, V>,
  replies: Map<Request<K>, Reply<K, V>>,
) {
  require before.is_sound() and is_from_source(before, replies)
  require before.needs() == request and identical(replies.get(request), some(reply))
  require after.has_taken(before, reply)

  claim is_from_source(after, replies)
}

spec fn is_from_source<K: Key + Copy + Owned, V: Copy + Owned>(
  grown: Growth<K, V>,
  replies: Map<Request<K>, Reply<K, V>>,
) -> Bool {
  grown.taken.size == grown.tree.nodes.size and every at, node in grown.tree.nodes {
    is_listing(grown.taken[at], node.key, replies)
      and if node.status is :leaf and grown.taken[at].size == 0 { grown.origins[at].is_leaf }
  }
}
