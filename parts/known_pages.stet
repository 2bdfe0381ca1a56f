// What a scout knows of one key: the children in its pages so far, and the page that comes next.
import ./pager { Pager }
import ./paging { all_items, cursor_after, goes_on, is_all_so_far }
import ./source { Item, Reply, Request }

// An item without the caller's value.
pub data Child<K: Key + Copy + Owned> { key: K, is_leaf: Bool }

pub fn child_of<K: Key + Copy + Owned, V: Copy + Owned>(item: Item<K, V>) -> Child<K> {
  Child { key: item.key, is_leaf: item.is_leaf }
}

pub type KnownPages<K: Key + Copy + Owned, V: Copy + Owned> {
  pub readonly pager: Pager<K, V>,
  pub readonly children: List<Child<K>> = [],
}

pub fn KnownPages.new(key: K) -> KnownPages<K, V> { KnownPages { pager: Pager.new(key) } }

// Adds the children of the pages that have arrived since the last call, and returns their number.
pub fn KnownPages.follow(edit self, key: K, replies: Map<Request<K>, Reply<K, V>>) -> Size {
  claim if (old self).is_true(key, replies) { @is_true(key, replies) }
  claim (old @children).is_prefix_of(@children) and @children.size == old @children.size + result

  found = @pager.follow(key, replies)
  @children.append(found.map(item => child_of(item)))
  found.size
}

// The pager has followed this key's pages, and `children` has their items.
pub spec fn KnownPages.is_true(self, key: K, replies: Map<Request<K>, Reply<K, V>>) -> Bool {
  @pager.is_true(key, replies) and is_copy_of(@children, all_items(@pager.pages))
}

// This is the first of its key's pages that's missing. None of those before it was the last,
// failed, or led back to another.
pub spec fn KnownPages.is_next(
  self,
  request: Request<K>,
  replies: Map<Request<K>, Reply<K, V>>,
) -> Bool {
  is_all_so_far(@pager.pages, request.parent, replies)
    and goes_on(@pager.pages)
    and request.cursor == cursor_after(@pager.pages)
}

// It has all of this key's pages so far, and if there's a page after those, it has been asked for.
pub spec fn KnownPages.is_covered_by(
  self,
  key: K,
  asked: [Request<K>],
  replies: Map<Request<K>, Reply<K, V>>,
) -> Bool {
  is_all_so_far(@pager.pages, key, replies)
    and is_copy_of(@children, all_items(@pager.pages))
    and if goes_on(@pager.pages) {
      asked.has(Request { parent: key, cursor: cursor_after(@pager.pages) })
    }
}

spec fn is_copy_of<K: Key + Copy + Owned, V: Copy + Owned>(
  children: [Child<K>],
  items: [Item<K, V>],
) -> Bool {
  children.size == items.size and every number, child in children {
    child.key == items[number].key and child.is_leaf == items[number].is_leaf
  }
}
