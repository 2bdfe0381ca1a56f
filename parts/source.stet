// What a loader asks of a remote source, and what it gets back.

// A root or a child. The key identifies it in the source, and the value is the caller's own.
pub data Item<K: Key + Copy + Owned, V: Copy + Owned> {
  key: K,
  value: V,
  // Set this if the source says that the item has no children, and they won't be asked for.
  is_leaf: Bool = false,
}

// Asks for one page of a key's children. The cursor is none for the first page.
pub data Request<K: Key + Copy + Owned> { parent: K, cursor: Text? = none }

pub type Reply<K: Key + Copy + Owned, V: Copy + Owned> =
  // Some children, and the cursor of the next page, or none if this is the last.
  | page(List<Item<K, V>>, Text?)
  // The reason goes in the tree. A failure is final, so make any retries before you report it.
  | failed(Text)

// These describe replies for claims. `pages` is a run of replies about one key, from its first
// page.

pub spec fn items_of<K: Key + Copy + Owned, V: Copy + Owned>(reply: Reply<K, V>) -> [Item<K, V>] {
  if reply is :page(items, _) { items } else { [] }
}

pub spec fn item_count<K: Key + Copy + Owned, V: Copy + Owned>(pages: [Reply<K, V>]) -> Int {
  pages.sum(page => items_of(page).size)
}

pub spec fn all_items<K: Key + Copy + Owned, V: Copy + Owned>(
  pages: [Reply<K, V>],
) -> List<Item<K, V>> {
  claim result.size == item_count(pages)

  last = pages.last() else return []
  all_items(pages[..pages.size - 1]) + items_of(last)
}

pub spec fn cursor_after<K: Key + Copy + Owned, V: Copy + Owned>(pages: [Reply<K, V>]) -> Text? {
  if pages.last() is some(:page(_, next)) { next } else { none }
}

pub spec fn is_ended<K: Key + Copy + Owned, V: Copy + Owned>(pages: [Reply<K, V>]) -> Bool {
  pages.last() is some(:page(_, none))
}
