// What a loader asks of a remote source, and what it gets back.

// A root or a child. The key identifies it in the source, and the value is the caller's own.
pub data Item<K: Key + Copy + Owned, V: Copy + Owned> {
  key: K,
  value: V,
  // Set this if the source says that the item has no children, and they won't be asked for.
  is_leaf: Bool = false,
}

// Asks for one page of a key's children. The cursor is none for the first page.
pub data Request<K: Key + Copy + Owned> { parent: K, cursor: Text? = none }

pub type Reply<K: Key + Copy + Owned, V: Copy + Owned> =
  // Some children, and the cursor of the next page, which is none or empty if this is the last.
  | page(List<Item<K, V>>, Text?)
  // The reason goes in the tree. A failure is final, so make any retries before you report it.
  | failed(Text)

// Many sources end their pages with an empty cursor, and would take it to mean the first page.
pub fn without_empty_cursor<K: Key + Copy + Owned, V: Copy + Owned>(
  take reply: Reply<K, V>,
) -> Reply<K, V> {
  match take reply {
    :page(children, next) => :page(children, if next == "" { none } else { next })
    :failed(reason) => :failed(reason)
  }
}
