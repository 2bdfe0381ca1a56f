// What a loader asks of a remote source, and what it gets back.

// A root or a child. The key identifies it in the source, and the value is the caller's own.
pub data Item<K: Key + Copy + Owned, V: Copy + Owned> {
  key: K,
  value: V,
  // Set this if the source says that the item has no children, and they won't be asked for.
  is_leaf: Bool = false,
}

// Asks for the children of one key.
pub data Request<K: Key + Copy + Owned> { parent: K }

pub type Reply<K: Key + Copy + Owned, V: Copy + Owned> = page(List<Item<K, V>>)
