// Terms and lemmas about replies, for claims. None of this is compiled.
//
// `pages` is a run of replies about one key, from its first page.
import ./source { Item, Reply, Request }

pub spec fn items_of<K: Key + Copy + Owned, V: Copy + Owned>(reply: Reply<K, V>) -> [Item<K, V>] {
  if reply is :page(items, _) { items } else { [] }
}

pub spec fn item_count<K: Key + Copy + Owned, V: Copy + Owned>(pages: [Reply<K, V>]) -> Int {
  pages.sum(page => items_of(page).size)
}

pub spec fn all_items<K: Key + Copy + Owned, V: Copy + Owned>(
  pages: [Reply<K, V>],
) -> List<Item<K, V>> {
  claim result.size == item_count(pages)

  last = pages.last() else return []
  all_items(pages[..pages.size - 1]) + items_of(last)
}

pub spec fn cursor_after<K: Key + Copy + Owned, V: Copy + Owned>(pages: [Reply<K, V>]) -> Text? {
  if pages.last() is some(:page(_, next)) { next } else { none }
}

pub spec fn is_ended<K: Key + Copy + Owned, V: Copy + Owned>(pages: [Reply<K, V>]) -> Bool {
  pages.last() is some(:page(_, none))
}

pub spec fn next_of<K: Key + Copy + Owned, V: Copy + Owned>(reply: Reply<K, V>) -> Text? {
  if reply is :page(_, next) { next } else { none }
}

pub spec fn gives_cursor<K: Key + Copy + Owned, V: Copy + Owned>(
  pages: [Reply<K, V>],
  cursor: Text,
) -> Bool {
  any page in pages { next_of(page) == cursor }
}

// The last page gives a cursor that an earlier one gave.
pub spec fn is_looped<K: Key + Copy + Owned, V: Copy + Owned>(pages: [Reply<K, V>]) -> Bool {
  cursor_after(pages) is some(cursor) and gives_cursor(pages[..pages.size - 1], cursor)
}

// There's another page to fetch: these haven't ended, failed or looped.
pub spec fn goes_on<K: Key + Copy + Owned, V: Copy + Owned>(pages: [Reply<K, V>]) -> Bool {
  pages.size == 0 or (cursor_after(pages) is not none and not is_looped(pages))
}

pub spec fn has_no_empty_cursor<K: Key + Copy + Owned, V: Copy + Owned>(
  replies: Map<Request<K>, Reply<K, V>>,
) -> Bool {
  every request: Request<K> {
    if replies.get(request) is some(reply) { next_of(reply) != "" }
  }
}

// No request has a different reply in each.
pub spec fn replies_agree<K: Key + Copy + Owned, V: Copy + Owned>(
  a: Map<Request<K>, Reply<K, V>>,
  b: Map<Request<K>, Reply<K, V>>,
) -> Bool {
  every request: Request<K> {
    if a.has(request) and b.has(request) { identical(a.get(request), b.get(request)) }
  }
}

// A listing is a run of a key's first pages: each is the reply at the cursor that the one before it
// gave.
pub spec fn is_listing<K: Key + Copy + Owned, V: Copy + Owned>(
  pages: [Reply<K, V>],
  key: K,
  replies: Map<Request<K>, Reply<K, V>>,
) -> Bool {
  every number, page in pages {
    cursor = cursor_after(pages[..number])
    (number == 0 or cursor is not none)
      and identical(replies.get(Request { parent: key, cursor }), some(page))
  }
}

// No page is here twice, though the last one may lead back to another.
pub spec fn is_once_round<K: Key + Copy + Owned, V: Copy + Owned>(pages: [Reply<K, V>]) -> Bool {
  every j in 0..pages.size - 1 {
    every i in 0..j { next_of(pages[i]) != next_of(pages[j]) }
  }
}

// These are a key's pages as far as its last one, a failure, a loop, or one that hasn't arrived.
pub spec fn is_all_so_far<K: Key + Copy + Owned, V: Copy + Owned>(
  pages: [Reply<K, V>],
  key: K,
  replies: Map<Request<K>, Reply<K, V>>,
) -> Bool {
  is_listing(pages, key, replies)
    and is_once_round(pages)
    and if goes_on(pages) {
      not replies.has(Request { parent: key, cursor: cursor_after(pages) })
    }
}

// A key has only one run of pages, so any other listing of it is a part of that.
pub proof fn listing_is_prefix<K: Key + Copy + Owned, V: Copy + Owned>(
  first: [Reply<K, V>],
  all: [Reply<K, V>],
  key: K,
  replies: Map<Request<K>, Reply<K, V>>,
) {
  require is_listing(first, key, replies) and is_once_round(first)
  require is_all_so_far(all, key, replies)

  claim first.is_prefix_of(all)

  prove every i in 0..min(first.size, all.size) { identical(first[i], all[i]) } by {
    listings_agree(first, all, key, replies, i + 1)
  }
}

pub proof fn listings_agree<K: Key + Copy + Owned, V: Copy + Owned>(
  a: [Reply<K, V>],
  b: [Reply<K, V>],
  key: K,
  replies: Map<Request<K>, Reply<K, V>>,
  count: Int,
) {
  require is_listing(a, key, replies) and is_listing(b, key, replies)
  require 0 <= count <= min(a.size, b.size)

  claim if count > 0 { identical(a[count - 1], b[count - 1]) }

  if count > 0 { listings_agree(a, b, key, replies, count - 1) }
}

// Pages that have come to an end in one load start with those that another load has for that key.
pub proof fn pages_are_prefix<K: Key + Copy + Owned, V: Copy + Owned>(
  first: [Reply<K, V>],
  all: [Reply<K, V>],
  key: K,
  some_replies: Map<Request<K>, Reply<K, V>>,
  replies: Map<Request<K>, Reply<K, V>>,
) {
  require replies_agree(some_replies, replies)
  require is_listing(first, key, some_replies) and is_once_round(first)
  require is_listing(all, key, replies) and not goes_on(all)
  decreases first.size

  claim first.is_prefix_of(all)

  if first.size > 0 {
    pages_are_prefix(first[..first.size - 1], all, key, some_replies, replies)
  }
}

pub proof fn items_are_prefix<K: Key + Copy + Owned, V: Copy + Owned>(
  first: [Reply<K, V>],
  all: [Reply<K, V>],
) {
  require first.is_prefix_of(all)
  decreases all.size

  claim all_items(first).is_prefix_of(all_items(all))

  if first.size < all.size { items_are_prefix(first, all[..all.size - 1]) }
}

// What follows from adding the next page to a listing.
pub proof fn one_more_page<K: Key + Copy + Owned, V: Copy + Owned>(
  pages: [Reply<K, V>],
  page: Reply<K, V>,
  key: K,
  replies: Map<Request<K>, Reply<K, V>>,
) {
  require is_listing(pages, key, replies) and is_once_round(pages) and goes_on(pages)
  require identical(replies.get(Request { parent: key, cursor: cursor_after(pages) }), some(page))

  spec longer = pages + [page]

  claim is_listing(longer, key, replies) and is_once_round(longer)
  claim every cursor: Text {
    gives_cursor(longer, cursor) == (gives_cursor(pages, cursor) or next_of(page) == cursor)
  }

  claim goes_on(longer) == (next_of(page) is some(cursor) and not gives_cursor(pages, cursor))
}

// Each page answers a different request, so a listing can't go on for longer than the replies do.
pub proof fn listing_is_bounded<K: Key + Copy + Owned, V: Copy + Owned>(
  pages: [Reply<K, V>],
  key: K,
  replies: Map<Request<K>, Reply<K, V>>,
) {
  require is_listing(pages, key, replies) and is_once_round(pages)

  claim pages.size <= replies.size

  pigeonhole(
    range_list(0, pages.size),
    number => Request { parent: key, cursor: cursor_before(pages, number) },
    replies.keys(),
  )
}

spec fn cursor_before<K: Key + Copy + Owned, V: Copy + Owned>(
  pages: [Reply<K, V>],
  number: Int,
) -> Text? {
  if pages.get(number - 1) is some(page) { next_of(page) } else { none }
}
