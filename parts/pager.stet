// Follows one key's pages, from the first, as far as they have arrived with no gap.
import ./paging {
  all_items, cursor_after, gives_cursor, goes_on, is_listing, is_once_round, item_count, next_of,
  one_more_page,
}
import ./source { Item, Reply, Request }

pub type Pager<K: Key + Copy + Owned, V: Copy + Owned> {
  pub readonly child_count: Size = 0,  // How many children the pages have given so far.
  pub readonly missing: Request<K>?,   // The first page with no reply, or none if they have ended.
  cursors: Set<Text> = Set(),
  pub readonly pages: ProofOnly<List<Reply<K, V>>> = proof_only([]),
}

pub fn Pager.new(key: K) -> Pager<K, V> { Pager { missing: Request { parent: key } } }

// Moves past the pages that have arrived since the last call, and returns their children.
pub fn Pager.follow(
  edit self,
  key: K,
  replies: Map<Request<K>, Reply<K, V>>,
) -> List<read Item<K, V>> {
  from replies

  claim @child_count == old @child_count + result.size
  claim identical(all_items(@pages), all_items(old @pages) + result)
  claim if @missing is some(request) { not replies.has(request) }
  claim @has_moved_on(old self, key, replies)
  claim if (old self).is_true(key, replies) { @is_true(key, replies) }

  var found = List<read Item<K, V>>()
  while @missing is some(request) and replies.get(request) is some(reply) {
    decreases (unfollowed(replies.values(), @cursors), Int(@missing is not none))

    proof if (old self).is_true(key, replies) { one_more_page(@pages, reply, key, replies) }
    @pages = proof_only(@pages + [reply])
    @missing = none
    :page(children, next) = reply else break
    @child_count += children.size
    for child in children { found.push(child) }
    if next is some(cursor) and @cursors.add(cursor) { @missing = Request { parent: key, cursor } }
  }

  found
}

// Its fields sum up the pages that it has followed.
pub spec fn Pager.is_true(self, key: K, replies: Map<Request<K>, Reply<K, V>>) -> Bool {
  is_listing(@pages, key, replies)
    and is_once_round(@pages)
    and @child_count == item_count(@pages)
    and (every cursor: Text { @cursors.has(cursor) == gives_cursor(@pages, cursor) })
    and if goes_on(@pages) {
      @missing == Request { parent: key, cursor: cursor_after(@pages) }
    } else {
      @missing is none
    }
}

// It only leaves a page that has been answered, and only for another of this key's.
pub spec fn Pager.has_moved_on(
  self,
  before: Pager<K, V>,
  key: K,
  replies: Map<Request<K>, Reply<K, V>>,
) -> Bool {
  if before.missing is some(request) and replies.has(request) {
    @missing == before.missing or (@missing?.parent else key) == key
  } else {
    identical(self, before)
  }
}

// How many of these replies give a cursor that isn't in the set.
spec fn unfollowed<K: Key + Copy + Owned, V: Copy + Owned>(
  replies: [Reply<K, V>],
  cursors: Set<Text>,
) -> Int {
  replies.count(reply => next_of(reply) is some(cursor) and not cursors.has(cursor))
}
