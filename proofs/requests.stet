// Ties what the loader has asked for to what the planner and the scout have offered, for the claims
// on `next_batch` and `owed`.
part of batchtree

// The loader's claims give the planner all that it needs to know of the tree.
proof fn is_up_to_date<K: Key + Copy + Owned, V: Copy + Owned>(loader: Loader<K, V>) {
  claim loader.growth.is_up_to_date(loader.replies)
}

// The owed requests are those that have been asked and not answered.
spec fn are_owed<K: Key + Copy + Owned, V: Copy + Owned>(
  owed: Set<Request<K>>,
  asked: [Request<K>],
  replies: Map<Request<K>, Reply<K, V>>,
) -> Bool {
  every request: Request<K> {
    owed.has(request) == (asked.has(request) and not replies.has(request))
  }
}

// All that the planner or the scout has offered has been asked, and nothing has been asked twice.
spec fn has_each_offer_once<K: Key + Copy + Owned, V: Copy + Owned>(
  asked: [Request<K>],
  planner: Planner<K, V>,
  scout: Scout<K, V>,
) -> Bool {
  (every request: Request<K> { asked.count_of(request) <= 1 })
    and (every request in planner.offered { asked.has(request) })
    and every request in scout.offered() { asked.has(request) }
}

// It has no reply, and either the planner has offered it or the scout wants it.
spec fn is_open_offer<K: Key + Copy + Owned, V: Copy + Owned>(
  request: Request<K>,
  planner: Planner<K, V>,
  scout: Scout<K, V>,
  replies: Map<Request<K>, Reply<K, V>>,
) -> Bool {
  not replies.has(request)
    and (planner.offered.has(request)
      or (scout.is_wanted(request, replies) and request.cursor != ""))
}

proof fn offers_are_wanted<K: Key + Copy + Owned, V: Copy + Owned>(
  batch: [Request<K>],
  planner: Planner<K, V>,
  scout: Scout<K, V>,
  growth: Growth<K, V>,
  replies: Map<Request<K>, Reply<K, V>>,
) {
  require planner.is_sound(growth, replies) and growth.is_up_to_date(replies)
  require growth.needs() is not none and has_no_empty_cursor(replies)
  require every request in batch { is_open_offer(request, planner, scout, replies) }

  claim every request in batch {
    (planner.is_wanted(request, growth, replies) or scout.is_wanted(request, replies))
      and request.cursor != ""
  } by {
    if planner.offered.has(request) { unanswered_is_wanted(planner, growth, replies, request) }
  }
}

// Once neither has more to offer, the page that the tree needs has been asked for. While there's
// room, so has each one that a known place needs.
proof fn idle_has_asked<K: Key + Copy + Owned, V: Copy + Owned>(
  asked: [Request<K>],
  planner: Planner<K, V>,
  scout: Scout<K, V>,
  growth: Growth<K, V>,
  replies: Map<Request<K>, Reply<K, V>>,
) {
  spec has_room = scout.known_count() < scout.budget().max_nodes

  require planner.is_sound(growth, replies) and growth.is_up_to_date(replies)
  require scout.is_sound(replies) and scout.is_caught_up(replies)
  require planner.is_idle(growth) and if has_room { scout.work_left() == 0 }
  require has_each_offer_once(asked, planner, scout)

  claim if growth.needs() is some(needed) { asked.has(needed) }
  claim if has_room { scout.is_covered_by(asked, replies) }

  if growth.needs() is some(needed) { idle_has_offered(planner, growth, replies, needed) }
  if has_room { idle_has_covered(scout, asked, replies) }
}
