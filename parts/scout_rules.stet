// The terms that Scout's claims use. Each kind of scout defines them for itself, and this chooses
// between the two. None of this is compiled.
part of scout

pub spec fn Scout.budget(self) -> Budget {
  match self {
    :by_place(scout) => scout.budget
    :by_key(scout) => scout.budget
  }
}

pub spec fn Scout.roots(self) -> List<Item<K, V>> {
  match self {
    :by_place(scout) => scout.roots
    :by_key(scout) => scout.roots
  }
}

pub spec fn Scout.has_same_load(self, other: Scout<K, V>) -> Bool {
  @budget() == other.budget() and identical(@roots(), other.roots())
}

// All that `next` has returned.
pub spec fn Scout.offered(self) -> List<Request<K>> {
  match self {
    :by_place(scout) => scout.queue.offered
    :by_key(scout) => scout.queue.offered
  }
}

pub spec fn Scout.work_left(self) -> Int {
  match self {
    :by_place(scout) => scout.queue.size()
    :by_key(scout) => scout.queue.size()
  }
}

pub spec fn Scout.known_count(self) -> Int {
  match self {
    :by_place(scout) => scout.known_count()
    :by_key(scout) => scout.known_count()
  }
}

// It's the kind that the budget calls for, and what it knows follows from the roots and replies.
pub spec fn Scout.is_sound(self, replies: Map<Request<K>, Reply<K, V>>) -> Bool {
  match self {
    :by_place(scout) => not scout.budget.expand_once and scout.is_sound(replies)
    :by_key(scout) => scout.budget.expand_once and scout.is_sound(replies)
  }
}

// While there's room, it has found all that's known, and queued or offered each missing page.
pub spec fn Scout.is_caught_up(self, replies: Map<Request<K>, Reply<K, V>>) -> Bool {
  match self {
    :by_place(scout) => scout.is_caught_up(replies)
    :by_key(scout) => scout.is_caught_up(replies)
  }
}

// The same, but this request's reply may not have been noted yet.
pub spec fn Scout.is_caught_up_except(
  self,
  request: Request<K>,
  replies: Map<Request<K>, Reply<K, V>>,
) -> Bool {
  match self {
    :by_place(scout) => scout.is_caught_up_except(request, replies)
    :by_key(scout) => scout.is_caught_up_except(request, replies)
  }
}

// There's room for all that's known, and this is the first missing page of a known place.
pub spec fn Scout.is_wanted(
  self,
  request: Request<K>,
  replies: Map<Request<K>, Reply<K, V>>,
) -> Bool {
  match self {
    :by_place(scout) => scout.is_wanted(request, replies)
    :by_key(scout) => scout.is_wanted(request, replies)
  }
}

// No known place has been overlooked, and any page that one is missing has been asked for.
pub spec fn Scout.is_covered_by(
  self,
  asked: [Request<K>],
  replies: Map<Request<K>, Reply<K, V>>,
) -> Bool {
  match self {
    :by_place(scout) => scout.is_covered_by(asked, replies)
    :by_key(scout) => scout.is_covered_by(asked, replies)
  }
}

pub proof fn idle_has_covered<K: Key + Copy + Owned, V: Copy + Owned>(
  scout: Scout<K, V>,
  asked: [Request<K>],
  replies: Map<Request<K>, Reply<K, V>>,
) {
  require scout.is_sound(replies) and scout.is_caught_up(replies)
  require scout.known_count() < scout.budget().max_nodes and scout.work_left() == 0
  require every request in scout.offered() { asked.has(request) }

  claim scout.is_covered_by(asked, replies)
}
