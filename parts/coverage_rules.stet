// Says that the scout misses no known place while there's room. None of this is compiled.
part of scout

// What holds between one call and the next.
pub spec fn Scout.is_caught_up(self, replies: Map<Request<K>, Reply<K, V>>) -> Bool {
  @is_explored()
    and if @has_room() {
      every key: K { @is_waiting_on(key, replies) }
    }
}

// The same, but this request's reply may not have been noted yet.
pub spec fn Scout.is_caught_up_except(
  self,
  request: Request<K>,
  replies: Map<Request<K>, Reply<K, V>>,
) -> Bool {
  @is_explored()
    and if @has_room() {
      every key: K {
        @missing_page(key) == request or @is_waiting_on(key, replies)
      }
    }
}

// The same, but some new places may not have been visited yet.
spec fn Scout.is_on_track(self, replies: Map<Request<K>, Reply<K, V>>) -> Bool {
  if @has_room() {
    @visited <= @places.size
      and @has_joined(@visited)
      and @has_added(@visited)
      and every key: K { @is_waiting_on(key, replies) }
  }
}

spec fn Scout.is_explored(self) -> Bool {
  if @has_room() {
    if @budget.expand_once {
      @has_reached_all_but([], [], 0)
    } else {
      @visited == @places.size and @has_joined(@visited) and @has_added(@visited)
    }
  }
}

// Each open place before this position is in its key's listing.
spec fn Scout.has_joined(self, end: Int) -> Bool {
  every at, place in @places {
    if at < end and place.is_open {
      @listings.get(place.key) is some(listing) and listing.places.has(at)
    }
  }
}

// Each of them has all the children that its key's listing has.
spec fn Scout.has_added(self, end: Int) -> Bool {
  every at, place in @places {
    if at < end and place.is_open { place.child_count == @children_of(place.key).size }
  }
}

// The key's missing page has no reply, and has been queued or offered.
spec fn Scout.is_waiting_on(self, key: K, replies: Map<Request<K>, Reply<K, V>>) -> Bool {
  @queue.is_waiting_on(@missing_page(key), replies)
}

// No known place has been overlooked. Each open place has a child for every item in its key's pages
// so far, and if there's a page after those, it has been asked for. With `expand_once`, those items
// are reached once for each key.
pub spec fn Scout.is_covered_by(
  self,
  asked: [Request<K>],
  replies: Map<Request<K>, Reply<K, V>>,
) -> Bool {
  if @budget.expand_once { return @are_keys_covered_by(asked, replies) }
  every place in @places {
    if place.is_open {
      @listings.get(place.key) is some(listing)
        and listing.known.is_covered_by(place.key, asked, replies)
        and place.child_count == listing.known.children.size
    }
  }
}

pub proof fn idle_has_covered<K: Key + Copy + Owned, V: Copy + Owned>(
  scout: Scout<K, V>,
  asked: [Request<K>],
  replies: Map<Request<K>, Reply<K, V>>,
) {
  require scout.is_sound(replies) and scout.is_caught_up(replies)
  require scout.known_count() < scout.budget.max_nodes and scout.work_left() == 0
  require every request in scout.queue.offered { asked.has(request) }

  claim scout.is_covered_by(asked, replies)
}
