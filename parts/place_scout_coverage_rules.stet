// Says that PlaceScout misses no known place while there's room. None of this is compiled.
part of place_scout

// What holds between one call and the next.
pub spec fn PlaceScout.is_caught_up(self, replies: Map<Request<K>, Reply<K, V>>) -> Bool {
  @is_explored()
    and if @has_room() {
      every key: K { @is_waiting_on(key, replies) }
    }
}

// The same, but this request's reply may not have been noted yet.
pub spec fn PlaceScout.is_caught_up_except(
  self,
  request: Request<K>,
  replies: Map<Request<K>, Reply<K, V>>,
) -> Bool {
  @is_explored()
    and if @has_room() {
      every key: K {
        @missing_page(key) == request or @is_waiting_on(key, replies)
      }
    }
}

// The same, but some new places may not have been visited yet.
spec fn PlaceScout.is_on_track(self, replies: Map<Request<K>, Reply<K, V>>) -> Bool {
  if @has_room() {
    @visited <= @places.size
      and @has_joined(@visited)
      and @has_added(@visited)
      and every key: K { @is_waiting_on(key, replies) }
  }
}

spec fn PlaceScout.is_explored(self) -> Bool {
  if @has_room() {
    @visited == @places.size and @has_joined(@visited) and @has_added(@visited)
  }
}

// Each open place before this position is among its key's places.
spec fn PlaceScout.has_joined(self, end: Int) -> Bool {
  every at, place in @places {
    if at < end and place.is_open { @keys.get(place.key) is some(entry) and entry.places.has(at) }
  }
}

// Each of them has all the children that its key is known to have.
spec fn PlaceScout.has_added(self, end: Int) -> Bool {
  every at, place in @places {
    if at < end and place.is_open { place.child_count == @children_of(place.key).size }
  }
}

// The key's missing page has no reply, and has been queued or offered.
spec fn PlaceScout.is_waiting_on(self, key: K, replies: Map<Request<K>, Reply<K, V>>) -> Bool {
  @queue.is_waiting_on(@missing_page(key), replies)
}

// No known place has been overlooked. Each open place has a child for every item in its key's pages
// so far, and if there's a page after those, it has been asked for.
pub spec fn PlaceScout.is_covered_by(
  self,
  asked: [Request<K>],
  replies: Map<Request<K>, Reply<K, V>>,
) -> Bool {
  every place in @places {
    if place.is_open {
      @keys.get(place.key) is some(entry)
        and entry.known.is_covered_by(place.key, asked, replies)
        and place.child_count == entry.known.children.size
    }
  }
}
