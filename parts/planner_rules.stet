// The terms that Planner's claims use. None of this is compiled.
part of planner

// No request has been offered or queued twice. One that has been is either answered or the page
// that its key is missing, so it can't be queued again.
pub spec fn Planner.is_repeat_free(self, replies: Map<Request<K>, Reply<K, V>>) -> Bool {
  (every key: K {
    if @missing_page(key) is some(request) { request.parent == key }
  })
    and every request: Request<K> {
      @times_planned(request) <= 1
        and if @times_planned(request) > 0 {
          replies.has(request) or @missing_page(request.parent) == request
        }
    }
}

// The key's missing page has just been answered, or hasn't been queued yet.
spec fn Planner.may_follow(self, key: K, replies: Map<Request<K>, Reply<K, V>>) -> Bool {
  @is_repeat_free(replies)
    and if @missing_page(key) is some(request) {
      replies.has(request) or @times_planned(request) == 0
    }
}

spec fn Planner.times_planned(self, request: Request<K>) -> Int {
  @offered.count_of(request) + @due.items().count(due => due.request == request)
}

spec fn Planner.missing_page(self, key: K) -> Request<K>? {
  if @keys.get(key) is some(entry) { entry.pager.missing } else { none }
}

// Each key has been followed as far as its pages have arrived, and the next one isn't forgotten.
pub spec fn Planner.is_caught_up(self, replies: Map<Request<K>, Reply<K, V>>) -> Bool {
  @has_true_pages(replies) and every key: K { @is_waiting_on(key, replies) }
}

// The same, but this request's reply may not have been noted yet.
pub spec fn Planner.is_caught_up_except(
  self,
  request: Request<K>,
  replies: Map<Request<K>, Reply<K, V>>,
) -> Bool {
  @has_true_pages(replies) and every key: K {
    @missing_page(key) == request or @is_waiting_on(key, replies)
  }
}

spec fn Planner.may_be_behind_on(self, key: K, replies: Map<Request<K>, Reply<K, V>>) -> Bool {
  @has_true_pages(replies) and every other: K { other == key or @is_waiting_on(other, replies) }
}

// A missing page has no reply. It has been queued or offered, unless its key has been given up.
spec fn Planner.is_waiting_on(self, key: K, replies: Map<Request<K>, Reply<K, V>>) -> Bool {
  if @keys.get(key) is some(entry) and entry.pager.missing is some(request) {
    not replies.has(request)
      and (@times_planned(request) > 0 or (@has_retreated and entry.first_place >= @horizon))
  }
}

spec fn Planner.has_true_pages(self, replies: Map<Request<K>, Reply<K, V>>) -> Bool {
  (every key: K {
    if @keys.get(key) is some(entry) { entry.pager.is_true(key, replies) }
  })
    and every due in @due.items() {
      @keys.get(due.request.parent) is some(entry) and entry.first_place == due.place
    }
}

// Only a retreat leaves a key beyond the horizon.
pub spec fn Planner.is_within_horizon(self) -> Bool {
  @has_retreated or every key: K {
    if @keys.get(key) is some(entry) { entry.first_place < @horizon }
  }
}
