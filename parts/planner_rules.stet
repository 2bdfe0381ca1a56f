// The terms that Planner's claims use. None of this is compiled.
part of planner

// No request has been handed out or queued twice. One that has been is either answered or the page
// that its key is missing, so it can't be queued again.
pub spec fn Planner.is_repeat_free<K: Key + Copy + Owned, V: Copy + Owned>(
  self,
  replies: Map<Request<K>, Reply<K, V>>,
) -> Bool {
  (every key: K {
    if @missing_page(key) is some(request) { request.parent == key }
  })
    and every request: Request<K> {
      @times_planned(request) <= 1
        and if @times_planned(request) > 0 {
          replies.has(request) or @missing_page(request.parent) == request
        }
    }
}

// The key's missing page has just been answered, or hasn't been queued yet.
spec fn Planner.may_follow<K: Key + Copy + Owned, V: Copy + Owned>(
  self,
  key: K,
  replies: Map<Request<K>, Reply<K, V>>,
) -> Bool {
  @is_repeat_free(replies)
    and if @missing_page(key) is some(request) {
      replies.has(request) or @times_planned(request) == 0
    }
}

spec fn Planner.times_planned(self, request: Request<K>) -> Int {
  @asked.count_of(request) + @due.items().count(due => due.request == request)
}

spec fn Planner.missing_page(self, key: K) -> Request<K>? {
  if @listings.get(key) is some(listing) { listing.missing } else { none }
}
