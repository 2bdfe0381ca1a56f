// With `expand_once`, the scout goes by keys and not by places. A key has a listing once any of its
// unmarked places is known to be above the depth limit, and its children are counted just once.
part of scout

// Follows a key's pages, and goes on to the children that they add.
fn Scout.reach_new_children(edit self, key: K, replies: Map<Request<K>, Reply<K, V>>) {
  had = @listings[key].children.size
  _ = @follow(key, replies)
  @reach(copy @listings[key].children[had..], @listings[key].depth + 1, replies)
}

// Visits these places, which are all at one depth, and then what they lead to. It goes level by
// level, so one call goes over no key twice.
fn Scout.reach(
  edit self,
  take first: List<Child<K>>,
  first_depth: Size,
  replies: Map<Request<K>, Reply<K, V>>,
) {
  var level = first, depth = first_depth
  while @has_room() and not level.is_empty() and depth < (@budget.max_depth else Int.max_value()) {
    level = @visit_level(level, depth, replies)
    depth += 1
  }
}

// Returns the places one level down that are new, or shallower than they were.
fn Scout.visit_level(
  edit self,
  level: [Child<K>],
  depth: Size,
  replies: Map<Request<K>, Reply<K, V>>,
) -> List<Child<K>> {
  var below = List<Child<K>>()
  for child in level {
    if not child.is_leaf and @visit_key(child.key, depth, replies) {
      below.extend(@listings[child.key].children)
    }
  }

  below
}

// Notes an unmarked place above the depth limit. Returns whether its key's children need a visit.
fn Scout.visit_key(edit self, key: K, depth: Size, replies: Map<Request<K>, Reply<K, V>>) -> Bool {
  edit listing = @listings.get(key) else {
    @listings[key] = Listing { pager: Pager.new(key), depth }
    _ = @follow(key, replies)
    return true
  }

  // With no depth limit, a shorter way makes nothing new due, and there may be very many of them.
  if @budget.max_depth is none or listing.depth <= depth { return false }
  listing.depth = depth
  true
}
