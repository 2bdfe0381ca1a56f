// The terms that PlaceScout's claims use. None of this is compiled.
part of place_scout

// How a place became known: it's the item with this number among the roots or its parent's
// children.
spec type Origin<K: Key + Copy + Owned> {
  is_leaf: Bool,
  parent: Size?,
  number: Int,
  ancestors: List<K>,  // The keys above it, from the root down.
}

// What holds between one call and the next.
pub spec fn PlaceScout.is_sound(self, replies: Map<Request<K>, Reply<K, V>>) -> Bool {
  @has_true_pages(replies)
    and @has_true_queue(replies)
    and @is_linked()
    and @roots.size <= @places.size
}

// There's room for all that's known, an open place has this key, and this is the first of its pages
// that's missing.
pub spec fn PlaceScout.is_wanted(
  self,
  request: Request<K>,
  replies: Map<Request<K>, Reply<K, V>>,
) -> Bool {
  @known_count() < @budget.max_nodes
    and @keys.get(request.parent) is some(entry)
    and entry.places.first() is some(at)
    and @is_open(at, request.parent)
    and entry.known.is_next(request, replies)
}

pub spec fn PlaceScout.known_count(self) -> Int { @places.size }

// What's queued has been answered, or is the page that its key is missing.
spec fn PlaceScout.has_true_queue(self, replies: Map<Request<K>, Reply<K, V>>) -> Bool {
  every request: Request<K> {
    if @queue.holds(request) {
      replies.has(request) or @missing_page(request.parent) == request
    }
  }
}

spec fn PlaceScout.missing_page(self, key: K) -> Request<K>? {
  if @keys.get(key) is some(entry) { entry.known.pager.missing } else { none }
}

spec fn PlaceScout.is_linked(self) -> Bool {
  @has_true_places() and @has_true_children() and @knows_ancestors() and @has_true_users()
}

// Each place is a root, or a child that's listed for an open place, and no other stands for it.
spec fn PlaceScout.has_true_places(self) -> Bool {
  every at, place in @places {
    origin = place.origin
    place.is_open
        == (not origin.is_leaf
          and not origin.ancestors.has(place.key)
          and place.depth != @budget.max_depth)
      and identical(origin.ancestors, @keys_down_to(origin.parent))
      and if origin.parent is some(parent) {
        @roots.size <= at
          and parent < at
          and @places[parent].is_open
          and @places[parent].below.get(origin.number) == at
          and place.depth == @places[parent].depth + 1
          and @children_of(@places[parent].key).get(origin.number) is some(child)
          and child.key == place.key
          and child.is_leaf == origin.is_leaf
      } else {
        place.depth == 0
          and @roots.get(at) is some(root)
          and root.key == place.key
          and root.is_leaf == origin.is_leaf
      }
  }
}

// Each child that a place has counted has a place of its own.
spec fn PlaceScout.has_true_children(self) -> Bool {
  every at, place in @places {
    place.below.size == place.child_count <= @children_of(place.key).size
      and every number, position in place.below {
        @places.get(position) is some(child)
          and child.origin.parent == at
          and child.origin.number == number
      }
  }
}

// `above` agrees with the origins, unless the place has had all the children that it ever will.
spec fn PlaceScout.knows_ancestors(self) -> Bool {
  every place in @places {
    if place.is_open and not @is_finished(place) {
      @numbering.stands_for(place.above, place.origin.ancestors)
    }
  }
}

spec fn PlaceScout.is_finished(self, place: Place<K>) -> Bool {
  @keys.get(place.key) is some(entry)
    and entry.known.pager.missing is none
    and place.child_count == entry.known.children.size
}

// A key is only followed on behalf of its open places.
spec fn PlaceScout.has_true_users(self) -> Bool {
  every key: K {
    if @keys.get(key) is some(entry) {
      entry.places.size > 0 and every at in entry.places { @is_open(at, key) }
    }
  }
}

spec fn PlaceScout.is_open(self, at: Int, key: K) -> Bool {
  @places.get(at) is some(place) and place.is_open and place.key == key
}

spec fn PlaceScout.has_true_pages(self, replies: Map<Request<K>, Reply<K, V>>) -> Bool {
  every key: K {
    if @keys.get(key) is some(entry) { entry.known.is_true(key, replies) }
  }
}

spec fn PlaceScout.children_of(self, key: K) -> List<Child<K>> {
  if @keys.get(key) is some(entry) { entry.known.children } else { [] }
}

// The keys of this place and of those above it, from the root down.
spec fn PlaceScout.keys_down_to(self, position: Size?) -> List<K> {
  at = position else return []
  place = @places.get(at) else return []
  place.origin.ancestors + [place.key]
}

spec fn PlaceScout.origin_of(self, child: Child<K>, parent: Size?) -> Origin<K> {
  number = if parent is some(at) { @places.get(at)?.child_count else 0 } else { @places.size }
  Origin { is_leaf: child.is_leaf, parent, number, ancestors: @keys_down_to(parent) }
}

// This is the next root, or the next child that's listed for an open place.
spec fn PlaceScout.is_next(self, child: Child<K>, parent: Size?) -> Bool {
  if parent is some(at) {
    @roots.size <= @places.size
      and @places.get(at) is some(place)
      and place.is_open
      and @children_of(place.key).get(place.child_count) == child
  } else {
    @roots.get(@places.size) is some(root)
      and root.key == child.key
      and root.is_leaf == child.is_leaf
  }
}

// The places that there were are as they were, except that this one may have gained children.
spec fn PlaceScout.has_grown(self, before: PlaceScout<K, V>, parent: Size?) -> Bool {
  before.places.size <= @places.size and every at, was in before.places {
    place = @places[at]
    place.key == was.key
      and place.is_open == was.is_open
      and identical(place.origin, was.origin)
      and (at == parent or place.child_count == was.child_count)
  }
}
