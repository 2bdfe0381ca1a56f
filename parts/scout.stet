// Looks ahead of the tree, so that one slow branch doesn't hold up the requests of the others.
//
// A place is known if it's a root, or is listed by the pages that have arrived for a known place.
// A scout offers the page that each is missing, until the known places would fill the budget. It
// then stops for good, so it never finds many more places than the tree could hold.
//
// There are two kinds, since `expand_once` changes how often a key's children take room.
part scout_rules

import ./growth { Budget }
import ./key_scout { KeyScout }
import ./paging { has_no_empty_cursor }
import ./place_scout { PlaceScout }
import ./source { Item, Reply, Request }

pub type Scout<K: Key + Copy + Owned, V: Copy + Owned> =
  | by_place(PlaceScout<K, V>)  // Without `expand_once`, they count at each of the key's places.
  | by_key(KeyScout<K, V>)      // With it, they count once.

pub fn Scout.new(
  roots: [Item<K, V>],
  budget: Budget,
  replies: Map<Request<K>, Reply<K, V>>,
) -> Scout<K, V> {
  claim result.budget() == budget and identical(result.roots(), roots)
  claim result.is_sound(replies) and result.is_caught_up(replies) and result.offered().size == 0

  if budget.expand_once {
    :by_key(KeyScout.new(roots, budget, replies))
  } else {
    :by_place(PlaceScout.new(roots, budget, replies))
  }
}

// Returns the next missing page to ask for. It may have come up before, and the planner may offer
// it too.
pub fn Scout.next(edit self, replies: Map<Request<K>, Reply<K, V>>) -> Request<K>? {
  spec was_sound = (old self).is_sound(replies)

  claim terminates
  claim @has_same_load(old self)
  claim if was_sound { @is_sound(replies) }
  claim if (old self).is_caught_up(replies) { @is_caught_up(replies) }
  claim @offered()
    == if result is some(request) { (old self).offered() + [request] } else { (old self).offered() }
  claim if result is none and @known_count() < @budget().max_nodes { @work_left() == 0 }
  claim if result is some(request) {
    not replies.has(request) and @work_left() < (old self).work_left()
  }

  claim if was_sound and result is some(request) { @is_wanted(request, replies) }
  claim if was_sound and has_no_empty_cursor(replies) { result?.cursor != "" }
  claim every other: Request<K> {
    if (old self).is_wanted(other, replies) { @is_wanted(other, replies) }
  }

  match edit self {
    :by_place(scout) => scout.next(replies)
    :by_key(scout) => scout.next(replies)
  }
}

// Call this once a request's reply is in `replies`, since it may make more places known.
pub fn Scout.note_reply(edit self, request: Request<K>, replies: Map<Request<K>, Reply<K, V>>) {
  spec was_sound = (old self).is_sound(replies)

  claim terminates
  claim @has_same_load(old self) and @offered() == (old self).offered()
  claim if was_sound { @is_sound(replies) }
  claim if was_sound and (old self).is_caught_up_except(request, replies) { @is_caught_up(replies) }

  match edit self {
    :by_place(scout) => scout.note_reply(request, replies)
    :by_key(scout) => scout.note_reply(request, replies)
  }
}
