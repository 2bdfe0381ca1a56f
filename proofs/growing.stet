// Gathers the loader's claims about its tree, for the loops that grow it.
part of batchtree

spec fn is_grown_from<K: Key + Copy + Owned, V: Copy + Owned>(
  grown: Growth<K, V>,
  roots: [Item<K, V>],
  replies: Map<Request<K>, Reply<K, V>>,
) -> Bool {
  is_from_source(grown, replies)
    and is_linked(grown, roots)
    and stops_for_cause(grown)
    and adds_up(grown)
    and takes_turns(grown)
}

proof fn stays_grown_from<K: Key + Copy + Owned, V: Copy + Owned>(
  before: Growth<K, V>,
  after: Growth<K, V>,
  request: Request<K>,
  reply: Reply<K, V>,
  roots: [Item<K, V>],
  replies: Map<Request<K>, Reply<K, V>>,
) {
  require before.is_sound() and is_grown_from(before, roots, replies)
  require before.needs() == request and identical(replies.get(request), some(reply))
  require after.is_sound() and after.has_taken(before, reply) and after.budget == before.budget

  claim is_grown_from(after, roots, replies)

  stays_from_source(before, after, request, reply, replies)
  stays_linked(before, after, reply, roots)
  still_stops_for_cause(before, after, reply)
  children_are_added(before, after, reply, after.tree.nodes.size)
  still_takes_turns(before, after, reply)
}
