// The pages that a scout has found to be missing, which it offers shallowest first.
import ./source { Reply, Request }

type Due<K: Key + Copy + Owned> { depth: Size, request: Request<K> }

pub type ScoutQueue<K: Key + Copy + Owned> {
  due: Heap<Due<K>> = Heap(),
  // All that `next` has returned.
  pub readonly offered: ProofOnly<List<Request<K>>> = proof_only([]),
}

pub fn ScoutQueue.new() -> ScoutQueue<K> { ScoutQueue {} }

pub fn ScoutQueue.push(edit self, take request: Request<K>, depth: Size) {
  claim every other: Request<K> {
    @holds(other) == (other == old request or (old self).holds(other))
  }

  @due.push(Due { depth, request }, is_shallower)
}

// Returns the shallowest request that has no reply, and drops those before it that have one.
pub fn ScoutQueue.next<K: Key + Copy + Owned, V: Copy + Owned>(
  edit self,
  replies: Map<Request<K>, Reply<K, V>>,
) -> Request<K>? {
  claim @offered == if result is some(request) { old @offered + [request] } else { old @offered }
  claim if result is some(request) {
    (old self).holds(request) and not replies.has(request) and @size() < (old self).size()
  } else {
    @size() == 0
  }

  // It gains nothing, and loses nothing else that's still missing.
  claim every other: Request<K> {
    if @holds(other) { (old self).holds(other) }
  }

  claim every other: Request<K> {
    if (old self).holds(other) { @holds(other) or replies.has(other) or result == other }
  }

  while @due.pop(is_shallower) is some(due) {
    decreases @due.size
    invariant every other: Request<K> {
      if @holds(other) { (old self).holds(other) }
    }

    invariant every other: Request<K> {
      if (old self).holds(other) { @holds(other) or replies.has(other) }
    }

    if not replies.has(due.request) {
      @offered = proof_only(@offered + [due.request])
      return due.request
    }
  }

  none
}

fn is_shallower<K: Key + Copy + Owned>(a: Due<K>, b: Due<K>) -> Bool { a.depth < b.depth }

pub spec fn ScoutQueue.size(self) -> Int { @due.size }

pub spec fn ScoutQueue.holds(self, request: Request<K>) -> Bool {
  @due.items().count(due => due.request == request) > 0
}

// If a page is missing, it has no reply, and has been queued or offered.
pub spec fn ScoutQueue.is_waiting_on<K: Key + Copy + Owned, V: Copy + Owned>(
  self,
  missing: Request<K>?,
  replies: Map<Request<K>, Reply<K, V>>,
) -> Bool {
  if missing is some(request) {
    not replies.has(request) and (@holds(request) or @offered.has(request))
  }
}
