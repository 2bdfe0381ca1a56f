// Finds the nodes that have something missing below them.
part of tree

// Says, at each node's `position`, whether it is or leads to one that's loading, failed, at a limit
// or stopped by a repeated cursor. A node leads to its children, a shared place to its home, and a
// cycle to the ancestor with its key. This goes over the whole tree, so call it once for all nodes.
pub fn Tree.gaps(self) -> List<Bool> {
  claim result.size == @nodes.size
  claim if @has_true_positions() { @has_spread(result) }

  // A node only has gaps if the rules force it to, so a loop alone is none.
  claim every other: List<Bool> {
    if @has_true_positions() and @is_closed(other) { is_within(result, other) }
  }

  referrers = @referrers()
  var gaps = @nodes.map(node => node.status.is_gap())
  var pending = List<Size>()
  for at, is_gap in gaps {
    if is_gap { pending.push(at) }
  }

  // Each gap spreads backward, so a loop that leads to none is never entered.
  while pending.pop() is some(at) {
    decreases pending.size + gaps.count(has_gaps => not has_gaps)
    invariant gaps.size == @nodes.size and every waiting in pending { gaps.get(waiting) == true }
    invariant @has_spread_by(referrers, gaps, pending)
    invariant every other: List<Bool> {
      if @has_true_positions() and @is_closed(other) { is_within(gaps, other) }
    }

    if @nodes[at].parent is some(parent) { mark(edit gaps, edit pending, parent) }
    for number, referrer in referrers[at] {
      invariant @has_spread_by(referrers, gaps, pending + [at])
      invariant if @nodes[at].parent is some(parent) { gaps.get(parent) == true }
      invariant every done in referrers[at][..number] { gaps.get(done) == true }

      mark(edit gaps, edit pending, referrer)
    }
  }

  gaps
}

table Status.is_gap(self) -> Bool {
  :leaf or :complete or :cycle or :shared                                   => false
  :loading or :failed(_) or :depth_limit or :node_limit or :repeated_cursor => true
}

fn mark(edit gaps: List<Bool>, edit pending: List<Size>, at: Size) {
  if gaps[at] { return }
  gaps[at] = true
  pending.push(at)
}

// Returns, for each node, the positions of the shared places and cycles that lead to it.
fn Tree.referrers(self) -> List<List<Size>> {
  claim result.size == @nodes.size
  claim every at, node in @nodes {
    if node.status is :shared | :cycle {
      any target in 0..result.size { result[target].has(at) }
    }
  }

  claim if @has_true_positions() {
    every target in 0..result.size {
      every at in result[target] { @may_refer(at, target) }
    }
  }

  ancestors = @repeated_ancestors()
  var referrers = List.filled(@nodes.size, List<Size>())
  for at, node in @nodes {
    if node.status is :shared | :cycle {
      target = node.home else ancestors[at] else panic("it has a home, or an ancestor has its key")
      referrers[target].push(at)
    }
  }

  referrers
}

// Returns, for each cycle, the position of the ancestor with its key. No node under that ancestor
// has children with the same key, so it's the latest such parent on a walk of the tree.
fn Tree.repeated_ancestors(self) -> List<Size?> {
  claim result.size == @nodes.size
  claim if @has_true_positions() { @are_parents_by_key(result) }

  var ancestors = List<Size?>.filled(@nodes.size, none), latest = Map<K, Size>()
  for node in @depth_first() {
    invariant if @has_true_positions() {
      every key: K {
        if latest.get(key) is some(above) { @is_parent_with(above, key) }
      }
    }

    if node.child_count > 0 { latest[node.key] = node.position }
    if node.status is :cycle { ancestors[node.position] = latest.get(node.key) }
  }

  ancestors
}
