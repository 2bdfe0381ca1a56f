// The terms that the claims about gaps use. None of this is compiled.
part of tree

pub spec fn Tree.has_true_positions(self) -> Bool {
  every at, node in @nodes { node.position == at }
}

spec fn Tree.holds(self, node: Node<K, V>) -> Bool {
  identical(@nodes.get(node.position), some(node))
}

spec fn Tree.is_parent_with(self, at: Int, key: K) -> Bool {
  @nodes.get(at) is some(node) and node.key == key and node.child_count > 0
}

// Each position that's given for a node is that of one with the same key, and some children.
spec fn Tree.are_parents_by_key(self, positions: [Size?]) -> Bool {
  positions.size == @nodes.size and every at, position in positions {
    if position is some(above) { @is_parent_with(above, @nodes[at].key) }
  }
}

// A shared place or a cycle leads to its home. If it has none, all that's proved is that it leads
// to a node that has its key and some children.
pub spec fn Tree.may_refer(self, at: Int, target: Int) -> Bool {
  @nodes.get(at) is some(node)
    and node.status is :shared | :cycle
    and if node.home is some(home) { target == home } else { @is_parent_with(target, node.key) }
}

spec fn has_stopped_short(status: Status) -> Bool {
  status is not (:leaf | :complete | :shared | :cycle)
}

// A node with no gaps hasn't stopped short, and nor have any that it leads to.
pub spec fn Tree.has_spread(self, gaps: [Bool]) -> Bool {
  gaps.size == @nodes.size and every at, node in @nodes {
    (if has_stopped_short(node.status) { gaps[at] })
      and (if gaps[at] and node.parent is some(parent) { gaps.get(parent) == true })
      and if node.status is :shared | :cycle and not gaps[at] {
        any target in 0..gaps.size { @may_refer(at, target) and not gaps[target] }
      }
  }
}

// The same by way of the referrers, but the pending nodes haven't passed their gaps on yet.
spec fn Tree.has_spread_by(self, referrers: [List<Size>], gaps: [Bool], pending: [Size]) -> Bool {
  gaps.size == referrers.size == @nodes.size and every at, node in @nodes {
    (if has_stopped_short(node.status) { gaps[at] })
      and if gaps[at] and not pending.has(at) {
        (if node.parent is some(parent) { gaps.get(parent) == true })
          and every referrer in referrers[at] { gaps.get(referrer) == true }
      }
  }
}

// These marks are on each node that has stopped short, and on each that may lead to a marked one.
spec fn Tree.is_closed(self, marks: [Bool]) -> Bool {
  marks.size == @nodes.size and every at, node in @nodes {
    (if has_stopped_short(node.status) { marks[at] })
      and if marks[at] {
        (if node.parent is some(parent) { marks.get(parent) == true })
          and every referrer in 0..marks.size {
            if @may_refer(referrer, at) { marks[referrer] }
          }
      }
  }
}

spec fn is_within(marks: [Bool], others: [Bool]) -> Bool {
  marks.size == others.size and every at in 0..marks.size {
    if marks[at] { others[at] }
  }
}
