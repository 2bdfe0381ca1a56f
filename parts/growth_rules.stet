// The terms that Growth's claims use. None of this is compiled.
part of growth

// What holds between one reply and the next.
pub spec fn Growth.is_sound(self) -> Bool {
  @is_in_order()
    and @knows_ancestors()
    and @knows_homes()
    and @is_accounted_for()
    and (@current == @tree.nodes.size
      or (@is_open(@current) and @tree.nodes.size < @budget.max_nodes))
}

// There's a node waiting for a reply.
pub spec fn Growth.is_ready(self) -> Bool { @is_sound() and @is_open(@current) }

// What the planner relies on while the load goes on: the nodes as far as the current one have taken
// all of their pages that have arrived, and the rest haven't started.
pub spec fn Growth.is_up_to_date(self, replies: Map<Request<K>, Reply<K, V>>) -> Bool {
  @is_sound()
    and @tree.root_count + children_before(@tree.nodes, @tree.nodes.size) == @tree.nodes.size
    and if @current < @tree.nodes.size {
      every at, node in @tree.nodes {
        (if at > @current { node.child_count == 0 })
          and if @first_status(at) is not :loading {
            node.status is not :loading
          } else if at <= @current {
            is_all_so_far(@taken[at], node.key, replies)
              and node.child_count == item_count(@taken[at])
              and goes_on(@taken[at]) == (node.status is :loading)
          } else {
            node.status is :loading
          }
      }
    }
}

pub spec fn children_before<K: Key + Copy + Owned, V: Copy + Owned>(
  nodes: [Node<K, V>],
  end: Int,
) -> Int {
  nodes[..max(0, min(end, nodes.size))].sum(node => node.child_count)
}

// Whether the current node may have this status after a page, whose next cursor is `next`.
spec fn Growth.may_become(
  self,
  before: Growth<K, V>,
  status: Status,
  did_all_fit: Bool,
  next: Text?,
) -> Bool {
  has_children = @tree.nodes.get(@current) is some(node) and node.child_count > 0
  match status {
    :leaf => did_all_fit and next is none and not has_children
    :complete => did_all_fit and next is none and has_children
    :loading => did_all_fit
      and next is some(cursor)
      and not before.cursors.has(cursor)
      and @cursor == next
      and every other: Text {
        @cursors.has(other) == (other == cursor or before.cursors.has(other))
      }
    :repeated_cursor => did_all_fit and next is some(cursor) and before.cursors.has(cursor)
    :node_limit => not did_all_fit and @tree.nodes.size == @budget.max_nodes
    :cycle | :shared | :depth_limit | :failed(_) => false
  }
}

spec fn Growth.is_open(self, at: Int) -> Bool {
  0 <= at < @tree.nodes.size and @tree.nodes[at].status is :loading
}

// What also holds while a reply is being applied.
spec fn Growth.is_in_order(self) -> Bool {
  nodes = @tree.nodes
  @current <= nodes.size <= @budget.max_nodes
    and (every i in 0..nodes.size {
      every j in i..nodes.size { nodes[i].depth <= nodes[j].depth }
    })
    and every at, node in nodes {
      (if @budget.max_depth is some(max_depth) {
        node.depth <= max_depth and if node.status is :loading { node.depth < max_depth }
      })
        and is_below_its_parent(nodes, at)
        and (if node.status is :loading { at >= @current })
        and (if node.status is :node_limit { nodes.size == @budget.max_nodes })
        and if node.status is :loading | :node_limit {
          nodes[nodes.size - 1].depth <= node.depth + 1
        }
    }
}

// Ties a node's depth to the tree's links.
spec fn is_below_its_parent<K: Key + Copy + Owned, V: Copy + Owned>(
  nodes: [Node<K, V>],
  at: Int,
) -> Bool {
  node = nodes.get(at) else return false
  parent = node.parent else return node.depth == 0
  parent < at and node.depth == nodes[parent].depth + 1
}

// The keys of this node and of those above it, from the root down.
pub spec fn Growth.keys_down_to(self, place: Size?) -> List<K> {
  at = place else return []
  node = @tree.nodes.get(at) else return []
  above = @ancestors.get(at) else return []
  above + [node.key]
}

// `ancestors` agrees with the tree's links, and `above` agrees with it wherever it's still needed.
spec fn Growth.knows_ancestors(self) -> Bool {
  @ancestors.size == @above.size == @tree.nodes.size and every at, node in @tree.nodes {
    (node.parent else -1) < at
      and identical(@ancestors[at], @keys_down_to(node.parent))
      and if at >= @current { @numbering.stands_for(@above[at], @ancestors[at]) }
  }
}

// `homes` has each key's first unmarked node, and the key's other unmarked nodes lead there.
spec fn Growth.knows_homes(self) -> Bool {
  @origins.size == @tree.nodes.size
    and (every key: K {
      if @homes.get(key) is some(at) {
        @tree.nodes.get(at)?.key == key and not @origins[at].is_leaf
      }
    })
    and every at, node in @tree.nodes {
      node.position == at
        and if @budget.expand_once and not @origins[at].is_leaf {
          (node.home else -1) < at and @homes.get(node.key) == (node.home else at)
        } else {
          node.home is none
        }
    }
}

// The status that a node has before any reply, and before the tree is full.
pub spec fn Growth.first_status(self, at: Int) -> Status {
  node = @tree.nodes.get(at) else return :loading
  if @origins.get(at) is some(item) and item.is_leaf { return :leaf }
  if @ancestors.get(at) is some(keys) and keys.has(node.key) { return :cycle }
  if node.home is not none { return :shared }
  if node.depth == @budget.max_depth { :depth_limit } else { :loading }
}

pub spec fn is_kept_or_cut(was: Status, now: Status) -> Bool {
  now == was or (was is :loading and now is :node_limit)
}

// Adds a reply to those that the current node has taken.
spec fn Growth.taken_with(self, reply: Reply<K, V>) -> List<List<Reply<K, V>>> {
  pages = @taken.get(@current) else return @taken
  @taken.with_item_at(@current, pages + [reply])
}

// Each node's status and children follow from the replies that it has taken.
spec fn Growth.is_accounted_for(self) -> Bool {
  @origins.size == @taken.size == @tree.nodes.size
    and (if @current < @taken.size and @is_open(@current) {
      @cursor == cursor_after(@taken[@current]) and every cursor: Text {
        @cursors.has(cursor) == gives_cursor(@taken[@current], cursor)
      }
    })
    and every at, node in @tree.nodes {
      pages = @taken[at]
      (if at > @current { pages.size == 0 })
        and is_once_round(pages)
        and is_borne_out(node.status, node.child_count, pages)
    }
}

// Whether a node that has taken these pages may have this status, and this many children.
spec fn is_borne_out<K: Key + Copy + Owned, V: Copy + Owned>(
  status: Status,
  child_count: Int,
  pages: [Reply<K, V>],
) -> Bool {
  has_all = child_count == item_count(pages)
  match status {
    :leaf => has_all and child_count == 0 and (pages.size == 0 or is_ended(pages))
    :complete => has_all and child_count > 0 and is_ended(pages)
    :loading => has_all and goes_on(pages)
    :failed(reason) => has_all and pages.last() is some(:failed(given)) and given == reason
    :repeated_cursor => has_all and is_looped(pages)
    :node_limit => child_count < item_count(pages) or goes_on(pages)
    :cycle | :shared | :depth_limit => has_all and pages.size == 0
  }
}

// The nodes from `start` on were made from these items, and have taken no replies.
pub spec fn Growth.are_fresh(self, start: Int, items: [Item<K, V>], parent: Size?) -> Bool {
  0 <= start
    and @tree.nodes.size - start <= items.size
    and @origins.size == @taken.size == @tree.nodes.size
    and every at in start..@tree.nodes.size {
      node = @tree.nodes[at]
      identical(@origins[at], items[at - start])
        and shows(node, @origins[at])
        and node.parent == parent
        and node.first_child == node.child_count == 0
        and @taken[at].size == 0
        and is_kept_or_cut(@first_status(at), node.status)
    }
}

pub spec fn shows<K: Key + Copy + Owned, V: Copy + Owned>(
  node: Node<K, V>,
  item: Item<K, V>,
) -> Bool {
  node.key == item.key and identical(node.value, item.value)
}

// Any new nodes are children of the node that was current. Statuses aside, the rest is as it was.
pub spec fn Growth.has_grown(self, before: Growth<K, V>, children: [Item<K, V>]) -> Bool {
  size = before.tree.nodes.size
  before.origins.size == before.taken.size == size
    and size <= @tree.nodes.size
    and @tree.root_count == before.tree.root_count
    and @are_fresh(size, children, before.current)
    and every at, was in before.tree.nodes {
      node = @tree.nodes[at]
      added = if at == before.current { @tree.nodes.size - size } else { 0 }
      node.key == was.key
        and identical(node.value, was.value)
        and node.depth == was.depth
        and node.parent == was.parent
        and node.home == was.home
        and node.child_count == was.child_count + added
        and node.first_child == (if was.child_count == 0 < added { size } else { was.first_child })
        and identical(@origins[at], before.origins[at])
        and identical(@ancestors.get(at), before.ancestors.get(at))
    }
}

// All that has changed is that the current node has gained the first of these children.
spec fn Growth.has_added(self, before: Growth<K, V>, children: [Item<K, V>]) -> Bool {
  @has_grown(before, children) and every at, node in before.tree.nodes {
    @tree.nodes[at].status == node.status and identical(@taken[at], before.taken[at])
  }
}

// All that has changed in the tree is that some nodes which were loading have been cut for room.
spec fn Growth.has_only_cut(self, before: Growth<K, V>) -> Bool {
  identical(@taken, before.taken)
    and identical(@origins, before.origins)
    and identical(@ancestors, before.ancestors)
    and @tree.root_count == before.tree.root_count
    and @tree.nodes.size == before.tree.nodes.size
    and every at, node in before.tree.nodes {
      identical(@tree.nodes[at], node)
        or (node.status is :loading
          and identical(@tree.nodes[at], Node { ..node, status: :node_limit }))
    }
}

// The reply has gone to the node that needed it, and any new nodes are its items.
pub spec fn Growth.has_taken(self, before: Growth<K, V>, reply: Reply<K, V>) -> Bool {
  @has_grown(before, items_of(reply)) and every at, was in before.tree.nodes {
    status = @tree.nodes[at].status
    if at == before.current {
      identical(@taken[at], before.taken[at] + [reply])
        and status is not (:cycle | :shared | :depth_limit)
    } else {
      identical(@taken[at], before.taken[at]) and is_kept_or_cut(was.status, status)
    }
  }
}
