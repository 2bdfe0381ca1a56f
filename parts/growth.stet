// Grows a tree breadth first, from one reply at a time.
//
// A Growth names the one reply that it needs next, and sees no other. That's why the order in which
// replies arrive can't change the tree, and why shallower nodes get the budget first.
part growth_rules

import ./number_set { NumberSet }
import ./numbering { Numbering }
import ./paging {
  cursor_after, gives_cursor, goes_on, is_all_so_far, is_ended, is_looped, is_once_round,
  item_count, items_of,
}
import ./source { Item, Reply, Request }
import ./tree { Node, Status, Tree }

pub data Budget {
  max_nodes: Size,          // The roots count too.
  max_depth: Size? = none,  // With 0, the tree has only its roots.
  // Only gives children to a key's home, which is its first place that isn't a marked leaf.
  expand_once: Bool = false,
}

// Whether neither limit is lower than the other budget's. No depth limit is the highest of all.
pub fn covers(budget: Budget, other: Budget) -> Bool {
  budget.max_nodes >= other.max_nodes
    and (budget.max_depth else Int.max_value()) >= (other.max_depth else Int.max_value())
}

// A root that was left out would have no branch to say so, so the load is refused.
pub data TooManyRoots { roots: Size, max_nodes: Size }

TooManyRoots is Shown {
  fn text(self) -> Text { "there are {@roots} roots, but max_nodes is {@max_nodes}" }
}

pub type Growth<K: Key + Copy + Owned, V: Copy + Owned> {
  pub readonly budget: Budget,
  pub readonly tree: Tree<K, V>,
  // The position of the first node that's loading, or the tree's size if none is.
  pub readonly current: Size = 0,
  // The cursor of the page that the current node needs, and all that it has been given so far.
  cursor: Text? = none,
  cursors: Set<Text> = Set(),
  // For each node from the current one on, the keys above it, which would be a cycle below it.
  above: List<NumberSet> = [],
  numbering: Numbering<K> = Numbering.new(),
  homes: Map<K, Size> = Map(),  // With `expand_once`, the position of each key's home.
  // For each node, the keys above it, the item that it was made from, and the replies it has taken.
  pub readonly ancestors: ProofOnly<List<List<K>>> = proof_only([]),
  pub readonly origins: ProofOnly<List<Item<K, V>>> = proof_only([]),
  pub readonly taken: ProofOnly<List<List<Reply<K, V>>>> = proof_only([]),
}
  // A parent comes before its children, so a climb from any node reaches a root.
  claim every at, node in @tree.nodes { (node.parent else -1) < at }

pub fn Growth.new(roots: [Item<K, V>], budget: Budget) -> Growth<K, V> fails TooManyRoots {
  claim fails == (roots.size > budget.max_nodes)
  claim if succeeds { result.budget == budget and result.is_sound() }
  claim if succeeds {
    result.tree.nodes.size == result.tree.root_count == roots.size
      and result.are_fresh(0, roots, none)
  }

  if roots.size > budget.max_nodes {
    fail TooManyRoots { roots: roots.size, max_nodes: budget.max_nodes }
  }

  var growth = Growth<K, V> { budget, tree: Tree { nodes: [], root_count: roots.size } }
  for number, root in roots {
    invariant every node in growth.tree.nodes { node.depth == 0 and node.status is not :node_limit }
    invariant growth.knows_ancestors()
    invariant growth.knows_homes()
    invariant growth.tree.nodes.size == number and growth.are_fresh(0, roots, none)

    growth.place(root, none, :empty)
  }

  growth.move_on()
  growth
}

// Returns the request whose reply has to be applied next, or none if the tree is final.
pub fn Growth.needs(self) -> Request<K>? {
  Request { parent: (try @tree.nodes.get(@current)).key, cursor: @cursor }
}

// Takes the reply to the request that `needs` returns.
pub fn Growth.apply(edit self, reply: Reply<K, V>) {
  require @current < @tree.nodes.size

  // With a `proved require` in place of this `if`, every importer would have to prove the loader's
  // claims again, and those about its history can only be proved inside this package.
  claim if (old self).is_ready() { @is_sound() and @has_taken(old self, reply) }
  claim @budget == old @budget and @current >= old @current

  status: Status = match reply {
    :page(children, next) => @add_page(children, next)
    :failed(reason) => :failed(reason)
  }

  @tree.nodes[@current].status = status
  @taken = proof_only(@taken_with(reply))
  prove if (old self).is_ready() { @is_in_order() }
  prove if (old self).is_ready() { @knows_ancestors() }
  prove if (old self).is_ready() { @knows_homes() }
  prove if (old self).is_ready() { @is_accounted_for() }
  @move_on()
}

// Gives the current node as many of these children as fit, and returns its new status.
fn Growth.add_page(edit self, children: [Item<K, V>], next: Text?) -> Status {
  claim @budget == old @budget and @current == old @current
  claim if (old self).knows_homes() { @knows_homes() }
  claim if (old self).is_ready() {
    @is_in_order()
      and @knows_ancestors()
      and @is_open(@current)
      and @has_added(old self, children)
      and @may_become(
        old self,
        result,
        @tree.nodes.size - old @tree.nodes.size == children.size,
        next,
      )
  }

  room = @budget.max_nodes - @tree.nodes.size
  above = if children.is_empty() { NumberSet.empty } else { @keys_above_children() }
  for number, child in children.first_items(room) {
    invariant @tree.nodes.size == old @tree.nodes.size + number
    invariant if (old self).is_ready() { @knows_ancestors() }
    invariant if (old self).knows_homes() { @knows_homes() }
    invariant if (old self).is_ready() { @has_added(old self, children) }

    @place(child, @current, above)
  }

  if children.size > room { return :node_limit }

  if next is some(cursor) {
    if not @cursors.add(cursor) { return :repeated_cursor }
    @cursor = cursor
    return :loading
  }

  if @tree.nodes[@current].child_count == 0 { :leaf } else { :complete }
}

// Adds a node at the end of the tree. `above` has the keys of its parent and of those above that.
fn Growth.place(edit self, item: Item<K, V>, parent: Size?, above: NumberSet) {
  claim if (old self).knows_ancestors()
      and (old @numbering).stands_for(above, (old self).keys_down_to(parent)) {
    @knows_ancestors()
  }

  claim if (old self).knows_homes() { @knows_homes() }

  var depth: Size = 0
  if parent is some(at) {
    if @tree.nodes[at].child_count == 0 { @tree.nodes[at].first_child = @tree.nodes.size }
    @tree.nodes[at].child_count += 1
    depth = @tree.nodes[at].depth + 1
  }

  position = @tree.nodes.size
  var home: Size? = none
  if @budget.expand_once and not item.is_leaf {
    home = @homes.get(item.key)
    if home is none { @homes[item.key] = position }
  }

  status: Status = if item.is_leaf {
    :leaf
  } else if @numbering.has(above, item.key) {
    :cycle
  } else if home is not none {
    :shared
  } else if depth == @budget.max_depth {
    :depth_limit
  } else {
    :loading
  }

  @ancestors = proof_only(@ancestors + [@keys_down_to(parent)])
  @above.push(above)
  @tree.nodes.push(Node { key: item.key, value: item.value, depth, status, position, parent, home })
  @origins = proof_only(@origins + [item])
  @taken = proof_only(@taken + [[]])
}

// Returns the current node's key and those above it.
fn Growth.keys_above_children(edit self) -> NumberSet {
  claim if (old self).is_ready() {
    @knows_ancestors() and @numbering.stands_for(result, @keys_down_to(@current))
  }

  @numbering.plus(@above[@current], @tree.nodes[@current].key)
}

// Moves to the next node that's loading. If the tree is full, it stops all such nodes instead.
fn Growth.move_on(edit self) {
  claim if (old self).is_in_order()
      and (old self).knows_ancestors()
      and (old self).knows_homes()
      and (old self).is_accounted_for() {
    @is_sound()
  }

  claim @budget == old @budget and @current >= old @current and @has_only_cut(old self)

  is_full = @tree.nodes.size == @budget.max_nodes
  while edit @tree.nodes.get(@current) is some(node) {
    if node.status is :loading {
      if not is_full { return }
      node.status = :node_limit
    }

    @above[@current] = :empty  // This frees what no later node shares.
    @current += 1
    @cursor = none
    @cursors = Set()
  }
}
