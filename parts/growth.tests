fn items(keys: [Int]) -> List<Item<Int, Int>> { keys.map(key => Item { key, value: -key }) }

// Grows a tree from the root 1, in a source where 1 has the children 10 and 11, 10 has 100 and 101,
// and so on down to the keys with three digits.
fn binary_tree(budget: Budget) -> Tree<Int, Int> {
  var growth = Growth.new(items([1]), budget)
  while growth.needs() is some(request) {
    key = request.parent
    growth.apply(:page(if key < 100 { items([key * 10, key * 10 + 1]) } else { [] }, none))
  }

  growth.tree
}

fn statuses(tree: Tree<Int, Int>) -> List<Status> { tree.nodes.map(node => node.status) }

test "a tree is grown level by level" {
  tree = binary_tree(Budget { max_nodes: 100 })
  expect tree.nodes.map(node => node.key) == [1, 10, 11, 100, 101, 110, 111]
  expect statuses(tree) == [:complete, :complete, :complete, :leaf, :leaf, :leaf, :leaf]

  right = tree.children(tree.roots()[0])[1]
  expect tree.children(right).map(node => (node.value, node.depth)) == [(-110, 2), (-111, 2)]
  expect tree.children(right).all(node => node.parent == 2)
}

test "nodes at the depth limit are marked" {
  expect statuses(binary_tree(Budget { max_nodes: 100, max_depth: 0 })) == [:depth_limit]
  expect statuses(binary_tree(Budget { max_nodes: 100, max_depth: 1 }))
    == [:complete, :depth_limit, :depth_limit]
}

test "the node budget goes to shallower nodes, and then from left to right" {
  tree = binary_tree(Budget { max_nodes: 6 })
  expect tree.nodes.map(node => node.key) == [1, 10, 11, 100, 101, 110]
  expect statuses(tree)
    == [:complete, :complete, :node_limit, :node_limit, :node_limit, :node_limit]
}

test "children that just fit are complete" {
  expect statuses(binary_tree(Budget { max_nodes: 3 })) == [:complete, :node_limit, :node_limit]
}

test "a known leaf needs no reply, and stays a leaf at either limit" {
  budget = Budget { max_nodes: each(1, 2), max_depth: each(0, 1) }
  growth = Growth.new([Item { key: 1, value: 0, is_leaf: true }], budget)
  expect growth.needs() is none and statuses(growth.tree) == [:leaf]
}

test "the roots have to fit the budget" {
  expect Growth.new(items([]), Budget { max_nodes: 0 }).needs() is none
  expect statuses(binary_tree(Budget { max_nodes: 1 })) == [:node_limit]
  expect Growth.new(items([1, 2]), Budget { max_nodes: 1 }) fails TooManyRoots {
    roots: 2,
    max_nodes: 1,
  }
}
