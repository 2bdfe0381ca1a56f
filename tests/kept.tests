// A node that's kept from an earlier tree stands for the one that's at its position now.
import batchtree { Node }
import ./helpers { Names, diamond, finish, fork, start, start_once }

fn children(loader: Names, node: Node<Text, Int>) -> Text {
  loader.tree().children(node).map(child => child.key).join(" ")
}

test "a node that's kept across a raise gives its new children, and keeps its own status" {
  var loader = start("r", max_nodes: 3)
  _ = finish(edit loader, fork)
  r = copy loader.tree().nodes[0]
  a = copy loader.tree().nodes[1]
  loader.raise_limits(10, none)
  _ = finish(edit loader, fork)
  expect children(loader, r) == "a b c" and children(loader, a) == "x"
  expect loader.tree().parent(a) is some(parent)
    and parent.key == "r"
    and parent.status is :complete
  expect r.status is :node_limit
}

test "a node that's kept during a load gives the children that came later" {
  var loader = start("r")
  r = copy loader.tree().nodes[0]
  _ = finish(edit loader, fork)
  expect children(loader, r) == "a b c"
}

test "a kept home gives its new children, and a kept shared place leads there" {
  var loader = start_once("app", max_depth: 2)
  _ = finish(edit loader, diamond)
  places = loader.tree().nodes.filter(node => node.key == "c")
  loader.raise_limits(100, none)
  _ = finish(edit loader, diamond)
  expect places.size == 2
    and children(loader, places[0]) == "d"
    and children(loader, places[1]) == ""
  expect loader.tree().home(places[1]) is some(home)
    and home.position == places[0].position
    and home.status is :complete
}
