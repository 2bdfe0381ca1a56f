import batchtree { Item, Reply, Request }
import ./helpers { answer, ask, keys, refuse, start, statuses }

fn marked_leaf(key: Str) -> Reply<Text, Int> {
  :page([Item { key, value: 0, is_leaf: true }], none)
}

test "a leaf mark doesn't hide a failure at the key's other places" {
  var loader = start("a b c")
  answer(edit loader, "a", "x")
  loader.receive(Request { parent: "b" }, marked_leaf("x"))
  answer(edit loader, "c", "x")
  expect ask(edit loader) == "x"
  refuse(edit loader, "x", "gone")
  expect keys(loader) == "a b c x x x"
  expect statuses(loader)[3..] == [:failed("gone"), :leaf, :failed("gone")]
}

test "a leaf mark in a reply that the tree never uses hides nothing" {
  var loader = start("a")
  loader.receive(Request { parent: "elsewhere" }, marked_leaf("x"))
  answer(edit loader, "a", "x")
  expect ask(edit loader) == "x"
  refuse(edit loader, "x", "gone")
  expect statuses(loader) == [:complete, :failed("gone")]
}
