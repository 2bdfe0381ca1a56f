import ./helpers { answer, ask, keys, refuse, start, statuses }

test "a leaf mark doesn't hide a failure at the key's other places" {
  var loader = start("a b c")
  answer(edit loader, "a", "x")
  answer(edit loader, "b", "x.")
  answer(edit loader, "c", "x")
  expect ask(edit loader) == "x"
  refuse(edit loader, "x", "gone")
  expect keys(loader) == "a b c x x x"
  expect statuses(loader)[3..] == [:failed("gone"), :leaf, :failed("gone")]
}

test "a leaf mark in a reply that the tree never uses hides nothing" {
  var loader = start("a")
  answer(edit loader, "elsewhere", "x.")
  answer(edit loader, "a", "x")
  expect ask(edit loader) == "x"
  refuse(edit loader, "x", "gone")
  expect statuses(loader) == [:complete, :failed("gone")]
}
