import batchtree { Status }
import ./helpers { answer, ask, keys, start, statuses }

test "a key that is its own child stops there" {
  var loader = start("a")
  answer(edit loader, "a", "a")
  expect loader.is_done() and statuses(loader) == [:complete, :cycle]
}

test "a loop is followed once from each way into it" {
  var loader = start("a b")
  answer(edit loader, "a", "b")
  answer(edit loader, "b", "c")
  answer(edit loader, "c", "a")
  expect loader.is_done() and ask(edit loader) == ""
  expect keys(loader) == "a b b c c a a b"
  expect statuses(loader) == List.filled(6, Status.complete) + [:cycle, :cycle]
}

test "a key that two branches share isn't a cycle" {
  var loader = start("a")
  answer(edit loader, "a", "b c")
  answer(edit loader, "b", "c")
  answer(edit loader, "c", "")
  expect keys(loader) == "a b c c" and statuses(loader) == [:complete, :complete, :leaf, :leaf]
}

test "a cycle is called one even at the limits" {
  var loader = start("a", max_nodes: 2, max_depth: 1)
  answer(edit loader, "a", "a")
  expect statuses(loader) == [:complete, :cycle]
}
