// A load says which requests it has handed out and had no reply to.
import batchtree { LimitLowered }
import ./helpers { answer, ask, keys, owed, refuse, start, statuses }

test "a request that was dropped before a raise is still owed, and isn't handed out again" {
  var loader = start("p q", max_nodes: 3)
  expect ask(edit loader) == "p q" and owed(loader) == "p q"
  answer(edit loader, "p", "x.")
  expect loader.is_done() and owed(loader) == "q"
  loader.raise_limits(10, none)
  for _ in 0..3 {
    expect ask(edit loader) == "" and not loader.is_done() and owed(loader) == "q"
  }

  answer(edit loader, "q", "")
  expect loader.is_done() and owed(loader) == ""
}

test "a reply under another cursor or spelling leaves the real request owed" {
  var loader = start("r")
  expect owed(loader) == "" and ask(edit loader) == "r"
  answer(edit loader, "r@", "")
  answer(edit loader, "R", "")
  expect ask(edit loader) == "" and owed(loader) == "r"
  answer(edit loader, "r", "x.", next: "p2")
  expect owed(loader) == ""
  expect ask(edit loader) == "r@p2" and owed(loader) == "r@p2"
}

test "a request that was made early is owed too, and a failure settles it" {
  var loader = start("a b")
  expect ask(edit loader) == "a b"
  answer(edit loader, "b", "c")
  expect ask(edit loader) == "c" and keys(loader) == "a b" and owed(loader) == "a c"
  refuse(edit loader, "c", "gone")
  expect owed(loader) == "a"
}

test "a refused reply and a refused limit leave the tree and what's owed as they were" {
  var loader = start("a b")
  expect ask(edit loader) == "a b"
  refuse(edit loader, "a", "timeout")
  expect answer(edit loader, "a", "x") fails refusal
    and "{refusal}" == "that request already has a reply"
  expect loader.raise_limits(50, none) fails LimitLowered { .. }
  expect statuses(loader) == [:failed("timeout"), :loading]
  expect loader.next_batch(100) is none and owed(loader) == "b"
}
