import batchtree { AlreadyAnswered }
import ./helpers { answer, ask, keys, start, statuses }

test "each level is one batch" {
  var loader = start("a b")
  expect ask(edit loader) == "a b"
  answer(edit loader, "a", "c d")
  answer(edit loader, "b", "e")
  expect ask(edit loader) == "c d e"
  for key in ["c", "d", "e"] {
    expect not loader.is_done()
    answer(edit loader, key, "")
  }

  expect loader.is_done() and loader.next_batch(100) is none
  expect statuses(loader) == [:complete, :complete, :leaf, :leaf, :leaf]
}

test "several small batches can be in flight" {
  var loader = start("a b c")
  expect ask(edit loader, 2) == "a b"
  expect ask(edit loader, 2) == "c"
  expect loader.next_batch(2) is none and not loader.is_done()
}

test "an early reply can't take the budget from a slow one" {
  var loader = start("a b", max_nodes: 5)
  expect ask(edit loader) == "a b"
  answer(edit loader, "b", "e f")
  expect keys(loader) == "a b" and statuses(loader) == [:loading, :loading]
  answer(edit loader, "a", "c d")
  expect keys(loader) == "a b c d e" and loader.is_done()
}

test "a repeated key is fetched once, and shown in each place" {
  var loader = start("a b a")
  expect ask(edit loader) == "a b"
  answer(edit loader, "a", "b c")
  answer(edit loader, "b", "c")
  expect ask(edit loader) == "c"
  answer(edit loader, "c", "")
  expect keys(loader) == "a b a b c c b c c c" and loader.is_done()
}

test "a reply that came before its request isn't asked for" {
  var loader = start("a")
  answer(edit loader, "c", "d")
  answer(edit loader, "a", "b c")
  expect ask(edit loader) == "b d"
  answer(edit loader, "b", "")
  expect keys(loader) == "a b c d"
}

test "a reply that comes after the tree is full changes nothing" {
  var loader = start("a b", max_nodes: 3)
  expect ask(edit loader) == "a b"
  answer(edit loader, "a", "c")
  expect loader.is_done()
  answer(edit loader, "b", each("", "d"))
  expect statuses(loader) == [:complete, :node_limit, :node_limit]
}

test "a second reply to a request is refused" {
  var loader = start("a b")
  answer(edit loader, "b", "c")
  expect answer(edit loader, "b", "d") fails AlreadyAnswered {}
  answer(edit loader, "a", "")
  expect keys(loader) == "a b c"
}

test "a load whose roots don't fit is refused" {
  expect start("a b c", max_nodes: 2) fails refusal
    and "{refusal}" == "there are 3 roots, but max_nodes is 2"
}

test "nothing is asked for once the tree is full" {
  var loader = start("a b c", max_nodes: 4)
  expect ask(edit loader, 1) == "a"
  answer(edit loader, "a", "d")
  expect ask(edit loader) == ""
}

test "a page isn't asked for if the replies ahead of it will fill the tree" {
  var loader = start("a b c d", max_nodes: 7)
  expect ask(edit loader, 3) == "a b c"
  answer(edit loader, "b", "e", next: "2")
  answer(edit loader, "c", "f g", next: "2")
  expect ask(edit loader) == "b@2"
}

test "a repeated key's children count once for each place" {
  var loader = start("a b b c", max_nodes: 8)
  expect ask(edit loader) == "a b c"
  answer(edit loader, "c", "", next: "2")
  answer(edit loader, "b", "d e")
  expect ask(edit loader) == ""
}
