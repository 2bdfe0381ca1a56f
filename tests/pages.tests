import ./helpers { answer, ask, items, keys, refuse, start, statuses, without_gaps }

test "the next pages of several parents are fetched together" {
  var loader = start("a b")
  expect ask(edit loader) == "a b"
  answer(edit loader, "b", "e", next: "2")
  answer(edit loader, "a", "c", next: "2")
  expect ask(edit loader) == "a@2 b@2 c e"
  answer(edit loader, "b@2", "f")
  answer(edit loader, "a@2", "d")
  expect keys(loader) == "a b c d e f" and statuses(loader)[..2] == [:complete, :complete]
}

test "pages that arrive early are put in their order" {
  var loader = start("a")
  expect ask(edit loader) == "a"
  answer(edit loader, "a@3", "d")
  expect ask(edit loader) == ""
  answer(edit loader, "a", "b", next: "2")
  answer(edit loader, "a@2", "c", next: "3")
  expect keys(loader) == "a b c d" and ask(edit loader) == "b c d"
}

test "an empty page only makes a leaf if it's the last" {
  var loader = start("a")
  answer(edit loader, "a", "", next: "2")
  expect statuses(loader) == [:loading] and ask(edit loader) == "a@2"
  answer(edit loader, "a@2", "")
  expect statuses(loader) == [:leaf]
}

test "an empty cursor ends the pages, and a space doesn't" {
  var loader = start("a b c")
  expect ask(edit loader) == "a b c"
  answer(edit loader, "a", "x.", next: "")
  answer(edit loader, "b", "", next: "")
  answer(edit loader, "c", "y.", next: " ")
  expect ask(edit loader) == "c@ "
  answer(edit loader, "c@ ", "z.", next: "")
  expect loader.is_done() and keys(loader) == "a b c x y z"
  expect statuses(loader)[..3] == [:complete, :leaf, :complete]
  expect loader.tree().roots().map(root => root.child_count) == [1, 0, 2]
}

test "a reply for the empty cursor is accepted, and never used" {
  var loader = start("a")
  answer(edit loader, "a@", "unused")
  expect ask(edit loader) == "a"
  answer(edit loader, "a", "x.", next: "")
  expect loader.is_done() and keys(loader) == "a x"
}

test "a source that takes an empty cursor for its first page has each child shown once" {
  var loader = start("root")
  while loader.next_batch(100) is some(batch) {
    for request in batch {
      children = if request.parent == "root" { "a b c" } else { "x. y. z." }
      loader.receive(request, :page(items(children), ""))
    }
  }

  expect keys(loader) == "root a b c x y z x y z x y z"
}

test "a page that fills the tree doesn't complete its parent, unless it's the last" {
  var loader = start("a", max_nodes: 2)
  answer(edit loader, "a", "b", next: "2")
  expect statuses(loader) == [:node_limit, :node_limit] and ask(edit loader) == ""
}

test "pages that go round in a circle are stopped" {
  var loader = start("z a")
  expect ask(edit loader) == "z a"
  answer(edit loader, "a", "b", next: "x")
  answer(edit loader, "a@x", "", next: "y")
  answer(edit loader, "a@y", "c", next: each("x", "y"))
  expect ask(edit loader) == "b c"
  answer(edit loader, "z", "")
  expect keys(loader) == "z a b c" and statuses(loader)[1] == :repeated_cursor
}

test "a loop of pages is fetched once round, wherever it leads back to" {
  var loader = start("a")
  for page in 0..=20 {
    request = if page == 0 { "a" } else { "a@{page}" }
    expect ask(edit loader) == request
    answer(edit loader, request, "", next: "{if page < 20 { page + 1 } else { each(1..=20) }}")
  }

  expect ask(edit loader) == "" and statuses(loader) == [:repeated_cursor]
}

test "a loop back to the first page is only seen when a cursor repeats" {
  var loader = start("a")
  answer(edit loader, "a", "b", next: "2")
  answer(edit loader, "a@2", "c", next: "1")
  expect ask(edit loader) == "a@1 b c"
  answer(edit loader, "a@1", "b", next: "2")
  expect keys(loader) == "a b c b" and statuses(loader)[0] == :repeated_cursor
}

test "a source that ends by giving its cursor back is only complete if that's passed as none" {
  var repeated = start("r")
  answer(edit repeated, "r", "x.", next: "end")
  var ended = copy repeated

  answer(edit repeated, "r@end", "", next: "end")
  expect repeated.is_done() and statuses(repeated) == [:repeated_cursor, :leaf]
  expect without_gaps(repeated) == "x"

  answer(edit ended, "r@end", "")
  expect ended.is_done() and statuses(ended) == [:complete, :leaf]
  expect without_gaps(ended) == "r x"
}

test "a failure is shown wherever its key is, and the rest goes on loading" {
  var loader = start("a b")
  refuse(edit loader, "a", "timed out")
  answer(edit loader, "b", "a")
  expect loader.is_done() and ask(edit loader) == ""
  expect statuses(loader) == [:failed("timed out"), :complete, :failed("timed out")]
}

test "a failure after an empty page isn't a leaf" {
  var loader = start("a")
  answer(edit loader, "a", "", next: "2")
  refuse(edit loader, "a@2", "gone")
  expect statuses(loader) == [:failed("gone")]
}

test "the pages before a failure are kept, and those after it aren't" {
  var loader = start("a")
  answer(edit loader, "a@3", "d")
  refuse(edit loader, "a@2", "gone")
  answer(edit loader, "a", "b", next: "2")
  expect keys(loader) == "a b" and statuses(loader) == [:failed("gone"), :loading]
  expect ask(edit loader) == "b"
}
