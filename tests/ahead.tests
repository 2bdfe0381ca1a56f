// Asks about places that replies have named, before they're in the tree.
import batchtree { Reply, Request }
import ./helpers { answer, ask, items, keys, outline, start, start_once, statuses, without_gaps }

// Each of 20 nested folders, n0 to n19, holds the next one and a folder of 50 pages.
fn nested_folders(request: Request<Text>) -> Reply<Text, Int> {
  if request.parent.strip_prefix("n") is some(digits) {
    level = digits.to_int() else panic("a folder has a number")
    return :page(items(if level < 19 { "b{level} n{level + 1}" } else { "b{level}" }), none)
  }

  page = (request.cursor else "1").to_int() else panic("a cursor is a page's number")
  :page(items("file{page}."), if page < 50 { "{page + 1}" } else { none })
}

test "a long folder doesn't hold up the other branches" {
  var loader = start("n0", max_nodes: 10_000), batches = 0, requests = 0
  while loader.next_batch(100) is some(batch) {
    for request in batch { loader.receive(request, nested_folders(request)) }
    batches += 1
    requests += batch.size
  }

  expect loader.is_done() and (batches, requests, loader.tree().nodes.size) == (70, 1020, 1040)
}

test "a branch is followed down while the tree waits on another" {
  var loader = start("a b")
  expect ask(edit loader) == "a b"
  answer(edit loader, "b", "c d")
  expect ask(edit loader) == "c d"
  answer(edit loader, "c", "e")
  expect ask(edit loader) == "e"
  expect keys(loader) == "a b" and statuses(loader) == [:loading, :loading]
}

test "the requests for nodes that are in the tree come first" {
  var loader = start("a b")
  expect ask(edit loader) == "a b"
  answer(edit loader, "a", "x", next: "2")
  answer(edit loader, "b", "c")
  expect ask(edit loader) == "a@2 x c"
}

test "a key's pages are due at its shallowest place, even if that was found last" {
  var loader = start("slow a b")
  expect ask(edit loader) == "slow a b"
  answer(edit loader, "b", "c")
  answer(edit loader, "c", "d e")
  answer(edit loader, "d", "k")
  answer(edit loader, "a", "k")
  expect ask(edit loader, 1) == "k"
  answer(edit loader, "k", "", next: "2")
  expect ask(edit loader) == "k@2 e"
}

test "a cycle, a marked leaf and a place at the depth limit aren't asked about early" {
  var loader = start("a b", max_depth: 2)
  expect ask(edit loader) == "a b"
  answer(edit loader, "b", "b c. d")
  expect ask(edit loader) == "d"
  answer(edit loader, "d", "e")
  expect ask(edit loader) == "" and not loader.is_done()
}

test "nothing is asked early once the known places would fill the tree" {
  var loader = start("a b", max_nodes: 4)
  expect ask(edit loader) == "a b"
  answer(edit loader, "b", "c d")
  expect ask(edit loader) == ""
}

test "asking early reserves no room" {
  var loader = start("a b", max_nodes: 5)
  expect ask(edit loader) == "a b"
  answer(edit loader, "b", "c")
  expect ask(edit loader) == "c"
  answer(edit loader, "c", "d")
  expect ask(edit loader) == "d"
  answer(edit loader, "a", "x y z")
  expect loader.is_done() and keys(loader) == "a b x y z"
  expect statuses(loader) == [:complete, :node_limit, :node_limit, :node_limit, :node_limit]
}

test "with expand_once, a shallower place makes the keys below it due after all" {
  var loader = start_once("a b c", max_depth: 3)
  expect ask(edit loader) == "a b c"
  answer(edit loader, "c", "x")
  expect ask(edit loader) == "x"
  answer(edit loader, "x", "y")
  expect ask(edit loader) == "y"
  answer(edit loader, "y", "z")
  expect ask(edit loader) == ""
  answer(edit loader, "b", "y")
  expect ask(edit loader) == "z"
  answer(edit loader, "z", "w")
  answer(edit loader, "a", "")
  expect outline(loader) == """
    a
    b
      y
        z
          w [depth limit]
    c
      x
        y [shared, has gaps]

    """
}

test "a shorter way is followed down a whole chain, and on through cached replies" {
  var loader = start_once("slow a b", max_depth: 6)
  expect ask(edit loader) == "slow a b"
  for parent, child in Map.of_pairs([("b", "c"), ("c", "d"), ("d", "e"), ("e", "f"), ("f", "g")]) {
    answer(edit loader, parent, child)
  }

  answer(edit loader, "g", "h")
  answer(edit loader, "h", "i")
  expect ask(edit loader) == ""
  answer(edit loader, "a", "e")
  expect ask(edit loader) == "i"
}

test "with expand_once, a key's children count once among the known places" {
  var loader = start_once("a b", max_nodes: 8)
  expect ask(edit loader) == "a b"
  answer(edit loader, "b", "c c c")
  expect ask(edit loader) == "c"
  answer(edit loader, "c", "d e")
  expect ask(edit loader).words().list().sorted() == ["d", "e"]
  answer(edit loader, "d", "f g")
  answer(edit loader, "a", "")
  expect loader.is_done() and keys(loader) == "a b c c c d e f" and without_gaps(loader) == "a"
  expect statuses(loader)
    == [:leaf, :complete, :complete, :shared, :shared, :node_limit, :node_limit, :node_limit]
}

test "without it, they count at each place" {
  var loader = start("a b", max_nodes: 8)
  expect ask(edit loader) == "a b"
  answer(edit loader, "b", "c c c")
  expect ask(edit loader) == "c"
  answer(edit loader, "c", "d e")
  expect ask(edit loader) == ""
}
