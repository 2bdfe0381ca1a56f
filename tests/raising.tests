// A load goes on when its limits are raised.
import batchtree { LimitLowered }
import ./helpers {
  answer, ask, diamond, finish, fork, keys, outline, owed, refuse, start, start_once, statuses,
  without_gaps,
}

fn chain(key: Str) -> Text {
  match key {
    "r" => "a"
    "a" => "b"
    "b" => "c"
    else => ""
  }
}

test "a page that was cut gives the rest of its children at once" {
  var loader = start("r", max_nodes: 3)
  expect finish(edit loader, fork) == ["r"]
  expect keys(loader) == "r a b" and statuses(loader) == [:node_limit, :node_limit, :node_limit]
  loader.raise_limits(10, none)
  expect keys(loader) == "r a b c" and statuses(loader)[0] is :complete and not loader.is_done()
  expect finish(edit loader, fork) == ["a b c", "x"]
  expect outline(loader) == """
    r
      a
        x
      b
      c

    """
}

test "raising a copy's limits leaves the original as it was" {
  var original = start("r", max_nodes: 3)
  _ = finish(edit original, fork)
  var raised = copy original
  raised.raise_limits(10, none)
  _ = finish(edit raised, fork)
  expect keys(raised) == "r a b c x" and without_gaps(raised) == "r a b c x"
  expect original.is_done() and keys(original) == "r a b"
  expect statuses(original) == [:node_limit, :node_limit, :node_limit]
  expect original.next_batch(100) is none and owed(original) == ""
}

test "the depth limit can be raised, and then removed" {
  var loader = start("r", max_depth: 1)
  expect finish(edit loader, chain) == ["r"] and statuses(loader) == [:complete, :depth_limit]
  loader.raise_limits(100, 2)
  expect finish(edit loader, chain) == ["a"]
  expect statuses(loader) == [:complete, :complete, :depth_limit]
  loader.raise_limits(100, none)
  expect finish(edit loader, chain) == ["b", "c"] and without_gaps(loader) == "r a b c"
}

test "a node goes on from the page where it stopped" {
  var loader = start("r", max_nodes: 3)
  expect ask(edit loader) == "r"
  answer(edit loader, "r", "a. b.", next: "p2")
  expect loader.is_done() and statuses(loader) == [:node_limit, :leaf, :leaf]
  loader.raise_limits(4, none)
  expect ask(edit loader) == "r@p2"
  answer(edit loader, "r@p2", "c.")
  expect loader.is_done() and ask(edit loader) == ""
  expect keys(loader) == "r a b c" and statuses(loader) == [:complete, :leaf, :leaf, :leaf]
}

test "a node that's still stopped names the limit that stops it now" {
  var loader = start("r", max_nodes: 3, max_depth: 1)
  expect finish(edit loader, _ => "a b") == ["r"]
  expect statuses(loader) == [:complete, :depth_limit, :depth_limit]
  loader.raise_limits(3, 5)
  expect loader.is_done() and ask(edit loader) == ""
  expect statuses(loader) == [:complete, :node_limit, :node_limit]
}

test "with expand_once, a home goes on, and its shared place loses its gaps" {
  var loader = start_once("app", max_nodes: 5)
  _ = finish(edit loader, diamond)
  expect outline(loader) == """
    app
      a
        c [node limit]
      b
        c [shared, has gaps]

    """

  loader.raise_limits(100, none)
  expect finish(edit loader, diamond) == ["c", "d"]
  expect outline(loader) == """
    app
      a
        c
          d
      b
        c [shared]

    """
}

test "a failure is still final" {
  var loader = start("r", max_depth: 2)
  expect ask(edit loader) == "r"
  answer(edit loader, "r", "a b")
  expect ask(edit loader) == "a b"
  refuse(edit loader, "a", "timeout")
  answer(edit loader, "b", "c")
  expect loader.is_done()
  loader.raise_limits(100, 3)
  expect finish(edit loader, _ => "") == ["c"]
  expect outline(loader) == """
    r
      a [failed: timeout]
      b
        c

    """
}

test "a load that was full of roots can start" {
  var loader = start("r", max_nodes: 1)
  expect loader.is_done() and ask(edit loader) == "" and statuses(loader) == [:node_limit]
  loader.raise_limits(5, none)
  expect finish(edit loader, key => if key == "r" { "a" } else { "" }) == ["r", "a"]
  expect keys(loader) == "r a" and statuses(loader) == [:complete, :leaf]
}

test "a load with no roots is still done after a raise" {
  var loader = start("", max_nodes: 0)
  expect loader.is_done()
  loader.raise_limits(10, none)
  expect loader.is_done() and loader.next_batch(100) is none
  expect owed(loader) == "" and outline(loader) == ""
}

test "a lower limit is refused, and the same limits change nothing" {
  var loader = start("r", max_nodes: 3, max_depth: 2)
  expect finish(edit loader, fork) == ["r"]
  tree = copy loader.tree()
  for (nodes, depth) in [(2, 2), (3, 1), (50, 1), (2, 50)] {
    expect loader.raise_limits(nodes, depth) fails LimitLowered { max_nodes: 3, max_depth: 2 }
    expect loader.is_done() and loader.tree() == tree and ask(edit loader) == ""
  }

  loader.raise_limits(3, 2)
  expect loader.is_done() and loader.tree() == tree and ask(edit loader) == ""
}

test "a load with no depth limit can't be given one" {
  var loader = start("r")
  expect loader.raise_limits(100, each(0, 1000, 1 << 56)) fails LimitLowered {
    max_nodes: 100,
    max_depth: none,
  }
}

expect "{LimitLowered { max_nodes: 3, max_depth: 2 }}"
  == "a limit can't be lowered: max_nodes is 3, and max_depth is 2"

expect "{LimitLowered { max_nodes: 3, max_depth: none }}"
  == "a limit can't be lowered: max_nodes is 3, and there's no max_depth"

test "a request that's in flight isn't handed out again, and the tree waits for it" {
  var loader = start("a b", max_nodes: 3)
  expect ask(edit loader) == "a b"
  answer(edit loader, "a", "c")
  expect loader.is_done()
  loader.raise_limits(10, none)
  expect ask(edit loader) == "c"
  answer(edit loader, "c", "")
  expect ask(edit loader) == "" and not loader.is_done()
  answer(edit loader, "b", "d.")
  expect loader.is_done() and keys(loader) == "a b c d"
}

test "replies that a full tree didn't open are used, even if they came after it was done" {
  var loader = start("a b c", max_nodes: 4)
  expect ask(edit loader) == "a b c"
  refuse(edit loader, "b", "timeout")
  answer(edit loader, "a", "d.")
  answer(edit loader, "c", "e.")
  expect statuses(loader) == [:complete, :node_limit, :node_limit, :leaf]
  loader.raise_limits(10, none)
  expect loader.is_done() and ask(edit loader) == ""
  expect statuses(loader) == [:complete, :failed("timeout"), :complete, :leaf, :leaf]
}

test "a raise in the middle of a load asks ahead again" {
  var loader = if each(false, true) { start_once("a b", 4) } else { start("a b", 4) }
  expect ask(edit loader) == "a b"
  answer(edit loader, "b", "c d.", next: "2")
  expect ask(edit loader) == ""
  loader.raise_limits(10, none)
  expect ask(edit loader) == "b@2 c" and keys(loader) == "a b"
}

test "a marked root stays apart from one that turned out to be a leaf" {
  var loader = start_once("a. a b", max_nodes: 4)
  answer(edit loader, "a", "")
  answer(edit loader, "b", "a a")
  loader.raise_limits(10, none)
  expect loader.tree().nodes.map(node => node.home) == [none, none, none, 1, 1]
}

// Each folder holds three more, down to the sixth level.
fn drive(key: Str) -> Text {
  if key.size < 6 { "{key}a {key}b {key}c" } else { "" }
}

test "showing a tree in five steps takes the requests of one full load" {
  var whole = start("r", max_nodes: 1000), loader = start("r", max_nodes: 1), asked = List<Text>()
  all = finish(edit whole, drive).join(" ")
  for max_nodes in [20, 50, 100, 200, 1000] {
    loader.raise_limits(max_nodes, none)
    asked.append(finish(edit loader, drive))
  }

  expect asked.join(" ") == all and loader.tree() == whole.tree()
}
