// With `expand_once`, only a key's home gets its children.
import batchtree { Budget, Item, Loader, Request }
import ./helpers {
  Names, answer, ask, diamond, finish, keys, outline, start, start_once, statuses, without_gaps,
}

// Writes each node's home as "parent/key", or "-" if it leads to none.
fn homes(loader: Names) -> Text {
  tree = loader.tree()
  tree.nodes
    .map(node => {
      home = tree.home(node) else return "-"
      "{tree.parent(home)?.key else ""}/{home.key}"
    })
    .join(" ")
}

test "a key with two parents is expanded under the first" {
  var loader = start_once("app")
  expect finish(edit loader, diamond) == ["app", "a b", "c", "d"]
  expect homes(loader) == "- - - - a/c -" and without_gaps(loader) == keys(loader)
  expect outline(loader) == """
    app
      a
        c
          d
      b
        c [shared]

    """
}

test "without the option, it's expanded under both" {
  var loader = start("app")
  _ = finish(edit loader, diamond)
  expect keys(loader) == "app a b c c d d" and homes(loader) == "- - - - - - -"
}

test "a shared place keeps its own value, and is unfinished" {
  var loader = start_once("a b")
  loader.receive(Request { parent: "b" }, :page([Item { key: "c", value: 2 }], none))
  loader.receive(Request { parent: "a" }, :page([Item { key: "c", value: 1 }], none))
  place = loader.tree().nodes[3]
  expect place.value == 2 and loader.tree().home(place)?.value == 1
  expect place.status is :shared and place.status.is_unfinished()
}

// Both keys of each level list both keys of the next, down to level 30.
fn ladder(key: Str) -> Text {
  level = key[1..].to_int() else panic("a key has a level")
  if level < 30 { "a{level + 1} b{level + 1}" } else { "" }
}

test "thirty diamonds take a node for each link" {
  var loader = start_once("r0", max_nodes: 1000)
  batches = finish(edit loader, ladder)
  expect batches.size == 31 and batches.sum(batch => batch.words().count()) == 61
  expect loader.tree().nodes.size == 119 and statuses(loader).count(each => each is :shared) == 58
  expect without_gaps(loader) == keys(loader)
}

test "a loop is a cycle within a branch, and shared places between branches" {
  var loader = start_once("r")
  _ = finish(edit loader, key => match key {
    "r" => "b c"
    "b" => "c r"
    else => "b"
  })

  expect homes(loader) == "- - - r/c /r r/b" and without_gaps(loader) == keys(loader)
  expect outline(loader) == """
    r
      b
        c [shared]
        r [cycle]
      c
        b [shared]

    """
}

test "a marked leaf is neither a home nor shared" {
  var loader = start_once("a. a a. a")
  expect ask(edit loader) == "a"
  answer(edit loader, "a", "a.")
  expect statuses(loader) == [:leaf, :complete, :leaf, :shared, :leaf]
  expect loader.tree().nodes.map(node => node.home) == [none, none, none, 1, none]
}

test "a place is shared even at the depth limit, and in a full tree" {
  expect statuses(start_once("a a", max_depth: 0)) == [:depth_limit, :shared]
  expect statuses(start_once("a a", max_nodes: 2)) == [:node_limit, :shared]
}

test "a shared place holds no room for children" {
  var loader = start_once("a b b c", max_nodes: 8)
  expect ask(edit loader) == "a b c"
  answer(edit loader, "c", "", next: "2")
  answer(edit loader, "b", "d. e.")
  expect ask(edit loader) == "c@2"
}

fn releases(keys: [(Text, Int)]) -> List<Item<(Text, Int), Int>> {
  keys.map(key => Item { key, value: 0 })
}

test "keys that are pairs are only shared if both halves match" {
  var loader = Loader.new(releases([("app", 1)]), Budget { max_nodes: 100, expand_once: true })
  var batches = List<List<(Text, Int)>>()
  while loader.next_batch(100) is some(batch) {
    batches.push(batch.map(request => request.parent))
    for request in batch {
      is_app = request.parent == ("app", 1)
      children = if is_app { releases([("log", 1), ("log", 2), ("log", 1)]) } else { [] }
      loader.receive(request, :page(children, none))
    }
  }

  expect batches == [[("app", 1)], [("log", 1), ("log", 2)]]
  expect loader.tree().outline(node => "{node.key.0} {node.key.1}") == """
    app 1
      log 1
      log 2
      log 1 [shared]

    """
}
