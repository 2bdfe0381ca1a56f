import batchtree { Budget, Item, Loader, Status }
import ./helpers { Names, answer, outline, refuse, start }

fn partly_loaded() -> Names {
  var loader = start("a b")
  answer(edit loader, "a", "c d")
  refuse(edit loader, "b", "forbidden")
  answer(edit loader, "c", "a e")
  answer(edit loader, "d", "")
  loader
}

test "depth_first puts each node before all that's under it" {
  loader = partly_loaded()
  expect loader.tree().depth_first().map(node => node.key).join(" ") == "a c a e d b"
}

test "a node leads to its parent" {
  loader = partly_loaded()
  tree = loader.tree()
  expect tree.nodes.map(node => tree.parent(node)?.key else "-").join(" ") == "- - a a c c"
}

test "an outline marks the unfinished branches, and no others" {
  expect partly_loaded().tree().outline(node => node.key) == """
    a
      c
        a [cycle]
        e [loading]
      d
    b [failed: forbidden]

    """
}

test "a failure with an empty reason is still a failure" {
  var loader = start("r")
  refuse(edit loader, "r", "")
  expect loader.is_done() and loader.tree().nodes[0].status.is_unfinished()
  expect loader.tree().gaps() == [true] and outline(loader) == "r [failed: ]\n"
}

test "a line break in a label or a reason doesn't part a node from its mark" {
  var loader = start("a b")
  refuse(edit loader, "a", "timed out")
  refuse(edit loader, "b", "502\r\nBad Gateway")
  expect loader.tree().outline(node => "Nice post.\n\nThanks, {node.key}\n") == """
    Nice post. Thanks, a [failed: timed out]
    Nice post. Thanks, b [failed: 502 Bad Gateway]

    """
}

test "blanks at the start of a label don't make a node look deeper" {
  labels = ["a", "  b", "\n\tc  d", "e [cycle]"]
  roots = List.filled_by(4, at => Item<Int, Text> { key: at, value: labels[at], is_leaf: true })
  loader = Loader.new(roots, Budget { max_nodes: 100 })
  expect loader.tree().outline(node => node.value) == """
    a
    b
    c  d
    e [cycle]

    """
  expect loader.tree().nodes.map(node => node.value[..]) == labels
}

test "the rarer line breaks become a space too, and the node's own reason keeps them" {
  line_break = each("\u{b}", "\u{c}", "\u{85}", "\u{2028}", "\u{2029}")
  reason = "bad{line_break}{line_break}gateway"
  var loader = start("r")
  refuse(edit loader, "r", reason)
  expect loader.tree().outline(_ => "one{line_break}two") == "one two [failed: bad gateway]\n"
  expect loader.tree().nodes[0].status == :failed(reason)
}

expect start("").tree().outline(node => node.key) == ""

test "each status has its own words" {
  statuses = [Status.leaf, :complete, :loading, :depth_limit, :node_limit, :cycle, :repeated_cursor]
  expect "{Status.shared}" == "shared"
  expect statuses.map(status => "{status}").join(", ")
    == "leaf, complete, loading, depth limit, node limit, cycle, repeated cursor"
}
