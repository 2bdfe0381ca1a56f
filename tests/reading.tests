import batchtree { Status }
import ./helpers { Names, answer, outline, refuse, start }

fn partly_loaded() -> Names {
  var loader = start("a b")
  answer(edit loader, "a", "c d")
  refuse(edit loader, "b", "forbidden")
  answer(edit loader, "c", "a e")
  answer(edit loader, "d", "")
  loader
}

test "depth_first puts each node before all that's under it" {
  loader = partly_loaded()
  expect loader.tree().depth_first().map(node => node.key).join(" ") == "a c a e d b"
}

test "a node leads to its parent" {
  loader = partly_loaded()
  tree = loader.tree()
  expect tree.nodes.map(node => tree.parent(node)?.key else "-").join(" ") == "- - a a c c"
}

test "an outline marks the unfinished branches, and no others" {
  expect partly_loaded().tree().outline(node => node.key) == """
    a
      c
        a [cycle]
        e [loading]
      d
    b [failed: forbidden]

    """
}

test "a failure with an empty reason is still a failure" {
  var loader = start("r")
  refuse(edit loader, "r", "")
  expect loader.is_done() and loader.tree().nodes[0].status.is_unfinished()
  expect loader.tree().gaps() == [true] and outline(loader) == "r [failed: ]\n"
}

expect start("").tree().outline(node => node.key) == ""

test "each status has its own words" {
  expect "{Status.leaf}" == "leaf"
  expect "{Status.complete}" == "complete"
  expect "{Status.loading}" == "loading"
  expect "{Status.depth_limit}" == "depth limit"
  expect "{Status.node_limit}" == "node limit"
  expect "{Status.cycle}" == "cycle"
  expect "{Status.shared}" == "shared"
  expect "{Status.failed("timeout")}" == "failed: timeout"
  expect "{Status.repeated_cursor}" == "repeated cursor"
}
