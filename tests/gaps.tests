// A node has gaps if it leads to one that has stopped short, or is still loading.
import ./helpers { answer, ask, keys, outline, refuse, start, start_once, without_gaps }

test "a shared place has its home's gaps, in any order of replies" {
  var loader = start_once("e a b"), waiting: List<Text> = ["e", "a", "b", "c", "d"]
  while not waiting.is_empty() {
    key = waiting.remove(each(0..waiting.size))
    match key {
      "e" => answer(edit loader, key, "c.")
      "a" | "b" => answer(edit loader, key, "c")
      "c" => answer(edit loader, key, "d")
      else => refuse(edit loader, key, "timeout")
    }
  }

  expect loader.tree().gaps() == [false, true, true, false, true, true, true]
  expect outline(loader) == """
    e
      c
    a
      c
        d [failed: timeout]
    b
      c [shared, has gaps]

    """
}

test "a failure that a loop leads to is a gap all the way round" {
  var loader = start_once("r")
  answer(edit loader, "r", "b c f")
  answer(edit loader, "b", "c r")
  answer(edit loader, "c", "b")
  refuse(edit loader, "f", "gone")
  expect loader.tree().gaps() == List.filled(7, true)
}

test "a repeated root is shared from the start, and the depth limit is a gap" {
  var loader = start_once("a a b", max_depth: 1)
  expect ask(edit loader) == "a b" and without_gaps(loader) == ""
  expect outline(loader) == "a [loading]\na [shared, has gaps]\nb [loading]\n"
  answer(edit loader, "a", "x")
  answer(edit loader, "b", "x a")
  expect outline(loader) == """
    a
      x [depth limit]
    a [shared, has gaps]
    b
      x [shared, has gaps]
      a [shared, has gaps]

    """
}

test "without the option, a cycle has its ancestor's gaps" {
  var loader = start("home")
  answer(edit loader, "home", "docs private")
  answer(edit loader, "docs", "home drafts")
  refuse(edit loader, "private", "permission denied")
  answer(edit loader, "drafts", "")
  expect keys(loader) == "home docs private home drafts" and without_gaps(loader) == "drafts"
}

test "a cycle leads to its own ancestor, and not to another place of its key" {
  var loader = start("a b", max_nodes: 6)
  answer(edit loader, "a", "a x.")
  answer(edit loader, "b", "a")
  expect outline(loader) == """
    a
      a [cycle]
      x
    b
      a [node limit]
        a [cycle]

    """
  expect loader.tree().gaps() == [false, true, false, false, true, true]
}

test "gaps close as the replies come, and a repeated cursor stays one" {
  var loader = start_once("a a b")
  answer(edit loader, "a", "c.", next: "2")
  expect without_gaps(loader) == "c"
  answer(edit loader, "a@2", "")
  answer(edit loader, "b", "", next: "2")
  answer(edit loader, "b@2", "", next: "2")
  expect loader.is_done() and without_gaps(loader) == "a a c"
}

expect start("").tree().gaps().is_empty()
