// Whatever its labels and reasons hold, an outline shows the tree's own shape.
import batchtree { Budget, Item, Loader }
import random
import ./helpers { answer, refuse, start }

test "a line break in a label or a reason doesn't part a node from its mark" {
  var loader = start("a b")
  refuse(edit loader, "a", "timed out")
  refuse(edit loader, "b", "502\r\nBad Gateway")
  expect loader.tree().outline(node => "Nice post.\n\nThanks, {node.key}\n") == """
    Nice post. Thanks, a [failed: timed out]
    Nice post. Thanks, b [failed: 502 Bad Gateway]

    """
}

test "blanks at the start of a label don't make a node look deeper" {
  labels = ["a", "  b", "\n\tc  d", "e [cycle]"]
  roots = List.filled_by(4, at => Item<Int, Text> { key: at, value: labels[at], is_leaf: true })
  loader = Loader.new(roots, Budget { max_nodes: 100 })
  expect loader.tree().outline(node => node.value) == """
    a
    b
    c  d
    e [cycle]

    """
  expect loader.tree().nodes.map(node => node.value[..]) == labels
}

test "the rarer line breaks become a space too, and the node's own reason keeps them" {
  line_break = each("\u{b}", "\u{c}", "\u{85}", "\u{2028}", "\u{2029}")
  reason = "bad{line_break}{line_break}gateway"
  var loader = start("r")
  refuse(edit loader, "r", reason)
  expect loader.tree().outline(_ => "one{line_break}two") == "one two [failed: bad gateway]\n"
  expect loader.tree().nodes[0].status == :failed(reason)
}

const breaks: List<Char> = ['\n', '\r', '\u{b}', '\u{c}', '\u{85}', '\u{2028}', '\u{2029}']
const blanks: List<Char> = breaks + [' ', '\t']

// Splits an outline as a viewer does that knows every line break.
fn lines_of(outline: Str) -> List<Text> {
  var lines = List<Text>(), line = ""
  for char in outline.chars {
    if breaks.has(char) { lines.push(replace(edit line, "")) } else { line.push_char(char) }
  }

  expect line.is_empty()
  lines
}

// What an outline should show of a text. Each run of line breaks inside it is one space.
fn shown(chars: [Char]) -> Text {
  var text = ""
  for at, char in chars {
    if breaks.has(char) { continue }
    if not text.is_empty() and breaks.has(chars[at - 1]) { text.add(" ") }
    text.push_char(char)
  }

  text
}

// Gives this label to a root, its child that fails for this reason, and a second root.
fn check_outline(label: Str, reason: Str) {
  var loader = start("a c.")
  answer(edit loader, "a", "b")
  refuse(edit loader, "b", reason)
  chars = label.char_list()
  name = shown(chars[(chars.find_where(char => not blanks.has(char)) else chars.size)..])
  mark = shown("failed: {reason}".char_list())
  expect lines_of(loader.tree().outline(_ => label)) == [name, "  {name} [{mark}]", name]
}

fn random_text(edit rng: random.Rng) -> Text {
  chars = blanks + ['a', 'é', '[', '\u{a0}', '\u{2027}']
  List.filled_by(rng.below(7), _ => "{chars[rng.below(chars.size)]}").join("")
}

test "any mix of blanks gives one line for each node, at its own indent" (seed: u64) {
  var rng = random.new(seed)
  label = random_text(edit rng)
  check_outline(label, random_text(edit rng))
}

test "each node has one line, with all of its label and its mark" (label: Text, reason: Text) {
  check_outline(label, reason)
}

// U+3000 is the last character that Unicode counts as white space.
test "no other character is taken for a blank or a line break" {
  for code in 0..=0x3000 {
    char = Char.of(u32(code)) else panic("the surrogates come later")
    text = "{char}a{char}b{char}"
    check_outline(text, text)
  }
}
