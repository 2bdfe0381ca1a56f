// Whatever its labels and reasons hold, an outline shows the tree's own shape.
import random
import ./helpers { answer, refuse, start }

const breaks: List<Char> = ['\n', '\r', '\u{b}', '\u{c}', '\u{85}', '\u{2028}', '\u{2029}']
const blanks: List<Char> = breaks + [' ', '\t']

// Splits an outline as a viewer does that knows every line break.
fn lines_of(outline: Str) -> List<Text> {
  var lines = List<Text>(), line = ""
  for char in outline.chars {
    if breaks.has(char) { lines.push(replace(edit line, "")) } else { line.push_char(char) }
  }

  expect line.is_empty()
  lines
}

// What an outline should show of a text. Each run of line breaks inside it is one space.
fn shown(chars: [Char]) -> Text {
  var text = ""
  for at, char in chars {
    if breaks.has(char) { continue }
    if not text.is_empty() and breaks.has(chars[at - 1]) { text.add(" ") }
    text.push_char(char)
  }

  text
}

// Gives this label to a root, its child that fails for this reason, and a second root.
fn check_outline(label: Str, reason: Str) {
  var loader = start("a c.")
  answer(edit loader, "a", "b")
  refuse(edit loader, "b", reason)
  chars = label.char_list()
  name = shown(chars[(chars.find_where(char => not blanks.has(char)) else chars.size)..])
  mark = shown("failed: {reason}".char_list())
  expect lines_of(loader.tree().outline(_ => label)) == [name, "  {name} [{mark}]", name]
}

fn random_text(edit rng: random.Rng) -> Text {
  chars = blanks + ['a', 'é', '[', '\u{a0}', '\u{2027}']
  List.filled_by(rng.below(7), _ => "{chars[rng.below(chars.size)]}").join("")
}

test "any mix of blanks gives one line for each node, at its own indent" (seed: u64) {
  var rng = random.new(seed)
  label = random_text(edit rng)
  check_outline(label, random_text(edit rng))
}

test "each node has one line, with all of its label and its mark" (label: Text, reason: Text) {
  check_outline(label, reason)
}

// U+3000 is the last character that Unicode counts as white space.
test "no other character is taken for a blank or a line break" {
  for code in 0..=0x3000 {
    char = Char.of(u32(code)) else panic("the surrogates come later")
    text = "{char}a{char}b{char}"
    check_outline(text, text)
  }
}
