// The tree that a load produces. It's stored flat, so no depth can overflow the stack.
part gaps, tree_gap_rules

// Says whether all of a node's children are in the tree, and if not, why.
pub type Status =
  | leaf             // The source says that it has no children.
  | complete         // It has children, and they're all in the tree.
  | loading          // It's waiting for a reply, or for the nodes before it.
  | depth_limit      // It's as deep as the budget allows. It may or may not have children.
  | node_limit       // The tree was full before its children were known to be complete.
  | cycle            // Its key is also one of its ancestors', and its children are shown there.
  | shared           // Its key has its home elsewhere, and its children are shown there.
  | failed(Text)     // A request for its children failed, for this reason.
  | repeated_cursor  // One of its pages led back to an earlier one, so they would never end.

// Whether the node may have children that aren't shown under it.
pub fn Status.is_unfinished(self) -> Bool { self is not (:leaf | :complete) }

Status is Shown {
  fn text(self) -> Text {
    match self {
      :leaf => "leaf"
      :complete => "complete"
      :loading => "loading"
      :depth_limit => "depth limit"
      :node_limit => "node limit"
      :cycle => "cycle"
      :shared => "shared"
      :failed(reason) => "failed: {reason}"
      :repeated_cursor => "repeated cursor"
    }
  }
}

pub data Node<K: Key + Copy + Owned, V: Copy + Owned> {
  key: K,
  value: V,
  depth: Size,  // A root's depth is 0.
  status: Status,
  // These are positions in the tree's `nodes`, where a node's children are side by side.
  position: Size = 0,
  parent: Size?,
  home: Size? = none,
  first_child: Size = 0,
  child_count: Size = 0,
}

pub data Tree<K: Key + Copy + Owned, V: Copy + Owned> {
  nodes: List<Node<K, V>>,  // Level by level, and from left to right in each.
  root_count: Size,
}

pub fn Tree.roots(self) -> [Node<K, V>] { @nodes[..@root_count] }

// Returns the children that are in the tree. The status at the node's position says whether that's
// all of them. Like `parent` and `home`, this goes by the position alone, so the node may be one
// that was kept from an earlier tree of the same load.
pub fn Tree.children(self, node: Node<K, V>) -> [Node<K, V>] {
  from self

  now = @nodes[node.position]
  @nodes[now.first_child..now.first_child + now.child_count]
}

pub fn Tree.parent(self, node: Node<K, V>) -> read Node<K, V>? {
  from self

  @nodes[try @nodes[node.position].parent]
}

// With `expand_once`, returns the one place that may have the children of a shared place or a
// cycle. Returns none for any other node.
pub fn Tree.home(self, node: Node<K, V>) -> read Node<K, V>? {
  from self

  @nodes[try @nodes[node.position].home]
}

// Returns every node in the order of an outline, where each is followed by all that's under it.
pub fn Tree.depth_first(self) -> List<read Node<K, V>> {
  claim if @has_true_positions() {
    every node in result { @holds(node) }
  }

  var ordered = List<read Node<K, V>>(), stack = List<read Node<K, V>>()
  for root in reverse @roots() { stack.push(root) }
  while stack.pop() is some(node) {
    ordered.push(node)
    for child in reverse @children(node) { stack.push(child) }
  }

  ordered
}

// Returns a line for each node, indented by its depth. An unfinished one's says why it stopped.
// Line breaks inside a label or a failure's reason are shown as a space. Spaces, tabs and line
// breaks at the start of a label are left out, since they would look like more depth.
pub fn Tree.outline(self, label: fn(Node<K, V>) -> Text) -> Text {
  gaps = if @nodes.any(node => node.status is :shared) { @gaps() } else { [] }
  var text = ""
  for node in @depth_first() {
    text.add("  ".repeat(node.depth) + on_one_line(label(node)).trim_start_chars(indents))
    if node.status is :shared and gaps[node.position] {
      text.add(" [shared, has gaps]")
    } else if node.status.is_unfinished() {
      text.add(" [{on_one_line("{node.status}")}]")
    }

    text.add("\n")
  }

  text
}

const indents = ascii_set(" \t")
const ascii_breaks = ascii_set("\r\n\u{b}\u{c}")
const unicode_breaks: List<Text> = ["\u{85}", "\u{2028}", "\u{2029}"]

// Few texts have a line break, so this looks for one before it makes a copy.
fn on_one_line(take text: Text) -> Text {
  for line_break in unicode_breaks {
    if text.contains(line_break) { text = text.replace(line_break, "\n") }
  }

  if text.find_in(ascii_breaks) is none { return text }
  text.split_in(ascii_breaks).filter(line => not line.is_empty()).join(" ")
}
