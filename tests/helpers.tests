// Shorthand for loaders whose keys are text, and whose values don't matter.
import batchtree { Budget, Item, Loader, Reply, Request, Status }

pub type Names = Loader<Text, Int>

// A key that's written with a dot after it, as in "a.", is marked as a leaf.
pub fn items(keys: Str) -> List<Item<Text, Int>> {
  keys.words().map(key => Item { key: key.trim_suffix("."), value: 0, is_leaf: key.ends_with(".") })
}

pub fn start(roots: Str, max_nodes: Size = 100, max_depth: Size? = none) -> Names {
  Loader.new(items(roots), Budget { max_nodes, max_depth })
}

pub fn start_once(roots: Str, max_nodes: Size = 100, max_depth: Size? = none) -> Names {
  Loader.new(items(roots), Budget { max_nodes, max_depth, expand_once: true })
}

// A request is written "a" for the first page of a's children, and "a@2" for the one at cursor 2.
fn read_request(text: Str) -> Request<Text> {
  (parent, cursor) = text.cut('@')
  Request { parent, cursor }
}

fn write_request(request: Request<Text>) -> Text {
  if request.cursor is some(cursor) { "{request.parent}@{cursor}" } else { request.parent }
}

// Returns the next batch, or "" if there's nothing to ask.
pub fn ask(edit loader: Names, max_size: Int = 100) -> Text {
  batch = loader.next_batch(max_size) else return ""
  batch.map(write_request).join(" ")
}

// Returns the requests that are owed. They may come in any order, so this sorts them.
pub fn owed(loader: Names) -> Text { loader.owed().map(write_request).sorted().join(" ") }

pub fn answer(edit loader: Names, request: Str, children: Str, next: Str? = none) {
  loader.receive(read_request(request), :page(items(children), next))
}

pub fn refuse(edit loader: Names, request: Str, reason: Str) {
  loader.receive(read_request(request), :failed(reason))
}

// Answers each batch in full before it takes the next, and returns the batches.
pub fn finish(edit loader: Names, children_of: fn(Str) -> Text) -> List<Text> {
  var batches = List<Text>()
  while loader.next_batch(100) is some(batch) {
    batches.push(batch.map(write_request).join(" "))
    for request in batch {
      answer(edit loader, request.parent, children_of(request.parent))
    }
  }

  expect loader.is_done()
  batches
}

// Two sources for `finish`.

pub fn fork(key: Str) -> Text {
  match key {
    "r" => "a b c"
    "a" => "x"
    else => ""
  }
}

pub fn diamond(key: Str) -> Text {
  match key {
    "app" => "a b"
    "a" | "b" => "c"
    "c" => "d"
    else => ""
  }
}

pub fn outline(loader: Names) -> Text { loader.tree().outline(node => node.key) }

pub fn keys(loader: Names) -> Text { loader.tree().nodes.map(node => node.key).join(" ") }

// Returns the keys of the nodes that have no gaps, level by level.
pub fn without_gaps(loader: Names) -> Text {
  gaps = loader.tree().gaps()
  loader.tree().nodes.filter(node => not gaps[node.position]).map(node => node.key).join(" ")
}

pub fn statuses(loader: Names) -> List<Status> { loader.tree().nodes.map(node => node.status) }
