// Shorthand for loaders whose keys are text, and whose values don't matter.
import batchtree { Budget, Item, Loader, Reply, Request, Status }

pub type Names = Loader<Text, Int>

pub fn items(keys: Str) -> List<Item<Text, Int>> { keys.words().map(key => Item { key, value: 0 }) }

pub fn start(roots: Str, max_nodes: Size = 100) -> Names {
  Loader.new(items(roots), Budget { max_nodes })
}

// Returns the next batch's keys, or "" if there's nothing to ask.
pub fn ask(edit loader: Names, max_size: Int = 100) -> Text {
  batch = loader.next_batch(max_size) else return ""
  batch.map(request => request.parent).join(" ")
}

pub fn answer(edit loader: Names, parent: Str, children: Str) {
  loader.receive(Request<Text> { parent }, :page(items(children)))
}

pub fn keys(loader: Names) -> Text { loader.tree().nodes.map(node => node.key).join(" ") }

pub fn statuses(loader: Names) -> List<Status> { loader.tree().nodes.map(node => node.status) }
