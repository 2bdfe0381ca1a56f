// Lists a cloud drive that has paged folders, shortcuts, and a folder that we may not open.
import batchtree { Budget, Item, Loader, Reply, Request }

// An entry's key is its id on the drive, and its value is the name that it has in its folder.
type Entry = Item<Int, Text>

const page_size = 3

fn folder(id: Int, name: Str) -> Entry { Item { key: id, value: "{name}/" } }
fn file(id: Int, name: Str) -> Entry { Item { key: id, value: name, is_leaf: true } }

// Returns none for a folder that we may not open.
fn contents(id: Int) -> List<Entry>? {
  match id {
    1 => [folder(2, "projects"), folder(3, "brand"), folder(4, "payroll"), folder(5, "inbox")]
    2 => [folder(6, "website"), folder(7, "archive")]
    3 => [file(8, "logo.svg")]
    4 => none
    6 => [folder(3, "brand shortcut"), folder(2, "all projects"), file(9, "plan.txt")]
    7 => List.filled_by(10, i => folder(10 + i, "{2010 + i}"))
    else => []
  }
}

// This stands in for the remote source. A real one would answer a whole batch in one call.
fn list_page(request: Request<Int>) -> Reply<Int, Text> {
  entries = contents(request.parent) else return :failed("permission denied")
  start = (request.cursor else "0").to_int() else return :failed("bad cursor")
  end = min(start + page_size, entries.size)
  :page(entries[start..end], if end < entries.size { "{end}" } else { none })
}

fn main() {
  var loader = Loader.new([folder(1, "drive")], Budget { max_nodes: 16, max_depth: 3 })
  while loader.next_batch(50) is some(batch) {
    Console.print("fetching {batch.map(describe).join(", ")}")

    // The replies could come in any order, and the tree would be the same.
    for request in reverse batch { loader.receive(request, list_page(request)) }
  }

  Console.print("\n" + loader.tree().outline(node => node.value).trim_end())
}

fn describe(request: Request<Int>) -> Text {
  cursor = request.cursor else return "{request.parent}"
  "{request.parent} (from {cursor})"
}
