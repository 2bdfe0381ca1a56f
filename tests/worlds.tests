// Makes random worlds to load. A world is a whole source, with the roots and the budget of a load.
import batchtree { Budget, Item, Reply, Request }
import random

// The most that a source may have of each thing. With few keys, most have repeats and loops.
pub table Shape | keys: Size | roots: Size | pages: Size | page_size: Size | depth: Size {
  tangled       | 7          | 3           | 3           | 2               | 4
  paged         | 5          | 4           | 14          | 1               | 4
  wide          | 60         | 12          | 3           | 15              | 2
  deep          | 30         | 2           | 2           | 0               | 50
  meshed        | 25         | 5           | 2           | 3               | 6
}

pub type Ending = no_cursor | empty_cursor | failure | back_to(Size)

// What the source has for one key.
pub data Contents { pages: List<List<Item<Int, Int>>>, ending: Ending }

// The keys count up from 0, so each is a position in `by_key`.
pub data World { roots: List<Item<Int, Int>>, by_key: List<Contents>, budget: Budget }

fn Shape.random_items(self, edit rng: random.Rng, count: Size) -> List<Item<Int, Int>> {
  List.filled_by(count, _ => Item {
    key: rng.below(@keys),
    value: rng.below(1000),
    is_leaf: rng.below(8) == 0,
  })
}

fn Shape.random_contents(self, edit rng: random.Rng, key: Int) -> Contents {
  var pages = List.filled_by(1 + rng.below(@pages), _ => {
    count = rng.below(@page_size + 1)
    @random_items(edit rng, count)
  })

  // A deep source is a ring of keys, with a few links across it.
  if self is :deep {
    pages[0].push(Item { key: (key + 1) % @keys, value: key })
    if rng.below(20) == 0 { pages[0].append(@random_items(edit rng, 1)) }
  }

  ending: Ending = match rng.below(8) {
    0 => :failure
    1 | 2 => :back_to(rng.below(pages.size))
    3 | 4 => :empty_cursor
    else => :no_cursor
  }

  Contents { pages, ending }
}

pub fn Shape.random_world(self, edit rng: random.Rng, expand_once: Bool) -> World {
  root_count = if rng.below(50) == 0 { 0 } else { 1 + rng.below(@roots) }
  max_nodes = root_count + rng.below(if rng.below(2) == 0 { 15 } else { 120 })
  max_depth: Size? = if rng.below(2) == 0 { rng.below(@depth + 1) } else { none }
  World {
    roots: @random_items(edit rng, root_count),
    by_key: List.filled_by(@keys, key => @random_contents(edit rng, key)),
    budget: Budget { max_nodes, max_depth, expand_once },
  }
}

// All keys use the same cursors, and one of them is a space.
fn cursor_of(page: Size) -> Text {
  if page == 2 { " " } else { "{page}" }
}

// As in many APIs, an empty cursor means the first page.
fn page_at(cursor: Text?) -> Size {
  if cursor == "" { return 0 }
  if cursor == " " { return 2 }
  (cursor else "0").to_int() else panic("a cursor is a page's number")
}

pub fn World.reply(self, request: Request<Int>) -> Reply<Int, Int> {
  contents = @by_key[request.parent]
  number = page_at(request.cursor)
  page = contents.pages.get(number) else return :failed("no page {number} of {request.parent}")
  if number + 1 < contents.pages.size { return :page(page, cursor_of(number + 1)) }
  match contents.ending {
    :no_cursor => :page(page, none)
    :empty_cursor => :page(page, "")
    :failure => :page(page, cursor_of(number + 1))
    :back_to(earlier) => :page(page, cursor_of(earlier))
  }
}

pub fn World.random_request(self, edit rng: random.Rng) -> Request<Int> {
  parent = rng.below(@by_key.size)
  cursor: Text? = match rng.below(@by_key[parent].pages.size + 5) {
    0 => none
    1 => ""
    else => cursor_of(rng.below(@by_key[parent].pages.size + 3))
  }

  Request { parent, cursor }
}

// Returns a budget whose limits are no higher than this world's. Each is often the same.
pub fn World.random_lower_budget(self, edit rng: random.Rng) -> Budget {
  var budget = @budget
  if rng.below(3) > 0 {
    budget.max_nodes -= rng.below(budget.max_nodes - @roots.size + 1)
  }

  if rng.below(2) > 0 { budget.max_depth = rng.below((budget.max_depth else 6) + 1) }
  budget
}
