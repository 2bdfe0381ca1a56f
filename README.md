# batchtree
Loads a tree from a remote source, such as folders, comments or dependencies, in few round trips. You give it the roots and a budget, and it hands back batches of keys whose children it needs. You fetch them however you like, and feed in the replies, which may be paged, failed or out of order. It fetches a repeated key once, stops at loops, and marks every unfinished branch with why it stopped.

Add it with `stet add DIR scope/batchtree`, where DIR is this folder.

```stet
import scope/batchtree { Budget, Item, Loader, Reply, Request }

// Stands in for one call to your API or database, with one reply for each request.
fn fetch(batch: [Request<Int>]) -> List<Reply<Int, Text>> {
  batch.map(request => match request.parent {
    1 => :page([Item { key: 2, value: "docs" }, Item { key: 3, value: "private" }], none)
    2 => :page([Item { key: 1, value: "home again" }, Item { key: 4, value: "drafts" }], none)
    3 => :failed("permission denied")
    else => :page([], none)
  })
}

fn main() {
  var loader = Loader.new([Item { key: 1, value: "home" }], Budget { max_nodes: 100, max_depth: 5 })
  while loader.next_batch(50) is some(batch) {
    for at, reply in fetch(batch) { loader.receive(batch[at], reply) }
  }

  Console.print(loader.tree().outline(node => node.value))
}
```
```text
home
  docs
    home again [cycle]
    drafts
  private [failed: permission denied]
```
demo/main.stet is a longer example, with pages and both limits.

## Running a load
Make a `Loader`, and take batches from it until there are none. Fetch each batch, give the loader a reply for each request, and then read the tree. The loader does no fetching of its own.

| Call | What it does |
|-|-|
| `Loader.new(roots, budget)` | Starts a load. The roots count toward `max_nodes`, and it fails with `TooManyRoots` if they don't fit. Their depth is 0, and `max_depth` and `expand_once` are optional. |
| `next_batch(max_size)` | Returns requests to fetch together, or none if there's nothing to ask just now. Each has a `parent` and a `cursor`, which is none for the first page. Several batches can be in flight. |
| `receive(request, reply)` | Takes `:page(children, next_cursor)` or `:failed(reason)`, even before it was asked for. A second reply to a request fails with `AlreadyAnswered`. |
| `owed()` | Returns the requests that were handed out and have no reply, as "If the batches end early" shows. |
| `is_done()` | Says whether the tree is final, for its limits. Requests that are still owed can then be dropped, though a raise may need them again. |
| `raise_limits(max_nodes, max_depth)` | Lets the load go on with higher limits, as "Showing more" says. It fails with `LimitLowered` if either is lower. |
| `tree()` | Returns the tree so far. |

Keep to these rules when you reply.
- **Answer every request.** If your query returns no rows for a parent, reply `:page([], none)`. A request is only handed out once, and the tree waits for it.
- **Answer under the very request that was handed out.** Don't rebuild it from the response. A reply under an empty cursor in place of none, or under "docs" for "Docs", is accepted as the reply to another request, and the real one is still owed.
- **End the pages with none or an empty cursor.** They mean the same, so the empty cursor is never asked for, and a reply for it is accepted and never used. Any other text, even a space, is a cursor.
- **If your source ends its pages by giving the same cursor back, pass none for that cursor.** Otherwise it looks like a loop, and the node shows `[repeated cursor]` and has gaps.
- **Retry before you report a failure,** since a failure is final. The pages before it stay in the tree.
- **Set `is_leaf` on an Item** if the source says that it has no children, and they won't be asked for.
- **A loop of pages is only seen when a cursor repeats,** and the page that repeats it is shown. The first page is asked for with no cursor, so a loop back to it shows its children twice, and they count against the budget.

## Reading the tree
A tree has `roots()`, `children(node)`, `parent(node)`, `home(node)`, `gaps()`, `depth_first()`, `outline(label)`, and `nodes`, which lists them level by level. A node has its `key`, `value`, `depth`, `status`, and `position` in `nodes`. Go by the status, and not by whether it has children.

| Status | Meaning |
|-|-|
| `:leaf` | The source says that it has no children. |
| `:complete` | All of its children are in the tree. |
| `:failed(reason)` | One of its pages failed to load. |
| `:cycle` | Its key is also an ancestor's. |
| `:shared` | With `expand_once`, its key has its home elsewhere. |
| `:depth_limit` | It's at `max_depth`, and may or may not have children. |
| `:node_limit` | The tree was full before its children were known to be complete. |
| `:repeated_cursor` | One of its pages led back to an earlier one. |
| `:loading` | The load isn't done yet. |

`status.is_unfinished()` is true for all but the first two. If several statuses fit a node, its `is_leaf` mark comes first, then a cycle, then shared, then the depth limit, and then the node limit.

A key can turn up at several *places* in the tree. By default it's shown in full at each, and each place counts toward `max_nodes`. With `expand_once`, only one place gets its children, and that's called its *home*, as "Expanding each key once" says.

### Gaps
A node that's complete may still have something missing further down. `tree.gaps()` says which nodes have such *gaps*, with `expand_once` on or off, during the load or after it. It goes over the whole tree, so call it once, and look up each node by `gaps[node.position]`.

A node has gaps if it is, or leads to, one that's loading, failed, at either limit, or stopped by a repeated cursor. A node leads to its children, a shared place to its home, and a cycle to the ancestor with its key, through any number of steps. A loop alone is no gap. An outline marks a shared place `[shared]` or `[shared, has gaps]`.

### Outlines
An outline has one line for each node. A run of line breaks inside a label or a failure's reason becomes one space, and those are CR, LF, a vertical tab, a form feed, U+0085, U+2028 and U+2029. Spaces, tabs and line breaks at the start of a label are left out. The nodes keep their own values and reasons. **Nothing else is escaped,** so a label such as "c [cycle]" can still look like a mark, and one that starts with a no-break space can look indented. If strangers choose the labels, go by the nodes.

### Keeping a node
You can keep a node while the load goes on, or across a raise. In a later tree of the same load, `children(node)`, `parent(node)` and `home(node)` answer for the node that's at its `position` now. The kept node's own `status` stays as it was, like the rest of its fields, so read the new one from `tree.nodes[node.position]`. Nodes from any other load aren't supported, and may give wrong answers or panic. So may a node that's newer than the tree you ask.

## If the batches end early
If `next_batch` returns none and `is_done()` is false, the load is waiting for a reply. Check `owed()`. A request that's there, and that you aren't still fetching, was dropped or was answered under a different key or cursor. Answer it, and go back to taking batches.

```stet
import scope/batchtree { Budget, Item, Loader, Request }

fn main() {
  var loader = Loader.new([Item { key: "Docs", value: 0 }], Budget { max_nodes: 100 })
  while loader.next_batch(50) is some(batch) {
    // This is the mistake: the reply goes under a respelled key.
    for request in batch {
      loader.receive(Request { parent: request.parent.lower_ascii() }, :page([], none))
    }
  }

  Console.print("done: {loader.is_done()}")
  for request in loader.owed() {
    Console.print("owed: {request.parent}")
    loader.receive(request, :page([], none))
  }

  Console.print("done: {loader.is_done()}")
}
```
```text
done: false
owed: Docs
done: true
```
Each owed request is listed once, exactly as it was handed out, in any order. You can ask at any time, even when the load is done, and asking changes nothing. The list includes the requests that you're still fetching, so if you fetch one of those again, its second reply fails with `AlreadyAnswered`.

## Showing more
To show more of a tree, raise the limits of the load that you have, and go back to taking batches. No page is fetched again.

```stet
import scope/batchtree { Budget, Item, Loader }

// Stands in for a source where 1 lists 10 and 11, and 10 lists 100 and 101.
fn children(key: Int) -> List<Item<Int, Int>> {
  if key is 1 | 10 { List.filled_by(2, i => Item { key: key * 10 + i, value: 0 }) } else { [] }
}

fn show(edit loader: Loader<Int, Int>) {
  while loader.next_batch(50) is some(batch) {
    // Answer the whole batch, even if the load is done partway through it.
    for request in batch { loader.receive(request, :page(children(request.parent), none)) }
  }

  Console.print(loader.tree().outline(node => "{node.key}"))
}

fn main() {
  var loader = Loader.new([Item { key: 1, value: 0 }], Budget { max_nodes: 4, max_depth: 5 })
  show(edit loader)
  loader.raise_limits(max_nodes: 100, max_depth: 5)
  show(edit loader)
}
```
```text
1
  10 [node limit]
    100 [node limit]
  11 [node limit]

1
  10
    100
    101
  11
```
- **Answer the requests that are still owed,** before the raise or after it. A raise hands out nothing again, and the tree may wait for them. If you dropped some when the load was done, get them back from `owed()`. Don't report them as failed to be rid of them, since a failure is still final.
- **Give both limits,** even to raise just one. A `max_depth` of none removes the depth limit, and it can't be put back. `expand_once` stays as it was.
- You can raise them at any time, and as often as you like. The same limits again change nothing. If either is lower, the call fails with `LimitLowered`, which has the load's limits, and nothing changes.
- The tree grows at once, as far as the replies so far allow, so a load that was done may not be any more. Every node keeps its key, value, parent and `position`. Only those at a limit change their status, and one that's still stopped names the limit that stops it now. Call `gaps()` again.
- **If you raise in a loop, double the limit each time.** Even steps are slow, as "Time and memory" says.

## Expanding each key once
In a graph of dependencies, showing every key in full under each parent soon fills any budget. Set `expand_once` in the Budget, and the tree takes one node for each root and link.

```stet
import scope/batchtree { Budget, Item, Loader, Reply }

fn packages(names: [Str]) -> List<Item<Text, Int>> {
  names.map(name => Item { key: name, value: 0 })
}

// Stands in for a registry.
fn dependencies(name: Str) -> Reply<Text, Int> {
  match name {
    "app" => :page(packages(["web", "db"]), none)
    "web" | "db" => :page(packages(["log", "tls"]), none)
    "tls" => :page(packages(["crypto"]), none)
    "crypto" => :failed("timeout")
    else => :page([], none)
  }
}

fn main() {
  var loader = Loader.new(packages(["app"]), Budget { max_nodes: 100, expand_once: true })
  while loader.next_batch(50) is some(batch) {
    for request in batch { loader.receive(request, dependencies(request.parent)) }
  }

  tree = loader.tree()
  gaps = tree.gaps()
  whole = tree.nodes.filter(node => not gaps[node.position] and tree.home(node) is none)
  Console.print(tree.outline(node => node.key))
  Console.print("fully known: {whole.map(node => node.key).join(", ")}")
}
```
```text
app
  web
    log
    tls
      crypto [failed: timeout]
  db
    log [shared]
    tls [shared, has gaps]

fully known: log
```
- A key's *home* is its first place that isn't a marked leaf, going level by level and left to right, roots included. Only the home gets children.
- Any other unmarked place of that key is a `:cycle` if an ancestor has its key, and otherwise `:shared`. That holds at the depth limit, in a full tree, and whatever becomes of the home. It keeps its own value, and takes one node of the budget.
- `tree.home(node)` goes straight from a shared place or a cycle to its home. For any other node, and without the option, it returns none.
- **A loop that runs between branches may show only as shared places.** If the root lists b and c, and each of those lists the other, no node is a `:cycle`. So a tree with no cycles doesn't show that the source has no loops.
- With both `expand_once` and a generous `max_depth`, a large load can be slow, as "The cost of a depth limit" says.

## What's proved, and what's only tested
These rules are proved for every source, every order of replies and any number of raises, with Int keys and values. Other types run the same code with no proof.
- The same roots, budget and replies give the same tree, whatever order the replies arrive in.
- The tree never exceeds its budget, and the budget goes to shallower nodes first.
- A node whose children failed to load is never shown as a leaf, unless you marked it as one. Once the load is done, every unfinished node's status says why it stopped.
- No request is handed out twice, and nothing is fetched for a cycle or past a repeated cursor.
- A load never stalls if you answer every request, and `owed()` lists exactly those that you haven't.
- Raising a limit never removes or moves a node.
- If a node has no gaps, nothing is missing below it, short of what's under the items that you marked as leaves.

The order of the requests in a batch, outlines, `depth_first()`, `is_unfinished()` and speed are only tested. It's also only tested that correct calls don't panic. "The proofs in detail" and "The tests in detail" have the exact statements and their limits.

## Time and memory
A million nodes take a few seconds at most, however deep or shared they are and whatever order the replies come in, and so does finding their gaps. But there are some costs to know about.

- **A loader keeps every reply until it's dropped.** A million nodes with Int keys and values took 480 to 670 MB.
- **Raising a limit in even steps takes time that grows with the square of the tree,** even if each step is a screenful. That's because a raise takes about as long as a new load would with every reply at hand. Reaching 100,000 nodes in steps of 50 took 16 s, against under 0.1 s at once. A program that raises in a loop should double the limit.
- **An outline grows with the square of the depth,** because of its indents. For a chain of 30,000 nodes it's 900 MB.
- **Empty pages take time, though they use none of the budget.** Without `expand_once` they're read again at each of their key's places, so 1,000 of them for a key with 100,000 places take about six seconds.

### The cost of a depth limit
With both `expand_once` and `max_depth`, keys are gone over again whenever a shorter way to them turns up. If you answer the newest request first, the long ways are found first, so **a generous limit costs the most, even if it cuts nothing.** Say that 250,000 keys each list four at random, which makes a tree of about a million nodes that's only 15 deep, and that you take every batch after each reply.

| `max_depth` | Answering first | Time |
|-|-|-|
| none | the newest request | about 1 s |
| 30 | the newest request | about 2 s |
| 100 | the newest request | about 8 s |
| 1,000 | the newest request | about 60 s |
| 1,000 | the oldest request | about 1 s |

To avoid the cost, do either of these:
- Leave `max_depth` out, if it's only a safety net. `max_nodes` already bounds the tree, and loops end by themselves.
- Answer the oldest requests first, from a queue and not a stack. Answering each batch in full before you take the next, as the examples do, is about as fast.

## Which requests are made
You don't need this section to run a load, but it says how many round trips to expect.

The tree grows level by level, but the requests don't wait for it. A place is *known* if it's a root, or is listed by the pages that have arrived for a known place, from the first page on with no gap. A marked leaf, a cycle and a place at `max_depth` list nothing and need nothing. A key counts once for each of its places.

- While there are fewer known places than `max_nodes`, the first missing page of every one is due, whether or not it's in the tree yet. So one slow or long folder doesn't hold up the others.
- After that, only nodes that are in the tree are asked about, and only if the replies so far leave room for their children.
- Requests for nodes that are in the tree come first, in the tree's order. The rest follow by depth, in any order within one.
- **Some requests may be wasted.** Asking early reserves nothing. If a slow, shallower reply then takes the room, the early reply goes unused.

With `expand_once`, a key's children count once among the known places, if any known, unmarked place of it is above `max_depth`. A late reply may give a key a shallower place, and so make it, or keys below it, due after all. A shared place holds no room for children. The tree's own requests still come first, and the rest come in any order.

## The proofs in detail
All of these hold with `expand_once` on or off, and after any number of raises. A load's budget is the one that it has now. A node is *marked* if its own Item has `is_leaf`, and a load has *room to spare* if it has fewer than `max_nodes` nodes.

### The tree
- Two loads with the same roots, budget and replies have the same tree, whatever order the replies came in and however they were batched, so what was asked for early makes no difference. If both are done, it doesn't matter that one had replies which the other didn't.
- `roots()` has your roots' keys and values, in order. `children(node)` has those that its key's pages list, in order. It may stop short, but it skips none. The tree has no other nodes, and `parent(node)` and `depth` agree with these links.
- No call removes or moves a node. A kept node gives the same `children`, `parent` and `home` as the one that's at its position now.
- The tree never has more than `max_nodes` nodes, or one deeper than `max_depth`.
- The last of the node budget goes from left to right. A node gets no children while one before it in `nodes` is `:loading` or `:node_limit`, and a full tree uses no more replies.
- Shallower nodes come first. No child is left out while a deeper node is in the tree, or once the load is done with room to spare. The only exceptions are under a node that's marked, a cycle, shared or at `max_depth`.
- With `expand_once`, only a key's home has children. `home(node)` gives that home for a shared place or a cycle, and nothing for any other node.
- `expand_once` loses no key or link, and adds none. Given the same roots, `max_depth` and answers, loads with it and without have the same keys and parent-to-child pairs of keys, once both are done with room to spare.

### The statuses
- A failure is never shown as a leaf, unless that very node is marked. A marked node is always `:leaf`. Any other is only `:leaf` or `:complete` if all of its key's pages have arrived and it has all of their children. It's `:leaf` if there were none.
- Any unmarked node is `:cycle` exactly when an ancestor has its key. Otherwise it's `:shared` exactly when `expand_once` is on and an earlier unmarked node has its key, and failing that `:depth_limit` exactly when it's at `max_depth`. None of these has children.
- A node is only `:failed(reason)` if its key's pages led to a failure with that reason, and only `:repeated_cursor` if two of them gave the same cursor. Both have all the children that came up to there.
- A node is only `:node_limit` if the tree filled up before it had used all of its pages in full. It may still turn out to have no children, or to have failed.
- `is_done()` is true exactly when no node is `:loading`.

### Raising the limits
- `raise_limits` fails exactly when a limit is lower than it was, or a depth limit is given to a load with none. Otherwise the load has the new limits, and the same roots, replies and `expand_once`. So its tree is what those replies would give with those limits from the start.
- Every node keeps its key, value, parent and position. It keeps its status too, unless it was loading or at a limit. That a loading node is still loading is only tested.
- A refused change, or the same limits again, leaves the load exactly as it was.

### The gaps
- If an unmarked node has no gaps, its key's last page has arrived, and every item in those pages has a place in the tree that has no gaps either. So nothing is missing all the way down, short of what's under marked leaves.
- With `expand_once`, a node has gaps exactly when it is or leads to one that's loading, failed, at a limit or stopped by a repeated cursor. Without it, the proof only shows that a cycle leads to some node that has its key and some children. That this is its ancestor is only tested.

### The requests
- No request is handed out twice, or after its reply has come, even across raises. A batch has from one to `max_size` requests.
- Each request is for the first missing page of a node that's `:loading`, or of a known place that isn't a marked leaf, a cycle or at `max_depth`. So nothing is fetched for those, or past a last page, a failure or a repeated cursor. Nothing is asked for while the load is done.
- Nothing is held back while there are fewer known places than `max_nodes`. Unless a batch is full or the load is done, the first missing page of every known place that needs one has been asked for.
- The empty cursor is never asked for. A page that gives it is kept as a last page, and all that's said here of pages goes by that.
- A load never stalls, as long as you answer every request, including those from before a raise. If you have, and `next_batch` returns none, it's done.
- `owed()` lists exactly the requests that were handed out and have no reply, once each. It's never empty when `next_batch` returns none and the load isn't done.
- `next_batch`, `receive` and `raise_limits` never loop forever.

### Where the proofs stop
- They're for Int keys with Int values. Only some cover Text values too, and the one about the order of the replies doesn't. Other types run the same code with no proof, and keys that are texts or pairs have only example tests.
- They're about calls that return. Indexes and sums that aren't proved safe are checked at run time, including those in `roots()`, `children(node)` and `gaps()`. That none of those checks panics, and that `gaps()` ends, is only tested.
- They're about a node's `status` and `gaps()`. That `is_unfinished()` and `outline(label)` report them correctly is only tested.
- They don't bound the number of requests. A source that sends empty pages with new cursors forever will keep you fetching, until you report a failure.

## The tests in detail
Thousands of random loads are compared with a plain model, with `expand_once` on and off. Their sources are tangled, meshed, wide, deep or have up to 14 pages for a key, with loops of cursors back to any page. Some loads start from cached replies, some leave their oldest requests waiting, and some have their limits raised at random times. Beyond what's proved, they check that:
- each batch has the tree's own requests first, and then the rest, which without `expand_once` are by depth
- once the known places would fill the budget, a batch is as full of the tree's own requests as it can be, and has no others
- an empty cursor and no cursor give the same requests
- no request is handed out once the replies so far show that there's no room for it
- `depth_first()` and `outline(label)` list every node, in order, and the outline marks just the unfinished ones
- `gaps()` agrees with a search from each node, during the load and after it

That an outline has one line for each node, at its own indent, is tested with random labels and reasons, and with each character up to U+3000.

Speed is only tested too: test/large.stet loads a million nodes in twelve shapes, each with and without a root that's answered last, test/shared.stet loads four more with `expand_once` in three orders of replies, and both find their gaps and time a raise. test/deep.stet times random sources that are tens of thousands of levels deep. The times for a depth limit were measured by hand. test/importer.sh runs each example above in a project of its own.
