# batchtree
Loads a tree from a remote source, such as folders, comments or dependencies, in few round trips. You give it the roots and a budget, and it hands back batches of keys whose children it needs. You fetch them however you like, and feed in the replies, which may be paged, failed or out of order. It fetches a repeated key once, stops at loops, and marks every unfinished branch with why it stopped.

Add it with `stet add DIR scope/batchtree`, where DIR is this folder.

```stet
import scope/batchtree { Budget, Item, Loader, Reply, Request }

// Stands in for one call to your API or database, with one reply for each request.
fn fetch(batch: [Request<Int>]) -> List<Reply<Int, Text>> {
  batch.map(request => match request.parent {
    1 => :page([Item { key: 2, value: "docs" }, Item { key: 3, value: "private" }], none)
    2 => :page([Item { key: 1, value: "home again" }, Item { key: 4, value: "drafts" }], none)
    3 => :failed("permission denied")
    else => :page([], none)
  })
}

fn main() {
  var loader = Loader.new([Item { key: 1, value: "home" }], Budget { max_nodes: 100, max_depth: 5 })
  while loader.next_batch(50) is some(batch) {
    for at, reply in fetch(batch) { loader.receive(batch[at], reply) }
  }

  Console.print(loader.tree().outline(node => node.value))
}
```
```text
home
  docs
    home again [cycle]
    drafts
  private [failed: permission denied]
```
demo/main.stet is a longer example, with pages and both limits.

## Loading
| Call | What it does |
|-|-|
| `Loader.new(roots, budget)` | Starts a load. The roots count toward `max_nodes`, and it fails with `TooManyRoots` if they don't fit. Their depth is 0, and `max_depth` is optional. |
| `next_batch(max_size)` | Returns requests, shallowest first, or none if there's nothing to ask just now. Each has a `parent` and a `cursor`, which is none for the first page. Several batches can be in flight. |
| `receive(request, reply)` | Takes `:page(children, next_cursor)` or `:failed(reason)`, even before it was asked for. A second reply to a request fails with `AlreadyAnswered`. |
| `is_done()` | Says whether the tree is final. Requests that are still in flight can then be dropped. |
| `tree()` | Returns the tree so far. |

- **Answer every request.** If your query returns no rows for a parent, reply `:page([], none)`. A request is only handed out once, and the tree waits for it.
- **Retry before you report a failure,** since a failure is final. The pages before it stay in the tree.
- **Set `is_leaf` on an Item** if the source says that it has no children, and they won't be asked for.

## Reading the tree
A tree has `roots()`, `children(node)`, `parent(node)`, `depth_first()`, `outline(label)`, and `nodes`, which lists them level by level. A node has its `key`, `value`, `depth` and `status`. Go by the status, and not by whether it has children.

| Status | Meaning |
|-|-|
| `:leaf` | The source says that it has no children. |
| `:complete` | All of its children are in the tree. |
| `:failed(reason)` | One of its pages failed to load. |
| `:cycle` | Its key is also an ancestor's. |
| `:depth_limit` | It's at `max_depth`, and may or may not have children. |
| `:node_limit` | The tree was full before its children were known to be complete. |
| `:repeated_cursor` | One of its pages led back to an earlier one. |
| `:loading` | The load isn't done yet. |

`status.is_unfinished()` is true for all but the first two. A key with several parents is shown in full under each, and each place counts toward `max_nodes`.

A million nodes take under a second in most shapes, and the loader keeps every reply until it's dropped. Checking a repeated key for a cycle takes time in proportion to its depth, so a million links to the root, spread over 1,000 levels, take about five seconds.

## What's proved
- Two loads with the same roots, budget and replies have the same tree, whatever order the replies came in and however they were batched. If both are done, it doesn't matter that one had replies which the other didn't.
- A node is only a leaf or complete if its key's last page has arrived, no page before that failed, and it has as many children as those pages gave. The one exception is a key that the source itself marked `is_leaf`.
- The tree never has more than `max_nodes` nodes, or one deeper than `max_depth`.
- A node is only marked `:node_limit` if the tree is full and has nothing deeper than that node's children would be.
- `is_done()` is true exactly when no node is `:loading`.

The proofs are checked for Int keys, and are about calls that return.

## What's only tested
Thousands of random loads are compared with a plain model, which checks that:
- each node has the right children, in the right order, and the right reason for stopping, including cycles
- no request is handed out twice, or once the replies so far show that there's no room for it
- the load is done once every request has been answered

The ways of reading a tree have example tests, and test/large.stet loads a million nodes in seven shapes.
