# Reviews

## 2027-01-06, at 0ebaf04
**No bug found.**

### What I tried
All of it was through callers in projects of their own, which imported the package.
- 10,000 random loads with Text keys, against a new model of the rules in README.md and NOTES.md. They had `expand_once` on and off, cached, late and repeated replies, failures, marked leaves, loops of keys and of cursors, and limits that were raised, repeated or lowered at any time. The tree, homes and gaps matched after each of 363,572 calls. No request was repeated or held back, and no load stalled.
- Keys that are records, variants, tuples, lists, optionals, empty text and the extreme Ints. No roots, a budget of 0, limits of 2^56, and the largest batch size.
- A million nodes with Text keys and values, in nine shapes that include a million roots, a million pages, a chain, a grid and a random graph. Each was answered in three orders, with `expand_once` off, on, and on with a depth limit. Apart from item 1 below, a load took under 4 s, its gaps 0.2 s at most, and a raise under 3 s.

### For the owner to decide
None of these breaks a stated rule, but each could hurt a user.

1. **With `expand_once`, a depth limit that cuts nothing can turn a second into minutes.** The ticket allowed keys to be gone over again, and README.md says that they are, but neither gives the cost. An ordinary graph shows it: the keys are 0 to 249,999, and each lists four of them at random. The roots are an empty key and then 0. Take every batch after each reply, and always answer the newest request, as a caller with a stack does. Every load below ends with 980,010 nodes and no gaps, from 245,003 requests. The machine was busy, so the times are rough.

   | `max_depth` | none | 30 | 100 | 1,000 |
   |-|-|-|-|-|
   | Time | 1 s | 7 s | 24 s | 159 s |

   At 1,000, answering the oldest request first takes 1 s, and answering at random 3 s. A graph of a tenth the size takes 37 s with a `max_depth` of 100,000, and 0.2 s with none. Is that much still fine, when a generous limit is a natural safety net?

2. **A request that's dropped before a raise is never asked again.** This is the open question in NOTES.md. With the roots 1 and 2 and `max_nodes` at 3, the first batch asks for both. Answer 1 with one marked leaf, and the load is done. Drop the request for 2, and raise the limit to 10. Now `next_batch` returns none, `is_done()` is false, and 2 stays `:loading`. README.md warns of this, but no call lists the requests that are owed.

3. **A label can make an outline mislead.** The leaf roots `"a"`, `"  b"` and `"c [cycle]"` print as if b were under a, and c were a cycle. Only CR and LF count as line breaks, so U+2028, U+0085, a vertical tab and a form feed go through, and some viewers start a line at those. The nodes themselves are right. It matters if strangers choose the names.

4. **An outline grows with the square of the depth,** because of its indents. A chain of 30,000 nodes loads in 0.05 s, and its outline is 900 MB. At that rate a chain of a million, which loads in 3 s, would need a terabyte. README.md doesn't mention it.

I also tried the settled case of 1,000 empty pages for a key with 100,000 places. With Text keys it took 10 s, and a raise took 8 s more, which is in line with README.md.

## 2027-01-07, at b5dcc2d
**No bug found.** This looked where the review above didn't, and its four cases still stand, as no code has changed.

### What I tried
Again, all of it was through callers in projects of their own.
- 1,000 random loads with record keys and values, each shared by six tasks with uneven delays, while a seventh raised the limits three times. Over 50 of them were more than 64 levels deep, with loops. Each ended with the tree and gaps of a plain load, and asked for no page twice. Its cycles and gaps also matched a slow search.
- Copying a loader, and raising the copy's limits. The copy went on to the right tree, and the original didn't change.
- An importer's `stet release`, which passes. Its development, release and JavaScript builds gave the same checksum for 200 raised loads.
- A million nodes with ten kinds of keys, most of them chosen to hash badly, such as multiples of 2^43, equal pairs and long texts that differ only in the middle. They took 1.5 to 6.5 s, with `expand_once` on or off.
- Reading the tree, repeating the limits, lowering them and repeating the reply after every reply of a million-node load, which took 0.7 s in all. Values of 1 KB that hold a NaN and a Map. A page of five million children for a budget of 100.
- A cache of 250,000 replies, fed in shuffled and backward with `expand_once` and four depth limits. Each took under 1 s, so that alone doesn't cause item 1 above.
- The gaps that the owner has settled: endless empty pages, a page that repeats its cursor, a leaf mark on a key that fails elsewhere, loops between branches, and wasted early requests. Each does as README.md says.

### For the owner to decide
None of these breaks a stated rule.

1. **A node that's kept from before a raise gives its old children, even from the new tree.** This is the one most likely to hurt, since a "show more" screen would keep the node that was clicked. Take the ticket's case 1: r lists a, b and c, a lists x, and `max_nodes` is 3. Keep the nodes r and a, raise the limit to 10, finish the load, and call `tree()` again. Now `tree.children(r)` is a and b with no c, and `tree.children(a)` is empty, while the new `gaps()` says that a has no gaps. Only the kept node's own status, still `:node_limit`, hints at it. `tree.nodes[r.position]` gives the right node. README.md says that every node keeps its position and to call `gaps()` again, but not to look the node up again. Should `children` go by the position, or should README.md warn?

2. **A reply under a slightly different request is accepted, and the load never ends.** The root r is asked for with no cursor. A caller whose wire format turns that into an empty text rebuilds the request from the response, and answers `Request { parent: "r", cursor: "" }`. `receive` succeeds, `next_batch` returns none, and README.md's loop ends with `r [loading]`. Answering "Docs" as "docs" does the same. A ticket asked for the first, and replies from a cache need the second, but nothing tells the caller which request is still owed. A call that lists those would help here, and with item 2 above.

3. **A source that ends its pages by giving the same cursor back never looks finished.** Some log APIs do that. r's first page lists the marked leaf x with the cursor "end", and that page is empty, with the cursor "end". All of r's children are in the tree, but r is `[repeated cursor]` and has gaps. The caller can turn that cursor into none, but README.md doesn't say to.

4. **Raising by a screenful, as README.md advises, still takes time that grows with the square of the tree.** With ten children for each key, going up to 22,200 nodes in steps of 50 takes 0.8 s, and to 100,000 takes 16 s, where one load takes 0.08 s. The requests are the same. Each raise is within what the ticket allows, so this only hurts a program that raises in a loop. Doubling the limit would be safer advice.

5. **README.md gives no figure for memory.** A million nodes with Int keys and values, ten to a parent, peak at about 670 MB. That matters to a server that keeps a loader for each user so that it can show more.
