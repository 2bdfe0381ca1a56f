# Reviews

## 2027-01-06, at 0ebaf04
**No bug found.**

### What I tried
All of it was through callers in projects of their own, which imported the package.
- 10,000 random loads with Text keys, against a new model of the rules in README.md and NOTES.md. They had `expand_once` on and off, cached, late and repeated replies, failures, marked leaves, loops of keys and of cursors, and limits that were raised, repeated or lowered at any time. The tree, homes and gaps matched after each of 363,572 calls. No request was repeated or held back, and no load stalled.
- Keys that are records, variants, tuples, lists, optionals, empty text and the extreme Ints. No roots, a budget of 0, limits of 2^56, and the largest batch size.
- A million nodes with Text keys and values, in nine shapes that include a million roots, a million pages, a chain, a grid and a random graph. Each was answered in three orders, with `expand_once` off, on, and on with a depth limit. Apart from item 1 below, a load took under 4 s, its gaps 0.2 s at most, and a raise under 3 s.

### For the owner to decide
None of these breaks a stated rule, but each could hurt a user.

1. **With `expand_once`, a depth limit that cuts nothing can turn a second into minutes.** The ticket allowed keys to be gone over again, and README.md says that they are, but neither gives the cost. An ordinary graph shows it: the keys are 0 to 249,999, and each lists four of them at random. The roots are an empty key and then 0. Take every batch after each reply, and always answer the newest request, as a caller with a stack does. Every load below ends with 980,010 nodes and no gaps, from 245,003 requests. The machine was busy, so the times are rough.

   | `max_depth` | none | 30 | 100 | 1,000 |
   |-|-|-|-|-|
   | Time | 1 s | 7 s | 24 s | 159 s |

   At 1,000, answering the oldest request first takes 1 s, and answering at random 3 s. A graph of a tenth the size takes 37 s with a `max_depth` of 100,000, and 0.2 s with none. Is that much still fine, when a generous limit is a natural safety net?

2. **A request that's dropped before a raise is never asked again.** This is the open question in NOTES.md. With the roots 1 and 2 and `max_nodes` at 3, the first batch asks for both. Answer 1 with one marked leaf, and the load is done. Drop the request for 2, and raise the limit to 10. Now `next_batch` returns none, `is_done()` is false, and 2 stays `:loading`. README.md warns of this, but no call lists the requests that are owed.

3. **A label can make an outline mislead.** The leaf roots `"a"`, `"  b"` and `"c [cycle]"` print as if b were under a, and c were a cycle. Only CR and LF count as line breaks, so U+2028, U+0085, a vertical tab and a form feed go through, and some viewers start a line at those. The nodes themselves are right. It matters if strangers choose the names.

4. **An outline grows with the square of the depth,** because of its indents. A chain of 30,000 nodes loads in 0.05 s, and its outline is 900 MB. At that rate a chain of a million, which loads in 3 s, would need a terabyte. README.md doesn't mention it.

I also tried the settled case of 1,000 empty pages for a key with 100,000 places. With Text keys it took 10 s, and a raise took 8 s more, which is in line with README.md.
