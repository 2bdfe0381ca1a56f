# Notes

## Open questions
- **Does a key with two parents appear twice?** The spec only says that it's fetched once. It's shown in full in both places, and each place counts against the node budget.
- **Who gets the last of the node budget, among nodes of one depth?** They're taken from left to right, so earlier parents get all of their children before later ones get any.
- **What if the roots alone are over the node budget?** The load is refused, since a root that was left out would have no branch to say so.

## Rules that must always hold
1. The same replies give me the same tree, whatever order they arrive in.
2. A node whose children failed to load is never shown as a leaf, or as complete.
3. The tree never has more nodes, or goes deeper, than my budget allows.
4. No node is left out for lack of room while a deeper one is in the tree.
5. I'm never asked for the same page of the same key twice.
6. A loop in the source ends its branch, and never keeps me fetching.
7. Once I've answered all that I was asked, every unfinished branch says why it stopped.
