# Notes

## Open questions
- **Does a key with two parents appear twice?** The spec only says that it's fetched once. It's shown in full in both places, and each place counts against the node budget.
- **Who gets the last of the node budget, among nodes of one depth?** They're taken from left to right, so earlier parents get all of their children before later ones get any.
- **What if the roots alone are over the node budget?** The load is refused, since a root that was left out would have no branch to say so.

## Rules that must always hold
1. The same replies give me the same tree, whatever order they arrive in.
2. A node whose children failed to load is never shown as a leaf, or as complete.
3. The tree never has more nodes, or goes deeper, than my budget allows.
4. No node is left out for lack of room while a deeper one is in the tree.
5. I'm never asked for the same page of the same key twice.
6. A loop in the source ends its branch, and never keeps me fetching.
7. Once I've answered all that I was asked, every unfinished branch says why it stopped.
8. An empty cursor and no cursor give me the same tree and the same requests.
9. While the budget has room for all that's known, I never wait on one branch to be asked about another.
10. What was asked for early never changes the tree.

## Other rules
- Each place's `is_leaf` mark is believed. A marked place is a leaf, even if its key's request fails at another.
- A known place counts toward the point where asking ahead stops, even if it's a marked leaf, a cycle or at the depth limit, since it would take room in the tree.
- A key that's only known ahead of the tree is asked about at the depth of its shallowest place.
- If several statuses fit a new node, `is_leaf` comes first, then a cycle, then the depth limit, and then the node limit.
- A full tree opens no more pages. So a node that it hadn't reached is `:node_limit`, even if a reply had said that it was empty or had failed.
- A child that one parent lists twice is shown twice, since the two may have different values.
- Which requests are made may depend on the order of the replies, though the tree doesn't.
- An outline has one line for each node, so line breaks inside a label or a failure's reason become a space. The node's own value and status keep them.
