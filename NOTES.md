# Notes

## Open questions
None.

## Rules that must always hold
1. The same replies give me the same tree, whatever order they arrive in.
2. A node whose children failed to load is never shown as a leaf, or as complete.
3. The tree never has more nodes, or goes deeper, than my budget allows.
4. No node is left out for lack of room while a deeper one is in the tree.
5. I'm never asked for the same page of the same key twice, even after I raise a limit.
6. A loop in the source ends its branch, and never keeps me fetching.
7. Once I've answered all that I was asked, every unfinished branch says why it stopped.
8. An empty cursor and no cursor give me the same tree and the same requests.
9. While the budget has room for all that's known, I never wait on one branch to be asked about another.
10. What was asked for early never changes the tree.
11. With `expand_once`, only a key's home has its children, whatever order the replies come in.
12. If a node has no gaps, every key that the replies put below it is in the tree, short of what's under marked leaves.
13. Given room for both, the tree has the same keys and parent-to-child pairs of keys with `expand_once` as without.
14. Raising a limit never removes or moves a node. Each keeps its key, value, parent and position.
15. A refused change of the limits leaves the load exactly as it was.
16. A node that I kept gives the same children, parent and home as the node now at its position.
17. The owed requests are exactly those that were handed out and have no reply.
18. An outline has one line for each node.

## Other rules
- The last of the node budget goes from left to right, so earlier parents get all of their children before later ones get any.
- Each place's `is_leaf` mark is believed. A marked place is a leaf, even if its key's request fails at another.
- A known place counts toward the point where asking ahead stops, even if it's a marked leaf, a cycle, shared or at the depth limit, since it would take room in the tree.
- Without `expand_once`, a key that's only known ahead of the tree is asked about at the depth of its shallowest place.
- If several statuses fit a new node, `is_leaf` comes first, then a cycle, then shared, then the depth limit, and then the node limit.
- A full tree opens no more pages. So a node that it hadn't reached is `:node_limit`, even if a reply had said that it was empty or had failed. That reply is used once a raise makes room.
- If a raise lifts the depth limit from a node in a tree that's still full, the node becomes `:node_limit`.
- A child that one parent lists twice is shown twice, since the two may have different values. With `expand_once`, the second is shared.
- A marked leaf is never a home or shared, and has no gaps, whatever happens to its key elsewhere.
- Which requests are made may depend on the order of the replies, though the tree doesn't.
- Line breaks at the end of a label or a failure's reason are left out of an outline.
- A label that's empty or all blanks still has its line, and any mark follows the indent after its usual space.
