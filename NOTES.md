# Notes

## Open questions
None.

## Rules that must always hold
1. The same replies give me the same tree, whatever order they arrive in and whatever was asked for early.
2. Once I've answered all that I was asked, every unfinished branch says why it stopped. At no time is a node whose children failed to load shown as a leaf, or as complete.
3. The tree never has more nodes, or goes deeper, than my budget allows.
4. No node is left out for lack of room while a deeper one is in the tree.
5. I'm never asked for the same page of the same key twice, even after I raise a limit.
6. A loop in the source ends its branch, and never keeps me fetching.
7. An empty cursor and no cursor give me the same tree and the same requests.
8. While the budget has room for all that's known, I never wait on one branch to be asked about another.
9. With `expand_once`, only a key's home has its children. Given room for both, the tree has the same keys and parent-to-child pairs of keys as it does without the option.
10. If a node has no gaps, every key that the replies put below it is in the tree, short of what's under marked leaves.
11. No node is removed or moved, even when I raise a limit. Each keeps its key, value, parent and position, and one that I kept gives the same children, parent and home as the node now at its position.
12. A refused change of the limits leaves the load exactly as it was.
13. The owed requests are exactly those that were handed out and have no reply.
14. An outline has one line for each node.

## Other rules
- A known place counts toward the point where asking ahead stops, even if it's a marked leaf, a cycle, shared or at the depth limit, since it would take room in the tree.
- Without `expand_once`, a key that's only known ahead of the tree is asked about at the depth of its shallowest place.
- Which requests are made may depend on the order of the replies.
- A child that one parent lists twice is shown twice, since the two may have different values. With `expand_once`, the second is shared.
- Line breaks at the end of a label or a failure's reason are left out of an outline.
- If a label is empty or all blanks, any mark comes one space after the indent.
