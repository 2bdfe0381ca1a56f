# batchtree
Grows a tree from a remote source by telling its caller which children to fetch together, under depth and size budgets, with unfinished branches marked.
