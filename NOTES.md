# Notes

## Rules that must always hold
1. A node's total is its self weight plus its children's totals.
2. All the weight that I put in is in the tree, once, on the path that I gave. Merging trees in any
   order gives the tree that all their paths would have built.
3. No weight is lost. Pruning, collapsing and inverting never change the grand total, and pruned
   weight goes to the surviving parent. What a focus keeps and what it reports as left out add up to
   the whole tree.
4. A comparison shows each path of either tree once, so its changes add up to the whole difference.
5. A mismatched or backdated event is refused, and changes nothing.
6. In any table, scaled or not, the rows' self weights and the root's add up to the grand total. A
   row's total is the sum of its callers' shares, and is also its self weight plus its callees'
   shares.
7. In a tree's own table, a row's total is the weight that a focus on its label keeps.
8. Making, reading and comparing tables never fails or crashes, on any tree.
9. Scaling keeps exactly a tree's paths, or a table's rows, callers and callees, and leaves no
   number a whole unit or more away from its exact value.
10. Scaling never crashes, and fails only if the denominator is 0 or the result is too heavy. A tree
    is too heavy if its rounded grand total wouldn't fit in a weight. A table is too heavy if its
    exact scaled grand total wouldn't fit, or if a row's exact scaled total wouldn't.

## Other rules that a user would notice
- A path or a span with no weight still gets its nodes, and they count in `==`. A comparison of
  trees lists them, as it does unchanged paths, and tells them from missing ones.
- Events may share a time, and times may be negative.
- In an inverted tree, the root keeps its self weight, and a label that only leads to others isn't
  at the top level.
- A focus's `left_out` keeps the nodes that led to the label, even if they now have no weight.
- Siblings with equal totals are walked in the order of their labels.
- A row lists a caller or a callee even if that call has no weight.
- Scaling reports a denominator of 0 whatever the weights and the numerator are.
- "The builder" in SPEC.md is this package's author, so it's README.md that says how unfinished
  spans appear and how trees are traversed.
