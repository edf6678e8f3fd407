# Notes

## Open questions about the spec
- **Is a float an "ordered type"?** It's taken not to be, since a NaN has no place in an order and
  isn't equal to itself, so its paths would never meet. Every other type that has `<` can be a label.
- **Does "labels recur" cover `a > b > a`, or only `a > a`?** Both are offered, and the plain call
  covers both.
- **Who is "the builder" that decides on unfinished spans and traversal?** It's taken to be this
  package's author. README.md gives the decisions.

## Rules that must always hold
1. A node's total is its self weight plus its children's totals.
2. All the weight that I put in is in the tree, once, on the path that I gave.
3. Pruning, collapsing and inverting never change the grand total, and pruned weight goes to the
   surviving parent.
4. What a focus keeps and what it reports as left out add up to the whole tree.
5. Merging trees in any order gives the tree that all their paths would have built.
6. A comparison shows each path of either tree once, so its changes add up to the whole difference.
7. A mismatched or backdated event is refused, and changes nothing.
