# Notes

## Open questions about the spec
- **Is a float an "ordered type"?** It's taken not to be, since a NaN has no place in an order and
  isn't equal to itself, so its paths would never meet. A type that borrows, such as a Str, can't be
  a label either, since a tree keeps its labels. Any other type that has `<` and holds neither can.
- **Does "labels recur" cover `a > b > a`, or only `a > a`?** Both are offered, and the plain call
  covers both.
- **Should `collapsed()` drop the weightless nodes of a loop that it cuts out?** It keeps them, as
  building keeps a path with no weight, so `a b a c` leaves `a b` beside `a c`. That shows that `a`
  led to `b`. A caller who doesn't want such nodes can follow with `pruned(1)`.
- **Should a label inside a loop keep its total?** It doesn't. Once `a b a c` is collapsed, its
  weight is on `a c`, so a focus on `b` no longer finds it. The alternative, `a b c`, would keep it
  under `b`, but would show `b` leading straight to `c`, which never happened.
- **Does inverting have to be fast on very deep recursion?** It's taken not to, and the time is
  quadratic in the depth if every level has weight. Where the labels differ, the result is that
  large too. But for `a a a …` it's small, and a table of the suffixes that are already reversed
  would make that case linear, at the cost of more time and memory for ordinary trees.
- **Who is "the builder" that decides on unfinished spans and traversal?** It's taken to be this
  package's author. README.md gives the decisions.

## Rules that must always hold
1. A node's total is its self weight plus its children's totals.
2. All the weight that I put in is in the tree, once, on the path that I gave.
3. Pruning, collapsing and inverting never change the grand total, and pruned weight goes to the
   surviving parent.
4. What a focus keeps and what it reports as left out add up to the whole tree.
5. Merging trees in any order gives the tree that all their paths would have built.
6. A comparison shows each path of either tree once, so its changes add up to the whole difference.
7. A mismatched or backdated event is refused, and changes nothing.

## Other rules that a user would notice
- A path or a span with no weight still gets its nodes, and they count in `==` and in a comparison.
- Events may share a time, and times may be negative.
- An event with several faults is reported as backdated first, then as too heavy, and then as
  mismatched.
- Pruning keeps a node whose total equals the threshold. It never removes the root, which takes the
  weight of pruned top-level nodes.
- Inverting leaves out paths with no self weight, so a label that only leads to others isn't at the
  top level. The root's self weight stays on the root.
- A focus's `left_out` keeps the nodes that led to the label, even if they now have no weight.
- Siblings with equal totals are walked in the order of their labels.
- A comparison lists unchanged paths too, and tells a missing path from one that has no weight.
