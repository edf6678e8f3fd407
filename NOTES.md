# Notes

## Open questions about the spec
- **Should scaling a table fail when only a row's total is too heavy?** The ticket lets it fail only
  for the denominator or the grand total, but its rounding can force a row's total above the grand
  total. By 1/10, the table of `a` 4, `a b` 3, `a b c` 3, `a b d` 3 and `a b e` 1 has a grand total
  of 1, and `a` has a total of 2. Scale that by the largest weight, and the grand total fits, but no
  weight is within a unit of `a`'s total. So the call also fails as too heavy if a row's exact
  scaled total is more than the largest weight. In a tree's own table, that adds no failure.

## Rules that must always hold
1. A node's total is its self weight plus its children's totals.
2. All the weight that I put in is in the tree, once, on the path that I gave.
3. Pruning, collapsing and inverting never change the grand total, and pruned weight goes to the
   surviving parent.
4. What a focus keeps and what it reports as left out add up to the whole tree.
5. Merging trees in any order gives the tree that all their paths would have built.
6. A comparison shows each path of either tree once, so its changes add up to the whole difference.
7. A mismatched or backdated event is refused, and changes nothing.
8. In a table by label, the rows' self weights and the root's add up to the grand total. In a tree's
   own table, a row's total is the weight that a focus on its label keeps.
9. In any table, scaled or not, a row's total is the sum of its callers' shares, and is also its
   self weight plus its callees' shares.
10. Making, reading and comparing tables never fails or crashes, on any tree.
11. A scaled tree has exactly the paths of the original, and a scaled table has exactly its rows,
    callers and callees.
12. No number in a scaled tree or a scaled table is a whole unit or more away from its exact value.
13. Scaling a tree never crashes, and fails only if the denominator is 0 or the scaled grand total
    wouldn't fit in a weight.
14. Scaling a table never crashes, and fails only if the denominator is 0 or the exact scaled grand
    total is more than the largest weight. The open question has the one exception.

## Other rules that a user would notice
- A path or a span with no weight still gets its nodes, and they count in `==` and in a comparison.
- Events may share a time, and times may be negative.
- An event with several faults is reported as backdated first, then as too heavy, and then as
  mismatched.
- Pruning keeps a node whose total equals the threshold. It never removes the root, which takes the
  weight of pruned top-level nodes.
- Inverting leaves out paths with no self weight, so a label that only leads to others isn't at the
  top level. The root's self weight stays on the root.
- A focus's `left_out` keeps the nodes that led to the label, even if they now have no weight.
- Siblings with equal totals are walked in the order of their labels.
- A comparison lists unchanged paths too, and tells a missing path from one that has no weight.

### The table by label
- Each label in the tree has one row, even with no weight, and looking up any other finds none. The
  root has no row, so the table gives its self weight separately.
- A path counts once in a row's total, and once in a caller's or a callee's, however often the label
  or the call recurs on it.
- A row lists each caller and callee once, even with no weight, and a label can be its own. The root
  calls each top-level label, and can't be mistaken for a label.
- A path's self weight is in the share of the caller before the label's first occurrence, and of the
  callee after its last, if there is one.
- Rows that tie go by label. Callers and callees go by largest total, then the root, then by label.
- Comparing tables lists each label of either once, changed or not, in label order, and tells a
  missing label from one that has no weight.
- Making a table and reading all of it takes time and memory roughly in proportion to the number of
  nodes, whatever the depth or the number of labels. A million nodes take a few seconds at most.

### Scaling a tree
- The grand total is always rounded to the nearest whole number, with a half going up. It's the
  rounded total that has to fit.
- Every other number is rounded that way too, if the tree then keeps rule 1.
- Otherwise, from the root down, a node's scaled total is split among its self weight and its
  children's totals. Those with the largest fractional parts round up, and the rest round down. In a
  tie the self weight rounds up first, and then the children in the order of their labels.
- The result depends only on the tree and the fraction's value.
- A million nodes take about a second at most, however deep the tree is.

### Scaling a tree or a table
- A denominator of 0 is reported whatever the weights and the numerator are.
- The numerator and the denominator are Weights, so a negative one is the caller's mistake, and
  panics as any negative weight does.

### Decisions that the owner has confirmed
- Floats and borrowed types aren't labels. A NaN has no place in an order and isn't equal to itself,
  and a tree keeps its labels, so it can't hold a Str. Any other type that has `<` and holds neither
  can be a label.
- Both collapses stay. `collapsed_direct()` covers `a a`, and `collapsed()` covers `a b a` too.
- A collapse keeps a loop's weightless nodes, so `a b a c` leaves `a b` beside `a c`. That shows
  that `a` led to `b`. A caller who doesn't want such nodes can follow with `pruned(1)`.
- A collapse needn't keep the totals of the labels inside a loop. The weight of `a b a c` goes to
  `a c`, since `a b c` would show `b` leading straight to `c`, which never happened.
- In a scaled tree, totals that add up outrank the nearest numbers, and are split as above.
- Inverting may be quadratic in the depth, even where its result is small.
- "The builder" in SPEC.md is this package's author. README.md says how unfinished spans appear and
  how trees are traversed.
