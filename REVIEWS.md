# Reviews

## 2027-01-07, at 3497411
**No bug found.** These were tried from another project, with the package added by `stet add`.
- 6,000 random trees with record labels, against a model written afresh from README.md and NOTES.md.
  They had many ties, recursion, hundreds of siblings, and weights and fractions up to the largest
  Int. Scaling, merging, focusing, pruning, inverting, both collapses, both walks, comparing and
  every number in the table agreed, and `weighted_paths` rebuilt each tree.
- Fourteen types of label, with extreme values and texts that differ only at the end. They included
  i128, Char, arrays, Duration, Box, Frozen and a record with private fields. All agreed with Ints.
- Eight trees of a million nodes, wide or deep, with aligned addresses, long cycles or 4 KB labels,
  and merging 500,000 small trees. Scaling took at most 130 ms. No other call took over 1.4 s,
  though with a million distinct Text or record labels, most take more than README.md's half second.
  `inverted` and `compare` weren't run at that size.
- Events at the lowest and highest times, a span that's too long, and a trace with a missing end.
- README.md's three examples print what it shows, the demo runs, and an importer's release passes.

### For the owner to decide
Both follow README.md and NOTES.md, so they aren't counted as bugs.
1. **Scaling can move weight from one row of a table to another, by how the labels are spelled.**
   Give each of 1,000 handlers the children `alloc`, `lock` and `write`, with equal weights. Each
   handler's tie goes to `alloc`, so the errors add up and don't cancel. The rows' totals are:

   | Each weight | Fraction | Exact, for each row | `alloc` | `lock` | `write` |
   |-|-|-|-|-|-|
   | 1 | 1/3 | 333.3 | 1000 | 0 | 0 |
   | 1 | 4/3 | 1333.3 | 2000 | 1000 | 1000 |
   | 400,000 | 1/1,000,000 | 400 | 1000 | 200 | 0 |

   The ticket's own use is to scale a run and compare its table, and a sampled profile has many such
   small nodes. The comparison would then blame `alloc` when nothing had changed. README.md says that
   a row "can be further out", and to scale the shorter run up, but the second line shows that this
   helps only if the factor is whole. Is that acceptable, or should a table be scaled as a table?
2. **Inverting deep recursion is still quadratic.** One label nested 10,000, 20,000 and 40,000 deep,
   with weight at each level, took 1, 4 and 15 s. NOTES.md has this as confirmed, so nothing is
   needed unless that has changed.
