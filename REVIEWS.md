# Reviews

## 2027-01-07, at 3497411
**No bug found.** These were tried from another project, with the package added by `stet add`.
- 6,000 random trees with record labels, against a model written afresh from README.md and NOTES.md.
  They had many ties, recursion, hundreds of siblings, and weights and fractions up to the largest
  Int. Scaling, merging, focusing, pruning, inverting, both collapses, both walks, comparing and
  every number in the table agreed, and `weighted_paths` rebuilt each tree.
- Fourteen types of label, with extreme values and texts that differ only at the end. They included
  i128, Char, arrays, Duration, Box, Frozen and a record with private fields. All agreed with Ints.
- Eight trees of a million nodes, wide or deep, with aligned addresses, long cycles or 4 KB labels,
  and merging 500,000 small trees. Scaling took at most 130 ms. No other call took over 1.4 s,
  though with a million distinct Text or record labels, most take more than README.md's half second.
  `inverted` and `compare` weren't run at that size.
- Events at the lowest and highest times, a span that's too long, and a trace with a missing end.
- README.md's three examples print what it shows, the demo runs, and an importer's release passes.

### For the owner to decide
Both follow README.md and NOTES.md, so they aren't counted as bugs.
1. **Scaling can move weight from one row of a table to another, by how the labels are spelled.**
   Give each of 1,000 handlers the children `alloc`, `lock` and `write`, with equal weights. Each
   handler's tie goes to `alloc`, so the errors add up and don't cancel. The rows' totals are:

   | Each weight | Fraction | Exact, for each row | `alloc` | `lock` | `write` |
   |-|-|-|-|-|-|
   | 1 | 1/3 | 333.3 | 1000 | 0 | 0 |
   | 1 | 4/3 | 1333.3 | 2000 | 1000 | 1000 |
   | 400,000 | 1/1,000,000 | 400 | 1000 | 200 | 0 |

   The ticket's own use is to scale a run and compare its table, and a sampled profile has many such
   small nodes. The comparison would then blame `alloc` when nothing had changed. README.md says that
   a row "can be further out", and to scale the shorter run up, but the second line shows that this
   helps only if the factor is whole. Is that acceptable, or should a table be scaled as a table?
2. **Inverting deep recursion is still quadratic.** One label nested 10,000, 20,000 and 40,000 deep,
   with weight at each level, took 1, 4 and 15 s. NOTES.md has this as confirmed, so nothing is
   needed unless that has changed.

## 2027-01-07, at 103fb06
**No bug found.** This review looked where the one above didn't, again from other projects.
- 1,500 random streams of events against a fresh model, with backdated and mismatched events, a
  snapshot after each, a copied Recorder, and labels borrowed from the Recorder's own `open`.
- A real trace of 657,786 Python events. Each row's self weight and total, and each caller's total,
  was exactly cProfile's on the same clock, but for the root's call, which cProfile doesn't list.
- On 3,000 random trees: `walk` and `compare_each` with a closure that fails at each step, a walk
  inside a walk, `pruned_where` with a test that keeps state, and inverting or collapsing twice.
- Builds for JavaScript and Wasm. They gave the native answers on 1,000 random trees, with weights
  around 2^32 and 2^53 and text that UTF-16 orders differently, and on a million nodes deep or wide.
- Eleven more types of label, including `()`, an empty record, Decimal, Moment and nested lists.
  A label with its own `equals` doesn't compile. Trees made and shared on several cores agreed.
- `inverted` and `compare` on seven trees of a million nodes, with patterned weights, and ten sets
  of labels chosen to collide in a hash. The slowest call took 3.7 s, and was `compare`.
- Ten million rounds of accepted and refused events and paths. Memory stayed at 14 MB.
- `stet release` of the package, and `stet prove deps` in an importer. Both pass.

### For the owner to decide
Neither gives a wrong answer or breaks a documented rule, so they aren't counted as bugs.
1. **`compare` takes gigabytes on a large profile that isn't deep.** Two runs of 40,000 stacks, each
   10 to 59 frames with names of about 35 bytes, make two trees of a million nodes. `compare` took
   6.1 s and 4.3 GB, where `compare_each` took 1.5 s and 0.4 GB. README.md says that every path is
   copied, but only advises `compare_each` "for deep trees". Should it say so for large ones too?
2. **A program with `must not panic` can't be released with the package.** One that recorded a span,
   merged and scaled was refused at `begin`, `end`, `tree`, `merged` and `scaled`, which "may panic".
   Nothing panicked, but README.md's "No crashes" could lead a user to expect that to pass. With
   `must only panic explicitly`, it does. Does the stricter line need to pass too?
