# calltree

This Stet package shows where time, money or any other quantity goes. A profiler can sum up call
stacks with it, and a budgeting tool can break down spending.

You give it timestamped begin and end events, or paths of labels that each have a weight. It gathers
them into a tree, with one node for each distinct path. A node's *self weight* is that of exactly
its path, and its *total* also counts all that's below it. You can then rank the labels by cost, see
what leads to each, and compare one run with another.

## See which labels cost most
Add the package to your project with `stet add PATH/TO/calltree local/calltree`. This program makes
one tree from events and another from paths, merges them, and lists the labels by their totals.

```stet
import local/calltree { Recorder, Tree }

fn main() {
  // Each event has a label and a time.
  var recorder = Recorder<Text>.new()
  recorder.begin("main", 0)
  recorder.begin("parse", 10)
  recorder.end("parse", 40)
  recorder.end("main", 50)

  // Each path starts with its outermost label, and is followed by its weight.
  sampled = Tree<Text>.of_paths([(["main", "draw"], 25), (["main", "draw", "parse"], 15)])

  tree = recorder.tree().merged(sampled)
  for row in tree.label_table().rows(:by_total) {
    Console.print("{row.label()}: {row.total()}, self {row.self_weight()}")
  }
}
```
```text
main: 90, self 20
parse: 45, self 45
draw: 40, self 25
```

The row for `parse` adds up both places where it occurs. For a longer example, run
`stet run demo/main.stet` in this folder.

## What's proved
These hold for trees of any width, depth and weight, with Int or Text labels.
- **The totals add up.** A node's total is its self weight plus its children's totals, and the grand
  total is the sum of the self weights.
- **A tree holds just what you put in.** Paths, trees and events are added or refused as "Making a
  tree" says. Merging trees in any order or grouping gives the tree of all their paths.
- **No weight is lost.** Pruning, collapsing and inverting keep the grand total, and the totals of a
  focus's two trees add up to it. Each of them gives just the paths and self weights that "Making
  one tree from another" describes.
- **You read what the tree holds.** `find`, `==` and a node's path, label, parent and children are
  as "Reading a tree" says. A walk first lists each node once, in the right order. A comparison
  first lists each path once with its weights, and its changes in self weight add up to the
  difference between the grand totals.
- **A table is exact.** Its rows, its callers and callees, and a comparison of two tables have the
  labels, numbers and order that "A table by label" gives.
- **Scaling stays close.** It keeps exactly a tree's paths, or a table's rows, callers and callees,
  and leaves none of their numbers a whole unit from its exact value. It rounds, and fails, exactly
  as "Scaling" says.
- **No call panics,** for any tree, table, builder, recorder, path or time, and any weight or depth
  that isn't negative. Making, reading and comparing tables can't fail either.

## What's only tested
- Labels of other types are tested with u64s, lists, tuples and records.
- `walk`, `compare` and `compare_each` hand you each entry of the list that they made, in order and
  with its path, and stop at your closure's first failure.
- A pruning's survivors keep their totals. `pruned_where` only asks about the children of survivors,
  and obeys a test that keeps state between its calls.
- A collapse never shows one label leading straight to another unless it did.
- A scaled table depends only on the original's labels and numbers and on the fraction's value.
- `weighted_paths`, `size`, `total_change` and the errors' texts have tests and no proofs.

The rest of this page is the detail, and ends with where the proofs stop.

## Labels and weights
A label is any ordered type that can be a key and owns its data, such as a Text, an integer, a tuple
or a record that `is Ordered`. That leaves out a Str, which is borrowed, and floats, since a NaN has
no place in an order.

A `Weight` is an Int that isn't negative. Passing a negative one panics, as does a negative depth,
so check outside input with `Weight.of(n)`.

## Making a tree
A tree has a root, with no label, for the empty path. It has a node for each prefix of the paths
that were added, and no other. A node's self weight is the sum of the weights given to its path.

| Call | What it does |
|-|-|
| `Tree.of_paths(pairs)` | Builds a tree from `(path, weight)` pairs. |
| `Builder`: `add(path, weight)`, `add_tree(tree)`, `tree()` | Does the same a piece at a time, and merges many trees quickly. |
| `tree.merged(other)` | Adds two trees, path by path. |
| `Recorder`: `begin(label, at)`, `end(label, at)` | Opens or closes one span, and adds the time since the latest event to the path of the spans that were open. Time outside every span isn't counted. |
| `Recorder`: `tree()`, `tree_at(time)` | Return what's been recorded. `tree` fails while a span is unfinished. `tree_at` counts unfinished spans up to a time, and leaves them open. For a trace that was cut off, use `tree_at(recorder.latest)`. |

Adding or merging fails exactly when the grand total would be more than the largest Int. An event is
refused exactly when it's earlier than the latest one, would overflow that total, or ends anything
but the innermost open span, and its error is the first of those that applies. A call that fails
changes nothing.

A Recorder follows one stack of spans, so use one for each thread, and merge their trees.

## Reading a tree
Trees never change, and are `==` exactly when they have the same paths and self weights.

| Call | What it does |
|-|-|
| `total()`, `size()` | Return the grand total, and the number of nodes with the root. |
| `root()`, `find(path)` | Return a `Node`, or none if the tree lacks the path. A node has `label()`, `path()`, `self_weight()`, `total()`, `parent()`, `is_leaf()` and `children()`, which go by label. |
| `walk(visit, order)` | Visits each node before its children, depth first. Siblings go `:by_label`, which is the default, or `:heaviest_first`. |
| `weighted_paths()` | Returns pairs that would rebuild the tree, as for saving it or drawing a flame graph. |
| `compare(after)`, `compare_each(after, visit)` | Give each path of either tree with its `Change`, which has `before`, `after`, `self_change()` and `total_change()`. For a large or deep tree, read "Time and memory" first. |

## A table by label
`tree.label_table()` has one row for each label in the tree, even one with no weight. A row's self
weight is that of the paths that end in its label. Its total is that of the paths that have the
label, which is what a focus on it keeps. Each path counts once, however often the label recurs. The
rows' self weights and the root's add up to the grand total.

**Make the table before you prune or collapse.** Pruning, and collapsing loops, can lower a label's
total. In a real trace, `collapsed()` took one function from 586 ms to 65 ms.

| Call | What it does |
|-|-|
| `LabelTable`: `rows(order)` | Lists the rows `:by_label`, which is the default, or largest first `:by_total` or `:by_self_weight`, with ties by label. |
| `find(label)` | Returns the label's row, or none if no path has it. |
| `root_self_weight` | Is the self weight of the root, which has no row. |
| `compare(after)` | Gives each label of either table once with its `Change`, changed or not, in label order. A side is none if that table lacks the label. |
| `LabelRow`: `label()`, `self_weight()`, `total()` | Return the row's label and weights. |
| `callers()`, `callees()` | List, once each, the labels that come straight before, or straight after, the row's on some path. They go by largest total, and ties put the root first and then go by label. |

A table can outlive its tree, but rows, callers and callees borrow their table. A `Caller` or a
`Callee` has three fields.
- `label` may be the row's own. A caller's is none for the root, which calls each top-level label.
- `total` is the weight of the paths on which that caller leads straight to that callee, each path
  once. It's the same from either end. Where a label recurs, one path can be in several of these.
- `share` splits the row's total with no overlap. Each path gives its self weight to the caller
  before the label's first occurrence, and to the callee after its last, if there is one. So a row's
  total is the sum of its callers' shares, and is also its self weight plus its callees' shares.

```stet
import local/calltree { Tree }

fn main() {
  tree = Tree<Text>.of_paths([(["eval"], 5), (["eval", "apply", "eval", "alloc"], 10)])
  table = tree.label_table()
  row = table.find("eval") else return
  for caller in row.callers() {
    Console.print("from {caller.label else "the root"}: {caller.total}, share {caller.share}")
  }

  for callee in row.callees() {
    Console.print("to {callee.label}: {callee.total}, share {callee.share}")
  }
}
```
```text
from the root: 15, share 15
from apply: 10, share 0
to alloc: 10, share 10
to apply: 10, share 0
```

## Making one tree from another
| Call | What it does |
|-|-|
| `pruned(min_total)`, `pruned_to_depth(depth)`, `pruned_where(test)` | Remove the nodes whose total is less than `min_total`, that are too deep, or that the test picks, with all that's below them. Their totals go to the self weight of the surviving parent. The root always survives. |
| `inverted()` | Reverses each path that has a self weight, so that below each label are those that lead to it. |
| `focused(label)` | Returns `tree`, which has each path with the label, from its first occurrence on, and `left_out`, which has the other paths. |
| `collapsed()` | Cuts the loops out of each path, so that none has a label twice, and the weight of `a b a c` goes to `a c`. The node `a b` stays too, even with no weight, to show that `a` led to `b`. Follow with `pruned(1)` to remove such nodes. |
| `collapsed_direct()` | Folds only a label that follows itself, so that none does, and `a a b a` becomes `a b a`. |

A path that's reversed, split off or collapsed takes its self weight with it, and the result has
only those paths and their prefixes. A collapse leaves each self weight with the label that had it.

## Scaling
To compare runs of different lengths, or to change the unit, call `scaled(numerator, denominator)`
on a table or a tree. It multiplies every self weight, total and share by the fraction, and rounds
each down or up. The two terms are Weights of any size, and only the fraction's value matters, so
2/6 gives what 1/3 does. A node, row, caller or callee that's left with no weight stays.

**To get scaled rows, make the table and then scale it.** A row of a scaled tree's table adds up
many nodes, and their rounding with them, so it can be far out. If 900 callers each give 1 to `a`,
`b` and `c`, then by 1/3 the row for `a` gets 900 and the others get 0. Scaling the table gives each
of them 300. Scale a tree only to compare or show its paths.

```stet
import local/calltree { Tree }

fn main() {
  // The first run served 100 requests, and the second served 300.
  earlier = Tree<Text>.of_paths([(["main", "parse"], 200), (["main", "draw"], 500)])
  later = Tree<Text>.of_paths([(["main", "parse"], 600), (["main", "draw"], 1800)])
  for (label, change) in earlier.label_table().compare(later.label_table().scaled(100, 300)) {
    Console.print("{label} changed by {change.total_change()}")
  }
}
```
```text
draw changed by 100
main changed by 100
parse changed by 0
```

The call fails with a `ScaleError`, which is `:zero_denominator`, or else `:too_heavy`. A tree is
too heavy if its rounded grand total would be more than the largest Int. A table is too heavy if its
exact scaled grand total would be, or a row's exact scaled total would. Only in a table that's been
scaled before can a row be too heavy while the grand total fits.

In the rules below, "nearest" takes a half up. Where a sum is *split* among its parts, those with
the largest fractional parts round up, and the rest round down.

### How a table is rounded
A scaled table is an ordinary one, which you can read, compare or scale again. It's listed in the
usual orders, by its new numbers.
- The grand total is the nearest, and is split among the root's self weight and the rows'. A tie
  goes to the root, and then by label.
- A row's total is the nearest, unless that would leave its total less its self weight a whole unit
  or more from the exact difference. Then it rounds the other way.
- That total is split among its callers' shares, and what its self weight leaves of it among its
  callees' shares, with ties as for self weights.
- A caller's or a callee's total is the nearest, so it's still the same from either end.

**Other relations may be lost.** Equal numbers may end up one apart, a share may be one above its
call's total, and a row's total may be one above the grand total. A sum of your own, such as of one
label's shares in many rows, adds up their rounding too. Scaling again starts from the rounded
numbers, and scales those gaps with them, so go back to the original table where you can.

### How a tree is rounded
Each number is the nearest, **unless the totals then wouldn't add up.** By 1/2, `a` 1 and `b` 1
can't both stay 1 under a grand total of 1. In such a tree the grand total is still the nearest, and
from the root down, each total is split among its node's self weight and its children's totals. A
tie goes to the self weight, and then by label, so here `a` gets 1 and `b` gets 0. Equal trees
always give equal results.

## Time and memory
Nothing recurses, so a path can be any length. A call's time depends on how many distinct labels
there are, as well as on the nodes. These are for trees of a million nodes, with text labels of 35
bytes. slow/timings.stet measures them on your own machine.

| Call | 2,000 distinct labels | A million distinct labels |
|-|-|-|
| Pruning, collapsing, focusing, inverting, or merging trees with the same paths | Under 0.5 s | 0.4 to 1.3 s |
| Merging trees with different paths, or `compare_each` on them | About 0.5 s | 1 to 3 s |

Making a table and reading all of it takes time and memory roughly in proportion to the number of
nodes, whatever the depth or the number of labels. A million nodes take about a second. Scaling a
table of a million rows takes about a second at most, and scaling a tree of a million nodes takes
well under a second, however deep it is.

Three calls also take a step for each label of each path that they handle.
- A tree's `compare` copies every label of every path, so **use `compare_each` for large trees and
  for deep ones,** since it copies none. Two profiles of a million nodes each, from 40,000 stacks of
  10 to 59 frames with names of about 35 bytes, take about 4.3 GB with `compare` and 0.4 GB with
  `compare_each`. It's also quadratic in the depth, whatever the weights are, and one path of 20,000
  labels takes 1.6 GB.
- `inverted` and `weighted_paths` handle the paths that have a self weight, and `weighted_paths` the
  leaves too. That's quadratic if every level has one, even where the result is small, and inverting
  recursion that's 40,000 deep takes about 18 s. So collapse recursion first, or cut other deep
  paths with `pruned_to_depth`.

## Where the proofs stop
- Two rules of scaling a tree are proved for Int labels alone: that every number is the nearest if
  the totals then add up, and that only the tree and the fraction's value matter.
- `pruned_where` is proved for a test that picks any set of paths, and keeps no state.
- The proofs don't cover time, memory or running out of it, or a panic in your own closure. The sign
  of a weight or a depth is checked at run time.
- They assume that the standard library, including its sorting, does what it says.
- **A program that imports the package can say `must only panic explicitly`, but not
  `must not panic`.** The stricter line covers imported code too, and refuses any `panic` or
  run-time check there that your own release can't rule out. The package has some, and your release
  doesn't use the package's proof that they never fire, so it says that the calls "may panic". The
  other line covers just your own code.

## Working on the package
The claims are beside the code. Those about several calls are in proved.stet and proofs/rows.stet,
and the rest of proofs/ has their lemmas.

| Where | What it checks |
|-|-|
| tests/ | Each operation, against the slow models in tests/support/. The trees are small generated ones, and in shapes.tests wide, bushy, deep and heavy ones. labels.tests tries other types of label. |
| test/exercise_large_trees.stet | The operations' totals and order, on trees a million nodes wide and deep. |
| test/make_large_tables.stet | Every number in the tables of three such trees, and how long they take. |
| test/scale_large_trees.stet, test/scale_large_tables.stet | The same for scaling four such trees, and three tables of a million rows. |
| test/installed.sh | That another project can add the package and run a program. |
| slow/readme.sh, run by hand | That this page's examples print what it shows. |
| slow/released.sh, run by hand | That a program with `must only panic explicitly` can be released. |
