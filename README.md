# calltree

A Stet package that shows where time, money or any other quantity goes. It gathers weighted paths,
or timestamped begin and end events, into a tree with one node for each distinct path. A node's
*self weight* is that of exactly its path, and its *total* adds its children's totals.

Add it to a project with `stet add PATH/TO/calltree local/calltree`. For a longer example, run
`stet run demo/main.stet` in this folder.

```stet
import local/calltree { Recorder, Tree }

fn main() {
  // From weighted paths.
  spending = Tree<Text>.of_paths([(["rent"], 900), (["food", "bread"], 40), (["food", "salt"], 2)])
  spending.pruned(10).walk((path, node) => {
    Console.print("/{path.join("/")}: {node.total()}, self {node.self_weight()}")
  })

  // From events.
  var recorder = Recorder<Text>.new()
  recorder.begin("main", 0)
  recorder.begin("parse", 10)
  recorder.end("parse", 40)
  recorder.end("main", 50)
  focus = recorder.tree().focused("parse")
  Console.print("{focus.tree.total()} in parse, {focus.left_out.total()} elsewhere")
}
```
```text
/: 942, self 0
/food: 42, self 2
/food/bread: 40, self 40
/rent: 900, self 900
30 in parse, 20 elsewhere
```

A label is any ordered type that can be a key and owns its data, such as a Text, an integer, a tuple
or a record that `is Ordered`. That leaves out a Str, which is borrowed, and floats, since a NaN has
no place in an order. A `Weight` is an Int that isn't negative.
Passing a negative one panics, as does a negative depth, so check outside input with `Weight.of(n)`.
A call that would take the grand total past the largest Int fails, and changes nothing.

## Making a tree
| Call | What it does |
|-|-|
| `Tree.of_paths(pairs)` | Builds a tree from `(path, weight)` pairs. A path's outermost label comes first. |
| `Builder`: `add(path, weight)`, `add_tree(tree)`, `tree()` | Does the same a piece at a time, and merges many trees quickly. |
| `Recorder`: `begin(label, at)`, `end(label, at)` | Records nested spans. An event is refused if it's earlier than the latest one, or ends anything but the innermost open span. Time outside every span isn't counted. |
| `Recorder`: `tree()`, `tree_at(time)` | `tree` fails while a span is unfinished. `tree_at` counts unfinished spans up to a time, and leaves them open. For a trace that was cut off, use `tree_at(recorder.latest)`. |

A Recorder follows one stack of spans, so use one for each thread, and merge their trees.

## Reading a tree
Trees never change, and are `==` if they have the same paths and weights. Each has a root, with no
label, for the empty path.

| Call | What it does |
|-|-|
| `total()`, `size()` | Return the grand total, and the number of nodes with the root. |
| `root()`, `find(path)` | Return a `Node`, which has `label()`, `path()`, `self_weight()`, `total()`, `parent()`, `children()` and `is_leaf()`. |
| `walk(visit, order)` | Visits each node before its children, depth first. Siblings go `:by_label`, which is the default, or `:heaviest_first`. |
| `weighted_paths()` | Returns pairs that would rebuild the tree, as for saving it or drawing a flame graph. |
| `compare(after)`, `compare_each(after, visit)` | Give each path of either tree with its `Change`, which has `before`, `after`, `self_change()` and `total_change()`. `compare` can take gigabytes on a large or deep tree, so use `compare_each` there. See "Time and memory". |

## A table by label
`tree.label_table()` shows which labels cost most, what leads to them, and which have grown. It has
one row for each label in the tree, even one with no weight. A row's self weight is that of the
paths that end in its label. Its total is that of the paths that have the label, and each path
counts once, however often the label recurs.

**Make the table before you prune or collapse.** Pruning, and collapsing loops, can lower a label's
total. In a real trace, `collapsed()` took one function from 586 ms to 65 ms. The table already
allows for recursion.

```stet
import local/calltree { Tree }

fn main() {
  tree = Tree<Text>.of_paths([(["eval"], 5), (["eval", "apply", "eval", "alloc"], 10)])
  table = tree.label_table()
  for row in table.rows(:by_total) {
    Console.print("{row.label()}: {row.total()}, self {row.self_weight()}")
    for caller in row.callers() {
      Console.print("  from {caller.label else "the root"}: {caller.total}, share {caller.share}")
    }

    for callee in row.callees() {
      Console.print("  to {callee.label}: {callee.total}, share {callee.share}")
    }
  }

  later = Tree<Text>.of_paths([(["eval"], 5), (["eval", "alloc"], 12)])
  for (label, change) in table.compare(later.label_table()) {
    Console.print("{label} changed by {change.total_change()}")
  }
}
```
```text
eval: 15, self 5
  from the root: 15, share 15
  from apply: 10, share 0
  to alloc: 10, share 10
  to apply: 10, share 0
alloc: 10, self 10
  from eval: 10, share 10
apply: 10, self 0
  from eval: 10, share 10
  to eval: 10, share 10
alloc changed by 2
apply changed by -10
eval changed by 2
```

| Call | What it does |
|-|-|
| `LabelTable`: `rows(order)` | Lists the rows `:by_label`, which is the default, or largest first `:by_total` or `:by_self_weight`, with ties by label. |
| `find(label)` | Returns the label's row, or none if no path has it. |
| `root_self_weight` | Is the self weight of the root, which has no row. |
| `compare(after)` | Gives each label of either table with its `Change`, changed or not, in label order. A side is none if that table lacks the label. |
| `scaled(numerator, denominator)` | Returns the table for another run length or unit, as "Scaling a table" says below. |
| `LabelRow`: `label()`, `self_weight()`, `total()` | Return the row's label and weights. |
| `callers()`, `callees()` | List each label that comes straight before, or straight after, the row's on some path. They go by largest total, and ties put the root first and then go by label. |

A `Caller` or a `Callee` has three fields.
- `label` may be the row's own. A caller's is none for the root, which calls each top-level label.
- `total` is the weight of the paths on which that caller leads straight to that callee, each path
  once. It's the same from either end. Where a label recurs, one path can be in several of these.
- `share` splits the row's total with no overlap. Each path gives its self weight to the caller
  before the label's first occurrence, and to the callee after its last, if there is one. So a row's
  total is the sum of its callers' shares, and is also its self weight plus its callees' shares.

A table can outlive its tree, but rows, callers and callees borrow their table. Making a table and
reading all of it takes time and memory roughly in proportion to the number of nodes, whatever the
depth or the number of labels. A million nodes take about a second.

## Making one tree from another
| Call | What it does |
|-|-|
| `merged(other)` | Adds two trees, path by path. |
| `inverted()` | Reverses each path that has a self weight, so that below each label are those that lead to it. |
| `focused(label)` | Returns `tree`, which has each path with the label, from its first occurrence on, and `left_out`, which has the other paths. |
| `pruned(min_total)`, `pruned_to_depth(depth)`, `pruned_where(test)` | Remove nodes, and add their totals to the self weight of the surviving parent. |
| `collapsed()` | Cuts the loops out of each path, so the weight of `a b a c` goes to `a c`. The node `a b` stays too, even if it's left with no weight, to show that `a` led to `b`. Follow with `pruned(1)` to remove such nodes. |
| `collapsed_direct()` | Folds only a label that follows itself, so `a a b a` becomes `a b a`. |
| `scaled(numerator, denominator)` | Multiplies every weight by a fraction, and rounds it as "Scaling a tree" says below. For rows by label, scale the table instead. |

### Time and memory
Nothing recurses, so a path can be any length. A call's time depends on how many distinct labels
there are, as well as on the nodes. These are for trees of a million nodes, with text labels of 35
bytes. slow/timings.stet measures them on your own machine.

| Call | 2,000 distinct labels | A million distinct labels |
|-|-|-|
| Pruning, collapsing, focusing, inverting, or merging trees with the same paths | Under 0.5 s | 0.4 to 1.3 s |
| Merging trees with different paths, or `compare_each` on them | About 0.5 s | 1 to 3 s |

Three calls also take a step for each label of each path that they handle.
- `compare` copies every label of every path, so **use `compare_each` for large trees and for deep
  ones,** since it copies none. Two profiles of a million nodes each, from 40,000 stacks of 10 to 59
  frames with names of about 35 bytes, take about 4.3 GB with `compare` and 0.4 GB with
  `compare_each`. It's also quadratic in the depth, whatever the weights are, and one path of 20,000
  labels takes 1.6 GB.
- `inverted` and `weighted_paths` handle the paths that have a self weight, and `weighted_paths` the
  leaves too. That's quadratic if every level has one, even where the result is small, and inverting
  recursion that's 40,000 deep takes about 18 s.
  So collapse recursion first, or cut other deep paths with `pruned_to_depth`.

## Scaling a table
To compare runs of different lengths, or to get rows in another unit, **make the table and then
scale it.** `table.scaled(numerator, denominator)` returns an ordinary table, which you can read,
compare or scale again. It has the same rows, callers and callees, even those that are left with no
weight, in the usual orders by their new numbers. The numerator and the denominator are Weights of
any size. The result depends only on the table's labels and numbers and on the fraction's value, so
2/6 gives what 1/3 does.

```stet
import local/calltree { Tree }

fn main() {
  // The first run served 100 requests, and the second served 300.
  earlier = Tree<Text>.of_paths([(["main", "parse"], 200), (["main", "draw"], 500)])
  later = Tree<Text>.of_paths([(["main", "parse"], 600), (["main", "draw"], 1800)])
  for (label, change) in earlier.label_table().compare(later.label_table().scaled(100, 300)) {
    Console.print("{label} changed by {change.total_change()}")
  }
}
```
```text
draw changed by 100
main changed by 100
parse changed by 0
```

Each self weight, total and share is its exact value, rounded down or up. In these rules, "nearest"
takes a half up.
- The rows' self weights and the root's add up to the nearest grand total. Those with the largest
  fractional parts round up. A tie goes to the root, and then by label.
- A row's total is the nearest, unless that would leave its total less its self weight a whole unit
  or more from the exact difference. Then it rounds the other way.
- Its callers' shares add up to that total, and its callees' shares to what its self weight leaves.
  In each list, those with the largest fractional parts round up, with ties as for self weights.
- A caller's or a callee's total is the nearest, so it's still the same from either end.

**Other relations may be lost.** Equal numbers may end up one apart, a share may be one above its
call's total, and a row's total may be one above the grand total. A sum of your own, such as of one
label's shares in many rows, adds up their rounding too. Scaling again starts from the rounded
numbers, and scales those gaps with them, so go back to the original table where you can.

The call fails with a `ScaleError`. That's `:zero_denominator`, or else `:too_heavy` if the exact
scaled grand total is more than the largest Int. If an earlier scaling left a row's total above the
grand total, then that row's exact scaled total has to fit too. A million rows take about a second
at most.

## Scaling a tree
`tree.scaled(numerator, denominator)` takes the same kind of fraction, and returns a tree with the
same paths, and each self weight and total times the fraction. Use it to compare or show paths. A
node that's left with no weight stays.

Each number is rounded to the nearest whole one, with a half going up, **unless the totals then
wouldn't add up.** By 1/2, `a` 1 and `b` 1 can't both stay 1 under a grand total of 1. In such a
tree the grand total is still the nearest, and from the root down, each total is split among its
node's self weight and its children's totals. Those with the largest fractional parts round up, and
the rest round down. A tie goes to the self weight, and then by label, so here `a` gets 1 and `b`
gets 0.

No node's self weight or total is ever a whole unit from its exact value. But **don't make a table
from a scaled tree.** A row adds up many nodes, and their rounding with them, so it can be far out.
If 900 callers each give 1 to `a`, `b` and `c`, then by 1/3 the row for `a` gets 900 and the others
get 0. Scaling the table gives each of them 300.

The call fails with a `ScaleError`, which is `:zero_denominator`, or `:too_heavy` if the rounded
grand total would be more than the largest Int. A million nodes take well under a second, however
deep the tree is.

## What's proved
These hold for trees of any width, depth and weight, with Int or Text labels.
- **Totals.** A node's total is its self weight plus its children's totals, and the grand total is
  the sum of the self weights.
- **Building.** A tree has the root and each prefix of the paths that were added, and no other node.
  A node's self weight is the sum of the weights that were added on exactly its path. Adding or
  merging fails exactly when the grand total wouldn't fit in an Int, and then changes nothing.
- **Reading.** `find` finds exactly the paths that the tree has, with their self weights. A node's
  `path`, `label` and `parent` agree, and `children` lists all of its children, in the order of
  their labels. Two trees are `==` exactly when they have the same paths and self weights.
- **Merging.** A merge adds two trees path by path. So merging trees in any order or grouping, with
  `merged` or a Builder, gives a tree that's `==` to the one built from all their paths.
- **Pruning.** Exactly the nodes that are too light, too deep or picked are removed, with all that's
  below them, and never the root. Each survivor's self weight grows by the totals of the children
  that it lost.
- **Inverting, focusing and collapsing.** Each path is reversed, split off or collapsed as "Making
  one tree from another" says, and takes its self weight with it. The result has those paths and
  their prefixes, and no others. A collapse leaves each self weight with the label that had it,
  though a label's total can fall. After `collapsed()`, no path has a label twice, and after
  `collapsed_direct()`, no label follows itself.
- **No weight is lost.** Pruning, collapsing and inverting keep the grand total, and the totals of a
  focus's two trees add up to it.
- **Scaling a tree.** A scaled tree has exactly the paths of the original, and no node's self weight
  or total is a whole unit from its exact value. The grand total is the nearest whole number, and so
  is every other number if the totals then add up. Otherwise each total is split as "Scaling a tree"
  says. The result depends only on the tree and the fraction's value. The call fails exactly when
  the denominator is 0 or the rounded grand total wouldn't fit, and its error says which. The
  one-unit bound doesn't hold for the rows of a scaled tree's table.
- **Events.** An event is refused exactly when it's backdated, would overflow the total, or ends
  anything but the innermost open span. It then changes nothing, and its error is the first of those
  that applies. An accepted one opens or closes just its span, and adds the time since the latest
  event to the path of the spans that were open. `tree` and `tree_at` give just those paths and
  weights.
- **Walking.** A walk first lists the nodes. That list has each node once, depth first, with
  siblings in the order that was asked for. Handing them to your closure is only tested.
- **Comparing trees.** A comparison first lists the changes. That list has each path of either tree
  once, with its weights in each, and the changes in self weight add up to the difference between
  the grand totals. Putting them in order and handing them to you is only tested.
- **A tree's table.** `rows` lists each of the tree's labels once, in the order that was asked for,
  and `find` finds exactly those. A row's self weight is that of the paths that end in its label,
  and its total is that of the paths that have it, which is what a focus on it keeps. The rows' self
  weights and the root's add up to the grand total.
- **Callers and callees.** A row lists exactly its callers and its callees, each once, with the
  totals and shares and in the order that this page describes. Its total is the sum of its callers'
  shares, and is also its self weight plus its callees' shares.
- **Comparing tables.** A comparison lists each label of either table once, in order, with its
  weights in each. A side is none exactly when that table lacks the label.
- **Scaling a table.** A scaled table has exactly the original's rows, callers and callees, and none
  of their numbers is a whole unit from its exact value. Each is rounded as "Scaling a table" says.
  Its self weights add up to the nearest grand total, its shares add up to each row's total, and
  it's listed in the usual orders. The call fails exactly when the denominator is 0, or else when
  the exact scaled grand total or a row's exact scaled total wouldn't fit, and its error tells a
  zero denominator from the others. In a tree's own table, only the grand total has to fit.
- **No crashes.** No call panics, for any tree, table, builder, recorder, path or time, and any
  weight or depth that isn't negative. Making, reading and comparing tables can't fail either.
  **A program that imports the package can say `must only panic explicitly`, but not
  `must not panic`.** The stricter line covers imported code too, and refuses any `panic` or
  run-time check there that your own release can't rule out. The package has some, and your release
  doesn't use the package's proof that they never fire, so it says that the calls "may panic". The
  other line covers just your own code.

The claims are beside the code, and those about several calls are in proved.stet.

### Where the proofs stop
- Other types of label are only tested, with u64s, lists, tuples and records (tests/labels.tests).
  Two rules of scaling a tree are proved for Int labels alone: that every number is the nearest if
  the totals then add up, and that only the tree and the fraction's value matter.
- `pruned_where` is proved for a test that picks any set of paths. One that keeps state between its
  calls is only tested.
- They don't cover running out of memory, or a panic in your own closure. The sign of a weight or a
  depth is checked at run time.
- They assume that the standard library, including its sorting, does what it says.

## What's only tested
- That `walk`, `compare` and `compare_each` hand each entry of those lists to the caller, in order
  and with its path, and stop at a closure's first failure.
- `weighted_paths`, `size`, `total_change` and the errors' texts.
- That a pruning's survivors keep their totals, and that `pruned_where` only asks about the children
  of survivors.
- That a scaled table depends only on the original's labels and numbers and the fraction's value.
- That a collapse never shows one label leading straight to another unless it did.

The tests compare each operation with a plain list of paths (tests/model.tests), on small generated
trees and on wide, bushy, deep and heavy ones (tests/shapes.tests). test/exercise_large_trees.stet runs the
operations on trees a million nodes wide and deep, and checks their totals and their order.
test/make_large_tables.stet checks every number in the tables of three such trees, and times them.
test/scale_large_trees.stet does the same for scaling four trees, and test/scale_large_tables.stet for
scaling three tables of a million rows. No time or memory is proved.
test/installed.sh adds the package to another project, and runs a program there.
slow/released.sh, which is run by hand, releases one that says `must only panic explicitly`.
