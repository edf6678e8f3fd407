# calltree

A Stet package that shows where time, money or any other quantity goes. It gathers weighted paths,
or timestamped begin and end events, into a tree with one node for each distinct path. A node's
*self weight* is that of exactly its path, and its *total* adds its children's totals.

Add it to a project with `stet add PATH/TO/calltree local/calltree`. For a longer example, run
`stet run demo/main.stet` in this folder.

```stet
import local/calltree { Recorder, Tree }

fn main() {
  // From weighted paths.
  spending = Tree<Text>.of_paths([(["rent"], 900), (["food", "bread"], 40), (["food", "salt"], 2)])
  spending.pruned(10).walk((path, node) => {
    Console.print("/{path.join("/")}: {node.total()}, self {node.self_weight()}")
  })

  // From events.
  var recorder = Recorder<Text>.new()
  recorder.begin("main", 0)
  recorder.begin("parse", 10)
  recorder.end("parse", 40)
  recorder.end("main", 50)
  focus = recorder.tree().focused("parse")
  Console.print("{focus.tree.total()} in parse, {focus.left_out.total()} elsewhere")
}
```
```text
/: 942, self 0
/food: 42, self 2
/food/bread: 40, self 40
/rent: 900, self 900
30 in parse, 20 elsewhere
```

A label is any ordered type that can be a key and owns its data, such as a Text, an integer, a tuple
or a record that `is Ordered`. That leaves out floats. A `Weight` is an Int that isn't negative.
Passing a negative one panics, so check outside input with `Weight.of(n)`. A call that would take
the grand total past the largest Int fails, and changes nothing.

## Making a tree
| Call | What it does |
|-|-|
| `Tree.of_paths(pairs)` | Builds a tree from `(path, weight)` pairs. A path's outermost label comes first. |
| `Builder`: `add(path, weight)`, `add_tree(tree)`, `tree()` | Does the same a piece at a time, and merges many trees quickly. |
| `Recorder`: `begin(label, at)`, `end(label, at)` | Records nested spans. An event is refused if it's earlier than the latest one, or ends anything but the innermost open span. Time outside every span isn't counted. |
| `Recorder`: `tree()`, `tree_at(time)` | `tree` fails while a span is unfinished. `tree_at` counts unfinished spans up to a time, and leaves them open. For a trace that was cut off, use `tree_at(recorder.latest)`. |

A Recorder follows one stack of spans, so use one for each thread, and merge their trees.

## Reading a tree
Trees never change, and are `==` if they have the same paths and weights. Each has a root, with no
label, for the empty path.

| Call | What it does |
|-|-|
| `total()`, `size()` | Return the grand total, and the number of nodes with the root. |
| `root()`, `find(path)` | Return a `Node`, which has `label()`, `path()`, `self_weight()`, `total()`, `parent()`, `children()` and `is_leaf()`. |
| `walk(visit, order)` | Visits each node before its children, depth first. Siblings go `:by_label`, which is the default, or `:heaviest_first`. |
| `weighted_paths()` | Returns pairs that would rebuild the tree, as for saving it or drawing a flame graph. |
| `compare(after)`, `compare_each(after, visit)` | Give each path of either tree with its `Change`, which has `before`, `after`, `self_change()` and `total_change()`. |

## Making one tree from another
| Call | What it does |
|-|-|
| `merged(other)` | Adds two trees, path by path. |
| `inverted()` | Reverses each path that has a self weight, so that below each label are those that lead to it. |
| `focused(label)` | Returns `tree`, which has each path with the label, from its first occurrence on, and `left_out`, which has the other paths. |
| `pruned(min_total)`, `pruned_to_depth(depth)`, `pruned_where(test)` | Remove nodes, and add their totals to the self weight of the surviving parent. |
| `collapsed()` | Cuts the loops out of each path, so the weight of `a b a c` goes to `a c`. The node `a b` stays too, even if it's left with no weight. |
| `collapsed_direct()` | Folds only a label that follows itself, so `a a b a` becomes `a b a`. |

Nothing recurses, so a path can be any length. On a million nodes, most of these calls take under
half a second. But `inverted`, `weighted_paths` and `compare` take a step for each label of each path
that they handle, which is quadratic in the depth if every level has weight. So collapse or prune
recursion that's tens of thousands deep before you call them.

## What's proved
- In every tree, a node's total is its self weight plus its children's totals, and the grand total
  is the sum of the self weights.
- A tree's grand total is the sum of the weights that were added, or of the trees that were merged.
  Adding or merging fails exactly when that wouldn't fit in an Int, and then changes nothing.
- Pruning, collapsing and inverting keep the grand total. The totals of a focus's two trees add up
  to it.
- An event is refused exactly when it's backdated, is mismatched or would overflow the total, and
  then it changes nothing. An accepted one opens or closes just its span, and adds the time since
  the latest event to the grand total if a span was open.

The proofs are checked for Int labels, and most for Text too. They cover calls that return: internal
indexes and sums are checked at run time.

## What's only tested
Which path a weight lands on is only tested, for every operation. That includes that pruned weight
goes to the surviving parent, and that merging in any order equals building from all the paths. So
are traversal and comparison. The tests compare each with a plain list of paths (tests/model.tests)
on generated input, and test/large.stet runs the operations on trees a million nodes wide and deep.
