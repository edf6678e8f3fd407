// The rules that are about several calls. This file is only here for its proofs, and has no
// `pub module` line, so the package's users can't import it.

import ./calltree {
  Builder, LabelTable, Order, Recorder, RowOrder, ScaleError, TooHeavy, Tree, Weight,
}

type Paths<L> = List<(List<L>, Weight)>

// A merge is again the tree of some paths, so this covers any number of trees in any grouping.
pub proof fn merging_joins_paths<L: Key + Ordered + Copy + Owned>(
  a: Tree<L>,
  b: Tree<L>,
  a_paths: Paths<L>,
  b_paths: Paths<L>,
) {
  require a.is_built_from(a_paths), b.is_built_from(b_paths)
  claim if a.merged(b) returns both { both.is_built_from(a_paths + b_paths) }
}

// The order in which the paths came makes no difference.
pub proof fn order_is_ignored<L: Key + Ordered + Copy + Owned>(
  a: Tree<L>,
  b: Tree<L>,
  a_paths: Paths<L>,
  b_paths: Paths<L>,
) {
  require a.is_built_from(a_paths), b.is_built_from(b_paths), is_permutation(a_paths, b_paths)
  claim a == b

  prove every path: List<L> { a.weight_of(path) == b.weight_of(path) }

  calltree.equal_by_paths(a, b)
}

// Deal some paths out into parts in any way, and merge the parts' trees. That gives the tree of all
// the paths, whether it's done two at a time or through a Builder.
pub fn merge_parts<L: Key + Ordered + Copy + Owned>(all: Paths<L>, parts: [Paths<L>]) -> Bool
    fails TooHeavy {
  proved require is_permutation(parts.flat_map(part => part), all)
  claim if succeeds { result } else { all.sum(pair => pair.1) > Int.max_value() }

  var merged = Tree<L>.of_paths([]), builder = Builder<L>.new()
  for at, paths in parts {
    invariant merged.total() == parts[..at].flat_map(part => part).sum(pair => pair.1)
      and builder.total == merged.total()
    invariant merged.is_built_from(parts[..at].flat_map(part => part))
    invariant every path: List<L> {
      builder.has(path) == merged.has(path) and builder.weight_of(path) == merged.weight_of(path)
    }

    proof part_of_the_weight(parts, at)
    tree = Tree<L>.of_paths(paths)
    proof merging_joins_paths(merged, tree, parts[..at].flat_map(part => part), paths)
    merged = merged.merged(tree)
    builder.add_tree(tree)
  }

  (whole, gathered) = (Tree<L>.of_paths(all), builder.tree())
  proof order_is_ignored(merged, whole, parts.flat_map(part => part), all)
  proof calltree.equal_by_paths(merged, gathered)
  merged == whole and gathered == whole
}

proof fn part_of_the_weight<L: Key + Ordered + Copy + Owned>(parts: [Paths<L>], at: Int) {
  require 0 <= at < parts.size

  spec done = parts[..at].flat_map(part => part)
  claim done.sum(pair => pair.1) + parts[at].sum(pair => pair.1)
    <= parts.flat_map(part => part).sum(pair => pair.1)
}

// A row's total is the weight that a focus on its label keeps, and a label with no row has none.
pub fn total_is_what_focus_keeps<L: Key + Ordered + Copy + Owned>(tree: Tree<L>, label: L) -> Bool {
  claim result

  (table, focus) = (tree.label_table(), tree.focused(label))
  proof calltree.total_of_focus(tree, label, focus.tree)
  (table.find(label)?.total() else 0) == focus.tree.total()
}

// In a tree's own table, it's only the grand total that has to fit.
pub fn scale_table_of<L: Key + Ordered + Copy + Owned>(
  tree: Tree<L>,
  numerator: Weight,
  denominator: Weight,
) fails ScaleError {
  claim fails == (denominator == 0 or tree.total() * numerator > Int.max_value() * denominator)

  _ = tree.label_table().scaled(numerator, denominator)
}

// Any values that a caller could pass.
pub data Inputs<L: Key + Ordered + Copy + Owned> {
  tree: Tree<L>,
  other: Tree<L>,
  table: LabelTable<L>,
  other_table: LabelTable<L>,
  builder: Builder<L>,
  recorder: Recorder<L>,
  paths: Paths<L>,
  picked: List<List<L>>,
  path: List<L>,
  label: L,
  number: Weight,
  denominator: Weight,
  time: Int,
  order: Order,
  row_order: RowOrder,
}

// Generic code is only proved for the types and closures that it's given. So these make every
// public call, with Int labels and with Text ones.
pub fn for_ints(inputs: Inputs<Int>) {
  call_everything(inputs)
  _ = total_is_what_focus_keeps(inputs.tree, inputs.label)
}

pub fn for_texts(inputs: Inputs<Text>) {
  call_everything(inputs)
  _ = total_is_what_focus_keeps(inputs.tree, inputs.label)
}

// Failures are caught, and edits are made to copies, so that no call narrows a later one's inputs.
fn call_everything<L: Key + Ordered + Copy + Owned>(inputs: Inputs<L>) {
  claim never panics

  Inputs { tree, other, builder, recorder, paths, picked, path, label, number, time, order, .. } =
    inputs
  _ = Tree<L>.of_paths(paths) catch _ {}
  _ = tree.merged(other) catch _ {}
  _ = merge_parts(paths, [paths]) catch _ {}

  _ = (tree.total(), tree.size(), tree.root(), tree.weighted_paths())
  if tree.find(path) is some(node) {
    _ = (node.label(), node.path(), node.self_weight(), node.total())
    _ = (node.parent(), node.children(), node.is_leaf())
  }

  tree.walk((_, _) => {}, order)
  _ = tree.compare(other).map(((_, change)) => (change.self_change(), change.total_change()))

  _ = (tree.pruned(number), tree.pruned_to_depth(number))
  _ = (tree.inverted(), tree.focused(label), tree.collapsed(), tree.collapsed_direct())
  _ = tree.scaled(number, inputs.denominator) catch _ {}

  // Any caller's test picks some set of paths, so this one stands for them all.
  _ = tree.pruned_where(node => picked.has(node.path()))

  table = tree.label_table()
  proof if table.find(label) is some(row) { calltree.row_shows_paths(tree, row) }
  scale_table_of(tree, number, inputs.denominator) catch _ {}

  // These are any tables, whether a tree made them or they've been scaled.
  _ = inputs.table.find(label)
  _ = inputs.table.compare(inputs.other_table)
    .map(((_, change)) => (change.self_change(), change.total_change()))
  _ = inputs.table.scaled(number, inputs.denominator) catch _ {}
  for row in inputs.table.rows(inputs.row_order) {
    _ = (row.label(), row.self_weight(), row.total(), row.callers(), row.callees())
  }

  var with_path = copy builder, with_tree = copy builder
  with_path.add(path, number) catch _ {}
  with_tree.add_tree(tree) catch _ {}
  _ = (Builder<L>.new(), builder.tree())

  var begun = copy recorder, ended = copy recorder
  begun.begin(label, time) catch _ {}
  ended.end(label, time) catch _ {}
  _ = (Recorder<L>.new(), recorder.total())
  _ = recorder.tree() catch _ {}
  _ = recorder.tree_at(time) catch _ {}
}
