// The proofs are for Int and Text labels. These tests spell the model's four labels in other types,
// in the same order, and expect every operation to give what it does for Ints.

import calltree { LabelTable, Order, RowOrder, Tree }
import ./support/inputs { Frame, Label, Sample, model_of, tree_of }
import ./support/readers { walked_nodes }
import ./support/tree_model { TreeNode }

test "other types of label give the same trees as Ints" (
  a: List<Sample>,
  b: List<Sample>,
  label: Label,
  min_total: u8,
) {
  expected = outcomes<Int>([0, 1, 2, 3], a, b, label, min_total)
  expect expected[0] == walked_nodes(tree_of(a), :by_label)

  expect outcomes<Text>(["", "\u{0}", "z", "é"], a, b, label, min_total) == expected
  expect outcomes<u64>([0, 1, 1 << 63, u64.max_value()], a, b, label, min_total) == expected
  expect outcomes<List<u8>>([[], [0], [0, 0], [255]], a, b, label, min_total) == expected
  places: List<(Text, Int)> = [("a", -1), ("a", 9), ("a", 10), ("b", -5)]
  expect outcomes(places, a, b, label, min_total) == expected
  frames = places.map(((file, line)) => Frame { file, line })
  expect outcomes(frames, a, b, label, min_total) == expected
}

// Returns the rows of each operation's result, with each label as its position in `names`.
fn outcomes<L: Key + Ordered + Copy + Owned>(
  names: [L],
  a: [Sample],
  b: [Sample],
  label: Label,
  min_total: u8,
) -> List<List<TreeNode>> {
  (tree, other) = (spelled(names, a), spelled(names, b))
  focus = tree.focused(names[label])
  trees = [
    tree,
    tree.merged(other),
    tree.pruned(min_total),
    tree.scaled(2, 7),
    tree.inverted(),
    tree.collapsed(),
    tree.collapsed_direct(),
    focus.tree,
    focus.left_out,
  ]

  changes = tree.compare(other).map(((path, change)) => TreeNode {
    path: positions(names, path),
    self_weight: change.self_change(),
    total: change.total_change(),
  })

  tables = [tree.label_table(), tree.label_table().scaled(2, 7)]
  trees.flat_map(made => Order.all.map(order => numbered_nodes(names, made, order)))
    + [changes]
    + tables.map(table => table_rows(names, table, other.label_table()))
}

// Flattens all that a table says into Rows. A caller's or a callee's has its share and its total.
fn table_rows<L: Key + Ordered + Copy + Owned>(
  names: [L],
  table: LabelTable<L>,
  other: LabelTable<L>,
) -> List<TreeNode> {
  var rows = List<TreeNode>()
  for row in RowOrder.all.flat_map(order => table.rows(order)) {
    rows.push(labeled_row(names, row.label(), row.self_weight(), row.total()))
    for caller in row.callers() {
      rows.push(labeled_row(names, caller.label, caller.share, caller.total))
    }

    for callee in row.callees() {
      rows.push(labeled_row(names, callee.label, callee.share, callee.total))
    }
  }

  for (label, change) in table.compare(other) {
    rows.push(labeled_row(names, label, change.self_change(), change.total_change()))
  }

  rows
}

fn labeled_row<L: Equal>(names: [L], label: read L?, self_weight: Int, total: Int) -> TreeNode {
  path = if label is some(name) {
    [names.find(name) else panic("the table made up a label")]
  } else {
    List<Int>()
  }

  TreeNode { path, self_weight, total }
}

fn spelled<L: Key + Ordered + Copy + Owned>(names: [L], samples: [Sample]) -> Tree<L> {
  Tree<L>.of_paths(model_of(samples).map(((path, weight)) => (path.map(at => names[at]), weight)))
}

fn numbered_nodes<L: Key + Ordered + Copy + Owned>(
  names: [L],
  tree: Tree<L>,
  order: Order,
) -> List<TreeNode> {
  var rows = List<TreeNode>()
  tree.walk(order: order, visit: (path, node) => {
    total = tree.find(path)?.total() else panic("a walked path wasn't found")
    rows.push(TreeNode { path: positions(names, path), self_weight: node.self_weight(), total })
  })

  rows
}

fn positions<L: Equal>(names: [L], path: [L]) -> List<Int> {
  path.map(label => names.find(label) else panic("the tree made up a label"))
}
