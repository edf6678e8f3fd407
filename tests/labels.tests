// The proofs are for Int and Text labels. These tests spell the model's four labels in other types,
// in the same order, and expect every operation to give what it does for Ints.

import calltree { Change, LabelTable, Order, RowOrder, Tree }
import ./support/inputs { Frame, Label, Sample, model_of, tree_of }
import ./support/readers { read_row, walked_nodes }
import ./support/table_model { TableRow }
import ./support/tree_model { TreeNode }

test "other types of label give the same trees as Ints" (
  a: List<Sample>,
  b: List<Sample>,
  label: Label,
  min_total: u8,
) {
  expected = outcomes<Int>([0, 1, 2, 3], a, b, label, min_total)
  expect expected.walks[0] == walked_nodes(tree_of(a), :by_label)

  expect outcomes<Text>(["", "\u{0}", "z", "é"], a, b, label, min_total) == expected
  expect outcomes<u64>([0, 1, 1 << 63, u64.max_value()], a, b, label, min_total) == expected
  expect outcomes<List<u8>>([[], [0], [0, 0], [255]], a, b, label, min_total) == expected
  places: List<(Text, Int)> = [("a", -1), ("a", 9), ("a", 10), ("b", -5)]
  expect outcomes(places, a, b, label, min_total) == expected
  frames = places.map(((file, line)) => Frame { file, line })
  expect outcomes(frames, a, b, label, min_total) == expected
}

// The result of each operation, with each label as its position among the names.
data Outcomes {
  walks: List<List<TreeNode>>,
  changes: List<(List<Int>, Change)>,
  rows: List<List<TableRow>>,
  label_changes: List<List<(Int, Change)>>,
}

fn outcomes<L: Key + Ordered + Copy + Owned>(
  names: [L],
  a: [Sample],
  b: [Sample],
  label: Label,
  min_total: u8,
) -> Outcomes {
  (tree, other) = (spelled(names, a), spelled(names, b))
  focus = tree.focused(names[label])
  trees = [
    tree,
    tree.merged(other),
    tree.pruned(min_total),
    tree.scaled(2, 7),
    tree.inverted(),
    tree.collapsed(),
    tree.collapsed_direct(),
    focus.tree,
    focus.left_out,
  ]

  tables = [tree.label_table(), tree.label_table().scaled(2, 7)]
  Outcomes {
    walks: trees.flat_map(made => Order.all.map(order => numbered_nodes(names, made, order))),
    changes: tree.compare(other).map(((path, change)) => (positions(names, path), change)),
    rows: tables.flat_map(table => RowOrder.all.map(order => numbered_rows(names, table, order))),
    label_changes: tables.map(table => {
      table.compare(other.label_table()).map(((name, change)) => (position(names, name), change))
    }),
  }
}

fn spelled<L: Key + Ordered + Copy + Owned>(names: [L], samples: [Sample]) -> Tree<L> {
  Tree<L>.of_paths(model_of(samples).map(((path, weight)) => (path.map(at => names[at]), weight)))
}

fn numbered_nodes<L: Key + Ordered + Copy + Owned>(
  names: [L],
  tree: Tree<L>,
  order: Order,
) -> List<TreeNode> {
  var nodes = List<TreeNode>()
  tree.walk(order: order, visit: (path, node) => {
    total = tree.find(path)?.total() else panic("a walked path wasn't found")
    nodes.push(TreeNode { path: positions(names, path), self_weight: node.self_weight(), total })
  })

  nodes
}

fn numbered_rows<L: Key + Ordered + Copy + Owned>(
  names: [L],
  table: LabelTable<L>,
  order: RowOrder,
) -> List<TableRow> {
  table.rows(order).map(row => read_row(row, label => position(names, label)))
}

fn positions<L: Equal>(names: [L], path: [L]) -> List<Int> {
  path.map(label => position(names, label))
}

fn position<L: Equal>(names: [L], label: L) -> Int {
  names.find(label) else panic("the package made up a label")
}
