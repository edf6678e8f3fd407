// Reads trees and tables through the package's public calls, into values that a test can compare.

import calltree { LabelRow, LabelTable, Node, Order, RowOrder, Tree }
import ./table_model { Link, Table, TableRow }
import ./tree_model { TreeNode }

// Returns what a walk visits.
pub fn walked_nodes(tree: Tree<Int>, order: Order) -> List<TreeNode> {
  var visited = List<TreeNode>()
  tree.walk(order: order, visit: (path, node) => {
    visited.push(TreeNode { path: copy path, self_weight: node.self_weight(), total: node.total() })
  })

  visited
}

// Returns what a caller finds by following `children` from the root.
pub fn read_nodes(tree: Tree<Int>) -> List<TreeNode> { nodes_below(tree.root(), []) }

fn nodes_below(node: Node<Int>, path: List<Int>) -> List<TreeNode> {
  own = TreeNode { path, self_weight: node.self_weight(), total: node.total() }
  [own] + node.children().flat_map(child => {
    nodes_below(child, path + [child.label() else panic("only the root has no label")])
  })
}

// Returns each node's path, self weight and total.
pub fn shown_nodes(tree: Tree<Text>, order: Order = :by_label) -> List<(Text, Int, Int)> {
  var found = List<(Text, Int, Int)>()
  tree.walk(order: order, visit: (path, node) => {
    found.push((path.join(" "), node.self_weight(), node.total()))
  })

  found
}

// Returns what a caller finds by reading every row, in the order of their labels.
pub fn read_table(table: LabelTable<Int>) -> Table {
  Table {
    root_self_weight: table.root_self_weight,
    rows: table.rows().map(row => read_row(row, label => label)),
  }
}

// `number_of` returns the Int that stands for a label.
pub fn read_row<L: Key + Ordered + Copy + Owned>(
  row: LabelRow<L>,
  number_of: fn(L) -> Int,
) -> TableRow {
  TableRow {
    label: number_of(row.label()),
    self_weight: row.self_weight(),
    total: row.total(),
    callers: row.callers().map(caller => Link {
      label: caller.label.map(label => number_of(label)),
      total: caller.total,
      share: caller.share,
    }),
    callees: row.callees().map(callee => Link {
      label: number_of(callee.label),
      total: callee.total,
      share: callee.share,
    }),
  }
}

// Shows each row as "label (self weight, total)".
pub fn shown_rows(table: LabelTable<Text>) -> List<Text> {
  table.rows().map(row => "{row.label()} ({row.self_weight()}, {row.total()})")
}

// Shows a row as "callers > callees", with each as "label total/share".
pub fn shown_calls(table: LabelTable<Text>, label: Text) -> Text {
  row = table.find(label) else return "no row"
  callers =
    row.callers().map(caller => "{caller.label else "(root)"} {caller.total}/{caller.share}")
  callees = row.callees().map(callee => " {callee.label} {callee.total}/{callee.share}")
  "{callers.join(", ")} >{callees.join(",")}"
}

// Shows the rows' labels in an order, with spaces between them.
pub fn ranking(table: LabelTable<Text>, order: RowOrder) -> Text {
  table.rows(order).map(row => copy row.label()).join(" ")
}
