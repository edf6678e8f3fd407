// Joins the claims on making a table to those on reading it.

part of calltree

// In a tree's own table, a row shows the weights of its label's paths, and the calls on them.
pub proof fn row_shows_paths<L: Key + Ordered + Copy + Owned>(tree: Tree<L>, row: LabelRow<L>) {
  require row.table.is_table_of(tree)

  spec label = row.label()
  claim row.self_weight() == tree.weight_of_set(tree.paths_ending_in(label))
  claim row.total() == tree.weight_of_set(tree.paths_with(label))
  claim every caller: L? {
    (any entry in row.callers() { entry.label == caller })
      == tree.paths_with_call(caller, label).has(true)
  } by {
    calls_of_paths(tree, row.table.calls, caller, label)
  }

  claim every entry in row.callers() {
    entry.total == tree.weight_of_set(tree.paths_with_call(entry.label, label))
      and entry.share == tree.weight_of_set(tree.paths_entering(entry.label, label))
  }

  claim every callee: L {
    (any entry in row.callees() { entry.label == callee })
      == tree.paths_with_call(label, callee).has(true)
  } by {
    calls_of_paths(tree, row.table.calls, label, callee)
  }

  claim every entry in row.callees() {
    entry.total == tree.weight_of_set(tree.paths_with_call(label, entry.label))
      and entry.share == tree.weight_of_set(tree.paths_leaving(label, entry.label))
  }
}
