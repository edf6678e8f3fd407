// Sums a tree up by label, wherever each label occurs.

part of calltree

// One row for each of a tree's labels. It never changes, and doesn't borrow the tree.
pub type LabelTable<L: Key + Ordered + Copy + Owned> {
  labels: List<L>,  // These are distinct and sorted, and a row's number is its position here.
  self_weights: List<Weight>,
  totals: List<Weight>,
  pub readonly root_self_weight: Weight,  // The root has no row.
}

// Pruning, and collapsing loops, can lower a label's total, so make the table before either.
pub fn Tree.label_table(self) -> LabelTable<L> {
  labels = @shape.all_labels()
  rows = @row_numbers()
  LabelTable {
    labels,
    self_weights: @self_weights_by(rows, labels.size),
    totals: @totals_by(rows, labels.size),
    root_self_weight: @self_weights[root],
  }
}

// Returns the row of each node's label, or none for the root.
fn Tree.row_numbers(self) -> List<Size?> {
  List<Size?>.filled_by(@size(), at => if at == root { none } else { @shape.label_number(at) })
}

// The order of a table's rows. The last two put the largest first, and ties go by label.
pub type RowOrder = by_label | by_total | by_self_weight

pub fn LabelTable.rows(self, order: RowOrder = :by_label) -> List<LabelRow<L>> {
  var rows = List.filled_by(@labels.size, at => LabelRow { table: self, at })
  match order {
    :by_label => {}
    :by_total => rows.sort_by_int(row => -row.total())
    :by_self_weight => rows.sort_by_int(row => -row.self_weight())
  }

  rows
}

// Returns none if no path has the label. One that only has no weight still has a row.
pub fn LabelTable.find(self, label: L) -> LabelRow<L>? {
  from self

  at = @labels.partition_point(other => other < label)
  if at < @labels.size and @labels[at] == label { LabelRow { table: self, at } } else { none }
}

// One label of a table. It borrows the table, and is cheap to copy.
pub type LabelRow<L: Key + Ordered + Copy + Owned> { table: read LabelTable<L>, at: Size }

pub fn LabelRow.label(self) -> read L { @table.labels[@at] }

// Returns the weight of the paths that end in the label.
pub fn LabelRow.self_weight(self) -> Weight { @table.self_weights[@at] }

// Returns the weight of the paths that have the label. Each counts once, even if the label recurs.
pub fn LabelRow.total(self) -> Weight { @table.totals[@at] }
