// A table by label, and its rows.

part of calltree

// One row for each of a tree's labels. It never changes, and doesn't borrow the tree. In a scaled
// table, each weight that's described here has been scaled and rounded.
pub type LabelTable<L: Key + Ordered + Copy + Owned> {
  labels: List<L>,  // These are distinct and sorted, and a row's number is its position here.
  self_weights: List<Weight>,
  totals: List<Weight>,
  pub readonly root_self_weight: Weight,  // The root has no row.
  calls: List<WeighedCall>,
  // For each row, where its callers and its callees are in `calls`. A tree's own table has each
  // list in the order of `calls`, which depends on the tree. A scaled table has it in the order
  // that broke ties between its shares, and `is_scaling_of` relies on that.
  caller_positions: List<List<Size>>,
  callee_positions: List<List<Size>>,
}
  claim paths.is_ascending(@labels)
    and @self_weights.size == @labels.size
    and @totals.size == @labels.size
  claim @root_self_weight + @self_weights.sum() <= Int.max_value()
  claim are_calls(@calls, @labels.size)
  claim every weighed in @calls { weighed.total <= @root_self_weight + @self_weights.sum() }
  claim are_positions(@caller_positions, listing_rows(@calls, :callers), @labels.size)
  claim are_positions(@callee_positions, listing_rows(@calls, :callees), @labels.size)
  claim every row, total in @totals {
    total == sum_of_shares(@calls, :callers, @caller_positions[row])
      and total == @self_weights[row] + sum_of_shares(@calls, :callees, @callee_positions[row])
  }

spec fn LabelTable.grand_total(self) -> Int { @root_self_weight + @self_weights.sum() }

fn LabelTable.positions_on(self, side: Side) -> [List<Size>] {
  match side {
    :callers => @caller_positions
    :callees => @callee_positions
  }
}

// The order of a table's rows. The last two put the largest first, and ties go by label.
pub type RowOrder = by_label | by_total | by_self_weight

pub fn LabelTable.rows(self, order: RowOrder = :by_label) -> List<LabelRow<L>> {
  claim every row in result { identical(row.table, self) }
  claim result.size == @labels.size and every label in @labels {
    any row in result { row.label() == label }
  }

  claim @root_self_weight + result.sum(row => row.self_weight()) == @grand_total()
  claim every at in 1..result.size {
    (a, b) = (result[at - 1], result[at])
    if order is :by_total and a.total() != b.total() {
      a.total() > b.total()
    } else if order is :by_self_weight and a.self_weight() != b.self_weight() {
      a.self_weight() > b.self_weight()
    } else {
      a.label() < b.label()
    }
  }

  numbers = match order {
    :by_label => List<Size>.filled_by(@labels.size, at => at)
    :by_total => largest_first(@totals)
    :by_self_weight => largest_first(@self_weights)
  }

  proof sum_in_any_order(@self_weights, numbers)
  @rows_at(numbers)
}

fn LabelTable.rows_at(self, numbers: [Size]) -> List<LabelRow<L>> {
  from self
  proved require is_permutation(numbers, range_list(0, @labels.size))
  claim result.size == numbers.size == @labels.size
  claim every at, row in result { identical(row.table, self) and row.at == numbers[at] }
  claim result.sum(row => row.self_weight()) == @self_weights.sum()

  proof sum_in_any_order(@self_weights, numbers)
  var rows = List<LabelRow<L>>()
  for done, at in numbers {
    invariant rows.size == done
      and every i, row in rows { identical(row.table, self) and row.at == numbers[i] }
    invariant rows.sum(row => row.self_weight()) == picked(@self_weights, numbers[..done]).sum()

    rows.push(LabelRow { table: self, at })
  }

  rows
}

// Returns none if no path has the label. One that only has no weight still has a row.
pub fn LabelTable.find(self, label: L) -> LabelRow<L>? {
  from self
  claim (result is not none) == @labels.has(label)
  claim if result is some(row) { row.label() == label and identical(row.table, self) }

  at = @labels.partition_point(other => other < label)
  if at < @labels.size and @labels[at] == label { LabelRow { table: self, at } } else { none }
}

// One label of a table. It borrows the table, and is cheap to copy.
pub type LabelRow<L: Key + Ordered + Copy + Owned> { table: read LabelTable<L>, at: Size }
  claim @at < @table.labels.size

pub fn LabelRow.label(self) -> read L { @table.labels[@at] }

// Returns the weight of the paths that end in the label.
pub fn LabelRow.self_weight(self) -> Weight { @table.self_weights[@at] }

// Returns the weight of the paths that have the label. Each counts once, even if the label recurs.
pub fn LabelRow.total(self) -> Weight { @table.totals[@at] }
