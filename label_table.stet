// Sums a tree up by label, wherever each label occurs.

part of calltree

// One row for each of a tree's labels. It never changes, and doesn't borrow the tree. In a scaled
// table, each weight that's described here has been scaled and rounded.
pub type LabelTable<L: Key + Ordered + Copy + Owned> {
  labels: List<L>,  // These are distinct and sorted, and a row's number is its position here.
  self_weights: List<Weight>,
  totals: List<Weight>,
  pub readonly root_self_weight: Weight,  // The root has no row.
  calls: List<WeighedCall>,
  // For each row, the positions of the calls to its label, and of those from it.
  calls_to: List<List<Size>>,
  calls_from: List<List<Size>>,
}
  claim paths.is_ascending(@labels)
    and @self_weights.size == @labels.size
    and @totals.size == @labels.size
  claim @root_self_weight + @self_weights.sum() <= Int.max_value()
  claim are_calls(@calls, @labels.size)
  claim every weighed in @calls { weighed.total <= @root_self_weight + @self_weights.sum() }
  claim are_positions(@calls_to, @calls.map(weighed => some(weighed.call.callee)), @labels.size)
  claim are_positions(@calls_from, @calls.map(weighed => weighed.call.caller), @labels.size)
  claim every row, total in @totals {
    total == picked(@calls.map(weighed => weighed.caller_share), @calls_to[row]).sum()
      and total
        == @self_weights[row]
          + picked(@calls.map(weighed => weighed.callee_share), @calls_from[row]).sum()
  }

spec fn LabelTable.grand_total(self) -> Int { @root_self_weight + @self_weights.sum() }

// The table has the tree's labels and calls, and each of its numbers is the weight of some paths.
pub spec fn LabelTable.is_table_of(self, tree: Tree<L>) -> Bool {
  @labels == tree.shape.all_labels()
    and (every row, label in @labels {
      @self_weights[row] == tree.weight_of_set(tree.paths_ending_in(label))
        and @totals[row] == tree.weight_of_set(tree.paths_with(label))
    })
    and @root_self_weight == tree.self_weights[root]
    and @grand_total() == tree.total()
    and tree.has_calls(@calls)
}

// These are the paths in a label's self weight, and in its total.
spec fn Tree.paths_ending_in(self, label: L) -> List<Bool> {
  @paths_where(path => path.last() == label)
}

spec fn Tree.paths_with(self, label: L) -> List<Bool> { @paths_where(path => path.has(label)) }

// Pruning, and collapsing loops, can lower a label's total, so make the table before either.
pub fn Tree.label_table(self) -> LabelTable<L> {
  claim result.is_table_of(self) and result.root_self_weight == @root().self_weight()
  claim every total in result.totals { total <= @total() }
  claim every label: L {
    result.labels.has(label) == any path in @shape.paths() { path.has(label) }
  } by {
    labels_of_paths(self, label)
  }

  labels = @shape.all_labels()
  rows = @row_numbers()
  spec sets = labels.map(label => @paths_with(label))
  prove every row, set in sets { @is_set_under(rows, row, set) } by {
    paths_with_label(self, rows, row)
  }

  prove every row, label in labels {
    rows.map(found => is_key(found, row)) == @paths_ending_in(label)
  }

  calls = @weighed_calls(rows)
  calls_to = positions_by(calls.map(weighed => some(weighed.call.callee)), labels.size)
  calls_from = positions_by(calls.map(weighed => weighed.call.caller), labels.size)
  prove every row, set in sets {
    picked(calls.map(weighed => weighed.caller_share), calls_to[row]).sum() == @weight_of_set(set)
      and @weight_of_set(@paths_ending_in(labels[row]))
          + picked(calls.map(weighed => weighed.callee_share), calls_from[row]).sum()
        == @weight_of_set(set)
  } by {
    shares_split_total(self, calls, calls_to, calls_from, row)
  }

  LabelTable {
    labels,
    self_weights: @self_weights_by(rows, labels.size),
    totals: @totals_by(rows, labels.size, proof_only(sets)),
    root_self_weight: @self_weights[root],
    calls,
    calls_to,
    calls_from,
  }
}

// Returns the row of each node's label, or none for the root.
fn Tree.row_numbers(self) -> List<Size?> {
  claim @are_rows(result)

  List<Size?>.filled_by(@size(), at => if at == root { none } else { @shape.label_number(at) })
}

// The order of a table's rows. The last two put the largest first, and ties go by label.
pub type RowOrder = by_label | by_total | by_self_weight

pub fn LabelTable.rows(self, order: RowOrder = :by_label) -> List<LabelRow<L>> {
  claim every row in result { identical(row.table, self) }
  claim result.size == @labels.size and every label in @labels {
    any row in result { row.label() == label }
  }

  claim @root_self_weight + result.sum(row => row.self_weight()) == @grand_total()
  claim every at in 1..result.size {
    (a, b) = (result[at - 1], result[at])
    if order is :by_total and a.total() != b.total() {
      a.total() > b.total()
    } else if order is :by_self_weight and a.self_weight() != b.self_weight() {
      a.self_weight() > b.self_weight()
    } else {
      a.label() < b.label()
    }
  }

  numbers = match order {
    :by_label => List<Size>.filled_by(@labels.size, at => at)
    :by_total => largest_first(@totals)
    :by_self_weight => largest_first(@self_weights)
  }

  proof sum_in_any_order(@self_weights, numbers)
  @rows_at(numbers)
}

fn LabelTable.rows_at(self, numbers: [Size]) -> List<LabelRow<L>> {
  from self
  proved require is_permutation(numbers, range_list(0, @labels.size))
  claim result.size == numbers.size == @labels.size
  claim every at, row in result { identical(row.table, self) and row.at == numbers[at] }
  claim result.sum(row => row.self_weight()) == @self_weights.sum()

  proof sum_in_any_order(@self_weights, numbers)
  var rows = List<LabelRow<L>>()
  for done, at in numbers {
    invariant rows.size == done
      and every i, row in rows { identical(row.table, self) and row.at == numbers[i] }
    invariant rows.sum(row => row.self_weight()) == picked(@self_weights, numbers[..done]).sum()

    rows.push(LabelRow { table: self, at })
  }

  rows
}

// Returns none if no path has the label. One that only has no weight still has a row.
pub fn LabelTable.find(self, label: L) -> LabelRow<L>? {
  from self
  claim (result is not none) == @labels.has(label)
  claim if result is some(row) { row.label() == label and identical(row.table, self) }

  at = @labels.partition_point(other => other < label)
  if at < @labels.size and @labels[at] == label { LabelRow { table: self, at } } else { none }
}

// One label of a table. It borrows the table, and is cheap to copy.
pub type LabelRow<L: Key + Ordered + Copy + Owned> { table: read LabelTable<L>, at: Size }
  claim @at < @table.labels.size

pub fn LabelRow.label(self) -> read L { @table.labels[@at] }

// Returns the weight of the paths that end in the label.
pub fn LabelRow.self_weight(self) -> Weight { @table.self_weights[@at] }

// Returns the weight of the paths that have the label. Each counts once, even if the label recurs.
pub fn LabelRow.total(self) -> Weight { @table.totals[@at] }

// What comes straight before a row's label on some path. It borrows the table.
pub data Caller<L: Key + Ordered + Copy + Owned> {
  label: read L?,  // This is none for the root.
  // The weight of the paths on which this leads straight to the row's label, each path once.
  total: Weight,
  // The weight of the paths on which it comes straight before that label's first occurrence.
  share: Weight,
}

// What comes straight after a row's label on some path. It borrows the table.
pub data Callee<L: Key + Ordered + Copy + Owned> {
  label: read L,
  // The weight of the paths on which the row's label leads straight to this, each path once.
  total: Weight,
  // The weight of the paths on which it comes straight after that label's last occurrence.
  share: Weight,
}

// Lists each caller once, by largest total. Ties put the root first, and then go by label. The
// shares add up to the row's total.
pub fn LabelRow.callers(self) -> List<Caller<L>> {
  claim every weighed in @table.calls {
    if weighed.call.callee == @at {
      any entry in result { @table.is_caller(entry, weighed) }
    }
  }

  claim every entry in result {
    any weighed in @table.calls {
      weighed.call.callee == @at and @table.is_caller(entry, weighed)
    }
  }

  claim result.all_distinct(entry => entry.label)
  claim every at in 1..result.size {
    (a, b) = (result[at - 1], result[at])
    if a.total != b.total {
      a.total > b.total
    } else {
      b.label is some(later) and if a.label is some(earlier) { earlier < later }
    }
  }

  claim result.sum(entry => entry.share) == @total()

  calls = @calls_to()

  // The calls are distinct and have one callee, so their callers are distinct.
  prove calls.all_distinct(weighed => weighed.call.caller else -1)
  calls.map(weighed => Caller<L> {
    label: if weighed.call.caller is some(row) { @table.labels[row] } else { none },
    total: weighed.total,
    share: weighed.caller_share,
  })
}

// Lists each callee once, by largest total, with ties by label. The shares and the row's self
// weight add up to its total.
pub fn LabelRow.callees(self) -> List<Callee<L>> {
  claim every weighed in @table.calls {
    if weighed.call.caller == @at {
      any entry in result { @table.is_callee(entry, weighed) }
    }
  }

  claim every entry in result {
    any weighed in @table.calls {
      weighed.call.caller == @at and @table.is_callee(entry, weighed)
    }
  }

  claim result.all_distinct(entry => entry.label)
  claim every at in 1..result.size {
    (a, b) = (result[at - 1], result[at])
    if a.total != b.total { a.total > b.total } else { a.label < b.label }
  }

  claim @self_weight() + result.sum(entry => entry.share) == @total()

  calls = @calls_from()

  // The calls are distinct and have one caller, so their callees are distinct.
  prove calls.all_distinct(weighed => weighed.call.callee)
  calls.map(weighed => Callee<L> {
    label: @table.labels[weighed.call.callee],
    total: weighed.total,
    share: weighed.callee_share,
  })
}

// These say that an entry shows one end of a call.
spec fn LabelTable.is_caller(self, entry: Caller<L>, weighed: WeighedCall) -> Bool {
  entry.total == weighed.total
    and entry.share == weighed.caller_share
    and if weighed.call.caller is some(row) {
      row < @labels.size and entry.label == @labels[row]
    } else {
      entry.label is none
    }
}

spec fn LabelTable.is_callee(self, entry: Callee<L>, weighed: WeighedCall) -> Bool {
  entry.total == weighed.total
    and entry.share == weighed.callee_share
    and weighed.call.callee < @labels.size
    and entry.label == @labels[weighed.call.callee]
}

// In a tree's own table, a row shows the weights of its label's paths, and the calls on them.
pub proof fn row_shows_paths<L: Key + Ordered + Copy + Owned>(tree: Tree<L>, row: LabelRow<L>) {
  require row.table.is_table_of(tree)

  spec label = row.label()
  claim row.self_weight() == tree.weight_of_set(tree.paths_ending_in(label))
  claim row.total() == tree.weight_of_set(tree.paths_with(label))
  claim every caller: L? {
    (any entry in row.callers() { entry.label == caller })
      == tree.paths_with_call(caller, label).has(true)
  } by {
    calls_of_paths(tree, row.table.calls, caller, label)
  }

  claim every entry in row.callers() {
    entry.total == tree.weight_of_set(tree.paths_with_call(entry.label, label))
      and entry.share == tree.weight_of_set(tree.paths_entering(entry.label, label))
  }

  claim every callee: L {
    (any entry in row.callees() { entry.label == callee })
      == tree.paths_with_call(label, callee).has(true)
  } by {
    calls_of_paths(tree, row.table.calls, label, callee)
  }

  claim every entry in row.callees() {
    entry.total == tree.weight_of_set(tree.paths_with_call(label, entry.label))
      and entry.share == tree.weight_of_set(tree.paths_leaving(label, entry.label))
  }
}

// These return the calls that `callers` and `callees` show, in order.
fn LabelRow.calls_to(self) -> List<WeighedCall> {
  claim every weighed in result { @table.calls.has(weighed) and weighed.call.callee == @at }
  claim every weighed in @table.calls {
    if weighed.call.callee == @at { result.has(weighed) }
  }

  claim result.all_distinct(weighed => weighed.call)
  claim result.sum(weighed => weighed.caller_share) == @total()
  claim every at in 1..result.size {
    (a, b) = (result[at - 1], result[at])
    a.total > b.total or (a.total == b.total and (a.call.caller else -1) <= (b.call.caller else -1))
  }

  var calls = @table.calls_to[@at].map(at => @table.calls[at])
  calls.sort_by(weighed => (-weighed.total, weighed.call.caller else -1))
  calls
}

fn LabelRow.calls_from(self) -> List<WeighedCall> {
  claim every weighed in result { @table.calls.has(weighed) and weighed.call.caller == @at }
  claim every weighed in @table.calls {
    if weighed.call.caller == @at { result.has(weighed) }
  }

  claim result.all_distinct(weighed => weighed.call)
  claim @self_weight() + result.sum(weighed => weighed.callee_share) == @total()
  claim every at in 1..result.size {
    (a, b) = (result[at - 1], result[at])
    a.total > b.total or (a.total == b.total and a.call.callee <= b.call.callee)
  }

  var calls = @table.calls_from[@at].map(at => @table.calls[at])
  calls.sort_by(weighed => (-weighed.total, weighed.call.callee))
  calls
}
