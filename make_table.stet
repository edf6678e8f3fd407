// Sums a tree up by label, wherever each label occurs.

part of calltree

// Pruning, and collapsing loops, can lower a label's total, so make the table before either.
pub fn Tree.label_table(self) -> LabelTable<L> {
  claim result.is_table_of(self) and result.root_self_weight == @root().self_weight()
  claim every total in result.totals { total <= @total() }
  claim every label: L {
    result.labels.has(label) == any path in @shape.paths() { path.has(label) }
  } by {
    labels_of_paths(self, label)
  }

  labels = @shape.all_labels()
  rows = @row_numbers()
  spec sets = labels.map(label => @paths_with(label))
  prove every row, set in sets { @is_set_under(rows, row, set) } by {
    paths_with_label(self, rows, row)
  }

  prove every row, label in labels {
    rows.map(found => is_key(found, row)) == @paths_ending_in(label)
  }

  calls = @weighed_calls(rows)
  caller_positions = list_by_row(calls, :callers, labels.size)
  callee_positions = list_by_row(calls, :callees, labels.size)
  prove every row, set in sets {
    sum_of_shares(calls, :callers, caller_positions[row]) == @weight_of_set(set)
      and @weight_of_set(@paths_ending_in(labels[row]))
          + sum_of_shares(calls, :callees, callee_positions[row])
        == @weight_of_set(set)
  } by {
    shares_split_total(self, calls, caller_positions, callee_positions, row)
  }

  LabelTable {
    labels,
    self_weights: @self_weights_by(rows, labels.size),
    totals: @totals_by(rows, labels.size, proof_only(sets)),
    root_self_weight: @self_weights[root],
    calls,
    caller_positions,
    callee_positions,
  }
}

// Returns the row of each node's label, or none for the root.
fn Tree.row_numbers(self) -> List<Size?> {
  claim @are_rows(result)

  List<Size?>.filled_by(@size(), at => if at == root { none } else { @shape.label_number(at) })
}

// Returns, for each row, where the calls that it lists on this side are.
fn list_by_row(calls: [WeighedCall], side: Side, row_count: Size) -> List<List<Size>> {
  claim are_positions(result, listing_rows(calls, side), row_count)

  positions_by(calls.map(weighed => weighed.listing_row(side)), row_count)
}

// The table has the tree's labels and calls, and each of its numbers is the weight of some paths.
pub spec fn LabelTable.is_table_of(self, tree: Tree<L>) -> Bool {
  @labels == tree.shape.all_labels()
    and (every row, label in @labels {
      @self_weights[row] == tree.weight_of_set(tree.paths_ending_in(label))
        and @totals[row] == tree.weight_of_set(tree.paths_with(label))
    })
    and @root_self_weight == tree.self_weights[root]
    and @grand_total() == tree.total()
    and tree.has_calls(@calls)
}

// These are the paths in a label's self weight, and in its total.
spec fn Tree.paths_ending_in(self, label: L) -> List<Bool> {
  @paths_where(path => path.last() == label)
}

spec fn Tree.paths_with(self, label: L) -> List<Bool> { @paths_where(path => path.has(label)) }
