// Works out which labels lead straight to which, and with how much weight.

part of calltree

// One label leading straight to another, by their rows. The caller is none if it's the root.
data Call { caller: Size?, callee: Size }

data WeighedCall {
  call: Call,
  total: Weight,
  caller_share: Weight,  // Of the callee's total.
  callee_share: Weight,  // Of the caller's total.
}

// Returns each of the tree's calls once.
fn Tree.weighed_calls(self) -> List<WeighedCall> {
  (rows, row_count) = (@row_numbers(), @shape.all_labels().size)
  (calls, numbers) = @number_calls(rows)
  totals = @totals_by(numbers, calls.size)

  // A caller's share starts at the callee's first occurrence, and has all that's below it.
  same_label = ancestors.nearest(@shape, rows, rows, row_count)
  caller_shares = @tally(calls.size, starting_once(numbers, same_label))
  callee_shares = @tally(calls.size, @until_caller_recurs(rows, numbers))
  List.filled_by(calls.size, at => WeighedCall {
    call: calls[at],
    total: totals[at],
    caller_share: caller_shares[at],
    callee_share: callee_shares[at],
  })
}

// Returns the distinct calls, and for each node but the root, the number of the one that led to it.
fn Tree.number_calls(self, rows: [Size?]) -> (List<Call>, List<Size?>) {
  var seen = Map<Call, Size>(), numbers: List<Size?> = [none]
  for at in 1..@size() {
    call = Call { caller: rows[@shape.parent(at)], callee: @shape.label_number(at) }
    next = seen.size
    numbers.push(seen.get_or_insert(call, next))
  }

  (seen.keys(), numbers)
}

// A callee's share starts at each call, and stops where the caller's label comes back, since the
// call no longer follows its last occurrence. For a label that calls itself, that's at once.
fn Tree.until_caller_recurs(self, rows: [Size?], numbers: [Size?]) -> List<Switch> {
  callers =
    List<Size?>.filled_by(@size(), at => if at == root { none } else { rows[@shape.parent(at)] })
  last_callee = ancestors.nearest(@shape, callers, rows, @shape.all_labels().size)
  List.filled_by(@size(), at => {
    if callers[at] == rows[at] {
      Switch {}
    } else {
      Switch { starts: numbers[at], stops: numbers[last_callee[at]] }
    }
  })
}
