// Reads what leads to a table's row, and what the row leads to.

part of calltree

// What comes straight before a row's label on some path. It borrows the table.
pub data Caller<L: Key + Ordered + Copy + Owned> {
  label: read L?,  // This is none for the root.
  // The weight of the paths on which this leads straight to the row's label, each path once.
  total: Weight,
  // The weight of the paths on which it comes straight before that label's first occurrence.
  share: Weight,
}

// What comes straight after a row's label on some path. It borrows the table.
pub data Callee<L: Key + Ordered + Copy + Owned> {
  label: read L,
  // The weight of the paths on which the row's label leads straight to this, each path once.
  total: Weight,
  // The weight of the paths on which it comes straight after that label's last occurrence.
  share: Weight,
}

// Lists each caller once, by largest total. Ties put the root first, and then go by label. The
// shares add up to the row's total.
pub fn LabelRow.callers(self) -> List<Caller<L>> {
  claim every weighed in @table.calls {
    if weighed.call.callee == @at {
      any entry in result { @table.is_caller(entry, weighed) }
    }
  }

  claim every entry in result {
    any weighed in @table.calls {
      weighed.call.callee == @at and @table.is_caller(entry, weighed)
    }
  }

  claim result.all_distinct(entry => entry.label)
  claim every at in 1..result.size {
    (a, b) = (result[at - 1], result[at])
    if a.total != b.total {
      a.total > b.total
    } else {
      b.label is some(later) and if a.label is some(earlier) { earlier < later }
    }
  }

  claim result.sum(entry => entry.share) == @total()

  calls = @sorted_calls_to()

  // The calls are distinct and have one callee, so their callers are distinct.
  prove calls.all_distinct(weighed => weighed.tie_rank(:callers))
  calls.map(weighed => Caller<L> {
    label: if weighed.call.caller is some(row) { @table.labels[row] } else { none },
    total: weighed.total,
    share: weighed.caller_share,
  })
}

// Lists each callee once, by largest total, with ties by label. The shares and the row's self
// weight add up to its total.
pub fn LabelRow.callees(self) -> List<Callee<L>> {
  claim every weighed in @table.calls {
    if weighed.call.caller == @at {
      any entry in result { @table.is_callee(entry, weighed) }
    }
  }

  claim every entry in result {
    any weighed in @table.calls {
      weighed.call.caller == @at and @table.is_callee(entry, weighed)
    }
  }

  claim result.all_distinct(entry => entry.label)
  claim every at in 1..result.size {
    (a, b) = (result[at - 1], result[at])
    if a.total != b.total { a.total > b.total } else { a.label < b.label }
  }

  claim @self_weight() + result.sum(entry => entry.share) == @total()

  calls = @sorted_calls_from()

  // The calls are distinct and have one caller, so their callees are distinct.
  prove calls.all_distinct(weighed => weighed.call.callee)
  calls.map(weighed => Callee<L> {
    label: @table.labels[weighed.call.callee],
    total: weighed.total,
    share: weighed.callee_share,
  })
}

// These say that an entry shows one end of a call.
spec fn LabelTable.is_caller(self, entry: Caller<L>, weighed: WeighedCall) -> Bool {
  entry.total == weighed.total
    and entry.share == weighed.caller_share
    and if weighed.call.caller is some(row) {
      row < @labels.size and entry.label == @labels[row]
    } else {
      entry.label is none
    }
}

spec fn LabelTable.is_callee(self, entry: Callee<L>, weighed: WeighedCall) -> Bool {
  entry.total == weighed.total
    and entry.share == weighed.callee_share
    and weighed.call.callee < @labels.size
    and entry.label == @labels[weighed.call.callee]
}

// These return the calls that `callers` and `callees` show, in order. One method that took a Side
// was a quarter slower at reading every row.
fn LabelRow.sorted_calls_to(self) -> List<WeighedCall> {
  claim every weighed in result { @table.calls.has(weighed) and weighed.call.callee == @at }
  claim every weighed in @table.calls {
    if weighed.call.callee == @at { result.has(weighed) }
  }

  claim result.all_distinct(weighed => weighed.call) and is_largest_total_first(result, :callers)
  claim shares_on(result, :callers).sum() == @total()

  var calls = @table.caller_positions[@at].map(at => @table.calls[at])
  calls.sort_by(weighed => (-weighed.total, weighed.tie_rank(:callers)))
  calls
}

fn LabelRow.sorted_calls_from(self) -> List<WeighedCall> {
  claim every weighed in result { @table.calls.has(weighed) and weighed.call.caller == @at }
  claim every weighed in @table.calls {
    if weighed.call.caller == @at { result.has(weighed) }
  }

  claim result.all_distinct(weighed => weighed.call) and is_largest_total_first(result, :callees)
  claim @self_weight() + shares_on(result, :callees).sum() == @total()

  var calls = @table.callee_positions[@at].map(at => @table.calls[at])
  calls.sort_by(weighed => (-weighed.total, weighed.tie_rank(:callees)))
  calls
}

spec fn is_largest_total_first(calls: [WeighedCall], side: Side) -> Bool {
  ranks = tie_ranks(calls, side)
  every at in 1..calls.size {
    (a, b) = (calls[at - 1], calls[at])
    a.total > b.total or (a.total == b.total and ranks[at - 1] <= ranks[at])
  }
}
