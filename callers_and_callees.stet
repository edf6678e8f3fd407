// Reads what leads to a table's row, and what the row leads to.

part of calltree

// What comes straight before a row's label on some path. It borrows the table.
pub data Caller<L: Key + Ordered + Copy + Owned> {
  label: read L?,  // This is none for the root.
  // The weight of the paths on which this leads straight to the row's label, each path once.
  total: Weight,
  // The weight of the paths on which it comes straight before that label's first occurrence.
  share: Weight,
}

// What comes straight after a row's label on some path. It borrows the table.
pub data Callee<L: Key + Ordered + Copy + Owned> {
  label: read L,
  // The weight of the paths on which the row's label leads straight to this, each path once.
  total: Weight,
  // The weight of the paths on which it comes straight after that label's last occurrence.
  share: Weight,
}

// Lists each caller once, by largest total. Ties put the root first, and then go by label. The
// shares add up to the row's total.
pub fn LabelRow.callers(self) -> List<Caller<L>> {
  claim every weighed in @table.calls {
    if weighed.call.callee == @at {
      any entry in result { @table.is_caller(entry, weighed) }
    }
  }

  claim every entry in result {
    any weighed in @table.calls {
      weighed.call.callee == @at and @table.is_caller(entry, weighed)
    }
  }

  claim result.all_distinct(entry => entry.label)
  claim every at in 1..result.size {
    (a, b) = (result[at - 1], result[at])
    if a.total != b.total {
      a.total > b.total
    } else {
      b.label is some(later) and if a.label is some(earlier) { earlier < later }
    }
  }

  claim result.sum(entry => entry.share) == @total()

  calls = @sorted_calls_to()

  // The calls are distinct and have one callee, so their callers are distinct.
  prove calls.all_distinct(weighed => weighed.call.caller else -1)
  calls.map(weighed => Caller<L> {
    label: if weighed.call.caller is some(row) { @table.labels[row] } else { none },
    total: weighed.total,
    share: weighed.caller_share,
  })
}

// Lists each callee once, by largest total, with ties by label. The shares and the row's self
// weight add up to its total.
pub fn LabelRow.callees(self) -> List<Callee<L>> {
  claim every weighed in @table.calls {
    if weighed.call.caller == @at {
      any entry in result { @table.is_callee(entry, weighed) }
    }
  }

  claim every entry in result {
    any weighed in @table.calls {
      weighed.call.caller == @at and @table.is_callee(entry, weighed)
    }
  }

  claim result.all_distinct(entry => entry.label)
  claim every at in 1..result.size {
    (a, b) = (result[at - 1], result[at])
    if a.total != b.total { a.total > b.total } else { a.label < b.label }
  }

  claim @self_weight() + result.sum(entry => entry.share) == @total()

  calls = @sorted_calls_from()

  // The calls are distinct and have one caller, so their callees are distinct.
  prove calls.all_distinct(weighed => weighed.call.callee)
  calls.map(weighed => Callee<L> {
    label: @table.labels[weighed.call.callee],
    total: weighed.total,
    share: weighed.callee_share,
  })
}

// These say that an entry shows one end of a call.
spec fn LabelTable.is_caller(self, entry: Caller<L>, weighed: WeighedCall) -> Bool {
  entry.total == weighed.total
    and entry.share == weighed.caller_share
    and if weighed.call.caller is some(row) {
      row < @labels.size and entry.label == @labels[row]
    } else {
      entry.label is none
    }
}

spec fn LabelTable.is_callee(self, entry: Callee<L>, weighed: WeighedCall) -> Bool {
  entry.total == weighed.total
    and entry.share == weighed.callee_share
    and weighed.call.callee < @labels.size
    and entry.label == @labels[weighed.call.callee]
}

// These return the calls that `callers` and `callees` show, in order.
fn LabelRow.sorted_calls_to(self) -> List<WeighedCall> {
  claim every weighed in result { @table.calls.has(weighed) and weighed.call.callee == @at }
  claim every weighed in @table.calls {
    if weighed.call.callee == @at { result.has(weighed) }
  }

  claim result.all_distinct(weighed => weighed.call)
  claim result.sum(weighed => weighed.caller_share) == @total()
  claim every at in 1..result.size {
    (a, b) = (result[at - 1], result[at])
    a.total > b.total or (a.total == b.total and (a.call.caller else -1) <= (b.call.caller else -1))
  }

  var calls = @table.caller_positions[@at].map(at => @table.calls[at])
  calls.sort_by(weighed => (-weighed.total, weighed.call.caller else -1))
  calls
}

fn LabelRow.sorted_calls_from(self) -> List<WeighedCall> {
  claim every weighed in result { @table.calls.has(weighed) and weighed.call.caller == @at }
  claim every weighed in @table.calls {
    if weighed.call.caller == @at { result.has(weighed) }
  }

  claim result.all_distinct(weighed => weighed.call)
  claim @self_weight() + result.sum(weighed => weighed.callee_share) == @total()
  claim every at in 1..result.size {
    (a, b) = (result[at - 1], result[at])
    a.total > b.total or (a.total == b.total and a.call.callee <= b.call.callee)
  }

  var calls = @table.callee_positions[@at].map(at => @table.calls[at])
  calls.sort_by(weighed => (-weighed.total, weighed.call.callee))
  calls
}
