// Works out which labels lead straight to which, and with how much weight.

part of calltree

// One label leading straight to another, by their rows. The caller is none if it's the root.
data Call { caller: Size?, callee: Size }

// A call's total is the same from either end, but it has a share at each.
data WeighedCall {
  call: Call,
  total: Weight,
  caller_share: Weight,  // Of the callee's total.
  callee_share: Weight,  // Of the caller's total. It's never read if that's the root.
}

// The caller leads straight to the callee, which is at this position. The root comes before a path.
spec fn is_call_at<L: Key + Ordered + Copy + Owned>(
  path: [L],
  at: Int,
  caller: L?,
  callee: L,
) -> Bool {
  require 0 <= at < path.size

  path[at] == callee and if at == 0 { caller is none } else { caller == path[at - 1] }
}

spec fn has_call<L: Key + Ordered + Copy + Owned>(path: [L], caller: L?, callee: L) -> Bool {
  opaque

  any at in 0..path.size { is_call_at(path, at, caller, callee) }
}

// The caller comes straight before the callee's first occurrence.
spec fn is_first_call_to<L: Key + Ordered + Copy + Owned>(
  path: [L],
  caller: L?,
  callee: L,
) -> Bool {
  opaque

  claim if result { path.has(callee) }

  any at in 0..path.size {
    is_call_at(path, at, caller, callee) and every earlier in 0..at { path[earlier] != callee }
  }
}

// The callee comes straight after the caller's last occurrence.
spec fn is_last_call_from<L: Key + Ordered + Copy + Owned>(
  path: [L],
  caller: L?,
  callee: L,
) -> Bool {
  opaque

  claim if result { path.size > 0 and path.last() != caller }

  any at in 0..path.size {
    is_call_at(path, at, caller, callee) and every later in at..path.size { path[later] != caller }
  }
}

// These are the paths in a call's total, in its caller's share and in its callee's share.
spec fn Tree.paths_with_call(self, caller: L?, callee: L) -> List<Bool> {
  @paths_where(path => has_call(path, caller, callee))
}

spec fn Tree.paths_entering(self, caller: L?, callee: L) -> List<Bool> {
  @paths_where(path => is_first_call_to(path, caller, callee))
}

spec fn Tree.paths_leaving(self, caller: L?, callee: L) -> List<Bool> {
  @paths_where(path => is_last_call_from(path, caller, callee))
}

// No call is listed twice, and each is between the rows that a table has.
spec fn are_calls(calls: [WeighedCall], row_count: Int) -> Bool {
  calls.all_distinct(weighed => weighed.call) and every weighed in calls {
    weighed.call.callee < row_count and is_none_or_below(weighed.call.caller, row_count)
  }
}

// The list has each call that's on some path, once, with its weights.
spec fn Tree.has_calls(self, calls: [WeighedCall]) -> Bool {
  labels = @shape.all_labels()
  are_calls(calls, labels.size)
    and (every weighed in calls {
      (caller, callee) = (@label_in(weighed.call.caller), labels[weighed.call.callee])
      weighed.total == @weight_of_set(@paths_with_call(caller, callee))
        and weighed.caller_share == @weight_of_set(@paths_entering(caller, callee))
        and weighed.callee_share == @weight_of_set(@paths_leaving(caller, callee))
    })
    and (every weighed in calls {
      any at in 1..@size() { @is_call_to(at, weighed.call) }
    })
    and every at in 1..@size() {
      any weighed in calls { @is_call_to(at, weighed.call) }
    }
}

// This is the call that led to the node.
spec fn Tree.is_call_to(self, at: Int, call: Call) -> Bool {
  parent = @shape.parent_of(at)
  call.callee == @shape.number_of(at)
    and if parent == root {
      call.caller is none
    } else {
      is_key(call.caller, @shape.number_of(parent))
    }
}

fn Tree.weighed_calls(self, rows: [Size?]) -> List<WeighedCall> {
  proved require @are_rows(rows)
  claim never panics
  claim @has_calls(result)

  (calls, numbers) = @number_calls(rows)
  totals = @call_totals(rows, calls, numbers)
  caller_shares = @caller_shares(rows, calls, numbers)
  callee_shares = @callee_shares(rows, calls, numbers)
  List.filled_by(calls.size, at => WeighedCall {
    call: calls[at],
    total: totals[at],
    caller_share: caller_shares[at],
    callee_share: callee_shares[at],
  })
}

// Returns the distinct calls, and for each node but the root, the number of the one that led to it.
fn Tree.number_calls(self, rows: [Size?]) -> (List<Call>, List<Size?>) {
  proved require @are_rows(rows)
  claim never panics
  claim @are_numbered(rows, result.0, result.1) and result.0.all_distinct(call => call)
  claim every call in result.0 {
    any at in 1..@size() { @is_call_to(at, call) }
  }

  claim every at in 1..@size() {
    any call in result.0 { @is_call_to(at, call) }
  }

  var seen = Map<Call, Size>(), numbers: List<Size?> = [none]
  for at in 1..@size() {
    invariant numbers.size == at and numbers[root] is none
    invariant every number, entry in seen.entry_list() { entry.value == number }
    invariant every node in 1..at {
      numbers[node] is some(number)
        and number < seen.size
        and @is_call_to(node, seen.entry_list()[number].key)
    }

    invariant every entry in seen.entry_list() {
      any node in 1..at { @is_call_to(node, entry.key) }
    }

    call = Call { caller: rows[@shape.parent(at)], callee: @shape.label_number(at) }
    next = seen.size
    numbers.push(seen.get_or_insert(call, next))
  }

  (seen.keys(), numbers)
}

fn Tree.call_totals(self, rows: [Size?], calls: [Call], numbers: [Size?]) -> List<Weight> {
  proved require @are_numbered(rows, calls, numbers)
  spec sets =
    calls.map(call => @paths_with_call(@label_in(call.caller), @shape.all_labels()[call.callee]))
  claim never panics
  claim result.size == calls.size
    and every number, set in sets { result[number] == @weight_of_set(set) }

  prove every number, set in sets {
    every at in 1..@size() {
      set[at] == (set[@shape.parent_of(at)] or is_key(numbers[at], number))
    }
  } by {
    calls_of_child(self, rows, calls, numbers, number, at)
  }

  @totals_by(numbers, calls.size, proof_only(sets))
}

// A caller's share starts at the callee's first occurrence, and has all that's below it.
fn Tree.caller_shares(self, rows: [Size?], calls: [Call], numbers: [Size?]) -> List<Weight> {
  proved require @are_numbered(rows, calls, numbers)
  spec sets =
    calls.map(call => @paths_entering(@label_in(call.caller), @shape.all_labels()[call.callee]))
  claim never panics
  claim result.size == calls.size
    and every number, set in sets { result[number] == @weight_of_set(set) }

  earlier = ancestors.nearest(@shape, rows, rows, @shape.all_labels().size)
  prove every at in 1..@size() {
    (earlier[at] != root) == @path(@shape.parent_of(at)).has(@shape.label_of(at))
  } by {
    paths_with_label(self, rows, @shape.number_of(at))
    nearest_finds_set(
      self,
      rows,
      @shape.number_of(at),
      @paths_with(@shape.label_of(at)),
      @shape.parent_of(at),
    )
  }

  switches = starting_once(numbers, earlier)
  prove every number, set in sets {
    every at in 1..@size() {
      is_switch(switches[at], number, set[@shape.parent_of(at)], set[at])
    }
  } by {
    calls_of_child(self, rows, calls, numbers, number, at)
  }

  @tally(calls.size, switches, proof_only(sets))
}

// A callee's share starts at each call, and stops where the caller's label comes back, since the
// call no longer follows its last occurrence. For a label that calls itself, that's at once.
fn Tree.callee_shares(self, rows: [Size?], calls: [Call], numbers: [Size?]) -> List<Weight> {
  proved require @are_numbered(rows, calls, numbers)
  spec sets =
    calls.map(call => @paths_leaving(@label_in(call.caller), @shape.all_labels()[call.callee]))
  claim never panics
  claim result.size == calls.size
    and every number, set in sets { result[number] == @weight_of_set(set) }

  callers =
    List<Size?>.filled_by(@size(), at => if at == root { none } else { rows[@shape.parent(at)] })
  last_callee = ancestors.nearest(@shape, callers, rows, @shape.all_labels().size)
  switches = List.filled_by(@size(), at => {
    if callers[at] == rows[at] {
      Switch {}
    } else {
      Switch { starts: numbers[at], stops: numbers[last_callee[at]] }
    }
  })

  prove every number, set in sets {
    every at in 1..@size() {
      is_switch(switches[at], number, set[@shape.parent_of(at)], set[at])
    }
  } by {
    calls_of_child(self, rows, calls, numbers, number, at)
    if calls[number].caller is some(row) {
      nearest_finds_last_call(
        self,
        rows,
        calls,
        numbers,
        callers,
        number,
        row,
        @shape.parent_of(at),
      )
    }
  }

  @tally(calls.size, switches, proof_only(sets))
}
