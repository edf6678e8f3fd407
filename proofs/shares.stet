// Why a row's shares add up to its total: each path with its label is in exactly one of the sets.

part of calltree

proof fn parts_add_up<L: Key + Ordered + Copy + Owned>(
  tree: Tree<L>,
  parts: [List<Bool>],
  weights: [Int],
  whole: [Bool],
) {
  require whole.size == tree.size(), weights.size == parts.size
  require every number, set in parts {
    set.size == tree.size() and weights[number] == tree.weight_of_set(set)
  }

  require every at in 0..tree.size() {
    whole[at] == any set in parts { set[at] }
  }

  require every at in 0..tree.size() {
    every later in 0..parts.size {
      every earlier in 0..later { not (parts[earlier][at] and parts[later][at]) }
    }
  }

  decreases parts.size
  claim weights.sum() == tree.weight_of_set(whole)

  if parts.size > 0 {
    last = parts.size - 1
    rest = range_list(0, tree.size()).map(at => whole[at] and not parts[last][at])
    parts_add_up(tree, parts[..last], weights[..last], rest)
    two_parts_add_up(tree.self_weights, rest, parts[last], whole)
  }
}

proof fn two_parts_add_up(weights: [Int], a: [Bool], b: [Bool], whole: [Bool]) {
  require a.size == b.size == whole.size == weights.size
  require every at in 0..weights.size { whole[at] == (a[at] or b[at]) and not (a[at] and b[at]) }
  claim sum_of_set(weights, whole, weights.size)
    == sum_of_set(weights, a, weights.size) + sum_of_set(weights, b, weights.size)
}

// What comes straight before a label's first occurrence.
spec fn first_caller<L: Key + Ordered + Copy + Owned>(path: [L], label: L) -> L? {
  opaque

  claim every caller: L? {
    is_first_call_to(path, caller, label) == (path.has(label) and caller == result)
  }

  claim if path.has(label) { has_call(path, result, label) }

  at = path.find(label) else return none
  if at == 0 { none } else { path[at - 1] }
}

// What comes straight after a label's last occurrence, if anything does.
spec fn last_callee_of<L: Key + Ordered + Copy + Owned>(path: [L], label: L) -> L? {
  last = path.last() else return none
  before = path[..path.size - 1]
  if last == label {
    none
  } else if before.last() == label {
    last
  } else {
    last_callee_of(before, label)
  }
}

proof fn one_last_callee<L: Key + Ordered + Copy + Owned>(path: [L], label: L) {
  decreases path.size

  spec found = last_callee_of(path, label)
  claim every callee: L { is_last_call_from(path, label, callee) == (found == callee) }
  claim (found is not none) == (path.has(label) and path.last() != label)
  claim if found is some(callee) { has_call(path, label, callee) }

  if path.last() is some(last) {
    before = path[..path.size - 1]
    one_last_callee(before, label)

    // One more label changes the last call just as it changes `last_callee_of`.
    prove every callee: L { is_last_call_from(path, label, callee) == (found == callee) } by {
      calls_of_longer(before, last, label, callee)
    }
  }
}

proof fn shares_split_total<L: Key + Ordered + Copy + Owned>(
  tree: Tree<L>,
  calls: [WeighedCall],
  caller_positions: [List<Size>],
  callee_positions: [List<Size>],
  row: Size,
) {
  spec labels = tree.shape.all_labels()

  require tree.has_calls(calls), row < labels.size
  require are_positions(caller_positions, listing_rows(calls, :callers), labels.size)
  require are_positions(callee_positions, listing_rows(calls, :callees), labels.size)

  spec total = tree.weight_of_set(tree.paths_with(labels[row]))
  claim sum_of_shares(calls, :callers, caller_positions[row]) == total
  claim tree.weight_of_set(tree.paths_ending_in(labels[row]))
      + sum_of_shares(calls, :callees, callee_positions[row])
    == total

  callers_split_total(tree, calls, caller_positions[row].map(at => calls[at]), row)
  callees_split_total(tree, calls, callee_positions[row].map(at => calls[at]), row)
}

// `listed` has the calls to a row's label, out of `calls`, which are all of the tree's.
proof fn callers_split_total<L: Key + Ordered + Copy + Owned>(
  tree: Tree<L>,
  calls: [WeighedCall],
  listed: [WeighedCall],
  row: Size,
) {
  require tree.has_calls(calls),
    row < tree.shape.all_labels().size,
    listed.all_distinct(weighed => weighed.call)
  require every weighed in listed { calls.has(weighed) and weighed.call.callee == row }
  require every weighed in calls {
    if weighed.call.callee == row { listed.has(weighed) }
  }

  spec label = tree.shape.all_labels()[row]
  claim shares_on(listed, :callers).sum() == tree.weight_of_set(tree.paths_with(label))

  callers = listed.map(weighed => tree.label_in(weighed.call.caller))
  prove every caller: L? {
    if tree.paths_with_call(caller, label).has(true) { callers.has(caller) }
  } by {
    calls_of_paths(tree, calls, caller, label)
  }

  entering_adds_up(tree, label, callers, shares_on(listed, :callers))
}

proof fn entering_adds_up<L: Key + Ordered + Copy + Owned>(
  tree: Tree<L>,
  label: L,
  callers: [L?],
  shares: [Int],
) {
  require callers.all_distinct(caller => caller), shares.size == callers.size
  require every caller: L? {
    if tree.paths_with_call(caller, label).has(true) { callers.has(caller) }
  }

  require every at, caller in callers {
    shares[at] == tree.weight_of_set(tree.paths_entering(caller, label))
  }

  claim shares.sum() == tree.weight_of_set(tree.paths_with(label))

  parts = callers.map(caller => tree.paths_entering(caller, label))
  prove every at in 0..tree.size() {
    every number, set in parts {
      set[at]
        == (tree.path(at).has(label) and callers[number] == first_caller(tree.path(at), label))
    }
  }

  prove every at in 0..tree.size() {
    if tree.path(at).has(label) {
      any set in parts { set[at] }
    }
  } by {
    caller = first_caller(tree.path(at), label)
    prove callers.find(caller) is some(number) and parts[number][at]
  }

  parts_add_up(tree, parts, shares, tree.paths_with(label))
}

// `listed` has the calls from a row's label.
proof fn callees_split_total<L: Key + Ordered + Copy + Owned>(
  tree: Tree<L>,
  calls: [WeighedCall],
  listed: [WeighedCall],
  row: Size,
) {
  require tree.has_calls(calls),
    row < tree.shape.all_labels().size,
    listed.all_distinct(weighed => weighed.call)
  require every weighed in listed { calls.has(weighed) and weighed.call.caller == row }
  require every weighed in calls {
    if weighed.call.caller == row { listed.has(weighed) }
  }

  spec label = tree.shape.all_labels()[row]
  claim tree.weight_of_set(tree.paths_ending_in(label)) + shares_on(listed, :callees).sum()
    == tree.weight_of_set(tree.paths_with(label))

  callees = listed.map(weighed => tree.shape.all_labels()[weighed.call.callee])
  prove every callee: L {
    if tree.paths_with_call(label, callee).has(true) { callees.has(callee) }
  } by {
    calls_of_paths(tree, calls, label, callee)
  }

  leaving_adds_up(tree, label, callees, shares_on(listed, :callees))
}

proof fn leaving_adds_up<L: Key + Ordered + Copy + Owned>(
  tree: Tree<L>,
  label: L,
  callees: [L],
  shares: [Int],
) {
  require callees.all_distinct(callee => callee), shares.size == callees.size
  require every callee: L {
    if tree.paths_with_call(label, callee).has(true) { callees.has(callee) }
  }

  require every at, callee in callees {
    shares[at] == tree.weight_of_set(tree.paths_leaving(label, callee))
  }

  claim tree.weight_of_set(tree.paths_ending_in(label)) + shares.sum()
    == tree.weight_of_set(tree.paths_with(label))

  parts = callees.map(callee => tree.paths_leaving(label, callee))
  passing = tree.paths_where(path => path.has(label) and path.last() != label)
  prove every at in 0..tree.size() {
    every number, set in parts {
      set[at] == (last_callee_of(tree.path(at), label) == callees[number])
    }
  } by {
    one_last_callee(tree.path(at), label)
  }

  prove every at in 0..tree.size() {
    passing[at] == any set in parts { set[at] }
  } by {
    one_last_callee(tree.path(at), label)
    if last_callee_of(tree.path(at), label) is some(callee) {
      prove tree.paths_with_call(label, callee)[at]
      prove callees.find(callee) is some(number) and parts[number][at]
    }
  }

  parts_add_up(tree, parts, shares, passing)
  two_parts_add_up(tree.self_weights, tree.paths_ending_in(label), passing, tree.paths_with(label))
}
