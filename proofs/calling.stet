// Terms and lemmas for the proofs of calls.stet and make_table.stet.

part of calltree

// The label of a row, or none for the root.
spec fn Tree.label_in(self, row: Size?) -> L? {
  if row is some(at) and at < @shape.all_labels().size { @shape.all_labels()[at] } else { none }
}

spec fn Tree.are_rows(self, rows: [Size?]) -> Bool {
  rows.size == @size()
    and rows[root] is none
    and every at in 1..@size() { is_key(rows[at], @shape.number_of(at)) }
}

// `numbers` has the position in `calls` of the call that led to each node.
spec fn Tree.are_numbered(self, rows: [Size?], calls: [Call], numbers: [Size?]) -> Bool {
  @are_rows(rows)
    and are_keys(numbers, @size(), calls.size)
    and numbers[root] is none
    and (every call in calls {
      call.callee < @shape.all_labels().size
        and is_none_or_below(call.caller, @shape.all_labels().size)
    })
    and (every at in 1..@size() { numbers[at] is not none })
    and every number, call in calls { @is_number_of(rows, numbers, number, call) }
}

spec fn Tree.is_number_of(self, rows: [Size?], numbers: [Size?], number: Int, call: Call) -> Bool {
  rows.size == @size() and numbers.size == @size() and every at in 1..@size() {
    is_key(numbers[at], number)
      == (call.caller == rows[@shape.parent_of(at)] and call.callee == @shape.number_of(at))
  }
}

// A path ends in a row's label exactly if its node is in that row.
proof fn ends_in_row<L: Key + Ordered + Copy + Owned>(
  tree: Tree<L>,
  rows: [Size?],
  row: Size?,
  at: Int,
) {
  require tree.are_rows(rows),
    is_none_or_below(row, tree.shape.all_labels().size),
    0 <= at < tree.size()
  claim (tree.path(at).last() == tree.label_in(row)) == (rows[at] == row)
}

proof fn paths_with_label<L: Key + Ordered + Copy + Owned>(tree: Tree<L>, rows: [Size?], row: Int) {
  require tree.are_rows(rows), 0 <= row < tree.shape.all_labels().size
  claim tree.is_set_under(rows, row, tree.paths_with(tree.shape.all_labels()[row]))

  spec label = tree.shape.all_labels()[row]
  prove every at in 1..tree.size() {
    tree.path(at).has(label)
      == (tree.path(tree.shape.parent_of(at)).has(label) or tree.shape.label_of(at) == label)
  }
}

proof fn calls_of_longer<L: Key + Ordered + Copy + Owned>(
  path: [L],
  last: L,
  caller: L?,
  callee: L,
) {
  spec is_call = path.last() == caller and last == callee
  claim has_call(path + [last], caller, callee) == (has_call(path, caller, callee) or is_call)
  claim is_first_call_to(path + [last], caller, callee)
    == (is_first_call_to(path, caller, callee) or (is_call and not path.has(callee)))
  claim is_last_call_from(path + [last], caller, callee)
    == (last != caller and (is_last_call_from(path, caller, callee) or is_call))
}

// How a node's path differs from its parent's, for each of a call's three sets.
proof fn calls_of_child<L: Key + Ordered + Copy + Owned>(
  tree: Tree<L>,
  rows: [Size?],
  calls: [Call],
  numbers: [Size?],
  number: Int,
  at: Int,
) {
  require tree.are_numbered(rows, calls, numbers), 0 <= number < calls.size, 1 <= at < tree.size()

  spec caller = tree.label_in(calls[number].caller)
  spec callee = tree.shape.all_labels()[calls[number].callee]
  spec path = tree.path(at)
  spec above = tree.path(tree.shape.parent_of(at))
  spec is_call = is_key(numbers[at], number)
  claim has_call(path, caller, callee) == (has_call(above, caller, callee) or is_call)
  claim is_first_call_to(path, caller, callee)
    == (is_first_call_to(above, caller, callee) or (is_call and not above.has(callee)))
  claim is_last_call_from(path, caller, callee)
    == (rows[at] != calls[number].caller and (is_last_call_from(above, caller, callee) or is_call))

  ends_in_row(tree, rows, calls[number].caller, tree.shape.parent_of(at))
  calls_of_longer(above, tree.shape.label_of(at), caller, callee)
}

// A path is in a callee's share if that call was the nearest one from its caller, unless the path
// ends in the caller.
proof fn nearest_finds_last_call<L: Key + Ordered + Copy + Owned>(
  tree: Tree<L>,
  rows: [Size?],
  calls: [Call],
  numbers: [Size?],
  callers: [Size?],
  number: Int,
  row: Size,
  at: Int,
) {
  require tree.are_numbered(rows, calls, numbers), 0 <= number < calls.size, 0 <= at < tree.size()
  require calls[number].caller == row, callers.size == tree.size()
  require every node in 1..tree.size() { callers[node] == rows[tree.shape.parent_of(node)] }
  decreases at
  claim is_last_call_from(
    tree.path(at),
    tree.label_in(calls[number].caller),
    tree.shape.all_labels()[calls[number].callee],
  )
    == (rows[at] != row
      and is_key(numbers[ancestors.nearest_from(tree.shape, callers, at, row)], number))

  if at != root {
    calls_of_child(tree, rows, calls, numbers, number, at)
    nearest_finds_last_call(
      tree,
      rows,
      calls,
      numbers,
      callers,
      number,
      row,
      tree.shape.parent_of(at),
    )
  }
}

proof fn labels_of_paths<L: Key + Ordered + Copy + Owned>(tree: Tree<L>, label: L) {
  claim tree.shape.all_labels().has(label) == any path in tree.shape.paths() { path.has(label) }

  prove every at in 1..tree.size() { tree.path(at).has(tree.shape.label_of(at)) }
  prove every at in 0..tree.size() {
    if tree.path(at).has(label) { tree.shape.all_labels().has(label) }
  }
}

spec fn Tree.lists_call(self, calls: [WeighedCall], caller: L?, callee: L) -> Bool {
  any weighed in calls {
    @label_in(weighed.call.caller) == caller and @label_in(weighed.call.callee) == callee
  }
}

proof fn calls_of_paths<L: Key + Ordered + Copy + Owned>(
  tree: Tree<L>,
  calls: [WeighedCall],
  caller: L?,
  callee: L,
) {
  require tree.has_calls(calls)
  claim tree.paths_with_call(caller, callee).has(true) == tree.lists_call(calls, caller, callee)

  set = tree.paths_with_call(caller, callee)
  prove every weighed in calls {
    every at in 1..tree.size() {
      if tree.is_call_to(at, weighed.call) {
        set[at]
          == (set[tree.shape.parent_of(at)]
            or (tree.label_in(weighed.call.caller) == caller
              and tree.label_in(weighed.call.callee) == callee))
      }
    }
  } by {
    above = tree.path(tree.shape.parent_of(at))
    prove tree.path(at) == above + [tree.shape.label_of(at)]
    prove above.last() == tree.label_in(weighed.call.caller)
    calls_of_longer(above, tree.shape.label_of(at), caller, callee)
  }

  if not tree.lists_call(calls, caller, callee) {
    prove not set[root]
    prove every at in 0..tree.size() { not set[at] }
  }
}
