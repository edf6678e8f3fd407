// The code moves each pruned node's self weight to its *heir*, which is the nearest node above it
// that survives. These lemmas show that that's the same as moving each pruned child's total.

part of calltree

// These say which of the first nodes survive, and give their heirs. A survivor is its own heir.
spec fn are_heirs<L: Key + Ordered + Copy + Owned>(
  tree: Tree<L>,
  survives: [Bool],
  heirs: [Int],
) -> Bool {
  1 <= heirs.size <= tree.size()
    and survives.size == heirs.size
    and survives[root]
    and heirs[root] == root
    and (every at, heir in heirs { 0 <= heir <= at and survives[heir] })
    and every at in 1..heirs.size {
      parent = tree.shape.parent_of(at)
      if survives[at] { survives[parent] and heirs[at] == at } else { heirs[at] == heirs[parent] }
    }
}

// Each of the first nodes has its heir's path in the table, which has only survivors' paths.
spec fn is_partly_pruned<L: Key + Ordered + Copy + Owned>(
  tree: Tree<L>,
  table: PathTable<L>,
  targets: [Size],
  survives: [Bool],
  heirs: [Int],
) -> Bool {
  heirs.size == targets.size
    and are_heirs(tree, survives, heirs)
    and (every at, target in targets {
      target < table.size() and table.paths()[target] == tree.path(heirs[at])
    })
    and every path in table.paths() {
      any at in 0..targets.size { survives[at] and path == tree.path(at) }
    }
}

proof fn heirs_make_a_pruning<L: Key + Ordered + Copy + Owned>(
  pruned: Tree<L>,
  tree: Tree<L>,
  survives: [Bool],
  heirs: [Int],
  moved: [List<L>],
) {
  require are_heirs(tree, survives, heirs), heirs.size == tree.size(), moved.size == tree.size()
  require every at in 0..tree.size() {
    pruned.has(tree.path(at)) == survives[at] and moved[at] == tree.path(heirs[at])
  }

  require every path: List<L> {
    if pruned.has(path) { tree.has(path) }
  }

  require every path: List<L> {
    pruned.weight_of(path) == weight_on(path, moved, tree.self_weights)
  }

  claim pruned.is_pruning_of(tree)

  prove every at in 0..tree.size() {
    if survives[at] {
      pruned.weight_of(tree.path(at))
        == tree.self_weights[at] + pruned.lost_below(tree, at, tree.size())
    }
  } by {
    is_inherited = range_list(0, tree.size()).map(node => heirs[node] == at and node != at)
    sum_differs_at(
      range_list(0, tree.size()),
      at,
      node => contribution(tree.path(at), moved, tree.self_weights, node),
      node => if is_inherited[node] { tree.self_weights[node] } else { 0 },
    )
    prove weight_on(tree.path(at), moved, tree.self_weights)
      == tree.self_weights[at] + sum_of_set(tree.self_weights, is_inherited, tree.size())
    totals_of_set(tree, is_inherited, tree.size())
    totals_of_inherited(pruned, tree, at, is_inherited, tree.size())
  }
}

// A node that `at` inherits from is either its own pruned child, or the child of another such node.
proof fn totals_of_inherited<L: Key + Ordered + Copy + Owned>(
  pruned: Tree<L>,
  tree: Tree<L>,
  at: Int,
  is_inherited: [Bool],
  end: Int,
) {
  require is_inherited.size == tree.size(), 1 <= end <= tree.size(), 0 <= at < tree.size()
  require not is_inherited[root], not is_inherited[at]
  require every child in 1..tree.size() {
    parent = tree.shape.parent_of(child)
    is_inherited[child]
      == (is_inherited[parent] or (parent == at and not pruned.has(tree.path(child))))
  }

  decreases end
  claim sum_of_set(tree.totals, is_inherited, end)
    == sum_below_set(tree, is_inherited, end) + pruned.lost_below(tree, at, end)

  if end > 1 { totals_of_inherited(pruned, tree, at, is_inherited, end - 1) }
}

proof fn child_is_no_heavier<L: Key + Ordered + Copy + Owned>(tree: Tree<L>, at: Int) {
  require root < at < tree.size()
  claim tree.totals[at] <= tree.totals[tree.shape.parent_of(at)]
}
