// Terms and lemmas about sets of a tree's paths, which the proofs of pruning and of tables share. A
// set is a Bool for each node.

part of calltree

type PathSets = ProofOnly<List<List<Bool>>>

spec fn Tree.paths_where(self, is_counted: fn([L]) -> Bool) -> List<Bool> {
  @shape.paths().map(path => is_counted(path))
}

spec fn Tree.weight_of_set(self, set: [Bool]) -> Int {
  require set.size == @size()

  sum_of_set(@self_weights, set, @size())
}

// Adds up the weights of the nodes before `end` that are in the set.
spec fn sum_of_set(weights: [Int], set: [Bool], end: Int) -> Int {
  require end <= weights.size, end <= set.size

  range_list(0, end).sum(at => if set[at] { weights[at] } else { 0 })
}

// The totals of the nodes before `end` whose parents are in the set.
spec fn sum_below_set<L: Key + Ordered + Copy + Owned>(
  tree: Tree<L>,
  set: [Bool],
  end: Int,
) -> Int {
  require set.size == tree.size(), end <= tree.size()

  range_list(1, end).sum(at => if set[tree.shape.parent_of(at)] { tree.totals[at] } else { 0 })
}

// The totals of any nodes are their self weights plus their children's totals.
proof fn totals_of_set<L: Key + Ordered + Copy + Owned>(tree: Tree<L>, set: [Bool], end: Int) {
  require set.size == tree.size(), 0 <= end <= tree.size()
  decreases end
  claim sum_of_set(tree.totals, set, end)
    == sum_of_set(tree.self_weights, set, end)
      + sum_below_set(tree, set, tree.shape.first_child[end])

  if end > 0 {
    totals_of_set(tree, set, end - 1)
    totals_of_children(tree, set, end - 1, tree.shape.first_child[end])
  }
}

proof fn totals_of_children<L: Key + Ordered + Copy + Owned>(
  tree: Tree<L>,
  set: [Bool],
  parent: Int,
  end: Int,
) {
  spec first = tree.shape.first_child[parent]

  require set.size == tree.size(), 0 <= parent < tree.size()
  require first <= end <= tree.shape.first_child[parent + 1]
  decreases end

  claim sum_below_set(tree, set, end)
    == sum_below_set(tree, set, first) + if set[parent] { tree.totals[first..end].sum() } else { 0 }

  if end > first { totals_of_children(tree, set, parent, end - 1) }
}
