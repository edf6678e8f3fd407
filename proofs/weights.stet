// Lemmas about the weight that's on a path.

part of calltree

// What one position adds to the sum in `weight_on`.
spec fn contribution<L: Exact>(path: [L], paths: [List<L>], weights: [Int], at: Int) -> Int {
  if 0 <= at < paths.size and at < weights.size and paths[at] == path { weights[at] } else { 0 }
}

proof fn weight_after_adding<L: Key + Ordered + Copy + Owned>(
  paths: [List<L>],
  weights: [Int],
  after: [Int],
  at: Int,
) {
  require paths.size == weights.size == after.size, 0 <= at < paths.size
  require every other in 0..paths.size { other == at or after[other] == weights[other] }
  claim every path: List<L> {
    weight_on(path, paths, after)
      == weight_on(path, paths, weights)
        + if path == paths[at] { after[at] - weights[at] } else { 0 }
  } by {
    sum_differs_at(
      range_list(0, paths.size),
      at,
      i => contribution(path, paths, weights, i),
      i => contribution(path, paths, after, i),
    )
  }
}

proof fn weight_of_one_more<L: Key + Ordered + Copy + Owned>(
  paths: [List<L>],
  weights: [Int],
  at: Int,
) {
  require paths.size == weights.size, 0 <= at < paths.size
  claim every path: List<L> {
    weight_on(path, paths[..at + 1], weights[..at + 1])
      == weight_on(path, paths[..at], weights[..at])
        + if path == paths[at] { weights[at] } else { 0 }
  }
}

// More paths change nothing if they have no weight.
proof fn weight_of_new_paths<L: Key + Ordered + Copy + Owned>(
  paths: [List<L>],
  weights: [Int],
  more_paths: [List<L>],
  more_weights: [Int],
) {
  require paths.size == weights.size, more_paths.size == more_weights.size
  require paths.is_prefix_of(more_paths), weights.is_prefix_of(more_weights)
  require every at in weights.size..more_weights.size { more_weights[at] == 0 }
  decreases more_paths.size
  claim every path: List<L> {
    weight_on(path, more_paths, more_weights) == weight_on(path, paths, weights)
  }

  if more_paths.size > paths.size {
    last = more_paths.size - 1
    weight_of_new_paths(paths, weights, more_paths[..last], more_weights[..last])
  }
}

// No other node has the same path.
proof fn weight_of_node<L: Key + Ordered + Copy + Owned>(tree: Tree<L>, at: Int) {
  require 0 <= at < tree.size()
  claim tree.weight_of(tree.shape.paths()[at]) == tree.self_weights[at]
}

proof fn same_shape_and_weights<L: Key + Ordered + Copy + Owned>(a: Tree<L>, b: Tree<L>) {
  require a.shape == b.shape, every path: List<L> { a.weight_of(path) == b.weight_of(path) }
  claim a == b

  prove every at in 0..a.size() { a.self_weights[at] == b.self_weights[at] } by {
    weight_of_node(a, at)
    weight_of_node(b, at)
  }

  same_totals(a, b, root)
}

proof fn same_totals<L: Key + Ordered + Copy + Owned>(a: Tree<L>, b: Tree<L>, from: Int) {
  require a.shape == b.shape, a.self_weights == b.self_weights, 0 <= from <= a.size()
  decreases a.size() - from
  claim every at in from..a.size() { a.totals[at] == b.totals[at] }

  if from < a.size() {
    same_totals(a, b, from + 1)
    (first, end) = (a.shape.first_child[from], a.shape.first_child[from + 1])
    prove a.totals[first..end] == b.totals[first..end]
  }
}

// A node's total fits in the grand total, and takes the place of its children's, which are those
// from `first` to `end`.
proof fn one_more_total(self_weights: [Weight], totals: [Weight], node: Int, first: Int, end: Int) {
  require 0 <= node < first <= end <= totals.size == self_weights.size
  require totals[node + 1..end].sum() == self_weights[node + 1..].sum()

  spec total = self_weights[node] + totals[first..end].sum()
  claim total <= self_weights.sum()
  claim total + totals[node + 1..first].sum() == self_weights[node..].sum()
}
