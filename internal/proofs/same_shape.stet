// A set of paths has only one Shape, which is what lets `==` compare trees field by field.

part of paths

pub proof fn same_paths_make_one_shape<L: Key + Ordered + Copy + Owned>(a: Shape<L>, b: Shape<L>) {
  require is_within(a, b), is_within(b, a)
  claim a == b

  labels_are_within(a, b)
  labels_are_within(b, a)
  same_first_steps(a, b, min(a.size(), b.size()))
  if a.size() < b.size() { next_step_is_no_earlier(b, a, a.size()) }
  if b.size() < a.size() { next_step_is_no_earlier(a, b, b.size()) }
  prove every parent in 0..a.size() + 1 { a.first_child[parent] == b.first_child[parent] } by {
    node = min(a.first_child[parent], b.first_child[parent])
    prove node == a.size() or (a.steps[node].parent < parent) == (b.steps[node].parent < parent)
  }
}

pub spec fn is_within<L: Key + Ordered + Copy + Owned>(a: Shape<L>, b: Shape<L>) -> Bool {
  every path in a.paths() { b.paths().has(path) }
}

proof fn labels_are_within<L: Key + Ordered + Copy + Owned>(a: Shape<L>, b: Shape<L>) {
  require is_within(a, b)
  claim every label in a.labels { b.labels.has(label) }

  prove every node in 1..a.size() { b.labels.has(a.labels[a.steps[node].label]) }
}

spec fn start_alike<L: Key + Ordered + Copy + Owned>(a: Shape<L>, b: Shape<L>, size: Int) -> Bool {
  1 <= size <= min(a.size(), b.size()) and every node in 0..size {
    a.steps[node] == b.steps[node] and a.paths()[node] == b.paths()[node]
  }
}

proof fn same_first_steps<L: Key + Ordered + Copy + Owned>(a: Shape<L>, b: Shape<L>, size: Int) {
  require is_within(a, b),
    is_within(b, a),
    a.labels == b.labels,
    1 <= size <= min(a.size(), b.size())
  decreases size
  claim start_alike(a, b, size)

  if size > 1 {
    same_first_steps(a, b, size - 1)
    next_step_is_no_earlier(a, b, size - 1)
    next_step_is_no_earlier(b, a, size - 1)
  }
}

// The other shape has the same step somewhere, and its steps are in order.
proof fn next_step_is_no_earlier<L: Key + Ordered + Copy + Owned>(
  a: Shape<L>,
  b: Shape<L>,
  node: Int,
) {
  require is_within(a, b), a.labels == b.labels, start_alike(a, b, node), node < a.size()
  claim node < b.size() and not comes_before(a.steps[node], b.steps[node])

  prove b.paths().has(a.paths()[node])
}
