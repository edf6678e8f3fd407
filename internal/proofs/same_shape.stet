// A set of paths has only one Shape, which is what lets `==` compare trees field by field.

part of paths

pub proof fn same_paths_make_one_shape<L: Key + Ordered + Copy + Owned>(a: Shape<L>, b: Shape<L>) {
  require is_within(a, b), is_within(b, a)
  claim a == b

  labels_are_within(a, b)
  labels_are_within(b, a)
  same_members_sorted(a.labels, b.labels, (x, y) => x < y)
  same_first_steps(a, b, min(a.size(), b.size()))
  if a.size() < b.size() { next_step_is_no_earlier(b, a, a.size()) }
  if b.size() < a.size() { next_step_is_no_earlier(a, b, b.size()) }
  prove a.steps == b.steps
  prove every parent in 0..a.size() + 1 { a.first_child[parent] == b.first_child[parent] } by {
    node = min(a.first_child[parent], b.first_child[parent])
    prove node == a.size() or (a.steps[node].parent < parent) == (b.steps[node].parent < parent)
  }
}

pub spec fn is_within<L: Key + Ordered + Copy + Owned>(a: Shape<L>, b: Shape<L>) -> Bool {
  every path in a.paths() { b.paths().has(path) }
}

proof fn labels_are_within<L: Key + Ordered + Copy + Owned>(a: Shape<L>, b: Shape<L>) {
  require is_within(a, b)
  claim every label in a.labels { b.labels.has(label) }

  prove every node in 1..a.size() { b.labels.has(a.labels[a.steps[node].label]) } by {
    if b.paths().find(a.paths()[node]) is some(other) { same_last_step(a, node, b, other) }
  }
}

proof fn same_last_step<L: Key + Ordered + Copy + Owned>(
  a: Shape<L>,
  node: Int,
  b: Shape<L>,
  other: Int,
) {
  require root < node < a.size(), 0 <= other < b.size(), a.paths()[node] == b.paths()[other]
  claim other != root and a.labels[a.steps[node].label] == b.labels[b.steps[other].label]
  claim a.paths()[a.steps[node].parent] == b.paths()[b.steps[other].parent]

  path = a.paths()[node]
  prove path[..path.size - 1] == a.paths()[a.steps[node].parent]
  prove path[path.size - 1] == a.labels[a.steps[node].label]
}

spec fn start_alike<L: Key + Ordered + Copy + Owned>(a: Shape<L>, b: Shape<L>, size: Int) -> Bool {
  1 <= size <= min(a.size(), b.size()) and every node in 0..size {
    a.steps[node] == b.steps[node] and a.paths()[node] == b.paths()[node]
  }
}

proof fn same_first_steps<L: Key + Ordered + Copy + Owned>(a: Shape<L>, b: Shape<L>, size: Int) {
  require is_within(a, b),
    is_within(b, a),
    a.labels == b.labels,
    1 <= size <= min(a.size(), b.size())
  decreases size
  claim start_alike(a, b, size)

  if size > 1 {
    same_first_steps(a, b, size - 1)
    next_step_is_no_earlier(a, b, size - 1)
    next_step_is_no_earlier(b, a, size - 1)
    prove a.steps[size - 1] == b.steps[size - 1]
  }
}

// The other shape has the same step somewhere, and its steps are in order.
proof fn next_step_is_no_earlier<L: Key + Ordered + Copy + Owned>(
  a: Shape<L>,
  b: Shape<L>,
  node: Int,
) {
  require is_within(a, b), a.labels == b.labels, start_alike(a, b, node), node < a.size()
  claim node < b.size() and not comes_before(a.steps[node], b.steps[node])

  prove b.paths().has(a.paths()[node])

  if b.paths().find(a.paths()[node]) is some(other) {
    same_last_step(a, node, b, other)
    prove other >= node and b.steps[other] == a.steps[node]
  }
}
