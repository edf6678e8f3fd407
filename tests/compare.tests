import calltree { Change, Tree, Weights }
import ./support/inputs { Sample, model_of, parsed, tree_of }
import ./support/tree_model { expected_changes, total_under, weight_at }

test "a comparison shows what grew, went and came" {
  before = Tree<Text>.of_paths([(["food"], 2), (["food", "tea"], 3), (["rent"], 0)])
  after = Tree<Text>.of_paths([(["food", "tea"], 9), (["bus"], 1)])
  changes = before.compare(after)
  expect changes.map(
    ((path, change)) => (path.join("/"), change.self_change(), change.total_change())
  ) == [("", 0, 5), ("bus", 1, 1), ("food", -2, 4), ("food/tea", 6, 6), ("rent", 0, 0)]
  expect changes[4].1 == Change { before: Weights { self_weight: 0, total: 0 }, after: none }
}

test "an empty tree still has a root to compare" {
  (before, after) = (Weights { self_weight: 7, total: 7 }, Weights { self_weight: 0, total: 0 })
  expect parsed([("", 7)]).compare(parsed([])) == [([], Change { before, after })]
}

test "the heaviest trees can be compared, though they couldn't be merged" {
  before = Tree<Int>.of_paths([([1], Int.max_value())])
  after = Tree<Int>.of_paths([([2], Int.max_value())])
  expect before.compare(after).map(((_, change)) => change.total_change())
    == [0, -Int.max_value(), Int.max_value()]
}

test "each path of either tree appears once, with its weights in both" (
  a: List<Sample>,
  b: List<Sample>,
) {
  changes = tree_of(a).compare(tree_of(b))
  expect changes == expected_changes(model_of(a), model_of(b))
  expect changes.sum(((_, change)) => change.self_change())
    == total_under(model_of(b), []) - total_under(model_of(a), [])
}

test "a path's changes are its weights after, less its weights before" (
  a: List<Sample>,
  b: List<Sample>,
) {
  for (path, change) in tree_of(a).compare(tree_of(b)) {
    expect change.self_change() == weight_at(model_of(b), path) - weight_at(model_of(a), path)
    expect change.total_change() == total_under(model_of(b), path) - total_under(model_of(a), path)
  }
}

data Slower { by: Int }

test "a comparison stops at its closure's first failure" {
  before = Tree<Int>.of_paths([([1], 5), ([2], 5), ([3], 5)])
  after = Tree<Int>.of_paths([([1], 5), ([2], 7), ([3], 9)])
  expect before.compare_each(after, (_, change) => {
    if change.self_change() > 0 { fail Slower { by: change.self_change() } }
  }) fails Slower { by: 2 }
}
