import calltree { Tree }
import ./support/inputs { Sample, model_of, tree_of }
import ./support/readers { read_nodes }
import ./support/tree_model { inverted_nodes }

test "an inverted tree shows who leads to each label" {
  tree = Tree<Text>.of_paths([
    (["main", "parse", "alloc"], 3),
    (["main", "draw", "alloc"], 4),
    (["main", "draw"], 2),
    (["main", "idle"], 0),
    ([], 1),
  ])

  inverted = tree.inverted()
  expect inverted.root().children().map(child => (child.path(), child.total()))
    == [(["alloc"], 7), (["draw"], 2)]
  expect inverted.find(["alloc", "draw"])?.total() == 4
  expect inverted.root().self_weight() == 1 and inverted.total() == 10
}

test "inverting reverses the weighted paths, and twice restores them" (samples: List<Sample>) {
  inverted = tree_of(samples).inverted()
  expect read_nodes(inverted) == inverted_nodes(model_of(samples))
  expect inverted.inverted() == tree_of(samples.filter(sample => sample.weight > 0))
}
