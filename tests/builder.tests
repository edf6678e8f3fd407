import calltree { Builder, TooHeavy, Tree }
import ./support/inputs { Frame, Label, Sample, model_of }
import ./support/readers { read_nodes }
import ./support/tree_model { expected_nodes }

test "a path's weight counts in its own self weight and in its prefixes' totals" {
  tree = Tree<Text>.of_paths([(["food", "bread"], 3), (["food"], 2), (["food", "bread"], 4)])
  food = try tree.find(["food"])
  expect food.label() == "food" and food.self_weight() == 2 and food.total() == 9
  expect tree.find(["food", "bread"])?.self_weight() == 7
  expect tree.find(["bread"]) is none and tree.size() == 3
}

test "an empty tree has only a root, which takes the weight of the empty path" {
  var builder = Builder<Text>.new()
  empty = builder.tree()
  expect empty.size() == 1 and empty.total() == 0 and empty.root().label() is none
  builder.add([], 5)
  expect builder.tree().root().self_weight() == 5 and empty.total() == 0
}

test "a path with no weight still gets its nodes" {
  expect Tree<Int>.of_paths([([1, 2], 0)]).find([1, 2])?.total() == 0
}

test "a path that would overflow the total is refused, and leaves no nodes behind" {
  var builder = Builder<Int>.new()
  builder.add([1], Int.max_value() - 1)
  before = builder.tree()
  expect builder.add([2, 3], 2) fails TooHeavy {}
  expect builder.tree() == before
  builder.add([2, 3], 1)
  expect builder.tree().total() == Int.max_value()
}

test "a record can be a label, and its order is the children's order" {
  frames = [
    Frame { file: "b", line: 1 },
    Frame { file: "a", line: 10 },
    Frame { file: "a", line: 9 },
  ]
  tree = Tree<Frame>.of_paths([([frames[0]], 1), ([frames[1]], 2), ([frames[2]], 3)])
  expect tree.root().children().map(child => child.total()) == [3, 2, 1]
}

test "a tree has the model's nodes and weights" (samples: List<Sample>, other: List<Label>) {
  tree = Tree<Int>.of_paths(model_of(samples))
  expected = expected_nodes(model_of(samples))
  expect read_nodes(tree) == expected and tree.size() == expected.size
  for node in expected { expect tree.find(node.path)?.total() == node.total }
  expect (tree.find(other) is not none) == expected.any(node => node.path == other)
}

test "trees are equal exactly when their nodes are" (a: List<Sample>, b: List<Sample>) {
  (first, second) = (Tree<Int>.of_paths(model_of(a)), Tree<Int>.of_paths(model_of(b)))
  expect (first == second) == (read_nodes(first) == read_nodes(second))
  expect first == Tree<Int>.of_paths(model_of(a).reversed())
}
