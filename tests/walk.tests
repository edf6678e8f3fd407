import calltree { Tree }
import ./support/inputs { Sample, model_of, tree_of }
import ./support/readers { walked_nodes }
import ./support/tree_model { expected_nodes, heaviest_first_nodes }

test "a walk visits each node once, in dictionary order" (samples: List<Sample>) {
  (tree, expected) = (tree_of(samples), expected_nodes(model_of(samples)))
  expect walked_nodes(tree, :by_label) == expected

  // That's also the order if none is given.
  var paths = List<List<Int>>()
  tree.walk((path, _) => paths.push(copy path))
  expect paths == expected.map(node => node.path)
}

test "a node knows its path and its parent" (samples: List<Sample>) {
  tree_of(samples).walk((path, node) => {
    expect node.path() == path and node.is_leaf() == node.children().is_empty()
    expect (node.parent() is none) == path.is_empty()
    if node.parent() is some(parent) { expect parent.path() == path[..path.size - 1] }
  })
}

test "heaviest first goes by totals at every level, and breaks ties by label" {
  tree = Tree<Text>.of_paths([(["c"], 4), (["a"], 4), (["b", "x"], 2), (["b", "y"], 3)])
  var visited = List<Text>()
  tree.walk((path, _) => visited.push(path.join("/")), :heaviest_first)
  expect visited == ["", "b", "b/y", "b/x", "a", "c"]
}

test "heaviest first agrees with sorting the model" (samples: List<Sample>) {
  expect walked_nodes(tree_of(samples), :heaviest_first) == heaviest_first_nodes(model_of(samples))
}

test "heaviest first tells apart totals of any size that differ by one" {
  light = each(0, 255, 1000, 1 << 16, 1 << 32, 1 << 53, Int.max_value() / 2)
  tree = Tree<Int>.of_paths([([1], light), ([2], light + 1)])
  expect walked_nodes(tree, :heaviest_first).map(node => node.path) == [[], [2], [1]]
}

data Found { total: Int }

test "a walk stops at its closure's first failure" {
  tree = Tree<Int>.of_paths([([1], 5), ([2], 6)])
  expect tree.walk((_, node) => if node.is_leaf() {
    fail Found { total: node.total() }
  }) fails Found { total: 5 }
}

test "the weighted paths leave out what the others imply" {
  tree = Tree<Int>.of_paths([([2, 1], 0), ([1, 2], 3), ([1], 0), ([], 1), ([1, 2], 1)])
  expect tree.weighted_paths() == [([], 1), ([1, 2], 4), ([2, 1], 0)]
  expect Tree<Int>.of_paths([]).weighted_paths().is_empty()
}

test "a tree's weighted paths rebuild it" (samples: List<Sample>) {
  tree = tree_of(samples)
  expect Tree<Int>.of_paths(tree.weighted_paths()) == tree
}

test "the weighted paths are in dictionary order, and none could be left out" (
  samples: List<Sample>,
) {
  tree = tree_of(samples)
  weighted = tree.weighted_paths()
  for at in 0..weighted.size {
    expect at == 0 or weighted[at - 1].0 < weighted[at].0
    expect Tree<Int>.of_paths(weighted[..at] + weighted[at + 1..]) != tree
  }
}
