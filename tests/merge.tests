import calltree { Builder, TooHeavy, Tree }
import ./support/inputs { Sample, model_of, tree_of }
import ./support/readers { read_nodes }
import ./support/tree_model { expected_nodes }

test "a merge adds the weights of shared paths, and keeps the others" {
  monday = Tree<Text>.of_paths([(["food"], 3), (["rent"], 0)])
  tuesday = Tree<Text>.of_paths([(["food"], 4), (["bus", "fare"], 2)])
  expect monday.merged(tuesday).weighted_paths()
    == [(["bus", "fare"], 2), (["food"], 7), (["rent"], 0)]
}

test "three trees merge to the tree of all their paths, in any order and grouping" (
  a: List<Sample>,
  b: List<Sample>,
  c: List<Sample>,
) {
  whole = tree_of(a + b + c)
  expect read_nodes(whole) == expected_nodes(model_of(a + b + c))
  trees = [tree_of(a), tree_of(b), tree_of(c)]
  for (x, y, z) in [(0, 1, 2), (0, 2, 1), (1, 0, 2), (1, 2, 0), (2, 0, 1), (2, 1, 0)] {
    expect trees[x].merged(trees[y]).merged(trees[z]) == whole
    expect trees[x].merged(trees[y].merged(trees[z])) == whole
  }
}

test "a builder takes trees and paths in any mix" (parts: List<(List<Sample>, Bool)>) {
  var builder = Builder<Int>.new(), all = List<Sample>()
  for (samples, is_tree) in parts {
    if is_tree {
      builder.add_tree(tree_of(samples))
    } else {
      for sample in samples { builder.add(sample.path, sample.weight) }
    }

    all.extend(samples)
  }

  expect builder.tree() == tree_of(all)
}

test "a tree that would overflow the total is refused whole" {
  heavy = Tree<Int>.of_paths([([1], Int.max_value() - 1)])
  light = Tree<Int>.of_paths([([0], 1), ([2], 1)])
  expect heavy.merged(light) fails TooHeavy {}
  var builder = Builder<Int>.new()
  builder.add_tree(heavy)
  expect builder.add_tree(light) fails TooHeavy {}
  expect builder.tree() == heavy
}
