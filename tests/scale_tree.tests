import calltree { ScaleError, Tree, Weight }
import ./support/checks { check_scaling }
import ./support/inputs { Sample, model_of, most, tree_of }
import ./support/readers { shown_nodes }

fn profile() -> Tree<Text> {
  Tree<Text>.of_paths([([], 3), (["main"], 30), (["main", "parse"], 60), (["main", "draw"], 90)])
}

test "a tree scales down and up" {
  expect shown_nodes(profile().scaled(1, 3))
    == [("", 1, 61), ("main", 10, 60), ("main draw", 30, 30), ("main parse", 20, 20)]
  expect profile().scaled(2, 6) == profile().scaled(1, 3)
  expect shown_nodes(profile().scaled(5, 3))
    == [("", 5, 305), ("main", 50, 300), ("main draw", 150, 150), ("main parse", 100, 100)]
}

test "a larger unit rounds each number to the nearest" {
  tree = Tree<Text>.of_paths([(["a"], 1400), (["a", "b"], 2700), (["c"], 5000)])
  expect shown_nodes(tree.scaled(1, 1000)) == [("", 0, 9), ("a", 1, 4), ("a b", 3, 3), ("c", 5, 5)]
}

test "a half rounds up, and a node that's left with no weight stays" {
  expect shown_nodes(Tree<Text>.of_paths([(["a"], 5)]).scaled(1, 2)) == [("", 0, 3), ("a", 3, 3)]
  expect shown_nodes(Tree<Text>.of_paths([(["a"], 1), (["b"], 9)]).scaled(1, 3))
    == [("", 0, 3), ("a", 0, 0), ("b", 3, 3)]
}

test "one changes nothing, and zero keeps only the paths" {
  expect profile().scaled(7, 7) == profile()
  expect shown_nodes(profile().scaled(0, 1))
    == [("", 0, 0), ("main", 0, 0), ("main draw", 0, 0), ("main parse", 0, 0)]
}

test "a denominator of 0 is refused" {
  numerator = Weight(each(0, 1, most))
  for tree in [profile(), Tree<Text>.of_paths([]), Tree<Text>.of_paths([(["a"], most)])] {
    expect tree.scaled(numerator, 0) fails :zero_denominator
  }
}

test "the largest weight scales exactly" {
  tree = Tree<Text>.of_paths([(["a"], most)])
  expect shown_nodes(tree.scaled(most, most))[1] == ("a", most, most)
  expect shown_nodes(tree.scaled(1, most))[1] == ("a", 1, 1)
  expect shown_nodes(tree.scaled(2, 3))[1] == ("a", 6148914691236517205, 6148914691236517205)
  expect tree.scaled(2, 1) fails :too_heavy
}

test "it's the rounded grand total that has to fit" {
  // This comes to a little over the largest weight, and rounds down to it.
  expect Tree<Text>.of_paths([(["a"], most - 1)]).scaled(most - 1, most - 2).total() == most

  // This comes to exactly a half over.
  expect Tree<Text>.of_paths([(["a"], 6148914691236517205)]).scaled(3, 2) fails :too_heavy

  // These halves wouldn't fit if they both rounded up.
  expect shown_nodes(Tree<Text>.of_paths([(["a"], 1), (["b"], 1)]).scaled(most, 2))
    == [("", 0, most), ("a", most / 2 + 1, most / 2 + 1), ("b", most / 2, most / 2)]
}

test "where the nearest numbers wouldn't add up, the largest fractional parts round up" {
  too_little = Tree<Text>.of_paths([(["a"], 93), (["b"], 4), (["c"], 2)])
  expect shown_nodes(too_little.scaled(1, 10))
    == [("", 0, 10), ("a", 9, 9), ("b", 1, 1), ("c", 0, 0)]
  too_much = Tree<Text>.of_paths([(["a"], 96), (["b"], 7), (["c"], 8)])
  expect shown_nodes(too_much.scaled(1, 10)) == [("", 0, 11), ("a", 9, 9), ("b", 1, 1), ("c", 1, 1)]
}

test "a tie goes to the self weight, and then by label" {
  tree = Tree<Text>.of_paths([(["b"], 1), (["a"], 1), ([], 1)])
  expect shown_nodes(tree.scaled(1, 3)) == [("", 1, 1), ("a", 0, 0), ("b", 0, 0)]
  expect shown_nodes(tree.scaled(1, 2)) == [("", 1, 2), ("a", 1, 1), ("b", 0, 0)]
}

test "a total that rounds the other way takes its descendants with it" {
  tree = Tree<Text>.of_paths([(["a"], 1), (["b", "c"], 1)])
  expect shown_nodes(tree.scaled(1, 2)) == [("", 0, 1), ("a", 1, 1), ("b", 0, 0), ("b c", 0, 0)]
}

expect "{ScaleError.zero_denominator}" == "the denominator is 0"
expect "{ScaleError.too_heavy}" == "the total weight would be more than 9223372036854775807"

test "scaling agrees with the model" (samples: List<Sample>, numerator: u8, denominator: u8) {
  check_scaling(model_of(samples), numerator, denominator)
}

test "a fraction of any size agrees with the model" (
  samples: List<Sample>,
  numerator: Weight,
  denominator: Weight,
) {
  check_scaling(model_of(samples), numerator, denominator)
}

test "only the tree and the fraction's value matter" (samples: List<Sample>, extra: u32) {
  (numerator, denominator) = (Weight(each(1, 5)), Weight(each(2, 3, 100)))
  factor = Int(extra) + 1
  expect tree_of(samples).scaled(numerator, denominator)
    == tree_of(samples.reversed()).scaled(numerator * factor, denominator * factor)
}
