import calltree { Tree }
import ./support/inputs { Label, Sample, model_of, tree_of }
import ./support/readers { read_nodes }
import ./support/tree_model { rewritten_nodes, without_loops, without_repeats }

fn collapse(path: Str) -> Text {
  tree = Tree<Char>.of_paths([(path.char_list(), 1)]).collapsed()
  weighted = tree.weighted_paths().filter(((_, weight)) => weight > 0)
  weighted[0].0.map(label => "{label}").join("")
}

expect collapse("aaab") == "ab" and collapse("abac") == "ac" and collapse("abab") == "ab"

// The first b is cut out with its loop, so the second isn't a recurrence.
expect collapse("abacb") == "acb" and collapse("abcad") == "ad"

test "the nodes of a loop that's cut out stay, with only their own weight" {
  collapsed = Tree<Char>.of_paths([("abac".char_list(), 7)]).collapsed()
  expect collapsed.weighted_paths() == [(['a', 'b'], 0), (['a', 'c'], 7)]
  both = Tree<Char>.of_paths([("abac".char_list(), 7), ("ab".char_list(), 2)]).collapsed()
  expect both.weighted_paths() == [(['a', 'b'], 2), (['a', 'c'], 7)]
}

test "a direct collapse leaves mutual recursion alone" {
  tree = Tree<Char>.of_paths([("aaba".char_list(), 2), ("aba".char_list(), 3)])
  expect tree.collapsed_direct().weighted_paths() == [("aba".char_list(), 5)]
}

test "collapsing cuts the loops out of each path" (samples: List<Sample>) {
  expect read_nodes(tree_of(samples).collapsed())
    == rewritten_nodes(model_of(samples), without_loops)
}

// Random paths seldom branch below a loop, where one branch could disturb the next.
test "collapsing is right for the tree of every path of up to five labels" {
  var samples = [Sample { path: [], weight: 1 }].list()
  for at in 0..341 {
    for label in 0..4 {
      samples.push(Sample {
        path: samples[at].path + [Label(label)],
        weight: u8(1 + samples.size % 251),
      })
    }
  }

  expect read_nodes(tree_of(samples).collapsed())
    == rewritten_nodes(model_of(samples), without_loops)
}

test "no label recurs afterward, and each keeps its self weight" (samples: List<Sample>) {
  collapsed = read_nodes(tree_of(samples).collapsed())
  for label in 0..4 {
    expect collapsed.all(node => node.path.count(other => other == label) <= 1)
    expect collapsed.filter(node => node.path.last() == label).sum(node => node.self_weight)
      == samples.filter(one => one.path.last() == Label(label)).sum(one => Int(one.weight))
  }
}

test "a direct collapse removes each path's repeats" (samples: List<Sample>) {
  expect read_nodes(tree_of(samples).collapsed_direct())
    == rewritten_nodes(model_of(samples), without_repeats)
}

// Returns each label with the one that leads straight to it, which is none at the top level.
fn calls(tree: Tree<Int>) -> List<(Int?, Int?)> {
  read_nodes(tree).map(node => (node.path.get(node.path.size - 2), node.path.last()))
}

test "neither collapse shows a call that never happened" (samples: List<Sample>) {
  tree = tree_of(samples)
  for collapsed in [tree.collapsed(), tree.collapsed_direct()] {
    expect calls(collapsed).all(call => calls(tree).has(call))
  }
}
