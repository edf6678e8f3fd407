import calltree { Tree }
import sim
import tasks
import ./support/inputs { Label, Sample, model_of, tree_of }
import ./support/readers { read_nodes }
import ./support/tree_model {
  expected_nodes, is_prefix, pruned_nodes, rewritten_nodes, total_under,
}

fn spending() -> Tree<Text> {
  Tree<Text>.of_paths([(["food", "bread"], 5), (["food", "salt", "sea"], 4), (["gum"], 1)])
}

test "pruned weight goes to the surviving parent, and a node at the threshold stays" {
  expect spending().pruned(5).weighted_paths() == [([], 1), (["food"], 4), (["food", "bread"], 5)]
  expect spending().pruned(0) == spending()
}

test "the root survives any pruning" {
  expect spending().pruned(Int.max_value()).weighted_paths() == [([], 10)]
  expect spending().pruned_to_depth(0).weighted_paths() == [([], 10)]
  expect spending().pruned_to_depth(1 << 50) == spending()
}

test "the largest Int can stand for no limit on depth" {
  expect spending().pruned_to_depth(Int.max_value()) == spending()
}

test "a negative depth panics" (samples: List<Sample>) {
  tree = tree_of(samples)
  depth = tree.root().path().size - 1  // This is -1, but only once the test runs.
  sim.allow_panics(1)
  expect tasks.isolated(() => tree.pruned_to_depth(depth).size()) fails tasks.StopReport {
    reason: :panic,
    ..,
  }
}

test "only the children of survivors are asked about" {
  var asked = List<Text>()
  _ = spending().pruned_where(node => {
    asked.push(node.path().join("/"))
    node.label() == "food"
  })

  expect asked == ["food", "gum"]
}

test "pruning by weight cuts each path before its first light node" (
  samples: List<Sample>,
  min_total: u8,
) {
  expect read_nodes(tree_of(samples).pruned(min_total))
    == pruned_nodes(model_of(samples), min_total)
}

test "pruning by depth shortens each path" (samples: List<Sample>, depth: u8) {
  expect read_nodes(tree_of(samples).pruned_to_depth(depth))
    == rewritten_nodes(model_of(samples), path => copy path.first_items(depth))
}

test "a limit can be any Int that isn't negative" (samples: List<Sample>, bits: u64) {
  limit = Int(bits >> each(1, 4, 8, 32, 56, 62))
  (tree, paths) = (tree_of(samples), model_of(samples))
  expect read_nodes(tree.pruned(limit)) == pruned_nodes(paths, limit)
  expect read_nodes(tree.pruned_to_depth(limit))
    == rewritten_nodes(paths, path => copy path[..min(limit, path.size)])
}

test "pruning a label cuts each path before it, and survivors keep their totals" (
  samples: List<Sample>,
  label: Label,
) {
  pruned = read_nodes(tree_of(samples).pruned_where(node => node.label() == label))
  expect pruned
    == rewritten_nodes(model_of(samples), path => copy path[..path.find(label) else path.size])
  for node in pruned {
    expect node.total == total_under(model_of(samples), node.path)
  }
}

// The answers are handed out in turn, so asking about a node twice or out of place would show.
test "a test with state is asked once about each child of a survivor, and is obeyed" (
  samples: List<Sample>,
  answers: List<Bool>,
) {
  var asked = List<List<Int>>(), picked = List<List<Int>>()
  pruned = tree_of(samples).pruned_where(node => {
    is_picked = answers.get(asked.size) == true
    asked.push(node.path())
    if is_picked { picked.push(node.path()) }
    is_picked
  })

  paths = model_of(samples)
  survivors = rewritten_nodes(paths, path => {
    var kept = copy path
    while picked.any(gone => is_prefix(gone, kept)) { _ = kept.pop() }
    kept
  })

  expect read_nodes(pruned) == survivors
  for node in survivors { expect node.total == total_under(paths, node.path) }
  expect asked.sorted() == expected_nodes(paths)[1..]
    .map(node => node.path)
    .filter(path => { survivors.any(node => node.path == path[..path.size - 1]) })
}
