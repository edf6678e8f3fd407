// The other tests' generated trees have four labels, short paths and light weights. These try each
// operation against the same model on the trees that those leave out.

import calltree { Builder, Tree, Weight }
import random
import ./support/checks { check_scaling, check_table, check_table_scaling }
import ./support/inputs { Model }
import ./support/readers { read_nodes, walked_nodes }
import ./support/table_model { expected_label_changes }
import ./support/tree_model {
  expected_changes, expected_nodes, focused_nodes, heaviest_first_nodes, inverted_nodes,
  pruned_nodes, rewritten_nodes, without_loops, without_repeats,
}

// Paths are drawn from `labels` labels, and weights from 0 to `heaviest`.
table Kind | paths: Size | longest: Size | labels: Int | heaviest: Int {
  wide     | 400         | 1             | 600         | 3
  bushy    | 250         | 3             | 24          | 5000
  deep     | 3           | 90            | 90          | 5000
  looping  | 3           | 90            | 5           | 3
  heavy    | 60          | 3             | 6           | 50_000_000_000_000_000
}

fn draw(kind: Kind, edit rng: random.Rng) -> Model {
  // The labels are of any sign and size, and aren't first seen in order.
  labels = List.filled_by(Size(kind.labels), _ => Int.wrap(rng.next()) >> rng.below(56))
  var paths = Model()
  for _ in 0..kind.paths {
    // Starting from part of another path makes branches far from the root.
    start = if rng.choice(paths) is some((other, _)) { other } else { [] }
    var path = copy start[..rng.below(start.size + 1)]
    path.truncate(kind.longest - 1)
    for _ in 0..rng.between(1, kind.longest - path.size) {
      path.push(labels[rng.below(labels.size)])
    }

    paths.push((path, Weight(rng.between(0, kind.heaviest))))
  }

  paths
}

// Returns a path's label, or 0 if it has none.
fn some_label(paths: Model, edit rng: random.Rng) -> Int {
  rng.choice(paths.flat_map(((path, _)) => path)) else 0
}

test "every path is found, and no other" (seed: u64) {
  var rng = random.new(seed)
  paths = draw(each(Kind.all), edit rng)
  tree = Tree<Int>.of_paths(paths)
  expected = expected_nodes(paths)
  expect read_nodes(tree) == expected
  for node in expected {
    found = try tree.find(node.path)
    expect (found.path(), found.self_weight(), found.total())
      == (node.path, node.self_weight, node.total)

    // Labels that are next to a real one are where a search would go wrong.
    last = node.path.last() else continue
    for label in [last -% 1, last +% 1] {
      near = node.path[..node.path.size - 1] + [label]
      expect (tree.find(near) is not none) == expected.any(other => other.path == near)
    }
  }

  expect Tree<Int>.of_paths(tree.weighted_paths()) == tree
}

test "both walks agree with the model" (seed: u64) {
  var rng = random.new(seed)
  paths = draw(each(Kind.all), edit rng)
  tree = Tree<Int>.of_paths(paths)
  expect walked_nodes(tree, :by_label) == expected_nodes(paths)
  expect walked_nodes(tree, :heaviest_first) == heaviest_first_nodes(paths)
}

test "any split of the paths merges back in any order" (seed: u64) {
  var rng = random.new(seed)
  var paths = draw(each(Kind.all), edit rng)
  expected = expected_nodes(paths)
  whole = Tree<Int>.of_paths(paths)
  rng.shuffle(edit paths)
  var builder = Builder<Int>.new(), merged = Tree<Int>.of_paths([])
  for chunk in paths.chunks(rng.between(1, paths.size / 2) + paths.size / 10) {
    piece = Tree<Int>.of_paths(chunk)
    builder.add_tree(piece)
    merged = if rng.chance(0.5) { merged.merged(piece) } else { piece.merged(merged) }
  }

  expect read_nodes(merged) == expected and merged == whole and builder.tree() == whole
}

test "pruning agrees with the model" (seed: u64) {
  var rng = random.new(seed)
  kind = each(Kind.all)
  paths = draw(kind, edit rng)
  tree = Tree<Int>.of_paths(paths)

  // The threshold is some node's total, or just over it.
  min_total = (try rng.choice(read_nodes(tree))).total + rng.below(2)
  expect read_nodes(tree.pruned(min_total)) == pruned_nodes(paths, min_total)
  depth = rng.between(0, kind.longest)
  expect read_nodes(tree.pruned_to_depth(depth))
    == rewritten_nodes(paths, path => copy path.first_items(depth))
  label = some_label(paths, edit rng)
  expect read_nodes(tree.pruned_where(node => node.label() == label))
    == rewritten_nodes(paths, path => copy path[..path.find(label) else path.size])
}

test "inverting, focusing and collapsing agree with the model" (seed: u64) {
  var rng = random.new(seed)
  paths = draw(each(Kind.all), edit rng)
  tree = Tree<Int>.of_paths(paths)
  expect read_nodes(tree.inverted()) == inverted_nodes(paths)
  label = some_label(paths, edit rng)
  focus = tree.focused(label)
  expect (read_nodes(focus.tree), read_nodes(focus.left_out)) == focused_nodes(paths, label)
  expect read_nodes(tree.collapsed()) == rewritten_nodes(paths, without_loops)
  expect read_nodes(tree.collapsed_direct()) == rewritten_nodes(paths, without_repeats)
}

test "a comparison agrees with the model" (seed: u64) {
  var rng = random.new(seed)
  paths = draw(each(Kind.all), edit rng)
  before = paths.filter(_ => rng.chance(0.7))
  after = paths.filter(_ => rng.chance(0.7))
  expect Tree<Int>.of_paths(before).compare(Tree<Int>.of_paths(after))
    == expected_changes(before, after)
  expect Tree<Int>.of_paths(before).label_table().compare(Tree<Int>.of_paths(after).label_table())
    == expected_label_changes(before, after)
}

test "a table by label agrees with the model" (seed: u64) {
  var rng = random.new(seed)
  check_table(draw(each(Kind.all), edit rng))
}

test "scaling agrees with the model" (seed: u64) {
  var rng = random.new(seed)
  paths = draw(each(Kind.all), edit rng)

  // Small terms make ties, and large ones make products that don't fit in an Int.
  largest = try rng.choice([7, 5000, Int.max_value()])
  check_scaling(paths, Weight(rng.between(1, largest)), Weight(rng.between(1, largest)))
}

test "scaling a table agrees with the model, and so does scaling it again" (seed: u64) {
  var rng = random.new(seed)
  var table = Tree<Int>.of_paths(draw(each(Kind.all), edit rng)).label_table()
  for _ in 0..2 {
    largest = try rng.choice([7, 5000, Int.max_value()])
    (numerator, denominator) = (Weight(rng.between(1, largest)), Weight(rng.between(1, largest)))
    if check_table_scaling(table, numerator, denominator) is some(scaled) { table = scaled }
  }
}
