// A slow and obvious model of a tree. It works each answer out from the list of weighted paths that
// the tree was made from, and never with the package's code.

import calltree { Change, Weight, Weights }
import ./inputs { Model }
import ./rounding_model { nearest, split }

// All that a tree says about one of its nodes.
pub data TreeNode { path: List<Int>, self_weight: Int, total: Int }

pub fn is_prefix(prefix: [Int], path: [Int]) -> Bool { path.first_items(prefix.size) == prefix }

pub fn weight_at(model: Model, wanted: [Int]) -> Int {
  model.sum(((path, weight)) => if path == wanted { weight } else { 0 })
}

pub fn total_under(model: Model, prefix: [Int]) -> Int {
  model.sum(((path, weight)) => if is_prefix(prefix, path) { weight } else { 0 })
}

// Returns a node for every prefix of every path, in dictionary order.
pub fn expected_nodes(model: Model) -> List<TreeNode> {
  var prefixes: List<List<Int>> = [[]]
  for (path, _) in model {
    for size in 0..=path.size { prefixes.push_unique(copy path[..size]) }
  }

  prefixes.sorted().map(prefix => TreeNode {
    path: prefix,
    self_weight: weight_at(model, prefix),
    total: total_under(model, prefix),
  })
}

// Returns the same nodes with the heaviest sibling first at every level, and ties by label.
pub fn heaviest_first_nodes(model: Model) -> List<TreeNode> {
  keyed = expected_nodes(model).map(node => {
    key = List.filled_by(
      node.path.size,
      at => (-total_under(model, node.path[..=at]), node.path[at]),
    )
    (key, node)
  })

  keyed.sorted_by(((key, _)) => key).map(((_, node)) => node)
}

// Returns the nodes of the tree in which each node's self weight has gone to `rewrite` of its path.
pub fn rewritten_nodes(model: Model, rewrite: fn([Int]) -> List<Int>) -> List<TreeNode> {
  expected_nodes(expected_nodes(model).map(node => (rewrite(node.path), Weight(node.self_weight))))
}

// Cuts each path before its first node whose total is less than `min_total`.
pub fn pruned_nodes(model: Model, min_total: Int) -> List<TreeNode> {
  rewritten_nodes(model, path => {
    var kept = copy path
    while not kept.is_empty() and total_under(model, kept) < min_total { _ = kept.pop() }
    kept
  })
}

pub fn inverted_nodes(model: Model) -> List<TreeNode> {
  weighted = model.filter(((_, weight)) => weight > 0)
  expected_nodes(weighted.map(((path, weight)) => (path.reversed(), weight)))
}

// Returns the nodes of a focus's tree, and of what it leaves out.
pub fn focused_nodes(model: Model, label: Int) -> (List<TreeNode>, List<TreeNode>) {
  var inside = Model(), outside = Model()
  for (path, weight) in model {
    if path.find(label) is some(first) {
      inside.push((copy path[first..], weight))
      outside.push((copy path[..first], 0))
    } else {
      outside.push((path, weight))
    }
  }

  (expected_nodes(inside), expected_nodes(outside))
}

pub fn without_loops(path: [Int]) -> List<Int> {
  var kept = List<Int>()
  for label in path {
    if kept.find(label) is some(first) { kept.truncate(first) }
    kept.push(label)
  }

  kept
}

pub fn without_repeats(path: [Int]) -> List<Int> {
  var kept = copy path
  kept.dedup()
  kept
}

// Rounds each scaled number to the nearest by itself, so the totals may not add up.
pub fn nearest_nodes(model: Model, numerator: Int, denominator: Int) -> List<TreeNode> {
  expected_nodes(model).map(node => TreeNode {
    path: node.path,
    self_weight: Int(nearest(node.self_weight, numerator, denominator)),
    total: Int(nearest(node.total, numerator, denominator)),
  })
}

pub fn scaled_nodes(model: Model, numerator: Int, denominator: Int) -> List<TreeNode> {
  source = expected_nodes(model)
  var scaled = nearest_nodes(model, numerator, denominator)
  for at, node in source {
    children = child_nodes(source, node.path)
    parts = [node.self_weight] + children.map(child => source[child].total)
    shares = split(parts, scaled[at].total, numerator, denominator)
    scaled[at].self_weight = shares[0]
    for i, child in children { scaled[child].total = shares[i + 1] }
  }

  scaled
}

// Returns the positions of the nodes that are one label below a path.
fn child_nodes(all: [TreeNode], path: [Int]) -> List<Int> {
  List<Int>
    .filled_by(all.size, at => at)
    .filter(at => all[at].path.size == path.size + 1 and is_prefix(path, all[at].path))
}

pub fn expected_changes(before: Model, after: Model) -> List<(List<Int>, Change)> {
  (before_nodes, after_nodes) = (expected_nodes(before), expected_nodes(after))
  expected_nodes(before + after).map(node => {
    change = Change {
      before: weights_in(before_nodes, node.path),
      after: weights_in(after_nodes, node.path),
    }

    (node.path, change)
  })
}

fn weights_in(nodes: [TreeNode], path: [Int]) -> Weights? {
  node = try nodes.first_where(node => node.path == path)
  Weights { self_weight: node.self_weight, total: node.total }
}
