// A slow and obvious model of a tree: the list of weighted paths that it was made from. It works
// nothing out with the package's code.

import calltree { Change, LabelTable, Node, Order, Tree, Weight, Weights }

// There are few labels, so that generated paths often overlap and recur.
pub type Label = Int where 0 <= it <= 3
pub data Sample { path: List<Label>, weight: u8 }

// All that a tree says about one of its nodes.
pub data TreeNode { path: List<Int>, self_weight: Int, total: Int }

pub type Model = List<(List<Int>, Weight)>

pub fn model_of(samples: [Sample]) -> Model {
  samples.map(sample => (sample.path.map(label => Int(label)), Weight(sample.weight)))
}

pub fn tree_of(samples: [Sample]) -> Tree<Int> { Tree<Int>.of_paths(model_of(samples)) }

pub fn is_prefix(prefix: [Int], path: [Int]) -> Bool { path.first_items(prefix.size) == prefix }

pub fn weight_at(model: Model, wanted: [Int]) -> Int {
  model.sum(((path, weight)) => if path == wanted { weight } else { 0 })
}

pub fn total_under(model: Model, prefix: [Int]) -> Int {
  model.sum(((path, weight)) => if is_prefix(prefix, path) { weight } else { 0 })
}

// Returns a node for every prefix of every path, in dictionary order.
pub fn expected_nodes(model: Model) -> List<TreeNode> {
  var prefixes: List<List<Int>> = [[]]
  for (path, _) in model {
    for size in 0..=path.size { prefixes.push_unique(copy path[..size]) }
  }

  prefixes.sorted().map(prefix => TreeNode {
    path: prefix,
    self_weight: weight_at(model, prefix),
    total: total_under(model, prefix),
  })
}

// Returns the same nodes with the heaviest sibling first at every level, and ties by label.
pub fn heaviest_first_nodes(model: Model) -> List<TreeNode> {
  keyed = expected_nodes(model).map(node => {
    key = List.filled_by(
      node.path.size,
      at => (-total_under(model, node.path[..=at]), node.path[at]),
    )
    (key, node)
  })

  keyed.sorted_by(((key, _)) => key).map(((_, node)) => node)
}

// Returns the nodes of the tree in which each node's self weight has gone to `rewrite` of its path.
pub fn rewritten_nodes(model: Model, rewrite: fn([Int]) -> List<Int>) -> List<TreeNode> {
  expected_nodes(expected_nodes(model).map(node => (rewrite(node.path), Weight(node.self_weight))))
}

// Cuts each path before its first node whose total is less than `min_total`.
pub fn pruned_nodes(model: Model, min_total: Int) -> List<TreeNode> {
  rewritten_nodes(model, path => {
    var kept = copy path
    while not kept.is_empty() and total_under(model, kept) < min_total { _ = kept.pop() }
    kept
  })
}

pub fn inverted_nodes(model: Model) -> List<TreeNode> {
  weighted = model.filter(((_, weight)) => weight > 0)
  expected_nodes(weighted.map(((path, weight)) => (path.reversed(), weight)))
}

// Returns the nodes of a focus's tree, and of what it leaves out.
pub fn focused_nodes(model: Model, label: Int) -> (List<TreeNode>, List<TreeNode>) {
  var inside = Model(), outside = Model()
  for (path, weight) in model {
    if path.find(label) is some(first) {
      inside.push((copy path[first..], weight))
      outside.push((copy path[..first], 0))
    } else {
      outside.push((path, weight))
    }
  }

  (expected_nodes(inside), expected_nodes(outside))
}

pub fn without_loops(path: [Int]) -> List<Int> {
  var kept = List<Int>()
  for label in path {
    if kept.find(label) is some(first) { kept.truncate(first) }
    kept.push(label)
  }

  kept
}

pub fn without_repeats(path: [Int]) -> List<Int> {
  var kept = copy path
  kept.dedup()
  kept
}

// Rounds each scaled number to the nearest by itself, so the totals may not add up.
pub fn nearest_nodes(model: Model, numerator: Int, denominator: Int) -> List<TreeNode> {
  expected_nodes(model).map(node => TreeNode {
    path: node.path,
    self_weight: Int(nearest(node.self_weight, numerator, denominator)),
    total: Int(nearest(node.total, numerator, denominator)),
  })
}

pub fn nearest(weight: Int, numerator: Int, denominator: Int) -> i128 {
  (i128(weight) * numerator + denominator / 2) / denominator
}

// Starts from the nearest numbers. While they don't add up to the total, it moves the one that's
// furthest out in that direction.
fn split(parts: [Int], total: Int, numerator: Int, denominator: Int) -> List<Int> {
  var shares = parts.map(part => Int(nearest(part, numerator, denominator)))
  loop {
    excess = shares.sum(share => i128(share)) - total
    if excess == 0 { return shares }
    errors = List.filled_by(parts.size, i => {
      (i128(shares[i]) * denominator - i128(parts[i]) * numerator, i)
    })

    (_, furthest) = errors.sorted()[if excess > 0 { parts.size - 1 } else { 0 }]
    shares[furthest] -= Int(excess.sign())
  }
}

pub fn scaled_nodes(model: Model, numerator: Int, denominator: Int) -> List<TreeNode> {
  source = expected_nodes(model)
  var scaled = nearest_nodes(model, numerator, denominator)
  for at, node in source {
    children = child_nodes(source, node.path)
    parts = [node.self_weight] + children.map(child => source[child].total)
    shares = split(parts, scaled[at].total, numerator, denominator)
    scaled[at].self_weight = shares[0]
    for i, child in children { scaled[child].total = shares[i + 1] }
  }

  scaled
}

// Returns the positions of the nodes that are one label below a path.
fn child_nodes(all: [TreeNode], path: [Int]) -> List<Int> {
  List<Int>
    .filled_by(all.size, at => at)
    .filter(at => all[at].path.size == path.size + 1 and is_prefix(path, all[at].path))
}

pub fn expected_changes(before: Model, after: Model) -> List<(List<Int>, Change)> {
  (before_nodes, after_nodes) = (expected_nodes(before), expected_nodes(after))
  expected_nodes(before + after).map(node => {
    change = Change {
      before: weights_in(before_nodes, node.path),
      after: weights_in(after_nodes, node.path),
    }

    (node.path, change)
  })
}

fn weights_in(nodes: [TreeNode], path: [Int]) -> Weights? {
  node = try nodes.first_where(node => node.path == path)
  Weights { self_weight: node.self_weight, total: node.total }
}

// Adds up the weights of the paths that `is_counted` picks.
pub fn weight_where(model: Model, is_counted: fn([Int]) -> Bool) -> Int {
  model.sum(((path, weight)) => if is_counted(path) { weight } else { 0 })
}

// Returns each label with its self weight and its total, in the order of the labels.
pub fn expected_label_rows(model: Model) -> List<(Int, Int, Int)> {
  labels_in(model).map(label => {
    self_weight = weight_where(model, path => path.last() == label)
    (label, self_weight, weight_where(model, path => path.has(label)))
  })
}

pub fn expected_label_changes(before: Model, after: Model) -> List<(Int, Change)> {
  labels_in(before + after).map(label => {
    (label, Change { before: label_weights(before, label), after: label_weights(after, label) })
  })
}

fn label_weights(model: Model, label: Int) -> Weights? {
  if not model.any(((path, _)) => path.has(label)) { return none }
  Weights {
    self_weight: weight_where(model, path => path.last() == label),
    total: weight_where(model, path => path.has(label)),
  }
}

// A caller or a callee. The label is none for the root.
pub data Link { label: Int?, total: Int, share: Int }

pub fn expected_callers(model: Model, label: Int) -> List<Link> {
  expected_links(model, path => {
    before = occurrences(path, label).map(at => path[..at].last())
    (before, before.first_items(1).map(caller => caller))
  })
}

pub fn expected_callees(model: Model, label: Int) -> List<Link> {
  expected_links(model, path => {
    after = occurrences(path, label).map(at => path.get(at + 1))
    (after.filter(next => next is not none), after.last_items(1).filter(next => next is not none))
  })
}

fn occurrences(path: [Int], label: Int) -> List<Int> {
  List<Int>.filled_by(path.size, at => at).filter(at => path[at] == label)
}

// `neighbors` returns all of a label's neighbors on a path, and the one, if any, that gets its
// share.
fn expected_links(model: Model, neighbors: fn([Int]) -> (List<Int?>, List<Int?>)) -> List<Link> {
  found = model.map(((path, weight)) => (neighbors(path), weight))
  links = Set.of(found.flat_map((((all, _), _)) => all)).keys().map(label => Link {
    label,
    total: found.sum((((all, _), weight)) => if all.has(label) { weight } else { 0 }),
    share: found.sum((((_, chosen), weight)) => if chosen.has(label) { weight } else { 0 }),
  })

  in_order(links)
}

fn in_order(links: [Link]) -> List<Link> {
  links.sorted_by(link => (-link.total, link.label is not none, link.label else 0))
}

fn labels_in(model: Model) -> List<Int> {
  Set.of(model.flat_map(((path, _)) => path)).keys().sorted()
}

// All that a table says. Its rows are in the order of their labels.
pub data Table { root_self_weight: Int, rows: List<TableRow> }

pub data TableRow {
  label: Int,
  self_weight: Int,
  total: Int,
  callers: List<Link>,
  callees: List<Link>,
}

pub fn Table.grand_total(self) -> Int { @root_self_weight + @rows.sum(row => row.self_weight) }

// Scales a table from only what a caller can read of it.
pub fn scaled_table(table: Table, numerator: Int, denominator: Int) -> Table {
  self_weights = split(
    [table.root_self_weight] + table.rows.map(row => row.self_weight),
    Int(nearest(table.grand_total(), numerator, denominator)),
    numerator,
    denominator,
  )

  rows = List.filled_by(table.rows.size, at => {
    (row, self_weight) = (table.rows[at], self_weights[at + 1])
    var total = Int(nearest(row.total, numerator, denominator))
    error = i128(total - self_weight) * denominator - i128(row.total - row.self_weight) * numerator
    if error.abs() >= denominator { total -= Int(error.sign()) }
    TableRow {
      label: row.label,
      self_weight,
      total,
      callers: scaled_links(row.callers, total, numerator, denominator),
      callees: scaled_links(row.callees, total - self_weight, numerator, denominator),
    }
  })

  Table { root_self_weight: self_weights[0], rows }
}

fn scaled_links(links: [Link], total: Int, numerator: Int, denominator: Int) -> List<Link> {
  by_label = links.sorted_by(link => (link.label is not none, link.label else 0))
  shares = split(by_label.map(link => link.share), total, numerator, denominator)
  in_order(List.filled_by(links.size, at => Link {
    label: by_label[at].label,
    total: Int(nearest(by_label[at].total, numerator, denominator)),
    share: shares[at],
  }))
}

// Returns what a caller finds by reading every row.
pub fn read_table(table: LabelTable<Int>) -> Table {
  Table {
    root_self_weight: table.root_self_weight,
    rows: table.rows().map(row => TableRow {
      label: row.label(),
      self_weight: row.self_weight(),
      total: row.total(),
      callers: row.callers()
        .map(each => Link { label: each.label, total: each.total, share: each.share }),
      callees: row.callees()
        .map(each => Link { label: each.label, total: each.total, share: each.share }),
    }),
  }
}

// Returns what a walk visits.
pub fn walked_nodes(tree: Tree<Int>, order: Order) -> List<TreeNode> {
  var visited = List<TreeNode>()
  tree.walk(order: order, visit: (path, node) => {
    visited.push(TreeNode { path: copy path, self_weight: node.self_weight(), total: node.total() })
  })

  visited
}

// Returns what a caller finds by following `children` from the root.
pub fn read_nodes(tree: Tree<Int>) -> List<TreeNode> { nodes_below(tree.root(), []) }

fn nodes_below(node: Node<Int>, path: List<Int>) -> List<TreeNode> {
  own = TreeNode { path, self_weight: node.self_weight(), total: node.total() }
  [own] + node.children().flat_map(child => {
    nodes_below(child, path + [child.label() else panic("only the root has no label")])
  })
}
