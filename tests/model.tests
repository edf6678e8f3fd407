// A slow and obvious model of a tree: the list of weighted paths that it was made from. It works
// nothing out with the package's code.

import calltree { Node, Tree, Weight }

// There are few labels, so that generated paths often overlap and recur.
pub type Label = Int where 0 <= it <= 3
pub data Sample { path: List<Label>, weight: u8 }
pub data Row { path: List<Label>, self_weight: Int, total: Int }
pub type Model = List<(List<Label>, Weight)>

pub fn model_of(samples: [Sample]) -> Model {
  samples.map(sample => (sample.path, Weight(sample.weight)))
}

pub fn tree_of(samples: [Sample]) -> Tree<Label> { Tree<Label>.of_paths(model_of(samples)) }

pub fn is_prefix(prefix: [Label], path: [Label]) -> Bool { path.first_items(prefix.size) == prefix }

// Returns a row for every prefix of every path, in dictionary order.
pub fn expected_rows(model: Model) -> List<Row> {
  var prefixes: List<List<Label>> = [[]]
  for (path, _) in model {
    for size in 0..=path.size { prefixes.push_unique(copy path[..size]) }
  }

  prefixes.sorted().map(prefix => Row {
    path: prefix,
    self_weight: model.sum(((path, weight)) => if path == prefix { weight } else { 0 }),
    total: model.sum(((path, weight)) => if is_prefix(prefix, path) { weight } else { 0 }),
  })
}

// Returns the rows of the tree in which each node's self weight has gone to `rewrite` of its path.
pub fn rewritten_rows(samples: [Sample], rewrite: fn([Label]) -> List<Label>) -> List<Row> {
  before = expected_rows(model_of(samples))
  expected_rows(before.map(row => (rewrite(row.path), Weight(row.self_weight))))
}

// Returns what a caller finds by following `children` from the root.
pub fn rows(tree: Tree<Label>) -> List<Row> { rows_below(tree.root(), []) }

fn rows_below(node: Node<Label>, path: List<Label>) -> List<Row> {
  own = Row { path, self_weight: node.self_weight(), total: node.total() }
  [own] + node.children().flat_map(child => {
    rows_below(child, path + [child.label() else panic("only the root has no label")])
  })
}
