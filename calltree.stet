// Summarises nested events or weighted paths as a tree of self and total weights.
//
// A Builder gathers weighted paths into a Tree, which has one node for each distinct path. A
// Recorder does the same for begin and end events. A LabelTable sums a tree up by label.

pub module

must terminate

part builder, callers_and_callees, calls, compare, label_table, make_table, recorder, reshape
part scale_error, scale_table, scale_tree, sides, tally, walk
part proofs/calling, proofs/pruning, proofs/reshaping, proofs/rows, proofs/sets, proofs/shares
part proofs/table_scaling, proofs/tallying, proofs/tree_scaling, proofs/weights

import ./internal/ancestors
import ./internal/loops
import ./internal/paths { PathTable, Shape, root }
import ./internal/positions {
  are_groups, are_keys, are_positions, each_sorted, is_key, is_none_or_below, is_rising,
  largest_first, picked, positions_by, same_positions, sum_in_any_order,
}
import ./internal/rounding { Fraction }

pub type Weight = Int where it >= 0

// A tree never changes once it's made. Two trees are `==` if they have the same paths with the same
// weights, however they were made.
pub type Tree<L: Key + Ordered + Copy + Owned> {
  shape: Shape<L>,
  self_weights: List<Weight>,
  totals: List<Weight>,
}
  claim @self_weights.size == @shape.size() and @totals.size == @shape.size()
  claim every node in 0..@totals.size { adds_up(node, @shape.first_child, @self_weights, @totals) }
  claim @totals[root] == @self_weights.sum()

Tree is Equal

// The node's total is its self weight plus its children's totals.
spec fn adds_up(node: Int, first_child: [Size], self_weights: [Weight], totals: [Weight]) -> Bool {
  totals[node] == self_weights[node] + totals[first_child[node]..first_child[node + 1]].sum()
}

// The claims say what's in a tree with `has` and `weight_of`, and `find` is proved to agree with
// both. This one says that the tree has a node for the path.
pub spec fn Tree.has(self, path: [L]) -> Bool { @shape.paths().has(path) }

// The self weight of the path's node, or 0 if it has none.
pub spec fn Tree.weight_of(self, path: [L]) -> Int {
  weight_on(path, @shape.paths(), @self_weights)
}

spec fn Tree.path(self, at: Int) -> List<L> { @shape.paths()[at] }

// So `has` and `weight_of` say all that there is to say about a tree.
pub proof fn equal_by_paths<L: Key + Ordered + Copy + Owned>(a: Tree<L>, b: Tree<L>) {
  claim (a == b) == every path: List<L> {
    a.has(path) == b.has(path) and a.weight_of(path) == b.weight_of(path)
  }

  if every path: List<L> {
    a.has(path) == b.has(path) and a.weight_of(path) == b.weight_of(path)
  } {
    paths.same_paths_make_one_shape(a.shape, b.shape)
    same_shape_and_weights(a, b)
  }
}

// Adds up the weights that are at the same position as this path.
spec fn weight_on<L: Exact>(path: [L], paths: [List<L>], weights: [Int]) -> Int {
  require paths.size == weights.size

  range_list(0, paths.size).sum(at => if paths[at] == path { weights[at] } else { 0 })
}

// Returns the grand total, which is the sum of all the self weights.
pub fn Tree.total(self) -> Weight { @totals[root] }

// Returns the number of nodes, including the root.
pub fn Tree.size(self) -> Size { @totals.size }

// Returns the node of the empty path, which every tree has. Its total is the grand total.
pub fn Tree.root(self) -> Node<L> {
  claim result.total() == @total() and result.path().is_empty()

  Node { tree: self, at: root }
}

// Returns the node of a path, whose outermost label comes first.
pub fn Tree.find(self, path: [L]) -> Node<L>? {
  claim (result is not none) == @has(path)
  claim if result is some(node) {
    node.path() == path and node.self_weight() == @weight_of(path)
  }

  var at: Size = root
  for done, label in path {
    invariant at < @size() and @shape.paths()[at] == path[..done]

    proof if @has(path) { paths.has_prefixes(@shape, path, done + 1) }
    at = try @shape.child(at, label)
  }

  proof weight_of_node(self, at)
  Node { tree: self, at }
}

fn Tree.node(self, at: Size) -> Node<L> {
  require at < @size()

  Node { tree: self, at }
}

// One path of a tree. It borrows the tree, and is cheap to copy.
pub type Node<L: Key + Ordered + Copy + Owned> { tree: read Tree<L>, at: Size }
  claim @at < @tree.size()

// Returns the weight of exactly this path.
pub fn Node.self_weight(self) -> Weight { @tree.self_weights[@at] }

// Returns the weight of this path and of all the paths that extend it.
pub fn Node.total(self) -> Weight { @tree.totals[@at] }

// Returns the last label of the path, or none for the root.
pub fn Node.label(self) -> read L? {
  claim result == @tree.path(@at).last()

  if @at == root { none } else { @tree.shape.label(@at) }
}

// Returns none for the root.
pub fn Node.parent(self) -> Node<L>? {
  spec path = @tree.path(@at)
  claim if result is some(parent) {
    path.size > 0 and @tree.path(parent.at) == path[..path.size - 1]
  } else {
    path.size == 0
  }

  if @at == root { none } else { Node { tree: @tree, at: @tree.shape.parent(@at) } }
}

// Returns the labels that lead to this node, outermost first.
pub fn Node.path(self) -> List<L> {
  claim result == @tree.path(@at)

  var path = List<L>(), at = @at
  while at != root {
    invariant at < @tree.size()
      and @tree.shape.paths()[at] + path.reversed() == @tree.shape.paths()[@at]
    decreases at

    path.push(@tree.shape.label(at))
    at = @tree.shape.parent(at)
  }

  path.reverse()
  path
}

pub fn Node.is_leaf(self) -> Bool {
  @tree.shape.first_child[@at] == @tree.shape.first_child[@at + 1]
}

// Returns the children in the order of their labels.
pub fn Node.children(self) -> List<Node<L>> {
  claim @total() == @self_weight() + result.sum(child => child.total())
  claim result.is_empty() == @is_leaf()
  claim every at in 1..@tree.size() {
    result.any(child => child.at == at) == (@tree.shape.parent_of(at) == @at)
  }

  claim every i in 1..result.size {
    @tree.shape.label_of(result[i - 1].at) < @tree.shape.label_of(result[i].at)
  }

  (first, end) = (@tree.shape.first_child[@at], @tree.shape.first_child[@at + 1])
  var children = List<Node<L>>()
  for at in first..end {
    invariant children.sum(child => child.total()) == @tree.totals[first..at].sum()
    invariant children.size == at - first and every i, child in children { child.at == first + i }

    children.push(Node { tree: @tree, at })
  }

  prove every at in first..end { children[at - first].at == at }
  children
}

// Makes a tree of the table's paths, and puts each of `weights` on the path that `targets` has at
// the same position. Every tree comes from here but a scaled one, which keeps its source's shape.
fn assemble<L: Key + Ordered + Copy + Owned>(
  table: PathTable<L>,
  targets: [Size],
  weights: [Weight],
) -> Tree<L> {
  require targets.size == weights.size
  proved require every target in targets { target < table.size() }
  proved require weights.sum() <= Int.max_value()
  claim result.total() == weights.sum()
  claim every path: List<L> { result.has(path) == table.paths().has(path) }
  claim every path: List<L> {
    result.weight_of(path) == weight_on(path, targets.map(target => table.paths()[target]), weights)
  }

  layout = table.lay_out()
  var self_weights = List<Weight>.filled(layout.shape.size(), 0)
  spec moved = targets.map(target => table.paths()[target])
  for at, weight in weights {
    invariant self_weights.size == layout.shape.size() and self_weights.sum() == weights[..at].sum()
    invariant every path: List<L> {
      weight_on(path, layout.shape.paths(), self_weights)
        == weight_on(path, moved[..at], weights[..at])
    }

    spec before = self_weights
    proof weight_of_one_more(moved, weights, at)
    self_weights[layout.nodes[targets[at]]] += weight
    proof weight_after_adding(layout.shape.paths(), before, self_weights, layout.nodes[targets[at]])
  }

  totals = add_up(layout.shape.first_child, self_weights)
  Tree { shape: take layout.shape, self_weights, totals }
}

fn add_up(first_child: [Size], self_weights: [Weight]) -> List<Weight> {
  proved require paths.splits_into_runs(first_child, self_weights.size)
  proved require self_weights.sum() <= Int.max_value()
  claim never panics
  claim result.size == self_weights.size and result[root] == self_weights.sum()
  claim every node in 0..result.size { adds_up(node, first_child, self_weights, result) }

  var totals = List<Weight>.filled(self_weights.size, 0)
  for node in reverse 0..totals.size {
    invariant every done in node..totals.size { adds_up(done, first_child, self_weights, totals) }

    // The nodes that are done, but whose parents aren't, hold all the weight that's been seen.
    invariant totals[node..first_child[node]].sum() == self_weights[node..].sum()

    (first, end) = (first_child[node], first_child[node + 1])
    proof one_more_total(self_weights, totals, node, first, end)
    spec waiting = totals[node + 1..first]
    totals[node] = total_of(self_weights[node], totals[first..end])
    prove totals[node..first] == [totals[node]] + waiting
  }

  totals
}

fn total_of(self_weight: Weight, child_totals: [Weight]) -> Weight {
  proved require self_weight + child_totals.sum() <= Int.max_value()
  claim never panics

  self_weight + child_totals.sum()
}
