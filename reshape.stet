// Makes new trees from a tree. Each operation chooses a new path for each node, and moves the
// node's self weight there.

part of calltree

// Removes each node whose total is less than `min_total`, as `pruned_where` does.
pub fn Tree.pruned(self, min_total: Weight) -> Tree<L> {
  claim result.total() == @total()

  @pruned_where(node => node.total() < min_total)
}

// Removes each node whose path has more than `depth` labels, as `pruned_where` does.
pub fn Tree.pruned_to_depth(self, depth: Size) -> Tree<L> {
  claim result.total() == @total()

  kept = @shape.size_to_depth(depth)
  @pruned_where(node => node.at >= kept)
}

// Removes each node that `should_prune` picks, with all that's below it, and adds its total to its
// parent's self weight. So the nodes that survive keep their totals. `should_prune` isn't asked
// about the root, which always survives, or about a node whose parent has gone.
pub fn Tree.pruned_where(self, should_prune: fn(Node<L>) -> Bool) -> Tree<L> {
  claim result.total() == @total()

  var table = PathTable<L>.new(), targets: List<Size> = [root], survives: List<Bool> = [true]
  for at in 1..@size() {
    parent = @shape.parent(at)
    is_kept = survives[parent] and not should_prune(@node(at))
    survives.push(is_kept)
    targets.push(
      if is_kept { table.extend(targets[parent], @shape.label(at)) } else { targets[parent] }
    )
  }

  assemble(table, targets, @self_weights)
}

// Reverses each path that has a self weight. The top level then has each label's self weight from
// the whole tree, and below a label are those that lead to it. Paths with no weight are left out.
// It takes a step for each label of each reversed path, so collapse very deep recursion first.
pub fn Tree.inverted(self) -> Tree<L> {
  claim result.total() == @total()

  var table = PathTable<L>.new(), targets = List<Size>.filled(@size(), root)
  for node, weight in @self_weights {
    if weight == 0 { continue }
    var at = node
    while at != root {
      decreases at

      targets[node] = table.extend(targets[node], @shape.label(at))
      at = @shape.parent(at)
    }
  }

  assemble(table, targets, @self_weights)
}

// Every node's self weight is in exactly one of these trees.
pub data Focus<L: Key + Ordered + Copy + Owned> {
  // The paths that have the label, each starting from its first occurrence.
  tree: Tree<L>,
  // The paths that don't have it, unchanged.
  left_out: Tree<L>,
}

// Gathers what happens under a label, wherever it's reached from. If it recurs in a path, that
// path's weight still counts only once.
pub fn Tree.focused(self, label: L) -> Focus<L> {
  claim result.tree.total() + result.left_out.total() == @total()

  var inside = Builder<L>.new(), outside = Builder<L>.new()
  var targets: List<Size> = [root], has_label: List<Bool> = [false]
  outside.credit(root, @self_weights[root])
  for at in 1..@size() {
    invariant inside.total + outside.total == @self_weights[..at].sum()
    invariant targets.size == at and has_label.size == at
    invariant every node, target in targets {
      target < if has_label[node] { inside.weights.size } else { outside.weights.size }
    }

    parent = @shape.parent(at)
    is_outermost = not has_label[parent] and @shape.label(at) == label
    has_label.push(has_label[parent] or is_outermost)
    edit side = if has_label[at] { inside } else { outside }
    target = side.extend(if is_outermost { root } else { targets[parent] }, @shape.label(at))
    side.credit(target, @self_weights[at])
    targets.push(target)
  }

  Focus { tree: inside.tree(), left_out: outside.tree() }
}

// Folds all recursion, direct or not, so that no path has a label twice. Each path is read from its
// start, and is cut back whenever a label recurs. So `a b a c` becomes `a c`, and `a b a b` becomes
// `a b`. Self weight always stays with the label that had it. A path's prefixes are nodes too, so
// `a b a c` also leaves a node `a b`, even if that has no weight.
pub fn Tree.collapsed(self) -> Tree<L> {
  claim result.total() == @total()

  starts = loops.loop_starts(@shape)
  @folded(at => starts[at])
}

// Folds only a label that follows itself. So `a a b a` becomes `a b a`.
pub fn Tree.collapsed_direct(self) -> Tree<L> {
  claim result.total() == @total()

  @folded(at => {
    parent = @shape.parent(at)
    if parent != root and @shape.label_number(parent) == @shape.label_number(at) {
      parent
    } else {
      at
    }
  })
}

// `into` gives the ancestor that a node becomes part of, or the node itself if it stays.
fn Tree.folded(self, into: fn(Size) -> Size) -> Tree<L> {
  claim result.total() == @total()

  var table = PathTable<L>.new(), targets: List<Size> = [root]
  for at in 1..@size() {
    ancestor = into(at)
    if ancestor == at {
      targets.push(table.extend(targets[@shape.parent(at)], @shape.label(at)))
    } else {
      targets.push(targets[ancestor])
    }
  }

  assemble(table, targets, @self_weights)
}
