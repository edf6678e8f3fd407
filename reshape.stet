// Makes new trees from a tree. Each operation chooses a new path for each node, and moves the
// node's self weight there.

part of calltree

// Removes each node whose total is less than `min_total`, as `pruned_where` does.
pub fn Tree.pruned(self, min_total: Weight) -> Tree<L> {
  claim result.total() == @total()
  claim result.is_pruning_of(self)
  claim every at in 1..@size() { result.has(@path(at)) == (@totals[at] >= min_total) }

  pruned = @pruned_where(node => node.total() < min_total)
  prove every at in 1..@size() { @totals[at] <= @totals[@shape.parent_of(at)] } by {
    child_is_no_heavier(self, at)
  }

  pruned
}

// Removes each node whose path has more than `depth` labels, as `pruned_where` does.
pub fn Tree.pruned_to_depth(self, depth: Int) -> Tree<L> {
  require depth >= 0
  claim result.total() == @total()
  claim result.is_pruning_of(self)
  claim every at in 0..@size() { result.has(@path(at)) == (@path(at).size <= depth) }

  kept = @shape.size_to_depth(depth)
  pruned = @pruned_where(node => node.at >= kept)
  prove every at in 0..@size() { pruned.has(@path(at)) == (at < kept) }
  pruned
}

// Removes each node that `should_prune` picks, with all that's below it, and adds its total to its
// parent's self weight. So the nodes that survive keep their totals. `should_prune` isn't asked
// about the root, which always survives, or about a node whose parent has gone.
pub fn Tree.pruned_where(self, should_prune: fn(Node<L>) -> Bool) -> Tree<L> {
  claim result.total() == @total()
  claim result.is_pruning_of(self)
  claim every at in 1..@size() {
    result.has(@path(at))
      == (result.has(@path(@shape.parent_of(at))) and not should_prune(@node(at)))
  }

  var table = PathTable<L>.new(), targets: List<Size> = [root], survives: List<Bool> = [true]
  spec var heirs: List<Int> = [root]
  for at in 1..@size() {
    invariant targets.size == at and is_partly_pruned(self, table, targets, survives, heirs)
    invariant every node in 1..at {
      survives[node] == (survives[@shape.parent_of(node)] and not should_prune(@node(node)))
    }

    parent = @shape.parent(at)
    is_kept = survives[parent] and not should_prune(@node(at))
    survives.push(is_kept)
    spec heirs = heirs + [if is_kept { at } else { heirs[parent] }]
    targets.push(
      if is_kept { table.extend(targets[parent], @shape.label(at)) } else { targets[parent] }
    )
  }

  pruned = assemble(table, targets, @self_weights)
  prove every at in 0..@size() { pruned.has(@path(at)) == survives[at] }
  proof heirs_make_a_pruning(
    pruned,
    self,
    survives,
    heirs,
    targets.map(target => table.paths()[target]),
  )
  pruned
}

// The tree has the root and some more of the source's nodes. Each has the self weight that it had,
// plus the totals of those of its children that have gone.
pub spec fn Tree.is_pruning_of(self, source: Tree<L>) -> Bool {
  @has([])
    and (every path: List<L> {
      if @has(path) { source.has(path) }
    })
    and every at in 0..source.size() {
      if @has(source.path(at)) {
        @weight_of(source.path(at))
          == source.self_weights[at] + @lost_below(source, at, source.size())
      }
    }
}

// Adds up the totals of a source node's children that this tree lacks, among the nodes before
// `end`.
spec fn Tree.lost_below(self, source: Tree<L>, at: Int, end: Int) -> Int {
  require end <= source.size()

  range_list(1, end).sum(child => {
    is_lost = source.shape.parent_of(child) == at and not @has(source.path(child))
    if is_lost { source.totals[child] } else { 0 }
  })
}

// Reverses each path that has a self weight. The top level then has each label's self weight from
// the whole tree, and below a label are those that lead to it. Paths with no weight are left out.
// It takes a step for each label of each reversed path, so collapse very deep recursion first.
pub fn Tree.inverted(self) -> Tree<L> {
  spec reversed = range_list(0, @size()).map(at => @inverted_path(at))
  claim result.total() == @total()
  claim every path: List<L> {
    result.has(path) == (any long in reversed { path.is_prefix_of(long) })
      and result.weight_of(path) == weight_on(path, reversed, @self_weights)
  }

  var table = PathTable<L>.new(), targets = List<Size>.filled(@size(), root)
  for node, weight in @self_weights {
    invariant is_partly_inverted(self, table, targets, node)
      and every target in targets[node..] { target == root }

    if weight == 0 { continue }
    var at = node
    while at != root {
      invariant is_partly_inverted(self, table, targets, node)
      invariant at < @size()
        and table.paths()[targets[node]] + @path(at).reversed() == reversed[node]
      decreases at

      targets[node] = table.extend(targets[node], @shape.label(at))
      at = @shape.parent(at)
      prove table.paths()[targets[node]] + @path(at).reversed() == reversed[node]
      prove table.paths()[targets[node]].is_prefix_of(reversed[node])
    }
  }

  prove targets.map(target => table.paths()[target]) == reversed
  inverted = assemble(table, targets, @self_weights)
  proof has_every_prefix(inverted)
  inverted
}

spec fn Tree.inverted_path(self, at: Int) -> List<L> {
  if @self_weights[at] > 0 { @path(at).reversed() } else { [] }
}

// Every node's self weight is in exactly one of these trees.
pub data Focus<L: Key + Ordered + Copy + Owned> {
  // The paths that have the label, each starting from its first occurrence.
  tree: Tree<L>,
  // The paths that don't have it, unchanged.
  left_out: Tree<L>,
}

// Gathers what happens under a label, wherever it's reached from. If it recurs in a path, that
// path's weight still counts only once.
pub fn Tree.focused(self, label: L) -> Focus<L> {
  spec shortened = @shape.paths().map(path => from_first(label, path))
  claim result.tree.total() + result.left_out.total() == @total()
  claim every path: List<L> {
    result.tree.has(path) == shortened.has(path)
      and result.tree.weight_of(path)
        == if path.size == 0 { 0 } else { weight_on(path, shortened, @self_weights) }
  }

  claim every path: List<L> {
    result.left_out.has(path) == (@has(path) and not path.has(label))
      and result.left_out.weight_of(path) == if path.has(label) { 0 } else { @weight_of(path) }
  }

  var inside = Builder<L>.new(), outside = Builder<L>.new()
  var targets: List<Size> = [root], has_label: List<Bool> = [false]
  outside.credit(root, @self_weights[root])
  for at in 1..@size() {
    invariant inside.total + outside.total == @self_weights[..at].sum()
    invariant targets.size == at and has_sides(self, label, inside, outside, targets, has_label)
    invariant is_inside_so_far(self, label, inside, at)
      and is_outside_so_far(self, label, outside, at)

    proof weight_of_one_more(shortened, @self_weights, at)
    proof weight_of_one_more(@shape.paths(), @self_weights, at)
    proof from_first_of_longer(label, @path(@shape.parent_of(at)), @shape.label(at))
    parent = @shape.parent(at)
    is_outermost = not has_label[parent] and @shape.label(at) == label
    has_label.push(has_label[parent] or is_outermost)
    edit side = if has_label[at] { inside } else { outside }
    target = side.extend(if is_outermost { root } else { targets[parent] }, @shape.label(at))
    side.credit(target, @self_weights[at])
    targets.push(target)
  }

  Focus { tree: inside.tree(), left_out: outside.tree() }
}

// The rest of a path from a label's first occurrence, which is empty if there's none.
spec fn from_first<L: Key + Ordered + Copy + Owned>(label: L, path: [L]) -> List<L> {
  path[path.find(label) else path.size..]
}

// Folds all recursion, direct or not, so that no path has a label twice. Each path is read from its
// start, and is cut back whenever a label recurs. So `a b a c` becomes `a c`, and `a b a b` becomes
// `a b`. Self weight always stays with the label that had it. A path's prefixes are nodes too, so
// `a b a c` also leaves a node `a b`, even if that has no weight.
pub fn Tree.collapsed(self) -> Tree<L> {
  spec shortened = @shape.paths().map(path => loops.without_loops(path))
  claim result.total() == @total()
  claim every path: List<L> {
    result.has(path) == shortened.has(path)
      and result.weight_of(path) == weight_on(path, shortened, @self_weights)
  }

  claim every path: List<L> {
    if result.has(path) { path.all_distinct(label => label) }
  }

  starts = loops.loop_starts(@shape)
  proof folding_gives(self, starts, shortened)
  @folded(starts)
}

// Folds only a label that follows itself. So `a a b a` becomes `a b a`.
pub fn Tree.collapsed_direct(self) -> Tree<L> {
  spec shortened = @shape.paths().map(path => without_repeats(path))
  claim result.total() == @total()
  claim every path: List<L> {
    result.has(path) == shortened.has(path)
      and result.weight_of(path) == weight_on(path, shortened, @self_weights)
  }

  claim every path: List<L> {
    if result.has(path) {
      every at in 1..path.size { path[at - 1] != path[at] }
    }
  }

  into =
    List<Size>.filled_by(@size(), at => if @repeats_parent(at) { @shape.parent(at) } else { at })
  prove every at in 1..@size() {
    without_repeats(@path(at))
      == without_repeats(@path(@shape.parent_of(at)))
        + if into[at] == at { [@shape.label_of(at)] } else { [] }
  }

  proof folding_gives(self, into, shortened)
  @folded(into)
}

fn Tree.repeats_parent(self, at: Size) -> Bool {
  if at == root { return false }
  parent = @shape.parent(at)
  parent != root and @shape.label_number(parent) == @shape.label_number(at)
}

spec fn without_repeats<L: Key + Ordered + Copy + Owned>(path: [L]) -> List<L> {
  claim result.size <= path.size and result.last() == path.last()
  claim every at in 1..result.size { result[at - 1] != result[at] }

  last = path.last() else return []
  before = path[..path.size - 1]
  without_repeats(before) + if before.last() == last { [] } else { [last] }
}

// For each node, `into` has the ancestor that it becomes part of, or the node itself if it stays.
fn Tree.folded(self, into: [Size]) -> Tree<L> {
  proved require into.size == @size() and every at, ancestor in into { ancestor <= at }
  spec new_paths = folded_paths(self, into)
  claim result.total() == @total()
  claim every path: List<L> {
    result.has(path) == new_paths.has(path)
      and result.weight_of(path) == weight_on(path, new_paths, @self_weights)
  }

  var table = PathTable<L>.new(), targets: List<Size> = [root]
  for at in 1..@size() {
    invariant targets.size == at and every node, target in targets {
      target < table.size() and table.paths()[target] == new_paths[node]
    }

    invariant every path in table.paths() { new_paths.has(path) }

    if into[at] == at {
      targets.push(table.extend(targets[@shape.parent(at)], @shape.label(at)))
    } else {
      targets.push(targets[into[at]])
    }
  }

  prove targets.map(target => table.paths()[target]) == new_paths
  assemble(table, targets, @self_weights)
}
