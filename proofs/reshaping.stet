// Terms and lemmas for the proofs of inverting, focusing and folding.

part of calltree

// The nodes before `at` have their reversed paths in the table, which has only prefixes of such
// paths. Those after it haven't been started.
spec fn is_partly_inverted<L: Key + Ordered + Copy + Owned>(
  tree: Tree<L>,
  table: PathTable<L>,
  targets: [Size],
  at: Int,
) -> Bool {
  reversed = range_list(0, tree.size()).map(node => tree.inverted_path(node))
  targets.size == tree.size()
    and (every node, target in targets {
      target < table.size()
        and if node < at {
          table.paths()[target] == reversed[node]
        } else {
          node == at or target == root
        }
    })
    and every path in table.paths() {
      any long in reversed { path.is_prefix_of(long) }
    }
}

proof fn has_every_prefix<L: Key + Ordered + Copy + Owned>(tree: Tree<L>) {
  claim every path: List<L> {
    every long in tree.shape.paths() {
      if path.is_prefix_of(long) { tree.has(path) }
    }
  } by {
    paths.has_prefixes(tree.shape, long, path.size)
  }
}

// Each of the first nodes has its new path in the builder of its side.
spec fn has_sides<L: Key + Ordered + Copy + Owned>(
  tree: Tree<L>,
  label: L,
  inside: Builder<L>,
  outside: Builder<L>,
  targets: [Size],
  has_label: [Bool],
) -> Bool {
  has_label.size == targets.size and every at, target in targets {
    has_label[at] == tree.path(at).has(label)
      and if has_label[at] {
        target < inside.weights.size
          and inside.table.paths()[target] == from_first(label, tree.path(at))
      } else {
        target < outside.weights.size and outside.table.paths()[target] == tree.path(at)
      }
  }
}

// These two are the claims of `focused`, for the nodes before `end`.
spec fn is_inside_so_far<L: Key + Ordered + Copy + Owned>(
  tree: Tree<L>,
  label: L,
  inside: Builder<L>,
  end: Int,
) -> Bool {
  shortened = tree.shape.paths().map(path => from_first(label, path))[..end]
  (every path: List<L> { inside.has(path) == shortened.has(path) }) and every path: List<L> {
    inside.weight_of(path)
      == if path.size == 0 { 0 } else { weight_on(path, shortened, tree.self_weights[..end]) }
  }
}

spec fn is_outside_so_far<L: Key + Ordered + Copy + Owned>(
  tree: Tree<L>,
  label: L,
  outside: Builder<L>,
  end: Int,
) -> Bool {
  seen = tree.shape.paths()[..end]
  (every path: List<L> {
    outside.has(path) == (seen.has(path) and not path.has(label))
  })
    and every path: List<L> {
      outside.weight_of(path)
        == if path.has(label) { 0 } else { weight_on(path, seen, tree.self_weights[..end]) }
    }
}

// Each path that has the label gives its weight to exactly one node of a focus's tree.
pub proof fn total_of_focus<L: Key + Ordered + Copy + Owned>(
  tree: Tree<L>,
  label: L,
  kept: Tree<L>,
) {
  spec shortened = tree.shape.paths().map(path => from_first(label, path))

  require every path: List<L> {
    kept.has(path) == shortened.has(path)
      and kept.weight_of(path)
        == if path.size == 0 { 0 } else { weight_on(path, shortened, tree.self_weights) }
  }

  claim kept.total() == tree.weight_of_set(tree.paths_with(label))

  prove every at, path in shortened {
    kept.has(path) and tree.paths_with(label)[at] == (path.size > 0)
  }

  prove every node, path in kept.shape.paths() {
    kept.self_weights[node]
      == if path.size == 0 { 0 } else { weight_on(path, shortened, tree.self_weights) }
  } by {
    weight_of_node(kept, node)
  }

  moved_weights_add_up(
    tree,
    shortened,
    kept.shape.paths(),
    kept.self_weights,
    tree.paths_with(label),
  )
}

proof fn moved_weights_add_up<L: Key + Ordered + Copy + Owned>(
  tree: Tree<L>,
  moved: [List<L>],
  targets: [List<L>],
  weights: [Int],
  whole: [Bool],
) {
  require moved.size == whole.size == tree.size(),
    weights.size == targets.size,
    targets.all_distinct(path => path)
  require every at, path in moved { targets.has(path) and whole[at] == (path.size > 0) }
  require every node, path in targets {
    weights[node] == if path.size == 0 { 0 } else { weight_on(path, moved, tree.self_weights) }
  }

  claim weights.sum() == tree.weight_of_set(whole)

  parts = targets.map(target => moved.map(path => target.size > 0 and path == target))

  parts_add_up(tree, parts, weights, whole)
}

proof fn from_first_of_longer<L: Key + Ordered + Copy + Owned>(label: L, path: [L], last: L) {
  claim (path + [last]).has(label) == (path.has(label) or last == label)
  claim from_first(label, path + [last])
    == if path.has(label) {
      from_first(label, path) + [last]
    } else if last == label {
      [last]
    } else {
      []
    }
}

// Each of the first nodes has the new path of its ancestor, or else adds its label to its parent's.
spec fn follows_folds<L: Key + Ordered + Copy + Owned>(
  tree: Tree<L>,
  into: [Size],
  new_paths: [List<L>],
) -> Bool {
  new_paths.size == into.size
    and (every at, path in new_paths { path.size <= at })
    and every at in 1..into.size {
      new_paths[at]
        == if into[at] == at {
          new_paths[tree.shape.parent_of(at)] + [tree.shape.label_of(at)]
        } else {
          new_paths[into[at]]
        }
    }
}

// What `Tree.folded` makes of each path.
spec fn folded_paths<L: Key + Ordered + Copy + Owned>(
  tree: Tree<L>,
  into: [Size],
) -> List<List<L>> {
  require 1 <= into.size <= tree.size(), every at, ancestor in into { ancestor <= at }
  decreases into.size
  claim follows_folds(tree, into, result)

  at = into.size - 1
  if at == root { return [[]] }
  earlier = folded_paths(tree, into[..at])
  earlier + [
    if into[at] == at {
      earlier[tree.shape.parent_of(at)] + [tree.shape.label_of(at)]
    } else {
      earlier[into[at]]
    },
  ]
}

proof fn folding_gives<L: Key + Ordered + Copy + Owned>(
  tree: Tree<L>,
  into: [Size],
  new_paths: [List<L>],
) {
  require into.size == tree.size(), every at, ancestor in into { ancestor <= at }
  require follows_folds(tree, into, new_paths)
  claim folded_paths(tree, into) == new_paths

  prove every at in 0..into.size { folded_paths(tree, into)[at] == new_paths[at] }
}
