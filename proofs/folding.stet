// What `Tree.folded` makes of each path, in terms of the ancestors that it's given.

part of calltree

// Each of the first nodes has the new path of its ancestor, or else adds its label to its parent's.
spec fn follows_folds<L: Key + Ordered + Copy + Owned>(
  tree: Tree<L>,
  into: [Size],
  new_paths: [List<L>],
) -> Bool {
  new_paths.size == into.size
    and (every at, path in new_paths { path.size <= at })
    and every at in 1..into.size {
      new_paths[at]
        == if into[at] == at {
          new_paths[tree.shape.parent_of(at)] + [tree.shape.label_of(at)]
        } else {
          new_paths[into[at]]
        }
    }
}

spec fn folded_paths<L: Key + Ordered + Copy + Owned>(
  tree: Tree<L>,
  into: [Size],
) -> List<List<L>> {
  require 1 <= into.size <= tree.size(), every at, ancestor in into { ancestor <= at }
  decreases into.size
  claim follows_folds(tree, into, result)

  at = into.size - 1
  if at == root { return [[]] }
  earlier = folded_paths(tree, into[..at])
  earlier + [
    if into[at] == at {
      earlier[tree.shape.parent_of(at)] + [tree.shape.label_of(at)]
    } else {
      earlier[into[at]]
    },
  ]
}

proof fn folding_gives<L: Key + Ordered + Copy + Owned>(
  tree: Tree<L>,
  into: [Size],
  new_paths: [List<L>],
) {
  require into.size == tree.size(), every at, ancestor in into { ancestor <= at }
  require follows_folds(tree, into, new_paths)
  claim folded_paths(tree, into) == new_paths

  prove every at in 0..into.size { folded_paths(tree, into)[at] == new_paths[at] }
}
