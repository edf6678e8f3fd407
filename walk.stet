// Traverses a tree.

part of calltree

// The order of siblings. With `heaviest_first`, those with equal totals go by label.
pub type Order = by_label | heaviest_first

// Calls `visit` with each node and its path, depth first, starting with the root and the empty
// path. It stops at the first call that fails.
pub fn Tree.walk<L: Key + Ordered + Copy + Owned, E>(
  self,
  visit: fn([L], Node<L>) fails E,
  order: Order = :by_label,
) fails E {
  @shape.walk(at => @sort_key(at, order), (path, at) => visit(path, @node(at)))
}

// Returns the paths that `Tree.of_paths` would make this tree from, in dictionary order. They're
// the paths that have a self weight, and the leaves.
pub fn Tree.weighted_paths(self) -> List<(List<L>, Weight)> {
  var weighted = List<(List<L>, Weight)>()
  @walk((path, node) => {
    if node.self_weight() > 0 or (node.is_leaf() and not path.is_empty()) {
      weighted.push((copy path, node.self_weight()))
    }
  })

  weighted
}

fn Tree.sort_key(self, at: Size, order: Order) -> Int {
  match order {
    :by_label => 0
    :heaviest_first => -@totals[at]
  }
}
