// Traverses a tree.

part of calltree

// The order of siblings. With `heaviest_first`, those with equal totals go by label.
pub type Order = by_label | heaviest_first

// Calls `visit` with each node and its path, depth first, starting with the root and the empty
// path. It stops at the first call that fails.
pub fn Tree.walk<L: Key + Ordered + Copy + Owned, E>(
  self,
  visit: fn([L], Node<L>) fails E,
  order: Order = :by_label,
) fails E {
  @shape.walk(@visits(order), (path, at) => visit(path, @node(at)))
}

// Returns the paths that `Tree.of_paths` would make this tree from, in dictionary order. They're
// the paths that have a self weight, and the leaves.
pub fn Tree.weighted_paths(self) -> List<(List<L>, Weight)> {
  var weighted = List<(List<L>, Weight)>()
  @walk((path, node) => {
    if node.self_weight() > 0 or (node.is_leaf() and not path.is_empty()) {
      weighted.push((copy path, node.self_weight()))
    }
  })

  weighted
}

fn Tree.visits(self, order: Order) -> List<paths.Visit> {
  claim paths.visits_each_once(@shape, result) and paths.is_depth_first(@shape, result)
  claim every later in 1..result.size {
    every earlier in 1..later {
      (a, b) = (result[earlier].node, result[later].node)
      if @shape.parent_of(a) == @shape.parent_of(b) {
        if order is :heaviest_first and @totals[a] != @totals[b] {
          @totals[a] > @totals[b]
        } else {
          @shape.label_of(a) < @shape.label_of(b)
        }
      }
    }
  }

  match order {
    :by_label => @shape.depth_first()
    :heaviest_first => @shape.depth_first(@totals)
  }
}
