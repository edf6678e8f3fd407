// What `depth_first` promises, and why.

part of paths

pub spec fn visits_each_once<L: Key + Ordered + Copy + Owned>(
  shape: Shape<L>,
  visits: [Visit],
) -> Bool {
  visits.size == shape.size()
    and are_nodes(shape, visits)
    and visits.all_distinct(visit => visit.node)
    and every node in 0..shape.size() {
      any visit in visits { visit.node == node }
    }
}

pub spec fn are_nodes<L: Key + Ordered + Copy + Owned>(shape: Shape<L>, visits: [Visit]) -> Bool {
  every visit in visits {
    visit.node < shape.size() and visit.depth == shape.paths()[visit.node].size
  }
}

// The root comes first, and each other node's parent is on the path of the visit before it.
pub spec fn is_depth_first<L: Key + Ordered + Copy + Owned>(
  shape: Shape<L>,
  visits: [Visit],
) -> Bool {
  every at, visit in visits {
    (visit.node == root) == (at == 0)
      and (at == 0 or hangs_from(shape, visit.node, visits[at - 1].node))
  }
}

pub spec fn hangs_from<L: Key + Ordered + Copy + Owned>(
  shape: Shape<L>,
  node: Int,
  other: Int,
) -> Bool {
  shape.paths()[shape.parent_of(node)].is_prefix_of(shape.paths()[other])
}

pub spec fn has_siblings_in_order<L: Key + Ordered + Copy + Owned>(
  shape: Shape<L>,
  weights: [Int],
  visits: [Visit],
) -> Bool {
  every later in 0..visits.size {
    every earlier in 0..later {
      is_no_later(shape, weights, visits[earlier].node, visits[later].node)
    }
  }
}

// The nodes differ, and are in order if they're siblings.
spec fn is_no_later<L: Key + Ordered + Copy + Owned>(
  shape: Shape<L>,
  weights: [Int],
  a: Int,
  b: Int,
) -> Bool {
  a != b and (a == root or shape.parent_of(a) != shape.parent_of(b) or goes_before(weights, a, b))
}

// Siblings are numbered in the order of their labels.
spec fn goes_before(weights: [Int], a: Int, b: Int) -> Bool {
  if weights.size == 0 or weights[a] == weights[b] { a < b } else { weights[a] > weights[b] }
}

// `pending` is a stack, whose last node is the next to be visited.
spec fn is_partly_visited<L: Key + Ordered + Copy + Owned>(
  shape: Shape<L>,
  weights: [Int],
  visits: [Visit],
  pending: [Visit],
) -> Bool {
  if visits.size == 0 { return pending == [Visit { node: root, depth: 0 }] }
  are_nodes(shape, visits)
    and are_nodes(shape, pending)
    and is_depth_first(shape, visits)
    and has_siblings_in_order(shape, weights, visits)
    and parents_are_visited(shape, visits, visits)
    and parents_are_visited(shape, visits, pending)
    and (every next in pending {
      next.node != root and hangs_from(shape, next.node, visits[visits.size - 1].node)
    })
    and (every visit in visits {
      every next in pending { is_no_later(shape, weights, visit.node, next.node) }
    })
    and every upper in 0..pending.size {
      every lower in 0..upper {
        pending[lower].depth <= pending[upper].depth
          and is_no_later(shape, weights, pending[upper].node, pending[lower].node)
      }
    }
}

spec fn parents_are_visited<L: Key + Ordered + Copy + Owned>(
  shape: Shape<L>,
  visits: [Visit],
  nodes: [Visit],
) -> Bool {
  every each in nodes {
    each.node == root or visits.any(visit => visit.node == shape.parent_of(each.node))
  }
}

proof fn one_more_visit<L: Key + Ordered + Copy + Owned>(
  shape: Shape<L>,
  weights: [Int],
  visits: [Visit],
  pending: [Visit],
  children: [Visit],
) {
  spec visit = pending[pending.size - 1]
  spec rest = pending[..pending.size - 1]

  require weights.size == 0 or weights.size == shape.size(),
    pending.size > 0,
    is_partly_visited(shape, weights, visits, pending)
  require every child in children {
    shape.first_child[visit.node] <= child.node < shape.first_child[visit.node + 1]
      and child.depth == visit.depth + 1
  }

  require every upper in 0..children.size {
    every lower in 0..upper {
      goes_before(weights, children[upper].node, children[lower].node)
    }
  }

  claim is_partly_visited(shape, weights, visits + [visit], rest + children)

  prove every child in children {
    root < child.node < shape.size() and shape.parent_of(child.node) == visit.node
  }

  prove every other in visits + pending {
    other.node == root or shape.parent_of(other.node) != visit.node
  }

  prove every next in rest { hangs_from(shape, next.node, visit.node) }

  prove parents_are_visited(shape, visits + [visit], visits + [visit])
  prove parents_are_visited(shape, visits + [visit], rest + children)
}

spec fn lists(visits: [Visit], node: Int) -> Bool {
  any visit in visits { visit.node == node }
}

// The root and the children of each visited node are either visited or pending.
spec fn has_no_gaps<L: Key + Ordered + Copy + Owned>(
  shape: Shape<L>,
  visits: [Visit],
  pending: [Visit],
) -> Bool {
  every node in 0..shape.size() {
    if node == root or lists(visits, shape.parent_of(node)) {
      lists(visits, node) or lists(pending, node)
    }
  }
}

proof fn no_gaps_after_visit<L: Key + Ordered + Copy + Owned>(
  shape: Shape<L>,
  visits: [Visit],
  pending: [Visit],
  children: [Visit],
) {
  spec visit = pending[pending.size - 1]

  require pending.size > 0, visit.node < shape.size(), has_no_gaps(shape, visits, pending)
  require every node in shape.first_child[visit.node]..shape.first_child[visit.node + 1] {
    lists(children, node)
  }

  claim has_no_gaps(shape, visits + [visit], pending[..pending.size - 1] + children)
}

proof fn all_are_visited<L: Key + Ordered + Copy + Owned>(shape: Shape<L>, visits: [Visit]) {
  require has_no_gaps(shape, visits, [])
  claim shape.size() <= visits.size

  prove every node in 0..shape.size() { lists(visits, node) }

  covers_range(visits.map(visit => visit.node), shape.size())
}
