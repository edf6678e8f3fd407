// Lays a PathTable's paths out as a Shape.

part of paths

// `nodes` has the node in `shape` for each of a PathTable's paths.
pub data Layout<L: Key + Ordered + Copy + Owned> { shape: Shape<L>, nodes: List<Size> }

pub fn PathTable.lay_out(self) -> Layout<L> {
  claim result.nodes.size == @size() and result.shape.size() == @size()
  claim every path, node in result.nodes {
    node < @size() and result.shape.paths()[node] == @paths()[path]
  }

  claim every path in result.shape.paths() { @paths().has(path) }

  (labels, ranks) = rank_labels(@label_numbers)
  prove every path in 1..@steps.size { @path_numbers.get(@steps[path]) == path }
  Levels { steps, first_child, nodes } = order_by_level(@steps, ranks)
  proof renumbering_keeps_labels(@steps, steps, ranks, nodes)
  shape = Shape { labels, steps, first_child }
  proof renumbering_keeps_paths(
    @steps,
    @label_numbers.keys(),
    @paths(),
    shape.steps,
    shape.labels,
    shape.paths(),
    ranks,
    nodes,
  )
  Layout { shape, nodes }
}

// Returns the labels in order, and for each label's number, its position among them.
fn rank_labels<L: Key + Ordered + Copy + Owned>(numbers: Map<L, Size>) -> (List<L>, List<Size>) {
  proved require every number, entry in numbers.entry_list() { entry.value == number }
  claim result.0.size == numbers.size and result.1.size == numbers.size and is_ascending(result.0)
  claim every number, rank in result.1 {
    rank < numbers.size and result.0[rank] == numbers.keys()[number]
  }

  claim result.1.all_distinct(rank => rank) and every rank in 0..numbers.size { result.1.has(rank) }

  labels = numbers.keys().sorted()
  var ranks = List<Size>.filled(labels.size, 0)
  for rank, label in labels {
    invariant every done in 0..rank {
      numbers.get(labels[done]) is some(number) and number < ranks.size and ranks[number] == done
    }

    ranks[numbers.get(label) else panic("the labels are this map's keys")] = rank
  }

  (labels, ranks)
}

// The steps and runs of a Shape, and the node that each of a table's paths became.
type Levels { steps: List<Step>, first_child: List<Size>, nodes: List<Size> }

fn order_by_level(table_steps: [Step], ranks: [Size]) -> Levels {
  proved require is_rooted(table_steps, ranks.size) and siblings_differ(table_steps, ranks)
  proved require every rank in ranks { rank < ranks.size }
  claim result.steps.size == table_steps.size and result.nodes.size == table_steps.size
  claim is_rooted(result.steps, ranks.size) and is_in_order(result.steps)
  claim splits_into_runs(result.first_child, result.steps.size)
  claim marks_children(result.first_child, result.steps)
  claim is_renumbered(table_steps, ranks, result.steps, result.nodes)
  claim every node in 0..result.steps.size { result.nodes.has(node) }
  claim never panics

  siblings = link_siblings(table_steps, ranks)
  var steps: List<Step> = [table_steps[root]], paths: List<Size> = [root]
  var first_child: List<Size> = [1], nodes = List<Size>.filled(table_steps.size, root)
  for parent in 0..table_steps.size {
    invariant first_child.size == parent + 1 and parent <= steps.size == paths.size
    invariant first_child[0] == 1 and first_child[parent] == steps.size
    invariant every node in 0..parent {
      node < first_child[node] <= first_child[node + 1] <= steps.size
    }

    invariant is_partly_placed(table_steps, ranks, steps, paths, nodes)

    // The children of each earlier node have all been placed, which is why no path is lost.
    invariant every path in 1..table_steps.size {
      if is_placed(table_steps[path].parent, paths, nodes)
          and nodes[table_steps[path].parent] < parent {
        is_placed(path, paths, nodes)
      }
    }

    proof if parent == paths.size { none_is_left(table_steps, paths, nodes) }
    var path = siblings.first[paths[parent]]
    for _placed in 0..siblings.counts[paths[parent]] {
      invariant parent < steps.size == paths.size and first_child[parent] <= steps.size
      invariant is_rooted(steps, ranks.size)
        and is_in_order(steps)
        and marks_children(first_child, steps)

      // `paths` and `nodes` still undo each other.
      invariant is_partly_placed(table_steps, ranks, steps, paths, nodes)
      invariant is_next_child(table_steps, ranks, steps, paths, nodes, parent, path)
      invariant siblings.left[path] == siblings.counts[paths[parent]] - _placed

      nodes[path] = steps.size
      paths.push(path)
      steps.push(Step { parent, label: ranks[table_steps[path].label] })
      path = siblings.next[path]
    }

    first_child.push(steps.size)
  }

  proof pigeonhole_in_range(paths, path => path, 0, table_steps.size)
  Levels { steps, first_child, nodes }
}

// Each path's first child, next sibling and number of children. A loop that goes by the count is
// faster than one that looks for the chain's end, since it needn't wait for each link to load.
type Siblings {
  first: List<Size>,
  next: List<Size>,
  counts: List<Size>,
  left: ProofOnly<List<Size>>,  // The length of the chain from each path on.
}

// Links each path's children in the order of their labels' ranks.
fn link_siblings(steps: [Step], ranks: [Size]) -> Siblings {
  proved require is_rooted(steps, ranks.size) and siblings_differ(steps, ranks)
  claim are_linked(
    steps,
    ranks,
    result.first,
    result.next,
    range_list(0, steps.size).map(_ => true),
  )
  claim are_counted(
    result.first,
    result.next,
    result.counts,
    result.left,
    range_list(0, steps.size).map(_ => true),
  )

  var by_label = List<Size>.filled_by(steps.size - 1, at => at + 1)
  spec unsorted = by_label
  by_label.sort_by_int(path => ranks[steps[path].label])
  prove every path in 1..steps.size { unsorted[path - 1] == path and by_label.has(path) }
  var first = List<Size>.filled(steps.size, root), next = List<Size>.filled(steps.size, root)
  var counts = List<Size>.filled(steps.size, 0), left: ProofOnly<List<Size>> = proof_only(counts)
  spec var is_done = range_list(0, steps.size).map(_ => false)
  for at, path in reverse by_label {
    invariant are_linked(steps, ranks, first, next, is_done)
      and are_counted(first, next, counts, left, is_done)
    invariant every i, other in by_label { is_done[other] == (i >= at) }
    invariant every other in 1..steps.size {
      at == 0
        or not is_done[other]
        or rank_of(by_label[at - 1], steps, ranks) <= rank_of(other, steps, ranks)
    }

    parent = steps[path].parent
    next[path] = replace(edit first[parent], path)
    counts[parent] += 1
    left = proof_only(left.with_item_at(path, counts[parent]))
    spec is_done = is_done.with_item_at(path, true)
  }

  Siblings { first, next, counts, left }
}
