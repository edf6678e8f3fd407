// Terms and lemmas for the proofs of paths.stet.

part of paths

// Each step but the root's adds one of so many labels to an earlier path.
spec fn is_rooted(steps: [Step], label_count: Int) -> Bool {
  steps.size >= 1
    and steps[root] == Step { parent: root, label: 0 }
    and every path in 1..steps.size {
      steps[path].parent < path and steps[path].label < label_count
    }
}

spec fn uses_every_label(steps: [Step], label_count: Int) -> Bool {
  every label in 0..label_count {
    any path in 1..steps.size { steps[path].label == label }
  }
}

pub spec fn is_ascending<L: Key + Ordered + Copy + Owned>(labels: [L]) -> Bool {
  every later in 0..labels.size {
    every earlier in 0..later { labels[earlier] < labels[later] }
  }
}

spec fn comes_before(a: Step, b: Step) -> Bool {
  a.parent < b.parent or (a.parent == b.parent and a.label < b.label)
}

// The nodes go by parent, and then by label.
spec fn is_in_order(steps: [Step]) -> Bool {
  every later in 1..steps.size {
    every earlier in 1..later { comes_before(steps[earlier], steps[later]) }
  }
}

// Each entry is where the children of all earlier nodes end.
spec fn marks_children(first_child: [Size], steps: [Step]) -> Bool {
  every parent in 0..first_child.size {
    every node in 1..steps.size {
      (node < first_child[parent]) == (steps[node].parent < parent)
    }
  }
}

spec fn rank_of(path: Int, steps: [Step], ranks: [Size]) -> Int { ranks[steps[path].label] }

spec fn siblings_differ(steps: [Step], ranks: [Size]) -> Bool {
  every a in 1..steps.size {
    every b in 1..steps.size {
      if a != b and steps[a].parent == steps[b].parent {
        rank_of(a, steps, ranks) != rank_of(b, steps, ranks)
      }
    }
  }
}

// The paths that are done are chained to their parents, in the order of their ranks, with no gaps.
spec fn are_linked(
  steps: [Step],
  ranks: [Size],
  first: [Size],
  next: [Size],
  is_done: [Bool],
) -> Bool {
  first.size == steps.size
    and next.size == steps.size
    and is_done.size == steps.size
    and (every parent, child in first {
      child == root or (child < steps.size and is_done[child] and steps[child].parent == parent)
    })
    and (every path in 1..steps.size {
      next[path] == root
        or (next[path] < steps.size
          and is_done[next[path]]
          and steps[next[path]].parent == steps[path].parent
          and rank_of(path, steps, ranks) < rank_of(next[path], steps, ranks))
    })
    and (every path in 1..steps.size {
      if is_done[path] { leads_to(first[steps[path].parent], path, steps, ranks) }
    })
    and every a in 1..steps.size {
      every b in 1..steps.size {
        if is_done[a]
            and is_done[b]
            and steps[a].parent == steps[b].parent
            and rank_of(a, steps, ranks) < rank_of(b, steps, ranks) {
          leads_to(next[a], b, steps, ranks)
        }
      }
    }
}

spec fn are_counted(
  first: [Size],
  next: [Size],
  counts: [Size],
  left: [Size],
  is_done: [Bool],
) -> Bool {
  counts.size == first.size
    and left.size == first.size
    and left[root] == 0
    and (every parent, child in first { counts[parent] == left[child] })
    and every path in 1..left.size {
      if is_done[path] { left[path] == left[next[path]] + 1 }
    }
}

// A link hasn't gone past this sibling.
spec fn leads_to(link: Int, sibling: Int, steps: [Step], ranks: [Size]) -> Bool {
  link != root and rank_of(link, steps, ranks) <= rank_of(sibling, steps, ranks)
}

spec fn is_placed(path: Int, paths: [Size], nodes: [Size]) -> Bool {
  nodes[path] < paths.size and paths[nodes[path]] == path
}

// `paths` has the table's path for each node so far, and `nodes` goes back the other way.
spec fn is_partly_placed(
  table_steps: [Step],
  ranks: [Size],
  steps: [Step],
  paths: [Size],
  nodes: [Size],
) -> Bool {
  paths.size == steps.size
    and nodes.size == table_steps.size
    and paths[root] == root
    and (every node, path in paths { path < table_steps.size and nodes[path] == node })
    and every node in 1..steps.size {
      paths[steps[node].parent] == table_steps[paths[node]].parent
        and steps[node].label == rank_of(paths[node], table_steps, ranks)
    }
}

// A list that has every number below `count` has at least that many items.
proof fn covers_range(numbers: [Int], count: Int) {
  require count >= 0, every number in 0..count { numbers.has(number) }
  claim count <= numbers.size

  pigeonhole_in_range(range_list(0, count), number => numbers.find(number) else 0, 0, numbers.size)
}

// So a list with an item for each node has room for one for each label.
pub proof fn has_few_labels<L: Key + Ordered + Copy + Owned>(shape: Shape<L>) {
  claim every node in 1..shape.size() { 0 <= shape.number_of(node) < shape.size() }

  covers_range(shape.steps.map(step => step.label), shape.labels.size)
}

// If the children of every placed path are placed too, then the whole table is.
proof fn none_is_left(table_steps: [Step], paths: [Size], nodes: [Size]) {
  require nodes.size == table_steps.size >= 1, is_placed(root, paths, nodes)
  require every path in 1..table_steps.size {
    table_steps[path].parent < path
      and if is_placed(table_steps[path].parent, paths, nodes) { is_placed(path, paths, nodes) }
  }

  claim table_steps.size <= paths.size

  prove every path in 0..nodes.size { is_placed(path, paths, nodes) }

  pigeonhole_in_range(nodes, node => node, 0, paths.size)
}

// `path` is the first child of `parent` that hasn't been placed, or the root if they all have.
spec fn is_next_child(
  table_steps: [Step],
  ranks: [Size],
  steps: [Step],
  paths: [Size],
  nodes: [Size],
  parent: Int,
  path: Int,
) -> Bool {
  0 <= path < table_steps.size
    and (path == root or table_steps[path].parent == paths[parent])
    and (every node in 1..steps.size {
      steps[node].parent < parent
        or (steps[node].parent == parent
          and (path == root or steps[node].label < rank_of(path, table_steps, ranks)))
    })
    and every other in 1..table_steps.size {
      if is_placed(table_steps[other].parent, paths, nodes)
          and nodes[table_steps[other].parent] <= parent {
        is_placed(other, paths, nodes)
          or (table_steps[other].parent == paths[parent]
            and leads_to(path, other, table_steps, ranks))
      }
    }
}

// Each path is its parent's, and then its own label.
spec fn spells<L: Exact>(steps: [Step], labels: [L], paths: [List<L>]) -> Bool {
  paths.size == steps.size
    and (every at, path in paths { path.size <= at })
    and every at in 1..steps.size {
      paths[at] == paths[steps[at].parent] + [labels[steps[at].label]]
    }
}

spec fn paths_of<L: Key + Ordered + Copy + Owned>(steps: [Step], labels: [L]) -> List<List<L>> {
  require is_rooted(steps, labels.size)
  decreases steps.size
  claim spells(steps, labels, result)

  if steps.size == 1 { return [[]] }
  last = steps[steps.size - 1]
  earlier = paths_of(steps[..steps.size - 1], labels)
  earlier + [earlier[last.parent] + [labels[last.label]]]
}

proof fn paths_differ<L: Exact>(steps: [Step], labels: [L], paths: [List<L>]) {
  require is_rooted(steps, labels.size),
    is_in_order(steps),
    labels.all_distinct(label => label),
    spells(steps, labels, paths)
  claim paths.all_distinct(path => path)

  prove every later in 0..paths.size {
    every earlier in 0..later { paths[earlier] != paths[later] }
  } by {
    two_paths_differ(steps, labels, paths, earlier, later)
  }
}

proof fn two_paths_differ<L: Exact>(
  steps: [Step],
  labels: [L],
  paths: [List<L>],
  earlier: Int,
  later: Int,
) {
  require is_rooted(steps, labels.size),
    is_in_order(steps),
    labels.all_distinct(label => label),
    spells(steps, labels, paths)
  require 0 <= earlier < later < steps.size
  decreases later
  claim paths[earlier] != paths[later]

  if earlier > root {
    (a, b) = (steps[earlier], steps[later])
    if a.parent < b.parent { two_paths_differ(steps, labels, paths, a.parent, b.parent) }
  }
}

// `nodes` says where each of a table's steps went, with its label changed to that label's rank.
spec fn is_renumbered(table_steps: [Step], ranks: [Size], steps: [Step], nodes: [Size]) -> Bool {
  nodes.size == table_steps.size and nodes[root] == root and every path in 1..table_steps.size {
    root < nodes[path] < steps.size
      and steps[nodes[path]].parent == nodes[table_steps[path].parent]
      and steps[nodes[path]].label == rank_of(path, table_steps, ranks)
  }
}

proof fn renumbering_keeps_paths<L: Exact>(
  table_steps: [Step],
  table_labels: [L],
  table_paths: [List<L>],
  steps: [Step],
  labels: [L],
  paths: [List<L>],
  ranks: [Size],
  nodes: [Size],
) {
  require is_rooted(table_steps, table_labels.size), spells(table_steps, table_labels, table_paths)
  require is_rooted(steps, labels.size), spells(steps, labels, paths)
  require ranks.size == table_labels.size, is_renumbered(table_steps, ranks, steps, nodes)
  require every number, rank in ranks {
    rank < labels.size and labels[rank] == table_labels[number]
  }

  claim every path, node in nodes { paths[node] == table_paths[path] }

  prove every path in 0..nodes.size { paths[nodes[path]] == table_paths[path] }
}

// A shape has each prefix of each of its paths.
pub proof fn has_prefixes<L: Key + Ordered + Copy + Owned>(shape: Shape<L>, path: [L], size: Int) {
  require shape.paths().has(path), 0 <= size <= path.size
  decreases path.size
  claim shape.paths().has(path[..size])

  if size < path.size and shape.paths().find(path) is some(node) {
    has_prefixes(shape, path[..path.size - 1], size)
  }
}

proof fn growing_keeps_paths<L: Key + Ordered + Copy + Owned>(
  before: PathTable<L>,
  after: PathTable<L>,
) {
  require before.steps.is_prefix_of(after.steps)
  require before.label_numbers.keys().is_prefix_of(after.label_numbers.keys())
  claim before.paths().is_prefix_of(after.paths())

  prove every path in 0..before.size() { before.paths()[path] == after.paths()[path] }
}

proof fn renumbering_keeps_labels(
  table_steps: [Step],
  steps: [Step],
  ranks: [Size],
  nodes: [Size],
) {
  require is_rooted(table_steps, ranks.size), uses_every_label(table_steps, ranks.size)
  require is_renumbered(table_steps, ranks, steps, nodes),
    every rank in 0..ranks.size { ranks.has(rank) }
  claim uses_every_label(steps, ranks.size)
}
