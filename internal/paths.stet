// The paths of a tree, without their weights. A PathTable collects them in any order, and then lays
// them out as a Shape. Both are flat lists, so that no depth of path can overflow the stack.

part proofs/paths, proofs/same_shape, proofs/visits

// The empty path has this number in every PathTable and every Shape.
pub const root = 0

// A path is a shorter path and one more label. The root's step is never read.
data Step { parent: Size, label: Size }

// Numbers each distinct path, in the order that they're first seen.
pub type PathTable<L: Key + Ordered + Copy + Owned> {
  label_numbers: Map<L, Size>,
  path_numbers: Map<Step, Size>,
  steps: List<Step>,
}
  claim is_rooted(@steps, @label_numbers.size) and uses_every_label(@steps, @label_numbers.size)
  claim every number, entry in @label_numbers.entry_list() { entry.value == number }
  claim every step, path in @path_numbers { root < path < @steps.size and @steps[path] == step }
  claim every path in 1..@steps.size { @path_numbers.get(@steps[path]) == path }

// The labels of each numbered path.
pub spec fn PathTable.paths(self) -> List<List<L>> {
  opaque

  claim spells(@steps, @label_numbers.keys(), result)

  paths_of(@steps, @label_numbers.keys())
}

pub fn PathTable.new() -> PathTable<L> {
  claim result.size() == 1

  PathTable { label_numbers: Map(), path_numbers: Map(), steps: [Step { parent: root, label: 0 }] }
}

pub fn PathTable.size(self) -> Size { @steps.size }

// Returns the number of the path that adds `label` to `parent`, which is the next one if it's new.
pub fn PathTable.extend(edit self, parent: Size, label: L) -> Size {
  require parent < @size()
  claim result < @size() and old @size() <= @size()
  claim @paths()[result] == (old self).paths()[parent] + [label]
  claim @paths()
    == if result < old @size() {
      (old self).paths()
    } else {
      (old self).paths() + [@paths()[result]]
    }

  next_label = @label_numbers.size
  step = Step { parent, label: @label_numbers.get_or_insert(label, next_label) }
  path = @path_numbers.get_or_insert(step, @steps.size)
  if path == @steps.size { @steps.push(step) }
  proof growing_keeps_paths(old self, self)
  path
}

// Adds all of a shape's paths, and returns each node's number in this table.
pub fn PathTable.add_shape(edit self, shape: Shape<L>) -> List<Size> {
  claim result.size == shape.size() and old @size() <= @size()
  claim every node, path in result { path < @size() and @paths()[path] == shape.paths()[node] }
  claim (old self).paths().is_prefix_of(@paths())
  claim every path in old @size()..@size() { shape.paths().has(@paths()[path]) }

  var paths: List<Size> = [root]
  for node in 1..shape.size() {
    invariant paths.size == node

    paths.push(@extend(paths[shape.parent(node)], shape.label(node)))
  }

  paths
}

// A set of paths as numbered nodes, level by level, with siblings in the order of their labels. So
// the same paths always have the same Shape, and a parent comes before its children.
pub type Shape<L: Key + Ordered + Copy + Owned> {
  labels: List<L>,  // These are distinct and sorted.
  steps: List<Step>,
  // A node's children run from its entry to the next node's, and an extra entry ends the last run.
  pub readonly first_child: List<Size>,
}
  claim is_rooted(@steps, @labels.size) and splits_into_runs(@first_child, @steps.size)
  claim is_ascending(@labels) and is_in_order(@steps) and uses_every_label(@steps, @labels.size)
  claim @first_child.size == @steps.size + 1 and marks_children(@first_child, @steps)

Shape is Equal

// The labels of each node's path.
pub spec fn Shape.paths(self) -> List<List<L>> {
  opaque

  claim spells(@steps, @labels, result)
  claim result.all_distinct(path => path) by {
    paths_differ(@steps, @labels, paths_of(@steps, @labels))
  }

  paths_of(@steps, @labels)
}

// Every node but the root is in exactly one run of children, which comes after its parent.
pub spec fn splits_into_runs(first_child: [Size], size: Int) -> Bool {
  first_child.size == size + 1
    and size >= 1
    and first_child[0] == 1
    and first_child[size] == size
    and every node in 0..size { node < first_child[node] <= first_child[node + 1] <= size }
}

// `nodes` has the node in `shape` for each of a PathTable's paths.
pub data Layout<L: Key + Ordered + Copy + Owned> { shape: Shape<L>, nodes: List<Size> }

pub fn PathTable.lay_out(self) -> Layout<L> {
  claim result.nodes.size == @size() and result.shape.size() == @size()
  claim every path, node in result.nodes {
    node < @size() and result.shape.paths()[node] == @paths()[path]
  }

  claim every path in result.shape.paths() { @paths().has(path) }

  (labels, ranks) = rank_labels(@label_numbers)
  prove every path in 1..@steps.size { @path_numbers.get(@steps[path]) == path }
  Levels { steps, first_child, nodes } = order_by_level(@steps, ranks)
  proof renumbering_keeps_labels(@steps, steps, ranks, nodes)
  shape = Shape { labels, steps, first_child }
  proof renumbering_keeps_paths(
    @steps,
    @label_numbers.keys(),
    @paths(),
    shape.steps,
    shape.labels,
    shape.paths(),
    ranks,
    nodes,
  )
  Layout { shape, nodes }
}

// Returns the labels in order, and for each label's number, its position among them.
fn rank_labels<L: Key + Ordered + Copy + Owned>(numbers: Map<L, Size>) -> (List<L>, List<Size>) {
  proved require every number, entry in numbers.entry_list() { entry.value == number }
  claim result.0.size == numbers.size and result.1.size == numbers.size and is_ascending(result.0)
  claim every number, rank in result.1 {
    rank < numbers.size and result.0[rank] == numbers.keys()[number]
  }

  claim result.1.all_distinct(rank => rank) and every rank in 0..numbers.size { result.1.has(rank) }

  labels = numbers.keys().sorted()
  var ranks = List<Size>.filled(labels.size, 0)
  for rank, label in labels {
    invariant every done in 0..rank {
      numbers.get(labels[done]) is some(number) and number < ranks.size and ranks[number] == done
    }

    ranks[numbers.get(label) else panic("the labels are this map's keys")] = rank
  }

  (labels, ranks)
}

// The steps and runs of a Shape, and the node that each of a table's paths became.
type Levels { steps: List<Step>, first_child: List<Size>, nodes: List<Size> }

fn order_by_level(table_steps: [Step], ranks: [Size]) -> Levels {
  proved require is_rooted(table_steps, ranks.size) and siblings_differ(table_steps, ranks)
  proved require every rank in ranks { rank < ranks.size }
  claim result.steps.size == table_steps.size and result.nodes.size == table_steps.size
  claim is_rooted(result.steps, ranks.size) and is_in_order(result.steps)
  claim splits_into_runs(result.first_child, result.steps.size)
  claim marks_children(result.first_child, result.steps)
  claim is_renumbered(table_steps, ranks, result.steps, result.nodes)
  claim every node in 0..result.steps.size { result.nodes.has(node) }

  siblings = link_siblings(table_steps, ranks)
  var steps: List<Step> = [table_steps[root]], paths: List<Size> = [root]
  var first_child: List<Size> = [1], nodes = List<Size>.filled(table_steps.size, root)
  for parent in 0..table_steps.size {
    invariant first_child.size == parent + 1 and parent <= steps.size == paths.size
    invariant first_child[0] == 1 and first_child[parent] == steps.size
    invariant every node in 0..parent {
      node < first_child[node] <= first_child[node + 1] <= steps.size
    }

    invariant is_rooted(steps, ranks.size)
      and is_in_order(steps)
      and marks_children(first_child, steps)
    invariant is_partly_placed(table_steps, ranks, steps, paths, nodes)

    // The children of each earlier node have all been placed, which is why no path is lost.
    invariant every path in 1..table_steps.size {
      if is_placed(table_steps[path].parent, paths, nodes)
          and nodes[table_steps[path].parent] < parent {
        is_placed(path, paths, nodes)
      }
    }

    var path = siblings.first[paths[parent]]

    // Siblings have different labels, so this bound is never what ends the loop.
    for _placed in 0..ranks.size {
      invariant parent < steps.size == paths.size and first_child[parent] <= steps.size
      invariant is_rooted(steps, ranks.size)
        and is_in_order(steps)
        and marks_children(first_child, steps)
      invariant is_partly_placed(table_steps, ranks, steps, paths, nodes)
      invariant path < table_steps.size
        and (path == root or table_steps[path].parent == paths[parent])
      invariant path == root or rank_of(path, table_steps, ranks) >= _placed
      invariant every node in 1..steps.size {
        steps[node].parent < parent
          or (steps[node].parent == parent
            and (path == root or steps[node].label < rank_of(path, table_steps, ranks)))
      }

      invariant every other in 1..table_steps.size {
        if is_placed(table_steps[other].parent, paths, nodes)
            and nodes[table_steps[other].parent] <= parent {
          is_placed(other, paths, nodes)
            or (path != root
              and table_steps[other].parent == paths[parent]
              and rank_of(path, table_steps, ranks) <= rank_of(other, table_steps, ranks))
        }
      }

      if path == root { break }
      nodes[path] = steps.size
      paths.push(path)
      steps.push(Step { parent, label: ranks[table_steps[path].label] })
      path = siblings.next[path]
    }

    first_child.push(steps.size)
  }

  proof pigeonhole_in_range(paths, path => path, 0, table_steps.size)
  Levels { steps, first_child, nodes }
}

// Each path's first child and next sibling, or the root if it has none.
type Siblings { first: List<Size>, next: List<Size> }

// Links each path's children in the order of their labels' ranks.
fn link_siblings(steps: [Step], ranks: [Size]) -> Siblings {
  proved require is_rooted(steps, ranks.size) and siblings_differ(steps, ranks)
  claim are_linked(
    steps,
    ranks,
    result.first,
    result.next,
    range_list(0, steps.size).map(_ => true),
  )

  var by_label = List<Size>.filled_by(steps.size - 1, at => at + 1)
  spec unsorted = by_label
  by_label.sort_by_int(path => ranks[steps[path].label])
  prove every path in by_label { root < path < steps.size }
  prove every path in 1..steps.size { unsorted[path - 1] == path and by_label.has(path) }
  var first = List<Size>.filled(steps.size, root), next = List<Size>.filled(steps.size, root)
  spec var is_done = range_list(0, steps.size).map(_ => false)
  for at, path in reverse by_label {
    invariant are_linked(steps, ranks, first, next, is_done)
    invariant every i, other in by_label { is_done[other] == (i >= at) }
    invariant every other in 1..steps.size {
      at == 0
        or not is_done[other]
        or rank_of(by_label[at - 1], steps, ranks) <= rank_of(other, steps, ranks)
    }

    next[path] = replace(edit first[steps[path].parent], path)
    spec is_done = is_done.with_item_at(path, true)
  }

  Siblings { first, next }
}

pub fn Shape.size(self) -> Size { @steps.size }

pub spec fn Shape.parent_of(self, node: Int) -> Int { @steps[node].parent }
pub spec fn Shape.number_of(self, node: Int) -> Int { @steps[node].label }
pub spec fn Shape.label_of(self, node: Int) -> L { @labels[@steps[node].label] }

// The root has no parent and no label.
pub fn Shape.parent(self, node: Size) -> Size {
  require node != root
  claim result < node and @paths()[result] == @paths()[node][..@paths()[node].size - 1]

  @steps[node].parent
}

pub fn Shape.label(self, node: Size) -> read L {
  require node != root
  claim @paths()[node] == @paths()[@steps[node].parent] + [result]

  @labels[@steps[node].label]
}

// Returns a number below the shape's size, which two nodes share exactly if their labels are equal.
pub fn Shape.label_number(self, node: Size) -> Size {
  require node != root

  @steps[node].label
}

pub fn Shape.child(self, parent: Size, label: L) -> Size? {
  require parent < @size()
  claim if result is some(node) {
    node < @size() and @paths()[node] == @paths()[parent] + [label]
  }

  claim if result is none { not @paths().has(@paths()[parent] + [label]) }

  (first, end) = (@first_child[parent], @first_child[parent + 1])
  node = first + @steps[first..end].partition_point(step => @labels[step.label] < label)
  if node < end and @label(node) == label { node } else { none }
}

// Counts the nodes whose paths have at most `depth` labels. They're the ones that come first.
pub fn Shape.size_to_depth(self, depth: Size) -> Size {
  claim every node, path in @paths() { (node < result) == (path.size <= depth) }

  var size: Size = 1
  for _level in 0..min(depth, @size()) {
    invariant size <= @size()
      and every node, path in @paths() { (node < size) == (path.size <= _level) }

    size = @first_child[size]
  }

  size
}

// The root's depth is 0.
pub data Visit { node: Size, depth: Size }

// Lists each node before its descendants. Siblings go heaviest first if there's a weight for each
// node, and otherwise or if they tie, by label.
pub fn Shape.depth_first(self, weights: [Int] = []) -> List<Visit> {
  require weights.is_empty() or weights.size == @size()
  claim visits_each_once(self, result)
  claim is_depth_first(self, result) and has_siblings_in_order(self, weights, result)

  var visits = List<Visit>(), pending: List<Visit> = [Visit { node: root, depth: 0 }]
  for _done in 0..@size() {
    invariant visits.size == _done and is_partly_visited(self, weights, visits, pending)

    spec before = (visits, pending)
    visit = pending.pop() else panic("every node can be reached from the root")
    visits.push(visit)
    waiting = pending.size
    spec rest = pending
    (first, end) = (@first_child[visit.node], @first_child[visit.node + 1])
    for node in reverse first..end {
      invariant pending.size == waiting + end - node and pending[..waiting] == rest
      invariant every at in waiting..pending.size {
        pending[at].node == end - 1 - (at - waiting) and pending[at].depth == visit.depth + 1
      }

      pending.push(Visit { node, depth: visit.depth + 1 })
    }

    if not weights.is_empty() { pending[waiting..].sort_by(child => weights[child.node]) }
    prove pending == rest + pending[waiting..]
    proof one_more_visit(self, weights, before.0, before.1, pending[waiting..])
  }

  proof pigeonhole_in_range(visits, visit => visit.node, 0, @size())
  visits
}

// Calls `visit` with the path and number of each node that `depth_first` listed.
pub fn Shape.walk<L: Key + Ordered + Copy + Owned, E>(
  self,
  visits: [Visit],
  visit: fn([L], Size) fails E,
) fails E {
  spec is_listed = are_nodes(self, visits) and is_depth_first(self, visits)
  var path = List<L>()
  for at, next in visits {
    invariant if is_listed {
      path == @paths()[if at == 0 { root } else { visits[at - 1].node }]
    }

    if next.node != root {
      path.truncate(next.depth - 1)
      path.push(@label(next.node))
    }

    // This is the rule that callers rely on, since a claim can't name a closure's calls.
    prove if is_listed { path == @paths()[next.node] }
    visit(path, next.node)
  }
}
