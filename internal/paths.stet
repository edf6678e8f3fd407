// The paths of a tree, without their weights. A PathTable collects them in any order, and then lays
// them out as a Shape. Both are flat lists, so that no depth of path can overflow the stack.

part layout, proofs/paths, proofs/same_shape, proofs/visits

// The empty path has this number in every PathTable and every Shape.
pub const root = 0

// A path is a shorter path and one more label. The root's step is the same in every Shape.
data Step { parent: Size, label: Size }

// Numbers each distinct path, in the order that they're first seen.
pub type PathTable<L: Key + Ordered + Copy + Owned> {
  label_numbers: Map<L, Size>,
  path_numbers: Map<Step, Size>,
  steps: List<Step>,
}
  claim is_rooted(@steps, @label_numbers.size) and uses_every_label(@steps, @label_numbers.size)
  claim every number, entry in @label_numbers.entry_list() { entry.value == number }
  claim every step, path in @path_numbers { root < path < @steps.size and @steps[path] == step }
  claim every path in 1..@steps.size { @path_numbers.get(@steps[path]) == path }

// The labels of each numbered path.
pub spec fn PathTable.paths(self) -> List<List<L>> {
  opaque

  claim spells(@steps, @label_numbers.keys(), result)

  paths_of(@steps, @label_numbers.keys())
}

pub fn PathTable.new() -> PathTable<L> {
  claim result.size() == 1

  PathTable { label_numbers: Map(), path_numbers: Map(), steps: [Step { parent: root, label: 0 }] }
}

pub fn PathTable.size(self) -> Size { @steps.size }

// Returns the number of the path that adds `label` to `parent`, which is the next one if it's new.
// This is a plain `require`, since an importer's release would have to prove a `proved require` on
// a pub function again for its own labels, along with all that it rests on.
pub fn PathTable.extend(edit self, parent: Size, label: L) -> Size {
  require parent < @size()
  claim result < @size() and old @size() <= @size()
  claim @paths()[result] == (old self).paths()[parent] + [label]
  claim @paths()
    == if result < old @size() {
      (old self).paths()
    } else {
      (old self).paths() + [@paths()[result]]
    }

  next_label = @label_numbers.size
  step = Step { parent, label: @label_numbers.get_or_insert(label, next_label) }
  path = @path_numbers.get_or_insert(step, @steps.size)
  if path == @steps.size { @steps.push(step) }
  proof growing_keeps_paths(old self, self)
  path
}

// Adds all of a shape's paths, and returns each node's number in this table.
pub fn PathTable.add_shape(edit self, shape: Shape<L>) -> List<Size> {
  claim result.size == shape.size() and old @size() <= @size()
  claim every node, path in result { path < @size() and @paths()[path] == shape.paths()[node] }
  claim (old self).paths().is_prefix_of(@paths())
  claim every path in old @size()..@size() { shape.paths().has(@paths()[path]) }

  var paths: List<Size> = [root]
  for node in 1..shape.size() {
    invariant paths.size == node

    paths.push(@extend(paths[shape.parent(node)], shape.label(node)))
  }

  paths
}

// A set of paths as numbered nodes, level by level, with siblings in the order of their labels. So
// the same paths always have the same Shape, and a parent comes before its children.
pub type Shape<L: Key + Ordered + Copy + Owned> {
  labels: List<L>,  // These are distinct and sorted.
  steps: List<Step>,
  // A node's children run from its entry to the next node's, and an extra entry ends the last run.
  pub readonly first_child: List<Size>,
}
  claim is_rooted(@steps, @labels.size) and splits_into_runs(@first_child, @steps.size)
  claim is_ascending(@labels) and is_in_order(@steps) and uses_every_label(@steps, @labels.size)
  claim marks_children(@first_child, @steps)

Shape is Equal

// The labels of each node's path.
pub spec fn Shape.paths(self) -> List<List<L>> {
  opaque

  claim spells(@steps, @labels, result)
  claim result.all_distinct(path => path) by {
    paths_differ(@steps, @labels, paths_of(@steps, @labels))
  }

  paths_of(@steps, @labels)
}

// Every node but the root is in exactly one run of children, which comes after its parent.
pub spec fn splits_into_runs(first_child: [Size], size: Int) -> Bool {
  first_child.size == size + 1
    and size >= 1
    and first_child[0] == 1
    and first_child[size] == size
    and every node in 0..size { node < first_child[node] <= first_child[node + 1] <= size }
}

pub fn Shape.size(self) -> Size { @steps.size }

// These are `parent`, `label_number` and `label`, for claims.
pub spec fn Shape.parent_of(self, node: Int) -> Int { @steps[node].parent }
pub spec fn Shape.number_of(self, node: Int) -> Int { @steps[node].label }
pub spec fn Shape.label_of(self, node: Int) -> L { @labels[@steps[node].label] }

// The root has no parent and no label.
pub fn Shape.parent(self, node: Size) -> Size {
  require node != root
  claim result < node and @paths()[result] == @paths()[node][..@paths()[node].size - 1]

  @steps[node].parent
}

pub fn Shape.label(self, node: Size) -> read L {
  require node != root
  claim @paths()[node] == @paths()[@steps[node].parent] + [result]

  @labels[@steps[node].label]
}

// Returns a number below the shape's size, which two nodes share exactly if their labels are equal.
pub fn Shape.label_number(self, node: Size) -> Size {
  require node != root

  @steps[node].label
}

// Returns each label once, in order. A node's `label_number` is its label's position here.
pub fn Shape.all_labels(self) -> [L] { @labels }

pub fn Shape.child(self, parent: Size, label: L) -> Size? {
  require parent < @size()
  claim if result is some(node) {
    node < @size() and @paths()[node] == @paths()[parent] + [label]
  }

  claim if result is none { not @paths().has(@paths()[parent] + [label]) }

  (first, end) = (@first_child[parent], @first_child[parent + 1])
  node = first + @steps[first..end].partition_point(step => @labels[step.label] < label)
  if node < end and @label(node) == label { node } else { none }
}

// Counts the nodes whose paths have at most `depth` labels. They're the ones that come first.
pub fn Shape.size_to_depth(self, depth: Int) -> Size {
  require depth >= 0
  claim every node, path in @paths() { (node < result) == (path.size <= depth) }

  var size: Size = 1
  for _level in 0..min(depth, @size()) {
    invariant size <= @size()
      and every node, path in @paths() { (node < size) == (path.size <= _level) }

    size = @first_child[size]
  }

  size
}

// The root's depth is 0.
pub data Visit { node: Size, depth: Size }

// Lists each node before its descendants. Siblings go heaviest first if there's a weight for each
// node, and otherwise or if they tie, by label.
pub fn Shape.depth_first(self, weights: [Int] = []) -> List<Visit> {
  require weights.is_empty() or weights.size == @size()
  claim visits_each_once(self, result)
  claim never panics
  claim is_depth_first(self, result) and has_siblings_in_order(self, weights, result)

  var visits = List<Visit>(), pending: List<Visit> = [Visit { node: root, depth: 0 }]
  for _done in 0..@size() {
    invariant visits.size == _done and is_partly_visited(self, weights, visits, pending)

    // No node is passed over, so one is pending until they've all been visited.
    invariant has_no_gaps(self, visits, pending)

    proof if pending.is_empty() { all_are_visited(self, visits) }
    prove pending[pending.size - 1].node < @size()
    spec before = (visits, pending)
    visit = pending.pop() else panic("every node can be reached from the root")
    visits.push(visit)
    waiting = pending.size
    spec rest = pending
    (first, end) = (@first_child[visit.node], @first_child[visit.node + 1])
    for node in reverse first..end {
      invariant pending.size == waiting + end - node and pending[..waiting] == rest
      invariant every at in waiting..pending.size {
        pending[at].node == end - 1 - (at - waiting) and pending[at].depth == visit.depth + 1
      }

      pending.push(Visit { node, depth: visit.depth + 1 })
    }

    spec unsorted = pending[waiting..]
    prove every node in first..end { unsorted[end - 1 - node].node == node }
    if not weights.is_empty() { pending[waiting..].sort_by(child => weights[child.node]) }
    prove pending == rest + pending[waiting..]
    proof one_more_visit(self, weights, before.0, before.1, pending[waiting..])
    prove is_permutation(unsorted, pending[waiting..])
    prove every node in first..end { lists(pending[waiting..], node) }

    proof no_gaps_after_visit(self, before.0, before.1, pending[waiting..])
  }

  proof pigeonhole_in_range(visits, visit => visit.node, 0, @size())
  visits
}

// Calls `visit` with the path and number of each node that `depth_first` listed.
pub fn Shape.walk<L: Key + Ordered + Copy + Owned, E>(
  self,
  visits: [Visit],
  visit: fn([L], Size) fails E,
) fails E {
  spec is_listed = are_nodes(self, visits) and is_depth_first(self, visits)
  var path = List<L>()
  for at, next in visits {
    invariant if is_listed {
      path == @paths()[if at == 0 { root } else { visits[at - 1].node }]
    }

    prove if is_listed { next.node < @size() }
    if next.node != root {
      path.truncate(next.depth - 1)
      path.push(@label(next.node))
    }

    // This is the rule that callers rely on, since a claim can't name a closure's calls.
    prove if is_listed { path == @paths()[next.node] }
    visit(path, next.node)
  }
}
