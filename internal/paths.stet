// The paths of a tree, without their weights. A PathTable collects them in any order, and then lays
// them out as a Shape. Both are flat lists, so that no depth of path can overflow the stack.

// The empty path has this number in every PathTable and every Shape.
pub const root = 0

// A path is a shorter path and one more label. The root's step is never read.
data Step { parent: Size, label: Size }

// Numbers each distinct path, in the order that they're first seen.
pub type PathTable<L: Key + Ordered + Copy + Owned> {
  label_numbers: Map<L, Size>,
  path_numbers: Map<Step, Size>,
  steps: List<Step>,
}
  claim @steps.size >= 1
  claim every _, path in @path_numbers { path < @steps.size }

pub fn PathTable.new() -> PathTable<L> {
  claim result.size() == 1

  PathTable { label_numbers: Map(), path_numbers: Map(), steps: [Step { parent: root, label: 0 }] }
}

pub fn PathTable.size(self) -> Size { @steps.size }

// Returns the number of the path that adds `label` to `parent`, which is the next one if it's new.
pub fn PathTable.extend(edit self, parent: Size, label: L) -> Size {
  claim result < @size() and old @size() <= @size()

  next_label = @label_numbers.size
  step = Step { parent, label: @label_numbers.get_or_insert(label, next_label) }
  path = @path_numbers.get_or_insert(step, @steps.size)
  if path == @steps.size { @steps.push(step) }
  path
}

// Adds all of a shape's paths, and returns each node's number in this table.
pub fn PathTable.add_shape(edit self, shape: Shape<L>) -> List<Size> {
  claim result.size == shape.size() and old @size() <= @size()

  var paths: List<Size> = [root]
  for node in 1..shape.size() {
    paths.push(@extend(paths[shape.parent(node)], shape.label(node)))
  }

  paths
}

// A set of paths as numbered nodes, level by level, with siblings in the order of their labels. So
// the same paths always have the same Shape, and a parent comes before its children.
pub type Shape<L: Key + Ordered + Copy + Owned> {
  labels: List<L>,  // These are distinct and sorted.
  steps: List<Step>,
  // A node's children run from its entry to the next node's, and an extra entry ends the last run.
  pub readonly first_child: List<Size>,
}
  claim @steps.size >= 1 and splits_into_runs(@first_child, @steps.size)
  claim every node in 1..@steps.size { @steps[node].parent < node }

Shape is Equal

// Every node but the root is in exactly one run of children, which comes after its parent.
pub spec fn splits_into_runs(first_child: [Size], size: Int) -> Bool {
  first_child.size == size + 1
    and size >= 1
    and first_child[0] == 1
    and first_child[size] == size
    and every node in 0..size { node < first_child[node] <= first_child[node + 1] <= size }
}

// `nodes` has the node in `shape` for each of a PathTable's paths.
pub data Layout<L: Key + Ordered + Copy + Owned> { shape: Shape<L>, nodes: List<Size> }

pub fn PathTable.lay_out(self) -> Layout<L> {
  claim result.nodes.size == @size()

  labels = @label_numbers.keys().sorted()
  var ranks = List<Size>.filled(labels.size, 0)
  for rank, label in labels {
    ranks[@label_numbers.get(label) else panic("the labels are this map's keys")] = rank
  }

  siblings = link_siblings(@steps, ranks)
  var steps: List<Step> = [@steps[root]], paths: List<Size> = [root], first_child: List<Size> = [1]
  var nodes = List<Size>.filled(@steps.size, root)
  for parent in 0..@steps.size {
    invariant first_child.size == parent + 1 and parent <= steps.size == paths.size
    invariant first_child[0] == 1 and first_child[parent] == steps.size
    invariant every node in 0..parent {
      node < first_child[node] <= first_child[node + 1] <= steps.size
    }

    var path = siblings.first[paths[parent]]
    for _ in 0..siblings.counts[paths[parent]] {
      nodes[path] = steps.size
      paths.push(path)
      steps.push(Step { parent, label: ranks[@steps[path].label] })
      path = siblings.next[path]
    }

    first_child.push(steps.size)
  }

  if steps.size != @steps.size { panic("each path has one parent, so it's reached once") }
  Layout { shape: Shape { labels, steps, first_child }, nodes }
}

// Each path's first child, next sibling and number of children.
type Siblings { first: List<Size>, next: List<Size>, counts: List<Size> }

// Links each path's children in the order of their labels' ranks.
fn link_siblings(steps: [Step], ranks: [Size]) -> Siblings {
  var by_label = List<Size>.filled_by(steps.size - 1, at => at + 1)
  by_label.sort_by_int(path => ranks[steps[path].label])
  var first = List<Size>.filled(steps.size, root), next = List<Size>.filled(steps.size, root)
  var counts = List<Size>.filled(steps.size, 0)
  for path in reverse by_label {
    parent = steps[path].parent
    next[path] = replace(edit first[parent], path)
    counts[parent] += 1
  }

  Siblings { first, next, counts }
}

pub fn Shape.size(self) -> Size { @steps.size }

// The root has no parent and no label.
pub fn Shape.parent(self, node: Size) -> Size {
  require node != root
  claim result < node

  @steps[node].parent
}

pub fn Shape.label(self, node: Size) -> read L {
  require node != root

  @labels[@steps[node].label]
}

// Returns a number below the shape's size, which two nodes share exactly if their labels are equal.
pub fn Shape.label_number(self, node: Size) -> Size {
  require node != root

  @steps[node].label
}

pub fn Shape.child(self, parent: Size, label: L) -> Size? {
  (first, end) = (@first_child[parent], @first_child[parent + 1])
  node = first + @steps[first..end].partition_point(step => @labels[step.label] < label)
  if node < end and @label(node) == label { node } else { none }
}

// Counts the nodes whose paths have at most `depth` labels. They're the ones that come first.
pub fn Shape.size_to_depth(self, depth: Size) -> Size {
  var size: Size = 1
  for _ in 0..min(depth, @size()) { size = @first_child[size] }
  size
}

// The root's depth is 0.
pub data Visit { node: Size, depth: Size }

// Lists each node before its descendants. Siblings go by `key`, lowest first, and then by label.
pub fn Shape.depth_first(self, key: fn(Size) -> Int) -> List<Visit> {
  var visits = List<Visit>(), pending: List<Visit> = [Visit { node: root, depth: 0 }]
  for _ in 0..@size() {
    visit = pending.pop() else panic("every node can be reached from the root")
    visits.push(visit)
    waiting = pending.size
    for node in @first_child[visit.node]..@first_child[visit.node + 1] {
      pending.push(Visit { node, depth: visit.depth + 1 })
    }

    pending[waiting..].sort_by(child => key(child.node))
    pending[waiting..].reverse()
  }

  visits
}

// Calls `visit` with each node's path and number, in the order of `depth_first`.
pub fn Shape.walk<L: Key + Ordered + Copy + Owned, E>(
  self,
  key: fn(Size) -> Int,
  visit: fn([L], Size) fails E,
) fails E {
  var path = List<L>()
  for next in @depth_first(key) {
    if next.node != root {
      path.truncate(next.depth - 1)
      path.push(@label(next.node))
    }

    visit(path, next.node)
  }
}
