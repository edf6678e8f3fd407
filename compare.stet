// Compares two trees, path by path.

part of calltree

pub data Weights { self_weight: Weight, total: Weight }

// One path's weights in two trees. A side is none if that tree doesn't have the path.
pub data Change { before: Weights?, after: Weights? }

// Returns how much the self weight grew. A missing path weighs nothing.
pub fn Change.self_change(self) -> Int {
  (@after?.self_weight else 0) - (@before?.self_weight else 0)
}

// Returns how much the total grew. A missing path weighs nothing.
pub fn Change.total_change(self) -> Int { (@after?.total else 0) - (@before?.total else 0) }

// Lists each path of either tree once, changed or not, in dictionary order. The root comes first.
pub fn Tree.compare(self, after: Tree<L>) -> List<(List<L>, Change)> {
  var changes = List<(List<L>, Change)>()
  @compare_each(after, (path, change) => changes.push((copy path, change)))
  changes
}

// Calls `visit` with what `compare` would list, and stops at the first call that fails. It doesn't
// keep a copy of each path, so it suits deep trees.
pub fn Tree.compare_each<L: Key + Ordered + Copy + Owned, E>(
  self,
  after: Tree<L>,
  visit: fn([L], Change) fails E,
) fails E {
  var table = PathTable<L>.new()
  before_paths = table.add_shape(@shape)
  after_paths = table.add_shape(after.shape)
  both = table.lay_out()

  var changes = List.filled(both.shape.size(), Change { before: none, after: none })
  for at, path in before_paths { changes[both.nodes[path]].before = @weights(at) }
  for at, path in after_paths { changes[both.nodes[path]].after = after.weights(at) }
  both.shape.walk(both.shape.depth_first(), (path, at) => visit(path, changes[at]))
}

fn Tree.weights(self, at: Size) -> Weights {
  Weights { self_weight: @self_weights[at], total: @totals[at] }
}
