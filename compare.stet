// Compares two trees path by path, or their tables label by label.

part of calltree

pub data Weights { self_weight: Weight, total: Weight }

// One path's or label's weights in two trees. A side is none if that tree doesn't have it.
pub data Change { before: Weights?, after: Weights? }

// Returns how much the self weight grew. A missing side weighs nothing.
pub fn Change.self_change(self) -> Int {
  (@after?.self_weight else 0) - (@before?.self_weight else 0)
}

// Returns how much the total grew. A missing side weighs nothing.
pub fn Change.total_change(self) -> Int { (@after?.total else 0) - (@before?.total else 0) }

// Lists each path of either tree once, changed or not, in dictionary order. The root comes first.
// It copies each path, so two profiles of a million nodes can take over 4 GB, and its memory is
// quadratic in a tree's depth. Use `compare_each` for large or deep trees.
pub fn Tree.compare(self, after: Tree<L>) -> List<(List<L>, Change)> {
  var changes = List<(List<L>, Change)>()
  @compare_each(after, (path, change) => changes.push((copy path, change)))
  changes
}

// Calls `visit` with what `compare` would list, and stops at the first call that fails. It doesn't
// keep a copy of each path, so it suits large trees and deep ones.
pub fn Tree.compare_each<L: Key + Ordered + Copy + Owned, E>(
  self,
  after: Tree<L>,
  visit: fn([L], Change) fails E,
) fails E {
  (both, changes) = @changes(after)
  both.walk(both.depth_first(), (path, at) => visit(path, changes[at]))
}

// Returns the paths of both trees, and the Change for each.
fn Tree.changes(self, after: Tree<L>) -> (Shape<L>, List<Change>) {
  spec both = result.0.paths()
  claim every path: List<L> { both.has(path) == (@has(path) or after.has(path)) }
  claim result.1.size == both.size
  claim @is_shown_by(both, result.1.map(change => change.before), @size())
  claim after.is_shown_by(both, result.1.map(change => change.after), after.size())
  claim result.1.sum(change => change.self_change()) == after.total() - @total()

  var table = PathTable<L>.new()
  before_paths = table.add_shape(@shape)
  after_paths = table.add_shape(after.shape)
  layout = table.lay_out()
  spec all = layout.shape.paths()
  prove every at, path in before_paths { all[layout.nodes[path]] == @path(at) }
  prove every at, path in after_paths { all[layout.nodes[path]] == after.path(at) }

  var changes = List.filled(layout.shape.size(), Change { before: none, after: none })
  for at, path in before_paths {
    invariant changes.size == all.size
      and @is_shown_by(all, changes.map(change => change.before), at)
    invariant every change in changes { change.after is none }
    invariant changes.sum(change => change.self_change()) == -@self_weights[..at].sum()

    prove changes[layout.nodes[path]].before is none
    changes[layout.nodes[path]].before = @weights(at)
  }

  spec befores = changes.map(change => change.before)
  for at, path in after_paths {
    invariant changes.size == all.size
      and after.is_shown_by(all, changes.map(change => change.after), at)
    invariant changes.map(change => change.before) == befores
    invariant changes.sum(change => change.self_change())
      == after.self_weights[..at].sum() - @total()

    prove changes[layout.nodes[path]].after is none
    changes[layout.nodes[path]].after = after.weights(at)
  }

  (take layout.shape, changes)
}

// One side of a comparison has the weights of the nodes before `end`, and none for any other path.
spec fn Tree.is_shown_by(self, paths: [List<L>], side: [Weights?], end: Int) -> Bool {
  every row, path in paths {
    if side[row] is some(shown) {
      any at in 0..end {
        path == @path(at) and shown.self_weight == @self_weights[at] and shown.total == @totals[at]
      }
    } else {
      every at in 0..end { path != @path(at) }
    }
  }
}

fn Tree.weights(self, at: Size) -> Weights {
  Weights { self_weight: @self_weights[at], total: @totals[at] }
}

// Lists each label of either table once, changed or not, in order.
pub fn LabelTable.compare(self, after: LabelTable<L>) -> List<(L, Change)> {
  claim every label: L {
    (any pair in result { pair.0 == label }) == (@labels.has(label) or after.labels.has(label))
  }

  claim every at in 1..result.size { result[at - 1].0 < result[at].0 }
  claim every pair in result {
    @is_shown_by(pair.0, pair.1.before) and after.is_shown_by(pair.0, pair.1.after)
  }

  labels = @labels_of_both(after)
  labels.map(label => (label, Change { before: @weights(label), after: after.weights(label) }))
}

// One side of a comparison has the weights of the label's row, or none if there's no such row.
spec fn LabelTable.is_shown_by(self, label: L, side: Weights?) -> Bool {
  if side is some(shown) {
    any row in 0..@labels.size {
      @labels[row] == label
        and shown.self_weight == @self_weights[row]
        and shown.total == @totals[row]
    }
  } else {
    not @labels.has(label)
  }
}

fn LabelTable.labels_of_both(self, other: LabelTable<L>) -> List<L> {
  claim every label: L {
    result.has(label) == (@labels.has(label) or other.labels.has(label))
  }

  claim every at in 1..result.size { result[at - 1] < result[at] }

  var labels = @labels + other.labels.filter(label => @find(label) is none)
  prove labels.all_distinct(label => label)
  labels.sort()
  labels
}

fn LabelTable.weights(self, label: L) -> Weights? {
  claim @is_shown_by(label, result)

  row = try @find(label)
  Weights { self_weight: row.self_weight(), total: row.total() }
}
