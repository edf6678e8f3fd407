// A slow and obvious model of a table by label. It works nothing out with the package's code.

import calltree { Change, Weights }
import ./inputs { Model }
import ./rounding_model { nearest, split }

// All that a table says. Its rows are in the order of their labels.
pub data Table { root_self_weight: Int, rows: List<TableRow> }

pub data TableRow {
  label: Int,
  self_weight: Int,
  total: Int,
  callers: List<Link>,
  callees: List<Link>,
}

pub fn Table.grand_total(self) -> Int { @root_self_weight + @rows.sum(row => row.self_weight) }

// A caller or a callee. The label is none for the root.
pub data Link { label: Int?, total: Int, share: Int }

// Adds up the weights of the paths that `is_counted` picks.
fn weight_where(model: Model, is_counted: fn([Int]) -> Bool) -> Int {
  model.sum(((path, weight)) => if is_counted(path) { weight } else { 0 })
}

// Returns each label with its self weight and its total, in the order of the labels.
pub fn expected_label_rows(model: Model) -> List<(Int, Int, Int)> {
  labels_in(model).map(label => {
    self_weight = weight_where(model, path => path.last() == label)
    (label, self_weight, weight_where(model, path => path.has(label)))
  })
}

pub fn expected_label_changes(before: Model, after: Model) -> List<(Int, Change)> {
  labels_in(before + after).map(label => {
    (label, Change { before: label_weights(before, label), after: label_weights(after, label) })
  })
}

fn label_weights(model: Model, label: Int) -> Weights? {
  if not model.any(((path, _)) => path.has(label)) { return none }
  Weights {
    self_weight: weight_where(model, path => path.last() == label),
    total: weight_where(model, path => path.has(label)),
  }
}

pub fn expected_callers(model: Model, label: Int) -> List<Link> {
  expected_links(model, path => {
    before = occurrences(path, label).map(at => path[..at].last())
    (before, before.first_items(1).map(caller => caller))
  })
}

pub fn expected_callees(model: Model, label: Int) -> List<Link> {
  expected_links(model, path => {
    after = occurrences(path, label).map(at => path.get(at + 1))
    (after.filter(next => next is not none), after.last_items(1).filter(next => next is not none))
  })
}

fn occurrences(path: [Int], label: Int) -> List<Int> {
  List<Int>.filled_by(path.size, at => at).filter(at => path[at] == label)
}

// `neighbors` returns all of a label's neighbors on a path, and the one, if any, that gets its
// share.
fn expected_links(model: Model, neighbors: fn([Int]) -> (List<Int?>, List<Int?>)) -> List<Link> {
  found = model.map(((path, weight)) => (neighbors(path), weight))
  links = Set.of(found.flat_map((((all, _), _)) => all)).keys().map(label => Link {
    label,
    total: found.sum((((all, _), weight)) => if all.has(label) { weight } else { 0 }),
    share: found.sum((((_, chosen), weight)) => if chosen.has(label) { weight } else { 0 }),
  })

  in_order(links)
}

fn in_order(links: [Link]) -> List<Link> {
  links.sorted_by(link => (-link.total, link.label is not none, link.label else 0))
}

fn labels_in(model: Model) -> List<Int> {
  Set.of(model.flat_map(((path, _)) => path)).keys().sorted()
}

// Scales a table from only what a caller can read of it.
pub fn scaled_table(table: Table, numerator: Int, denominator: Int) -> Table {
  self_weights = split(
    [table.root_self_weight] + table.rows.map(row => row.self_weight),
    Int(nearest(table.grand_total(), numerator, denominator)),
    numerator,
    denominator,
  )

  rows = List.filled_by(table.rows.size, at => {
    (row, self_weight) = (table.rows[at], self_weights[at + 1])
    var total = Int(nearest(row.total, numerator, denominator))
    error = i128(total - self_weight) * denominator - i128(row.total - row.self_weight) * numerator
    if error.abs() >= denominator { total -= Int(error.sign()) }
    TableRow {
      label: row.label,
      self_weight,
      total,
      callers: scaled_links(row.callers, total, numerator, denominator),
      callees: scaled_links(row.callees, total - self_weight, numerator, denominator),
    }
  })

  Table { root_self_weight: self_weights[0], rows }
}

fn scaled_links(links: [Link], total: Int, numerator: Int, denominator: Int) -> List<Link> {
  by_label = links.sorted_by(link => (link.label is not none, link.label else 0))
  shares = split(by_label.map(link => link.share), total, numerator, denominator)
  in_order(List.filled_by(links.size, at => Link {
    label: by_label[at].label,
    total: Int(nearest(by_label[at].total, numerator, denominator)),
    share: shares[at],
  }))
}
