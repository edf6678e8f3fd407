// The checks that are run both on small generated trees and on those of shapes.tests.

import calltree { LabelTable, RowOrder, Tree, Weight }
import ../../test/support/shares { shares_add_up }
import ./inputs { Model, most }
import ./readers { read_nodes, read_table }
import ./rounding_model { nearest }
import ./table_model {
  Table, expected_callees, expected_callers, expected_label_rows, scaled_table,
}
import ./tree_model { expected_nodes, scaled_nodes, weight_at }

pub fn check_scaling(paths: Model, numerator: Weight, denominator: Weight) {
  tree = Tree<Int>.of_paths(paths)
  if denominator == 0 {
    expect tree.scaled(numerator, denominator) fails :zero_denominator
    return
  }

  if nearest(tree.total(), numerator, denominator) > most {
    expect tree.scaled(numerator, denominator) fails :too_heavy
    return
  }

  scaled = tree.scaled(numerator, denominator)
  found = read_nodes(scaled)
  expect found == scaled_nodes(paths, numerator, denominator)

  // Building it again works its totals out afresh.
  expect Tree<Int>.of_paths(scaled.weighted_paths()) == scaled
  for at, node in expected_nodes(paths) {
    for (before, after) in [
      (node.self_weight, found[at].self_weight),
      (node.total, found[at].total),
    ] {
      expect (i128(after) * denominator - i128(before) * numerator).abs() < denominator
    }
  }
}

pub fn check_table(paths: Model) {
  table = Tree<Int>.of_paths(paths).label_table()
  expect table.root_self_weight == weight_at(paths, [])
  for order in RowOrder.all {
    expected = expected_label_rows(paths).sorted_by(((label, self_weight, total)) => match order {
      :by_label => (0, label)
      :by_total => (-total, label)
      :by_self_weight => (-self_weight, label)
    })

    expect table.rows(order)
        .map(row => (copy row.label(), Int(row.self_weight()), Int(row.total())))
      == expected
  }

  for row in read_table(table).rows {
    expect table.find(row.label)?.label() == row.label
    expect row.callers == expected_callers(paths, row.label)
    expect row.callees == expected_callees(paths, row.label)
  }
}

// Returns the scaled table, or none if the call was right to fail.
pub fn check_table_scaling(
  table: LabelTable<Int>,
  numerator: Weight,
  denominator: Weight,
) -> LabelTable<Int>? {
  if denominator == 0 {
    expect table.scaled(numerator, denominator) fails :zero_denominator
    return none
  }

  before = read_table(table)
  totals = [before.grand_total()] + before.rows.map(row => row.total)
  if totals.any(total => i128(total) * numerator > i128(most) * denominator) {
    expect table.scaled(numerator, denominator) fails :too_heavy
    return none
  }

  scaled = table.scaled(numerator, denominator)
  after = read_table(scaled)
  check_is_close(before, after, numerator, denominator)
  check_adds_up(scaled)
  expect after.grand_total() == nearest(before.grand_total(), numerator, denominator)
  expect after == scaled_table(before, numerator, denominator)
  scaled
}

// Lists every number in a table, each under a name that says where it is.
fn numbers(table: Table) -> List<(Text, Int)> {
  var found: List<(Text, Int)> = [("the root", table.root_self_weight)]
  for row in table.rows {
    found.push(("{row.label} self", row.self_weight))
    found.push(("{row.label} total", row.total))
    for (way, links) in [("from", row.callers), ("to", row.callees)] {
      for link in links {
        name = "{row.label} {way} {link.label.map(label => "{label}") else "the root"}"
        found.push(("{name} total", link.total))
        found.push(("{name} share", link.share))
      }
    }
  }

  found.sorted()
}

fn check_is_close(table: Table, scaled: Table, numerator: Weight, denominator: Weight) {
  (before, after) = (numbers(table), numbers(scaled))
  expect after.map(((name, _)) => name) == before.map(((name, _)) => name)
  for at, (_, number) in before {
    expect (i128(after[at].1) * denominator - i128(number) * numerator).abs() < denominator
  }
}

// The shares split each row's total, and a call's total is the same from either end.
pub fn check_adds_up(table: LabelTable<Int>) {
  for row in table.rows() {
    expect shares_add_up(row)
    for callee in row.callees() {
      callers = (table.find(callee.label) else panic("a callee has no row")).callers()
      expect callers.first_where(caller => caller.label == row.label())?.total == callee.total
    }
  }
}
