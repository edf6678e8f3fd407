// Makes, reads and compares the tables of trees with a million nodes, and checks every number.

import calltree { Builder, LabelRow, LabelTable, RowOrder, Tree }
import ./support/timing { timed }
import ./support/trees { chain }

const node_count = 1_000_000

// This is far more than a table takes, and far less than it would if it were quadratic.
const time_limit = 30s

// A caller's or a callee's label, total and share.
type Link = (Int?, Int, Int)

fn fan_in() -> Tree<Int> {
  var builder = Builder<Int>.new()
  for k in 1..=node_count / 2 { builder.add([k, 0], 1) }
  builder.tree()
}

fn is_row(row: LabelRow<Int>, weights: (Int, Int), callers: [Link], callees: [Link]) -> Bool {
  found_callers: List<Link> = row.callers().map(each => (each.label, each.total, each.share))
  found_callees: List<Link> = row.callees().map(each => (each.label, each.total, each.share))
  (row.self_weight(), row.total()) == weights
    and found_callers == callers
    and found_callees == callees
}

fn check(name: Str, tree: Tree<Int>, row_count: Int, is_right: fn(LabelRow<Int>) -> Bool) {
  Console.print(name)
  timed("made and read", limit: time_limit, work: () => {
    table = timed("made", () => tree.label_table())
    if table.rows().size != row_count or not table.rows().all(is_right) { panic("a row is wrong") }
    for order in RowOrder.all { check_order(table, order) }
    changes = table.compare(table)
    if changes.size != row_count or changes.any(((_, change)) => change.before != change.after) {
      panic("a table differs from itself")
    }
  })
}

fn check_order(table: LabelTable<Int>, order: RowOrder) {
  keys: List<(Int, Int)> = table.rows(order).map(row => match order {
    :by_label => (0, row.label())
    :by_total => (-row.total(), row.label())
    :by_self_weight => (-row.self_weight(), row.label())
  })

  if not keys.is_sorted() { panic("rows are out of order") }
}

fn main() {
  (a, b) = (0, 1)
  check("ALTERNATING", chain(node_count, 1, at => at % 2), 2, row => {
    if row.label() == a {
      callers: List<Link> = [(none, 1_000_000, 1_000_000), (b, 999_998, 0)]
      is_row(row, (500_000, 1_000_000), callers, [(b, 999_999, 500_000)])
    } else {
      is_row(row, (500_000, 999_999), [(a, 999_999, 999_999)], [(a, 999_998, 499_999)])
    }
  })

  check("DISTINCT", chain(node_count, 1, at => at + 1), node_count, row => {
    k = row.label()
    total = 1_000_001 - k
    callees: List<Link> = if k == node_count { [] } else { [(k + 1, total - 1, total - 1)] }
    is_row(row, (1, total), [(if k == 1 { none } else { k - 1 }, total, total)], callees)
  })

  check("MANY CALLERS", fan_in(), 500_001, row => {
    if row.label() == 0 {
      is_row(row, (500_000, 500_000), List<Link>.filled_by(500_000, at => (at + 1, 1, 1)), [])
    } else {
      is_row(row, (0, 1), [(none, 1, 1)], [(0, 1, 1)])
    }
  })
}
