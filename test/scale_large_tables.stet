// Scales tables with a million rows, and checks every number.

import calltree { Builder, LabelRow, LabelTable, Weight }
import random
import ./support/shares { shares_add_up }
import ./support/timing { timed }
import ./support/trees { chain }

const row_count = 1_000_000

// This is far more than scaling takes, and far less than it would if it were quadratic.
const time_limit = 10s

fn scale_and_check<L: Key + Ordered + Copy + Owned>(
  name: Str,
  table: LabelTable<L>,
  numerator: Weight,
  denominator: Weight,
) -> LabelTable<L> {
  scaled = timed(name, () => table.scaled(numerator, denominator), time_limit)
  check(table, scaled, numerator, denominator)
  scaled
}

// Lists a row's numbers in an order that scaling doesn't change.
fn numbers<L: Key + Ordered + Copy + Owned>(row: LabelRow<L>) -> List<Weight> {
  var callers = row.callers(), callees = row.callees()
  callers.sort_with(
    (a, b) => b.label is some(later) and (a.label.map(label => label < later) else true)
  )
  callees.sort_with((a, b) => a.label < b.label)
  [row.self_weight(), row.total()]
    + callers.flat_map(caller => [caller.total, caller.share])
    + callees.flat_map(callee => [callee.total, callee.share])
}

fn check<L: Key + Ordered + Copy + Owned>(
  table: LabelTable<L>,
  scaled: LabelTable<L>,
  numerator: Weight,
  denominator: Weight,
) {
  (old_rows, rows) = (table.rows(), scaled.rows())
  if rows.size != old_rows.size { panic("the rows changed") }
  grand_total = table.root_self_weight + old_rows.sum(row => row.self_weight())
  if scaled.root_self_weight + rows.sum(row => row.self_weight())
      != grand_total.mul_div(numerator, denominator, :half_up) {
    panic("the self weights don't add up")
  }

  for at, row in rows {
    (before, after) = (numbers(old_rows[at]), numbers(row))
    if row.label() != old_rows[at].label() or after.size != before.size { panic("a row changed") }
    for i, number in after {
      error = i128(number) * denominator - i128(before[i]) * numerator
      if error.abs() >= denominator { panic("a number is a whole unit out") }
    }

    if not shares_add_up(row) { panic("a row's shares don't add up") }
  }
}

fn ties() {
  var builder = Builder<Int>.new()
  for label in 1..=row_count { builder.add([label], 1) }
  for row in scale_and_check("TIES", builder.tree().label_table(), 1, 3).rows() {
    expected = if row.label() <= 333_333 { 1 } else { 0 }
    if row.self_weight() != expected or row.total() != expected { panic("a tie went wrong") }
  }
}

// One row calls all the others, and they all call another. The products don't fit in an Int, and
// their remainders are in no order.
fn hubs() {
  var builder = Builder<Text>.new(), rng = random.new(1)
  for _ in 0..row_count {
    weight = Weight(rng.below(Int.max_value() / row_count))
    builder.add(["main", "server::handlers::{rng.next().hex(16)}", "alloc"], weight)
  }

  _ = scale_and_check(
    "HEAVY HUBS",
    builder.tree().label_table(),
    5_700_357_409_661_599_243,
    Int.max_value(),
  )
}

// One path, on which every row has a caller, a callee and a self weight.
fn long_path() {
  tree = chain(row_count, 1, at => at * 7919 % row_count)
  _ = scale_and_check("CHAIN", tree.label_table(), 2, 7)
}

fn main() {
  ties()
  hubs()
  long_path()
}
