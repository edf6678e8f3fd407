// Scales tables with a million rows, and checks every number.

import calltree { Builder, LabelRow, LabelTable, Recorder, Weight }
import random

const row_count = 1_000_000

// This is far more than scaling takes, and far less than it would if it were quadratic.
const time_limit = 10s

fn timed<L: Key + Ordered + Copy + Owned>(
  name: Str,
  table: LabelTable<L>,
  numerator: Weight,
  denominator: Weight,
) -> LabelTable<L> {
  start = Clock.monotonic()
  scaled = table.scaled(numerator, denominator)
  elapsed = Clock.monotonic() - start
  Console.print("{name.pad_end(14)}scaled in {elapsed.ms()} ms")
  if elapsed > time_limit { panic("scaling took too long") }
  check(table, scaled, numerator, denominator)
  scaled
}

// Lists a row's numbers in an order that scaling doesn't change.
fn numbers<L: Key + Ordered + Copy + Owned>(row: LabelRow<L>) -> List<Weight> {
  var callers = row.callers(), callees = row.callees()
  callers.sort_with(
    (a, b) => b.label is some(later) and (a.label.map(label => label < later) else true)
  )
  callees.sort_with((a, b) => a.label < b.label)
  [row.self_weight(), row.total()]
    + callers.flat_map(caller => [caller.total, caller.share])
    + callees.flat_map(callee => [callee.total, callee.share])
}

fn check<L: Key + Ordered + Copy + Owned>(
  table: LabelTable<L>,
  scaled: LabelTable<L>,
  numerator: Weight,
  denominator: Weight,
) {
  (old_rows, rows) = (table.rows(), scaled.rows())
  if rows.size != old_rows.size { panic("the rows changed") }
  grand_total = table.root_self_weight + old_rows.sum(row => row.self_weight())
  if scaled.root_self_weight + rows.sum(row => row.self_weight())
      != grand_total.mul_div(numerator, denominator, :half_up) {
    panic("the self weights don't add up")
  }

  for at, row in rows {
    (before, after) = (numbers(old_rows[at]), numbers(row))
    if row.label() != old_rows[at].label() or after.size != before.size { panic("a row changed") }
    for i, number in after {
      error = i128(number) * denominator - i128(before[i]) * numerator
      if error.abs() >= denominator { panic("a number is a whole unit out") }
    }

    if row.callers().sum(caller => caller.share) != row.total()
        or row.self_weight() + row.callees().sum(callee => callee.share) != row.total() {
      panic("a row's shares don't add up")
    }
  }
}

fn ties() {
  var builder = Builder<Int>.new()
  for label in 1..=row_count { builder.add([label], 1) }
  for row in timed("TIES", builder.tree().label_table(), 1, 3).rows() {
    expected = if row.label() <= 333_333 { 1 } else { 0 }
    if row.self_weight() != expected or row.total() != expected { panic("a tie went wrong") }
  }
}

// One row calls all the others, and they all call another. The products don't fit in an Int, and
// their remainders are in no order.
fn hubs() {
  var builder = Builder<Text>.new(), rng = random.new(1)
  for _ in 0..row_count {
    weight = Weight(rng.below(Int.max_value() / row_count))
    builder.add(["main", "server::handlers::{rng.next().hex(16)}", "alloc"], weight)
  }

  _ = timed("HEAVY HUBS", builder.tree().label_table(), 5_700_357_409_661_599_243, Int.max_value())
}

// One path, on which every row has a caller, a callee and a self weight.
fn chain() {
  var recorder = Recorder<Int>.new()
  for time in 0..row_count { recorder.begin(time * 7919 % row_count, time) }
  _ = timed("CHAIN", recorder.tree_at(row_count).label_table(), 2, 7)
}

fn main() {
  ties()
  hubs()
  chain()
}
