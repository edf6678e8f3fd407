import calltree { LabelTable, RowOrder, Tree, Weight }
import ./support/checks { check_table_scaling }
import ./support/inputs { Sample, most, parsed, tree_of }
import ./support/readers { ranking, read_table, shown_calls, shown_rows }

const shared_work: List<Text> = ["alloc", "lock", "write"]

// Each handler gives the same weight to each label of the shared work.
fn run(handlers: Size, weight: Weight) -> Tree<Text> {
  names = List.filled_by(handlers, at => "h{at + 1}")
  Tree<Text>.of_paths(names.flat_map(name => shared_work.map(work => ([name, work], weight))))
}

test "runs of different lengths can be compared" {
  earlier = Tree<Text>.of_paths([(["main", "parse"], 200), (["main", "draw"], 500)])
  later = Tree<Text>.of_paths([(["main", "parse"], 600), (["main", "draw"], 1800)])
  changes = earlier.label_table().compare(later.label_table().scaled(100, 300))
  expect changes.map(((label, change)) => "{label} {change.total_change()}")
    == ["draw 100", "main 100", "parse 0"]
}

test "a run that's three times as long shows no change once it's scaled" {
  scaled = run(900, 1).label_table().scaled(1, 3)
  expect run(300, 1)
      .label_table()
      .compare(scaled)
      .filter(((label, _)) => shared_work.has(label))
      .map(((label, change)) => (label, change.self_change(), change.total_change()))
    == [("alloc", 0, 0), ("lock", 0, 0), ("write", 0, 0)]
  expect scaled.rows().size == 903
  for row in scaled.rows() {
    expect (row.self_weight(), row.total())
      == if shared_work.has(row.label()) { (300, 300) } else { (0, 1) }
  }

  shares = (try scaled.find("alloc")).callers().map(caller => caller.share)
  expect shares.size == 900
    and shares.count(share => share == 1) == 300
    and shares.count(share => share == 0) == 600
}

test "a scaled tree's table still adds up the rounding of its nodes" {
  expect shown_rows(run(900, 1).scaled(1, 3).label_table()).filter(row => not row.starts_with("h"))
    == ["alloc (900, 900)", "lock (0, 0)", "write (0, 0)"]
}

test "a larger unit keeps the weight of many small nodes" {
  scaled = run(1000, 400_000).label_table().scaled(1, 1_000_000)
  expect scaled.rows().size == 1003
  for row in scaled.rows() {
    expect (row.self_weight(), row.total())
      == if shared_work.has(row.label()) { (400, 400) } else { (0, 1) }
  }
}

fn recursion() -> LabelTable<Text> {
  parsed([("", 3), ("eval", 15), ("eval apply eval alloc", 30)]).label_table()
}

// Shows the root's self weight, and then each row with its callers and callees.
fn in_full(table: LabelTable<Text>) -> List<Text> {
  rows = table.rows().map(
    row => "{row.label()} ({row.self_weight()}, {row.total()}): {shown_calls(table, row.label())}"
  )
  ["{table.root_self_weight}"] + rows
}

test "callers and callees are scaled too, and a scaled table scales again" {
  factor = Weight(each(1, 2))
  scaled = recursion().scaled(2 * factor, 3 * factor)
  expect in_full(scaled) == [
    "2",
    "alloc (20, 20): eval 20/20 >",
    "apply (0, 20): eval 20/20 > eval 20/20",
    "eval (10, 30): (root) 30/30, apply 20/0 > alloc 20/20, apply 20/0",
  ]
  expect in_full(scaled.scaled(3, 2)) == in_full(recursion())
}

test "a half rounds up, and a tie goes to the root and then by label" {
  expect shown_rows(parsed([("a", 5)]).label_table().scaled(1, 2)) == ["a (3, 3)"]
  expect shown_rows(parsed([("a", 1), ("b", 1), ("c", 1)]).label_table().scaled(4, 3))
    == ["a (2, 2)", "b (1, 1)", "c (1, 1)"]
  expect in_full(parsed([("", 1), ("a", 1)]).label_table().scaled(1, 2))
    == ["1", "a (0, 0): (root) 1/0 >"]
}

test "a row's total rounds the other way if its callees' part would be a unit out" {
  scaled = parsed([("a", 6), ("a b", 10), ("c", 7)]).label_table().scaled(1, 10)
  expect shown_rows(scaled) == ["a (0, 1)", "b (1, 1)", "c (1, 1)"]
  expect shown_calls(scaled, "a") == "(root) 2/1 > b 1/1"
}

test "a share can be above its call's total, and scaling again scales the gap" {
  table = parsed([("a", 4), ("a b", 3), ("a b c", 3), ("a b d", 3), ("a b e", 1)]).label_table()
  scaled = table.scaled(1, 10)
  expect shown_calls(scaled, "a") == "(root) 1/2 > b 1/1"
  expect shown_calls(scaled, "b") == "a 1/1 > c 0/1, d 0/0, e 0/0"
  again = scaled.scaled(10, 1)
  expect shown_rows(again)[..2] == ["a (10, 20)", "b (0, 10)"]
  expect shown_calls(again, "a") == "(root) 10/20 > b 10/10"
}

test "a table with no rows scales its root" {
  scaled = parsed([("", 7)]).label_table().scaled(1, 2)
  expect scaled.rows().is_empty() and scaled.root_self_weight == 4
}

test "the order follows the new numbers" {
  table = parsed([("a", 29), ("b", 31)]).label_table()
  expect shown_rows(table.scaled(1, 10)) == ["a (3, 3)", "b (3, 3)"]
  order = each(RowOrder.by_total, RowOrder.by_self_weight)
  expect ranking(table, order) == "b a" and ranking(table.scaled(1, 10), order) == "a b"

  called = parsed([("a x", 29), ("b x", 31), ("x a", 29), ("x b", 31)]).label_table()
  expect shown_calls(called, "x") == "(root) 60/60, b 31/31, a 29/29 > b 31/31, a 29/29"
  expect shown_calls(called.scaled(1, 10), "x") == "(root) 6/6, a 3/3, b 3/3 > a 3/3, b 3/3"
}

test "one changes nothing, and zero keeps the rows, callers and callees" {
  expect in_full(recursion().scaled(7, 7)) == in_full(recursion())
  expect in_full(recursion().scaled(0, 1)) == [
    "0",
    "alloc (0, 0): eval 0/0 >",
    "apply (0, 0): eval 0/0 > eval 0/0",
    "eval (0, 0): (root) 0/0, apply 0/0 > alloc 0/0, apply 0/0",
  ]
}

test "a denominator of 0 is refused" {
  numerator = Weight(each(0, 1, most))
  for table in [recursion(), parsed([]).label_table(), parsed([("a", most)]).label_table()] {
    expect table.scaled(numerator, 0) fails :zero_denominator
  }
}

test "the largest weight scales exactly" {
  table = parsed([("a", most)]).label_table()
  expect shown_rows(table.scaled(most, most)) == ["a ({most}, {most})"]
  expect shown_rows(table.scaled(2, 3)) == ["a (6148914691236517205, 6148914691236517205)"]
  expect table.scaled(2, 1) fails :too_heavy
}

test "it's the exact grand total that has to fit" {
  // This comes to the largest weight and a third.
  tree = parsed([(each("a", ""), 2515465100960393402)])
  expect tree.label_table().scaled(11, 3) fails :too_heavy
  expect tree.scaled(11, 3).total() == most
}

test "a total can end up above the grand total, and then it has to fit too" {
  // `a` has the largest self weight, which rounds up, and its callee's share is exactly 1.
  table = parsed([("a", 4), ("a b", 3), ("a b c", 3), ("a b d", 3), ("a b e", 1)]).label_table()
  scaled = table.scaled(1, 10)
  expect shown_rows(scaled) == ["a (1, 2)", "b (0, 1)", "c (0, 0)", "d (0, 0)", "e (0, 0)"]
  expect shown_rows(scaled.scaled(most, 2))[0] == "a ({most / 2 + 1}, {most})"
  expect scaled.scaled(most, 1) fails :too_heavy
}

test "no number is a whole unit from its exact value, and they still add up" (
  samples: List<Sample>,
  numerator: u8,
  denominator: u8,
) {
  _ = check_table_scaling(tree_of(samples).label_table(), numerator, denominator)
}

test "a table can be scaled again and again, by fractions of any size" (
  samples: List<Sample>,
  fractions: List<(Weight, Weight)>,
) {
  var table = tree_of(samples).label_table().scaled(1, each(1, 7, 100))
  for (numerator, denominator) in fractions {
    if check_table_scaling(table, numerator, denominator) is some(scaled) { table = scaled }
  }
}

test "only the fraction's value matters" (samples: List<Sample>, extra: u32) {
  (numerator, denominator) = (Weight(each(1, 5)), Weight(each(2, 3, 100)))
  (table, factor) = (tree_of(samples).label_table(), Int(extra) + 1)
  expect read_table(table.scaled(numerator, denominator))
    == read_table(table.scaled(numerator * factor, denominator * factor))
}

test "a tie between shares goes by label, whichever tree the table came from" {
  paths: List<(Str, Weight)> = [
    ("p a x", 1),
    ("p b x", 1),
    ("p y c", 1),
    ("p y d", 1),
    ("b", 0),
    ("y", 0),
  ]

  // These add nothing to the table, but they bring two of its calls nearer to the root.
  (table, twin) =
    (parsed(paths).label_table(), parsed(paths + [("b x", 0), ("y d", 0)]).label_table())
  expect in_full(twin) == in_full(table)
  expect in_full(twin.scaled(1, 2)) == in_full(table.scaled(1, 2))
  expect shown_calls(twin.scaled(1, 2), "x") == "a 1/1, b 1/0 >"
  expect shown_calls(twin.scaled(1, 2), "y") == "p 1/1, (root) 0/0 > c 1/1, d 1/0"
}
