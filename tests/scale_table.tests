import calltree { LabelTable, Tree, Weight }
import ./model { Link, Sample, Table, read_table, tree_of }

// This is how README.md says to get the rows for another run length or unit.
fn scaled_table<L: Key + Ordered + Copy + Owned>(
  tree: Tree<L>,
  numerator: Weight,
  denominator: Weight,
) -> LabelTable<L> {
  tree.scaled(numerator, denominator).label_table()
}

const shared_work: List<Text> = ["alloc", "lock", "write"]

// Each handler gives the same weight to each label of the shared work.
fn run(handlers: Size, weight: Weight) -> Tree<Text> {
  names = List.filled_by(handlers, at => "h{at + 1}")
  Tree<Text>.of_paths(names.flat_map(name => shared_work.map(work => ([name, work], weight))))
}

test "a run that's three times as long shows no change once it's scaled" {
  changes = run(300, 1).label_table().compare(scaled_table(run(900, 1), 1, 3))
  expect changes
      .filter(((label, _)) => shared_work.has(label))
      .map(((label, change)) => (label, change.self_change(), change.total_change()))
    == [("alloc", 0, 0), ("lock", 0, 0), ("write", 0, 0)]
}

// Lists every number in a table, each under a name that says where it is.
fn numbers(table: Table) -> List<(Text, Int)> {
  var found: List<(Text, Int)> = [("the root", table.root_self_weight)]
  for row in table.rows {
    found.push(("{row.label} self", row.self_weight))
    found.push(("{row.label} total", row.total))
    for (way, links) in [("from", row.callers), ("to", row.callees)] {
      for link in links {
        name = "{row.label} {way} {link.label.map(label => "{label}") else "the root"}"
        found.push(("{name} total", link.total))
        found.push(("{name} share", link.share))
      }
    }
  }

  found.sorted()
}

fn check_is_close(table: Table, scaled: Table, numerator: Weight, denominator: Weight) {
  (before, after) = (numbers(table), numbers(scaled))
  expect after.map(((name, _)) => name) == before.map(((name, _)) => name)
  for at, (_, number) in before {
    expect (i128(after[at].1) * denominator - i128(number) * numerator).abs() < denominator
  }
}

fn check_adds_up(table: Table) {
  for row in table.rows {
    expect row.callers.sum(caller => caller.share) == row.total
    expect row.self_weight + row.callees.sum(callee => callee.share) == row.total
    for callee in row.callees {
      other = table.rows.first_where(each => each.label == callee.label) else panic("it has no row")
      expect other.callers.first_where(caller => caller.label == row.label)?.total == callee.total
    }
  }
}

test "no number is a whole unit from its exact value, and they still add up" (
  samples: List<Sample>,
  numerator: u8,
  below: u8,
) {
  (tree, denominator) = (tree_of(samples), Weight(Int(below) + 1))
  scaled = read_table(scaled_table(tree, numerator, denominator))
  check_is_close(read_table(tree.label_table()), scaled, numerator, denominator)
  check_adds_up(scaled)
  expect scaled.grand_total() == model.nearest(tree.total(), numerator, denominator)
}
