import calltree { LabelTable, Tree, Weight }

// This is how README.md says to get the rows for another run length or unit.
fn scaled_table<L: Key + Ordered + Copy + Owned>(
  tree: Tree<L>,
  numerator: Weight,
  denominator: Weight,
) -> LabelTable<L> {
  tree.scaled(numerator, denominator).label_table()
}

const shared_work: List<Text> = ["alloc", "lock", "write"]

// Each handler gives the same weight to each label of the shared work.
fn run(handlers: Size, weight: Weight) -> Tree<Text> {
  names = List.filled_by(handlers, at => "h{at + 1}")
  Tree<Text>.of_paths(names.flat_map(name => shared_work.map(work => ([name, work], weight))))
}

test "a run that's three times as long shows no change once it's scaled" {
  changes = run(300, 1).label_table().compare(scaled_table(run(900, 1), 1, 3))
  expect changes
      .filter(((label, _)) => shared_work.has(label))
      .map(((label, change)) => (label, change.self_change(), change.total_change()))
    == [("alloc", 0, 0), ("lock", 0, 0), ("write", 0, 0)]
}
