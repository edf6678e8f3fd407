import calltree { Change, RowOrder, Weight, Weights }
import ./support/checks { check_adds_up, check_table }
import ./support/inputs { Label, Sample, model_of, most, parsed, tree_of }
import ./support/readers { ranking, shown_calls, shown_rows }
import ./support/table_model { expected_label_changes }

test "a label gathers its weight from every path" {
  table = parsed([
    ("", 4),
    ("main", 5),
    ("main parse", 10),
    ("main parse alloc", 20),
    ("main draw", 30),
    ("main draw alloc", 10),
    ("alloc", 1),
  ]).label_table()
  expect table.root_self_weight == 4
  expect shown_rows(table) == ["alloc (31, 31)", "draw (30, 40)", "main (5, 75)", "parse (10, 30)"]
  expect shown_calls(table, "alloc") == "parse 20/20, draw 10/10, (root) 1/1 >"
  expect shown_calls(table, "draw") == "main 40/40 > alloc 10/10"
  expect shown_calls(table, "main") == "(root) 75/75 > draw 40/40, parse 30/30"
  expect shown_calls(table, "parse") == "main 30/30 > alloc 20/20"
  expect ranking(table, :by_total) == "main draw alloc parse"
  expect ranking(table, :by_self_weight) == "alloc draw parse main"
}

test "a label that calls itself counts once" {
  tree = parsed([("f", 1), ("f f", 2), ("f f f", 4), ("f f f g", 8)])
  (table, folded) = (tree.label_table(), tree.collapsed_direct().label_table())
  expect shown_rows(table) == ["f (7, 15)", "g (8, 8)"]
  expect shown_calls(table, "f") == "(root) 15/15, f 14/0 > f 14/0, g 8/8"
  expect shown_calls(table, "g") == "f 8/8 >"
  expect shown_rows(folded) == shown_rows(table)
  expect shown_calls(folded, "f") == "(root) 15/15 > g 8/8"
  expect shown_calls(folded, "g") == "f 8/8 >"
}

test "labels that call each other count once, and a collapse can lower their totals" {
  tree = parsed([("a b a c", 10), ("a b a b", 3), ("b a", 5)])
  table = tree.label_table()
  expect shown_rows(table) == ["a (5, 18)", "b (3, 18)", "c (10, 10)"]
  expect shown_calls(table, "a") == "b 18/5, (root) 13/13 > b 13/3, c 10/10"
  expect shown_calls(table, "b") == "a 13/13, (root) 5/5 > a 18/15"
  expect shown_calls(table, "c") == "a 10/10 >"
  expect ranking(table, :by_total) == "a b c" and ranking(table, :by_self_weight) == "c a b"
  expect shown_rows(tree.collapsed().label_table())[1] == "b (3, 8)"
}

test "pruning can lower a label's total" {
  tree = parsed([("main draw", 10), ("main draw alloc", 4), ("main parse alloc", 6)])
  expect shown_rows(tree.label_table())
    == ["alloc (10, 10)", "draw (10, 14)", "main (0, 20)", "parse (0, 6)"]
  pruned = tree.pruned(5).label_table()
  expect shown_rows(pruned) == ["alloc (6, 6)", "draw (14, 14)", "main (0, 20)", "parse (0, 6)"]
  expect shown_calls(pruned, "draw") == "main 14/14 >"
}

test "ties go by label, and a weightless label isn't an absent one" {
  table = parsed([("x", 2), ("b x", 2), ("a x", 2), ("x z", 0)]).label_table()
  expect shown_rows(table) == ["a (0, 2)", "b (0, 2)", "x (6, 6)", "z (0, 0)"]
  expect shown_calls(table, "x") == "(root) 2/2, a 2/2, b 2/2 > z 0/0"
  expect shown_calls(table, "z") == "x 0/0 >"
  expect table.find("z")?.total() == 0 and table.find("q") is none
  expect ranking(table, each(:by_total, :by_self_weight)) == "x a b z"
}

test "a tree with no labels has no rows" {
  table = parsed([("", 7)]).label_table()
  expect table.rows(each(RowOrder.all)).is_empty() and table.root_self_weight == 7
  expect table.find("") is none
  expect table.compare(table).is_empty()
}

test "the largest weight can recur" {
  table = parsed([("a b a b a", most)]).label_table()
  expect shown_rows(table) == ["a ({most}, {most})", "b (0, {most})"]
  expect shown_calls(table, "a") == "(root) {most}/{most}, b {most}/0 > b {most}/0"
  expect shown_calls(table, "b") == "a {most}/{most} > a {most}/{most}"
}

fn weights(self_weight: Weight, total: Weight) -> Weights { Weights { self_weight, total } }

test "a comparison by label follows work that moved" {
  before = parsed([("main old work", 10), ("idle", 0)]).label_table()
  after = parsed([("main new work", 12), ("main new", 1)]).label_table()
  changes = before.compare(after)
  expect changes == [
    ("idle", Change { before: weights(0, 0), after: none }),
    ("main", Change { before: weights(0, 10), after: weights(0, 13) }),
    ("new", Change { before: none, after: weights(1, 13) }),
    ("old", Change { before: weights(0, 10), after: none }),
    ("work", Change { before: weights(10, 10), after: weights(12, 12) }),
  ]
  expect changes.map(((_, change)) => (change.self_change(), change.total_change()))
    == [(0, 0), (0, 3), (1, 13), (0, -10), (2, 2)]
}

test "the heaviest tables can be compared" {
  changes = parsed([("a a", most)]).label_table().compare(parsed([("b b", most)]).label_table())
  expect changes.map(((_, change)) => (change.self_change(), change.total_change()))
    == [(-most, -most), (most, most)]
}

test "a table agrees with the model" (samples: List<Sample>) { check_table(model_of(samples)) }

test "the rows hold all the weight, and a total is what a focus keeps" (
  samples: List<Sample>,
  label: Label,
) {
  tree = tree_of(samples)
  table = tree.label_table()
  expect table.root_self_weight + table.rows().sum(row => row.self_weight()) == tree.total()
  expect table.find(label)?.total() == tree.focused(label).tree.find([label])?.total()
}

test "the shares split a row's total, and a call's total is the same from either end" (
  samples: List<Sample>,
) {
  check_adds_up(tree_of(samples).label_table())
}

test "each label of either table is compared once" (a: List<Sample>, b: List<Sample>) {
  expect tree_of(a).label_table().compare(tree_of(b).label_table())
    == expected_label_changes(model_of(a), model_of(b))
}
