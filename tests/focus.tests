import calltree { Tree }
import ./support/inputs { Label, Sample, model_of, parsed, tree_of }
import ./support/readers { read_nodes, shown_nodes }
import ./support/tree_model { focused_nodes }

fn profile() -> Tree<Text> {
  Tree<Text>.of_paths([
    (["main"], 1),
    (["main", "parse", "sort"], 2),
    (["main", "draw", "sort"], 3),
    (["main", "draw", "sort", "sort", "swap"], 4),
    (["main", "draw"], 5),
  ])
}

test "a focus joins a label's occurrences, counts recursion once and reports the rest" {
  focus = profile().focused("sort")
  expect focus.tree.weighted_paths() == [(["sort"], 5), (["sort", "sort", "swap"], 4)]
  expect focus.left_out.weighted_paths()
    == [(["main"], 1), (["main", "draw"], 5), (["main", "parse"], 0)]
}

test "an inverted focus shows who leads to each label below the one in focus" {
  focus = parsed([
    ("", 2),
    ("main parse alloc", 3),
    ("main draw alloc", 4),
    ("main draw text alloc", 5),
  ]).focused("draw")
  expect focus.left_out.weighted_paths() == [([], 2), (["main", "parse", "alloc"], 3)]
  expect focus.left_out.size() == 4
  expect shown_nodes(focus.tree.inverted(), :heaviest_first)
      .map(((path, _, total)) => (path, total))
    == [("", 9), ("alloc", 9), ("alloc text", 5), ("alloc text draw", 5), ("alloc draw", 4)]
}

test "a focus on an absent label leaves everything out" {
  focus = profile().focused("print")
  expect focus.tree.size() == 1 and focus.tree.total() == 0 and focus.left_out == profile()
}

test "a focus splits the paths by whether they have the label" (
  samples: List<Sample>,
  label: Label,
) {
  focus = tree_of(samples).focused(label)
  expect (read_nodes(focus.tree), read_nodes(focus.left_out))
    == focused_nodes(model_of(samples), label)
}
