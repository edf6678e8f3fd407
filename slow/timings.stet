// Measures the times that README.md gives, on trees of a million nodes with text labels.
// Build it with `stet build slow/timings.stet -o tmp/timings`. Given `compare` or `compare_each`,
// it makes just that call on two profiles, so that its memory can be measured from outside.

import calltree { Builder, Tree, Weight }
import random
import ../test/support/timing { timed }

const node_count = 1_000_000

// Each name has 35 bytes.
fn name(number: u64) -> Text { "server::handlers::f{number.hex(16)}" }

// Every node has a label of its own, and every path has the same length.
fn distinct_labels(depth: Size, edit rng: random.Rng) -> Tree<Text> {
  var builder = Builder<Text>.new()
  for _ in 0..node_count / depth {
    builder.add(List.filled_by(depth, _ => name(rng.next())), Weight(rng.between(1, 1000)))
  }

  builder.tree()
}

// 40,000 stacks of 10 to 59 frames, which branch four ways among 2,000 functions.
fn profile(edit rng: random.Rng) -> Tree<Text> {
  var builder = Builder<Text>.new()
  for _ in 0..40_000 {
    var function = 0, stack = List<Text>()
    for _ in 0..rng.between(10, 59) {
      function = (function * 31 + rng.below(4)) % 2000
      stack.push(name(u64(function)))
    }

    builder.add(stack, 1)
  }

  builder.tree()
}

fn time_each_call(tree: Tree<Text>, other: Tree<Text>) {
  label = tree.root().children()[0].label() else panic("only the root has no label")
  _ = timed("merged, same", () => tree.merged(tree))
  _ = timed("merged, other", () => tree.merged(other))
  _ = timed("focused", () => tree.focused(label))
  _ = timed("pruned", () => tree.pruned(2))
  _ = timed("pruned_to_depth", () => tree.pruned_to_depth(50))
  _ = timed("pruned_where", () => tree.pruned_where(node => node.total() < 2))
  _ = timed("collapsed", () => tree.collapsed())
  _ = timed("collapsed_direct", () => tree.collapsed_direct())
  _ = timed("inverted", () => tree.inverted())
  _ = timed("scaled", () => tree.scaled(2, 7))
  timed("compare_each", () => tree.compare_each(other, (_, _) => {}))
  table = timed("label_table", () => tree.label_table())
  _ = timed(
    "every row",
    () => table.rows(:by_total).sum(row => row.callers().size + row.callees().size),
  )
  _ = timed("table scaled", () => table.scaled(2, 7))
}

fn main() {
  var rng = random.new(1)
  if Env.args() is [call] {
    (before, after) = (profile(edit rng), profile(edit rng))
    Console.print("{before.size().with_commas()} and {after.size().with_commas()} nodes")
    if call == "compare" {
      _ = timed("compare", () => before.compare(after))
    } else {
      timed("compare_each", () => before.compare_each(after, (_, _) => {}))
    }

    return
  }

  Console.print("2,000 LABELS")
  time_each_call(profile(edit rng), profile(edit rng))
  for depth in [Size(1), 40] {
    Console.print("A MILLION LABELS, {depth} DEEP")
    time_each_call(distinct_labels(depth, edit rng), distinct_labels(depth, edit rng))
  }
}
