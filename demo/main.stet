// A program that uses the package. It profiles a short trace, and then compares two months'
// spending.

import calltree { Builder, Recorder, Tree, Weight }

type Event = begin(Text) | end(Text)

// Times are in milliseconds. The trace was cut off while `draw` and `main` were still running.
const trace: List<(Int, Event)> = [
  (0, :begin("main")),
  (2, :begin("parse")),
  (10, :begin("parse")),
  (15, :begin("alloc")),
  (35, :end("alloc")),
  (40, :end("parse")),
  (41, :end("main")),  // This is a mistake, since the outer `parse` is still open.
  (45, :end("parse")),
  (46, :begin("log")),
  (47, :end("log")),
  (50, :begin("draw")),
  (70, :begin("alloc")),
  (80, :end("alloc")),
]

fn record(events: [(Int, Event)]) -> Tree<Text> {
  var recorder = Recorder<Text>.new()
  for (time, event) in events {
    match event {
      :begin(name) => recorder.begin(name, time)
      :end(name) => recorder.end(name, time)
    } catch refusal {
      Console.print("Skipped {event} at {time} ms: {refusal}")
    }
  }

  recorder.tree_at(recorder.latest)
}

fn print_tree(title: Str, tree: Tree<Text>) {
  Console.print("\n{title}\ntotal  self")
  tree.walk(order: :heaviest_first, visit: (path, node) => {
    name = "  ".repeat(path.size) + (node.label() else "(all)")
    Console.print("{column(node.total())} {column(node.self_weight())}  {name}")
  })
}

fn column(number: Int) -> Text { "{number}".pad_start(5) }

data BadLine { line: Text }

// Reads lines such as "food/bread 12".
fn read_spending(text: Str) -> Tree<Text> {
  var builder = Builder<Text>.new()
  for line in text.lines() {
    (category, amount) = line.cut_last(' ')
    number = (amount else "").to_int() else fail BadLine { line }
    weight = Weight.of(number) else fail BadLine { line }
    builder.add(category.split('/').map(name => copy name), weight)
  }

  builder.tree()
}

fn main() {
  profile = record(trace)
  print_tree("The profile", profile)
  print_tree("Without recursion, or calls under 5 ms", profile.collapsed().pruned(5))
  print_tree("Who leads to each function", profile.collapsed().inverted())
  focus = profile.focused("parse")
  print_tree("Only parse, which leaves out {focus.left_out.total()} ms", focus.tree)

  march = read_spending("rent 900\nfood/groceries 310\nfood/cafes 45\ntravel/bus 60")
  april = read_spending("rent 900\nfood/groceries 280\nfood/cafes 120\ngifts 35")
  print_tree("Spending in March and April", march.merged(april))
  Console.print("\nWhat changed in April")
  for (path, change) in march.compare(april) {
    if change.total_change() == 0 { continue }
    name = if path.is_empty() { "(all)" } else { path.join("/") }
    Console.print("{column(change.total_change())}  {name}")
  }
}
