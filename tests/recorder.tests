import calltree { EventError, Recorder, TooHeavy, Unfinished }
import ./support/inputs { Label, Model }
import ./support/readers { ranking, read_nodes, shown_calls, shown_rows }
import ./support/tree_model { expected_nodes }

test "a span's self weight leaves out its children, and idle time isn't counted" {
  var recorder = Recorder<Text>.new()
  recorder.begin("main", -10)
  recorder.begin("parse", -7)
  recorder.end("parse", 0)
  recorder.begin("noop", 0)
  recorder.end("noop", 0)
  recorder.end("main", 2)
  recorder.begin("main", 100)
  recorder.end("main", 101)
  expect recorder.tree().weighted_paths()
    == [(["main"], 6), (["main", "noop"], 0), (["main", "parse"], 7)]
}

test "a refused event changes nothing, not even the clock" {
  var recorder = Recorder<Text>.new()
  expect recorder.end("main", 50) fails :nothing_open
  recorder.begin("main", 10)
  recorder.begin("parse", 20)
  expect recorder.end("main", 90) fails :mismatched
  expect recorder.end("parse", 19) fails :backdated
  expect recorder.begin("late", 19) fails :backdated
  recorder.end("parse", 25)
  recorder.end("main", 30)
  expect recorder.begin("late", 29) fails :backdated
  expect recorder.tree().weighted_paths() == [(["main"], 15), (["main", "parse"], 5)]
}

test "open spans appear only when the caller says when they end" {
  var recorder = Recorder<Text>.new()
  expect recorder.tree_at(recorder.latest).size() == 1
  recorder.begin("main", 0)
  recorder.begin("wait", 4)
  expect recorder.tree() fails Unfinished { count: 2 }
  expect recorder.tree_at(3) fails :backdated
  expect recorder.tree_at(100).weighted_paths() == [(["main"], 4), (["main", "wait"], 96)]
  recorder.end("wait", 5)
  expect recorder.tree_at(recorder.latest).weighted_paths()
    == [(["main"], 4), (["main", "wait"], 1)]
}

test "two threads merge into one table, though one was cut off" {
  var first = Recorder<Text>.new(), second = Recorder<Text>.new()
  first.begin("main", 0)
  first.begin("parse", 10)
  first.end("parse", 40)
  first.end("main", 50)
  second.begin("worker", 5)
  second.begin("parse", 20)
  second.begin("alloc", 26)
  expect second.end("parse", 30) fails :mismatched
  expect second.latest == 26

  tree = first.tree().merged(second.tree_at(second.latest))
  expect tree.size() == 6 and tree.total() == 71
  table = tree.label_table()
  expect ranking(table, :by_total) == "main parse worker alloc"
  expect shown_rows(table) == ["alloc (0, 0)", "main (20, 50)", "parse (36, 36)", "worker (15, 21)"]
  expect shown_calls(table, "parse") == "main 30/30, worker 6/6 > alloc 0/0"
}

test "times may be any Ints, as long as the total fits" {
  var recorder = Recorder<Int>.new()
  recorder.begin(1, Int.min_value())
  expect recorder.end(1, Int.max_value()) fails :too_heavy
  expect recorder.tree_at(0) fails :too_heavy
  recorder.end(1, -1)
  recorder.begin(2, Int.max_value() - 1)
  expect recorder.begin(3, Int.max_value()) fails :too_heavy
  recorder.end(2, Int.max_value() - 1)
  expect recorder.tree().weighted_paths() == [([1], Int.max_value()), ([2], 0)]
}

test "an event with several faults is backdated first, then too heavy, and then mismatched" {
  var recorder = Recorder<Text>.new()
  recorder.begin("main", -5)
  recorder.end("main", -5)
  expect recorder.end("main", -6) fails :backdated

  // Idle time isn't counted, so it can't be too heavy.
  expect recorder.end("main", Int.max_value()) fails :nothing_open
  recorder.begin("main", -5)
  expect recorder.end("other", -6) fails :backdated
  expect recorder.end("other", Int.max_value()) fails :too_heavy
  expect recorder.end("other", Int.max_value() - 5) fails :mismatched

  // Here it's the total that wouldn't fit, and then a step back that wouldn't fit in an Int.
  recorder.begin("inner", Int.max_value() - 5)
  expect recorder.end("other", Int.max_value() - 4) fails :too_heavy
  expect recorder.end("other", Int.min_value()) fails :backdated
}

expect "{Unfinished { count: 1 }}" == "the recording has 1 open span"
expect "{Unfinished { count: 2 }}" == "the recording has 2 open spans"
expect "{TooHeavy {}}" == "the total weight would be more than 9223372036854775807"

expect EventError.all.map(error => "{error}") == [
  "the time is before that of the latest event",
  "there's no open span to end",
  "the label isn't that of the innermost open span",
  "the total weight would be more than 9223372036854775807",
]

// `finish` ends the innermost span by its right label, so that spans often do end.
type Action = begin(Label) | end(Label) | finish
type Delay = Int where -2 <= it <= 9

// The model weighs each tick of the clock by the spans that are open during it.
test "a recording agrees with sampling every tick" (events: List<(Action, Delay)>) {
  var recorder = Recorder<Int>.new(), model = Model(), stack = List<Int>()
  var now = 0, has_started = false
  for (action, delay) in events {
    (is_begin, label) = match action {
      :begin(label) => (true, Int(label))
      :end(label) => (false, Int(label))
      :finish => (false, stack.last() else 0)
    }

    expected: EventError? = if has_started and delay < 0 {
      :backdated
    } else if is_begin or stack.last() == label {
      none
    } else if stack.is_empty() {
      :nothing_open
    } else {
      :mismatched
    }

    expect refusal(edit recorder, is_begin, label, now + delay) == expected
    if expected is none {
      if not stack.is_empty() {
        for _ in 0..delay { model.push((stack, 1)) }
      }

      if is_begin { stack.push(label) } else { _ = stack.pop() }
      model.push((stack, 0))
      now += delay
      has_started = true
    }

    expect recorder.open == stack
  }

  expect read_nodes(recorder.tree_at(now)) == expected_nodes(model)
  if stack.is_empty() {
    expect read_nodes(recorder.tree()) == expected_nodes(model)
  } else {
    model.push((stack, 3))
  }

  expect read_nodes(recorder.tree_at(now + 3)) == expected_nodes(model)
}

fn refusal(edit recorder: Recorder<Int>, is_begin: Bool, label: Int, at: Int) -> EventError? {
  {
    if is_begin { recorder.begin(label, at) } else { recorder.end(label, at) }
  } catch e {
    return e
  }

  none
}
