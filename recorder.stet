// Gathers timestamped begin and end events into a tree.

part of calltree

pub type EventError =
  | backdated     // Its time is before that of the latest event.
  | nothing_open  // It ends a span, but none is open.
  | mismatched    // It ends a span, but the innermost open one has another label.
  | too_heavy     // The grand total would be more than the largest Int.

EventError is Shown {
  fn text(self) -> Text {
    match self {
      :backdated => "the time is before that of the latest event"
      :nothing_open => "there's no open span to end"
      :mismatched => "the label isn't that of the innermost open span"
      :too_heavy => "{TooHeavy {}}"
    }
  }
}

// A tree was asked for while this many spans were open.
pub data Unfinished { count: Size }

Unfinished is Shown {
  fn text(self) -> Text {
    "the recording has {@count.with_noun("open span", "open spans")}"
  }
}

// Records one sequence of nested spans, such as one thread's calls. Times are in any unit and from
// any origin. The time between two events is the self weight of the innermost span that's open
// then, and isn't counted if there's none.
pub type Recorder<L: Key + Ordered + Copy + Owned> {
  builder: Builder<L>,
  // The labels of the spans that have begun and not ended, outermost first.
  pub readonly open: List<L>,
  open_paths: List<Size>,  // Their paths' numbers in the builder.
  // The time of the latest accepted event. Before the first, it's the lowest Int.
  pub readonly latest: Int,
}
  claim @open_paths.size == @open.size
  claim every depth, path in @open_paths {
    path < @builder.weights.size and @builder.table.paths()[path] == @open[..depth + 1]
  }

// These say what's been recorded up to the latest event, as a Tree's do.
pub spec fn Recorder.has(self, path: [L]) -> Bool { @builder.has(path) }
pub spec fn Recorder.weight_of(self, path: [L]) -> Int { @builder.weight_of(path) }

pub fn Recorder.new() -> Recorder<L> {
  claim result.total() == 0 and result.open.is_empty() and result.latest == Int.min_value()
  claim every path: List<L> {
    result.has(path) == path.is_empty() and result.weight_of(path) == 0
  }

  Recorder { builder: Builder.new(), open: [], open_paths: [], latest: Int.min_value() }
}

// Returns all the time that has been spent in spans, up to the latest event.
pub fn Recorder.total(self) -> Weight { @builder.total }

// Opens a span inside the innermost open one. Events may share a time.
pub fn Recorder.begin(edit self, label: L, at: Int) fails EventError {
  claim succeeds == (old self).can_reach(at)
  claim if fails error { error == (old self).time_error(at) }
  claim if fails { identical(self, old self) }
  claim if succeeds {
    identical(@open, old @open + [label]) and @latest == at and @total() == (old self).total_at(at)
  }

  claim if succeeds {
    every path: List<L> {
      @has(path) == ((old self).has(path) or path == @open)
        and @weight_of(path) == (old self).weight_at(path, at)
    }
  }

  elapsed = @time_until(at)
  @builder.credit(@innermost_path(), elapsed)
  @latest = at
  path = @builder.extend(@innermost_path(), label)
  @open_paths.push(path)
  @open.push(label)
}

// Closes the innermost open span, which has to have this label.
pub fn Recorder.end(edit self, label: L, at: Int) fails EventError {
  claim succeeds == ((old self).can_reach(at) and (old @open).last() == label)
  claim if fails error { error == (old self).end_error(at) }
  claim if fails { identical(self, old self) }
  claim if succeeds {
    identical(@open, (old @open)[..old @open.size - 1])
      and @latest == at
      and @total() == (old self).total_at(at)
  }

  claim if succeeds {
    every path: List<L> {
      @has(path) == (old self).has(path) and @weight_of(path) == (old self).weight_at(path, at)
    }
  }

  elapsed = @time_until(at)
  innermost = @open.last() else fail EventError.nothing_open
  if innermost != label { fail EventError.mismatched }
  @builder.credit(@innermost_path(), elapsed)
  @latest = at
  _ = @open_paths.pop()
  _ = @open.pop()
}

// Returns the tree of a finished recording. If a span is open, its length would be a guess, so this
// fails, and `tree_at` lets the caller say when it ends.
pub fn Recorder.tree(self) -> Tree<L> fails Unfinished {
  claim succeeds == @open.is_empty()
  claim if fails unfinished { unfinished.count == @open.size }
  claim if succeeds { result.total() == @total() }
  claim if succeeds {
    every path: List<L> {
      result.has(path) == @has(path) and result.weight_of(path) == @weight_of(path)
    }
  }

  if not @open.is_empty() { fail Unfinished { count: @open.size } }
  @builder.tree()
}

// Returns the tree that there would be if every open span ended at this time. They stay open, so
// the recording can go on. For a trace that was cut off, pass `latest`.
pub fn Recorder.tree_at(self, at: Int) -> Tree<L> fails EventError {
  claim succeeds == @can_reach(at)
  claim if fails error { error == @time_error(at) }
  claim if succeeds { result.total() == @total_at(at) }
  claim if succeeds {
    every path: List<L> {
      result.has(path) == @has(path) and result.weight_of(path) == @weight_at(path, at)
    }
  }

  elapsed = @time_until(at)
  var builder = copy @builder
  builder.credit(@innermost_path(), elapsed)
  builder.tree()
}

fn Recorder.innermost_path(self) -> Size { @open_paths.last() else root }

// Returns the weight that an event at this time would add.
fn Recorder.time_until(self, at: Int) -> Weight {
  if at < @latest { fail EventError.backdated }
  if @open.is_empty() { return 0 }
  elapsed = at.checked_sub(@latest) else fail EventError.too_heavy
  if not @builder.has_room_for(elapsed) { fail EventError.too_heavy }
  elapsed
}

// The grand total once the clock has moved on to this time.
pub spec fn Recorder.total_at(self, at: Int) -> Int {
  @total() + if @open.size > 0 { at - @latest } else { 0 }
}

// A path's self weight once the clock has moved on to this time. Only the open spans' path gains.
pub spec fn Recorder.weight_at(self, path: [L], at: Int) -> Int {
  @weight_of(path) + if @open.size > 0 and path == @open { at - @latest } else { 0 }
}

// The time isn't backdated, and the total still fits.
pub spec fn Recorder.can_reach(self, at: Int) -> Bool {
  at >= @latest and @total_at(at) <= Int.max_value()
}

// Why a time that can't be reached is refused.
pub spec fn Recorder.time_error(self, at: Int) -> EventError {
  if at < @latest { :backdated } else { :too_heavy }
}

// Why an end is refused. A fault in its time is reported before one in its label.
pub spec fn Recorder.end_error(self, at: Int) -> EventError {
  if not @can_reach(at) { return @time_error(at) }
  if @open.size == 0 { :nothing_open } else { :mismatched }
}
