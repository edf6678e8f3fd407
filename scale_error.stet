// Why a tree or a table couldn't be scaled.

part of calltree

pub type ScaleError =
  | zero_denominator
  | too_heavy  // A scaled total would be more than the largest Int.

ScaleError is Shown {
  fn text(self) -> Text {
    match self {
      :zero_denominator => "the denominator is 0"
      :too_heavy => "{TooHeavy {}}"
    }
  }
}
