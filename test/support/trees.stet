// The trees that several of the large tests use.

import calltree { Recorder, Tree, Weight }

// One path, with the same self weight on every node but the root.
pub fn chain(length: Size, weight: Weight, label_at: fn(Int) -> Int) -> Tree<Int> {
  var recorder = Recorder<Int>.new()
  for at in 0..length { recorder.begin(label_at(at), at * weight) }
  recorder.tree_at(length * weight)
}
