// What the tests give to the package.

import calltree { Tree, Weight }

pub const most = Int.max_value()

// A label that's a record.
pub data Frame { file: Text, line: Int }

Frame is Ordered

// There are few labels, so that generated paths often overlap and recur.
pub type Label = Int where 0 <= it <= 3
pub data Sample { path: List<Label>, weight: u8 }

// The weighted paths that a tree is made from.
pub type Model = List<(List<Int>, Weight)>

pub fn model_of(samples: [Sample]) -> Model {
  samples.map(sample => (sample.path.map(label => Int(label)), Weight(sample.weight)))
}

pub fn tree_of(samples: [Sample]) -> Tree<Int> { Tree<Int>.of_paths(model_of(samples)) }

// A path's labels are separated by spaces.
pub fn parsed(paths: [(Str, Weight)]) -> Tree<Text> {
  Tree<Text>.of_paths(paths.map(((path, weight)) => (path.words().map(word => copy word), weight)))
}
