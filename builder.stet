// Gathers weighted paths into a tree.

part of calltree

// The grand total would be more than the largest Int.
pub data TooHeavy {}

TooHeavy is Shown {
  fn text(self) -> Text { "the total weight would be more than {Int.max_value()}" }
}

// Its memory grows with the number of distinct paths, and not with how often they're added.
pub type Builder<L: Key + Ordered + Copy + Owned> {
  table: PathTable<L>,
  weights: List<Weight>,  // Each path's self weight, by its number in the table.
  pub readonly total: Weight,
}
  claim @weights.size == @table.size() and @total == @weights.sum()

// These say what `tree` would hold, as a Tree's do.
pub spec fn Builder.has(self, path: [L]) -> Bool { @table.paths().has(path) }
pub spec fn Builder.weight_of(self, path: [L]) -> Int { weight_on(path, @table.paths(), @weights) }

pub fn Builder.new() -> Builder<L> {
  claim result.total == 0
  claim every path: List<L> {
    result.has(path) == path.is_empty() and result.weight_of(path) == 0
  }

  Builder { table: PathTable.new(), weights: [0], total: 0 }
}

// Adds to the self weight of a path, whose outermost label comes first. The path and its prefixes
// get nodes even if the weight is 0. The empty path is the root's.
pub fn Builder.add(edit self, path: [L], weight: Weight) fails TooHeavy {
  claim fails == (old @total + weight > Int.max_value())
  claim if succeeds { @total == old @total + weight } else { identical(self, old self) }
  claim if succeeds {
    every other: List<L> {
      @has(other) == ((old self).has(other) or other.is_prefix_of(path))
        and @weight_of(other)
          == (old self).weight_of(other) + if other == path { weight } else { 0 }
    }
  }

  if not @has_room_for(weight) { fail TooHeavy {} }
  var at: Size = root
  for done, label in path {
    invariant @total == old @total and at < @weights.size and @table.paths()[at] == path[..done]
    invariant every other: List<L> {
      @has(other) == ((old self).has(other) or other.is_prefix_of(path[..done]))
    }

    invariant every other: List<L> { @weight_of(other) == (old self).weight_of(other) }

    at = @extend(at, label)
  }

  @credit(at, weight)
}

// Adds all of a tree's paths and weights. This is the quick way to merge many trees.
pub fn Builder.add_tree(edit self, tree: Tree<L>) fails TooHeavy {
  claim fails == (old @total + tree.total() > Int.max_value())
  claim if succeeds { @total == old @total + tree.total() } else { identical(self, old self) }
  claim if succeeds {
    every path: List<L> {
      @has(path) == ((old self).has(path) or tree.has(path))
        and @weight_of(path) == (old self).weight_of(path) + tree.weight_of(path)
    }
  }

  if not @has_room_for(tree.total()) { fail TooHeavy {} }
  targets = @table.add_shape(tree.shape)
  @weights.grow_to(@table.size(), 0)
  proof weight_of_new_paths((old @table).paths(), old @weights, @table.paths(), @weights)
  spec grown = @table
  prove every path: List<L> { @has(path) == ((old self).has(path) or tree.has(path)) }
  for node, weight in tree.self_weights {
    invariant @total == old @total + tree.self_weights[..node].sum() and identical(@table, grown)
    invariant every path: List<L> {
      @weight_of(path)
        == (old self).weight_of(path)
          + weight_on(path, tree.shape.paths()[..node], tree.self_weights[..node])
    }

    @credit(targets[node], weight)
  }
}

// Returns the tree of all that's been added so far. More can be added afterward.
pub fn Builder.tree(self) -> Tree<L> {
  claim result.total() == @total
  claim every path: List<L> {
    result.has(path) == @has(path) and result.weight_of(path) == @weight_of(path)
  }

  targets = List<Size>.filled_by(@weights.size, path => path)
  assemble(@table, targets, @weights)
}

// Builds a tree from pairs of a path and its weight, as `Builder.add` takes them.
pub fn Tree.of_paths(weighted: [(List<L>, Weight)]) -> Tree<L> fails TooHeavy {
  claim fails == (weighted.sum(pair => pair.1) > Int.max_value())
  claim if succeeds { result.total() == weighted.sum(pair => pair.1) }
  claim if succeeds { result.is_built_from(weighted) }

  var builder = Builder<L>.new()
  for at, (path, weight) in weighted {
    invariant builder.total == weighted[..at].sum(pair => pair.1)
    invariant every other: List<L> { builder.has(other) == leads_to_any(other, weighted[..at]) }
    invariant every other: List<L> {
      builder.weight_of(other) == weight_given(other, weighted[..at])
    }

    builder.add(path, weight)
  }

  builder.tree()
}

// The tree has the root and each prefix of these paths, and each weight is on its own path.
pub spec fn Tree.is_built_from(self, weighted: [(List<L>, Weight)]) -> Bool {
  every path: List<L> {
    @has(path) == leads_to_any(path, weighted) and @weight_of(path) == weight_given(path, weighted)
  }
}

spec fn leads_to_any<L: Exact>(path: [L], weighted: [(List<L>, Weight)]) -> Bool {
  path.size == 0 or any pair in weighted { path.is_prefix_of(pair.0) }
}

spec fn weight_given<L: Exact>(path: [L], weighted: [(List<L>, Weight)]) -> Int {
  weighted.sum(pair => if pair.0 == path { pair.1 } else { 0 })
}

// Returns the tree that the paths of both would have built.
pub fn Tree.merged(self, other: Tree<L>) -> Tree<L> fails TooHeavy {
  claim fails == (@total() + other.total() > Int.max_value())
  claim if succeeds { result.total() == @total() + other.total() }
  claim if succeeds {
    every path: List<L> {
      result.has(path) == (@has(path) or other.has(path))
        and result.weight_of(path) == @weight_of(path) + other.weight_of(path)
    }
  }

  var builder = Builder<L>.new()
  builder.add_tree(self)
  builder.add_tree(other)
  builder.tree()
}

fn Builder.has_room_for(self, weight: Weight) -> Bool { weight <= Int.max_value() - @total }

fn Builder.extend(edit self, parent: Size, label: L) -> Size {
  require parent < @weights.size
  claim @total == old @total and old @weights.size <= @weights.size and result < @weights.size
  claim @table.paths()[result] == (old @table).paths()[parent] + [label]
    and (old @table).paths().is_prefix_of(@table.paths())
  claim every path: List<L> {
    @has(path) == ((old self).has(path) or path == @table.paths()[result])
  }

  claim every path: List<L> { @weight_of(path) == (old self).weight_of(path) }

  path = @table.extend(parent, label)
  if @weights.size < @table.size() { @weights.push(0) }
  proof weight_of_new_paths((old @table).paths(), old @weights, @table.paths(), @weights)
  path
}

fn Builder.credit(edit self, path: Size, weight: Weight) {
  claim @total == old @total + weight and @weights.size == old @weights.size
  claim identical(@table, old @table)
  claim every other: List<L> {
    @weight_of(other)
      == (old self).weight_of(other) + if other == @table.paths()[path] { weight } else { 0 }
  }

  @total += weight
  @weights[path] += weight
  proof weight_after_adding(@table.paths(), old @weights, @weights, path)
}
