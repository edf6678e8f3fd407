// Why `loop_starts` agrees with `without_loops`.

part of loops

pub spec fn collapsed<L: Key + Ordered + Copy + Owned>(shape: Shape<L>, node: Int) -> List<L> {
  without_loops(shape.paths()[node])
}

pub spec fn is_start<L: Key + Ordered + Copy + Owned>(
  shape: Shape<L>,
  node: Int,
  start: Int,
) -> Bool {
  0 <= start <= node
    and collapsed(shape, node)
      == if start == node {
        collapsed(shape, shape.parent_of(node)) + [shape.label_of(node)]
      } else {
        collapsed(shape, start)
      }
}

// The nearest node, from this one up, whose collapsed path has this length.
spec fn slot_at<L: Key + Ordered + Copy + Owned>(shape: Shape<L>, node: Int, length: Int) -> Int {
  require 0 <= node < shape.size()
  decreases node
  claim 0 <= result <= node

  if node == root or collapsed(shape, node).size == length { return node }
  slot_at(shape, shape.parent_of(node), length)
}

// The nearest node, from this one up, that has this label.
spec fn latest_at<L: Key + Ordered + Copy + Owned>(shape: Shape<L>, node: Int, label: Int) -> Int {
  require 0 <= node < shape.size()
  decreases node
  claim 0 <= result <= node and (result == root or shape.number_of(result) == label)

  if node == root or shape.number_of(node) == label { return node }
  latest_at(shape, shape.parent_of(node), label)
}

spec fn is_at<L: Key + Ordered + Copy + Owned>(
  shape: Shape<L>,
  node: Int,
  slots: [Size],
  latest: [Size],
) -> Bool {
  (every length, slot in slots { slot == slot_at(shape, node, length) })
    and every label, nearest in latest { nearest == latest_at(shape, node, label) }
}

// The current node's ancestor at this depth.
spec fn top(undos: [Undo], depth: Int) -> Int {
  if depth == 0 { root } else { undos[depth - 1].node }
}

spec fn can_undo<L: Key + Ordered + Copy + Owned>(shape: Shape<L>, undos: [Undo]) -> Bool {
  every depth, undo in undos {
    root < undo.node < shape.size()
      and shape.paths()[undo.node].size == depth + 1
      and shape.parent_of(undo.node) == top(undos, depth)
      and undo.slot == slot_at(shape, shape.parent_of(undo.node), collapsed(shape, undo.node).size)
      and undo.latest == latest_at(shape, shape.parent_of(undo.node), shape.number_of(undo.node))
  }
}

spec fn knows_length<L: Key + Ordered + Copy + Owned>(
  shape: Shape<L>,
  lengths: [Size],
  node: Int,
) -> Bool {
  0 <= node < shape.size() and lengths[node] == collapsed(shape, node).size
}

spec fn knows_lengths<L: Key + Ordered + Copy + Owned>(
  shape: Shape<L>,
  lengths: [Size],
  latest: [Size],
  undos: [Undo],
) -> Bool {
  knows_length(shape, lengths, root)
    and (every node in latest { knows_length(shape, lengths, node) })
    and every undo in undos {
      knows_length(shape, lengths, undo.node) and knows_length(shape, lengths, undo.latest)
    }
}

// A prefix of a collapsed path is that of the node in its slot, which is the latest with its label.
proof fn slot_has_prefix<L: Key + Ordered + Copy + Owned>(shape: Shape<L>, node: Int, length: Int) {
  require 0 <= node < shape.size(), 1 <= length <= collapsed(shape, node).size
  decreases node

  spec slot = slot_at(shape, node, length)
  claim slot != root and collapsed(shape, slot) == collapsed(shape, node)[..length]
  claim shape.label_of(slot) == collapsed(shape, node)[length - 1]
  claim latest_at(shape, node, shape.number_of(slot)) == slot

  if length < collapsed(shape, node).size { slot_has_prefix(shape, shape.parent_of(node), length) }
}

proof fn one_more_label<L: Key + Ordered + Copy + Owned>(shape: Shape<L>, node: Int) {
  require root < node < shape.size()

  spec kept = collapsed(shape, shape.parent_of(node))
  spec label = shape.label_of(node)
  claim collapsed(shape, node) == kept[..kept.find(label) else kept.size] + [label]
}

proof fn finds_loop<L: Key + Ordered + Copy + Owned>(shape: Shape<L>, node: Int) {
  require root < node < shape.size()

  spec parent = shape.parent_of(node)
  spec earlier = latest_at(shape, parent, shape.number_of(node))
  spec length = collapsed(shape, earlier).size
  spec is_loop = earlier != root
    and length <= collapsed(shape, parent).size
    and slot_at(shape, parent, length) == earlier
  claim is_start(shape, node, if is_loop { earlier } else { node })

  one_more_label(shape, node)
  if is_loop {
    slot_has_prefix(shape, parent, length)
  } else if collapsed(shape, parent).find(shape.label_of(node)) is some(at) {
    slot_has_prefix(shape, parent, at + 1)
  }
}
