// Finds where labels recur. A node's collapsed path is its parent's and then its own label, unless
// that label is there already. Then the node closes a loop, and the path is cut back to that label.

part proofs/loops

import ./paths { Shape, root }

// Reads a path from its start, and cuts it back whenever a label recurs.
pub spec fn without_loops<L: Key + Ordered + Copy + Owned>(path: [L]) -> List<L> {
  claim result.size <= path.size
    and result.last() == path.last()
    and result.all_distinct(label => label)

  last = path.last() else return []
  kept = without_loops(path[..path.size - 1])
  kept[..kept.find(last) else kept.size] + [last]
}

// What visiting a node overwrote, which is put back once its descendants are done.
type Undo { node: Size, slot: Size, latest: Size }

// For each node that closes a loop, returns the ancestor that has the same collapsed path. For any
// other node, returns the node itself. It takes constant time for each, however deep they are.
pub fn loop_starts<L: Key + Ordered + Copy + Owned>(shape: Shape<L>) -> List<Size> {
  claim never panics
  claim result.size == shape.size() and result[root] == root
  claim every node in 1..result.size { is_start(shape, node, result[node]) }

  var starts = List<Size>.filled(shape.size(), root)
  var lengths = List<Size>.filled(shape.size(), 0)  // The length of each node's collapsed path.

  // The nodes of the current collapsed path, by position. Those past its length are stale.
  var slots = List<Size>.filled(shape.size(), root)

  // For each label, the nearest ancestor that has it, or the root if there's none.
  var latest = List<Size>.filled(shape.size(), root)
  proof paths.has_few_labels(shape)
  var undos = List<Undo>()
  visits = shape.depth_first()
  for done, visit in visits[1..] {
    invariant every at in 1..done + 1 { is_start(shape, visits[at].node, starts[visits[at].node]) }
    invariant can_undo(shape, undos) and top(undos, undos.size) == visits[done].node
    invariant is_at(shape, visits[done].node, slots, latest)
      and knows_lengths(shape, lengths, latest, undos)

    for left, undo in reverse undos[visit.depth - 1..] {
      invariant slots.size == shape.size()
        and latest.size == shape.size()
        and knows_lengths(shape, lengths, latest, undos)
      invariant is_at(shape, top(undos, visit.depth - 1 + left), slots, latest)
      invariant paths.hangs_from(shape, visit.node, top(undos, visit.depth - 1 + left))

      prove root < undo.node < shape.size()
      slots[lengths[undo.node]] = undo.slot
      latest[shape.label_number(undo.node)] = undo.latest
    }

    prove shape.paths()[top(undos, visit.depth - 1)] == shape.paths()[shape.parent_of(visit.node)]
    prove top(undos, visit.depth - 1) == shape.parent_of(visit.node)
    proof finds_loop(shape, visit.node)
    undos.truncate(visit.depth - 1)
    node = visit.node
    length = lengths[shape.parent(node)]
    earlier = replace(edit latest[shape.label_number(node)], node)

    prove earlier < lengths.size

    // An earlier occurrence doesn't count if it was inside a loop that has since been cut out.
    is_loop = earlier != root and lengths[earlier] <= length and slots[lengths[earlier]] == earlier
    starts[node] = if is_loop { earlier } else { node }
    lengths[node] = if is_loop { lengths[earlier] } else { length + 1 }
    prove is_start(shape, node, starts[node]) and lengths[node] == collapsed(shape, node).size
    undos.push(Undo { node, slot: replace(edit slots[lengths[node]], node), latest: earlier })
  }

  starts
}
