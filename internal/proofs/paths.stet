// Terms and lemmas for the proofs of paths.stet.

part of paths

// Each step but the root's adds one of so many labels to an earlier path.
spec fn is_rooted(steps: [Step], label_count: Int) -> Bool {
  steps.size >= 1
    and steps[root] == Step { parent: root, label: 0 }
    and every path in 1..steps.size {
      steps[path].parent < path and steps[path].label < label_count
    }
}

spec fn is_ascending<L: Key + Ordered + Copy + Owned>(labels: [L]) -> Bool {
  every later in 0..labels.size {
    every earlier in 0..later { labels[earlier] < labels[later] }
  }
}

spec fn comes_before(a: Step, b: Step) -> Bool {
  a.parent < b.parent or (a.parent == b.parent and a.label < b.label)
}

// The nodes go by parent, and then by label.
spec fn is_in_order(steps: [Step]) -> Bool {
  every later in 1..steps.size {
    every earlier in 1..later { comes_before(steps[earlier], steps[later]) }
  }
}

// Each entry is where the children of all earlier nodes end.
spec fn marks_children(first_child: [Size], steps: [Step]) -> Bool {
  every parent in 0..first_child.size {
    every node in 1..steps.size {
      (node < first_child[parent]) == (steps[node].parent < parent)
    }
  }
}

spec fn rank_of(path: Int, steps: [Step], ranks: [Size]) -> Int { ranks[steps[path].label] }

spec fn siblings_differ(steps: [Step], ranks: [Size]) -> Bool {
  every a in 1..steps.size {
    every b in 1..steps.size {
      if a != b and steps[a].parent == steps[b].parent {
        rank_of(a, steps, ranks) != rank_of(b, steps, ranks)
      }
    }
  }
}

spec fn are_linked(
  steps: [Step],
  ranks: [Size],
  first: [Size],
  next: [Size],
  is_done: [Bool],
) -> Bool {
  first.size == steps.size
    and next.size == steps.size
    and is_done.size == steps.size
    and (every parent, child in first {
      child == root or (child < steps.size and is_done[child] and steps[child].parent == parent)
    })
    and (every path in 1..steps.size {
      next[path] == root
        or (next[path] < steps.size
          and is_done[next[path]]
          and steps[next[path]].parent == steps[path].parent
          and rank_of(path, steps, ranks) < rank_of(next[path], steps, ranks))
    })
    and (every path in 1..steps.size {
      if is_done[path] { leads_to(first[steps[path].parent], path, steps, ranks) }
    })
    and every a in 1..steps.size {
      every b in 1..steps.size {
        if is_done[a]
            and is_done[b]
            and steps[a].parent == steps[b].parent
            and rank_of(a, steps, ranks) < rank_of(b, steps, ranks) {
          leads_to(next[a], b, steps, ranks)
        }
      }
    }
}

// A link hasn't gone past this sibling.
spec fn leads_to(link: Int, sibling: Int, steps: [Step], ranks: [Size]) -> Bool {
  link != root and rank_of(link, steps, ranks) <= rank_of(sibling, steps, ranks)
}

spec fn is_placed(path: Int, paths: [Size], nodes: [Size]) -> Bool {
  nodes[path] < paths.size and paths[nodes[path]] == path
}

spec fn is_partly_placed(
  table_steps: [Step],
  ranks: [Size],
  steps: [Step],
  paths: [Size],
  nodes: [Size],
) -> Bool {
  paths.size == steps.size
    and nodes.size == table_steps.size
    and paths[root] == root
    and (every node, path in paths { path < table_steps.size and nodes[path] == node })
    and every node in 1..steps.size {
      paths[steps[node].parent] == table_steps[paths[node]].parent
        and steps[node].label == rank_of(paths[node], table_steps, ranks)
    }
}
