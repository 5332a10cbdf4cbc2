// What holds between the steps of a Search, and why.

part of components

spec fn marks_open(marks: [Mark], open: [Size]) -> Bool {
  (every height, node in open {
    node < marks.size and marks[node] is :open(marked) and marked == height
  })
    and every node, mark in marks {
      if mark is :open(height) { height < open.size and open[height] == node }
    }
}

spec fn marks_grouped(marks: [Mark], groups: [List<Size>]) -> Bool {
  (every group in groups {
    every node in group { node < marks.size and marks[node] is :grouped }
  })
    and every node, mark in marks {
      if mark is :grouped { is_grouped(node, groups) }
    }
}

spec fn stay_seen(before: [Mark], after: [Mark]) -> Bool {
  after.size == before.size
    and every node, mark in before { mark is :unseen or after[node] is not :unseen }
}

spec fn unseen_count(marks: [Mark]) -> Int { marks.count(mark => mark is :unseen) }

spec fn is_rising(starts: [Size]) -> Bool {
  every j in 0..starts.size {
    every i in 0..j { starts[i] < starts[j] }
  }
}

spec fn are_blocks(starts: [Size], open_count: Int) -> Bool {
  is_rising(starts)
    and (open_count == 0 or starts.first() == 0)
    and every start in starts { start < open_count }
}

// They're real edges, in order of height.
spec fn are_pending(pending: [Pending], open: [Size], edges: Edges) -> Bool {
  (every edge in pending {
    edge.height < open.size and has_edge(edges, open[edge.height], edge.target)
  })
    and every j in 0..pending.size {
      every i in 0..j { pending[i].height <= pending[j].height }
    }
}

// An open node leads to all those above it.
spec fn leads_up(open: [Size], edges: Edges) -> Bool {
  every high in 0..open.size {
    every low in 0..=high { leads_to(edges, open[low], open[high]) }
  }
}

// An open node leads to those below it in its block.
spec fn leads_down(open: [Size], starts: [Size], edges: Edges) -> Bool {
  every high in 0..open.size {
    every low in 0..high {
      if is_uncut(starts, low, high) { leads_to(edges, open[high], open[low]) }
    }
  }
}

// No block starts above `low` and at or below `high`.
spec fn is_uncut(starts: [Size], low: Int, high: Int) -> Bool {
  every start in starts { start <= low or start > high }
}

// Each edge of an open node is pending, or else leads to neither an unseen node nor a lower block.
spec fn misses_no_edge(
  open: [Size],
  pending: [Pending],
  starts: [Size],
  marks: [Mark],
  edges: Edges,
) -> Bool {
  every height, node in open {
    node < edges.size and every target in edges[node] {
      is_pending(pending, height, target) or is_followed(height, target, starts, marks)
    }
  }
}

spec fn is_pending(pending: [Pending], height: Int, target: Int) -> Bool {
  any edge in pending { edge.height == height and edge.target == target }
}

spec fn is_followed(height: Int, target: Size, starts: [Size], marks: [Mark]) -> Bool {
  target < marks.size and match marks[target] {
    :unseen => false
    :open(target_height) => is_uncut(starts, target_height, height)
    :grouped => true
  }
}

// A grouped node's edges all lead to grouped nodes.
spec fn is_closed(marks: [Mark], edges: Edges) -> Bool {
  marks.size == edges.size and every node, mark in marks {
    if mark is :grouped {
      every target in edges[node] { target < marks.size and marks[target] is :grouped }
    }
  }
}

proof fn leads_directly(edges: Edges, from: Int, to: Int) {
  require from == to or has_edge(edges, from, to)
  claim leads_to(edges, from, to)

  if from == to {
    prove is_walk(Walk { nodes: [from] }, edges, from, to)
  } else {
    prove is_walk(Walk { nodes: [from, to] }, edges, from, to)
  }
}

proof fn leads_through(edges: Edges, from: Int, middle: Int, to: Int) {
  require leads_to(edges, from, middle), leads_to(edges, middle, to)
  claim leads_to(edges, from, to)

  prove every first: Walk {
    every second: Walk {
      if is_walk(first, edges, from, middle) and is_walk(second, edges, middle, to) {
        leads_to(edges, from, to)
      }
    }
  } by {
    prove is_walk(Walk { nodes: first.nodes + second.nodes[1..] }, edges, from, to)
  }
}

// Every open node leads to the top block, and so to the target of any edge from there.
proof fn all_lead_to_target(open: [Size], starts: [Size], height: Int, target: Int, edges: Edges) {
  require leads_up(open, edges), leads_down(open, starts, edges)
  require 0 <= height < open.size, has_edge(edges, open[height], target)
  require every start in starts { start <= height }
  claim every node in open { leads_to(edges, node, target) }

  leads_directly(edges, open[height], target)
  prove every at in 0..open.size { leads_to(edges, open[at], target) } by {
    leads_through(edges, open[at], open[height], target)
  }
}

proof fn loop_joins_blocks(
  open: [Size],
  before: [Size],
  after: [Size],
  from: Int,
  to: Int,
  edges: Edges,
) {
  require leads_up(open, edges), leads_down(open, before, edges)
  require 0 <= from < open.size, 0 <= to < open.size, has_edge(edges, open[from], open[to])
  require every start in before { start <= from and (start > to or after.has(start)) }
  claim leads_down(open, after, edges)

  all_lead_to_target(open, before, from, open[to], edges)
  prove every high in 0..open.size {
    every low in 0..high {
      if is_uncut(after, low, high) { leads_to(edges, open[high], open[low]) }
    }
  } by {
    if not is_uncut(before, low, high) { leads_through(edges, open[high], open[to], open[low]) }
  }
}
