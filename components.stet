// Splits a graph of numbered nodes into its strongly connected components, by Gabow's path-based
// search. The graph package finds them too, but makes no claims that a proof could use.

part proofs/components

// The targets of each node's edges.
pub type Edges = [List<Size>]

// Puts each node in one group, after all that it leads to outside that group. It keeps to the
// preferred order, but pulls forward whatever a node leads to.
pub fn in_order(take edges: List<List<Size>>, preferred: [Size]) -> List<List<Size>> {
  require preferred.all(node => node < edges.size)

  // As a `proved require`, this would make each program that uses the package repeat its proofs.
  require edges.all(targets => targets.all(target => target < edges.size))

  claim never panics
  claim terminates
  claim every node in 0..(old edges).size { is_grouped(node, result) }
  claim are_in_order(result, old edges)
  claim every group in result { is_component(group, old edges) }

  roots = preferred + List.filled_by(edges.size, node => Size(node))
  var search = Search { marks: List.filled(edges.size, Mark.unseen), edges }
  for root in roots { search.explore(root) }

  search.groups
}

type Mark = unseen | open(height: Size) | grouped

// An edge that's still to be followed, from the open node at this height.
data Pending { height: Size, target: Size }

// The open nodes are a stack, which is cut into blocks. A block's nodes are known to lead to each
// other, and it becomes a group once all of their edges have been followed.
type Search {
  edges: List<List<Size>>,
  marks: List<Mark>,
  open: List<Size> = [],
  block_starts: List<Size> = [],
  pending: List<Pending> = [],
  groups: List<List<Size>> = [],
}
  claim is_graph(@edges) and @marks.size == @edges.size
  claim marks_open(@marks, @open)
  claim marks_grouped(@marks, @groups)
  claim are_blocks(@block_starts, @open.size)
  claim are_pending(@pending, @open, @edges)
  claim leads_up(@open, @edges)
  claim leads_down(@open, @block_starts, @edges)
  claim misses_no_edge(@open, @pending, @block_starts, @marks, @edges)
  claim is_closed(@marks, @edges)
  claim are_in_order(@groups, @edges)
  claim every group in @groups { is_component(group, @edges) }

// Groups a node and all that it leads to.
fn Search.explore(edit self, root: Size) {
  require root < @marks.size
  proved require @open.is_empty()
  claim @edges == old @edges and @open.is_empty()
  claim @marks[root] is :grouped and stay_seen(old @marks, @marks)

  if @marks[root] is :unseen { @enter(root) }
  while @block_starts.last() is some(start) {
    decreases (unseen_count(@marks), @pending.size, @block_starts.size)
    invariant @edges == old @edges and @marks[root] is not :unseen and stay_seen(old @marks, @marks)

    if @pending.last() is some(edge) and edge.height >= start {
      proof all_lead_to_target(@open, @block_starts, edge.height, edge.target, @edges)

      // An edge stays pending while its target is explored.
      if @marks[edge.target] is :unseen { @enter(edge.target) } else { @finish_edge() }
    } else {
      @close_block()
    }
  }
}

// Opens a node, as a block of its own.
fn Search.enter(edit self, node: Size) {
  proved require @marks.get(node) is some(:unseen)
  proved require every other in @open { leads_to(@edges, other, node) }
  claim @edges == old @edges and @marks[node] is not :unseen and stay_seen(old @marks, @marks)
  claim unseen_count(@marks) < unseen_count(old @marks)

  proof leads_directly(@edges, node, node)
  height = @open.size
  @marks[node] = :open(height)
  @open.push(node)
  @block_starts.push(height)
  for target in reverse @edges[node] { @pending.push(Pending { height, target }) }
}

// Drops the last pending edge. If its target is open, it closes a loop, and joins the blocks on it.
fn Search.finish_edge(edit self) {
  proved require @pending.last() is some(edge)
    and @marks[edge.target] is not :unseen
    and every start in @block_starts { start <= edge.height }
  claim @edges == old @edges and @marks == old @marks and @pending.size < old @pending.size

  edge = @pending.remove(@pending.size - 1)
  if @marks[edge.target] is :open(height) {
    spec before = @block_starts
    drop_above(edit @block_starts, height)
    proof loop_joins_blocks(@open, before, @block_starts, edge.height, height, @edges)
  }
}

fn drop_above(edit starts: List<Size>, height: Size) {
  proved require is_rising(starts)
  claim starts.is_prefix_of(old starts)
  claim every start in starts { start <= height }
  claim every at in starts.size..(old starts).size { (old starts)[at] > height }

  while starts.last() is some(start) and start > height { _ = starts.pop() }
}

// Makes the top block a group.
fn Search.close_block(edit self) {
  proved require @block_starts.last() is some(start)
    and every edge in @pending { edge.height < start }
  claim @edges == old @edges and stay_seen(old @marks, @marks)
  claim unseen_count(@marks) <= unseen_count(old @marks)
  claim @pending == old @pending and @block_starts.size < old @block_starts.size

  start = @block_starts.remove(@block_starts.size - 1)
  group = @open.split_off(start).reversed()
  mark_grouped(edit @marks, group)
  @groups.push(group)
}

fn mark_grouped(edit marks: List<Mark>, group: [Size]) {
  claim marks.size == old marks.size and unseen_count(marks) <= unseen_count(old marks)
  claim every node, mark in marks {
    mark == if group.has(node) { :grouped } else { (old marks)[node] }
  }

  for node in group { marks[node] = :grouped }
}

pub spec fn is_graph(edges: Edges) -> Bool {
  every targets in edges {
    every target in targets { target < edges.size }
  }
}

pub spec fn has_edge(edges: Edges, from: Int, to: Int) -> Bool {
  0 <= from < edges.size and any target in edges[from] { target == to }
}

pub spec data Walk { nodes: List<Int> }

pub spec fn is_walk(walk: Walk, edges: Edges, from: Int, to: Int) -> Bool {
  walk.nodes.first() == from
    and walk.nodes.last() == to
    and every at in 1..walk.nodes.size { has_edge(edges, walk.nodes[at - 1], walk.nodes[at]) }
}

// By any number of edges, or none.
pub spec fn leads_to(edges: Edges, from: Int, to: Int) -> Bool {
  opaque
  any walk: Walk { is_walk(walk, edges, from, to) }
}

pub spec fn is_grouped(node: Int, groups: [List<Size>]) -> Bool {
  any group in groups {
    any member in group { member == node }
  }
}

// No node is in two groups, or has an edge to a later one.
pub spec fn are_in_order(groups: [List<Size>], edges: Edges) -> Bool {
  every late in 0..groups.size {
    every early in 0..late {
      every a in groups[early] {
        every b in groups[late] { a != b and not has_edge(edges, a, b) }
      }
    }
  }
}

// One or more different nodes, which all lead to each other.
pub spec fn is_component(group: [Size], edges: Edges) -> Bool {
  group.size > 0 and group.all_distinct(node => node) and every a in group {
    a < edges.size and every b in group { leads_to(edges, a, b) }
  }
}
