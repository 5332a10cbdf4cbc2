// Finds a good order in which to load a slice's records.

part of slices

// Splits the records into groups, each of which comes after all that it requires. A group is one
// record, or several that all require each other, directly or not. An optional link's target is in
// an earlier group too, unless the link is on a loop.
fn groups_in_order<Id: Key + Copy + Owned>(records: Records<Id>) -> List<List<Id>> {
  claim is_good_order(result, records)

  edges = required_edges(records)
  spec all_edges = edges
  numbered = components.in_order(edges, preferred_order(records))
  groups = numbered.map(nodes => ids_at(nodes, records))
  proof order_carries_over(numbered, groups, all_edges, records)
  groups
}

fn ids_at<Id: Key + Copy + Owned>(nodes: [Size], records: Records<Id>) -> List<Id> {
  claim are_ids_at(result, nodes, records)

  nodes.map(node => records.key_at(node))
}

// A node's number is its record's position.
fn required_edges<Id: Key + Copy + Owned>(records: Records<Id>) -> List<List<Size>> {
  claim components.is_graph(result) and are_required_edges(result, records)

  List.filled_by(records.size, node => required_nodes(records.value_at(node).links, records))
}

fn required_nodes<Id: Key + Copy + Owned>(links: [Link<Id>], records: Records<Id>) -> List<Size> {
  claim every node in result { node < records.size }
  claim every node in 0..records.size {
    result.has(node) == is_required(records.key_at(node), links)
  }

  var nodes = List<Size>()
  for link in links {
    if link is :required(_, target) and records.position(target) is some(node) { nodes.push(node) }
  }

  nodes
}

// Puts each node after those that it links to, apart from the links that close a loop.
fn preferred_order<Id: Key + Copy + Owned>(records: Records<Id>) -> List<Size> {
  links = graph_of(records)
  var order =
    links.postorder(List.filled_by(links.node_count, node => node)).map(node => Size(node))

  // With each loop's nodes side by side, pulling one of them forward can't take it past anything
  // outside the loop that it links to.
  loops = links.strongly_connected_components()
  order.sort_by_int(node => loops.labels[node])
  order
}

// The required and optional links among the records.
fn graph_of<Id: Key + Copy + Owned>(records: Records<Id>) -> graph.Graph {
  graph.Graph.filled_by(records.size, (edit edges, node) => {
    for link in records.value_at(node).links {
      target = match link {
        :required(_, id) | :optional(_, id) => id
        :one_to_many(_, _) | :parts(_, _) => continue
      }

      if records.position(target) is some(position) { edges.add(position) }
    }
  })
}

// Each record is in just one group, and requires nothing in a later one.
spec fn is_good_order<Id: Key + Copy>(groups: [List<Id>], records: Records<Id>) -> Bool {
  (every id, _ in records { is_grouped(id, groups) })
    and (every group in groups { is_group(group, records) })
    and every late in 0..groups.size {
      every early in 0..late { can_precede(groups[early], groups[late], records) }
    }
}

spec fn is_grouped<Id: Key + Copy>(id: Id, groups: [List<Id>]) -> Bool {
  any group in groups { group.has(id) }
}

spec fn is_group<Id: Key + Copy>(group: [Id], records: Records<Id>) -> Bool {
  group.size > 0 and has_no_repeats(group) and every id in group {
    records.has(id) and every other in group { depends_on(records, id, other) }
  }
}

spec fn can_precede<Id: Key + Copy>(early: [Id], late: [Id], records: Records<Id>) -> Bool {
  every a in early {
    every b in late { a != b and not requires(records, a, b) }
  }
}
