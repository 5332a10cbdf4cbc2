// Finds a good order in which to load a slice's records.

part of slices

import ./components

// Splits the records into groups, each of which comes after all that it requires. A group is one
// record, or several that all require each other, directly or not. An optional link's target is in
// an earlier group too, unless the link is on a loop.
fn groups_in_order<Id: Key + Copy + Owned>(records: Records<Id>) -> List<List<Id>> {
  preferred = preferred_order(records)
  components.in_order(required_edges(records), preferred)
    .map(group => group.map(node => records.key_at(node)))
}

// A node's number is its record's position.
fn required_edges<Id: Key + Copy + Owned>(records: Records<Id>) -> List<List<Size>> {
  List.filled_by(records.size, node => required_nodes(records.value_at(node).links, records))
}

fn required_nodes<Id: Key + Copy + Owned>(links: [Link<Id>], records: Records<Id>) -> List<Size> {
  claim every node in result { node < records.size }

  var nodes = List<Size>()
  for link in links {
    if link is :required(_, target) and records.position(target) is some(node) { nodes.push(node) }
  }

  nodes
}

// Puts each node after those that it links to, apart from the links that close a loop.
fn preferred_order<Id: Key + Copy + Owned>(records: Records<Id>) -> List<Size> {
  links = graph_of(records)
  var order =
    links.postorder(List.filled_by(links.node_count, node => node)).map(node => Size(node))

  // With each loop's nodes side by side, pulling one of them forward can't take it past anything
  // outside the loop that it links to.
  loops = links.strongly_connected_components()
  order.sort_by_int(node => loops.labels[node])
  order
}

// The required and optional links among the records.
fn graph_of<Id: Key + Copy + Owned>(records: Records<Id>) -> graph.Graph {
  graph.Graph.filled_by(records.size, (edit edges, node) => {
    for link in records.value_at(node).links {
      target = match link {
        :required(_, id) | :optional(_, id) => id
        :one_to_many(_, _) => continue
      }

      if records.position(target) is some(position) { edges.add(position) }
    }
  })
}
