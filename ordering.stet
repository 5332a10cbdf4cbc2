// Finds a good order in which to load a slice's records.

part of slices

// Splits the records into groups, each of which comes after all that it requires. A group is one
// record, or several that all require each other, directly or not. An optional link's target is in
// an earlier group too, unless the link is on a loop.
fn groups_in_order<Id: Key + Copy + Owned>(records: Records<Id>) -> List<List<Id>> {
  required_links = graph_of(records, follow_optional: false)
  loops = required_links.strongly_connected_components()
  preferred = preferred_order(graph_of(records, follow_optional: true))

  // This keeps to the preferred order, but pulls forward whatever a record requires. All that a
  // loop requires has been seen only by the time of its last member, so that's where the loop goes.
  var groups = List<List<Id>>(), members = List.filled(loops.count, List<Id>())

  // allow(slow-guard): it's one pass over the nodes, and the search makes one anyway.
  for node in required_links.postorder(preferred) {
    label = loops.labels[node]
    members[label].push(records.key_at(node))
    if members[label].size == loops.members(label).size {
      groups.push(replace(edit members[label], []))
    }
  }

  groups
}

// Puts each node after those that it links to, apart from the links that close a loop.
fn preferred_order(links: graph.Graph) -> List<Int> {
  var order = links.postorder(List.filled_by(links.node_count, node => node)).map(node => Int(node))

  // With each loop's nodes side by side, pulling one of them forward can't take it past anything
  // outside the loop that it links to.
  loops = links.strongly_connected_components()
  order.sort_by_int(node => loops.labels[node])
  order
}

// A node's number is its record's position.
fn graph_of<Id: Key + Copy + Owned>(records: Records<Id>, follow_optional: Bool) -> graph.Graph {
  graph.Graph.filled_by(records.size, (edit edges, node) => {
    for link in records.value_at(node).links {
      target = match link {
        :required(_, id) => id
        :optional(_, id) if follow_optional => id
        else => continue
      }

      if records.position(target) is some(position) { edges.add(position) }
    }
  })
}
