// What's proved of numbered nodes holds of the records at those positions.

part of slices

spec fn are_ids_at<Id: Key + Copy>(ids: [Id], nodes: [Size], records: Records<Id>) -> Bool {
  ids.size == nodes.size
    and every at, node in nodes { node < records.size and ids[at] == records.key_at(node) }
}

spec fn are_required_edges<Id: Key + Copy>(edges: components.Edges, records: Records<Id>) -> Bool {
  edges.size == records.size and every from in 0..records.size {
    every to in 0..records.size {
      components.has_edge(edges, from, to)
        == requires(records, records.key_at(from), records.key_at(to))
    }
  }
}

proof fn order_carries_over<Id: Key + Copy>(
  numbered: [List<Size>],
  groups: [List<Id>],
  edges: components.Edges,
  records: Records<Id>,
) {
  require are_required_edges(edges, records), groups.size == numbered.size
  require every at, nodes in numbered { are_ids_at(groups[at], nodes, records) }
  require every node in 0..edges.size { components.is_grouped(node, numbered) }
  require every nodes in numbered { components.is_component(nodes, edges) }
  require components.are_in_order(numbered, edges)
  claim is_good_order(groups, records)

  prove every at in 0..groups.size { is_group(groups[at], records) } by {
    component_is_group(numbered[at], groups[at], edges, records)
  }
}

proof fn component_is_group<Id: Key + Copy>(
  nodes: [Size],
  group: [Id],
  edges: components.Edges,
  records: Records<Id>,
) {
  require are_required_edges(edges, records), are_ids_at(group, nodes, records)
  require components.is_component(nodes, edges)
  claim is_group(group, records)

  prove every a in 0..group.size {
    every b in 0..group.size { depends_on(records, group[a], group[b]) }
  } by {
    walk_is_chain(nodes[a], nodes[b], edges, records)
  }
}

proof fn walk_is_chain<Id: Key + Copy>(
  from: Size,
  to: Size,
  edges: components.Edges,
  records: Records<Id>,
) {
  require are_required_edges(edges, records), from < records.size, to < records.size
  require components.leads_to(edges, from, to)
  claim depends_on(records, records.key_at(from), records.key_at(to))

  first = records.key_at(from)
  last = records.key_at(to)
  prove every walk: components.Walk {
    if components.is_walk(walk, edges, from, to) { depends_on(records, first, last) }
  } by {
    keys = records.keys()
    ids = walk.nodes.map(node => copy keys[if 0 <= node < keys.size { node } else { from }])
    prove is_chain(Chain<Id> { ids }, records, first, last)
  }
}
