// Turns an order of records into the steps that load them.

part of slices

fn plan_loading<Id: Key + Copy + Owned>(records: Records<Id>) -> List<Step<Id>> {
  var steps = List<Step<Id>>(), loaded = Set<Id>(), postponed = List<Reference<Id>>()
  for group in groups_in_order(records) {
    loads = group.map(id => Load { id, leave_empty: links_outside(id, records[id].links, loaded) })
    for load in loads {
      postponed.extend(load.leave_empty.filter(reference => records.has(reference.to)))
    }

    loaded.extend(group)
    steps.push(if is_loop(group, records) { :load_together(loads) } else { :load(loads[0]) })
  }

  steps + postponed.map(reference => Step.fill_in(reference))
}

// A record that requires itself is a loop of one.
fn is_loop<Id: Key + Copy + Owned>(group: [Id], records: Records<Id>) -> Bool {
  [id] = group else return true
  records[id].links.any(link => link is :required(_, target) and target == id)
}

// A record's optional links whose targets aren't among `present`.
fn links_outside<Id: Key + Copy + Owned>(
  id: Id,
  links: [Link<Id>],
  present: Set<Id>,
) -> List<Reference<Id>> {
  var references = List<Reference<Id>>()
  for link in links {
    if link is :optional(name, target) and not present.has(target) {
      references.push(Reference { from: id, name, to: target })
    }
  }

  references
}

fn dropped_links_of<Id: Key + Copy + Owned>(records: Records<Id>) -> List<Reference<Id>> {
  var dropped = List<Reference<Id>>()
  present = Set.of(records.keys())
  for id, record in records { dropped.append(links_outside(id, record.links, present)) }
  dropped
}
