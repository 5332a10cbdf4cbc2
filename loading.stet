// Turns an order of records into the steps that load them.

part of slices

// The order itself isn't proved, so this checks it, and would panic sooner than return a bad one.
fn plan_loading<Id: Key + Copy + Owned>(records: Records<Id>) -> List<Step<Id>> {
  claim loads_safely(result, records)

  var steps = List<Step<Id>>(), loaded = Set<Id>(), left_empty = List<Reference<Id>>()
  for group in groups_in_order(records) {
    invariant every link in left_empty { loaded.has(link.from) }

    left_empty.append(add_load_step(edit steps, edit loaded, group, records))
  }

  if not records.all((id, _) => loaded.has(id)) { panic("the loading order misses a record") }
  for link in left_empty {
    invariant are_safe(steps, records) and every id in loaded { is_loaded(id, steps) }

    if loaded.has(link.to) { steps.push(:fill_in(link)) }
  }

  steps
}

// Adds the step that loads a group, and returns the links that it leaves empty.
fn add_load_step<Id: Key + Copy + Owned>(
  edit steps: List<Step<Id>>,
  edit loaded: Set<Id>,
  group: [Id],
  records: Records<Id>,
) -> List<Reference<Id>> {
  proved require are_safe(steps, records) and every id in loaded { is_loaded(id, steps) }
  claim are_safe(steps, records)
  claim every id in loaded { is_loaded(id, steps) }
  claim every id in old loaded { loaded.has(id) }
  claim every link in result { loaded.has(link.from) }

  loads = group.map(id => Load { id, leave_empty: links_outside(id, records[id].links, loaded) })
  loaded.extend(group)
  if not group.all(id => has_required(records[id].links, loaded)) {
    panic("the loading order puts a record before one that it requires")
  }

  left_empty = loads.flat_map(load => load.leave_empty)
  steps.push(if is_loop(group, records) { :load_together(loads) } else { :load(loads[0]) })
  left_empty
}

fn has_required<Id: Key + Copy + Owned>(links: [Link<Id>], present: Set<Id>) -> Bool {
  links.all(link => if link is :required(_, target) { present.has(target) } else { true })
}

// A record that requires itself is a loop of one.
fn is_loop<Id: Key + Copy + Owned>(group: [Id], records: Records<Id>) -> Bool {
  [id] = group else return true
  records[id].links.any(link => link is :required(_, target) and target == id)
}

// A record's optional links whose targets aren't among `present`.
fn links_outside<Id: Key + Copy + Owned>(
  id: Id,
  links: [Link<Id>],
  present: Set<Id>,
) -> List<Reference<Id>> {
  claim every reference in result { reference.from == id }
  claim every link in links {
    if link is :optional(name, target) { present.has(target) or is_listed(result, name, target) }
  }

  var references = List<Reference<Id>>()
  for link in links {
    if link is :optional(name, target) and not present.has(target) {
      references.push(Reference { from: id, name, to: target })
    }
  }

  references
}

fn dropped_links_of<Id: Key + Copy + Owned>(records: Records<Id>) -> List<Reference<Id>> {
  var dropped = List<Reference<Id>>()
  present = Set.of(records.keys())
  for id, record in records { dropped.append(links_outside(id, record.links, present)) }
  dropped
}
