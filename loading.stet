// Turns an order of records into the steps that load them.

part of slices

fn plan_loading<Id: Key + Copy + Owned>(records: Records<Id>) -> List<Step<Id>> {
  proved require is_complete(records)
  claim loads_safely(result, records) and joins_only_loops(result, records)
  claim fills_in_postponed(result, records) and restores_links(result, records)

  var steps = load_steps(records)
  spec left_empty = links_left_empty(steps)
  postponed = postponed_links(steps, records)
  for at, link in postponed {
    invariant links_left_empty(steps) == left_empty and links_filled_in(steps) == postponed[..at]

    proof fill_in_is_safe(link, steps, records)
    steps.push(:fill_in(link))
  }

  proof filling_in_restores_links(steps, records)
  steps
}

// One step for each group.
fn load_steps<Id: Key + Copy + Owned>(records: Records<Id>) -> List<Step<Id>> {
  proved require is_complete(records)
  claim loads_safely(result, records) and joins_only_loops(result, records)
  claim every step in result { leaves_real_links(step, records) }
  claim links_filled_in(result).is_empty()

  groups = groups_in_order(records)
  var steps = List<Step<Id>>(), loaded = Set<Id>()
  loaded.reserve(records.size)
  for at, group in groups {
    // Just the earlier groups are loaded, so this one is new, and has what it requires.
    invariant every id: Id { loaded.has(id) == is_grouped(id, groups[..at]) }

    proof next_group_is_ready(groups, at, loaded, records)
    step = load_step(group, loaded, proof_only(steps), records)
    steps.push(step)
    loaded.extend(group)
  }

  steps
}

fn load_step<Id: Key + Copy + Owned>(
  group: [Id],
  loaded: Set<Id>,
  earlier: ProofOnly<List<Step<Id>>>,
  records: Records<Id>,
) -> Step<Id> {
  proved require is_group(group, records) and is_ready(group, loaded, records)
  proved require every id: Id { loaded.has(id) == is_loaded(id, earlier) }
  claim is_safe(result, earlier, records)
  claim if result is :load_together(together) { is_true_loop(together, records) }
  claim result is not :fill_in(_) and leaves_real_links(result, records)
  claim every id: Id { is_among(id, loads_of(result)) == group.has(id) }

  if not is_loop(group, records) { return :load(load_of(group[0], loaded, records)) }
  loads = group.map(id => load_of(id, loaded, records))
  prove every id: Id { is_among(id, loads) == group.has(id) }
  :load_together(loads)
}

fn load_of<Id: Key + Copy + Owned>(id: Id, loaded: Set<Id>, records: Records<Id>) -> Load<Id> {
  Load { id, leave_empty: links_outside(id, records[id].links, target => loaded.has(target)) }
}

// The links that these steps leave empty, apart from those that lead out of the slice.
fn postponed_links<Id: Key + Copy + Owned>(
  steps: [Step<Id>],
  records: Records<Id>,
) -> List<Reference<Id>> {
  proved require every step in steps { leaves_real_links(step, records) }
  claim result == links_left_empty(steps).filter(link => records.has(link.to))
  claim every link in result { is_real(link, records) and records.has(link.to) }

  steps.flat_map(step => step.empty_links()).filter(link => records.has(link.to))
}

fn Step.empty_links<Id: Key + Copy + Owned>(self) -> List<Reference<Id>> {
  claim result == left_empty_by(self)

  match self {
    :load(load) => load.leave_empty
    :load_together(loads) => loads.flat_map(load => load.leave_empty)
    :fill_in(_) => []
  }
}

// A record that requires itself is a loop of one.
fn is_loop<Id: Key + Copy + Owned>(group: [Id], records: Records<Id>) -> Bool {
  [id] = group else return true
  records[id].links.any(link => link is :required(_, target) and target == id)
}

// A record's optional links whose targets aren't present.
fn links_outside<Id: Key + Copy + Owned>(
  id: Id,
  links: [Link<Id>],
  is_present: pure fn(Id) -> Bool,
) -> List<Reference<Id>> {
  claim every reference in result {
    reference.from == id and is_optional(reference, links) and not is_present(reference.to)
  }

  claim every link in links {
    if link is :optional(name, target) { is_present(target) or is_listed(result, name, target) }
  }

  var references = List<Reference<Id>>()
  for link in links {
    if link is :optional(name, target) and not is_present(target) {
      references.push(Reference { from: id, name, to: target })
    }
  }

  references
}

fn dropped_links_of<Id: Key + Copy + Owned>(records: Records<Id>) -> List<Reference<Id>> {
  claim are_links_out(result, records)

  var dropped = List<Reference<Id>>()
  for id, record in records {
    invariant every link in dropped { is_real(link, records) and not records.has(link.to) }
    invariant every link: Reference<Id> {
      if is_real(link, records) and not records.has(link.to) {
        _rest.has(link.from) or dropped.has(link)
      }
    }

    dropped.append(links_outside(id, record.links, target => records.has(target)))
  }

  dropped
}
