// The terms that the package's claims are written in. None of this is compiled.

part of slices

// No record lacks one that it requires.
pub spec fn is_complete<Id: Key>(records: Map<Id, Record<Id>>) -> Bool {
  every _, record in records {
    every link in record.links {
      if link is :required(_, target) { records.has(target) }
    }
  }
}

// Each record holds just the links that the neighbor function gives for it.
pub spec fn has_true_links<Id: Key, E>(
  records: Map<Id, Record<Id>>,
  neighbors: fn(Id) -> List<Link<Id>> fails E,
) -> Bool {
  every id, record in records { neighbors(id) returns links and links == record.links }
}

// The steps load every record, and none of them refers to a record that isn't there yet.
pub spec fn loads_safely<Id: Key + Copy>(steps: [Step<Id>], records: Map<Id, Record<Id>>) -> Bool {
  are_safe(steps, records) and every id, _ in records { is_loaded(id, steps) }
}

spec fn are_safe<Id: Key + Copy>(steps: [Step<Id>], records: Map<Id, Record<Id>>) -> Bool {
  last = steps.last() else return true
  earlier = steps[..steps.size - 1]
  are_safe(earlier, records) and match last {
    :load(load) => can_load(load, records, earlier, earlier)
    :load_together(loads) => every load in loads { can_load(load, records, earlier, steps) }
    :fill_in(link) => is_loaded(link.from, earlier) and is_loaded(link.to, earlier)
  }
}

// What the record requires is loaded by `so_far`. Its optional links lead to what `earlier` loaded,
// or else are left empty.
spec fn can_load<Id: Key + Copy>(
  load: Load<Id>,
  records: Map<Id, Record<Id>>,
  earlier: [Step<Id>],
  so_far: [Step<Id>],
) -> Bool {
  records.has(load.id) and every link in records[load.id].links {
    match link {
      :required(_, target) => is_loaded(target, so_far)
      :optional(name, target) =>
        is_loaded(target, earlier) or is_listed(load.leave_empty, name, target)
      :one_to_many(_, _) => true
    }
  }
}

spec fn is_listed<Id: Key>(references: [Reference<Id>], name: Str, target: Id) -> Bool {
  any reference in references { reference.name == name and reference.to == target }
}

spec fn is_loaded<Id: Key + Copy>(id: Id, steps: [Step<Id>]) -> Bool {
  last = steps.last() else return false
  is_loaded(id, steps[..steps.size - 1]) or match last {
    :load(load) => load.id == id
    :load_together(loads) => any load in loads { load.id == id }
    :fill_in(_) => false
  }
}
