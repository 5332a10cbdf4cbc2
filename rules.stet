// The terms that the package's claims are written in. None of this is compiled.

part of slices

// No record lacks one that it requires.
pub spec fn is_complete<Id: Key>(records: Map<Id, Record<Id>>) -> Bool {
  every _, record in records {
    every link in record.links {
      if link is :required(_, target) { records.has(target) }
    }
  }
}

// Each record holds just the links that the neighbor function gives for it.
pub spec fn has_true_links<Id: Key, E>(
  records: Map<Id, Record<Id>>,
  neighbors: fn(Id) -> List<Link<Id>> fails E,
) -> Bool {
  every id, record in records { neighbors(id) returns links and links == record.links }
}
