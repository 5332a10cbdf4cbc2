// The terms that the package's claims are written in. None of this is compiled.

part of slices

// No record lacks one that it requires.
pub spec fn is_complete<Id: Key>(records: Map<Id, Record<Id>>) -> Bool {
  every _, record in records {
    every link in record.links {
      if link is :required(_, target) { records.has(target) }
    }
  }
}
