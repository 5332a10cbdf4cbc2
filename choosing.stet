// The state of a slice while its records are chosen. seeds.stet tries the seeds, and then
// following.stet tries what their links lead to. Both ask bundles.stet what a record would bring.

part of slices

// The records that have been chosen, in order.
type Records<Id: Key> = Map<Id, Record<Id>>

// What one call of `extract` was asked for, and what it has chosen and learned so far.
type Chooser<Id: Key + Copy + Owned> {
  seeds: [Id],
  budget: Size,
  limits: Limits,
  reader: Reader<Id>,
  records: Records<Id> = Map(),
  // The records that have had their try and didn't get in, so that no link gives them another.
  passed_over: Set<Id> = Set(),
  floors: Floors<Id> = Floors {},
}
  claim @records.size <= @budget and is_complete(@records)
  claim is_cached(@records, @reader.cache)
  claim every method { keeps_entries(old @reader.cache, @reader.cache) }

// What's left of the budget.
fn Chooser.room(self) -> Size { @budget - @records.size }

// Adds a whole bundle to the slice.
fn Chooser.admit(edit self, bundle: Bundle<Id>, distance: Size) {
  proved require bundle.size <= @room() and is_whole(bundle, @records, @reader.cache)
  proved require every id, _ in bundle { not @records.has(id) }
  claim @records.size == old @records.size + bundle.size and keeps_records(old @records, @records)
  claim ends_with(@records, old @records.size, bundle, distance)
  claim every id, _ in bundle { @records.has(id) }
  claim every id, _ in @records { bundle.has(id) or (old @records).has(id) }

  for at in 0..bundle.size {
    invariant every _, record in @records { are_met(record.links, bundle, old @records) }
    invariant keeps_records(old @records, @records) and @records.size == old @records.size + at
    invariant every earlier in 0..at { @records.has(bundle.key_at(earlier)) }
    invariant every later in at..bundle.size { not @records.has(bundle.key_at(later)) }

    id = bundle.key_at(at)
    @records[id] = Record { reason: bundle.value_at(at), distance, links: @reader.cache[id] }
  }
}
