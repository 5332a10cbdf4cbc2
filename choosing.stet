// Chooses which records go in a slice.

part of slices

// The records that have been chosen, in order.
type Records<Id: Key> = Map<Id, Record<Id>>

fn admit<Id: Key + Copy + Owned>(
  edit records: Records<Id>,
  bundle: Map<Id, Reason<Id>>,
  distance: Size,
  cache: LinkCache<Id>,
) {
  proved require is_complete(records) and is_whole(bundle, records, cache)
  proved require every id, _ in bundle { not records.has(id) }
  claim is_complete(records) and records.size == old records.size + bundle.size
  claim keeps_records(old records, records)
  claim ends_with(records, old records.size, bundle, distance)
  claim every id, _ in bundle { records.has(id) }
  claim every id, _ in records { bundle.has(id) or (old records).has(id) }
  claim every id, record in records {
    cache.get(id) == record.links or (old records).get(id)?.links == record.links
  }

  for at in 0..bundle.size {
    invariant every _, record in records { are_met(record.links, bundle, old records) }
    invariant keeps_records(old records, records) and records.size == old records.size + at
    invariant every earlier in 0..at { records.has(bundle.key_at(earlier)) }
    invariant every later in at..bundle.size { not records.has(bundle.key_at(later)) }

    id = bundle.key_at(at)
    records[id] = Record { reason: bundle.value_at(at), distance, links: cache[id] }
  }
}
