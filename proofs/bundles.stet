// What holds of a bundle while it's gathered, and why.

part of slices

// The requirements and parts of a bundle's records are all in the bundle or in `records`.
spec fn is_whole<Id: Key>(bundle: Bundle<Id>, records: Records<Id>, cache: LinkCache<Id>) -> Bool {
  every id, _ in bundle { is_covered(id, bundle, records, cache) }
}

// A record's links have been read, and its requirements and parts are in the bundle or `records`.
spec fn is_covered<Id: Key>(
  id: Id,
  bundle: Bundle<Id>,
  records: Records<Id>,
  cache: LinkCache<Id>,
) -> Bool {
  cache.has(id) and are_met(cache[id], bundle, records)
}

spec fn are_met<Id: Key>(links: [Link<Id>], bundle: Bundle<Id>, records: Records<Id>) -> Bool {
  every link in links {
    match link {
      :required(_, target) => records.has(target) or bundle.has(target)
      :parts(_, targets) => every target in targets { records.has(target) or bundle.has(target) }
      :optional(_, _) | :one_to_many(_, _) => true
    }
  }
}

// These links require the record, or list it as a part.
spec fn is_brought<Id: Key>(id: Id, links: [Link<Id>]) -> Bool {
  is_required(id, links) or any link in links { link is :parts(_, targets) and targets.has(id) }
}

// If every link that had been kept was as the neighbor function gave it, that's still so.
spec fn reads_truly<Id: Key, E>(
  before: LinkCache<Id>,
  after: LinkCache<Id>,
  neighbors: fn(Id) -> List<Link<Id>> fails E,
) -> Bool {
  if is_true_cache(before, neighbors) { is_true_cache(after, neighbors) } else { true }
}

spec fn keeps_entries<Id: Key>(before: LinkCache<Id>, after: LinkCache<Id>) -> Bool {
  every id, links in before { after.has(id) and after[id] == links }
}

spec fn keeps_keys<Id: Key>(before: Bundle<Id>, after: Bundle<Id>) -> Bool {
  before.size <= after.size
    and (every id, _ in before { after.has(id) })
    and every at in 0..before.size { after.key_at(at) == before.key_at(at) }
}

spec fn are_needed<Id: Key, V>(found: Map<Id, V>, starts: [Id], cache: LinkCache<Id>) -> Bool {
  every id, _ in found { is_needed(id, starts, cache) }
}

// Any complete set of records that has the candidate has more new ones than there's room for.
spec fn cannot_fit<Id: Key>(
  candidate: Id,
  records: Records<Id>,
  room: Int,
  cache: LinkCache<Id>,
) -> Bool {
  opaque
  every ids: List<Id> {
    if ids.has(candidate) and is_closed(ids, cache) { ids.count(id => not records.has(id)) > room }
  }
}

proof fn was_closed<Id: Key>(ids: [Id], before: LinkCache<Id>, after: LinkCache<Id>) {
  require keeps_entries(before, after)
  claim if is_closed(ids, after) { is_closed(ids, before) }
}

proof fn stay_needed<Id: Key, V>(
  found: Map<Id, V>,
  starts: [Id],
  before: LinkCache<Id>,
  after: LinkCache<Id>,
) {
  require keeps_entries(before, after), are_needed(found, starts, before)
  claim are_needed(found, starts, after)
}

// The bundle of `start` has all of the bundle of any record that's in it.
proof fn needs_follow_on<Id: Key>(start: Id, id: Id, cache: LinkCache<Id>) {
  require is_needed(id, [start], cache)
  claim every other: Id {
    if is_needed(other, [id], cache) { is_needed(other, [start], cache) }
  }
}

proof fn brought_are_needed<Id: Key>(
  before: Bundle<Id>,
  after: Bundle<Id>,
  id: Id,
  starts: [Id],
  cache: LinkCache<Id>,
) {
  require before.has(id), cache.has(id), are_needed(before, starts, cache)
  require every other, _ in after { before.has(other) or is_brought(other, cache[id]) }
  claim are_needed(after, starts, cache)
}

proof fn large_bundle_cannot_fit<Id: Key + Copy>(
  bundle: Bundle<Id>,
  candidate: Id,
  records: Records<Id>,
  room: Int,
  cache: LinkCache<Id>,
) {
  require are_needed(bundle, [candidate], cache), every id, _ in bundle { not records.has(id) }
  claim if bundle.size > room { cannot_fit(candidate, records, room, cache) }

  prove every ids: List<Id> {
    if ids.has(candidate) and is_closed(ids, cache) {
      ids.count(id => not records.has(id)) >= bundle.size
    }
  } by {
    prove every id, _ in bundle { ids.has(id) }
    pigeonhole(bundle.keys(), id => id, ids.filter(id => not records.has(id)))
  }
}
