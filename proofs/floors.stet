// Why a candidate that the floors rule out can't fit.

part of slices

spec fn floors_hold<Id: Key + Copy>(
  floors: Floors<Id>,
  records: Records<Id>,
  cache: LinkCache<Id>,
) -> Bool {
  opaque
  every id, floor in floors.by_record { has_floor(id, floor, floors.counted, records, cache) }
}

spec fn has_floor<Id: Key + Copy>(
  id: Id,
  floor: Int,
  counted: Set<Id>,
  records: Records<Id>,
  cache: LinkCache<Id>,
) -> Bool {
  opaque
  any basis: Basis<Id> {
    basis.ids.size >= floor and is_basis(basis.ids, id, counted, records, cache)
  }
}

// The records that a floor counts.
spec data Basis<Id> { ids: List<Id> }

// These are different records, and each is in the slice, or is counted and in the bundle of `id`.
spec fn is_basis<Id: Key + Copy>(
  ids: [Id],
  id: Id,
  counted: Set<Id>,
  records: Records<Id>,
  cache: LinkCache<Id>,
) -> Bool {
  has_no_repeats(ids) and every other in ids {
    records.has(other) or (counted.has(other) and is_needed(other, [id], cache))
  }
}

// A search has gathered these records, none of which is in the slice, and their reasons are true.
spec fn is_gathered<Id: Key + Copy>(
  bundle: Bundle<Id>,
  records: Records<Id>,
  cache: LinkCache<Id>,
) -> Bool {
  bundle.size > 0
    and is_explained(bundle, bundle.key_at(0), bundle.value_at(0), cache)
    and every id, _ in bundle { not records.has(id) }
}

spec fn is_true_tally<Id: Key + Copy>(
  tally: Tally,
  bundle: Bundle<Id>,
  floors: Floors<Id>,
) -> Bool {
  opaque
  tally.looked_up <= bundle.size
    and tally.checked <= bundle.size
    and is_floor_in(tally.highest_floor, bundle, floors)
    and tally.uncounted == uncounted(bundle.keys()[..tally.checked], floors)
}

spec fn is_floor_in<Id: Key>(floor: Int, bundle: Bundle<Id>, floors: Floors<Id>) -> Bool {
  floor == 0 or any id, _ in bundle { floors.by_record.has(id) and floors.by_record[id] == floor }
}

spec fn uncounted<Id: Key>(ids: [Id], floors: Floors<Id>) -> Int {
  ids.count(id => not floors.counted.has(id))
}

// One record's floor, and the bundle's records that no floor counts, are too many for the room.
spec fn outgrows<Id: Key + Copy>(
  bundle: Bundle<Id>,
  floors: Floors<Id>,
  records: Records<Id>,
  room: Int,
) -> Bool {
  opaque
  any id, _ in bundle {
    floors.by_record.has(id)
      and floors.by_record[id] + uncounted(bundle.keys(), floors) > records.size + room
  }
}

proof fn tally_stays<Id: Key + Copy>(
  tally: Tally,
  before: Bundle<Id>,
  after: Bundle<Id>,
  floors: Floors<Id>,
) {
  require is_true_tally(tally, before, floors), keeps_keys(before, after)
  claim is_true_tally(tally, after, floors)
}

proof fn floors_stay<Id: Key + Copy>(
  floors: Floors<Id>,
  before: Records<Id>,
  after: Records<Id>,
  cache_before: LinkCache<Id>,
  cache_after: LinkCache<Id>,
) {
  require floors_hold(floors, before, cache_before), keeps_entries(cache_before, cache_after)
  require every id, _ in before { after.has(id) }
  claim floors_hold(floors, after, cache_after)

  prove every id, floor in floors.by_record {
    has_floor(id, floor, floors.counted, after, cache_after)
  } by {
    prove every other: Id {
      if is_needed(other, [id], cache_before) { is_needed(other, [id], cache_after) }
    }
  }
}

// A floor is true of any record whose bundle has the one that it's of.
proof fn floor_is_shared<Id: Key + Copy>(
  id: Id,
  floor: Int,
  counted: Set<Id>,
  records: Records<Id>,
  cache: LinkCache<Id>,
) {
  require has_floor(id, floor, counted, records, cache)
  claim every start: Id {
    if is_needed(id, [start], cache) { has_floor(start, floor, counted, records, cache) }
  }
}

proof fn floor_is_found<Id: Key + Copy>(
  id: Id,
  known: Bundle<Id>,
  before: Floors<Id>,
  after: Floors<Id>,
  records: Records<Id>,
  cache: LinkCache<Id>,
) {
  require floors_hold(before, records, cache), are_needed(known, [id], cache)
  require after.counted.has_all(before.counted)
  require every other, _ in known { after.counted.has(other) and not records.has(other) }
  require every other, floor in after.by_record {
    if other == id {
      floor == records.size + known.size
    } else {
      before.by_record.get(other) == floor
    }
  }

  claim floors_hold(after, records, cache)

  basis = Basis { ids: records.keys() + known.keys() }
  prove is_basis(basis.ids, id, after.counted, records, cache)
}

proof fn outgrown_cannot_fit<Id: Key + Copy>(
  bundle: Bundle<Id>,
  candidate: Id,
  floors: Floors<Id>,
  records: Records<Id>,
  room: Int,
  cache: LinkCache<Id>,
) {
  require floors_hold(floors, records, cache), outgrows(bundle, floors, records, room)
  require are_needed(bundle, [candidate], cache), every id, _ in bundle { not records.has(id) }
  claim cannot_fit(candidate, records, room, cache)

  others = bundle.keys().filter(id => not floors.counted.has(id))
  prove every id, _ in bundle {
    if floors.by_record.has(id) {
      cannot_fit(candidate, records, floors.by_record[id] + others.size - records.size - 1, cache)
    }
  } by {
    floor_is_shared(id, floors.by_record[id], floors.counted, records, cache)
    others_add_to_floor(candidate, floors.by_record[id], others, floors.counted, records, cache)
  }
}

proof fn others_add_to_floor<Id: Key + Copy>(
  candidate: Id,
  floor: Int,
  others: [Id],
  counted: Set<Id>,
  records: Records<Id>,
  cache: LinkCache<Id>,
) {
  require has_floor(candidate, floor, counted, records, cache), has_no_repeats(others)
  require every id in others {
    is_needed(id, [candidate], cache) and not counted.has(id) and not records.has(id)
  }

  claim cannot_fit(candidate, records, floor + others.size - records.size - 1, cache)

  prove every basis: Basis<Id> {
    every ids: List<Id> {
      if is_basis(basis.ids, candidate, counted, records, cache)
          and ids.has(candidate)
          and is_closed(ids, cache) {
        ids.count(id => not records.has(id)) >= basis.ids.size + others.size - records.size
      }
    }
  } by {
    new_ones_are_no_fewer(basis.ids + others, ids, records)
  }
}

proof fn new_ones_are_no_fewer<Id: Key + Copy>(wanted: [Id], ids: [Id], records: Records<Id>) {
  require has_no_repeats(wanted), every id in wanted { records.has(id) or ids.has(id) }
  claim wanted.size <= records.size + ids.count(id => not records.has(id))

  pigeonhole(wanted, id => id, records.keys() + ids.filter(id => not records.has(id)))
}
