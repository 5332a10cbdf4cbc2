// Why a candidate that's passed over is still too large when the slice is finished.

part of slices

// Each of these is in the slice, or is too large for it.
spec fn are_decided<Id: Key + Copy>(
  ids: Set<Id>,
  records: Records<Id>,
  budget: Int,
  limits: Limits,
  cache: LinkCache<Id>,
) -> Bool {
  every id in ids {
    records.has(id) or is_too_large(id, records, budget, limits, cache)
  }
}

// The record's candidates have each been admitted or tried.
spec fn is_followed<Id: Key>(
  record: Record<Id>,
  limits: Limits,
  records: Records<Id>,
  tried: Set<Id>,
) -> Bool {
  every id: Id {
    if is_candidate(id, record, limits) { records.has(id) or tried.has(id) }
  }
}

// Records have only been added, at the end.
spec fn keeps_records<Id: Key>(before: Records<Id>, after: Records<Id>) -> Bool {
  before.size <= after.size
    and (every id, _ in before { after.has(id) })
    and every at in 0..before.size {
      after.key_at(at) == before.key_at(at) and identical(after.value_at(at), before.value_at(at))
    }
}

proof fn misfit_is_too_large<Id: Key + Copy>(
  id: Id,
  records: Records<Id>,
  room: Int,
  budget: Int,
  limits: Limits,
  cache: LinkCache<Id>,
) {
  require cannot_fit(id, records, room, cache)
  require room == budget - records.size or (limits.required is some(most) and room == most + 1)
  claim is_too_large(id, records, budget, limits, cache)

  prove every ids: List<Id> {
    if has_all(ids, records.keys() + [id]) and is_closed(ids, cache) {
      ids.size > records.size + room
    }
  } by {
    pigeonhole(records.keys(), other => other, ids.filter(other => records.has(other)))
  }
}

proof fn stay_decided<Id: Key + Copy>(
  tried: Set<Id>,
  before: Records<Id>,
  after: Records<Id>,
  budget: Int,
  limits: Limits,
  cache_before: LinkCache<Id>,
  cache_after: LinkCache<Id>,
) {
  require are_decided(tried, before, budget, limits, cache_before)
  require keeps_records(before, after), keeps_entries(cache_before, cache_after)
  claim are_decided(tried, after, budget, limits, cache_after)

  prove every id: Id {
    if is_too_large(id, before, budget, limits, cache_before) {
      is_too_large(id, after, budget, limits, cache_after)
    }
  } by {
    still_need_more(before.keys() + [id], after.keys() + [id], cache_before, cache_after)
    still_need_more([id], [id], cache_before, cache_after)
  }
}

proof fn still_need_more<Id: Key>(
  few: [Id],
  many: [Id],
  before: LinkCache<Id>,
  after: LinkCache<Id>,
) {
  require has_all(many, few), keeps_entries(before, after)
  claim every most: Int {
    if need_more_than(most, few, before) { need_more_than(most, many, after) }
  }
}
