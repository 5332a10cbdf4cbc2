// Why a candidate that's passed over is still a misfit when the slice is finished.

part of slices

spec fn are_misfits<Id: Key + Copy>(
  ids: Set<Id>,
  records: Records<Id>,
  budget: Int,
  limits: Limits,
  excluded: Set<Id>,
  cache: LinkCache<Id>,
) -> Bool {
  every id in ids { is_misfit(id, records, budget, limits, excluded, cache) }
}

// The record's candidates have each been admitted or passed over, unless they're excluded.
spec fn is_followed<Id: Key>(
  from: Id,
  record: Record<Id>,
  limits: Limits,
  records: Records<Id>,
  passed_over: Set<Id>,
  excluded: Set<Id>,
  given_up: [GivenUpLink<Id>],
) -> Bool {
  every id: Id {
    if is_candidate(id, from, record, given_up, limits) {
      records.has(id) or passed_over.has(id) or excluded.has(id)
    }
  }
}

// The lead's link has been given up, or else each of its candidates has had its try or is excluded.
spec fn is_spent<Id: Key>(
  lead: Lead<Id>,
  records: Records<Id>,
  passed_over: Set<Id>,
  excluded: Set<Id>,
  given_up: [GivenUpLink<Id>],
) -> Bool {
  are_tried(lead.candidates, records, passed_over, excluded)
    or any link in given_up { is_lead_of(lead, link) }
}

spec fn are_tried<Id: Key>(
  ids: [Id],
  records: Records<Id>,
  passed_over: Set<Id>,
  excluded: Set<Id>,
) -> Bool {
  every id in ids { records.has(id) or passed_over.has(id) or excluded.has(id) }
}

spec fn is_lead_of<Id: Key>(lead: Lead<Id>, link: GivenUpLink<Id>) -> Bool {
  lead.reason is :one_to_many(from, name) and from == link.from and name == link.name
}

// The lead's reason would be true of each of its candidates.
spec fn is_true_lead<Id: Key>(
  lead: Lead<Id>,
  from: Id,
  record: Record<Id>,
  limits: Limits,
) -> Bool {
  every id in lead.candidates {
    explains(from, record, id, lead.reason, record.distance + 1, limits)
  }
}

// One of the leads has this target, and can only be given up under this link's name.
spec fn has_lead<Id: Key>(leads: [Lead<Id>], from: Id, link: Link<Id>, target: Id) -> Bool {
  any lead in leads {
    lead.candidates.has(target)
      and if lead.reason is :one_to_many(source, name) {
        source == from and link is :one_to_many(named, _) and named == name
      } else {
        true
      }
  }
}

// Records have only been added, at the end.
spec fn keeps_records<Id: Key>(before: Records<Id>, after: Records<Id>) -> Bool {
  before.size <= after.size
    and (every id, _ in before { after.has(id) })
    and every at in 0..before.size {
      after.key_at(at) == before.key_at(at) and identical(after.value_at(at), before.value_at(at))
    }
}

proof fn misfit_is_too_large<Id: Key + Copy>(
  id: Id,
  records: Records<Id>,
  room: Int,
  budget: Int,
  limits: Limits,
  cache: LinkCache<Id>,
) {
  require cannot_fit(id, records, room, cache)
  require room == budget - records.size or (limits.required is some(most) and room == most + 1)
  claim is_too_large(id, records, budget, limits, cache)

  prove every ids: List<Id> {
    if has_all(ids, records.keys() + [id]) and is_closed(ids, cache) {
      ids.size > records.size + room
    }
  } by {
    pigeonhole(records.keys(), other => other, ids.filter(other => records.has(other)))
  }
}

proof fn refused_are_too_large<Id: Key + Copy>(
  refused: Map<Id, Shortfall>,
  seeds: [Id],
  records: Records<Id>,
  budget: Int,
  limits: Limits,
  cache: LinkCache<Id>,
) {
  require refuses_only_misfits(refused, seeds, budget, cache)
  require every seed in seeds { records.has(seed) or refused.has(seed) }
  claim every seed, _ in refused { is_too_large(seed, records, budget, limits, cache) } by {
    prove need_more_than(budget, records.keys() + [seed], cache)
  }
}

proof fn stay_misfits<Id: Key + Copy>(
  before: Records<Id>,
  after: Records<Id>,
  budget: Int,
  limits: Limits,
  excluded: Set<Id>,
  cache_before: LinkCache<Id>,
  cache_after: LinkCache<Id>,
) {
  require keeps_records(before, after), keeps_entries(cache_before, cache_after)
  claim every id: Id {
    if is_misfit(id, before, budget, limits, excluded, cache_before) {
      is_misfit(id, after, budget, limits, excluded, cache_after)
    }
  } by {
    still_need_more(before.keys() + [id], after.keys() + [id], cache_before, cache_after)
    still_need_more([id], [id], cache_before, cache_after)
    stay_kept_out(excluded, cache_before, cache_after)
  }
}

proof fn stay_given_up<Id: Key + Copy>(
  given_up: [GivenUpLink<Id>],
  before: Records<Id>,
  after: Records<Id>,
  seeds: [Id],
  budget: Int,
  limits: Limits,
  excluded: Set<Id>,
  cache_before: LinkCache<Id>,
  cache_after: LinkCache<Id>,
) {
  require keeps_records(before, after), keeps_entries(cache_before, cache_after)
  require gives_up_only_after_misses(
    given_up, before, seeds, budget, limits, excluded, cache_before,
  )
  claim gives_up_only_after_misses(given_up, after, seeds, budget, limits, excluded, cache_after)

  stay_misfits(before, after, budget, limits, excluded, cache_before, cache_after)
}

// The latest misses and the next candidate are the records that `outlasts_patience` asks for.
proof fn misses_outlast_patience<Id: Key + Copy>(
  misses: [Id],
  next: Id,
  lead: Lead<Id>,
  source: Size,
  records: Records<Id>,
  seeds: [Id],
  budget: Int,
  limits: Limits,
  excluded: Set<Id>,
  cache: LinkCache<Id>,
) {
  require source < records.size
  require is_true_lead(lead, records.key_at(source), records.value_at(source), limits)
  require limits.patience is some(patience) and misses.size == patience
  require has_no_repeats(misses), not misses.has(next)
  require not excluded.has(next), every id in misses { not excluded.has(id) }
  require not seeds.has(next), every id in misses { not seeds.has(id) }
  require has_all(lead.candidates, misses), lead.candidates.has(next)
  require every id in misses { is_misfit(id, records, budget, limits, excluded, cache) }
  claim every link: GivenUpLink<Id> {
    if is_lead_of(lead, link) {
      outlasts_patience(link, records, seeds, budget, limits, excluded, cache)
    }
  } by {
    // They're no more than the candidates, so they fit in a List.
    pigeonhole(misses + [next], id => id, lead.candidates)
  }
}

proof fn still_need_more<Id: Key>(
  few: [Id],
  many: [Id],
  before: LinkCache<Id>,
  after: LinkCache<Id>,
) {
  require has_all(many, few), keeps_entries(before, after)
  claim every most: Int {
    if need_more_than(most, few, before) { need_more_than(most, many, after) }
  }
}
