// What holds while links are followed, and why a candidate that's passed over is still a misfit
// when the slice is finished.

part of slices

// What holds between one try and the next, once the seeds have had theirs. The slice only grows, so
// a record that was a misfit at its one try is still one.
spec fn Chooser.is_sound(self) -> Bool {
  has_true_reasons(@records, @seeds, @limits)
    and @need_no_try(@seeds)
    and (every id in @passed_over { @has_misfit(id) })
    and floors_hold(@floors, @records, @reader.cache)
}

// The settings are the same, and nothing that was admitted, passed over or read has been lost.
spec fn Chooser.has_grown_from(self, before: Chooser<Id>) -> Bool {
  @budget == before.budget
    and @limits == before.limits
    and @seeds == before.seeds
    and identical(@reader.excluded, before.reader.excluded)
    and keeps_records(before.records, @records)
    and keeps_entries(before.reader.cache, @reader.cache)
    and @passed_over.has_all(before.passed_over)
}

spec fn Chooser.has_misfit(self, id: Id) -> Bool {
  is_misfit(id, @records, @budget, @limits, @reader.excluded, @reader.cache)
}

spec fn Chooser.has_outlasted(self, link: GivenUpLink<Id>) -> Bool {
  outlasts_patience(link, @records, @seeds, @budget, @limits, @reader.excluded, @reader.cache)
}

spec fn Chooser.have_outlasted(self, given_up: [GivenUpLink<Id>]) -> Bool {
  every link in given_up { @has_outlasted(link) }
}

// Each of these is in the slice, or has been passed over, or is excluded and so never gets a try.
spec fn Chooser.need_no_try(self, ids: [Id]) -> Bool {
  every id in ids {
    @records.has(id) or @passed_over.has(id) or @reader.excluded.has(id)
  }
}

// No candidate of the record at this position still needs a try.
spec fn Chooser.has_followed(self, at: Int, given_up: [GivenUpLink<Id>]) -> Bool {
  0 <= at < @records.size and every id: Id {
    if is_candidate(id, @records.key_at(at), @records.value_at(at), given_up, @limits) {
      @records.has(id) or @passed_over.has(id) or @reader.excluded.has(id)
    }
  }
}

// The lead's link has been given up, or else none of its candidates still needs a try.
spec fn Chooser.has_spent(self, lead: Lead<Id>, given_up: [GivenUpLink<Id>]) -> Bool {
  @need_no_try(lead.candidates) or any link in given_up { is_lead_of(lead, link) }
}

// The reason would be true of the candidate, and names the record at the position `source`.
spec fn Chooser.leads_to(self, source: Size, candidate: Id, reason: Reason<Id>) -> Bool {
  if source >= @records.size { return false }
  record = @records.value_at(source)
  explains(@records.key_at(source), record, candidate, reason, record.distance + 1, @limits)
}

// These are different candidates of the lead, which were tried through a link and passed over.
spec fn Chooser.are_misses(self, ids: [Id], lead: Lead<Id>) -> Bool {
  has_no_repeats(ids) and every id in ids {
    lead.candidates.has(id)
      and @passed_over.has(id)
      and not @reader.excluded.has(id)
      and not @seeds.has(id)
  }
}

spec fn is_lead_of<Id: Key>(lead: Lead<Id>, link: GivenUpLink<Id>) -> Bool {
  lead.reason is :one_to_many(from, name) and from == link.from and name == link.name
}

// The lead's reason would be true of each of its candidates.
spec fn is_true_lead<Id: Key>(
  lead: Lead<Id>,
  from: Id,
  record: Record<Id>,
  limits: Limits,
) -> Bool {
  every id in lead.candidates {
    explains(from, record, id, lead.reason, record.distance + 1, limits)
  }
}

// One of the leads has this target, and can only be given up under this link's name.
spec fn has_lead<Id: Key>(leads: [Lead<Id>], from: Id, link: Link<Id>, target: Id) -> Bool {
  any lead in leads {
    lead.candidates.has(target)
      and if lead.reason is :one_to_many(source, name) {
        source == from and link is :one_to_many(named, _) and named == name
      } else {
        true
      }
  }
}

// Records have only been added, at the end.
spec fn keeps_records<Id: Key>(before: Records<Id>, after: Records<Id>) -> Bool {
  before.size <= after.size
    and (every id, _ in before { after.has(id) })
    and every at in 0..before.size {
      after.key_at(at) == before.key_at(at) and identical(after.value_at(at), before.value_at(at))
    }
}

proof fn misfit_is_too_large<Id: Key + Copy>(
  id: Id,
  records: Records<Id>,
  room: Int,
  budget: Int,
  limits: Limits,
  cache: LinkCache<Id>,
) {
  require room == budget - records.size or (limits.required is some(most) and room == most + 1)
  claim if cannot_fit(id, records, room, cache) { is_too_large(id, records, budget, limits, cache) }

  prove every ids: List<Id> {
    if cannot_fit(id, records, room, cache)
        and has_all(ids, records.keys() + [id])
        and is_closed(ids, cache) {
      ids.size > records.size + room
    }
  } by {
    pigeonhole(records.keys(), other => other, ids.filter(other => records.has(other)))
  }
}

proof fn refused_are_too_large<Id: Key + Copy>(
  refused: Map<Id, Shortfall>,
  seeds: [Id],
  records: Records<Id>,
  budget: Int,
  limits: Limits,
  cache: LinkCache<Id>,
) {
  require refuses_only_misfits(refused, seeds, budget, cache)
  require every seed in seeds { records.has(seed) or refused.has(seed) }
  claim every seed, _ in refused { is_too_large(seed, records, budget, limits, cache) } by {
    prove need_more_than(budget, records.keys() + [seed], cache)
  }
}

proof fn stay_misfits<Id: Key + Copy + Owned>(before: Chooser<Id>, after: Chooser<Id>) {
  require after.has_grown_from(before)
  claim every id: Id {
    if before.has_misfit(id) { after.has_misfit(id) }
  } by {
    still_need_more(
      before.records.keys() + [id],
      after.records.keys() + [id],
      before.reader.cache,
      after.reader.cache,
    )
    still_need_more([id], [id], before.reader.cache, after.reader.cache)
    stay_kept_out(after.reader.excluded, before.reader.cache, after.reader.cache)
  }
}

// The candidate has come in with its bundle, and nothing else has been added.
proof fn admission_is_sound<Id: Key + Copy + Owned>(
  before: Chooser<Id>,
  after: Chooser<Id>,
  bundle: Bundle<Id>,
  candidate: Id,
  source: Size,
  reason: Reason<Id>,
) {
  require before.is_sound(), before.leads_to(source, candidate, reason)

  spec distance = before.records.value_at(source).distance + 1

  require after.has_grown_from(before), after.records.size == before.records.size + bundle.size
  require identical(after.passed_over, before.passed_over), identical(after.floors, before.floors)
  require is_explained(bundle, candidate, reason, after.reader.cache)
  require ends_with(after.records, before.records.size, bundle, distance)

  claim after.is_sound() and adds_bundle(before.records, after.records, candidate, reason, distance)

  cache = after.reader.cache
  bundle_is_added(before.records, after.records, bundle, candidate, reason, distance, cache)
  reasons_stay_true(
    before.records, after.records, source, candidate, reason, distance, after.seeds, after.limits,
  )
  stay_misfits(before, after)

  // A floor counts the slice's own records too, so admitting more leaves it true.
  floors_stay(after.floors, before.records, after.records, before.reader.cache, cache)
}

proof fn stay_given_up<Id: Key + Copy + Owned>(
  given_up: [GivenUpLink<Id>],
  before: Chooser<Id>,
  after: Chooser<Id>,
) {
  require after.has_grown_from(before), before.have_outlasted(given_up)
  claim after.have_outlasted(given_up)

  stay_misfits(before, after)
}

// The latest misses and the next candidate are the records that `outlasts_patience` asks for.
proof fn misses_outlast_patience<Id: Key + Copy + Owned>(
  misses: [Id],
  next: Id,
  lead: Lead<Id>,
  source: Size,
  chooser: Chooser<Id>,
) {
  require chooser.is_sound(), source < chooser.records.size
  require is_true_lead(
    lead,
    chooser.records.key_at(source),
    chooser.records.value_at(source),
    chooser.limits,
  )
  require chooser.limits.patience is some(patience) and misses.size == patience
  require chooser.are_misses(misses, lead), lead.candidates.has(next), chooser.needs_try(next)
  claim every link: GivenUpLink<Id> {
    if is_lead_of(lead, link) { chooser.has_outlasted(link) }
  } by {
    // They're no more than the candidates, so they fit in a List.
    pigeonhole(misses + [next], id => id, lead.candidates)
  }
}

proof fn still_need_more<Id: Key>(
  few: [Id],
  many: [Id],
  before: LinkCache<Id>,
  after: LinkCache<Id>,
) {
  require has_all(many, few), keeps_entries(before, after)
  claim every most: Int {
    if need_more_than(most, few, before) { need_more_than(most, many, after) }
  }
}
