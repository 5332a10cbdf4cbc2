// Follows optional and one-to-many links from what the seeds brought, and tries their targets.

part of slices

// An optional or one-to-many link to follow, with those of its targets that are within the limits.
data Lead<Id> { reason: Reason<Id>, candidates: List<Id> }

// Follows the optional and one-to-many links of each record in turn, including those that it
// admits. That's a breadth-first search, so near records get the budget before far ones.
// Returns the links that were given up.
fn admit_neighbors<Id: Key + Copy + Owned, E>(
  edit records: Records<Id>,
  seeds: [Id],     // Only the claims use these.
  left_out: [Id],  // The seeds that were refused or kept out.
  budget: Size,
  limits: Limits,
  edit reader: Reader<Id>,
  neighbors: fn(Id) -> List<Link<Id>> fails E,
) -> List<GivenUpLink<Id>> fails E {
  proved require records.size <= budget
    and is_complete(records)
    and is_cached(records, reader.cache)
  proved require has_true_reasons(records, seeds, limits)
  proved require every seed in seeds { records.has(seed) or left_out.has(seed) }
  proved require every id in left_out {
    is_misfit(id, records, budget, limits, reader.excluded, reader.cache)
  }

  claim before admit_candidate<Id>(candidate: tried) { not seeds.has(tried) }
  claim if succeeds { has_true_reasons(records, seeds, limits) }
  claim if succeeds {
    is_cached(records, reader.cache) and keeps_entries(old reader.cache, reader.cache)
  }

  claim if succeeds { records.size <= budget and is_complete(records) }
  claim if succeeds {
    every id, _ in old records { records.has(id) }
  }

  claim if succeeds and is_faithful(old records, old reader.cache, neighbors) {
    is_faithful(records, reader.cache, neighbors)
  }

  claim if succeeds {
    skips_only_misfits(records, result, budget, limits, reader.excluded, reader.cache)
  }

  claim if succeeds {
    gives_up_only_after_misses(
      result, records, seeds, budget, limits, reader.excluded, reader.cache,
    )
  }

  var passed_over = Set.of(left_out)  // They've had their try, so no link gives them another.
  var given_up = List<GivenUpLink<Id>>(), floors = Floors<Id> {}, done: Size = 0
  while done < records.size < budget {
    invariant floors_hold(floors, records, reader.cache)
    invariant are_tried(seeds, records, passed_over, reader.excluded)
    invariant has_true_reasons(records, seeds, limits)
    invariant records.size == budget or every at in 0..done {
      is_followed(
        records.key_at(at),
        records.value_at(at),
        limits,
        records,
        passed_over,
        reader.excluded,
        given_up,
      )
    }

    // The slice only grows, so a candidate that was a misfit at its one try is still one.
    invariant done <= records.size
      and are_misfits(passed_over, records, budget, limits, reader.excluded, reader.cache)
    invariant gives_up_only_after_misses(
      given_up, records, seeds, budget, limits, reader.excluded, reader.cache,
    )

    leads = leads_of(records.key_at(done), records.value_at(done), limits)
    spec earlier = records
    spec passed_over_earlier = passed_over
    spec given_up_earlier = given_up
    for at, lead in leads {
      invariant records.size <= budget and is_complete(records)
      invariant is_cached(records, reader.cache) and keeps_entries(old reader.cache, reader.cache)
      invariant if is_faithful(old records, old reader.cache, neighbors) {
        is_faithful(records, reader.cache, neighbors)
      }

      invariant floors_hold(floors, records, reader.cache)
      invariant are_tried(seeds, records, passed_over, reader.excluded)
      invariant has_true_reasons(records, seeds, limits)
      invariant keeps_records(earlier, records) and passed_over.has_all(passed_over_earlier)
      invariant given_up_earlier.is_prefix_of(given_up)
      invariant gives_up_only_after_misses(
        given_up, records, seeds, budget, limits, reader.excluded, reader.cache,
      )
      invariant are_misfits(passed_over, records, budget, limits, reader.excluded, reader.cache)
      invariant records.size == budget or every other in leads[..at] {
        is_spent(other, records, passed_over, reader.excluded, given_up)
      }

      spec records_before = records
      spec cache_before = reader.cache
      stopped = follow(
        edit records,
        edit passed_over,
        done,
        lead,
        seeds,
        budget,
        limits,
        edit floors,
        edit reader,
        neighbors,
      )
      proof stay_given_up(
        given_up, records_before, records, seeds, budget, limits, reader.excluded, cache_before,
        reader.cache,
      )
      if stopped is some(link) { given_up.push(link) }
    }

    done += 1
  }

  given_up
}

// Tries those of one link's candidates that are new and not excluded, until the slice is full.
// Returns the link if it's given up before then.
fn follow<Id: Key + Copy + Owned, E>(
  edit records: Records<Id>,
  edit passed_over: Set<Id>,
  source: Size,  // The position of the record that has the link.
  lead: Lead<Id>,
  seeds: [Id],  // Only the claims use these.
  budget: Size,
  limits: Limits,
  edit floors: Floors<Id>,
  edit reader: Reader<Id>,
  neighbors: fn(Id) -> List<Link<Id>> fails E,
) -> GivenUpLink<Id>? fails E {
  proved require source < records.size <= budget and is_complete(records)
  proved require is_cached(records, reader.cache) and has_true_reasons(records, seeds, limits)
  proved require is_true_lead(lead, records.key_at(source), records.value_at(source), limits)
  proved require are_misfits(passed_over, records, budget, limits, reader.excluded, reader.cache)
  proved require are_tried(seeds, records, passed_over, reader.excluded)
  proved require floors_hold(floors, records, reader.cache)
  claim if succeeds { floors_hold(floors, records, reader.cache) }

  claim before admit_candidate<Id>(candidate: tried) { not seeds.has(tried) }
  claim if succeeds { records.size <= budget and is_complete(records) }
  claim if succeeds {
    is_cached(records, reader.cache) and has_true_reasons(records, seeds, limits)
  }

  claim if succeeds {
    are_misfits(passed_over, records, budget, limits, reader.excluded, reader.cache)
  }

  claim if succeeds {
    keeps_records(old records, records) and keeps_entries(old reader.cache, reader.cache)
  }

  claim passed_over.has_all(old passed_over)
  claim if succeeds and is_faithful(old records, old reader.cache, neighbors) {
    is_faithful(records, reader.cache, neighbors)
  }

  // The link is returned just if it's left with a candidate to try, and room for one.
  claim if succeeds and result is some(link) {
    is_lead_of(lead, link)
      and outlasts_patience(link, records, seeds, budget, limits, reader.excluded, reader.cache)
  }

  claim if succeeds {
    (result is none)
      == (records.size == budget
        or are_tried(lead.candidates, records, passed_over, reader.excluded))
  }

  // No try starts once the misses have reached the patience, and no link is given up sooner.
  claim before admit_candidate {
    if lead.reason is :one_to_many(_, _) and limits.patience is some(patience) {
      misses_in_a_row(admit_candidate.calls.map(call => call.result)) < patience
    }
  }

  claim if succeeds and result is not none {
    limits.patience is some(patience)
      and misses_in_a_row(admit_candidate.calls.map(call => call.result)) == patience
  }

  distance = records.value_at(source).distance + 1
  var misses: Size = 0
  spec var missed: [Id] = []
  for at, candidate in lead.candidates {
    invariant records.size <= budget and is_complete(records)
    invariant is_cached(records, reader.cache) and keeps_entries(old reader.cache, reader.cache)
    invariant if is_faithful(old records, old reader.cache, neighbors) {
      is_faithful(records, reader.cache, neighbors)
    }

    invariant floors_hold(floors, records, reader.cache)
    invariant has_true_reasons(records, seeds, limits)
    invariant keeps_records(old records, records) and passed_over.has_all(old passed_over)
    invariant are_misfits(passed_over, records, budget, limits, reader.excluded, reader.cache)
    invariant are_tried(lead.candidates[..at], records, passed_over, reader.excluded)
    invariant misses == misses_in_a_row(admit_candidate.calls.map(call => call.result))
    invariant missed.size == misses and has_no_repeats(missed)
    invariant every id in missed {
      lead.candidates.has(id)
        and passed_over.has(id)
        and not reader.excluded.has(id)
        and not seeds.has(id)
    }

    invariant if lead.reason is :one_to_many(_, _) and limits.patience is some(patience) {
      misses <= patience
    }

    if records.size == budget { break }
    if records.has(candidate) or passed_over.has(candidate) or reader.excluded.has(candidate) {
      continue
    }

    if lead.reason is :one_to_many(from, name) and not is_under(misses, limits.patience) {
      proof misses_outlast_patience(
        missed, candidate, lead, source, records, seeds, budget, limits, reader.excluded,
        reader.cache,
      )
      return GivenUpLink { from, name }
    }

    spec records_before = records
    spec cache_before = reader.cache
    is_admitted = admit_candidate(
      edit records,
      candidate,
      lead.reason,
      distance,
      budget,
      limits,
      edit floors,
      edit reader,
      neighbors,
    )
    proof reasons_stay_true(
      records_before, records, source, candidate, lead.reason, distance, seeds, limits,
    )
    proof stay_misfits(
      records_before, records, budget, limits, reader.excluded, cache_before, reader.cache,
    )
    if is_admitted {
      misses = 0
      spec missed = []
    } else {
      passed_over.add(candidate)
      misses += 1
      spec missed = missed + [candidate]
    }
  }

  none
}

// Admits a candidate with its bundle, unless that's too much or has an excluded record. Returns
// whether it did.
fn admit_candidate<Id: Key + Copy + Owned, E>(
  edit records: Records<Id>,
  candidate: Id,
  reason: Reason<Id>,
  distance: Size,
  budget: Size,
  limits: Limits,
  edit floors: Floors<Id>,
  edit reader: Reader<Id>,
  neighbors: fn(Id) -> List<Link<Id>> fails E,
) -> Bool fails E {
  proved require records.size <= budget
    and is_complete(records)
    and is_cached(records, reader.cache)
  proved require not records.has(candidate) and not reader.excluded.has(candidate)
  proved require floors_hold(floors, records, reader.cache)
  claim if succeeds { floors_hold(floors, records, reader.cache) }

  claim if succeeds {
    records.size <= budget and is_complete(records) and is_cached(records, reader.cache)
  }

  claim keeps_records(old records, records) and keeps_entries(old reader.cache, reader.cache)
  claim if succeeds { result == records.has(candidate) }
  claim if succeeds {
    if records.has(candidate) {
      adds_bundle(old records, records, candidate, reason, distance)
    } else {
      identical(records, old records)
        and is_misfit(candidate, records, budget, limits, reader.excluded, reader.cache)
    }
  }

  claim if succeeds and is_faithful(old records, old reader.cache, neighbors) {
    is_faithful(records, reader.cache, neighbors)
  }

  room = limits.largest_bundle(budget - records.size)
  search = reader.find_bundle(candidate, reason, records, room, neighbors, floors)
  proof floors_stay(floors, records, records, old reader.cache, reader.cache)
  match search {
    :found(bundle) => {
      admit(edit records, bundle, distance, reader.cache)
      proof bundle_is_added(old records, records, bundle, candidate, reason, distance, reader.cache)

      // A floor counts the slice's own records too, so admitting more leaves it true.
      proof floors_stay(floors, old records, records, reader.cache, reader.cache)
      true
    }
    :too_large(gathered) => {
      floors.learn(gathered, records, room, reader.cache)
      proof misfit_is_too_large(candidate, records, room, budget, limits, reader.cache)
      false
    }
    :kept_out => false
  }
}

// A record's optional and one-to-many links, in order, cut down to their depth and fan-out.
fn leads_of<Id: Key + Copy + Owned>(id: Id, record: Record<Id>, limits: Limits) -> List<Lead<Id>> {
  claim every lead in result { is_true_lead(lead, id, record, limits) }
  claim every target: Id {
    every at in 0..record.links.size {
      if reaches(record, at, target, limits) { has_lead(result, id, record.links[at], target) }
    }
  }

  var leads = List<Lead<Id>>(), optional_rank: Size = 0
  for at, link in record.links {
    invariant optional_rank == optional_count(record.links[..at])

    match link {
      :required(_, _) | :parts(_, _) => {}
      :optional(name, target) => {
        if limits.optional.allows(record.distance, optional_rank) {
          leads.push(Lead { reason: :optional(id, name), candidates: [target] })
        }

        optional_rank += 1
      }
      :one_to_many(name, targets) => if is_under(record.distance, limits.one_to_many.depth) {
        candidates = targets.first_items(limits.one_to_many.fan_out else targets.size)
        leads.push(Lead { reason: :one_to_many(id, name), candidates })
      }
    }
  }

  leads
}

// The most records that a candidate may add, itself included, when the budget has this much room.
fn Limits.largest_bundle(self, room: Size) -> Size {
  if @required is some(most) { min(room, most + 1) } else { room }
}

// Whether a record at this distance may follow a link that has `rank` others before it.
fn Reach.allows(self, distance: Size, rank: Size) -> Bool {
  is_under(distance, @depth) and is_under(rank, @fan_out)
}

fn is_under(count: Size, limit: Size?) -> Bool {
  if limit is some(most) { count < most } else { true }
}
