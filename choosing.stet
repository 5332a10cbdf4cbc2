// Chooses which records go in a slice.

part of slices

// The records that have been chosen, in order.
type Records<Id: Key> = Map<Id, Record<Id>>

// What the neighbor function has said so far, even of records that were then left out.
type LinkCache<Id: Key> = Map<Id, List<Link<Id>>>

// The excluded records, and those that a search has found to lead to one. A later search stops at
// any of these, so it doesn't have to find the way again.
type Barred<Id: Key> = Set<Id>

// An optional or one-to-many link to follow, with those of its targets that are within the limits.
data Lead<Id> { reason: Reason<Id>, candidates: List<Id> }

// How the search for a bundle ended. One that's `too_large` holds what was gathered, and may have
// an excluded record further on.
type Search<Id: Key> = found(Map<Id, Reason<Id>>) | too_large(Map<Id, Reason<Id>>) | kept_out

type SeedOutcome = admitted | refused(Shortfall) | kept_out

// Returns the seeds that didn't fit, and those that the exclusions keep out.
fn admit_seeds<Id: Key + Copy + Owned, E>(
  edit records: Records<Id>,
  seeds: [Id],
  budget: Size,
  excluded: Set<Id>,
  edit barred: Barred<Id>,
  edit cache: LinkCache<Id>,
  neighbors: fn(Id) -> List<Link<Id>> fails E,
) -> (Map<Id, Shortfall>, List<Id>) fails E {
  proved require records.is_empty()
  proved require avoids(cache, excluded) and bars_truly(barred, excluded, cache)
  claim avoids(cache, excluded)
  claim if succeeds { bars_truly(barred, excluded, cache) }
  claim before read_links<Id>(asked) { not excluded.has(asked) }
  claim if succeeds { records.size <= budget and is_complete(records) }
  claim if succeeds { is_cached(records, cache) and are_seeded(records, seeds) }
  claim if succeeds {
    are_true_refusals(result.0, eligible(seeds, result.1), budget, cache)
  }

  claim if succeeds {
    refuses_only_misfits(result.0, eligible(seeds, result.1), budget, cache)
  }

  claim if succeeds {
    every seed in seeds {
      records.has(seed) or result.0.has(seed) or result.1.has(seed)
    }
  }

  claim if succeeds {
    are_kept_out(result.1, excluded, cache) and every seed in result.1 { not result.0.has(seed) }
  }

  claim if succeeds and is_faithful(old records, old cache, neighbors) {
    is_faithful(records, cache, neighbors)
  }

  var refused = Map<Id, Shortfall>(), kept_out = Set<Id>()
  for at, seed in seeds {
    // The records are just what the admitted seeds need, so the room that's left is the true room.
    invariant are_settled(eligible(seeds[..at], kept_out.keys()), records, refused, budget, cache)
    invariant every id in seeds[..at] { records.has(id) or refused.has(id) or kept_out.has(id) }
    invariant bars_truly(barred, excluded, cache)
    invariant every id in kept_out { is_kept_out(id, excluded, cache) and not refused.has(id) }

    spec kept_out_before = kept_out.keys()
    spec earlier = eligible(seeds[..at], kept_out_before)
    spec records_before = records
    spec refused_before = refused
    spec cache_before = cache
    if not refused.has(seed) and not kept_out.has(seed) {
      match admit_seed(edit records, seed, budget, excluded, edit barred, edit cache, neighbors) {
        :admitted => {}
        :refused(shortfall) => refused[seed] = shortfall
        :kept_out => kept_out.add(seed)
      }
    }

    proof stay_seeded(records_before, records, seed, seeds)
    proof stay_settled(earlier, records_before, refused_before, budget, cache_before, cache)
    proof stay_kept_out(excluded, cache_before, cache)
    proof eligible_grows(seeds[..at], seed, kept_out_before, kept_out.keys())
    proof if refused.has(seed) {
      refusal_settles(earlier, seed, records, refused_before, refused, budget, cache)
    } else if not kept_out.has(seed) {
      admission_settles(earlier, seed, records_before, records, refused, budget, cache)
    }
  }

  proof refused_seeds_are_misfits(refused, eligible(seeds, kept_out.keys()), budget, cache)
  (refused, kept_out.into_list())
}

// Admits a seed with its bundle, or else returns why it can't.
fn admit_seed<Id: Key + Copy + Owned, E>(
  edit records: Records<Id>,
  seed: Id,
  budget: Size,
  excluded: Set<Id>,
  edit barred: Barred<Id>,
  edit cache: LinkCache<Id>,
  neighbors: fn(Id) -> List<Link<Id>> fails E,
) -> SeedOutcome fails E {
  proved require records.size <= budget and is_complete(records) and is_cached(records, cache)
  proved require avoids(cache, excluded) and bars_truly(barred, excluded, cache)
  claim avoids(cache, excluded)
  claim if succeeds { bars_truly(barred, excluded, cache) }
  claim before read_links<Id>(asked) { not excluded.has(asked) }
  claim if succeeds {
    records.size <= budget and is_complete(records) and is_cached(records, cache)
  }

  claim keeps_entries(old cache, cache)
  claim if succeeds and result is :admitted { adds_just(seed, old records, records, cache) }
  claim if succeeds and result is :admitted { marks_seed(old records, records, seed) }
  claim if succeeds and result is :refused(shortfall) {
    identical(records, old records)
      and falls_short(shortfall, seed, records, budget - records.size, cache)
  }

  claim if succeeds and result is :kept_out {
    identical(records, old records) and not records.has(seed) and is_kept_out(seed, excluded, cache)
  }

  claim if succeeds and is_faithful(old records, old cache, neighbors) {
    is_faithful(records, cache, neighbors)
  }

  if edit records.get(seed) is some(record) {
    record.reason = :seed
    return :admitted
  }

  proof excluded_is_kept_out(seed, excluded, cache)
  if excluded.has(seed) { return :kept_out }
  room = budget - records.size
  bundle = match find_bundle(
    seed,
    :seed,
    records,
    room,
    excluded,
    edit barred,
    edit cache,
    neighbors,
  ) {
    :found(found) => found
    :too_large(_) =>
      return measure_shortfall(seed, records, room, excluded, edit barred, edit cache, neighbors)
    :kept_out => return :kept_out
  }

  admit(edit records, bundle, 0, cache)
  proof bundle_is_added(old records, records, bundle, seed, Reason<Id>.seed, 0, cache)
  :admitted
}

// Follows a seed's required and parts links to their end, however far past the budget that is. If
// they lead to an excluded record, no budget would help, so the seed is kept out and not refused.
fn measure_shortfall<Id: Key + Copy + Owned, E>(
  seed: Id,
  records: Records<Id>,
  room: Size,
  excluded: Set<Id>,
  edit barred: Barred<Id>,
  edit cache: LinkCache<Id>,
  neighbors: fn(Id) -> List<Link<Id>> fails E,
) -> SeedOutcome fails E {
  proved require cannot_fit(seed, records, room, cache) and not excluded.has(seed)
  proved require avoids(cache, excluded) and bars_truly(barred, excluded, cache)
  claim avoids(cache, excluded)
  claim if succeeds { bars_truly(barred, excluded, cache) }
  claim before read_links<Id>(asked) { not excluded.has(asked) }
  claim keeps_entries(old cache, cache)
  claim if succeeds {
    match result {
      :admitted => false
      :refused(shortfall) => falls_short(shortfall, seed, records, room, cache)
      :kept_out => is_kept_out(seed, excluded, cache)
    }
  }

  claim if succeeds and is_true_cache(old cache, neighbors) { is_true_cache(cache, neighbors) }

  whole = match find_bundle(
    seed,
    :seed,
    Map(),
    Int.max_value(),
    excluded,
    edit barred,
    edit cache,
    neighbors,
  ) {
    :found(found) => found
    :too_large(_) => panic("no bundle can outgrow the largest Int")
    :kept_out => return :kept_out
  }

  needed = whole.keys()
  proof whole_bundle_is_closure(whole, seed, cache)
  proof was_closed(needed, old cache, cache)
  :refused(Shortfall { size: needed.size, missing: needed.count(id => not records.has(id)), room })
}

// Follows the optional and one-to-many links of each record in turn, including those that it
// admits. That's a breadth-first search, so near records get the budget before far ones.
// Returns the links that were given up.
fn admit_neighbors<Id: Key + Copy + Owned, E>(
  edit records: Records<Id>,
  seeds: [Id],     // Only the claims use these.
  left_out: [Id],  // The seeds that were refused or kept out.
  budget: Size,
  limits: Limits,
  excluded: Set<Id>,
  edit barred: Barred<Id>,
  edit cache: LinkCache<Id>,
  neighbors: fn(Id) -> List<Link<Id>> fails E,
) -> List<GivenUpLink<Id>> fails E {
  proved require records.size <= budget and is_complete(records) and is_cached(records, cache)
  proved require has_true_reasons(records, seeds, limits)
  proved require every seed in seeds { records.has(seed) or left_out.has(seed) }
  proved require every id in left_out { is_misfit(id, records, budget, limits, excluded, cache) }
  proved require avoids(cache, excluded) and bars_truly(barred, excluded, cache)
  claim avoids(cache, excluded)
  claim before read_links<Id>(asked) { not excluded.has(asked) }
  claim before admit_candidate<Id>(candidate: tried) { not seeds.has(tried) }
  claim if succeeds { has_true_reasons(records, seeds, limits) }
  claim if succeeds {
    is_cached(records, cache) and keeps_entries(old cache, cache)
  }

  claim if succeeds { records.size <= budget and is_complete(records) }
  claim if succeeds {
    every id, _ in old records { records.has(id) }
  }

  claim if succeeds and is_faithful(old records, old cache, neighbors) {
    is_faithful(records, cache, neighbors)
  }

  claim if succeeds {
    skips_only_misfits(records, result, budget, limits, excluded, cache)
  }

  claim if succeeds {
    gives_up_only_after_misses(result, records, seeds, budget, limits, excluded, cache)
  }

  var passed_over = Set.of(left_out)  // They've had their try, so no link gives them another.
  var given_up = List<GivenUpLink<Id>>(), floors = Floors<Id> {}, done: Size = 0
  while done < records.size < budget {
    invariant bars_truly(barred, excluded, cache) and floors_hold(floors, records, cache)
    invariant are_tried(seeds, records, passed_over, excluded)
    invariant has_true_reasons(records, seeds, limits)
    invariant records.size == budget or every at in 0..done {
      is_followed(
        records.key_at(at),
        records.value_at(at),
        limits,
        records,
        passed_over,
        excluded,
        given_up,
      )
    }

    // The slice only grows, so a candidate that was a misfit at its one try is still one.
    invariant done <= records.size
      and are_misfits(passed_over, records, budget, limits, excluded, cache)
    invariant gives_up_only_after_misses(given_up, records, seeds, budget, limits, excluded, cache)

    leads = leads_of(records.key_at(done), records.value_at(done), limits)
    spec earlier = records
    spec passed_over_earlier = passed_over
    spec given_up_earlier = given_up
    for at, lead in leads {
      invariant records.size <= budget and is_complete(records)
      invariant is_cached(records, cache)
        and keeps_entries(old cache, cache)
        and avoids(cache, excluded)
      invariant if is_faithful(old records, old cache, neighbors) {
        is_faithful(records, cache, neighbors)
      }

      invariant bars_truly(barred, excluded, cache) and floors_hold(floors, records, cache)
      invariant are_tried(seeds, records, passed_over, excluded)
      invariant has_true_reasons(records, seeds, limits)
      invariant keeps_records(earlier, records) and passed_over.has_all(passed_over_earlier)
      invariant given_up_earlier.is_prefix_of(given_up)
      invariant gives_up_only_after_misses(
        given_up, records, seeds, budget, limits, excluded, cache,
      )
      invariant are_misfits(passed_over, records, budget, limits, excluded, cache)
      invariant records.size == budget
        or every other in leads[..at] { is_spent(other, records, passed_over, excluded, given_up) }

      spec records_before = records
      spec cache_before = cache
      stopped = follow(
        edit records,
        edit passed_over,
        done,
        lead,
        seeds,
        budget,
        limits,
        excluded,
        edit barred,
        edit floors,
        edit cache,
        neighbors,
      )
      proof stay_given_up(
        given_up, records_before, records, seeds, budget, limits, excluded, cache_before, cache,
      )
      if stopped is some(link) { given_up.push(link) }
    }

    done += 1
  }

  given_up
}

// Tries those of one link's candidates that are new and not excluded, until the slice is full.
// Returns the link if it's given up before then.
fn follow<Id: Key + Copy + Owned, E>(
  edit records: Records<Id>,
  edit passed_over: Set<Id>,
  source: Size,  // The position of the record that has the link.
  lead: Lead<Id>,
  seeds: [Id],  // Only the claims use these.
  budget: Size,
  limits: Limits,
  excluded: Set<Id>,
  edit barred: Barred<Id>,
  edit floors: Floors<Id>,
  edit cache: LinkCache<Id>,
  neighbors: fn(Id) -> List<Link<Id>> fails E,
) -> GivenUpLink<Id>? fails E {
  proved require source < records.size <= budget and is_complete(records)
  proved require is_cached(records, cache) and has_true_reasons(records, seeds, limits)
  proved require is_true_lead(lead, records.key_at(source), records.value_at(source), limits)
  proved require are_misfits(passed_over, records, budget, limits, excluded, cache)
  proved require are_tried(seeds, records, passed_over, excluded)
  proved require avoids(cache, excluded) and bars_truly(barred, excluded, cache)
  proved require floors_hold(floors, records, cache)
  claim avoids(cache, excluded)
  claim if succeeds {
    bars_truly(barred, excluded, cache) and floors_hold(floors, records, cache)
  }

  claim before read_links<Id>(asked) { not excluded.has(asked) }
  claim before admit_candidate<Id>(candidate: tried) { not seeds.has(tried) }
  claim if succeeds { records.size <= budget and is_complete(records) }
  claim if succeeds {
    is_cached(records, cache) and has_true_reasons(records, seeds, limits)
  }

  claim if succeeds {
    are_misfits(passed_over, records, budget, limits, excluded, cache)
  }

  claim if succeeds {
    keeps_records(old records, records) and keeps_entries(old cache, cache)
  }

  claim passed_over.has_all(old passed_over)
  claim if succeeds and is_faithful(old records, old cache, neighbors) {
    is_faithful(records, cache, neighbors)
  }

  // The link is returned just if it's left with a candidate to try, and room for one.
  claim if succeeds and result is some(link) {
    is_lead_of(lead, link)
      and outlasts_patience(link, records, seeds, budget, limits, excluded, cache)
  }

  claim if succeeds {
    (result is none)
      == (records.size == budget or are_tried(lead.candidates, records, passed_over, excluded))
  }

  // No try starts once the misses have reached the patience, and no link is given up sooner.
  claim before admit_candidate {
    if lead.reason is :one_to_many(_, _) and limits.patience is some(patience) {
      misses_in_a_row(admit_candidate.calls.map(call => call.result)) < patience
    }
  }

  claim if succeeds and result is not none {
    limits.patience is some(patience)
      and misses_in_a_row(admit_candidate.calls.map(call => call.result)) == patience
  }

  distance = records.value_at(source).distance + 1
  var misses: Size = 0
  spec var missed: [Id] = []
  for at, candidate in lead.candidates {
    invariant records.size <= budget and is_complete(records)
    invariant is_cached(records, cache)
      and keeps_entries(old cache, cache)
      and avoids(cache, excluded)
    invariant if is_faithful(old records, old cache, neighbors) {
      is_faithful(records, cache, neighbors)
    }

    invariant bars_truly(barred, excluded, cache) and floors_hold(floors, records, cache)
    invariant has_true_reasons(records, seeds, limits)
    invariant keeps_records(old records, records) and passed_over.has_all(old passed_over)
    invariant are_misfits(passed_over, records, budget, limits, excluded, cache)
    invariant are_tried(lead.candidates[..at], records, passed_over, excluded)
    invariant misses == misses_in_a_row(admit_candidate.calls.map(call => call.result))
    invariant missed.size == misses and has_no_repeats(missed)
    invariant every id in missed {
      lead.candidates.has(id) and passed_over.has(id) and not excluded.has(id) and not seeds.has(id)
    }

    invariant if lead.reason is :one_to_many(_, _) and limits.patience is some(patience) {
      misses <= patience
    }

    if records.size == budget { break }
    if records.has(candidate) or passed_over.has(candidate) or excluded.has(candidate) { continue }
    if lead.reason is :one_to_many(from, name) and not is_under(misses, limits.patience) {
      proof misses_outlast_patience(
        missed, candidate, lead, source, records, seeds, budget, limits, excluded, cache,
      )
      return GivenUpLink { from, name }
    }

    spec records_before = records
    spec cache_before = cache
    is_admitted = admit_candidate(
      edit records,
      candidate,
      lead.reason,
      distance,
      budget,
      limits,
      excluded,
      edit barred,
      edit floors,
      edit cache,
      neighbors,
    )
    proof reasons_stay_true(
      records_before, records, source, candidate, lead.reason, distance, seeds, limits,
    )
    proof stay_misfits(records_before, records, budget, limits, excluded, cache_before, cache)
    if is_admitted {
      misses = 0
      spec missed = []
    } else {
      passed_over.add(candidate)
      misses += 1
      spec missed = missed + [candidate]
    }
  }

  none
}

// Admits a candidate with its bundle, unless that's too much or has an excluded record. Returns
// whether it did.
fn admit_candidate<Id: Key + Copy + Owned, E>(
  edit records: Records<Id>,
  candidate: Id,
  reason: Reason<Id>,
  distance: Size,
  budget: Size,
  limits: Limits,
  excluded: Set<Id>,
  edit barred: Barred<Id>,
  edit floors: Floors<Id>,
  edit cache: LinkCache<Id>,
  neighbors: fn(Id) -> List<Link<Id>> fails E,
) -> Bool fails E {
  proved require records.size <= budget and is_complete(records) and is_cached(records, cache)
  proved require not records.has(candidate) and not excluded.has(candidate)
  proved require avoids(cache, excluded) and bars_truly(barred, excluded, cache)
  proved require floors_hold(floors, records, cache)
  claim avoids(cache, excluded)
  claim if succeeds {
    bars_truly(barred, excluded, cache) and floors_hold(floors, records, cache)
  }

  claim before read_links<Id>(asked) { not excluded.has(asked) }
  claim if succeeds {
    records.size <= budget and is_complete(records) and is_cached(records, cache)
  }

  claim keeps_records(old records, records) and keeps_entries(old cache, cache)
  claim if succeeds { result == records.has(candidate) }
  claim if succeeds {
    if records.has(candidate) {
      adds_bundle(old records, records, candidate, reason, distance)
    } else {
      identical(records, old records)
        and is_misfit(candidate, records, budget, limits, excluded, cache)
    }
  }

  claim if succeeds and is_faithful(old records, old cache, neighbors) {
    is_faithful(records, cache, neighbors)
  }

  room = limits.largest_bundle(budget - records.size)
  search = find_bundle(
    candidate,
    reason,
    records,
    room,
    excluded,
    edit barred,
    edit cache,
    neighbors,
    floors,
  )
  proof floors_stay(floors, records, records, old cache, cache)
  match search {
    :found(bundle) => {
      admit(edit records, bundle, distance, cache)
      proof bundle_is_added(old records, records, bundle, candidate, reason, distance, cache)

      // A floor counts the slice's own records too, so admitting more leaves it true.
      proof floors_stay(floors, old records, records, cache, cache)
      true
    }
    :too_large(gathered) => {
      floors.learn(gathered, records, room, cache)
      proof misfit_is_too_large(candidate, records, room, budget, limits, cache)
      false
    }
    :kept_out => false
  }
}

// A record's optional and one-to-many links, in order, cut down to their depth and fan-out.
fn leads_of<Id: Key + Copy + Owned>(id: Id, record: Record<Id>, limits: Limits) -> List<Lead<Id>> {
  claim every lead in result { is_true_lead(lead, id, record, limits) }
  claim every target: Id {
    every at in 0..record.links.size {
      if reaches(record, at, target, limits) { has_lead(result, id, record.links[at], target) }
    }
  }

  var leads = List<Lead<Id>>(), optional_rank: Size = 0
  for at, link in record.links {
    invariant optional_rank == optional_count(record.links[..at])

    match link {
      :required(_, _) | :parts(_, _) => {}
      :optional(name, target) => {
        if limits.optional.allows(record.distance, optional_rank) {
          leads.push(Lead { reason: :optional(id, name), candidates: [target] })
        }

        optional_rank += 1
      }
      :one_to_many(name, targets) => if is_under(record.distance, limits.one_to_many.depth) {
        candidates = targets.first_items(limits.one_to_many.fan_out else targets.size)
        leads.push(Lead { reason: :one_to_many(id, name), candidates })
      }
    }
  }

  leads
}

// The most records that a candidate may add, itself included, when the budget has this much room.
fn Limits.largest_bundle(self, room: Size) -> Size {
  if @required is some(most) { min(room, most + 1) } else { room }
}

// Whether a record at this distance may follow a link that has `rank` others before it.
fn Reach.allows(self, distance: Size, rank: Size) -> Bool {
  is_under(distance, @depth) and is_under(rank, @fan_out)
}

fn is_under(count: Size, limit: Size?) -> Bool {
  if limit is some(most) { count < most } else { true }
}

// Returns a candidate and all that its required and parts links lead to, directly or not, apart
// from what's in `records`. It gives up as soon as it knows of more than `room` of them, or of one
// that's barred, so as to read no more than it must. The floors may show it the first of those
// sooner. Nothing may change the order that it reads in, or it could read records that it needn't.
fn find_bundle<Id: Key + Copy + Owned, E>(
  candidate: Id,
  take reason: Reason<Id>,
  records: Records<Id>,
  room: Int,
  excluded: Set<Id>,  // Only the claims use these.
  edit barred: Barred<Id>,
  edit cache: LinkCache<Id>,
  neighbors: fn(Id) -> List<Link<Id>> fails E,
  floors: read Floors<Id>? = none,
) -> Search<Id> fails E {
  proved require not records.has(candidate) and not excluded.has(candidate)
  proved require avoids(cache, excluded) and bars_truly(barred, excluded, cache)
  proved require if floors is some(known) { floors_hold(known, records, cache) }
  claim avoids(cache, excluded)
  claim if succeeds { bars_truly(barred, excluded, cache) }
  claim before read_links<Id>(asked) { not excluded.has(asked) }
  claim if succeeds and result is :found(found) {
    found.has(candidate) and found.size <= room and is_whole(found, records, cache)
  }

  claim if succeeds and is_true_cache(old cache, neighbors) { is_true_cache(cache, neighbors) }
  claim keeps_entries(old cache, cache)

  claim if succeeds and result is :found(found) | :too_large(found) {
    is_explained(found, candidate, old reason, cache)
  }

  // It takes nothing needless, and only gives up on a candidate that can't fit or is kept out.
  claim if succeeds and result is :found(found) | :too_large(found) {
    are_needed(found, [candidate], cache) and every id, _ in found { not records.has(id) }
  }

  claim if succeeds and result is :too_large(_) { cannot_fit(candidate, records, room, cache) }
  claim if succeeds and result is :kept_out { is_kept_out(candidate, excluded, cache) }

  // The map is also the search's queue, since it keeps its entries in order.
  var bundle = Map<Id, Reason<Id>>(), done: Size = 0, tally = Tally {}
  bundle[candidate] = reason
  while done < bundle.size <= room {
    invariant keeps_entries(old cache, cache) and are_needed(bundle, [candidate], cache)
    invariant avoids(bundle, excluded) and avoids(cache, excluded)
    invariant bars_truly(barred, excluded, cache)
    invariant if floors is some(known) { is_true_tally(tally, bundle, known) }
    invariant bundle.size > room
      or every i in 0..done { is_covered(bundle.key_at(i), bundle, records, cache) }

    // Each record's reason names one that's ahead of it in the queue.
    invariant is_explained(bundle, candidate, old reason, cache)

    id = copy bundle.key_at(done)
    spec cache_before = cache
    spec bundle_before = bundle
    read_links(id, edit cache, neighbors)
    proof stay_needed(bundle_before, [candidate], cache_before, cache)
    proof stay_barred(barred, excluded, cache_before, cache)
    is_clear = grow_bundle(edit bundle, id, cache[id], records, room, barred)
    proof stays_explained(bundle_before, bundle, done, cache_before, cache)
    if not is_clear {
      proof bringing_keeps_out(id, barred, excluded, cache)

      // If the candidate itself has that link, it's as quick to find again as to remember.
      if done > 0 { barred.extend(trail(bundle, done, cache)) }
      return :kept_out
    }

    proof brought_are_needed(bundle_before, bundle, id, [candidate], cache)
    proof if floors is some(known) { tally_stays(tally, bundle_before, bundle, known) }
    if floors is some(known) and known.rule_out(bundle, edit tally, records, room) {
      proof floors_stay(known, records, records, old cache, cache)
      proof outgrown_cannot_fit(bundle, candidate, known, records, room, cache)
      return :too_large(bundle)
    }

    done += 1
  }

  proof large_bundle_cannot_fit(bundle, candidate, records, room, cache)
  if bundle.size <= room { :found(bundle) } else { :too_large(bundle) }
}

// This is the only call of the neighbor function.
fn read_links<Id: Key + Copy + Owned, E>(
  id: Id,
  edit cache: LinkCache<Id>,
  neighbors: fn(Id) -> List<Link<Id>> fails E,
) fails E {
  claim keeps_entries(old cache, cache)
  claim if succeeds { cache.has(id) }
  claim every other, _ in cache { other == id or (old cache).has(other) }
  claim if succeeds and is_true_cache(old cache, neighbors) { is_true_cache(cache, neighbors) }

  if not cache.has(id) { cache[id] = neighbors(id) }
}

// Adds one record's new requirements and parts, but stops once the bundle has outgrown its room.
// Returns false if it comes to one that's barred.
fn grow_bundle<Id: Key + Copy + Owned>(
  edit bundle: Map<Id, Reason<Id>>,
  id: Id,
  links: [Link<Id>],
  records: Records<Id>,
  room: Int,
  barred: Barred<Id>,
) -> Bool {
  claim keeps_keys(old bundle, bundle) and adds_brought(old bundle, bundle, id, links)
  claim if result { bundle.size > room or are_met(links, bundle, records) }
  claim result or brings_any(links, barred)
  claim every other, _ in bundle {
    (old bundle).has(other)
      or (is_brought(other, links) and not records.has(other) and not barred.has(other))
  }

  for link in links {
    match link {
      :required(name, target) => if not records.has(target) and not bundle.has(target) {
        if barred.has(target) { return false }
        bundle[target] = :required(id, name)
        if bundle.size > room { return true }
      }
      :parts(name, targets) => for target in targets {
        if records.has(target) or bundle.has(target) { continue }
        if barred.has(target) { return false }
        bundle[target] = :part(id, name)
        if bundle.size > room { return true }
      }
      :optional(_, _) | :one_to_many(_, _) => {}
    }
  }

  true
}

// The record at this position, and each that brought the one before, back to the bundle's first.
fn trail<Id: Key + Copy + Owned>(
  bundle: Map<Id, Reason<Id>>,
  at: Size,
  cache: LinkCache<Id>,  // Only the claims use this.
) -> List<Id> {
  proved require at < bundle.size
  proved require is_explained(bundle, bundle.key_at(0), bundle.value_at(0), cache)
  claim every id in result { bundle.has(id) and is_needed(bundle.key_at(at), [id], cache) }

  var ids: List<Id> = [bundle.key_at(at)], here = at
  while here > 0 and bundle.value_at(here) is :required(from, _) | :part(from, _) {
    invariant here < bundle.size and is_needed(bundle.key_at(at), [bundle.key_at(here)], cache)

    proof reason_names_earlier(bundle, here, from, cache)
    proof needs_follow_on(from, bundle.key_at(here), cache)
    ids.push(from)
    here = bundle.position(from) else panic("a record is brought by another of its bundle")
  }

  ids
}

fn admit<Id: Key + Copy + Owned>(
  edit records: Records<Id>,
  bundle: Map<Id, Reason<Id>>,
  distance: Size,
  cache: LinkCache<Id>,
) {
  proved require is_complete(records) and is_whole(bundle, records, cache)
  proved require every id, _ in bundle { not records.has(id) }
  claim is_complete(records) and records.size == old records.size + bundle.size
  claim keeps_records(old records, records)
  claim ends_with(records, old records.size, bundle, distance)
  claim every id, _ in bundle { records.has(id) }
  claim every id, _ in records { bundle.has(id) or (old records).has(id) }
  claim every id, record in records {
    cache.get(id) == record.links or (old records).get(id)?.links == record.links
  }

  for at in 0..bundle.size {
    invariant every _, record in records { are_met(record.links, bundle, old records) }
    invariant keeps_records(old records, records) and records.size == old records.size + at
    invariant every earlier in 0..at { records.has(bundle.key_at(earlier)) }
    invariant every later in at..bundle.size { not records.has(bundle.key_at(later)) }

    id = bundle.key_at(at)
    records[id] = Record { reason: bundle.value_at(at), distance, links: cache[id] }
  }
}
