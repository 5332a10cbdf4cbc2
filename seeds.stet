// Tries the seeds, and measures those that don't fit.

part of slices

type SeedOutcome = admitted | refused(Shortfall) | kept_out

// Returns the seeds that didn't fit, and those that the exclusions keep out.
fn admit_seeds<Id: Key + Copy + Owned, E>(
  edit records: Records<Id>,
  seeds: [Id],
  budget: Size,
  edit reader: Reader<Id>,
  neighbors: fn(Id) -> List<Link<Id>> fails E,
) -> (Map<Id, Shortfall>, List<Id>) fails E {
  proved require records.is_empty()
  claim if succeeds { records.size <= budget and is_complete(records) }
  claim if succeeds {
    is_cached(records, reader.cache) and are_seeded(records, seeds)
  }

  claim if succeeds {
    are_true_refusals(result.0, eligible(seeds, result.1), budget, reader.cache)
  }

  claim if succeeds {
    refuses_only_misfits(result.0, eligible(seeds, result.1), budget, reader.cache)
  }

  claim if succeeds {
    every seed in seeds {
      records.has(seed) or result.0.has(seed) or result.1.has(seed)
    }
  }

  claim if succeeds {
    are_kept_out(result.1, reader.excluded, reader.cache)
      and every seed in result.1 { not result.0.has(seed) }
  }

  claim if succeeds and is_faithful(old records, old reader.cache, neighbors) {
    is_faithful(records, reader.cache, neighbors)
  }

  var refused = Map<Id, Shortfall>(), kept_out = Set<Id>()
  for at, seed in seeds {
    // The records are just what the admitted seeds need, so the room that's left is the true room.
    invariant are_settled(
      eligible(seeds[..at], kept_out.keys()),
      records,
      refused,
      budget,
      reader.cache,
    )
    invariant every id in seeds[..at] { records.has(id) or refused.has(id) or kept_out.has(id) }
    invariant every id in kept_out {
      is_kept_out(id, reader.excluded, reader.cache) and not refused.has(id)
    }

    spec kept_out_before = kept_out.keys()
    spec earlier = eligible(seeds[..at], kept_out_before)
    spec records_before = records
    spec refused_before = refused
    spec cache_before = reader.cache
    if not refused.has(seed) and not kept_out.has(seed) {
      match admit_seed(edit records, seed, budget, edit reader, neighbors) {
        :admitted => {}
        :refused(shortfall) => refused[seed] = shortfall
        :kept_out => kept_out.add(seed)
      }
    }

    proof stay_seeded(records_before, records, seed, seeds)
    proof stay_settled(earlier, records_before, refused_before, budget, cache_before, reader.cache)
    proof stay_kept_out(reader.excluded, cache_before, reader.cache)
    proof eligible_grows(seeds[..at], seed, kept_out_before, kept_out.keys())
    proof if refused.has(seed) {
      refusal_settles(earlier, seed, records, refused_before, refused, budget, reader.cache)
    } else if not kept_out.has(seed) {
      admission_settles(earlier, seed, records_before, records, refused, budget, reader.cache)
    }
  }

  proof refused_seeds_are_misfits(refused, eligible(seeds, kept_out.keys()), budget, reader.cache)
  (refused, kept_out.into_list())
}

// Admits a seed with its bundle, or else returns why it can't.
fn admit_seed<Id: Key + Copy + Owned, E>(
  edit records: Records<Id>,
  seed: Id,
  budget: Size,
  edit reader: Reader<Id>,
  neighbors: fn(Id) -> List<Link<Id>> fails E,
) -> SeedOutcome fails E {
  proved require records.size <= budget
    and is_complete(records)
    and is_cached(records, reader.cache)
  claim if succeeds {
    records.size <= budget and is_complete(records) and is_cached(records, reader.cache)
  }

  claim keeps_entries(old reader.cache, reader.cache)
  claim if succeeds and result is :admitted { adds_just(seed, old records, records, reader.cache) }
  claim if succeeds and result is :admitted { marks_seed(old records, records, seed) }
  claim if succeeds and result is :refused(shortfall) {
    identical(records, old records)
      and falls_short(shortfall, seed, records, budget - records.size, reader.cache)
  }

  claim if succeeds and result is :kept_out {
    identical(records, old records)
      and not records.has(seed)
      and is_kept_out(seed, reader.excluded, reader.cache)
  }

  claim if succeeds and is_faithful(old records, old reader.cache, neighbors) {
    is_faithful(records, reader.cache, neighbors)
  }

  if edit records.get(seed) is some(record) {
    record.reason = :seed
    return :admitted
  }

  proof excluded_is_kept_out(seed, reader.excluded, reader.cache)
  if reader.excluded.has(seed) { return :kept_out }
  room = budget - records.size
  bundle = match reader.find_bundle(seed, :seed, records, room, neighbors) {
    :found(found) => found
    :too_large(_) => return measure_shortfall(seed, records, room, edit reader, neighbors)
    :kept_out => return :kept_out
  }

  admit(edit records, bundle, 0, reader.cache)
  proof bundle_is_added(old records, records, bundle, seed, Reason<Id>.seed, 0, reader.cache)
  :admitted
}

// Follows a seed's required and parts links to their end, however far past the budget that is. If
// they lead to an excluded record, no budget would help, so the seed is kept out and not refused.
fn measure_shortfall<Id: Key + Copy + Owned, E>(
  seed: Id,
  records: Records<Id>,
  room: Size,
  edit reader: Reader<Id>,
  neighbors: fn(Id) -> List<Link<Id>> fails E,
) -> SeedOutcome fails E {
  proved require cannot_fit(seed, records, room, reader.cache) and not reader.excluded.has(seed)
  claim keeps_entries(old reader.cache, reader.cache)
  claim if succeeds {
    match result {
      :admitted => false
      :refused(shortfall) => falls_short(shortfall, seed, records, room, reader.cache)
      :kept_out => is_kept_out(seed, reader.excluded, reader.cache)
    }
  }

  claim if succeeds and is_true_cache(old reader.cache, neighbors) {
    is_true_cache(reader.cache, neighbors)
  }

  whole = match reader.find_bundle(seed, :seed, Map(), Int.max_value(), neighbors) {
    :found(found) => found
    :too_large(_) => panic("no bundle can outgrow the largest Int")
    :kept_out => return :kept_out
  }

  needed = whole.keys()
  proof whole_bundle_is_closure(whole, seed, reader.cache)
  proof was_closed(needed, old reader.cache, reader.cache)
  :refused(Shortfall { size: needed.size, missing: needed.count(id => not records.has(id)), room })
}
