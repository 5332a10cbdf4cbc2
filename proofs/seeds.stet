// Why each refused seed's shortfall is exact.

part of slices

// What holds once these seeds have been tried.
spec fn are_settled<Id: Key + Copy>(
  seeds: [Id],
  records: Records<Id>,
  refused: Map<Id, Shortfall>,
  budget: Int,
  cache: LinkCache<Id>,
) -> Bool {
  opaque
  (every seed in seeds { records.has(seed) or refused.has(seed) })
    and are_needed(records, admitted(seeds, refused), cache)
    and are_true_refusals(refused, seeds, budget, cache)
}

// Each record of the slice holds the links that the cache has for it.
spec fn is_cached<Id: Key>(records: Records<Id>, cache: LinkCache<Id>) -> Bool {
  every id, record in records { cache.has(id) and cache[id] == record.links }
}

// The seed has come in, with only what it needs.
spec fn adds_just<Id: Key + Copy>(
  seed: Id,
  before: Records<Id>,
  after: Records<Id>,
  cache: LinkCache<Id>,
) -> Bool {
  after.has(seed)
    and (every id, _ in before { after.has(id) })
    and every id, _ in after { before.has(id) or is_needed(id, [seed], cache) }
}

// The shortfall is exact, for a slice that has these records.
spec fn falls_short<Id: Key + Copy>(
  shortfall: Shortfall,
  seed: Id,
  records: Records<Id>,
  room: Int,
  cache: LinkCache<Id>,
) -> Bool {
  shortfall.room == room and shortfall.missing > room and any needed: List<Id> {
    is_closure(needed, [seed], cache)
      and shortfall.size == needed.size
      and shortfall.missing == needed.count(id => not records.has(id))
  }
}

proof fn whole_bundle_is_closure<Id: Key + Copy>(
  bundle: Bundle<Id>,
  seed: Id,
  cache: LinkCache<Id>,
) {
  require bundle.has(seed), is_whole(bundle, Map(), cache), are_needed(bundle, [seed], cache)
  claim is_closed(bundle.keys(), cache) and is_closure(bundle.keys(), [seed], cache)
}

// Reading more links changes nothing that's settled.
proof fn stay_settled<Id: Key + Copy>(
  seeds: [Id],
  records: Records<Id>,
  refused: Map<Id, Shortfall>,
  budget: Int,
  before: LinkCache<Id>,
  after: LinkCache<Id>,
) {
  require keeps_entries(before, after), are_settled(seeds, records, refused, budget, before)
  claim are_settled(seeds, records, refused, budget, after)

  prove every seed, shortfall in refused {
    seeds.find(seed) is some(at)
      and is_true_shortfall(shortfall, seed, admitted(seeds[..at], refused), budget, after)
  } by {
    if seeds.find(seed) is some(first) {
      stays_true(shortfall, seed, admitted(seeds[..first], refused), budget, before, after)
    }
  }
}

proof fn stays_true<Id: Key + Copy>(
  shortfall: Shortfall,
  seed: Id,
  earlier: [Id],
  budget: Int,
  before: LinkCache<Id>,
  after: LinkCache<Id>,
) {
  require keeps_entries(before, after), is_true_shortfall(shortfall, seed, earlier, budget, before)
  claim is_true_shortfall(shortfall, seed, earlier, budget, after)

  closure_stays([seed], before, after)
  closure_stays(earlier, before, after)
}

proof fn closure_stays<Id: Key + Copy>(starts: [Id], before: LinkCache<Id>, after: LinkCache<Id>) {
  require keeps_entries(before, after)
  claim every ids: List<Id> {
    if is_closure(ids, starts, before) { is_closure(ids, starts, after) }
  }
}

proof fn admission_settles<Id: Key + Copy>(
  seeds: [Id],
  seed: Id,
  before: Records<Id>,
  after: Records<Id>,
  refused: Map<Id, Shortfall>,
  budget: Int,
  cache: LinkCache<Id>,
) {
  require are_settled(seeds, before, refused, budget, cache)
  require not refused.has(seed), adds_just(seed, before, after, cache)
  claim are_settled(seeds + [seed], after, refused, budget, cache)

  starts = admitted(seeds + [seed], refused)
  more_starts_need_more(admitted(seeds, refused), starts, cache)
  more_starts_need_more([seed], starts, cache)
}

proof fn more_starts_need_more<Id: Key>(few: [Id], many: [Id], cache: LinkCache<Id>) {
  require has_all(many, few)
  claim every id: Id {
    if is_needed(id, few, cache) { is_needed(id, many, cache) }
  }
}

proof fn refusals_stay<Id: Key + Copy>(
  refused: Map<Id, Shortfall>,
  seeds: [Id],
  next: Id,
  budget: Int,
  cache: LinkCache<Id>,
) {
  require are_true_refusals(refused, seeds, budget, cache)
  claim are_true_refusals(refused, seeds + [next], budget, cache)
}

// The seed may have been refused before, and then nothing changes.
proof fn refusal_settles<Id: Key + Copy>(
  seeds: [Id],
  seed: Id,
  records: Records<Id>,
  before: Map<Id, Shortfall>,
  after: Map<Id, Shortfall>,
  budget: Int,
  cache: LinkCache<Id>,
) {
  require are_settled(seeds, records, before, budget, cache)
  require is_complete(records), is_cached(records, cache), after.has(seed)
  require every other: Id {
    (other == seed and not before.has(seed)) or after.get(other) == before.get(other)
  }

  require before.has(seed)
    or (not records.has(seed)
      and falls_short(after[seed], seed, records, budget - records.size, cache))
  claim are_settled(seeds + [seed], records, after, budget, cache)

  all = seeds + [seed]
  refusals_stay(before, seeds, seed, budget, cache)
  prove every at in 0..=seeds.size { admitted(all[..at], after) == admitted(all[..at], before) }

  prove all[..seeds.size] == seeds
  if not before.has(seed) {
    shortfall_is_true(after[seed], seed, admitted(seeds, before), records, budget, cache)
  }
}

proof fn shortfall_is_true<Id: Key + Copy>(
  shortfall: Shortfall,
  seed: Id,
  earlier: [Id],
  records: Records<Id>,
  budget: Int,
  cache: LinkCache<Id>,
) {
  require is_complete(records), is_cached(records, cache), are_needed(records, earlier, cache)
  require every id in earlier { records.has(id) }
  require falls_short(shortfall, seed, records, budget - records.size, cache)
  claim is_true_shortfall(shortfall, seed, earlier, budget, cache)

  taken = records.keys()
  prove every id: Id { taken.has(id) == records.has(id) }
  prove is_closure(taken, earlier, cache)
}

proof fn refused_seeds_are_misfits<Id: Key + Copy>(
  refused: Map<Id, Shortfall>,
  seeds: [Id],
  budget: Int,
  cache: LinkCache<Id>,
) {
  require are_true_refusals(refused, seeds, budget, cache)
  claim refuses_only_misfits(refused, seeds, budget, cache)

  prove every ids: List<Id> {
    every seed, shortfall in refused {
      if is_closed(ids, cache) and has_all(ids, admitted(seeds, refused)) and ids.has(seed) {
        ids.size > budget
      }
    }
  } by {
    if seeds.find(seed) is some(at) {
      shortfall_breaks_budget(shortfall, seed, admitted(seeds[..at], refused), ids, budget, cache)
    }
  }
}

// What the earlier seeds took and what this one lacks are different records, and `ids` has them
// all.
proof fn shortfall_breaks_budget<Id: Key + Copy>(
  shortfall: Shortfall,
  seed: Id,
  earlier: [Id],
  ids: List<Id>,
  budget: Int,
  cache: LinkCache<Id>,
) {
  require is_true_shortfall(shortfall, seed, earlier, budget, cache)
  require every id: Id {
    if is_needed(id, [seed], cache) or is_needed(id, earlier, cache) { ids.has(id) }
  }

  claim ids.size > budget

  prove every needed: List<Id> {
    every taken: List<Id> {
      if is_closure(needed, [seed], cache) and is_closure(taken, earlier, cache) {
        taken.size + needed.count(id => not taken.has(id)) <= ids.size
      }
    }
  } by {
    union_is_no_larger(needed, taken, ids)
  }
}

proof fn union_is_no_larger<Id: Key + Copy>(needed: [Id], taken: [Id], ids: [Id]) {
  require has_no_repeats(needed), has_no_repeats(taken), has_all(ids, needed), has_all(ids, taken)
  claim taken.size + needed.count(id => not taken.has(id)) <= ids.size

  pigeonhole(taken + needed.filter(id => not taken.has(id)), id => id, ids)
}

// However the slice grows after the seeds are tried, it has no room for one that was refused.
proof fn refused_seeds_stay_out<Id: Key + Copy>(
  refused: Map<Id, Shortfall>,
  seeds: [Id],
  records: Records<Id>,
  budget: Int,
  before: LinkCache<Id>,
  after: LinkCache<Id>,
) {
  require refuses_only_misfits(refused, seeds, budget, before), keeps_entries(before, after)
  require records.size <= budget, is_complete(records), is_cached(records, after)
  require every seed in seeds { records.has(seed) or refused.has(seed) }
  claim every seed, _ in refused { not records.has(seed) }

  ids = records.keys()
  prove is_closed(ids, before) and has_all(ids, admitted(seeds, refused))
}
