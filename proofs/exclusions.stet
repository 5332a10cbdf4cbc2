// Why a record that's kept out stays out, and makes no difference to the other seeds.

part of slices

// Every excluded record is barred, and every barred one is kept out.
spec fn bars_truly<Id: Key + Copy>(
  barred: Set<Id>,
  excluded: Set<Id>,
  cache: LinkCache<Id>,
) -> Bool {
  opaque
  barred.has_all(excluded) and every id in barred { is_kept_out(id, excluded, cache) }
}

// These links require one of the records, or list one as a part.
spec fn brings_any<Id: Key>(links: [Link<Id>], ids: Set<Id>) -> Bool {
  any id in ids { is_brought(id, links) }
}

proof fn bringing_keeps_out<Id: Key + Copy>(
  id: Id,
  barred: Set<Id>,
  excluded: Set<Id>,
  cache: LinkCache<Id>,
) {
  require bars_truly(barred, excluded, cache), cache.has(id), brings_any(cache[id], barred)
  claim every start: Id {
    if is_needed(id, [start], cache) { is_kept_out(start, excluded, cache) }
  }
}

proof fn stay_barred<Id: Key + Copy>(
  barred: Set<Id>,
  excluded: Set<Id>,
  before: LinkCache<Id>,
  after: LinkCache<Id>,
) {
  require bars_truly(barred, excluded, before), keeps_entries(before, after)
  claim bars_truly(barred, excluded, after) and barred.has_all(excluded)

  stay_kept_out(excluded, before, after)
}

proof fn excluded_is_kept_out<Id: Key + Copy>(id: Id, excluded: Set<Id>, cache: LinkCache<Id>) {
  claim if excluded.has(id) { is_kept_out(id, excluded, cache) }
}

proof fn stay_kept_out<Id: Key + Copy>(
  excluded: Set<Id>,
  before: LinkCache<Id>,
  after: LinkCache<Id>,
) {
  require keeps_entries(before, after)
  claim every id: Id {
    if is_kept_out(id, excluded, before) { is_kept_out(id, excluded, after) }
  }
}

// A complete slice that had one of these would have an excluded record too.
proof fn kept_out_stay_out<Id: Key + Copy>(
  kept_out: [Id],
  records: Records<Id>,
  excluded: Set<Id>,
  before: LinkCache<Id>,
  after: LinkCache<Id>,
) {
  require are_kept_out(kept_out, excluded, before), keeps_entries(before, after)
  require is_complete(records), is_cached(records, after), avoids(after, excluded)
  claim every id in kept_out { not records.has(id) }

  prove is_closed(records.keys(), before)
}

// The next seed has had its try, which changed the seeds kept out from `before` to `after`.
proof fn eligible_grows<Id: Key + Copy>(seeds: [Id], next: Id, before: [Id], after: [Id]) {
  require every seed in seeds { after.has(seed) == before.has(seed) }
  claim eligible(seeds + [next], after)
    == if after.has(next) { eligible(seeds, before) } else { eligible(seeds, before) + [next] }

  prove eligible(seeds, after) == eligible(seeds, before)
}
