// Why each record's reason is true.

part of slices

// The reason names the source, and one of its required or parts links that leads to `id`.
spec fn is_brought_by<Id: Key>(id: Id, reason: Reason<Id>, source: Id, links: [Link<Id>]) -> Bool {
  match reason {
    :required(from, name) => from == source and is_required_as(name, id, links)
    :part(from, name) => from == source and is_part_as(name, id, links)
    else => false
  }
}

// The bundle starts with its candidate, and each other record is brought by an earlier one.
spec fn is_explained<Id: Key + Copy>(
  bundle: Bundle<Id>,
  candidate: Id,
  reason: Reason<Id>,
  cache: LinkCache<Id>,
) -> Bool {
  opaque
  bundle.size > 0
    and bundle.key_at(0) == candidate
    and bundle.value_at(0) == reason
    and every at in 1..bundle.size {
      any earlier in 0..at {
        from = bundle.key_at(earlier)
        cache.has(from) and is_brought_by(bundle.key_at(at), bundle.value_at(at), from, cache[from])
      }
    }
}

// The bundle has only gained records that these links bring.
spec fn adds_brought<Id: Key + Copy>(
  before: Bundle<Id>,
  after: Bundle<Id>,
  id: Id,
  links: [Link<Id>],
) -> Bool {
  before.size <= after.size
    and (every at in 0..before.size { after.value_at(at) == before.value_at(at) })
    and every at in before.size..after.size {
      is_brought_by(after.key_at(at), after.value_at(at), id, links)
    }
}

// The records from `start` on are the first of the bundle's, in order.
spec fn ends_with<Id: Key + Copy>(
  records: Records<Id>,
  start: Size,
  bundle: Bundle<Id>,
  distance: Int,
) -> Bool {
  records.size <= start + bundle.size and every at in start..records.size {
    records.key_at(at) == bundle.key_at(at - start)
      and records.value_at(at).reason == bundle.value_at(at - start)
      and records.value_at(at).distance == distance
  }
}

// The candidate has been added, and after it only requirements and parts.
spec fn adds_bundle<Id: Key + Copy>(
  before: Records<Id>,
  after: Records<Id>,
  candidate: Id,
  reason: Reason<Id>,
  distance: Int,
) -> Bool {
  opaque
  keeps_records(before, after)
    and before.size < after.size
    and after.key_at(before.size) == candidate
    and after.value_at(before.size).reason == reason
    and after.value_at(before.size).distance == distance
    and every at in before.size + 1..after.size {
      any earlier in 0..at {
        brings(after, earlier, at)
          and after.value_at(at).distance == after.value_at(earlier).distance
      }
    }
}

// By its reason, the record at one position is a requirement or a part of the one at the other.
spec fn brings<Id: Key>(records: Records<Id>, earlier: Int, at: Int) -> Bool {
  0 <= earlier < at < records.size
    and is_brought_by(
      records.key_at(at),
      records.value_at(at).reason,
      records.key_at(earlier),
      records.value_at(earlier).links,
    )
}

// The seed's record has been marked as a seed, or added as one with its bundle.
spec fn marks_seed<Id: Key + Copy>(before: Records<Id>, after: Records<Id>, seed: Id) -> Bool {
  opaque
  if not before.has(seed) { return adds_bundle(before, after, seed, Reason<Id>.seed, 0) }
  after.size == before.size and every at in 0..after.size {
    after.key_at(at) == before.key_at(at)
      and after.value_at(at).links == before.value_at(at).links
      and after.value_at(at).distance == before.value_at(at).distance
      and (after.value_at(at).reason == before.value_at(at).reason
        or (after.key_at(at) == seed and after.value_at(at).reason is :seed))
  }
}

// Each record is a seed, or is brought by an earlier one.
spec fn are_seeded<Id: Key + Copy>(records: Records<Id>, seeds: [Id]) -> Bool {
  opaque
  every at in 0..records.size {
    records.value_at(at).distance == 0 and match records.value_at(at).reason {
      :seed => seeds.has(records.key_at(at))
      else => any earlier in 0..at { brings(records, earlier, at) }
    }
  }
}

proof fn reason_names_earlier<Id: Key + Copy>(
  bundle: Bundle<Id>,
  at: Size,
  from: Id,
  cache: LinkCache<Id>,
) {
  require 0 < at < bundle.size, is_explained(bundle, bundle.key_at(0), bundle.value_at(0), cache)
  require bundle.value_at(at) is :required(source, _) | :part(source, _) and source == from
  claim bundle.has(from) and is_needed(bundle.key_at(at), [from], cache)
}

proof fn stays_explained<Id: Key + Copy>(
  before: Bundle<Id>,
  after: Bundle<Id>,
  done: Size,
  cache_before: LinkCache<Id>,
  cache: LinkCache<Id>,
) {
  require done < before.size, cache.has(before.key_at(done))
  require keeps_keys(before, after), keeps_entries(cache_before, cache)
  require is_explained(before, before.key_at(0), before.value_at(0), cache_before)
  require adds_brought(before, after, before.key_at(done), cache[before.key_at(done)])
  claim is_explained(after, before.key_at(0), before.value_at(0), cache)
}

proof fn bundle_is_added<Id: Key + Copy>(
  before: Records<Id>,
  after: Records<Id>,
  bundle: Bundle<Id>,
  candidate: Id,
  reason: Reason<Id>,
  distance: Int,
  cache: LinkCache<Id>,
) {
  require is_explained(bundle, candidate, reason, cache), is_cached(after, cache)
  require keeps_records(before, after), after.size == before.size + bundle.size
  require ends_with(after, before.size, bundle, distance)
  claim adds_bundle(before, after, candidate, reason, distance)
}

proof fn stay_seeded<Id: Key + Copy>(
  before: Records<Id>,
  after: Records<Id>,
  seed: Id,
  seeds: [Id],
) {
  require are_seeded(before, seeds), seeds.has(seed)
  require identical(before, after) or marks_seed(before, after, seed)
  claim are_seeded(after, seeds)
}

proof fn reasons_stay_true<Id: Key + Copy>(
  before: Records<Id>,
  after: Records<Id>,
  source: Size,
  candidate: Id,
  reason: Reason<Id>,
  distance: Int,
  seeds: [Id],
  limits: Limits,
) {
  require has_true_reasons(before, seeds, limits), source < before.size
  require explains(
    before.key_at(source),
    before.value_at(source),
    candidate,
    reason,
    distance,
    limits,
  )
  require identical(before, after) or adds_bundle(before, after, candidate, reason, distance)
  claim has_true_reasons(after, seeds, limits)
}
