// Tries the seeds, and measures those that don't fit.

part of slices

type SeedOutcome = admitted | refused(Shortfall) | kept_out

// Gives each seed one try, in order. Returns those that didn't fit, and those that are kept out.
fn Chooser.admit_seeds<Id, E>(
  edit self,
  neighbors: fn(Id) -> List<Link<Id>> fails E,
) -> (Map<Id, Shortfall>, List<Id>) fails E {
  proved require @records.is_empty() and @floors.by_record.is_empty()
  claim if succeeds { reads_truly(old @reader.cache, @reader.cache, neighbors) }
  claim if succeeds { @is_sound() }
  claim if succeeds and result is (refused, kept_out) {
    are_true_refusals(refused, eligible(@seeds, kept_out), @budget, @reader.cache)
      and refuses_only_misfits(refused, eligible(@seeds, kept_out), @budget, @reader.cache)
      and are_kept_out(kept_out, @reader.excluded, @reader.cache)
      and (every seed in kept_out { not refused.has(seed) })
      and every seed in @seeds {
        @records.has(seed) or refused.has(seed) or kept_out.has(seed)
      }
  }

  seeds = @seeds
  var refused = Map<Id, Shortfall>(), kept_out = Set<Id>()
  for at, seed in seeds {
    // The records are just what the admitted seeds need, so the room that's left is the true room.
    invariant are_settled(
      eligible(seeds[..at], kept_out.keys()),
      @records,
      refused,
      @budget,
      @reader.cache,
    )
    invariant every id in seeds[..at] { @records.has(id) or refused.has(id) or kept_out.has(id) }
    invariant every id in kept_out {
      is_kept_out(id, @reader.excluded, @reader.cache) and not refused.has(id)
    }

    spec kept_out_before = kept_out.keys()
    spec earlier = eligible(seeds[..at], kept_out_before)
    spec records_before = @records
    spec refused_before = refused
    spec cache_before = @reader.cache
    if not refused.has(seed) and not kept_out.has(seed) {
      match @admit_seed(seed, neighbors) {
        :admitted => {}
        :refused(shortfall) => refused[seed] = shortfall
        :kept_out => kept_out.add(seed)
      }
    }

    proof stay_seeded(records_before, @records, seed, seeds)
    proof stay_settled(
      earlier, records_before, refused_before, @budget, cache_before, @reader.cache,
    )
    proof stay_kept_out(@reader.excluded, cache_before, @reader.cache)
    proof eligible_grows(seeds[..at], seed, kept_out_before, kept_out.keys())
    proof if refused.has(seed) {
      refusal_settles(earlier, seed, @records, refused_before, refused, @budget, @reader.cache)
    } else if not kept_out.has(seed) {
      admission_settles(earlier, seed, records_before, @records, refused, @budget, @reader.cache)
    }
  }

  spec others = eligible(seeds, kept_out.keys())
  proof refused_seeds_are_misfits(refused, others, @budget, @reader.cache)
  proof refused_are_too_large(refused, others, @records, @budget, @limits, @reader.cache)

  // The seeds that were left out have had their try. Copying a Set is quicker than filling one, and
  // with `=` in place of `replace`, Stet can't yet prove that the Reader keeps its claims.
  _ = replace(edit @passed_over, kept_out)
  @passed_over.extend(refused.keys())
  (refused, kept_out.into_list())
}

// Admits a seed with its bundle, or else returns why it can't.
fn Chooser.admit_seed<Id, E>(
  edit self,
  seed: Id,
  neighbors: fn(Id) -> List<Link<Id>> fails E,
) -> SeedOutcome fails E {
  claim if succeeds { reads_truly(old @reader.cache, @reader.cache, neighbors) }
  claim if succeeds and result is :admitted {
    adds_just(seed, old @records, @records, @reader.cache)
      and marks_seed(old @records, @records, seed)
  }

  claim if succeeds and result is not :admitted {
    identical(@records, old @records) and not @records.has(seed)
  }

  claim if succeeds and result is :refused(shortfall) {
    falls_short(shortfall, seed, @records, @budget - @records.size, @reader.cache)
  }

  claim if succeeds and result is :kept_out { is_kept_out(seed, @reader.excluded, @reader.cache) }

  if edit @records.get(seed) is some(record) {
    record.reason = :seed
    return :admitted
  }

  proof excluded_is_kept_out(seed, @reader.excluded, @reader.cache)
  if @reader.excluded.has(seed) { return :kept_out }
  room = @room()
  match @reader.find_bundle(seed, :seed, @records, room, neighbors) {
    :found(bundle) => {
      @admit(bundle, 0)
      proof bundle_is_added(old @records, @records, bundle, seed, Reason<Id>.seed, 0, @reader.cache)
      :admitted
    }
    :overflowed(_) | :ruled_out(_) => @reader.measure_shortfall(seed, @records, room, neighbors)
    :kept_out => :kept_out
  }
}

// Follows a seed's required and parts links to their end, however far past the budget that is. If
// they lead to an excluded record, no budget would help, so the seed is kept out and not refused.
fn Reader.measure_shortfall<Id, E>(
  edit self,
  seed: Id,
  records: Records<Id>,
  room: Size,
  neighbors: fn(Id) -> List<Link<Id>> fails E,
) -> SeedOutcome fails E {
  proved require cannot_fit(seed, records, room, @cache) and not @excluded.has(seed)
  claim if succeeds { reads_truly(old @cache, @cache, neighbors) }
  claim if succeeds {
    match result {
      :admitted => false
      :refused(shortfall) => falls_short(shortfall, seed, records, room, @cache)
      :kept_out => is_kept_out(seed, @excluded, @cache)
    }
  }

  whole = match @find_bundle(seed, :seed, Map(), Int.max_value(), neighbors) {
    :found(found) => found
    :overflowed(_) | :ruled_out(_) => panic("no bundle can outgrow the largest Int")
    :kept_out => return :kept_out
  }

  needed = whole.keys()
  proof whole_bundle_is_closure(whole, seed, @cache)
  proof was_closed(needed, old @cache, @cache)
  :refused(Shortfall { size: needed.size, missing: needed.count(id => not records.has(id)), room })
}
