// Follows optional and one-to-many links from what the seeds brought, and tries their targets.

part of slices

// An optional or one-to-many link to follow, with those of its targets that are within the limits.
data Lead<Id> { reason: Reason<Id>, candidates: List<Id> }

// Follows the optional and one-to-many links of each record in turn, including those that it
// admits. That's a breadth-first search, so near records get the budget before far ones.
// Returns the links that were given up.
fn Chooser.admit_neighbors<Id, E>(
  edit self,
  neighbors: fn(Id) -> List<Link<Id>> fails E,
) -> List<GivenUpLink<Id>> fails E {
  proved require @is_sound()
  claim before Chooser<Id>.admit_candidate(_, tried) { not (old @seeds).has(tried) }
  claim if succeeds { reads_truly(old @reader.cache, @reader.cache, neighbors) }
  claim if succeeds { @is_sound() and @has_grown_from(old self) }
  claim if succeeds {
    skips_only_misfits(@records, result, @budget, @limits, @reader.excluded, @reader.cache)
      and @have_outlasted(result)
  }

  var given_up = List<GivenUpLink<Id>>(), done: Size = 0
  while done < @records.size < @budget {
    invariant reads_truly(old @reader.cache, @reader.cache, neighbors)
    invariant @is_sound() and @has_grown_from(old self) and @have_outlasted(given_up)
    invariant done <= @records.size
    invariant @records.size == @budget or every at in 0..done { @has_followed(at, given_up) }

    spec earlier = self
    spec given_up_earlier = given_up
    leads = leads_of(@records.key_at(done), @records.value_at(done), @limits)
    for at, lead in leads {
      invariant reads_truly(old @reader.cache, @reader.cache, neighbors)
      invariant @is_sound() and @has_grown_from(earlier) and @have_outlasted(given_up)
      invariant given_up_earlier.is_prefix_of(given_up)
      invariant @records.size == @budget
        or every other in leads[..at] { @has_spent(other, given_up) }

      spec before = self
      stopped = @follow(done, lead, neighbors)
      proof stay_given_up(given_up, before, self)
      if stopped is some(link) { given_up.push(link) }
    }

    done += 1
  }

  given_up
}

// Tries those of one link's candidates that need a try, until the slice is full. Returns the link
// if it's given up before then. `source` is the position of the record that has the link.
fn Chooser.follow<Id, E>(
  edit self,
  source: Size,
  lead: Lead<Id>,
  neighbors: fn(Id) -> List<Link<Id>> fails E,
) -> GivenUpLink<Id>? fails E {
  proved require @is_sound() and source < @records.size
  proved require is_true_lead(lead, @records.key_at(source), @records.value_at(source), @limits)
  claim before Chooser<Id>.admit_candidate(_, tried) { not (old @seeds).has(tried) }
  claim if succeeds { reads_truly(old @reader.cache, @reader.cache, neighbors) }
  claim if succeeds { @is_sound() and @has_grown_from(old self) }

  // The link is returned just if it's left with a candidate to try, and room for one.
  claim if succeeds {
    (result is none) == (@records.size == @budget or @need_no_try(lead.candidates))
  }

  claim if succeeds and result is some(link) { is_lead_of(lead, link) and @has_outlasted(link) }

  // No try starts once the misses have reached the patience, and no link is given up sooner.
  claim before Chooser.admit_candidate {
    if lead.reason is :one_to_many(_, _) and (old @limits).patience is some(patience) {
      latest_misses() < patience
    }
  }

  claim if succeeds and result is not none {
    @limits.patience is some(patience) and latest_misses() == patience
  }

  var misses: Size = 0
  spec var missed: [Id] = []
  for at, candidate in lead.candidates {
    invariant reads_truly(old @reader.cache, @reader.cache, neighbors)
    invariant @is_sound() and @has_grown_from(old self) and @need_no_try(lead.candidates[..at])
    invariant misses == latest_misses() and missed.size == misses and @are_misses(missed, lead)
    invariant if lead.reason is :one_to_many(_, _) and @limits.patience is some(patience) {
      misses <= patience
    }

    if @records.size == @budget { break }
    if not @needs_try(candidate) { continue }
    if lead.reason is :one_to_many(from, name) and not is_under(misses, @limits.patience) {
      proof misses_outlast_patience(missed, candidate, lead, source, self)
      return GivenUpLink { from, name }
    }

    is_admitted = @admit_candidate(candidate, source, lead.reason, neighbors)
    misses = if is_admitted { 0 } else { misses + 1 }
    spec missed = if is_admitted { [] } else { missed + [candidate] }
  }

  none
}

// A record gets one try, unless it's already in the slice or is excluded.
inline fn Chooser.needs_try(self, id: Id) -> Bool {
  not (@records.has(id) or @passed_over.has(id) or @reader.excluded.has(id))
}

// Admits a candidate with its bundle, or passes it over if that's too much or has an excluded
// record. Returns whether it got in.
fn Chooser.admit_candidate<Id, E>(
  edit self,
  candidate: Id,
  source: Size,
  reason: Reason<Id>,
  neighbors: fn(Id) -> List<Link<Id>> fails E,
) -> Bool fails E {
  proved require @is_sound() and @needs_try(candidate) and @leads_to(source, candidate, reason)
  claim if succeeds { reads_truly(old @reader.cache, @reader.cache, neighbors) }
  claim if succeeds { @is_sound() and @has_grown_from(old self) }
  claim if succeeds { result == @records.has(candidate) }
  claim if succeeds {
    if result {
      adds_bundle(old @records, @records, candidate, reason, @records.value_at(source).distance + 1)
    } else {
      identical(@records, old @records) and @passed_over.has(candidate)
    }
  }

  room = @limits.largest_bundle(@room())
  search = @reader.find_bundle(candidate, reason, @records, room, neighbors, @floors)
  proof floors_stay(@floors, @records, @records, old @reader.cache, @reader.cache)
  match search {
    :found(bundle) => {
      @admit(bundle, @records.value_at(source).distance + 1)
      proof admission_is_sound(old self, self, bundle, candidate, source, reason)
      return true
    }
    :overflowed(gathered) => @floors.note_overflow(gathered, @records, room, @reader.cache)
    :ruled_out(gathered) =>
      @floors.share_highest(gathered, room, proof_only(@records), proof_only(@reader.cache))
    :kept_out => {}
  }

  proof misfit_is_too_large(candidate, @records, room, @budget, @limits, @reader.cache)
  proof stay_misfits(old self, self)
  @passed_over.add(candidate)
  false
}

// A record's optional and one-to-many links, in order, cut down to their depth and fan-out.
fn leads_of<Id: Key + Copy + Owned>(id: Id, record: Record<Id>, limits: Limits) -> List<Lead<Id>> {
  claim every lead in result { is_true_lead(lead, id, record, limits) }
  claim every target: Id {
    every at in 0..record.links.size {
      if reaches(record, at, target, limits) { has_lead(result, id, record.links[at], target) }
    }
  }

  var leads = List<Lead<Id>>(), optional_rank: Size = 0
  for at, link in record.links {
    invariant optional_rank == optional_count(record.links[..at])

    match link {
      :required(_, _) | :parts(_, _) => {}
      :optional(name, target) => {
        if limits.optional.allows(record.distance, optional_rank) {
          leads.push(Lead { reason: :optional(id, name), candidates: [target] })
        }

        optional_rank += 1
      }
      :one_to_many(name, targets) => if is_under(record.distance, limits.one_to_many.depth) {
        candidates = targets.first_items(limits.one_to_many.fan_out else targets.size)
        leads.push(Lead { reason: :one_to_many(id, name), candidates })
      }
    }
  }

  leads
}

// The most records that a candidate may add, itself included, when the budget has this much room.
fn Limits.largest_bundle(self, room: Size) -> Size {
  if @required is some(most) { min(room, most + 1) } else { room }
}

// Whether a record at this distance may follow a link that has `rank` others before it.
fn Reach.allows(self, distance: Size, rank: Size) -> Bool {
  is_under(distance, @depth) and is_under(rank, @fan_out)
}

fn is_under(count: Size, limit: Size?) -> Bool {
  if limit is some(most) { count < most } else { true }
}
