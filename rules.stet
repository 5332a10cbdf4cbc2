// What the package promises, as the terms that its claims are written in. None of this is compiled.
//
// `extract` in slices.stet makes the claims, and `follow` in following.stet adds some on patience.
// Each section starts with its promise and the `pub` terms that state it, and then defines those.

part of slices

// ## Records
// Every record is whole, and has its true links.

// No record lacks one that it requires, or any of its parts.
pub spec fn is_complete<Id: Key>(records: Map<Id, Record<Id>>) -> Bool {
  every _, record in records {
    every link in record.links {
      match link {
        :required(_, target) => records.has(target)
        :parts(_, targets) => every target in targets { records.has(target) }
        :optional(_, _) | :one_to_many(_, _) => true
      }
    }
  }
}

// Each record holds just the links that the neighbor function gives for it.
pub spec fn has_true_links<Id: Key, E>(
  records: Map<Id, Record<Id>>,
  neighbors: fn(Id) -> List<Link<Id>> fails E,
) -> Bool {
  every id, record in records { neighbors(id) returns links and links == record.links }
}

// ## Reasons
// Each record's reason is true, and within the limits.

// Each record is a seed, or an earlier record led to it. So its reasons lead back to a seed.
pub spec fn has_true_reasons<Id: Key + Copy>(
  records: Map<Id, Record<Id>>,
  seeds: [Id],
  limits: Limits,
) -> Bool {
  opaque
  every at in 0..records.size { has_true_reason(records, at, seeds, limits) }
}

spec fn has_true_reason<Id: Key + Copy>(
  records: Map<Id, Record<Id>>,
  at: Int,
  seeds: [Id],
  limits: Limits,
) -> Bool {
  if not (0 <= at < records.size) { return false }
  id = records.key_at(at)
  record = records.value_at(at)
  if record.reason is :seed { return seeds.has(id) and record.distance == 0 }
  any earlier in 0..at {
    explains(
      records.key_at(earlier),
      records.value_at(earlier),
      id,
      record.reason,
      record.distance,
      limits,
    )
  }
}

// The reason names the source, and a link of that kind which leads from it to `id` within the
// limits.
spec fn explains<Id: Key>(
  source_id: Id,
  source: Record<Id>,
  id: Id,
  reason: Reason<Id>,
  distance: Int,
  limits: Limits,
) -> Bool {
  match reason {
    :seed => false
    :required(from, name) =>
      from == source_id and distance == source.distance and is_required_as(name, id, source.links)
    :optional(from, name) => from == source_id
      and distance == source.distance + 1
      and any at, link in source.links {
        link is :optional(named, _) and named == name and reaches(source, at, id, limits)
      }
    :one_to_many(from, name) => from == source_id
      and distance == source.distance + 1
      and any at, link in source.links {
        link is :one_to_many(named, _) and named == name and reaches(source, at, id, limits)
      }
    :part(from, name) =>
      from == source_id and distance == source.distance and is_part_as(name, id, source.links)
  }
}

spec fn is_required_as<Id: Key>(name: Str, id: Id, links: [Link<Id>]) -> Bool {
  any link in links {
    link is :required(named, target) and named == name and target == id
  }
}

spec fn is_part_as<Id: Key>(name: Str, id: Id, links: [Link<Id>]) -> Bool {
  any link in links {
    link is :parts(named, targets) and named == name and targets.has(id)
  }
}

// ## Seeds
// A seed is refused only if it doesn't fit, and is told just what it needs.

// By the links in `known`, each refused seed's shortfall is exact, and too large for the room that
// the seeds admitted before it had left.
pub spec fn are_true_refusals<Id: Key + Copy>(
  refused: Map<Id, Shortfall>,
  seeds: [Id],
  budget: Int,
  known: Map<Id, List<Link<Id>>>,
) -> Bool {
  every seed, shortfall in refused {
    seeds.find(seed) is some(at)
      and is_true_shortfall(shortfall, seed, admitted(seeds[..at], refused), budget, known)
  }
}

// This isn't a further promise, since it follows from `are_true_refusals`. It's what that means for
// a user: no complete set of records within the budget could hold a refused seed and the admitted
// ones.
pub spec fn refuses_only_misfits<Id: Key + Copy>(
  refused: Map<Id, Shortfall>,
  seeds: [Id],
  budget: Int,
  known: Map<Id, List<Link<Id>>>,
) -> Bool {
  every ids: List<Id> {
    if ids.size <= budget and is_closed(ids, known) and has_all(ids, admitted(seeds, refused)) {
      every seed, _ in refused { not ids.has(seed) }
    }
  }
}

// The seeds that compete for the budget.
pub spec fn eligible<Id: Key + Copy>(seeds: [Id], kept_out: [Id]) -> [Id] {
  seeds.filter(seed => not kept_out.has(seed))
}

spec fn admitted<Id: Key + Copy>(seeds: [Id], refused: Map<Id, Shortfall>) -> [Id] {
  seeds.filter(seed => not refused.has(seed))
}

// `needed` is the seed's bundle, and `taken` is what the seeds admitted before it brought.
spec fn is_true_shortfall<Id: Key + Copy>(
  shortfall: Shortfall,
  seed: Id,
  earlier: [Id],
  budget: Int,
  known: LinkCache<Id>,
) -> Bool {
  opaque
  any needed: List<Id> {
    any taken: List<Id> {
      is_closure(needed, [seed], known)
        and is_closure(taken, earlier, known)
        and counts(shortfall, needed, taken, budget)
    }
  }
}

spec fn counts<Id: Key>(shortfall: Shortfall, needed: [Id], taken: [Id], budget: Int) -> Bool {
  shortfall.size == needed.size
    and shortfall.missing == needed.count(id => not taken.has(id))
    and shortfall.room == budget - taken.size
    and shortfall.missing > shortfall.room
}

// ## Candidates
// A target within the limits is left out only if it can't get in.

// Unless the slice is full, it has every candidate that isn't too large for it or kept out.
pub spec fn skips_only_misfits<Id: Key + Copy>(
  records: Map<Id, Record<Id>>,
  given_up: [GivenUpLink<Id>],
  budget: Int,
  limits: Limits,
  excluded: Set<Id>,
  known: Map<Id, List<Link<Id>>>,
) -> Bool {
  records.size == budget or every from, record in records {
    every id: Id {
      if is_candidate(id, from, record, given_up, limits) {
        records.has(id) or is_misfit(id, records, budget, limits, excluded, known)
      }
    }
  }
}

// The record `from` leads to `id` within the limits, by a link that wasn't given up.
spec fn is_candidate<Id: Key>(
  id: Id,
  from: Id,
  record: Record<Id>,
  given_up: [GivenUpLink<Id>],
  limits: Limits,
) -> Bool {
  any at in 0..record.links.size {
    reaches(record, at, id, limits) and not is_given_up(from, record.links[at], given_up)
  }
}

// It can't get in: either it's too large, or it's kept out, in which case it may well be small
// enough to fit.
spec fn is_misfit<Id: Key + Copy>(
  id: Id,
  records: Map<Id, Record<Id>>,
  budget: Int,
  limits: Limits,
  excluded: Set<Id>,
  known: LinkCache<Id>,
) -> Bool {
  is_too_large(id, records, budget, limits, known) or is_kept_out(id, excluded, known)
}

// Its bundle would take the slice over its budget, or is over the limit.
spec fn is_too_large<Id: Key + Copy>(
  id: Id,
  records: Map<Id, Record<Id>>,
  budget: Int,
  limits: Limits,
  known: LinkCache<Id>,
) -> Bool {
  opaque
  need_more_than(budget, records.keys() + [id], known)
    or (limits.required is some(most) and need_more_than(most + 1, [id], known))
}

// The record's link at this position is optional or one-to-many, and the limits let it lead to
// `id`.
spec fn reaches<Id: Key>(record: Record<Id>, at: Int, id: Id, limits: Limits) -> Bool {
  0 <= at < record.links.size and match record.links[at] {
    :required(_, _) | :parts(_, _) => false
    :optional(_, target) => target == id
      and is_within(limits.optional, record.distance, optional_count(record.links[..at]))
    :one_to_many(_, targets) => any rank, target in targets {
      target == id and is_within(limits.one_to_many, record.distance, rank)
    }
  }
}

// A link or a target with `rank` others before it may be followed from this distance.
spec fn is_within(reach: Reach, distance: Int, rank: Int) -> Bool {
  not (reach.depth is some(depth) and distance >= depth)
    and not (reach.fan_out is some(fan_out) and rank >= fan_out)
}

spec fn optional_count<Id: Key>(links: [Link<Id>]) -> Int {
  links.count(link => link is :optional(_, _))
}

// ## Patience
// A link is given up only after as many misses in a row as the patience, and never has more.

// A link is given up only if a patience is set, and the link has used it all.
pub spec fn gives_up_only_after_misses<Id: Key + Copy>(
  given_up: [GivenUpLink<Id>],
  records: Map<Id, Record<Id>>,
  seeds: [Id],
  budget: Int,
  limits: Limits,
  excluded: Set<Id>,
  known: Map<Id, List<Link<Id>>>,
) -> Bool {
  every link in given_up {
    outlasts_patience(link, records, seeds, budget, limits, excluded, known)
  }
}

// Within the limits, the link leads to as many misfits as the patience, and to one more record.
// None of those is a seed, or is itself excluded.
spec fn outlasts_patience<Id: Key + Copy>(
  link: GivenUpLink<Id>,
  records: Map<Id, Record<Id>>,
  seeds: [Id],
  budget: Int,
  limits: Limits,
  excluded: Set<Id>,
  known: LinkCache<Id>,
) -> Bool {
  opaque
  limits.patience is some(patience) and records.has(link.from) and any ids: List<Id> {
    ids.size == patience + 1
      and (every id in ids { not seeds.has(id) and not excluded.has(id) })
      and are_targets(ids, link, records[link.from], limits)
      and every at in 0..patience { is_misfit(ids[at], records, budget, limits, excluded, known) }
  }
}

// These are different records, and this link of the source leads to each within the limits.
spec fn are_targets<Id: Key + Copy>(
  ids: [Id],
  link: GivenUpLink<Id>,
  source: Record<Id>,
  limits: Limits,
) -> Bool {
  opaque
  reason = Reason<Id>.one_to_many(link.from, link.name)
  has_no_repeats(ids) and every id in ids {
    explains(link.from, source, id, reason, source.distance + 1, limits)
  }
}

// A link is known only by its record and its name.
spec fn is_given_up<Id: Key>(from: Id, link: Link<Id>, given_up: [GivenUpLink<Id>]) -> Bool {
  link is :one_to_many(name, _)
    and any listed in given_up { listed.from == from and listed.name == name }
}

// How many of the latest tries through one link admitted nothing.
spec fn latest_misses() -> Int {
  misses_in_a_row(Chooser.admit_candidate.calls.map(call => call.result))
}

// A try's outcome is true if it admitted its candidate.
spec fn misses_in_a_row(outcomes: [Bool?]) -> Int {
  last = outcomes.last() else return 0
  if last == true { 0 } else { misses_in_a_row(outcomes[..outcomes.size - 1]) + 1 }
}

// ## Exclusions
// No excluded record is read, and a seed is kept out only if its bundle has one.

// None of the map's ids is excluded. Of a cache, it says that no excluded record has been read.
pub spec fn avoids<Id: Key, V>(found: Map<Id, V>, excluded: Set<Id>) -> Bool {
  every id, _ in found { not excluded.has(id) }
}

// By the links in `known`, each of these has an excluded record in its bundle.
pub spec fn are_kept_out<Id: Key + Copy>(
  ids: [Id],
  excluded: Set<Id>,
  known: Map<Id, List<Link<Id>>>,
) -> Bool {
  every id in ids { is_kept_out(id, excluded, known) }
}

// Its bundle has an excluded record, which may be itself.
spec fn is_kept_out<Id: Key + Copy>(id: Id, excluded: Set<Id>, known: LinkCache<Id>) -> Bool {
  opaque
  any other in excluded { is_needed(other, [id], known) }
}

// ## Loading
// Each record loads once, after what it refers to, and only loops load together.

// The steps load every record once, and none of them refers to a record that isn't there yet.
pub spec fn loads_safely<Id: Key + Copy>(steps: [Step<Id>], records: Map<Id, Record<Id>>) -> Bool {
  are_safe(steps, records) and every id, _ in records { is_loaded(id, steps) }
}

spec fn are_safe<Id: Key + Copy>(steps: [Step<Id>], records: Map<Id, Record<Id>>) -> Bool {
  every at, step in steps { is_safe(step, steps[..at], records) }
}

spec fn is_safe<Id: Key + Copy>(
  step: Step<Id>,
  earlier: [Step<Id>],
  records: Map<Id, Record<Id>>,
) -> Bool {
  opaque
  match step {
    :load(load) => can_load(load, [], earlier, records)
    :load_together(loads) => every at, load in loads {
      can_load(load, loads, earlier, records) and not is_among(load.id, loads[..at])
    }
    :fill_in(link) => is_loaded(link.from, earlier) and is_loaded(link.to, earlier)
  }
}

// It's a record of the slice that isn't loaded yet. What it requires was loaded `earlier`, or is
// `beside` it in its step. An optional link is left empty just if its target isn't loaded yet.
spec fn can_load<Id: Key + Copy>(
  load: Load<Id>,
  beside: [Load<Id>],
  earlier: [Step<Id>],
  records: Map<Id, Record<Id>>,
) -> Bool {
  records.has(load.id)
    and not is_loaded(load.id, earlier)
    and (every link in load.leave_empty { not is_loaded(link.to, earlier) })
    and every link in records[load.id].links {
      match link {
        :required(_, target) => is_loaded(target, earlier) or is_among(target, beside)
        :optional(name, target) =>
          is_loaded(target, earlier) or is_listed(load.leave_empty, name, target)
        :one_to_many(_, _) | :parts(_, _) => true
      }
    }
}

spec fn is_listed<Id: Key>(references: [Reference<Id>], name: Str, target: Id) -> Bool {
  any reference in references { reference.name == name and reference.to == target }
}

spec fn is_loaded<Id: Key + Copy>(id: Id, steps: [Step<Id>]) -> Bool {
  any step in steps { is_among(id, loads_of(step)) }
}

spec fn is_among<Id: Key>(id: Id, loads: [Load<Id>]) -> Bool {
  any load in loads { load.id == id }
}

spec fn loads_of<Id: Copy>(step: Step<Id>) -> [Load<Id>] {
  match step {
    :load(load) => [load]
    :load_together(loads) => loads
    :fill_in(_) => []
  }
}

// Records load together only if each requires all the others, directly or not. One that's alone in
// such a step requires itself.
pub spec fn joins_only_loops<Id: Key + Copy>(
  steps: [Step<Id>],
  records: Map<Id, Record<Id>>,
) -> Bool {
  every step in steps {
    if step is :load_together(loads) { is_true_loop(loads, records) }
  }
}

spec fn is_true_loop<Id: Key + Copy>(loads: [Load<Id>], records: Map<Id, Record<Id>>) -> Bool {
  if loads.size == 1 { return requires(records, loads[0].id, loads[0].id) }
  loads.size > 1 and every a in loads {
    every b in loads { depends_on(records, a.id, b.id) }
  }
}

// A chain of required links leads from one record to the other.
spec fn depends_on<Id: Key + Copy>(records: Map<Id, Record<Id>>, from: Id, to: Id) -> Bool {
  opaque
  any chain: Chain<Id> { is_chain(chain, records, from, to) }
}

spec data Chain<Id> { ids: List<Id> }

spec fn is_chain<Id: Key + Copy>(
  chain: Chain<Id>,
  records: Map<Id, Record<Id>>,
  from: Id,
  to: Id,
) -> Bool {
  chain.ids.first() == from
    and chain.ids.last() == to
    and every at in 1..chain.ids.size { requires(records, chain.ids[at - 1], chain.ids[at]) }
}

// One record of the slice has a required link to the other.
spec fn requires<Id: Key>(records: Map<Id, Record<Id>>, from: Id, to: Id) -> Bool {
  records.has(from) and is_required(to, records[from].links)
}

// One of these links is a required link to `id`.
spec fn is_required<Id: Key>(id: Id, links: [Link<Id>]) -> Bool {
  any link in links { link is :required(_, target) and target == id }
}

// ## Optional links
// Each one that's left empty is filled in later, or is listed as dropped.

// The steps fill in just the links that they left empty and that stay within the slice, once each.
pub spec fn fills_in_postponed<Id: Key + Copy>(
  steps: [Step<Id>],
  records: Map<Id, Record<Id>>,
) -> Bool {
  (every step in steps { leaves_real_links(step, records) })
    and links_filled_in(steps) == links_left_empty(steps).filter(link => records.has(link.to))
}

// This isn't a further promise, since it follows from `fills_in_postponed`. It's what that means
// for a user: when loading ends, no link has been made up, and none between two of the records is
// empty.
pub spec fn restores_links<Id: Key + Copy>(
  steps: [Step<Id>],
  records: Map<Id, Record<Id>>,
) -> Bool {
  every step in steps {
    (if step is :fill_in(link) { is_real(link, records) } else { true })
      and every load in loads_of(step) {
        every link in load.leave_empty {
          if records.has(link.to) { is_filled_in(link, steps) }
        }
      }
  }
}

// These are just the optional links that lead out of the slice.
pub spec fn are_links_out<Id: Key>(links: [Reference<Id>], records: Map<Id, Record<Id>>) -> Bool {
  every link: Reference<Id> {
    links.has(link) == (is_real(link, records) and not records.has(link.to))
  }
}

spec fn is_filled_in<Id: Key>(link: Reference<Id>, steps: [Step<Id>]) -> Bool {
  any step in steps { step is :fill_in(filled) and filled == link }
}

spec fn links_filled_in<Id: Copy>(steps: [Step<Id>]) -> [Reference<Id>] {
  steps.flat_map(step => if step is :fill_in(link) { [link] } else { [] })
}

// A record only leaves empty links that it really has.
spec fn leaves_real_links<Id: Key + Copy>(step: Step<Id>, records: Map<Id, Record<Id>>) -> Bool {
  every load in loads_of(step) {
    every link in load.leave_empty { link.from == load.id and is_real(link, records) }
  }
}

// A record of the slice really has this optional link.
spec fn is_real<Id: Key>(link: Reference<Id>, records: Map<Id, Record<Id>>) -> Bool {
  records.has(link.from) and is_optional(link, records[link.from].links)
}

spec fn is_optional<Id: Key>(reference: Reference<Id>, links: [Link<Id>]) -> Bool {
  any link in links {
    link is :optional(name, target) and name == reference.name and target == reference.to
  }
}

spec fn links_left_empty<Id: Copy>(steps: [Step<Id>]) -> [Reference<Id>] {
  steps.flat_map(step => left_empty_by(step))
}

spec fn left_empty_by<Id: Copy>(step: Step<Id>) -> [Reference<Id>] {
  loads_of(step).flat_map(load => load.leave_empty)
}

// ## Bundles
// Several sections need to say what a record's bundle is, even if it isn't in the slice. They go by
// `known`, which is some of the neighbor function's answers.

// Each of these lists of links is the one that the neighbor function gives.
pub spec fn is_true_cache<Id: Key, E>(
  cache: Map<Id, List<Link<Id>>>,
  neighbors: fn(Id) -> List<Link<Id>> fails E,
) -> Bool {
  every id, cached in cache { neighbors(id) returns links and links == cached }
}

// These are the records of the starts' bundles, once each and with nothing else.
spec fn is_closure<Id: Key>(ids: [Id], starts: [Id], known: LinkCache<Id>) -> Bool {
  opaque
  has_no_repeats(ids)
    and has_all(ids, starts)
    and is_closed(ids, known)
    and every id in ids { known.has(id) and is_needed(id, starts, known) }
}

// Any set of records that has the starts, and lacks no requirement or part, has this one.
spec fn is_needed<Id: Key>(id: Id, starts: [Id], known: LinkCache<Id>) -> Bool {
  opaque
  every ids: List<Id> {
    if has_all(ids, starts) and is_closed(ids, known) { ids.has(id) }
  }
}

// The starts' bundles together are more than `most` records.
spec fn need_more_than<Id: Key>(most: Int, starts: [Id], known: LinkCache<Id>) -> Bool {
  opaque
  every ids: List<Id> {
    if has_all(ids, starts) and is_closed(ids, known) { ids.size > most }
  }
}

// All the known requirements and parts of these records are among them.
spec fn is_closed<Id: Key>(ids: [Id], known: LinkCache<Id>) -> Bool {
  opaque
  every id in ids {
    if known.has(id) {
      every link in known[id] {
        match link {
          :required(_, target) => ids.has(target)
          :parts(_, targets) => has_all(ids, targets)
          :optional(_, _) | :one_to_many(_, _) => true
        }
      }
    }
  }
}

spec fn has_all<Id: Key>(ids: [Id], wanted: [Id]) -> Bool {
  every id in wanted { ids.has(id) }
}

spec fn has_no_repeats<Id: Key>(ids: [Id]) -> Bool {
  every late in 0..ids.size {
    every early in 0..late { ids[early] != ids[late] }
  }
}
