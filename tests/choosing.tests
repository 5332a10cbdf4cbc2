// Checks which records are chosen, against the rules in NOTES.md and against a plain model.

import slices { GivenUpLink, Limits, Link, Reach, Reason, Shortfall, Slice }
import ./worlds { Id, Sketch, World, crowded_world, random_world, shared_world }

test "a small world's slice keeps the rules" (sketch: Sketch) { check(sketch.world()) }

test "a larger world's slice keeps the rules" {
  for seed in 0..1000 { check(random_world(u64(seed))) }
}

test "a slice of long one-to-many links keeps the rules" {
  for seed in 0..300 { check(crowded_world(u64(seed))) }
}

test "a slice with parts keeps the rules" {
  for seed in u64(0)..700 { check(random_world(seed).with_parts(seed)) }
  for seed in u64(0)..300 { check(crowded_world(seed).with_parts(seed)) }
}

test "a small world's slice with exclusions keeps the rules" (sketch: Sketch, excluded: List<Id>) {
  check(World { ..sketch.world(), excluded: excluded.map(id => Int(id)) })
}

test "a larger world's slice with exclusions keeps the rules" {
  for seed in u64(0)..300 {
    for world in [random_world(seed), crowded_world(seed), crowded_world(seed).with_parts(seed)] {
      check(world.with_exclusions(seed))
    }
  }
}

// Only these have enough large bundles for a search to rely on what earlier ones found.
test "a slice whose candidates share a large bundle keeps the rules" {
  set_time_limit(120s)
  for seed in u64(0)..150 { _ = checked_slice(shared_world(seed)) }
  for seed in u64(150)..200 { _ = checked_slice(shared_world(seed).with_exclusions(seed)) }
}

// This uses no model.
test "excluding ids that don't exist changes nothing" {
  for seed in u64(0)..300 {
    world = crowded_world(seed).with_parts(seed)
    expect_same(World { ..world, excluded: [-1, world.links.size] }.slice(), world.slice())
  }
}

// Checks the world with patience off, and with each patience that's small enough to matter.
fn check(world: World) {
  patient = checked_slice(with_patience(world, none))
  for patience in 0..=3 {
    slice = checked_slice(with_patience(world, patience))
    if slice.given_up_links.is_empty() { expect_same(slice, patient) }
  }
}

fn with_patience(world: World, patience: Size?) -> World {
  World { ..world, limits: Limits { ..world.limits, patience } }
}

fn expect_same(a: Slice<Int>, b: Slice<Int>) {
  expect a.records == b.records and a.records.keys() == b.records.keys()
  expect a.refused_seeds == b.refused_seeds and a.refused_seeds.keys() == b.refused_seeds.keys()
  expect a.kept_out_seeds == b.kept_out_seeds and a.given_up_links == b.given_up_links
  expect a.loading_order == b.loading_order and a.dropped_links == b.dropped_links
}

fn checked_slice(world: World) -> Slice<Int> {
  var asked = List<Int>()
  slice = slices.extract(world.seeds, world.budget, id => {
    asked.push(id)
    world.links[id]
  }, world.limits, world.excluded)

  expect not world.excluded.any(id => slice.records.has(id))
  expect slice.records.size <= world.budget
  for id, record in slice.records {
    expect record.links == world.links[id]
    expect world.required(id).all(target => slice.records.has(target))
    expect world.parts(id).all(target => slice.records.has(target))
    check_reason(world, slice, id)
  }

  model = model_of(world, slice)
  check_seeds(world, slice, model)
  check_bundles(world, slice)
  check_candidates(slice, model)
  check_nothing_is_missed(world, slice)
  check_reads(world, model, asked)
  slice
}

fn check_seeds(world: World, slice: Slice<Int>, model: Model) {
  expect slice.refused_seeds == model.refused and slice.kept_out_seeds == model.kept_out
  expect Set.of(slice.records.filter((_, record) => record.distance == 0).keys()) == model.seeded
  for seed in world.seeds {
    expect slice.records.has(seed) != (model.refused.has(seed) or model.kept_out.has(seed))
  }
}

fn check_candidates(slice: Slice<Int>, model: Model) {
  expect Set.of(slice.records.keys()) == model.admitted
  expect slice.given_up_links == model.given_up
}

fn check_reads(world: World, model: Model, asked: [Int]) {
  // Nothing is read twice, and nothing that's excluded is read at all.
  expect Set.of(asked).size == asked.size
  expect not asked.any(id => world.excluded.has(id))

  // Each other seed and each target that's tried is read, and nothing outside their bundles.
  starts = model.tries.map(attempt => attempt.start).filter(id => not world.excluded.has(id))
  expect starts.all(id => asked.has(id))
  in_bundles = Set.of(starts.flat_map(id => world.bundle(id).keys()))
  expect asked.all(id => in_bundles.has(id))

  // What searches remember may spare a read, but never adds one.
  without_memory = Set.of(model.tries.flat_map(attempt => plain_reads(world, attempt)))
  expect asked.all(id => without_memory.has(id))
}

// What a search reads if it remembers nothing of those before it. It goes breadth first, and stops
// once it knows of an excluded record, or of more than `room` new ones.
fn plain_reads(world: World, attempt: Try) -> List<Int> {
  Try { start, admitted, room } = attempt
  var known = Set.of([start]), done: Size = 0
  while done < known.size <= room and not world.excluded.any(id => known.has(id)) {
    for link in world.links[known.key_at(done)] {
      if link is :required(_, target) and not admitted.has(target) { known.add(target) }
      if link is :parts(_, targets) { known.extend(targets.filter(id => not admitted.has(id))) }
    }

    done += 1
  }

  copy known.keys()[..done]
}

// The slice is one bundle after another, each of them breadth first from a seed or a candidate.
// This queues every link's target, and skips those that are there by the time it gets to them.
fn check_bundles(world: World, slice: Slice<Int>) {
  var reasons = Map<Int, Reason<Int>>()
  for first, record in slice.records {
    if reasons.has(first) { continue }
    expect record.reason is :seed | :optional(_, _) | :one_to_many(_, _)

    var queue = Deque<(Int, Reason<Int>)>()
    queue.push_back((first, record.reason))
    while queue.pop_front() is some((id, reason)) {
      if reasons.has(id) { continue }
      reasons[id] = if world.seeds.has(id) { :seed } else { reason }
      for link in world.links[id] {
        if link is :required(name, target) { queue.push_back((target, :required(id, name))) }
        if link is :parts(name, targets) {
          for target in targets { queue.push_back((target, :part(id, name))) }
        }
      }
    }
  }

  expect slice.records.keys() == reasons.keys()
  expect slice.records.values().map(record => record.reason) == reasons.values()
}

fn targets_in_reach(world: World, slice: Slice<Int>, id: Int, link: Link<Int>) -> List<Int> {
  match link {
    :optional(name, target) if optional_in_reach(world, slice, id).has((name, target)) => [target]
    :one_to_many(_, targets) =>
      in_reach(targets, world.limits.one_to_many, slice.records[id].distance)
    else => []
  }
}

fn check_reason(world: World, slice: Slice<Int>, id: Int) {
  record = slice.records[id]
  expect (record.reason is :seed) == world.seeds.has(id)

  (from, is_true, added_distance) = match record.reason {
    :seed => return
    :required(from, name) => (from, world.links[from].has(:required(name, id)), 0)
    :optional(from, name) => (from, optional_in_reach(world, slice, from).has((name, id)), 1)
    :one_to_many(from, name) => (from, many_in_reach(world, slice, from).has((name, id)), 1)
    :part(from, name) => (from, world.links[from].any(link => lists_part(link, name, id)), 0)
  }

  expect is_true
  expect record.distance == slice.records[from].distance + added_distance

  // Since each reason names an earlier record, they all lead back to a seed.
  earlier = slice.records.keys()[..slice.records.position(id) else panic("it's a record")]
  expect earlier.has(from)
  expect earlier.all(other => slice.records[other].distance <= record.distance)
  if added_distance == 1 and world.limits.required is some(most) {
    expect world.bundle(id).difference(Set.of(earlier)).size - 1 <= most
  }
}

fn lists_part(link: Link<Int>, name: Str, id: Int) -> Bool {
  link is :parts(named, targets) and named == name and targets.has(id)
}

// A target that's within the limits, by a link that wasn't given up, is left out only if it's too
// large or kept out. Without a limit on required records, one that's in the slice is as near as its
// nearest such link makes it.
fn check_nothing_is_missed(world: World, slice: Slice<Int>) {
  included = Set.of(slice.records.keys())
  for id, record in slice.records {
    many = many_in_reach(world, slice, id)
      .filter(((name, _)) => not slice.given_up_links.has(GivenUpLink { from: id, name }))

    for (_, target) in optional_in_reach(world, slice, id) + many {
      bundle = world.bundle(target)
      if world.limits.required is some(most) and bundle.size - 1 > most { continue }
      if included.has(target) {
        expect slice.records[target].distance <= record.distance + 1
      } else {
        expect bundle.union(included).size > world.budget or world.keeps_out(target)
      }
    }
  }
}

fn optional_in_reach(world: World, slice: Slice<Int>, id: Int) -> List<(Text, Int)> {
  in_reach(world.optional(id), world.limits.optional, slice.records[id].distance)
}

fn many_in_reach(world: World, slice: Slice<Int>, id: Int) -> List<(Text, Int)> {
  var found = List<(Text, Int)>()
  for link in world.links[id] {
    :one_to_many(name, targets) = link else continue
    named = targets.map(target => (copy name, target))
    found.append(in_reach(named, world.limits.one_to_many, slice.records[id].distance))
  }

  found
}

fn in_reach<T: Copy + Owned>(targets: [T], reach: Reach, distance: Int) -> List<T> {
  if reach.depth is some(depth) and distance >= depth { return [] }
  copy targets.first_items(reach.fan_out else targets.size)
}

// A plain model of which records get in. It works on whole sets.
data Model {
  admitted: Set<Int> = Set(),
  // What had been admitted once the seeds had been tried.
  seeded: Set<Int> = Set(),
  refused: Map<Int, Shortfall> = Map(),
  kept_out: List<Int> = [],
  given_up: List<GivenUpLink<Int>> = [],
  tries: List<Try> = [],
}

// One try of a seed or a candidate: what had been admitted by then, and how many new records may be
// looked at. A seed's bundle may be read to its end.
data Try { start: Int, admitted: Set<Int>, room: Int }

// The model takes only the order of the records and their distances from the slice.
// `check_bundles` and `check_reason` check those.
fn model_of(world: World, slice: Slice<Int>) -> Model {
  var model = Model {}
  for seed in world.seeds { model.try_seed(world, seed) }
  model.seeded = model.admitted
  for from, _ in slice.records {
    for link in world.links[from] {
      model.follow(world, from, link, targets_in_reach(world, slice, from, link))
    }
  }

  model
}

fn Model.try_seed(edit self, world: World, seed: Int) {
  @tries.push(Try { start: seed, admitted: @admitted, room: world.links.size })
  bundle = world.bundle(seed)
  missing = bundle.difference(@admitted).size
  room = world.budget - @admitted.size
  if world.keeps_out(seed) {
    @kept_out.push_unique(seed)
  } else if missing <= room {
    @admitted.add_all(bundle)
  } else if not @refused.has(seed) {
    @refused[seed] = Shortfall { size: bundle.size, missing, room }
  }
}

// Gives each target one try, unless it's excluded, has had its try, or the link is given up.
fn Model.follow(edit self, world: World, from: Int, link: Link<Int>, targets: [Int]) {
  var fits = List<Bool>()  // How each try through this link ended.
  for target in targets {
    if world.excluded.has(target) or @tries.any(attempt => attempt.start == target) { continue }
    if @admitted.size == world.budget or @admitted.has(target) { continue }
    if link is :one_to_many(name, _) and ends_in_misses(fits, world.limits.patience) {
      @given_up.push(GivenUpLink { from, name })
      return
    }

    fits.push(@try_candidate(world, target))
  }
}

fn ends_in_misses(fits: [Bool], patience: Size?) -> Bool {
  patience is some(count) and fits.last_items(count) == List.filled(count, false)
}

fn Model.try_candidate(edit self, world: World, candidate: Int) -> Bool {
  room = min(world.budget - @admitted.size, (world.limits.required else world.budget) + 1)
  @tries.push(Try { start: candidate, admitted: @admitted, room })
  if world.keeps_out(candidate) { return false }
  missing = world.bundle(candidate).difference(@admitted)
  if world.limits.required is some(most) and missing.size - 1 > most { return false }
  if @admitted.size + missing.size > world.budget { return false }
  @admitted.add_all(missing)
  true
}
