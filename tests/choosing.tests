// Checks which records are chosen, against the rules in NOTES.md and against a plain model.

import slices { Reach, Shortfall, Slice }
import ./worlds { Sketch, World, random_world }

test "a small world's slice keeps the rules" (sketch: Sketch) { check(sketch.world()) }

test "a larger world's slice keeps the rules" {
  for seed in 0..1000 { check(random_world(u64(seed))) }
}

fn check(world: World) {
  var asked = List<Int>()
  slice = slices.extract(world.seeds, world.budget, id => {
    asked.push(id)
    world.links[id]
  }, world.limits)

  expect slice.records.size <= world.budget
  for id, record in slice.records {
    expect record.links == world.links[id]
    expect world.required(id).all(target => slice.records.has(target))
    check_reason(world, slice, id)
  }

  check_seeds(world, slice)
  check_candidates(world, slice)
  check_nothing_is_missed(world, slice)
  check_reads(world, slice, asked)
}

// Only the seeds, the targets in reach and what those require are read, and none of them twice.
fn check_reads(world: World, slice: Slice<Int>, asked: [Int]) {
  starts = world.seeds + slice.records.keys().flat_map(id => targets_in_reach(world, slice, id))
  allowed = Set.of(starts.flat_map(id => world.bundle(id).keys()))
  expect asked.all(id => allowed.has(id))
  expect Set.of(asked).size == asked.size
}

// The model tries each seed in turn on whole sets.
fn check_seeds(world: World, slice: Slice<Int>) {
  var admitted = Set<Int>(), refused = Map<Int, Shortfall>()
  for seed in world.seeds {
    bundle = world.bundle(seed)
    missing = bundle.difference(admitted).size
    room = world.budget - admitted.size
    if missing <= room {
      admitted.add_all(bundle)
    } else if not refused.has(seed) {
      refused[seed] = Shortfall { size: bundle.size, missing, room }
    }
  }

  expect slice.refused_seeds == refused
  expect Set.of(slice.records.filter((_, record) => record.distance == 0).keys()) == admitted
  expect world.seeds.all(seed => slice.records.has(seed) != refused.has(seed))
}

// The model starts from what the seeds brought, and gives each target in reach one try.
fn check_candidates(world: World, slice: Slice<Int>) {
  var admitted = Set.of(slice.records.filter((_, record) => record.distance == 0).keys())
  candidates = Set.of(slice.records.keys().flat_map(id => targets_in_reach(world, slice, id)))
  for candidate in candidates {
    missing = world.bundle(candidate).difference(admitted)
    if world.limits.required is some(most) and missing.size - 1 > most { continue }
    if admitted.size + missing.size <= world.budget { admitted.add_all(missing) }
  }

  expect Set.of(slice.records.keys()) == admitted
}

fn targets_in_reach(world: World, slice: Slice<Int>, id: Int) -> List<Int> {
  optional = optional_in_reach(world, slice, id)
  world.links[id].flat_map(link => match link {
    :optional(name, target) if optional.has((name, target)) => [target]
    :one_to_many(_, targets) =>
      in_reach(targets, world.limits.one_to_many, slice.records[id].distance)
    else => List<Int>()
  })
}

fn check_reason(world: World, slice: Slice<Int>, id: Int) {
  record = slice.records[id]
  expect (record.reason is :seed) == world.seeds.has(id)

  (from, is_true, added_distance) = match record.reason {
    :seed => return
    :required(from, name) => (from, world.links[from].has(:required(name, id)), 0)
    :optional(from, name) => (from, optional_in_reach(world, slice, from).has((name, id)), 1)
    :one_to_many(from, name) => (from, many_in_reach(world, slice, from).has((name, id)), 1)
  }

  expect is_true
  expect record.distance == slice.records[from].distance + added_distance

  // Since each reason names an earlier record, they all lead back to a seed.
  earlier = slice.records.keys()[..slice.records.position(id) else panic("it's a record")]
  expect earlier.has(from)
  expect earlier.all(other => slice.records[other].distance <= record.distance)
  if added_distance == 1 and world.limits.required is some(most) {
    expect world.bundle(id).difference(Set.of(earlier)).size - 1 <= most
  }
}

// A target that's within the limits is left out only if it's too large. Without a limit on required
// records, it's either too large or as near as its nearest link makes it.
fn check_nothing_is_missed(world: World, slice: Slice<Int>) {
  included = Set.of(slice.records.keys())
  for id, record in slice.records {
    for (_, target) in optional_in_reach(world, slice, id) + many_in_reach(world, slice, id) {
      bundle = world.bundle(target)
      if world.limits.required is some(most) and bundle.size - 1 > most { continue }
      if included.has(target) {
        expect slice.records[target].distance <= record.distance + 1
      } else {
        expect bundle.union(included).size > world.budget
      }
    }
  }
}

fn optional_in_reach(world: World, slice: Slice<Int>, id: Int) -> List<(Text, Int)> {
  in_reach(world.optional(id), world.limits.optional, slice.records[id].distance)
}

fn many_in_reach(world: World, slice: Slice<Int>, id: Int) -> List<(Text, Int)> {
  var found = List<(Text, Int)>()
  for link in world.links[id] {
    :one_to_many(name, targets) = link else continue
    named = targets.map(target => (copy name, target))
    found.append(in_reach(named, world.limits.one_to_many, slice.records[id].distance))
  }

  found
}

fn in_reach<T: Copy + Owned>(targets: [T], reach: Reach, distance: Int) -> List<T> {
  if reach.depth is some(depth) and distance >= depth { return [] }
  copy targets.first_items(reach.fan_out else targets.size)
}
