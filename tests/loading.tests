// Follows loading orders on a pretend database, which checks its links after every step.

import slices { Reference, Slice }
import ./worlds { Sketch, World, random_world, reached }

test "a small world's slice loads" (sketch: Sketch) { check(sketch.world()) }

test "a larger world's slice loads" {
  for seed in 0..1000 { check(random_world(u64(seed))) }
}

test "a slice with parts loads" {
  for seed in u64(0)..1000 { check(random_world(seed).with_parts(seed)) }
}

test "a slice with exclusions loads" {
  for seed in u64(0)..1000 {
    check(random_world(seed).with_parts(seed).with_exclusions(seed))
  }
}

test "every graph of three records loads" {
  for shape in 0..3.pow(9) { check(three_records(shape)) }
}

// If parts links counted, they'd put every other link on a loop. `check` doesn't count them.
test "no graph of three records loads together or postpones a link because of parts" {
  for shape in 0..3.pow(9) {
    var world = three_records(shape)
    for edit links in world.links { links.push(:parts("all", [0, 1, 2])) }
    check(world)
  }
}

// Each of the nine possible links among three records is absent, required or optional.
fn three_records(shape: Int) -> World {
  var world = World { links: [[], [], []], seeds: [0, 1, 2], budget: 3, limits: slices.Limits {} }
  for pair in 0..9 {
    match shape / 3.pow(pair) % 3 {
      0 => {}
      1 => world.links[pair / 3].push(:required("link", pair % 3))
      else => world.links[pair / 3].push(:optional("link", pair % 3))
    }
  }

  world
}

fn check(world: World) {
  slice = world.slice()
  var rows = Set<Int>(), links = List<Reference<Int>>()
  for step in slice.loading_order {
    for load in step.loads() {
      expect rows.add(load.id)
      all_links = optional_links(world, load.id)
      expect load.leave_empty.all(link => all_links.has(link))
      links.append(all_links.filter(link => not load.leave_empty.has(link)))
    }

    match step {
      :load(load) => expect not world.required(load.id).has(load.id)
      :load_together(loads) => check_is_one_loop(world, loads.map(load => load.id))
      :fill_in(link) => {
        expect leads_to(world, slice, link.to, link.from)  // It's postponed only if it's on a loop.
        links.push(link)
      }
    }

    expect rows.all(id => world.required(id).all(target => rows.has(target)))
    expect links.all(link => rows.has(link.from) and rows.has(link.to))
  }

  expect slice.loading_order.map(step => step is :fill_in(_)).is_sorted()  // Fill-ins come last.
  expect rows == Set.of(slice.records.keys())
  original = slice.records.keys().flat_map(id => optional_links(world, id))
  expect in_order(links) == in_order(original.filter(link => rows.has(link.to)))
  expect slice.dropped_links == original.filter(link => not rows.has(link.to))
}

// Only required links count here, and not parts links.
fn check_is_one_loop(world: World, ids: [Int]) {
  expect not ids.is_empty()
  for id in ids {
    reachable =
      world.required(id).flat_map(target => reached(target, from => world.required(from)).keys())
    expect ids.all(other => reachable.has(other))
  }
}

fn optional_links(world: World, id: Int) -> List<Reference<Int>> {
  world.optional(id).map(((name, to)) => Reference { from: id, name, to })
}

fn leads_to(world: World, slice: Slice<Int>, start: Int, goal: Int) -> Bool {
  reached(start, id => {
    targets = world.required(id) + world.optional(id).map(link => link.1)
    targets.filter(target => slice.records.has(target))
  }).has(goal)
}

fn in_order(links: [Reference<Int>]) -> List<Reference<Int>> {
  links.sorted_by(link => (link.from, link.to, link.name[..]))
}
