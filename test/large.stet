// Takes slices of 200,000 records, in shapes that would expose recursion or quadratic work.

import slices { Limits, Link, Slice }

const size = 200_000

// Each shape takes under a second, and would take minutes if its work were quadratic.
const time_limit = 30s

fn timed(
  shape: Str,
  seeds: [Int],
  budget: Size,
  neighbors: fn(Int) -> List<Link<Int>>,
  limits: Limits = Limits {},
  excluded: [Int] = [],
) -> Slice<Int> {
  start = Clock.monotonic()
  slice = slices.extract(seeds, budget, neighbors, limits, excluded)
  elapsed = Clock.monotonic() - start
  Console.print("{shape}: {elapsed}")
  if elapsed > time_limit { panic("{shape} took {elapsed}") }
  slice
}

fn require_equal(what: Str, found: Int, expected: Int) {
  if found != expected { panic("{what} was {found}, and not {expected}") }
}

fn chain(id: Int) -> List<Link<Int>> {
  if id + 1 < size { [:required("next", id + 1)] } else { [] }
}

// Each of the seed's candidates requires record 0, and `beyond` makes that too large. The links are
// cached after the first, so only the time shows whether the limit cuts each search short.
fn pass_over_many(shape: Str, beyond: fn(Int) -> List<Link<Int>>) {
  slice = timed(
    shape,
    [-1],
    size,
    id => {
      if id >= 0 { return beyond(id) }
      if id < -1 { return [:required("needs", 0)] }
      [:one_to_many("candidates", List.filled_by(20_000, rank => -2 - rank))]
    },
    Limits { required: 3, patience: none },
  )

  require_equal("the records with {shape}", slice.records.size, 1)
}

// Each of a million children needs a record of its own, so none fits the last place.
fn fill_last_place() {
  var calls = 0
  slice = timed("a million children that don't fit", [0], 10, id => {
    calls += 1
    if id == 0 {
      return [:one_to_many("lines", List.filled_by(1_000_000, rank => rank + 1))]
    }

    if id > 0 { [:required("head", 0), :required("product", -id)] } else { [] }
  })

  require_equal("the calls for a million children", calls, 109)
  require_equal("the parent's links given up", slice.given_up_links.size, 1)
}

// Record -1 leads to 0, which has a million parts, and then to -2, which has none.
fn million_parts(id: Int) -> List<Link<Int>> {
  if id == -1 { return [:one_to_many("things", [0, -2])] }
  if id == 0 {
    [:parts("pieces", List.filled_by(1_000_000, rank => rank + 1))]
  } else {
    []
  }
}

fn try_million_parts() {
  var asked = List<Int>()
  passed = timed("a candidate with a million parts", [-1], 10, id => {
    asked.push(id)
    million_parts(id)
  })

  if passed.records.keys() != [-1, -2] { panic("the slice was {passed.records.keys()}") }
  require_equal("the calls for a million parts", asked.size, 3)

  refused = timed("a seed whose million parts don't fit", [0], 10, million_parts)
  require_equal("the records without the seed", refused.records.size, 0)
  require_equal("the size with parts", refused.refused_seeds[0].size, 1_000_001)
  require_equal("the missing records", refused.refused_seeds[0].missing, 1_000_001)
  require_equal("the room", refused.refused_seeds[0].room, 10)

  whole = timed("a seed whose million parts just fit", [0], 1_000_001, million_parts)
  require_equal("the steps for a million parts", whole.loading_order.size, 1_000_001)
}

fn exclude_half(children: List<Int>) {
  var calls = 0
  slice = timed("children of whom half are excluded", [-1], size + 1, id => {
    calls += 1
    if id < 0 { [:one_to_many("children", children)] } else { [] }
  }, excluded: children[..size / 2])

  if slice.records.keys() != [-1] + children[size / 2..] { panic("the wrong children got in") }
  require_equal("the calls with half excluded", calls, 100_001)
  require_equal("the links given up with half excluded", slice.given_up_links.size, 0)
}

fn keep_seeds_out(everyone: [Int]) {
  named = timed("seeds that are all excluded", everyone, size, chain, excluded: everyone)
  require_equal("the excluded seeds", named.kept_out_seeds.size, size)

  owned = timed(
    "seeds with an excluded owner",
    everyone,
    size,
    _ => [:required("owner", -1)],
    excluded: [-1],
  )
  require_equal("the seeds kept out with their owner", owned.kept_out_seeds.size, size)

  far = timed("a chain whose last record is excluded", [0], 10, chain, excluded: [size - 1])
  require_equal("the chain's seeds kept out", far.kept_out_seeds.size, 1)
  require_equal("the chain's seeds refused", far.refused_seeds.size, 0)
}

fn main() {
  everyone = List.filled_by(size, id => id)

  long = timed("a required chain", [0], size, chain)
  require_equal("the chain's steps", long.loading_order.size, size)

  refused = timed("a seed that doesn't fit", [0], 10, chain)
  require_equal("the seed's size", refused.refused_seeds[0].size, size)

  seeded = timed("every record as a seed", everyone.reversed(), size, chain)
  require_equal("the seeds admitted", seeded.records.size, size)

  heavy = timed("a candidate that just fits", [-1], size + 1, id => {
    if id < 0 { [:optional("chain", 0)] } else { chain(id) }
  })

  require_equal("the records with the candidate", heavy.records.size, size + 1)

  knot = timed("a required ring", [0], size, id => [:required("next", (id + 1) % size)])
  require_equal("the required ring's steps", knot.loading_order.size, 1)

  ring = timed("an optional ring", [0], size, id => [:optional("next", (id + 1) % size)])
  require_equal("the optional ring's steps", ring.loading_order.size, size + 1)

  family = timed("one parent", [0], size, id => {
    if id == 0 { [:one_to_many("children", everyone)] } else { [:required("parent", 0)] }
  })

  require_equal("the family's steps", family.loading_order.size, size)

  hub = timed("one record with a loop through each other", [0], size, id => {
    if id == 0 { everyone.map(other => :optional("spoke", other)) } else { [:required("hub", 0)] }
  })

  require_equal("the hub's steps", hub.loading_order.size, 2 * size)

  web = timed("an endless web", [1], size, id => [
    :required("parent", id / 2),
    :optional("friend", (id * 7919 + 1) % 1_000_003),
    :one_to_many("children", [id * 2, id * 2 + 1]),
  ])

  require_equal("the web's records", web.records.size, size)

  impatient = timed(
    "a link given up at each record",
    everyone,
    size + 1,
    _ => [:one_to_many("others", [-1])],
    Limits { patience: 0 },
  )

  require_equal("the links given up", impatient.given_up_links.size, size)

  order = timed("parts that require their owner", [size - 1], size, id => {
    if id == 0 { [:parts("lines", everyone)] } else { [:required("order", 0)] }
  })

  require_equal("the order's steps", order.loading_order.size, size)

  nested = timed("a ring of parts", [0], size, id => [:parts("next", [(id + 1) % size])])
  require_equal("the steps for a ring of parts", nested.loading_order.size, size)

  exclude_half(everyone)
  keep_seeds_out(everyone)
  try_million_parts()
  fill_last_place()
  pass_over_many("candidates that require a record with many parts", _ => [:parts("all", everyone)])
  pass_over_many("candidates that require a long chain", chain)
  pass_over_many("candidates that require a wide record", _ => {
    everyone.map(other => :required("part", other))
  })
}
