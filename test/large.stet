// Takes slices of 200,000 records, in shapes that would expose recursion or quadratic work.

import slices { Link, Slice }

const size = 200_000

fn timed(
  shape: Str,
  seeds: [Int],
  budget: Size,
  neighbors: fn(Int) -> List<Link<Int>>,
) -> Slice<Int> {
  start = Clock.monotonic()
  slice = slices.extract(seeds, budget, neighbors)
  Console.print("{shape}: {Clock.monotonic() - start}")
  slice
}

fn require_equal(what: Str, found: Int, expected: Int) {
  if found != expected { panic("{what} was {found}, and not {expected}") }
}

fn chain(id: Int) -> List<Link<Int>> {
  if id + 1 < size { [:required("next", id + 1)] } else { [] }
}

fn main() {
  everyone = List.filled_by(size, id => id)

  long = timed("a required chain", [0], size, chain)
  require_equal("the chain's steps", long.loading_order.size, size)

  refused = timed("a seed that doesn't fit", [0], 10, chain)
  require_equal("the seed's size", refused.refused_seeds[0].size, size)

  seeded = timed("every record as a seed", everyone.reversed(), size, chain)
  require_equal("the seeds admitted", seeded.records.size, size)

  knot = timed("a required ring", [0], size, id => [:required("next", (id + 1) % size)])
  require_equal("the required ring's steps", knot.loading_order.size, 1)

  ring = timed("an optional ring", [0], size, id => [:optional("next", (id + 1) % size)])
  require_equal("the optional ring's steps", ring.loading_order.size, size + 1)

  family = timed("one parent", [0], size, id => {
    if id == 0 { [:one_to_many("children", everyone)] } else { [:required("parent", 0)] }
  })

  require_equal("the family's steps", family.loading_order.size, size)

  hub = timed("one record with a loop through each other", [0], size, id => {
    if id == 0 { everyone.map(other => :optional("spoke", other)) } else { [:required("hub", 0)] }
  })

  require_equal("the hub's steps", hub.loading_order.size, 2 * size)

  web = timed("an endless web", [1], size, id => [
    :required("parent", id / 2),
    :optional("friend", (id * 7919 + 1) % 1_000_003),
    :one_to_many("children", [id * 2, id * 2 + 1]),
  ])

  require_equal("the web's records", web.records.size, size)
}
