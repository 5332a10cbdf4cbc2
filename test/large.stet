// Takes slices of 200,000 records or more, in which every record that's tried gets in. The shapes
// would expose recursion or quadratic work. timing.stet says where a new shape belongs.

import slices { Limits, Link }
import ./timing { require_equal, timed }

const size = 200_000

fn everyone() -> List<Int> { List.filled_by(size, id => id) }

fn chain(id: Int) -> List<Link<Int>> {
  if id + 1 < size { [:required("next", id + 1)] } else { [] }
}

fn chains() {
  long = timed("a required chain", [0], size, chain).slice
  require_equal("the chain's steps", long.loading_order.size, size)

  seeded = timed("every record as a seed", everyone().reversed(), size, chain).slice
  require_equal("the seeds admitted", seeded.records.size, size)

  heavy = timed("a candidate that just fits", [-1], size + 1, id => {
    if id < 0 { [:optional("chain", 0)] } else { chain(id) }
  })

  require_equal("the records with the candidate", heavy.slice.records.size, size + 1)
}

fn rings() {
  knot = timed("a required ring", [0], size, id => [:required("next", (id + 1) % size)]).slice
  require_equal("the required ring's steps", knot.loading_order.size, 1)

  ring = timed("an optional ring", [0], size, id => [:optional("next", (id + 1) % size)]).slice
  require_equal("the optional ring's steps", ring.loading_order.size, size + 1)

  nested = timed("a ring of parts", [0], size, id => [:parts("next", [(id + 1) % size])]).slice
  require_equal("the steps for a ring of parts", nested.loading_order.size, size)
}

// One record links to all of the others.
fn stars() {
  family = timed("one parent", [0], size, id => {
    if id == 0 { [:one_to_many("children", everyone())] } else { [:required("parent", 0)] }
  })

  require_equal("the family's steps", family.slice.loading_order.size, size)

  hub = timed("one record with a loop through each other", [0], size, id => {
    if id == 0 { everyone().map(other => :optional("spoke", other)) } else { [:required("hub", 0)] }
  })

  require_equal("the hub's steps", hub.slice.loading_order.size, 2 * size)

  order = timed("parts that require their owner", [size - 1], size, id => {
    if id == 0 { [:parts("lines", everyone())] } else { [:required("order", 0)] }
  })

  require_equal("the order's steps", order.slice.loading_order.size, size)

  whole = timed("a seed whose million parts just fit", [0], 1_000_001, id => {
    if id == 0 {
      [:parts("pieces", List.filled_by(1_000_000, rank => rank + 1))]
    } else {
      []
    }
  })

  require_equal("the steps for a million parts", whole.slice.loading_order.size, 1_000_001)
}

fn endless_web() {
  web = timed("an endless web", [1], size, id => [
    :required("parent", id / 2),
    :optional("friend", (id * 7919 + 1) % 1_000_003),
    :one_to_many("children", [id * 2, id * 2 + 1]),
  ])

  require_equal("the web's records", web.slice.records.size, size)
}

fn main() {
  chains()
  rings()
  stars()
  endless_web()
}
