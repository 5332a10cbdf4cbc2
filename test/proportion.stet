// Leaving records out should take about as long as admitting them would. This tries each way of
// putting together a large core, many records that lead into it, and a reason for it to stay out.
// timing.stet says where a new shape belongs.

import random
import slices { Limits, Link }
import ./timing { require_equal, timed }

// The number of records that are tried. The core has three times as many.
const size = 10_000
const core_size = 3 * size

// The core is records 0 to `top`, and the bundle of each of its last `size` records has record 0.
const top = core_size - 1

type Core = chain | ladder | parts | parts_with_products

// Where in the core each record that's tried leads, in the order that they're tried.
type Entries = all_at_top | rising | falling | shuffled

// What lies between a record that's tried and the core.
type Bridge = nothing | own_record | own_and_shared_records

// It's less than any bundle that's tried, and more than the longest list of `parts_with_products`.
const room = size * 7 / 4

data Call {
  seeds: List<Int> = [-1],
  budget: Size = 10 * size,
  required: Size? = none,
  excluded: List<Int> = [],
}

// A record's id is its position.
type Database = List<List<Link<Int>>>

data Shape { name: Text, database: Database, tried: List<Int> }

fn core_links(core: Core, id: Int) -> List<Link<Int>> {
  half = core_size / 2
  match core {
    :chain => if id > 0 { [:required("previous", id - 1)] } else { [] }
    :ladder => if id > 1 { [:required("previous", id - 1), :required("older", id - 2)] } else { [] }
    :parts if id == top => [:parts("all", List.filled_by(top, at => top - 1 - at))]
    :parts => [:required("owner", top)]
    :parts_with_products if id == top => [:parts("all", List.filled_by(half, at => top - at))]
    :parts_with_products if id >= half => [:required("owner", top), :required("product", id - half)]
    :parts_with_products => []
  }
}

fn entry_ids(entries: Entries) -> List<Int> {
  var ids = List.filled_by(size, at => core_size - size + at), rng = random.new(1)
  match entries {
    :all_at_top => return List.filled(size, top)
    :rising => {}
    :falling => ids.reverse()
    :shuffled => rng.shuffle(edit ids)
  }

  ids
}

// Returns the new record's id.
fn add(edit database: Database, take links: List<Link<Int>>) -> Int {
  database.push(links)
  database.size - 1
}

fn shape_of(core: Core, entries: Entries, bridge: Bridge) -> Shape {
  var database = List.filled_by(core_size, id => core_links(core, id))
  currency = add(edit database, [])
  tried = entry_ids(entries).map(entry => match bridge {
    :nothing => entry
    :own_record => add(edit database, [:required("entry", entry)])
    :own_and_shared_records => {
      line = add(edit database, [:required("entry", entry), :required("currency", currency)])
      add(edit database, [:required("currency", currency), :parts("lines", [line])])
    }
  })

  Shape { name: "{core}, {entries}, {bridge}", database, tried }
}

// Record -1 has an optional link to each record that's tried.
fn Shape.links_of(self, id: Int) -> List<Link<Int>> {
  if id < 0 { @tried.map(target => :optional("tried", target)) } else { @database[id] }
}

// How long it may take to leave the records out, by how long it takes to admit them. Searching the
// core again for each of them would take hundreds of times as long.
fn Shape.time_limit(self) -> Duration {
  call = Call {}
  found = timed("{@name}: admitted", call.seeds, call.budget, id => @links_of(id))
  require_equal("the records left out", found.slice.dropped_links.size, 0)
  found.elapsed * 20 + 500ms
}

fn Shape.check_left_out(self, why: Str, call: Call, time_limit: Duration) {
  limits = Limits { required: call.required }
  found = timed(
    "{@name}: {why}",
    call.seeds,
    call.budget,
    id => @links_of(id),
    limits,
    call.excluded,
    time_limit,
  )
  require_equal("the records admitted", found.slice.records.count((id, _) => id >= 0), 0)
  require_equal("the seeds refused", found.slice.refused_seeds.size, 0)
}

fn main() {
  for core in Core.all {
    for entries in Entries.all {
      for bridge in Bridge.all {
        shape = shape_of(core, entries, bridge)
        limit = shape.time_limit()
        seeds = Call { seeds: shape.tried, excluded: [0] }
        shape.check_left_out("candidates kept out", Call { excluded: [0] }, limit)
        shape.check_left_out("seeds kept out", seeds, limit)
        shape.check_left_out(
          "seeds kept out, with little room",
          Call { ..seeds, budget: 10 },
          limit,
        )

        // README.md names this as slow. Each search has to go one record further than the last.
        if core is :chain | :ladder and entries is :falling { continue }
        shape.check_left_out("over the budget", Call { budget: 1 + room }, limit)
        shape.check_left_out("over the limit", Call { required: room }, limit)
      }
    }
  }
}
