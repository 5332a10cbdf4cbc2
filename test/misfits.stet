// Takes slices of large databases in which records can't get in, for their size, a limit or an
// exclusion. timing.stet says where a new shape belongs.

import slices { Limits, Link }
import ./timing { require_equal, require_records, timed }

fn main() {
  // Seeds that are refused.
  refuse_long_chain()
  refuse_million_parts()

  // Seeds that are kept out.
  keep_out_excluded_seeds()
  keep_out_long_chain()
  keep_out_ledger_entries()
  keep_out_orders()

  // Candidates that are kept out.
  exclude_half_of_children()
  drop_links_to_excluded_ledger()

  // Candidates that are too large.
  pass_over_million_parts()
  pass_over_many_with_small_limit()
  pass_over_orders()
  pass_over_some_orders()
  drop_links_to_long_ledger()

  // Links that are given up.
  give_up_million_children()
  give_up_every_link()
}

// ## Databases whose ids are Ints

const int_count = 200_000

fn everyone() -> List<Int> { List.filled_by(int_count, id => id) }

fn chain(id: Int) -> List<Link<Int>> {
  if id + 1 < int_count { [:required("next", id + 1)] } else { [] }
}

// Record -1 leads to 0, which has a million parts, and then to -2, which has none.
fn million_parts(id: Int) -> List<Link<Int>> {
  match id {
    -1 => [:one_to_many("things", [0, -2])]
    0 => [:parts("pieces", List.filled_by(1_000_000, rank => rank + 1))]
    else => []
  }
}

// ## Databases whose ids are Texts

const text_count = 100_000

// The links of each record that has any.
type Database = Map<Text, List<Link<Text>>>

fn numbered(prefix: Str, count: Size) -> List<Text> { List.filled_by(count, at => "{prefix}{at}") }

// The entries are E0, E1 and so on, and each requires the one before it.
fn ledger(count: Size) -> Database {
  var database = Database()
  for at in 1..count { database["E{at}"] = [:required("previous", "E{at - 1}")] }
  database
}

fn links_in(database: Database, id: Str) -> List<Link<Text>> { database.get(id) else [] }

// ## Seeds that are refused

fn refuse_long_chain() {
  slice = timed("a seed that doesn't fit", [0], 10, chain).slice
  require_equal("the seed's size", slice.refused_seeds[0].size, int_count)
}

fn refuse_million_parts() {
  slice = timed("a seed whose million parts don't fit", [0], 10, million_parts).slice
  require_records(slice, [])
  require_equal("the size with parts", slice.refused_seeds[0].size, 1_000_001)
  require_equal("the missing records", slice.refused_seeds[0].missing, 1_000_001)
  require_equal("the room", slice.refused_seeds[0].room, 10)
}

// ## Seeds that are kept out

fn keep_out_excluded_seeds() {
  seeds = everyone()
  named = timed("seeds that are all excluded", seeds, int_count, chain, excluded: seeds).slice
  require_equal("the excluded seeds", named.kept_out_seeds.size, int_count)

  owned = timed(
    "seeds with an excluded owner",
    seeds,
    int_count,
    _ => { [:required("owner", -1)] },
    excluded: [-1],
  )

  require_equal("the seeds kept out with their owner", owned.slice.kept_out_seeds.size, int_count)
}

fn keep_out_long_chain() {
  far = timed("a chain whose last record is excluded", [0], 10, chain, excluded: [int_count - 1])
  require_equal("the chain's seeds kept out", far.slice.kept_out_seeds.size, 1)
  require_equal("the chain's seeds refused", far.slice.refused_seeds.size, 0)
}

fn keep_out_ledger_entries() {
  entries = numbered("E", text_count)
  keep_out("a ledger's entries as seeds", ledger(text_count), entries, "E0")
  keep_out(
    "a ledger's entries as seeds, from its end",
    ledger(text_count),
    entries.reversed(),
    "E0",
  )
}

fn keep_out_orders() {
  orders = numbered("O", text_count)
  users = numbered("U", text_count)
  var database = Database()
  database["T"] = [:parts("users", users)]
  for id in orders + users { database[id] = [:required("tenant", "T")] }
  keep_out("orders whose tenant has an excluded part", database, orders, users[text_count - 1])
}

// Every seed is kept out, whether the budget would hold them all or hardly any.
fn keep_out(shape: Str, database: Database, seeds: [Text], excluded: Text) {
  for budget in [2 * text_count + 1, 10] {
    slice = timed(shape, seeds, budget, id => links_in(database, id), excluded: [excluded]).slice
    require_records(slice, [])
    require_equal("the seeds refused", slice.refused_seeds.size, 0)
    if slice.kept_out_seeds != seeds { panic("the wrong seeds were kept out") }
  }
}

// ## Candidates that are kept out

fn exclude_half_of_children() {
  children = everyone()
  found = timed("children of whom half are excluded", [-1], int_count + 1, id => {
    if id < 0 { [:one_to_many("children", children)] } else { [] }
  }, excluded: children[..int_count / 2])

  require_records(found.slice, [-1] + children[int_count / 2..])
  require_equal("the calls with half excluded", found.calls, 100_001)
  require_equal("the links given up with half excluded", found.slice.given_up_links.size, 0)
}

fn drop_links_to_excluded_ledger() {
  payments = numbered("P", text_count)
  drop_entries("a ledger with an excluded entry", text_count, payments, ["E0"])
  drop_entries("that ledger from its end", text_count, payments.reversed(), ["E0"])
}

// H lists the payments, which have optional links to the ledger's last entries. None of those fits.
fn drop_entries(shape: Str, entries: Size, payments: [Text], excluded: [Text]) {
  var database = ledger(entries)
  database["H"] = [:one_to_many("payments", payments)]
  for at in 0..text_count {
    database["P{at}"] = [:optional("entry", "E{entries - text_count + at}")]
  }

  found =
    timed<Text>(shape, ["H"], 2 * text_count + 1, id => links_in(database, id), excluded: excluded)
  require_records(found.slice, ["H"] + payments)
  require_equal("the links dropped", found.slice.dropped_links.size, text_count)
  require_equal("the links given up", found.slice.given_up_links.size, 0)
}

// ## Candidates that are too large

fn pass_over_million_parts() {
  found = timed("a candidate with a million parts", [-1], 10, million_parts)
  require_records(found.slice, [-1, -2])
  require_equal("the calls for a million parts", found.calls, 3)
}

fn pass_over_many_with_small_limit() {
  pass_over_many("candidates that require a record with many parts", _ => [
    :parts("all", everyone()),
  ])
  pass_over_many("candidates that require a long chain", chain)
  pass_over_many("candidates that require a wide record", _ => {
    everyone().map(other => :required("part", other))
  })
}

// Each of the seed's candidates requires record 0, and `beyond` makes that too large. The links are
// cached after the first, so only the time shows whether the limit cuts each search short.
fn pass_over_many(shape: Str, beyond: concurrent fn(Int) -> List<Link<Int>>) {
  found = timed(
    shape,
    [-1],
    int_count,
    id => {
      if id >= 0 { return beyond(id) }
      if id < -1 { return [:required("needs", 0)] }
      [:one_to_many("candidates", List.filled_by(20_000, rank => -2 - rank))]
    },
    Limits { required: 3, patience: none },
  )

  require_records(found.slice, [-1])
}

// H lists 10,000 customers with 10 orders each, and every order requires a list that doesn't fit.
fn pass_over_orders() {
  customers = numbered("C", text_count / 10)
  var database = Database()
  database["H"] = [:one_to_many("customers", customers)]
  database["L"] = [:parts("prices", numbered("price ", text_count))]
  for customer in customers {
    orders = numbered("order of {customer} ", 10)
    database[customer] = [:one_to_many("orders", orders)]
    for id in orders {
      database[id] = [:required("customer", customer), :required("list", "L")]
    }
  }

  found =
    timed<Text>("orders whose list is too large", ["H"], text_count, id => links_in(database, id))
  require_records(found.slice, ["H"] + customers)
  require_equal("the links given up", found.slice.given_up_links.size, 0)
  if found.calls > 110_002 { panic("there were {found.calls} calls") }
}

// The orders take turns with three lists, and every fourth needs none and gets in.
fn pass_over_some_orders() {
  orders = numbered("O", text_count)
  var database = Database()
  database["H"] = [:one_to_many("orders", orders)]
  for list in 1..4 {
    database["L{list}"] = [:parts("prices", numbered("price ", text_count))]
  }

  for at, id in orders {
    if at % 4 > 0 { database[id] = [:required("list", "L{at % 4}")] }
  }

  found =
    timed<Text>("orders with three price lists", ["H"], text_count, id => links_in(database, id))
  require_records(found.slice, ["H"] + List.filled_by(text_count / 4, at => orders[at * 4]))
}

fn drop_links_to_long_ledger() {
  drop_entries("a ledger that's too long", 3 * text_count, numbered("P", text_count), [])
}

// ## Links that are given up

// Each of a million children needs a record of its own, so none fits the last place.
fn give_up_million_children() {
  found = timed("a million children that don't fit", [0], 10, id => {
    if id == 0 {
      return [:one_to_many("lines", List.filled_by(1_000_000, rank => rank + 1))]
    }

    if id > 0 { [:required("head", 0), :required("product", -id)] } else { [] }
  })

  require_equal("the calls for a million children", found.calls, 109)
  require_equal("the parent's links given up", found.slice.given_up_links.size, 1)
}

fn give_up_every_link() {
  found = timed(
    "a link given up at each record",
    everyone(),
    int_count + 1,
    _ => { [:one_to_many("others", [-1])] },
    Limits { patience: 0 },
  )

  require_equal("the links given up", found.slice.given_up_links.size, int_count)
}
