// Takes slices of databases in which many records can't get in, all for the same reason.

import slices { Limits, Link, Slice }
import tasks

const size = 100_000

// Each slice takes under a second, and would take minutes if its work were quadratic.
const time_limit = 10s

// The links of each record that has any.
type Database = Map<Text, List<Link<Text>>>

data Run { slice: Slice<Text>, calls: Int }

fn run(shape: Str, database: Database, seeds: [Text], budget: Size, excluded: [Text] = []) -> Run {
  Console.print(shape)
  tasks.isolated(limits: tasks.Limits { cpu: :total(time_limit) }, () => {
    var calls = 0
    slice = slices.extract(seeds, budget, id => {
      calls += 1
      database.get(id) else []
    }, Limits {}, excluded)

    Run { slice, calls }
  })
}

fn numbered(prefix: Str, count: Size) -> List<Text> { List.filled_by(count, at => "{prefix}{at}") }

// The entries are E0, E1 and so on, and each requires the one before it.
fn ledger(count: Size) -> Database {
  var database = Database()
  for at in 1..count { database["E{at}"] = [:required("previous", "E{at - 1}")] }
  database
}

// H lists the payments, which have optional links to the ledger's last entries. None of those fits.
fn drop_entries(shape: Str, entries: Size, payments: [Text], excluded: [Text]) {
  var database = ledger(entries)
  database["H"] = [:one_to_many("payments", payments)]
  for at in 0..size {
    database["P{at}"] = [:optional("entry", "E{entries - size + at}")]
  }

  slice = run(shape, database, ["H"], 2 * size + 1, excluded).slice
  if slice.records.keys() != ["H"] + payments { panic("the wrong records got in") }
  if slice.dropped_links.size != size { panic("the wrong links were dropped") }
  if not slice.given_up_links.is_empty() { panic("a link was given up") }
}

fn keep_out(shape: Str, database: Database, seeds: [Text], excluded: Text) {
  for budget in [2 * size + 1, 10] {
    slice = run(shape, database, seeds, budget, [excluded]).slice
    if not slice.records.is_empty() { panic("a record got in") }
    if not slice.refused_seeds.is_empty() { panic("a seed was refused") }
    if slice.kept_out_seeds != seeds { panic("the wrong seeds were kept out") }
  }
}

fn keep_out_orders() {
  orders = numbered("O", size)
  users = numbered("U", size)
  var database = Database()
  database["T"] = [:parts("users", users)]
  for id in orders + users { database[id] = [:required("tenant", "T")] }
  keep_out("orders whose tenant has an excluded part", database, orders, users[size - 1])
}

// H lists 10,000 customers with 10 orders each, and every order requires a list that doesn't fit.
fn pass_over_orders() {
  customers = numbered("C", size / 10)
  var database = Database()
  database["H"] = [:one_to_many("customers", customers)]
  database["L"] = [:parts("prices", numbered("price ", size))]
  for customer in customers {
    orders = numbered("order of {customer} ", 10)
    database[customer] = [:one_to_many("orders", orders)]
    for id in orders {
      database[id] = [:required("customer", customer), :required("list", "L")]
    }
  }

  found = run("orders whose price list is too large", database, ["H"], size)
  if found.slice.records.keys() != ["H"] + customers { panic("the wrong records got in") }
  if not found.slice.given_up_links.is_empty() { panic("a link was given up") }
  if found.calls > 110_002 { panic("there were {found.calls} calls") }
}

// The orders take turns with three lists, and every fourth needs none and gets in.
fn pass_over_some_orders() {
  orders = numbered("O", size)
  var database = Database()
  database["H"] = [:one_to_many("orders", orders)]
  for list in 1..4 {
    database["L{list}"] = [:parts("prices", numbered("price ", size))]
  }

  for at, id in orders {
    if at % 4 > 0 { database[id] = [:required("list", "L{at % 4}")] }
  }

  slice = run("orders with three price lists", database, ["H"], size).slice
  admitted = List.filled_by(size / 4, at => orders[at * 4])
  if slice.records.keys() != ["H"] + admitted { panic("the wrong records got in") }
}

fn main() {
  payments = numbered("P", size)
  drop_entries("a ledger with an excluded entry", size, payments, ["E0"])
  drop_entries("that ledger from its end", size, payments.reversed(), ["E0"])

  entries = numbered("E", size)
  keep_out("its entries as seeds", ledger(size), entries, "E0")
  keep_out("its entries as seeds, from its end", ledger(size), entries.reversed(), "E0")
  keep_out_orders()

  pass_over_orders()
  pass_over_some_orders()
  drop_entries("a ledger that's too long", 3 * size, payments, [])
}
