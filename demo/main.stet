// Takes a slice of a small shop's database, and prints the steps that would load it.

import slices { Limits, Link, Load, Reach, Reason }

data Row { table: Text, key: Int }

Row is Shown {
  fn text(self) -> Text { "{@table} {@key}" }
}

data NoSuchRow { row: Row }

fn row(table: Str, key: Int) -> Row { Row { table, key } }

// The neighbor function. A real one would ask the database here.
fn links_of(id: Row) -> List<Link<Row>> {
  match (id.table, id.key) {
    ("order", 1..=3) => [
      :required("customer_id", row("customer", 1)),
      :optional("coupon_id", row("coupon", 1)),
    ]
    ("customer", 1) => [
      :required("address_id", row("address", 1)),
      :optional("last_order_id", row("order", 3)),
      :one_to_many("orders", [row("order", 1), row("order", 2), row("order", 3)]),
    ]
    ("address", 1) => [:required("owner_id", row("customer", 1))]
    ("coupon", 1) => [:required("ledger_id", row("ledger", 40))]

    // Each entry in the ledger requires the one before it.
    ("ledger", 1) => []
    ("ledger", 2..=40) => [:required("previous_id", row("ledger", id.key - 1))]
    else => fail NoSuchRow { row: id }
  }
}

fn describe(reason: Reason<Row>) -> Text {
  match reason {
    :seed => "a seed"
    :required(from, name) => "required by {from} ({name})"
    :optional(from, name) => "optional for {from} ({name})"
    :one_to_many(from, name) => "one of the {name} of {from}"
    :part(from, name) => "a part of {from} ({name})"
  }
}

fn insert(load: Load<Row>) -> Text {
  if load.leave_empty.is_empty() { return "insert {load.id}" }
  "insert {load.id} without {load.leave_empty.map(link => link.name).join(", ")}"
}

fn main() {
  limits = Limits { one_to_many: Reach { depth: 1, fan_out: 2 } }
  slice = slices.extract([row("order", 1), row("ledger", 12)], 8, links_of, limits)

  Console.print("Records:")
  for id, record in slice.records { Console.print("  {id}: {describe(record.reason)}") }

  Console.print("Seeds that didn't fit:")
  for id, shortfall in slice.refused_seeds { Console.print("  {id} {shortfall}") }

  Console.print("To load:")
  for step in slice.loading_order {
    Console.print(match step {
      :load(load) => "  {insert(load)}"
      :load_together(loads) => "  together: {loads.map(insert).join("; ")}"
      :fill_in(link) => "  update {link.from}: set {link.name} to {link.to}"
    })
  }
}
