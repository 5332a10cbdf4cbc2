// Examples of records that come with all of their parts.

import slices { GivenUpLink, Limits, Link, Reach, Reference, Shortfall, Slice }
import ./examples { Rows, ids, run, slice_of, steps }

const order: Rows = [
  ("O", [:required("customer", "C"), :parts("lines", ["L1", "L2"])]),
  ("L1", [:required("order", "O"), :required("product", "P1")]),
  ("L2", [:required("order", "O"), :required("product", "P2")]),
]

const nowhere = Reach { depth: 0, fan_out: 0 }
const all_zero = Limits { required: 0, optional: nowhere, one_to_many: nowhere, patience: 0 }

test "a seed brings its parts whatever the limits, and loads before those that require it" {
  slice = slice_of(order, ["O"], 6, each(Limits {}, all_zero))
  expect ids(slice) == "O C L1 L2 P1 P2"
  expect slice.records.all((_, record) => record.distance == 0)
  expect slice.records[each("L1", "L2")].reason == :part("O", "lines")
  expect steps(slice) == "C O P1 L1 P2 L2"
  expect slice.dropped_links.is_empty() and slice.given_up_links.is_empty()
}

test "a seed that doesn't fit with its parts is refused, and they count in its size" {
  slice = slice_of(order, ["O"], 5)
  expect slice.records.is_empty()
  expect slice.refused_seeds == Map.of_pairs([("O", Shortfall { size: 6, missing: 6, room: 5 })])
}

test "a record that's required brings its parts" {
  expect ids(slice_of(order, ["L1"], 6)) == "L1 O P1 C L2 P2"
}

test "a seed that's a part of an earlier seed is still marked as a seed" {
  slice = slice_of(order, ["O", "L2"], 6)
  expect ids(slice) == "O C L1 L2 P1 P2"
  expect slice.records["L2"].reason == :seed
}

test "a seed that's crowded out isn't missing what its parts share with earlier seeds" {
  slice = slice_of(order, ["P1", "L2"], 5)
  expect ids(slice) == "P1"
  expect slice.refused_seeds == Map.of_pairs([("L2", Shortfall { size: 6, missing: 5, room: 4 })])
}

fn around_customer(budget: Size, limits: Limits = Limits {}) -> Slice<Text> {
  more: Rows = [
    ("C", [:one_to_many("orders", ["O", "Q"])]),
    ("Q", [:required("customer", "C"), :parts("lines", ["L3"])]),
    ("L3", [:required("order", "Q"), :required("product", "P1")]),
  ]

  slice_of(order + more, ["C"], budget, limits)
}

test "a candidate brings its parts, at its own distance" {
  slice = around_customer(8, each(Limits {}, Limits { required: 4 }))
  expect ids(slice) == "C O L1 L2 P1 P2 Q L3"
  expect slice.records.values().map(record => record.distance) == [0, 1, 1, 1, 1, 1, 1, 1]
}

test "a candidate's parts count against the budget and the `required` limit" {
  expect ids(around_customer(5)) == "C Q L3 P1"
  expect ids(around_customer(8, Limits { required: 3 })) == "C Q L3 P1"
}

test "a candidate that's passed over for its parts is a miss" {
  slice = around_customer(8, Limits { required: 3, patience: 1 })
  expect ids(slice) == "C"
  expect slice.given_up_links == [GivenUpLink<Text> { from: "C", name: "orders" }]
}

const extras: Rows = [("O", [:optional("best", "L1")]), ("L2", [:optional("coupon", "K")])]

test "a part's optional link is followed, and one to a part that requires its owner is postponed" {
  slice = slice_of(order + extras, ["O"], 7)
  expect ids(slice) == "O C L1 L2 P1 P2 K"
  expect slice.records["K"].distance == 1
  expect steps(slice) == "C P1 O-best L1 P2 K L2 O+best"
  expect slice.dropped_links.is_empty()
}

test "a part's optional link is dropped if its target doesn't fit" {
  slice = slice_of(order + extras, ["O"], 6)
  expect ids(slice) == "O C L1 L2 P1 P2"
  expect slice.dropped_links == [Reference<Text> { from: "L2", name: "coupon", to: "K" }]
}

test "a part's optional links are followed only as deep as its owner's" {
  rows: Rows = [
    ("H", [:parts("lines", ["L"])]),
    ("L", [:optional("kit", "K")]),
    ("K", [:parts("pieces", ["M"])]),
    ("M", [:optional("maker", "Z")]),
  ]

  found = run(rows, ["H"], 10, Limits { optional: Reach { depth: 1 } })
  expect found.outline() == "H L K M"
  expect found.slice.records.values().map(record => record.distance) == [0, 0, 1, 1]
  expect found.slice.dropped_links == [Reference<Text> { from: "M", name: "maker", to: "Z" }]
  expect not found.asked.has("Z")
}

// A and B have parts, and D has these.
fn nest(parts_of_d: [Text]) -> Rows {
  [
    ("A", [:parts("a", ["B", "A", "B"])]),
    ("B", [:parts("b", ["D"])]),
    ("D", [:parts("d", parts_of_d)]),
  ]
}

test "a part doesn't bring its owner" { expect ids(slice_of(nest([]), ["B"], 3)) == "B D" }

test "a list of parts may be empty, repeat a target or name its own record" {
  expect ids(slice_of(nest([]), ["A"], 3)) == "A B D"
}

test "a loop of parts comes in whole, and doesn't load together" {
  slice = slice_of(nest(["A"]), ["B"], 3)
  expect ids(slice) == "B D A"
  expect steps(slice) == "B D A"
}

test "an optional link between a part and its owner decides which loads first" {
  pair: Rows = [("A", [:parts("pieces", ["B"])])]
  up: Rows = [("B", [:optional("owner", "A")])]
  down: Rows = [("A", [:optional("best", "B")])]
  expect steps(slice_of(pair + up, ["A"], 2)) == "A B"
  expect steps(slice_of(pair + down, ["A"], 2)) == "B A"
}

test "a candidate that was passed over can still come in as another's part" {
  rows: Rows = [
    ("H", [:one_to_many("all", ["X", "U", "V", "Z"])]),
    ("X", [:required("u", "U"), :required("v", "V"), :required("w", "W")]),
    ("Z", [:parts("pieces", ["X"])]),
  ]

  slice = slice_of(rows, ["H"], 10, Limits { required: 2 })
  expect ids(slice) == "H U V Z X W"
  expect slice.records["X"].reason == :part("Z", "pieces") and slice.records["X"].distance == 1
}

test "a shared part counts once, and keeps its first reason and distance" {
  rows: Rows = [("A", [:parts("a", ["S"]), :optional("next", "B")]), ("B", [:parts("b", ["S"])])]

  slice = slice_of(rows, ["A"], 3, Limits { required: 0 })
  expect ids(slice) == "A S B"
  expect slice.records["S"].reason == :part("A", "a") and slice.records["S"].distance == 0
}

test "required and parts links are taken in the order listed, and the first gives the reason" {
  rows: Rows = [
    ("A", [:required("x", "B"), :parts("y", ["C", "B"]), :required("z", "C"), :required("w", "D")]),
  ]

  slice = slice_of(rows, ["A"], 4)
  expect ids(slice) == "A B C D"
  expect slice.records["B"].reason == :required("A", "x")
  expect slice.records["C"].reason == :part("A", "y")
}

// The records that are read for a seed whose one candidate has two parts, as has each part in turn.
fn reads_of_endless_parts(budget: Size, limits: Limits) -> List<Int> {
  var asked = List<Int>()
  _ = slices.extract<Int>([0], budget, id => {
    asked.push(id)
    if id == 0 { [:optional("tree", 1)] } else { [:parts("halves", [id * 2, id * 2 + 1])] }
  }, limits)

  asked
}

test "a candidate's parts are read no further than the room and the `required` limit allow" {
  expect reads_of_endless_parts(3, Limits {}) == [0, 1]
  expect reads_of_endless_parts(4, Limits {}) == [0, 1, 2]
  expect reads_of_endless_parts(1000, Limits { required: 1 }) == [0, 1]
  expect reads_of_endless_parts(1000, Limits { required: 2 }) == [0, 1, 2]
}
