// Examples of records that are kept out.

import slices { Limits, Load, Reach, Reference, Shortfall }
import ./examples { Rows, Run, run }

const family: Rows = [("H", [:one_to_many("all", ["A", "X", "B"])]), ("X", [:optional("pet", "Y")])]

test "an excluded record isn't admitted or read, and the search doesn't go on through it" {
  found = run(family, ["H"], each(3, 10), excluded: ["X"])
  expect found.outline() == "H A B"
  expect found.asked == ["H", "A", "B"]
  expect run(family, ["H"]).outline() == "H A X B Y"
}

test "the exclusions may repeat an id, or name one that doesn't exist" {
  found = run(family, ["H"], excluded: ["X", "Z", "X"])
  expect found.outline() == "H A B"
  expect found.asked == ["H", "A", "B"]
}

test "an excluded record takes its place in a one-to-many fan-out" {
  limits = Limits { one_to_many: Reach { fan_out: 2 } }
  expect run(family, ["H"], 10, limits, excluded: ["X"]).outline() == "H A"
}

test "another link can bring in what lies beyond an excluded record" {
  more: Rows = [("B", [:optional("friend", "Y")])]
  found = run(family + more, ["H"], excluded: ["X"])
  expect found.outline() == "H A B Y"
  expect found.slice.records["Y"].reason == :optional("B", "friend")
  expect found.slice.records["Y"].distance == 2
}

const client: Rows = [
  ("C", [:required("key", "K"), :optional("rep", "X"), :optional("backup", "S")]),
]

const rep = Reference<Text> { from: "C", name: "rep", to: "X" }
const backup = Reference<Text> { from: "C", name: "backup", to: "S" }

test "an optional link to an excluded record is left empty, and listed as dropped" {
  found = run(client, ["C"], excluded: ["X"])
  expect found.outline() == "C K S"
  expect found.slice.loading_order.last() == :load(Load<Text> { id: "C", leave_empty: [rep] })
  expect found.slice.dropped_links == [rep]
  expect not found.slice.loading_order.any(step => step is :fill_in(_))
}

test "an excluded record takes its place in an optional fan-out" {
  found = run(client, ["C"], 10, Limits { optional: Reach { fan_out: 1 } }, excluded: ["X"])
  expect found.outline() == "C K"
  expect found.slice.dropped_links == [rep, backup]
}

test "excluded seeds are listed once each, in the order of the seeds, and never refused" {
  rows: Rows = [("B", [:required("p", "P"), :required("q", "Q")])]
  seeds: List<Text> = ["Y", "A", "X", "Y", "B"]
  small = run(rows, seeds, 2, excluded: ["X", "Y"])
  expect small.outline() == "A, kept out Y, kept out X"
  expect small.slice.refused_seeds
    == Map.of_pairs([("B", Shortfall { size: 3, missing: 3, room: 1 })])

  empty = run(rows, seeds, 0, excluded: ["X", "Y"])
  expect empty.slice.records.is_empty() and empty.slice.refused_seeds.keys() == ["A", "B"]
  expect empty.slice.kept_out_seeds == ["Y", "X"]
  expect not (small.asked + empty.asked).has(each("X", "Y"))
}

// H lists these targets, with a patience of 1. M is over the `required` limit, and N requires X,
// which is excluded.
fn listing(targets: List<Text>, required: Size? = 0) -> Run {
  rows: Rows = [
    ("H", [:one_to_many("all", targets)]),
    ("M", [:required("w", "W")]),
    ("N", [:required("x", "X")]),
  ]

  run(rows, ["H"], 10, Limits { required, patience: 1 }, excluded: ["X"])
}

test "an excluded target isn't a miss" { expect listing(["X", "A"]).outline() == "H A" }

test "a link with only excluded targets left isn't given up" {
  expect listing(["M", "X"]).outline() == "H"
}

test "an excluded target doesn't set the count of misses back" {
  expect listing(["M", "X", "A"]).outline() == "H, gave up H.all"
}

test "a target that requires an excluded record is tried once, and that's a miss" {
  found = listing(["N", "A"], required: none)
  expect found.outline() == "H, gave up H.all"
  expect found.asked == ["H", "N"]
  expect listing(["N", "N"], required: none).outline() == "H"
}

// S requires O, which has the part L, which requires X. T has X itself as a part.
const dependents: Rows = [
  ("S", [:required("order", "O")]),
  ("O", [:parts("lines", ["L"])]),
  ("L", [:required("order", "O"), :required("seller", "X")]),
  ("T", [:parts("members", ["A", "X"])]),
]

test "a seed whose bundle has an excluded record is kept out, whatever the budget" {
  seed: Text = each("S", "O", "L", "T")
  found = run(dependents, [seed, seed], each(0..=5), excluded: ["X"])
  expect found.slice.kept_out_seeds == [seed]
  expect found.slice.records.is_empty() and found.slice.refused_seeds.is_empty()
  expect not found.asked.has("X")
}

test "a seed that's kept out takes no room, and the rest of its bundle may still get in" {
  expect run(dependents, ["T", "A"], 1, excluded: ["X"]).outline() == "A, kept out T"
}

test "an optional link is dropped if its target's bundle has an excluded record" {
  found = run(client + dependents, ["C"], excluded: ["X"])
  expect found.outline() == "C K"
  expect found.slice.dropped_links == [rep, backup]
}

test "a bundle is read no further once it's known to have an excluded record" {
  rows: Rows = [("S", [:required("first", "A"), :parts("rest", ["B", "X", "Z"])])]
  found = run(rows, ["S"], each(0, 1, 10), excluded: ["X"])
  expect found.slice.kept_out_seeds == ["S"]
  expect found.asked == ["S"]
}

test "what a kept-out record requires can still come in with another" {
  rows: Rows = [
    ("H", [:optional("a", "A"), :optional("b", "B")]),
    ("A", [:required("g", "G"), :required("m", "M")]),
    ("M", [:required("x", "X")]),
    ("B", [:required("g", "G")]),
  ]

  expect run(rows, ["H"], excluded: ["X"]).outline() == "H B G"
}

test "a bundle is read no further once it comes to a record that was found to be kept out" {
  more: Rows = [("U", [:required("order", "O"), :required("other", "Z")])]
  found = run(dependents + more, ["S", "U"], each(0, 1, 10), excluded: ["X"])
  expect found.slice.kept_out_seeds == ["S", "U"]
  expect found.asked == ["S", "O", "L", "U"]
}
