// Examples of when a one-to-many link is given up.

import slices { Limits, Link, Reach, Shortfall }
import ./examples { Rows, Run, run, run_with }

// The seed is H, whose "lines" are c1, c2 and so on. Each requires H and a record of its own, p1,
// p2 and so on.
fn with_lines(count: Size, budget: Size, limits: Limits = Limits {}) -> Run {
  run_with(["H"], budget, id => {
    if id == "H" {
      return [:one_to_many("lines", List.filled_by(count, at => "c{at + 1}"))]
    }

    number = id.strip_prefix("c") else return []
    [:required("head", "H"), :required("product", "p{number}")]
  }, limits)
}

const four_lines = "H c1 p1 c2 p2 c3 p3 c4 p4"

test "by default, only a hundred children are read to fill the last place" {
  found = with_lines(100_000, 10)
  expect found.outline() == "{four_lines}, gave up H.lines"
  expect found.asked == found.slice.records.keys() + List.filled_by(100, at => "c{at + 5}")
}

test "with patience off, every child is read" {
  found = with_lines(100_000, 10, Limits { patience: none })
  expect found.outline() == four_lines
  expect found.asked.size == 100_005
}

test "a link that fills the slice isn't given up" {
  found = with_lines(100_000, 11)
  expect found.outline() == "{four_lines} c5 p5"
  expect found.asked.size == 11
}

test "a link is given up only if it has a target left to try" {
  expect with_lines(104, 10).outline() == four_lines
  expect with_lines(105, 10).outline() == "{four_lines}, gave up H.lines"
  expect with_lines(each(104, 105), 10).asked.size == 109
}

fn many(name: Str, targets: Str) -> Link<Text> {
  :one_to_many(name, targets.words().map(target => "{target}"))
}

// The seed H has these links. Each b is passed over when it's tried, and each s has no links.
fn with_links(
  links: [Link<Text>],
  patience: Size,
  reach: Reach = Reach {},
  budget: Size = 10,
) -> Run {
  run_with(
    ["H"],
    budget,
    id => {
      if id == "H" { return links }
      if id.starts_with("b") { [:required("part", "part of {id}")] } else { [] }
    },
    Limits { required: 0, one_to_many: reach, patience },
  )
}

test "a target that's admitted sets the count back to 0" {
  found = with_links([many("a", "b1 s1 b2 s2 b3 b4 s3")], 2)
  expect found.outline() == "H s1 s2, gave up H.a"
  expect not found.asked.has("s3")
}

test "a target that's in the slice, or has had its try, leaves the count alone" {
  expect with_links([many("a", "b1 b1 H s1")], 2).outline() == "H s1"
  expect with_links([many("a", "b1 H b2 s1")], 2).outline() == "H, gave up H.a"
  expect with_links([many("a", "b1 b2 H b1")], 2).outline() == "H"
  expect with_links([many("a", "b1 b1 b2 s1")], 2).outline() == "H, gave up H.a"
}

test "another link can bring in what a link that was given up didn't try" {
  found = with_links([many("a", "b1 b2 s1"), many("z", "b3 s1")], 2)
  expect found.outline() == "H s1, gave up H.a"
  expect found.slice.records["s1"].reason == :one_to_many("H", "z")
}

test "a link isn't given up for targets beyond its fan-out or depth" {
  expect with_links([many("a", "b1 b2 s1")], 2, Reach { fan_out: 2 }).outline() == "H"
  expect with_links([many("a", "s1")], 0, Reach { depth: 0 }).outline() == "H"
}

test "a patience of 0 tries no one-to-many target, and every optional one" {
  found = with_links([many("a", "s1"), :optional("x", "b1"), :optional("y", "s2")], 0)
  expect found.outline() == "H s2, gave up H.a"
  expect not found.asked.has("s1")
}

test "a link is given up before the slice is full, but not after" {
  found = with_links([many("a", "s1"), :optional("x", "s2"), many("z", "s3")], 0, budget: 2)
  expect found.outline() == "H s2, gave up H.a"
}

test "links count apart and are listed in order, even if they share a name" {
  links = [many("z", "b1 s1"), many("z", "s2"), many("a", "b2 s1"), many("z", "b3 s1")]
  expect with_links(links, 1).outline() == "H s2, gave up H.z, gave up H.a, gave up H.z"
}

// This uses no model. A b that was read has been tried and passed over.
test "no order of eight targets has more misses in a row than the patience, or stops unlisted" {
  patience = each(0..=8)
  for shape in 0..256 {
    targets = List.filled_by(8, at => if ((shape >> at) & 1) == 1 { "b{at}" } else { "s{at}" })
    found = with_links([:one_to_many("a", targets)], patience)
    tries = found.asked[1..].map(id => "{id.first_bytes(1)}").join("")
    expect not tries.contains("b".repeat(patience + 1))
    expect found.slice.given_up_links.is_empty() == (tries.size == 8)
    expect tries.size == 8 or tries.ends_with("b".repeat(patience))
  }
}

// The seeds are B and H, and H lists these targets, with a patience of 1. X is excluded.
fn after_seed(rows: Rows, targets: List<Text>, budget: Size, fan_out: Size? = none) -> Run {
  hub: Rows = [("H", [:one_to_many("all", targets)])]
  limits = Limits { one_to_many: Reach { fan_out }, patience: 1 }
  run(rows + hub, ["B", "H"], budget, limits, excluded: ["X"])
}

test "a refused seed isn't a miss, but takes its place in a fan-out" {
  rows: Rows = [("B", [:parts("pieces", ["P", "Q", "R"])])]
  refused = Map<Text, Shortfall>.of_pairs([("B", Shortfall { size: 4, missing: 4, room: 3 })])
  found = after_seed(rows, ["B", "A"], 3)
  expect found.outline() == "H A" and found.slice.refused_seeds == refused

  narrow = after_seed(rows, ["B", "A"], 3, fan_out: 1)
  expect narrow.outline() == "H" and narrow.slice.refused_seeds == refused
}

test "a link with only a refused seed left isn't given up, but one with more behind it is" {
  rows: Rows = [
    ("B", [:parts("pieces", ["B1", "B2", "B3"])]),
    ("N", [:parts("pieces", ["N1", "N2", "N3"])]),
  ]

  refused = Map<Text, Shortfall>.of_pairs([("B", Shortfall { size: 4, missing: 4, room: 3 })])
  spent = after_seed(rows, ["N", "B"], 3)
  expect spent.outline() == "H" and spent.slice.refused_seeds == refused

  stopped = after_seed(rows, ["N", "B", "A"], 3)
  expect stopped.outline() == "H, gave up H.all" and stopped.slice.refused_seeds == refused
}

test "a seed that's kept out isn't a miss, but takes its place in a fan-out" {
  rows: Rows = [("B", [:required("x", "X")])]
  expect after_seed(rows, ["B", "A"], 3).outline() == "H A, kept out B"
  expect after_seed(rows, ["B", "A"], 3, fan_out: 1).outline() == "H, kept out B"
}

const indirect: Rows = [
  ("B", [:required("m", "M")]),
  ("M", [:required("x", "X")]),
  ("N", [:required("x", "X")]),
]

test "a link with only a kept-out seed left isn't given up" {
  expect after_seed(indirect, ["N", "B"], 10).outline() == "H, kept out B"
}

test "a seed that's kept out doesn't set the count of misses back" {
  expect after_seed(indirect, ["N", "B", "A"], 10).outline() == "H, gave up H.all, kept out B"
}

test "the rest of a kept-out seed's bundle hasn't had its try" {
  expect after_seed(indirect, ["M", "A"], 10).outline() == "H, gave up H.all, kept out B"
}

test "a hundred orders that are kept out cut off the rest only if they aren't seeds" {
  bad = List.filled_by(100, at => "bad {at}")
  good = List.filled_by(1000, at => "good {at}")
  var rows: Rows = bad.map(id => (id, [:required("x", "X")]))
  rows.push(("H", [:one_to_many("orders", bad + good)]))

  slice = run(rows, bad + ["H"], 2000, excluded: ["X"]).slice
  expect slice.records.keys() == ["H"] + good
  expect slice.kept_out_seeds == bad and slice.given_up_links.is_empty()
  expect run(rows, ["H"], 2000, excluded: ["X"]).outline() == "H, gave up H.orders"
}
