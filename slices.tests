import ./tests/examples { Rows, ids, links_in, run, slice_of, steps }

const shop: Rows = [
  ("order 1", [:required("customer", "ann"), :required("product", "tea")]),
  ("order 2", [:required("customer", "ann")]),
  ("ann", [:required("country", "peru")]),
]

test "a seed brings all that it requires, and each record says why it's there" {
  records = slice_of(shop, ["order 1"], 4).records
  expect records.keys() == ["order 1", "ann", "tea", "peru"]
  expect records["order 1"].reason == :seed
  expect records["ann"].reason == :required("order 1", "customer")
  expect records["peru"].reason == :required("ann", "country")
}

test "a seed that doesn't fit leaves nothing behind, and later seeds are still tried" {
  expect slice_of(shop, ["order 1", "order 2"], 3).records.keys() == ["order 2", "ann", "peru"]
}

test "a record that two seeds require is counted once" {
  expect slice_of(shop, ["order 1", "order 2"], 5).records.size == 5
}

test "a seed that an earlier seed requires is still marked as a seed" {
  expect slice_of(shop, ["order 2", "ann"], 3).records["ann"].reason == :seed
}

test "a loop of required links is admitted whole or not at all" {
  rows: Rows = [("hen", [:required("from", "egg")]), ("egg", [:required("from", "hen")])]
  expect slice_of(rows, ["hen"], 2).records.keys() == ["hen", "egg"]
  expect slice_of(rows, ["hen"], 1).records.is_empty()
}

test "a seed that can't fit is reported with its whole size, which is then enough" {
  refused = slice_of(shop, ["order 1"], 1).refused_seeds
  expect refused == Map.of_pairs([("order 1", Shortfall { size: 4, missing: 4, room: 1 })])
  expect slice_of(shop, ["order 1"], 4).refused_seeds.is_empty()
}

test "a seed that's crowded out is told what it shares with the seeds before it" {
  shortfall = slice_of(shop, ["order 2", "order 1"], 4).refused_seeds["order 1"]
  expect shortfall == Shortfall { size: 4, missing: 2, room: 1 }
  expect "{shortfall}" == "needs 4 records (2 new, with room for 1)"
}

test "seeds are tried in order, so a larger budget can refuse one that a smaller admitted" {
  rows: Rows = [("A", [:required("p", "P"), :required("q", "Q")])]
  small = slice_of(rows, ["A", "B"], 2)
  expect ids(small) == "B"
  expect small.refused_seeds == Map.of_pairs([("A", Shortfall { size: 3, missing: 3, room: 2 })])

  large = slice_of(rows, ["A", "B"], 3)
  expect ids(large) == "A P Q" and large.refused_seeds.keys() == ["B"]
  expect "{large.refused_seeds["B"]}" == "needs 1 record (1 new, with room for 0)"
}

test "a repeated seed is reported as it stood at its first try" {
  refused = slice_of(shop, ["order 1", "tea", "order 1"], 2).refused_seeds
  expect refused == Map.of_pairs([("order 1", Shortfall { size: 4, missing: 4, room: 2 })])
}

expect slice_of(shop, [], 9).records.is_empty()
expect slice_of(shop, ["tea"], 0).records.is_empty()

test "the neighbor function is asked about a record only once" {
  asked = run(shop, ["order 1", "order 2", "order 1"], 3).asked
  expect asked.has("ann") and Set.of(asked).size == asked.size
}

const depot: Rows = [
  ("depot", [:one_to_many("stock", ["van", "bus", "engine"])]),
  ("van", [:required("engine", "engine")]),
  ("bus", [:required("engine", "engine")]),
  ("engine", [:required("fuel", "fuel")]),
]

test "what was read for a candidate that didn't fit isn't read again for the next" {
  expect run(depot, ["depot"], 3).asked == ["depot", "van", "engine", "bus", "fuel"]
}

test "what was read for a refused seed isn't read again for a candidate" {
  expect run(depot, ["depot", "van"], 3).asked == ["depot", "van", "engine", "fuel", "bus"]
}

data NoSuchRecord { id: Text }

test "the neighbor function's failure reaches the caller" {
  expect extract<Text>(["order 1"], 9, id => {
    if id == "peru" { fail NoSuchRecord { id } }
    links_in(shop, id)
  }) fails NoSuchRecord { id: "peru" }
}

test "a failure reaches the caller even from a candidate or a seed that wouldn't have fit" {
  expect extract<Text>([each("depot", "van")], 2, id => {
    if id == "bus" or id == "fuel" { fail NoSuchRecord { id } }
    links_in(depot, id)
  }) fails NoSuchRecord { .. }
}

const school: Rows = [
  ("class", [:optional("tutor", "tom"), :one_to_many("pupils", ["pam", "pat", "pia"])]),
  ("tom", [:required("office", "attic"), :required("contract", "c1")]),
  ("attic", [:optional("cleaner", "cal"), :optional("guard", "gus")]),
  ("pam", [:required("class", "class"), :one_to_many("marks", ["m1"])]),
]

fn ids_around_class(budget: Size, limits: Limits = Limits {}) -> Text {
  ids(slice_of(school, ["class"], budget, limits))
}

test "links are followed nearest first, until the budget is spent" {
  expect ids_around_class(99) == "class tom attic c1 pam pat pia cal gus m1"
  expect ids_around_class(6) == "class tom attic c1 pam pat"
}

test "a candidate that doesn't fit is passed over for smaller ones" {
  expect ids_around_class(3) == "class pam pat"
}

test "every seed is tried before any optional link" {
  expect slice_of(school, ["class", "m1"], 4).records.keys() == ["class", "m1", "pam", "pat"]
}

test "a record says which link led to it, and required links add no distance" {
  records = slice_of(school, ["class"], 99).records
  expect records["tom"].reason == :optional("class", "tutor")
  expect records["pia"].reason == :one_to_many("class", "pupils")
  expect ["class", "tom", "attic", "cal"].map(id => records[id].distance) == [0, 1, 1, 2]
}

test "each kind of link has its own depth" {
  expect ids_around_class(99, Limits { optional: Reach { depth: 0 } }) == "class pam pat pia m1"
  expect ids_around_class(99, Limits { one_to_many: Reach { depth: 1 } })
    == "class tom attic c1 pam pat pia cal gus"
}

test "each kind of link has its own fan-out" {
  expect ids_around_class(99, Limits { optional: Reach { fan_out: 1 } })
    == "class tom attic c1 pam pat pia cal m1"

  expect ids_around_class(99, Limits { one_to_many: Reach { fan_out: 2 } })
    == "class tom attic c1 pam pat cal gus m1"
}

test "a fan-out counts a target that's repeated, or is already in the slice" {
  rows: Rows = [("H", [:one_to_many("all", ["H", "A", "A", "B"])])]
  expect ids(slice_of(rows, ["H"], 10, Limits { one_to_many: Reach { fan_out: 3 } })) == "H A"
  expect ids(slice_of(rows, ["H"], 10, Limits { one_to_many: Reach { fan_out: 4 } })) == "H A B"
}

test "a record beyond the limits isn't read, so it can't make the call fail" {
  limits = Limits { optional: Reach { depth: 0 }, one_to_many: Reach { fan_out: 2 } }
  slice = extract<Text>(["class"], 99, id => {
    if id == "tom" or id == "pia" { fail NoSuchRecord { id } }
    links_in(school, id)
  }, limits)

  expect slice.records.keys() == ["class", "pam", "pat", "m1"]
}

test "a candidate that requires too many new records is left out whole" {
  expect ids_around_class(99, Limits { required: 2 }) == ids_around_class(99)
  expect ids_around_class(99, Limits { required: 1 }) == "class pam pat pia m1"
  expect ids_around_class(99, Limits { required: 0 }) == "class pam pat pia m1"
}

// The desk needs two new records when the room lists it, and one when the lamp does.
const study: Rows = [
  ("room", [:one_to_many("things", ["desk", "lamp"])]),
  ("desk", [:required("maker", "acme"), :required("wood", "oak")]),
  ("lamp", [:required("maker", "acme"), :optional("stands_on", "desk")]),
]

test "a candidate that was passed over isn't tried again, even when it would now fit" {
  slice = slice_of(study, ["room"], 99, Limits { required: 1 })
  expect slice.records.keys() == ["room", "lamp", "acme"]
}

test "a candidate that was passed over can still come in as another's requirement" {
  more: Rows = [
    ("room", [:one_to_many("extras", ["oak", "drawer"])]),
    ("drawer", [:required("part_of", "desk")]),
  ]

  slice = slice_of(study + more, ["room"], 99, Limits { required: 1 })
  expect slice.records["desk"].reason == :required("drawer", "part_of")
}

test "a record that fits by itself gets in after one that required it didn't" {
  rows: Rows = [
    ("H", [:optional("a", "A"), :optional("l", "L")]),
    ("A", [:required("l", "L")]),
    ("L", [:parts("all", ["Y", "Z"])]),
  ]

  expect slice_of(rows, ["H"], 4).records.keys() == ["H", "L", "Y", "Z"]
}

test "a record that was over the limit doesn't count against another once it needs less" {
  rows: Rows = [
    ("H", [:optional("a", "A"), :optional("w", "W"), :optional("y", "Y"), :optional("b", "B")]),
    ("A", [:required("w", "W"), :required("y", "Y"), :required("z", "Z")]),
    ("B", [:required("a", "A")]),
  ]

  slice = slice_of(rows, ["H"], 10, Limits { required: 2 })
  expect slice.records.keys() == ["H", "W", "Y", "B", "A", "Z"]
}

test "the limit on required records doesn't apply to a seed" {
  expect slice_of(shop, ["order 1"], 4, Limits { required: 0 }).records.size == 4
}

test "an endless graph is only read as far as the budget goes" {
  var calls = 0
  slice = extract<Int>([1], 50, n => {
    calls += 1
    [:optional("next", n * 2), :one_to_many("others", [n * 2 + 1])]
  })

  expect slice.records.size == 50 and calls == 50
}

test "a candidate that requires an endless chain is passed over" {
  slice = extract<Int>([0], 5, n => {
    if n == 0 { [:optional("chain", 1)] } else { [:required("next", n + 1)] }
  })

  expect slice.records.keys() == [0]
}

// How many records are read for a seed with three candidates, each of which needs an endless chain.
fn reads_of_chains(budget: Size, limits: Limits) -> Int {
  var calls = 0
  _ = extract<Int>([0], budget, n => {
    calls += 1
    if n == 0 { [:one_to_many("chains", [1, 2, 3])] } else { [:required("next", n + 3)] }
  }, limits)

  calls
}

test "a candidate is read no further than the limit on required records, whatever the budget" {
  most = each(0..4)
  expect reads_of_chains(each(5, 1000), Limits { required: most }) == 1 + 3 * (1 + most)
}

test "a candidate is read no further than the room that's left, whatever the limit" {
  expect reads_of_chains(5, Limits {}) == 1 + 3 * 4
  expect reads_of_chains(5, Limits { required: 1000 }) == 1 + 3 * 4
}

expect steps(slice_of(shop, [], 9)) == ""

test "a record is loaded after what it requires" {
  expect steps(slice_of(shop, ["order 2"], 9)) == "peru ann order 2"
}

test "with no loop, an optional link's target is loaded first, and nothing is postponed" {
  expect steps(slice_of(school, ["tom"], 9)) == "cal gus attic c1 tom"
}

test "an optional link out of the slice is left empty for good, and is listed" {
  slice = slice_of(school, ["attic"], 2)
  expect steps(slice) == "cal attic-guard"
  expect slice.dropped_links == [Reference<Text> { from: "attic", name: "guard", to: "gus" }]
}

test "an optional link that wasn't followed is kept if its target is there anyway" {
  slice = slice_of(school, ["attic", "gus"], 9, Limits { optional: Reach { depth: 0 } })
  expect steps(slice) == "gus attic-cleaner"
}

test "a loop is broken at its optional link, from whichever end it's found" {
  rows: Rows = [("team", [:optional("lead", "lea")]), ("lea", [:required("team", "team")])]
  expect steps(slice_of(rows, [each("team", "lea")], 9)) == "team-lead lea team+lead"
}

test "a ring of optional links has only one postponed" {
  slice = extract<Int>([0], 99, n => [:optional("next", (n + 1) % 20)])
  expect slice.loading_order.count(step => step is :fill_in(_)) == 1
}

test "a link that leaves a loop isn't postponed" {
  rows: Rows = [
    ("team", [:optional("lead", "lea"), :optional("logo", "png")]),
    ("lea", [:required("team", "team")]),
  ]

  expect steps(slice_of(rows, ["team"], 9)) == "png team-lead lea team+lead"
}

test "a loop of required links loads together, between what it needs and what needs it" {
  rows: Rows = [
    ("cake", [:required("egg", "egg")]),
    ("egg", [:required("hen", "hen"), :required("box", "box")]),
    ("hen", [:required("egg", "egg")]),
  ]

  expect steps(slice_of(rows, ["cake"], 9)) == "box [egg hen] cake"
}

test "an optional link within a loop of required links is postponed" {
  rows: Rows = [("A", [:required("b", "B"), :optional("best", "B")]), ("B", [:required("a", "A")])]
  expect steps(slice_of(rows, ["A"], 10)) == "[A-best B] A+best"
}

test "two optional links to one record are each filled in, or each dropped" {
  rows: Rows = [
    ("H", [:optional("billing", "A"), :optional("shipping", "A")]),
    ("A", [:required("owner", "H")]),
  ]

  expect steps(slice_of(rows, ["H"], 2)) == "H-billing-shipping A H+billing H+shipping"

  alone = slice_of(rows, ["H"], 1)
  expect ids(alone) == "H"
  expect alone.dropped_links.map(link => link.name) == ["billing", "shipping"]
}

test "a link from a record to itself is a loop too" {
  expect steps(slice_of([("a", [:required("root", "a")])], ["a"], 1)) == "[a]"
  expect steps(slice_of([("a", [:optional("boss", "a")])], ["a"], 1)) == "a-boss a+boss"
}

test "floors are found as in the example at the top of floors.stet" {
  orders = List.filled_by(40, at => "A{at + 1}")
  var rows: Rows = orders.map(id => (id, [:required("list", "L")]))
  rows.push(("L", [:parts("prices", List.filled_by(12, at => "Y{at + 1}"))]))
  rows.push(("H", [:one_to_many("all", orders + ["L"])]))

  seeds: List<Text> = ["H"]
  var chooser = Chooser<Text> { seeds, budget: 14, limits: Limits {}, reader: Reader.new([]) }
  _ = chooser.admit_seeds(id => links_in(rows, id))
  _ = chooser.admit_neighbors(id => links_in(rows, id))
  expect chooser.floors.overflows == 17 and chooser.floors.by_record["L"] == 14
  expect chooser.records.has("L") and chooser.records.size == 14
}
