// A database, as the links of each record that has any.
type Rows = [(Text, List<Link<Text>>)]

fn links_in(rows: Rows, id: Str) -> List<Link<Text>> {
  rows.filter(row => row.0 == id).flat_map(row => row.1)
}

fn slice_of(rows: Rows, seeds: [Text], budget: Size) -> Slice<Text> {
  extract(seeds, budget, id => links_in(rows, id))
}

const shop: List<(Text, List<Link<Text>>)> = [
  ("order 1", [:required("customer", "ann"), :required("product", "tea")]),
  ("order 2", [:required("customer", "ann")]),
  ("ann", [:required("country", "peru")]),
]

test "a seed brings all that it requires, and each record says why it's there" {
  records = slice_of(shop, ["order 1"], 4).records
  expect records.keys() == ["order 1", "ann", "tea", "peru"]
  expect records["order 1"].reason == :seed
  expect records["ann"].reason == :required("order 1", "customer")
  expect records["peru"].reason == :required("ann", "country")
}

test "a seed that doesn't fit leaves nothing behind, and later seeds are still tried" {
  expect slice_of(shop, ["order 1", "order 2"], 3).records.keys() == ["order 2", "ann", "peru"]
}

test "a record that two seeds require is counted once" {
  expect slice_of(shop, ["order 1", "order 2"], 5).records.size == 5
}

test "a seed that an earlier seed requires is still marked as a seed" {
  expect slice_of(shop, ["order 2", "ann"], 3).records["ann"].reason == :seed
}

test "a loop of required links is admitted whole or not at all" {
  rows: Rows = [("hen", [:required("from", "egg")]), ("egg", [:required("from", "hen")])]
  expect slice_of(rows, ["hen"], 2).records.keys() == ["hen", "egg"]
  expect slice_of(rows, ["hen"], 1).records.is_empty()
}

test "a seed that can't fit is reported with its whole size, which is then enough" {
  refused = slice_of(shop, ["order 1"], 1).refused_seeds
  expect refused == Map.of_pairs([("order 1", Shortfall { size: 4, missing: 4, room: 1 })])
  expect slice_of(shop, ["order 1"], 4).refused_seeds.is_empty()
}

test "a seed that's crowded out is told what it shares with the seeds before it" {
  shortfall = slice_of(shop, ["order 2", "order 1"], 4).refused_seeds["order 1"]
  expect shortfall == Shortfall { size: 4, missing: 2, room: 1 }
  expect "{shortfall}" == "needs 4 records (2 new, with room for 1)"
}

test "a repeated seed is reported as it stood at its first try" {
  refused = slice_of(shop, ["order 1", "tea", "order 1"], 2).refused_seeds
  expect refused == Map.of_pairs([("order 1", Shortfall { size: 4, missing: 4, room: 2 })])
}

expect slice_of(shop, [], 9).records.is_empty()
expect slice_of(shop, ["tea"], 0).records.is_empty()

test "the neighbor function is asked about a record only once" {
  var asked = List<Text>()
  _ = extract<Text>(["order 1", "order 2", "order 1"], 3, id => {
    asked.push(id)
    links_in(shop, id)
  })

  expect asked.has("ann") and Set.of(asked).size == asked.size
}

data NoSuchRecord { id: Text }

test "the neighbor function's failure reaches the caller" {
  expect extract<Text>(["order 1"], 9, id => {
    if id == "peru" { fail NoSuchRecord { id } }
    links_in(shop, id)
  }) fails NoSuchRecord { id: "peru" }
}
