// What the example tests share: a way to write a small database, to slice it, and to write the
// answer as one line.

import slices { Limits, Link, Load, Slice }

// A database, as the links of each record that has any. A later row adds to a record's links.
pub type Rows = List<(Text, List<Link<Text>>)>

pub fn links_in(rows: Rows, id: Str) -> List<Link<Text>> {
  rows.filter(row => row.0 == id).flat_map(row => row.1)
}

// A slice, and the ids that the neighbor function was asked about, in order.
pub data Run { slice: Slice<Text>, asked: List<Text> }

// For a database that's too large to write as rows.
pub fn run_with(
  seeds: [Text],
  budget: Size,
  links_of: fn(Text) -> List<Link<Text>>,
  limits: Limits = Limits {},
  excluded: [Text] = [],
) -> Run {
  var asked = List<Text>()
  slice = slices.extract(seeds, budget, id => {
    asked.push(id)
    links_of(id)
  }, limits, excluded)

  Run { slice, asked }
}

pub fn run(
  rows: Rows,
  seeds: [Text],
  budget: Size = 10,
  limits: Limits = Limits {},
  excluded: [Text] = [],
) -> Run {
  run_with(seeds, budget, id => links_in(rows, id), limits, excluded)
}

pub fn slice_of(
  rows: Rows,
  seeds: [Text],
  budget: Size,
  limits: Limits = Limits {},
) -> Slice<Text> {
  run(rows, seeds, budget, limits).slice
}

// The records, in the order admitted.
pub fn ids(slice: Slice<Text>) -> Text { slice.records.keys().join(" ") }

// The records, then each link that was given up, and then each seed that was kept out.
pub fn Run.outline(self) -> Text {
  given_up = @slice.given_up_links.map(link => ", gave up {link.from}.{link.name}")
  kept_out = @slice.kept_out_seeds.map(seed => ", kept out {seed}")
  ids(@slice) + given_up.join("") + kept_out.join("")
}

// The loading order. A link that's left empty is "id-name", a loop is sorted and in brackets, and a
// fill-in is "id+name".
pub fn steps(slice: Slice<Text>) -> Text {
  slice.loading_order
    .map(step => match step {
      :load(load) => load_text(load)
      :load_together(loads) => "[{loads.map(load_text).sorted().join(" ")}]"
      :fill_in(link) => "{link.from}+{link.name}"
    })
    .join(" ")
}

fn load_text(load: Load<Text>) -> Text {
  load.id + load.leave_empty.map(link => "-{link.name}").join("")
}
