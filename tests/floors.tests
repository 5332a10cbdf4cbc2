// Examples with enough candidates that are too large, and enough room, for searches to use floors.

import slices { Limits, Link }
import ./examples { Rows, Run, run }

fn numbered(prefix: Str, count: Size) -> List<Text> {
  List.filled_by(count, at => "{prefix}{at + 1}")
}

const orders = numbered("A", 40)
const prices = numbered("Y", 12)

// A1 to A40 and B each require L, whose parts are Y1 to Y12. The seed H has optional links to A1 to
// A40, and then to these.
fn after_orders(last: [Text], budget: Size, limits: Limits = Limits {}) -> Run {
  var rows: Rows = (orders + ["B"]).map(id => (id, [:required("list", "L")]))
  rows.push(("L", [:parts("prices", prices)]))
  rows.push(("H", (orders + last).map(id => Link<Text>.optional("to {id}", id))))
  run(rows, ["H"], budget, limits)
}

test "a shared record that's one too large keeps out every candidate that needs it" {
  slice = after_orders(["L"], 13).slice
  expect slice.records.keys() == ["H"] and slice.dropped_links.size == 41
}

test "a shared record that just fits alone gets in after all the candidates that needed it" {
  slice = after_orders(["L"], 14).slice
  expect slice.records.keys() == ["H", "L"] + prices and slice.dropped_links.size == 40
}

test "a shared record that just fits with one candidate comes in with the first" {
  slice = after_orders(["L"], 15).slice
  expect slice.records.keys() == ["H", "A1", "L"] + prices and slice.dropped_links.size == 39
}

test "a shared record that was over the limit gets in once one of its parts is in the slice" {
  slice = after_orders(["Y1", "B"], 100, Limits { required: 12 }).slice
  expect slice.records.keys() == ["H", "Y1", "B", "L"] + prices[1..]
  expect slice.dropped_links.size == 40

  without = after_orders(["B"], 100, Limits { required: 12 }).slice
  expect without.records.keys() == ["H"] and without.dropped_links.size == 41
}
