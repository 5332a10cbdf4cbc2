// How the scripts in this folder take a large slice under a time limit. It isn't a script itself.
//
// A new shape of database goes in one of two scripts:
// - large.stet, if every record that's tried gets in.
// - misfits.stet, if any record can't get in, whether for its size, a limit or an exclusion.
//
// proportion.stet has no shapes of its own to add to. It generates every combination of a few
// features, so change it only to try a new feature with all of the others.

import slices { Limits, Link, Slice }
import tasks

// Each shape takes under a second, and would take minutes if its work were quadratic.
const usual_time_limit = 10s

// A slice, how many calls of the neighbor function it made, and how long it took.
pub data Timed<Id: Key> { slice: Slice<Id>, calls: Int, elapsed: Duration }

// Takes a slice, and fails as soon as that has used more CPU time than the limit.
pub fn timed<Id: Key + Copy + Owned>(
  shape: Str,
  seeds: [Id],
  budget: Size,
  neighbors: concurrent fn(Id) -> List<Link<Id>>,
  limits: Limits = Limits {},
  excluded: [Id] = [],
  time_limit: Duration = usual_time_limit,
) -> Timed<Id> {
  Console.print(shape)
  found = tasks.isolated(limits: tasks.Limits { cpu: :total(time_limit) }, () => {
    var calls = 0
    start = Clock.monotonic()
    slice = slices.extract(seeds, budget, id => {
      calls += 1
      neighbors(id)
    }, limits, excluded)

    Timed { slice, calls, elapsed: Clock.monotonic() - start }
  })

  Console.print("  {found.elapsed}")
  found
}

pub fn require_equal(what: Str, found: Int, expected: Int) {
  if found != expected { panic("{what} was {found}, and not {expected}") }
}

// The slice has just these records, in this order.
pub fn require_records<Id: Key + Copy + Owned>(slice: Slice<Id>, expected: [Id]) {
  if slice.records.keys() != expected { panic("the wrong records got in") }
}
