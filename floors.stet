// Remembers which records are large, so that candidates that share one needn't each search it.
//
// It isn't enough to list those that are too large. A search stops when the candidate's bundle
// outgrows the room, and may read no further, so the record that it shares might just fit alone.

part of slices

// A record's floor is a size that the slice would reach, at least, if that record came in. It stays
// true as the slice grows.
type Floors<Id: Key> {
  by_record: Map<Id, Size> = Map(),
  // Every record outside the slice that a floor has counted. Any other comes on top of a floor.
  counted: Set<Id> = Set(),
  // How many searches have outgrown their room, and what led the studied ones to their last record.
  overflows: Size = 0,
  suspects: Set<Id> = Set(),
}

// Studying a search costs about as much as the search did, and is wasted if nothing large is
// shared. So only one in this many is studied, and none that's quick to repeat.
const overflows_per_study = 16
const small_room = 8

// What the floors say of a bundle so far: the highest floor of its first `looked_up` records, and
// how many of its first `checked` no floor has counted.
type Tally { looked_up: Size = 0, highest_floor: Size = 0, checked: Size = 0, uncounted: Size = 0 }

// Whether a bundle that's still being gathered is sure to outgrow its room. The tally saves going
// over the same records at each call.
fn Floors.rule_out<Id: Key + Copy + Owned>(
  self,
  bundle: Bundle<Id>,
  edit tally: Tally,
  records: Records<Id>,
  room: Int,
) -> Bool {
  proved require is_true_tally(tally, bundle, self)
  claim is_true_tally(tally, bundle, self)
  claim if result { outgrows(bundle, self, records, room) }

  if @by_record.is_empty() { return false }
  while tally.looked_up < bundle.size {
    invariant is_true_tally(tally, bundle, self)

    floor = @by_record.get(bundle.key_at(tally.looked_up)) else 0
    tally.highest_floor = max(tally.highest_floor, floor)
    tally.looked_up += 1
  }

  if tally.highest_floor <= records.size { return false }
  while tally.checked < bundle.size {
    invariant is_true_tally(tally, bundle, self) and tally.highest_floor > 0

    if not @counted.has(bundle.key_at(tally.checked)) { tally.uncounted += 1 }
    tally.checked += 1
  }

  tally.highest_floor + tally.uncounted - records.size > room
}

// Learns from as much of a bundle as was gathered before it proved too large. It reads nothing.
fn Floors.learn<Id: Key + Copy + Owned>(
  edit self,
  bundle: Bundle<Id>,
  records: Records<Id>,
  room: Size,
  cache: LinkCache<Id>,
) {
  proved require floors_hold(self, records, cache)
  proved require bundle.size > 0
    and is_explained(bundle, bundle.key_at(0), bundle.value_at(0), cache)
  proved require every id, _ in bundle { not records.has(id) }
  claim floors_hold(self, records, cache)

  if room <= small_room { return }
  if bundle.size <= room {
    @share_highest(bundle, records, cache)
    return
  }

  @overflows += 1
  if @overflows % overflows_per_study != 1 { return }

  // Of the records that have led to an overflow before, the nearest to the candidate brings most.
  ids = trail(bundle, bundle.size - 1, cache)
  if ids.last_where(id => @suspects.has(id)) is some(shared) {
    known = known_bundle(shared, records, room, cache)
    @by_record[shared] = records.size + known.size
    for id, _ in known { @counted.add(id) }
    proof floor_is_found(shared, known, old self, self, records, cache)
  }

  @suspects.extend(ids)
}

// Gives a bundle's highest floor to the records that led to it, so later searches stop sooner.
fn Floors.share_highest<Id: Key + Copy + Owned>(
  edit self,
  bundle: Bundle<Id>,
  records: Records<Id>,  // Only the claims use this.
  cache: LinkCache<Id>,
) {
  proved require floors_hold(self, records, cache)
  proved require bundle.size > 0
    and is_explained(bundle, bundle.key_at(0), bundle.value_at(0), cache)
  claim floors_hold(self, records, cache)

  at = bundle.keys().find_max_by(id => @by_record.get(id) else 0) else return
  floor = @by_record.get(bundle.key_at(at)) else return
  proof floor_is_shared(bundle.key_at(at), floor, @counted, records, cache)
  for id in trail(bundle, at, cache) { @by_record[id] = floor }
}

// As much of a record's bundle as the links that have been read show, apart from what's in
// `records`. It stops once that has outgrown the room.
fn known_bundle<Id: Key + Copy + Owned>(
  start: Id,
  records: Records<Id>,
  room: Size,
  cache: LinkCache<Id>,
) -> Bundle<Id> {
  proved require not records.has(start)
  claim are_needed(result, [start], cache) and every id, _ in result { not records.has(id) }

  var bundle = Bundle<Id>(), done: Size = 0
  bundle[start] = :seed
  while done < bundle.size <= room {
    spec before = bundle
    id = copy bundle.key_at(done)
    if cache.get(id) is some(links) {
      _ = grow_bundle(edit bundle, id, links, records, room, Set())
      proof brought_are_needed(before, bundle, id, [start], cache)
    }

    done += 1
  }

  bundle
}
