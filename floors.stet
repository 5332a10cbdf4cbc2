// Floors, which spare candidates from each searching the same large record.
//
// A record's floor is a size that the slice would reach, at least, if that record came in. It stays
// true as the slice grows. A search that comes to the record adds those of its own records that no
// floor has counted, and stops if that's too many for its room.
//
// Floors are found by studying some of the searches that overflow, which means that they gathered
// more records than they had room for.
//
// Say that the slice is H alone, and the budget is 14. H leads to the orders A1 to A40, and then to
// the list L. Each order requires L, which has 12 parts, so an order needs one place too many.
// 1. The search for A1 overflows. It's studied: A1, L and the last part become suspects.
// 2. A2 to A16 overflow too, and are only counted.
// 3. A17's overflow is studied, and L is a suspect again. By the links that have been read, its
//    bundle is 13 records, so with H its floor is 14.
// 4. The search for A18 stops as soon as it comes to L, since 14 and A18 itself make 15. So do
//    those for the other orders.
// 5. L gets in when its own turn comes, since 14 is within the budget. That's why a floor is a
//    number, and not just a mark that a record is too large.
//
// A floor only cuts short a search whose bundle can't fit, so it never changes the slice.

part of slices

type Floors<Id: Key> {
  by_record: Map<Id, Size> = Map(),
  // Every record outside the slice that a floor has counted. Any other comes on top of a floor.
  counted: Set<Id> = Set(),
  // How many searches have overflowed, apart from those with a small room.
  overflows: Size = 0,
  // The records that led a studied search to the one that made it overflow.
  suspects: Set<Id> = Set(),
}

// The next two numbers are rough trade-offs, and not worked out from anything. Changing one leaves
// every slice the same, but can change which calls of the neighbor function are spared.

// Studying a search costs about as much as the search did, and is wasted if nothing large is
// shared. Studying every overflow would about double the time then, while studying one in 64 finds
// floors so late that test/proportion.stet takes about twice as long.
const overflows_per_study = 16

// Nothing is learned from a search with no more room than this. It gathers so few records that a
// floor would save at most about half of its time, and looking for one isn't free.
const small_room = 8

// What the floors say of a bundle so far: the highest floor of its first `looked_up` records, and
// how many of its first `checked` no floor has counted.
type Tally { looked_up: Size = 0, highest_floor: Size = 0, checked: Size = 0, uncounted: Size = 0 }

// Whether a bundle that's still being gathered is sure to outgrow its room. The tally saves going
// over the same records at each call.
fn Floors.rule_out<Id: Key + Copy + Owned>(
  self,
  bundle: Bundle<Id>,
  edit tally: Tally,
  records: Records<Id>,
  room: Int,
) -> Bool {
  proved require is_true_tally(tally, bundle, self)
  claim is_true_tally(tally, bundle, self)
  claim if result { outgrows(bundle, self, records, room) }

  if @by_record.is_empty() { return false }
  while tally.looked_up < bundle.size {
    invariant is_true_tally(tally, bundle, self)

    floor = @by_record.get(bundle.key_at(tally.looked_up)) else 0
    tally.highest_floor = max(tally.highest_floor, floor)
    tally.looked_up += 1
  }

  if tally.highest_floor <= records.size { return false }
  while tally.checked < bundle.size {
    invariant is_true_tally(tally, bundle, self) and tally.highest_floor > 0

    if not @counted.has(bundle.key_at(tally.checked)) { tally.uncounted += 1 }
    tally.checked += 1
  }

  tally.highest_floor + tally.uncounted - records.size > room
}

// Counts a search that overflowed, and studies it if its turn has come.
fn Floors.note_overflow<Id: Key + Copy + Owned>(
  edit self,
  gathered: Bundle<Id>,
  records: Records<Id>,
  room: Size,
  cache: LinkCache<Id>,
) {
  proved require floors_hold(self, records, cache) and is_gathered(gathered, records, cache)
  claim floors_hold(self, records, cache)

  if room <= small_room { return }

  // It takes two studies to find a floor: one to suspect a record, and one to meet it again. So
  // it's the first overflow of each 16 that's studied, which can find one at the 17th. Studying the
  // last would take until the 32nd.
  if @overflows % overflows_per_study == 0 { @study(gathered, records, room, cache) }
  @overflows += 1
}

// Gives a floor to the shared record that's to blame for an overflow, if any. It reads nothing.
fn Floors.study<Id: Key + Copy + Owned>(
  edit self,
  gathered: Bundle<Id>,
  records: Records<Id>,
  room: Size,
  cache: LinkCache<Id>,
) {
  proved require floors_hold(self, records, cache) and is_gathered(gathered, records, cache)
  claim floors_hold(self, records, cache)

  // Of the records that have led to an overflow before, the nearest to the candidate brings most.
  ids = trail(gathered, gathered.size - 1, proof_only(cache))
  if ids.last_where(id => @suspects.has(id)) is some(shared) {
    known = known_bundle(shared, records, room, cache)
    @by_record[shared] = records.size + known.size
    for id, _ in known { @counted.add(id) }
    proof floor_is_found(shared, known, old self, self, records, cache)
  }

  @suspects.extend(ids)
}

// After a search is ruled out, gives its highest floor to the records that led to it. They'd bring
// all that the floor counts, so later searches can stop at them.
fn Floors.share_highest<Id: Key + Copy + Owned>(
  edit self,
  gathered: Bundle<Id>,
  room: Size,
  records: ProofOnly<Records<Id>>,
  cache: ProofOnly<LinkCache<Id>>,
) {
  proved require floors_hold(self, records, cache) and is_gathered(gathered, records, cache)
  claim floors_hold(self, records, cache)

  if room <= small_room { return }
  at = gathered.keys().find_max_by(id => @by_record.get(id) else 0) else return
  floor = @by_record.get(gathered.key_at(at)) else return
  proof floor_is_shared(gathered.key_at(at), floor, @counted, records, cache)
  for id in trail(gathered, at, cache) { @by_record[id] = floor }
}

// As much of a record's bundle as the links that have been read show, apart from what's in
// `records`. It stops once that has outgrown the room.
fn known_bundle<Id: Key + Copy + Owned>(
  start: Id,
  records: Records<Id>,
  room: Size,
  cache: LinkCache<Id>,
) -> Bundle<Id> {
  proved require not records.has(start)
  claim are_needed(result, [start], cache) and every id, _ in result { not records.has(id) }

  // Only the ids are wanted. But `grow_bundle` keeps a reason for each, so the first needs one too,
  // and any will do. Nothing is barred, since a barred record would take up room like any other.
  nothing_barred = Set<Id>()
  var bundle = Bundle<Id>(), done: Size = 0
  bundle[start] = :seed
  while done < bundle.size <= room {
    spec before = bundle
    id = copy bundle.key_at(done)
    if cache.get(id) is some(links) {
      _ = grow_bundle(edit bundle, id, links, records, room, nothing_barred)
      proof brought_are_needed(before, bundle, id, [start], cache)
    }

    done += 1
  }

  bundle
}
