// Chooses which records go in a slice.

part of slices

// The records that have been chosen, in order.
type Records<Id: Key> = Map<Id, Record<Id>>

// What the neighbor function has said so far, even of records that were then left out.
type LinkCache<Id: Key> = Map<Id, List<Link<Id>>>

// Returns the seeds that didn't fit.
fn admit_seeds<Id: Key + Copy + Owned, E>(
  edit records: Records<Id>,
  seeds: [Id],
  budget: Size,
  edit cache: LinkCache<Id>,
  neighbors: fn(Id) -> List<Link<Id>> fails E,
) -> Map<Id, Shortfall> fails E {
  var refused = Map<Id, Shortfall>()
  for seed in seeds {
    if refused.has(seed) { continue }
    if edit records.get(seed) is some(record) {
      record.reason = :seed
      continue
    }

    room = budget - records.size
    if find_bundle(seed, :seed, records, room, edit cache, neighbors) is some(bundle) {
      admit(edit records, bundle, cache)
    } else {
      refused[seed] = measure_shortfall(seed, records, room, edit cache, neighbors)
    }
  }

  refused
}

// Follows a seed's required links to their end, however far past the budget that is.
fn measure_shortfall<Id: Key + Copy + Owned, E>(
  seed: Id,
  records: Records<Id>,
  room: Size,
  edit cache: LinkCache<Id>,
  neighbors: fn(Id) -> List<Link<Id>> fails E,
) -> Shortfall fails E {
  whole = find_bundle(seed, :seed, Map(), Int.max_value(), edit cache, neighbors)
    else panic("no bundle can outgrow the largest Int")

  Shortfall { size: whole.size, missing: whole.count((id, _) => not records.has(id)), room }
}

// Returns a candidate and all that it requires, directly or not, apart from what's in `records`.
// It gives up as soon as it knows of more than `room` of them, so as to read no more than it must.
fn find_bundle<Id: Key + Copy + Owned, E>(
  candidate: Id,
  take reason: Reason<Id>,
  records: Records<Id>,
  room: Int,
  edit cache: LinkCache<Id>,
  neighbors: fn(Id) -> List<Link<Id>> fails E,
) -> Map<Id, Reason<Id>>? fails E {
  // The map is also the search's queue, since it keeps its entries in order.
  var bundle = Map<Id, Reason<Id>>(), done: Size = 0
  bundle[candidate] = reason
  while done < bundle.size {
    if bundle.size > room { return none }
    id = copy bundle.key_at(done)
    if not cache.has(id) { cache[id] = neighbors(id) }
    for link in cache[id] {
      if link is :required(name, target) and not records.has(target) and not bundle.has(target) {
        bundle[target] = :required(id, name)
      }
    }

    done += 1
  }

  bundle
}

fn admit<Id: Key + Copy + Owned>(
  edit records: Records<Id>,
  bundle: Map<Id, Reason<Id>>,
  cache: LinkCache<Id>,
) {
  for id, reason in bundle { records[id] = Record { reason, links: cache[id] } }
}
