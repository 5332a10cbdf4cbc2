// Finds a record's bundle: the record, all that it requires and all of its parts, and theirs in
// turn.

part of slices

// A bundle, or as much of one as has been gathered, with the reason for each record. Its first is
// the record whose bundle it is, and it leaves out those that are already in the slice.
type Bundle<Id: Key> = Map<Id, Reason<Id>>

// What the neighbor function has said so far, even of records that were then left out.
type LinkCache<Id: Key> = Map<Id, List<Link<Id>>>

// Reads records for one call of `extract`, and remembers what it finds. The neighbor function can't
// be stored, so it's passed to each method that may call it.
type Reader<Id: Key + Copy + Owned> {
  excluded: Set<Id>,
  // The excluded records, and those that a search has found to lead to one. A later search stops at
  // any of these, so it doesn't have to find the way again.
  barred: Set<Id>,
  cache: LinkCache<Id>,
}
  claim avoids(@cache, @excluded) and bars_truly(@barred, @excluded, @cache)
  claim every method { keeps_entries(old @cache, @cache) }

fn Reader.new(excluded: [Id]) -> Reader<Id> {
  claim identical(result.excluded, Set.of(excluded)) and result.cache.is_empty()

  ids = Set.of(excluded)
  Reader { barred: copy ids, excluded: ids, cache: Map() }
}

// This is the only call of the neighbor function.
fn Reader.read_links<Id, E>(edit self, id: Id, neighbors: fn(Id) -> List<Link<Id>> fails E)
    fails E {
  proved require not @excluded.has(id)
  claim if succeeds { @cache.has(id) }
  claim every other, _ in @cache { other == id or (old @cache).has(other) }
  claim if succeeds { reads_truly(old @cache, @cache, neighbors) }

  if not @cache.has(id) { @cache[id] = neighbors(id) }
  proof stay_barred(@barred, @excluded, old @cache, @cache)
}

// How the search for a bundle ended. One that's too large comes with what had been gathered, and
// may have an excluded record further on.
type Search<Id: Key> =
  | found(Bundle<Id>)
  // It's too large: more records were gathered than there's room for.
  | overflowed(Bundle<Id>)
  // It's too large: what was gathered still fits, but a floor shows that the rest wouldn't.
  | ruled_out(Bundle<Id>)
  // It has an excluded record.
  | kept_out

// Gathers a candidate's bundle, apart from what's in `records`. It stops as soon as it knows of
// more than `room` records, or of one that's barred, so as to read no more than it must. Nothing
// may change the order that it reads in, or it could read records that it needn't.
fn Reader.find_bundle<Id, E>(
  edit self,
  candidate: Id,
  take reason: Reason<Id>,
  records: Records<Id>,
  room: Int,
  neighbors: fn(Id) -> List<Link<Id>> fails E,
  floors: read Floors<Id>? = none,
) -> Search<Id> fails E {
  proved require not records.has(candidate) and not @excluded.has(candidate)
  proved require if floors is some(known) { floors_hold(known, records, @cache) }
  claim before Reader<Id>.read_links(_, asked) { not (old @excluded).has(asked) }
  claim if succeeds { reads_truly(old @cache, @cache, neighbors) }

  // It takes nothing needless, and each record's reason is true.
  claim if succeeds and result is :found(found) | :overflowed(found) | :ruled_out(found) {
    is_explained(found, candidate, old reason, @cache)
      and are_needed(found, [candidate], @cache)
      and every id, _ in found { not records.has(id) }
  }

  claim if succeeds {
    match result {
      :found(found) =>
        found.has(candidate) and found.size <= room and is_whole(found, records, @cache)
      :overflowed(_) | :ruled_out(_) => cannot_fit(candidate, records, room, @cache)
      :kept_out => is_kept_out(candidate, @excluded, @cache)
    }
  }

  // The map is also the search's queue, since it keeps its entries in order.
  var bundle = Bundle<Id>(), done: Size = 0, tally = Tally {}
  bundle[candidate] = reason
  while done < bundle.size <= room {
    // All that's gathered is truly in the bundle, so gathering too much shows that it can't fit.
    invariant keeps_entries(old @cache, @cache) and are_needed(bundle, [candidate], @cache)
    invariant avoids(bundle, @excluded)
    invariant bundle.size > room
      or every i in 0..done { is_covered(bundle.key_at(i), bundle, records, @cache) }

    // Each record's reason names one that's ahead of it in the queue.
    invariant is_explained(bundle, candidate, old reason, @cache)

    id = copy bundle.key_at(done)
    spec cache_before = @cache
    spec bundle_before = bundle
    @read_links(id, neighbors)
    proof stay_needed(bundle_before, [candidate], cache_before, @cache)
    is_clear = grow_bundle(edit bundle, id, @cache[id], records, room, @barred)
    proof stays_explained(bundle_before, bundle, done, cache_before, @cache)
    if not is_clear {
      proof bringing_keeps_out(id, @barred, @excluded, @cache)

      // If the candidate itself has that link, it's as quick to find again as to remember.
      if done > 0 { @barred.extend(trail(bundle, done, proof_only(@cache))) }
      return :kept_out
    }

    proof brought_are_needed(bundle_before, bundle, id, [candidate], @cache)
    proof if floors is some(known) { tally_stays(tally, bundle_before, bundle, known) }
    if floors is some(known)
        and bundle.size <= room
        and known.rule_out(bundle, edit tally, records, room) {
      proof floors_stay(known, records, records, old @cache, @cache)
      proof outgrown_cannot_fit(bundle, candidate, known, records, room, @cache)
      return :ruled_out(bundle)
    }

    done += 1
  }

  proof large_bundle_cannot_fit(bundle, candidate, records, room, @cache)
  if bundle.size <= room { :found(bundle) } else { :overflowed(bundle) }
}

// Adds one record's new requirements and parts, but stops once the bundle has outgrown its room.
// Returns false if it comes to one that's barred.
fn grow_bundle<Id: Key + Copy + Owned>(
  edit bundle: Bundle<Id>,
  id: Id,
  links: [Link<Id>],
  records: Records<Id>,
  room: Int,
  barred: Set<Id>,
) -> Bool {
  claim keeps_keys(old bundle, bundle) and adds_brought(old bundle, bundle, id, links)
  claim if result { bundle.size > room or are_met(links, bundle, records) }
  claim result or brings_any(links, barred)
  claim every other, _ in bundle {
    (old bundle).has(other)
      or (is_brought(other, links) and not records.has(other) and not barred.has(other))
  }

  for link in links {
    match link {
      :required(name, target) => if not records.has(target) and not bundle.has(target) {
        if barred.has(target) { return false }
        bundle[target] = :required(id, name)
        if bundle.size > room { return true }
      }
      :parts(name, targets) => for target in targets {
        if records.has(target) or bundle.has(target) { continue }
        if barred.has(target) { return false }
        bundle[target] = :part(id, name)
        if bundle.size > room { return true }
      }
      :optional(_, _) | :one_to_many(_, _) => {}
    }
  }

  true
}

// The record at this position, and each that brought the one before, back to the bundle's first.
fn trail<Id: Key + Copy + Owned>(
  bundle: Bundle<Id>,
  at: Size,
  cache: ProofOnly<LinkCache<Id>>,
) -> List<Id> {
  proved require at < bundle.size
  proved require is_explained(bundle, bundle.key_at(0), bundle.value_at(0), cache)
  claim every id in result { bundle.has(id) and is_needed(bundle.key_at(at), [id], cache) }

  var ids: List<Id> = [bundle.key_at(at)], here = at
  while here > 0 and bundle.value_at(here) is :required(from, _) | :part(from, _) {
    invariant here < bundle.size and is_needed(bundle.key_at(at), [bundle.key_at(here)], cache)

    proof reason_names_earlier(bundle, here, from, cache)
    proof needs_follow_on(from, bundle.key_at(here), cache)
    ids.push(from)
    here = bundle.position(from) else panic("a record is brought by another of its bundle")
  }

  ids
}
