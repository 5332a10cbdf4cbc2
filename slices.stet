// Extracts a small, complete sample of linked records around chosen seeds, within a budget.
//
// The package never sees a record's contents. It works on ids of your own type, and asks your
// neighbor function for each record's links.

pub module

import graph
import ./components

part bundles, choosing, floors, following, loading, ordering, rules, seeds
part proofs/bundles, proofs/candidates, proofs/exclusions, proofs/floors, proofs/loading
part proofs/ordering, proofs/reasons, proofs/seeds

// A link from one record to others. Its name, such as a column's, is only handed back to you.
pub type Link<Id> =
  // The record can't exist without the target, as with a foreign key that can't be null.
  | required(name: Text, target: Id)
  // The record refers to the target, but can be loaded with that left empty.
  | optional(name: Text, target: Id)
  // The targets belong to the record, as orders do to a customer. It doesn't refer to them itself.
  | one_to_many(name: Text, targets: List<Id>)
  // The record is never in a slice without all of the targets, as with an order and its lines. It
  // doesn't refer to them itself, so the link has no say in the loading order.
  | parts(name: Text, targets: List<Id>)

// How far to follow each kind of link. Where a limit is none, only the budget stops the search.
pub data Limits {
  // The most records that a candidate may bring with it, parts included, but not itself or those
  // already in the slice. One that needs more is left out. Seeds only have to fit the budget.
  required: Size? = none,
  optional: Reach = Reach {},
  one_to_many: Reach = Reach {},
  // Give up a one-to-many link once this many of its targets in a row have been tried and passed
  // over. Otherwise a whole table might be read in search of one record that fits.
  patience: Size? = 100,
}

pub data Reach {
  // Follow these links only from records whose distance is less than this. So 0 follows none, and
  // 1 follows those of the seeds and of the rest of their bundles.
  depth: Size? = none,
  // Try only this many, from the start of the list: of a record's optional links, or of a
  // one-to-many link's targets.
  fan_out: Size? = none,
}

// Why a record is in a slice: it's a seed, or the named link of an earlier record led to it.
pub type Reason<Id> =
  | seed
  | required(from: Id, name: Text)
  | optional(from: Id, name: Text)
  | one_to_many(from: Id, name: Text)
  | part(from: Id, name: Text)

pub data Record<Id> {
  reason: Reason<Id>,
  // How many optional and one-to-many links led here from a seed. The other kinds don't count.
  distance: Size,
  // As the neighbor function gave them.
  links: List<Link<Id>>,
}

// Why a seed didn't fit: `missing` was more than `room`.
pub data Shortfall {
  // The seed's whole bundle. This is the least budget that would hold it on its own.
  size: Size,
  // How many of those records the seeds before it hadn't already brought.
  missing: Size,
  // What those seeds had left of the budget.
  room: Size,
}

Shortfall is Shown {
  fn text(self) -> Text {
    "needs {@size.with_noun("record", "records")} ({@missing} new, with room for {@room})"
  }
}

// A one-to-many link that had targets left to try when the patience ran out.
pub data GivenUpLink<Id> { from: Id, name: Text }

// One optional link.
pub data Reference<Id> { from: Id, name: Text, to: Id }

pub data Load<Id> {
  id: Id,
  // The record's optional links whose targets aren't there yet. A later step fills in those that
  // lead to records of the slice.
  leave_empty: List<Reference<Id>>,
}

pub type Step<Id> =
  // All that this record requires has been loaded by earlier steps.
  | load(Load<Id>)
  // These require each other, so no order of them works. Load them in one statement, or with the
  // database's checks deferred. A record that requires itself comes here alone.
  | load_together(List<Load<Id>>)
  // Set an optional link that was left empty. Both of its ends have been loaded.
  | fill_in(Reference<Id>)

// The records that a step loads.
pub fn Step.loads<Id: Copy>(self) -> List<Load<Id>> {
  claim identical(result, loads_of(self))

  match self {
    :load(load) => [load]
    :load_together(loads) => loads
    :fill_in(_) => []
  }
}

pub type Slice<Id: Key> {
  // In the order that they were admitted.
  pub readonly records: Map<Id, Record<Id>>,
  // The seeds that a larger budget could hold, but this one didn't.
  pub readonly refused_seeds: Map<Id, Shortfall>,
  // The seeds that are excluded, or whose bundles have a record that is. Once each, in order.
  pub readonly kept_out_seeds: List<Id>,
  // Every record once, and then the optional links that were postponed to break loops.
  pub readonly loading_order: List<Step<Id>>,
  // The optional links that stay empty for good, since their targets aren't in the slice.
  pub readonly dropped_links: List<Reference<Id>>,
  // In the order that they were given up. If there are none, patience made no difference.
  pub readonly given_up_links: List<GivenUpLink<Id>>,
}

// Returns a slice of at most `budget` records. The seeds are tried first, in order, and then the
// targets of optional and one-to-many links, nearest first. Each is admitted with its whole bundle,
// or not at all. That's the record, all that it requires and all of its parts, and theirs in turn.
// A one-to-many link is given up if it outlasts `limits.patience`.
//
// The `excluded` records are kept out, and so is any record whose bundle has one of them.
//
// `neighbors` is called at most once for each record, and never for one that's excluded. If it
// fails, so does this call.
pub fn extract<Id: Key + Copy + Owned, E>(
  seeds: [Id],
  budget: Size,
  neighbors: fn(Id) -> List<Link<Id>> fails E,
  limits: Limits = Limits {},
  excluded: [Id] = [],
) -> Slice<Id> fails E {
  // The records, and their reasons.
  claim if succeeds {
    result.records.size <= budget and is_complete(result.records)
  }

  claim if succeeds { has_true_links(result.records, neighbors) }
  claim if succeeds { has_true_reasons(result.records, seeds, limits) }

  // Each seed is in the slice, refused or kept out, and only one of those.
  claim if succeeds {
    every seed in seeds {
      if result.kept_out_seeds.has(seed) {
        not result.records.has(seed) and not result.refused_seeds.has(seed)
      } else {
        result.records.has(seed) != result.refused_seeds.has(seed)
      }
    }
  }

  // A seed is kept out only if its bundle has an excluded record. Of the others, one that fits is
  // never refused, and one that doesn't is told just what it needs, none of which is excluded.
  claim if succeeds {
    others = eligible(seeds, result.kept_out_seeds)
    any known: Map<Id, List<Link<Id>>> {
      is_true_cache(known, neighbors)
        and avoids(known, Set.of(excluded))
        and are_kept_out(result.kept_out_seeds, Set.of(excluded), known)
        and are_true_refusals(result.refused_seeds, others, budget, known)
        and refuses_only_misfits(result.refused_seeds, others, budget, known)
    }
  }

  // A candidate that fits is never left out, unless its whole bundle is over the limit or has an
  // excluded record, or each link that leads to it is listed as given up.
  claim if succeeds {
    any known: Map<Id, List<Link<Id>>> {
      is_true_cache(known, neighbors)
        and skips_only_misfits(
          result.records,
          result.given_up_links,
          budget,
          limits,
          Set.of(excluded),
          known,
        )
    }
  }

  // A link is given up only once it has used up its patience. `follow` claims more of each link.
  claim if succeeds {
    any known: Map<Id, List<Link<Id>>> {
      is_true_cache(known, neighbors)
        and gives_up_only_after_misses(
          result.given_up_links,
          result.records,
          seeds,
          budget,
          limits,
          Set.of(excluded),
          known,
        )
    }
  }

  // Only a try by `admit_candidate` can be a miss, so no seed uses up a link's patience.
  claim before Chooser<Id>.admit_candidate(_, id) { not seeds.has(id) }

  // No excluded record is in the slice, or is given to `read_links`, which alone calls `neighbors`.
  claim before Reader<Id>.read_links(_, id) { not excluded.has(id) }
  claim if succeeds {
    every id in excluded { not result.records.has(id) }
  }

  // The loading order, and the optional links. `restores_links` follows from the claim above it.
  claim if succeeds { loads_safely(result.loading_order, result.records) }
  claim if succeeds { joins_only_loops(result.loading_order, result.records) }
  claim if succeeds { fills_in_postponed(result.loading_order, result.records) }
  claim if succeeds { restores_links(result.loading_order, result.records) }
  claim if succeeds { are_links_out(result.dropped_links, result.records) }

  var chooser = Chooser<Id> { seeds, budget, limits, reader: Reader.new(excluded) }
  (refused_seeds, kept_out_seeds) = chooser.admit_seeds(neighbors)
  spec read_for_seeds = chooser.reader.cache
  given_up_links = chooser.admit_neighbors(neighbors)

  // No link has brought in a seed that was left out.
  spec others = eligible(seeds, kept_out_seeds)
  spec cache = chooser.reader.cache
  records = take chooser.records
  proof kept_out_stay_out(kept_out_seeds, records, Set.of(excluded), read_for_seeds, cache)
  proof refused_seeds_stay_out(refused_seeds, others, records, budget, read_for_seeds, cache)

  loading_order = plan_loading(records)
  dropped_links = dropped_links_of(records)
  Slice { records, refused_seeds, kept_out_seeds, loading_order, dropped_links, given_up_links }
}
