# slices
This Stet package takes a small, complete sample of linked records, so that a test can have realistic data without a copy of the whole database. The sample is called a *slice*. No record in it lacks one that it requires, and it comes with an order in which to load them.

The package never sees what's in a record. It works on ids, and asks a function of yours for each record's links.

## Taking a slice and loading it
Add the package with `stet add PATH/TO/THIS/FOLDER local/slices`. Then call `extract` with three things:
- The *seeds* are the ids of the records to start from.
- The *budget* is the most records that the slice may have.
- Your *neighbor function* lists a record's links. If it fails, even for a record that wouldn't have got in, `extract` fails in the same way and returns no slice.

This program starts from Ann, with a budget of 10, and follows at most two of a team's staff. It prints the steps that a real one would run on the test database.

```stet
import local/slices { Limits, Link, Reach }

// A real one would ask the database. It may use ports, and should fail for an id that isn't there.
fn links_of(id: Text) -> List<Link<Text>> {
  match id {
    "ann" | "bo" | "cy" => [:required("team_id", "sales")]
    "sales" => [:optional("lead_id", "bo"), :one_to_many("staff", ["ann", "bo", "cy"])]
    else => []
  }
}

fn main() {
  limits = Limits { one_to_many: Reach { fan_out: 2 } }
  slice = slices.extract<Text>(["ann"], 10, links_of, limits)
  for seed, shortfall in slice.refused_seeds { Console.print("left out {seed}: {shortfall}") }
  for link in slice.given_up_links { Console.print("gave up {link.name} of {link.from}") }
  for step in slice.loading_order {
    match step {
      :load(load) => Console.print("insert {load.id} {load.leave_empty.map(link => link.name)}")
      :load_together(loads) => Console.print("insert at once {loads.map(load => load.id)}")
      :fill_in(link) => Console.print("set {link.name} of {link.from} to {link.to}")
    }
  }
}
```

It prints this, with the links to leave empty in brackets:

```text
insert sales ["lead_id"]
insert bo []
insert ann []
set lead_id of sales to bo
```

Bo requires his team, and the team refers to Bo as its lead. So the team is inserted without a lead, and that's filled in at the end.

To load a slice, carry out the steps of `loading_order` in turn:
- `:load` inserts one record. Leave the optional links in its `leave_empty` unset.
- `:load_together` inserts records that require each other in a loop. Use one statement, or defer the database's checks.
- `:fill_in` sets an optional link that was postponed to break a loop. These come after all the loads.

An id can be of any type that can be a Map's key and owns its data, such as Text but not Str. demo/main.stet uses a table and a key, and also shows reasons, a refused seed and a loop of required links.

## What a slice holds
| Field | What it holds |
|-|-|
| `records` | Each id, in the order admitted, with its `reason`, `distance` and `links`. A seed's reason is `:seed`, and any other's is the record and link that led to it. |
| `loading_order` | The steps that load the records. |
| `dropped_links` | The optional links that stay empty, because their targets aren't in the slice. |
| `refused_seeds` | Each seed that didn't fit, with the `size` that it needs alone, how many of those records were `missing`, and the `room` that was left. |
| `kept_out_seeds` | The seeds that your [exclusions](#keeping-records-out) keep out, once each, in the order of the seeds. |
| `given_up_links` | The links that outlasted your [patience](#patience), in the order that it happened, each as its record (`from`) and its `name`. If there are none, the slice is the one that you'd get with patience off. |

## How records are chosen
Your function gives each link one of four kinds:

| Link | Meaning |
|-|-|
| `:required(name, id)` | The record can't exist without the target. |
| `:optional(name, id)` | The record refers to the target, but that can be left empty. |
| `:one_to_many(name, ids)` | The targets belong to the record. If they refer back to it, say so in their own links. |
| `:parts(name, ids)` | As for one-to-many, but the record is never in the slice without all of the targets. |

A record's *bundle* is the record, all that it requires and all of its parts, and theirs in turn. A record gets in with its whole bundle, or not at all. They come in breadth first, by each record's required and parts links in the order listed, and the first link to reach a record gives its reason.

The seeds are tried first, in order. Then come the *candidates*, which are the targets of optional and one-to-many links. Each gets at most one try, in which it's admitted or passed over. They're tried nearest first, in the order that your function lists them. A record's *distance* is the number of optional and one-to-many links that led to it from a seed.

You can narrow the search with `Limits`. Apart from `patience`, every limit is off unless you set it.

| Limit | Effect |
|-|-|
| `required` | A candidate may bring at most this many new records with it, parts included. Seeds are exempt. |
| `optional.depth`, `one_to_many.depth` | Links of that kind are followed only from records at less than this distance. |
| `optional.fan_out` | Only this many of a record's optional links are followed, from the start of its list. |
| `one_to_many.fan_out` | Only this many of a link's targets are considered, from the start of its list. |
| `patience` | A one-to-many link is given up once this many of its targets in a row are passed over, as [described below](#patience). |

A fan-out counts targets as they're listed. Each takes its place even if it's repeated, is already in the slice or can't get in for any reason.

## Records with parts
An order with half of its lines has the wrong total, so make the lines its parts:

```stet
import local/slices { Link }

fn links_of(id: Text) -> List<Link<Text>> {
  match id {
    "order" => [:required("customer_id", "ann"), :parts("lines", ["line 1", "line 2"])]
    "line 1" | "line 2" => [:required("order_id", "order")]
    else => []
  }
}

fn main() {
  slice = slices.extract<Text>(["line 1"], 4, links_of)
  for step in slice.loading_order {
    for load in step.loads() { Console.print("insert {load.id}") }
  }

  if slice.records["line 2"].reason is :part(owner, name) {
    Console.print("line 2 is one of the {name} of {owner}")
  }

  smaller = slices.extract<Text>(["line 1"], 3, links_of)
  for seed, shortfall in smaller.refused_seeds { Console.print("left out {seed}: {shortfall}") }
}
```

One line brings its order, and so the other line. With a budget of 3, none of them gets in:

```text
insert ann
insert order
insert line 1
insert line 2
line 2 is one of the lines of order
left out line 1: needs 4 records (4 new, with room for 3)
```

- **Choose parts** if the record is wrong without every one of its children, and you'd rather leave it out than have only some.
- **Choose one-to-many** if a sample will do, as with a customer's orders. If those were parts, any order would bring its customer, and so all of her other orders.
- **Choose required or optional** if the record itself holds the target's key. Only those two decide the loading order. If an order required its lines, they'd be a loop that has to load together. A parts link is never left empty, filled in or dropped.

A part doesn't bring its owner unless its own links say so. It has its owner's distance, but one that's already in the slice keeps its reason and distance. Its own links are followed like any record's.

No depth, fan-out or patience shortens a list of parts. The list may be empty, repeat a target or name its own record, and parts may be shared or form loops. Each record counts once.

## Keeping records out
If some records must never be copied, list their ids as `excluded`. They stay out of the slice, and your function is never called for them.

```stet
import local/slices { Link }

fn links_of(id: Text) -> List<Link<Text>> {
  match id {
    "ann" => [:optional("invited_by", "admin")]
    "audit" => [:required("author_id", "admin")]
    else => []
  }
}

fn main() {
  slice = slices.extract<Text>(["audit", "ann", "admin"], 10, links_of, excluded: ["admin"])
  for id, _ in slice.records { Console.print("copy {id}") }
  for link in slice.dropped_links { Console.print("leave {link.name} of {link.from} empty") }
  for seed in slice.kept_out_seeds { Console.print("kept out {seed}") }
}
```

The audit can't exist without its author, so it stays out too:

```text
copy ann
leave invited_by of ann empty
kept out audit
kept out admin
```

A record is *kept out* if it's excluded, or if any record of its bundle is. So excluding one of an order's parts keeps out the order, and all that requires the order.
- The list is empty by default. It may be in any order, repeat an id, or name one that doesn't exist.
- A seed that's kept out is in `kept_out_seeds`, and uses none of the budget. It's never refused, since no budget would help.
- The search doesn't go on through a record that's kept out, though other links may still bring in what lies beyond. An optional link to it is left empty, and listed as dropped.
- An excluded id can still be named in other records' `links`, and in the links to leave empty.

## Patience
When a slice is nearly full, the search could read a whole table in the hope of one record that fits. Patience stops that. It's 100 unless you set another number, as in `Limits { patience: 20 }`, or turn it off with `Limits { patience: none }`. It applies only to one-to-many links, and with 0, none of their targets is tried.

Each one-to-many link of each record counts its own *misses*:
- A target that's tried and passed over is a miss, whether that's for the budget, for `required` or for an excluded record in its bundle. It's a miss even if an earlier search had made the outcome plain.
- A target that's tried and admitted sets the count back to 0.
- A target that's already in the slice, has had its try or is itself excluded is skipped, which leaves the count alone. A seed that's refused or kept out has had its try, but the other records of its bundle haven't had theirs.

If a target is about to be tried and the count has reached the patience, the link is *given up*, and the search goes on with the next link. The remaining targets aren't read or tried through it, but another link may still bring them in. A link isn't given up if the slice is full, or if it has nothing left to try within its depth and fan-out.

## What it costs
Your function is called at most once for each record. A slice of 200,000 records takes about half a second, apart from those calls. What doesn't fit costs more:
- While any room is left, candidates are read in case they fit. A one-to-many link passes over at most `patience` of them, and as many again after each one that it admits. So if a million children each need two records, a budget of 10 makes 109 calls, and with patience off it makes 1,000,005. Either way, your function lists all the children's ids, and the slice keeps that list.
- Patience isn't a limit on all the calls together. Every one-to-many link can use the whole of it, and every optional link is tried unless you set `optional.depth` or `optional.fan_out`.
- A candidate's bundle is read until it outgrows the room that's left, so one with a million parts is passed over without reading any of them.
- A refused seed's bundle is read to its end, to find its exact size. To stop that, have your function fail.
- A bundle is read no further once an excluded record turns up in it.

Searches remember what led them to an excluded record, and the size of a large record that they keep meeting. So 100,000 seeds or candidates that one excluded record keeps out take about a second, and so do 100,000 candidates that share a record that's too large. That can spare calls of your function, and never adds one.

### Shapes that stay slow
Each of these can take time in proportion to the number of seeds or candidates times the size of a bundle:
- **Many refused seeds.** Each is measured separately: about 12 s if all 20,000 records of a chain are seeds, and about 2 s if all 5,000 lines of one order are.
- **A chain that's too long for the room, entered from its newest end first,** as when payments are listed newest first and each leads to its ledger entry. Each search has to go one record further than the last. 4,000 such payments with room for 4,000 entries take about a second. Listing them oldest first, or shuffled, is quick.
- **Bundles that are too large, with no one shared record to blame,** as when each needs two lists that only fit apart, or they overlap in a different way each time.
- **A large shared record that a search goes through before it finds the fault,** as when each order requires a price list that fits, and then a line of its own that requires an excluded record.
- **A large `required` limit,** if other records keep getting in between the candidates that are over it.
- **A shared record with very many links that bring nothing new,** such as parts that are already in the slice. Each search that comes to it may go over them again.

Setting a small `required` limit makes these shapes quick, with two exceptions. It doesn't help when it's seeds that are left out, since they're exempt from it, or when a shared record has very many links that bring nothing new. In the other shapes, each candidate then costs at most one pass over its own links and lists of parts, and over those of `required` other records.

## What's proved
These hold for every slice that `extract` returns, whatever the seeds, budget, limits, exclusions and links.

The records are complete and within bounds:
- No record lacks one that it requires, or any of its parts.
- The slice has no more records than the budget.
- No excluded record is in the slice.
- The one place where the package calls your function is never reached with an excluded id. That there's no other such place is only tested.
- Every seed is in the slice, refused or kept out, and only one of those.
- Each record's reason is true: it's a seed, or the named link of an earlier record leads to it, within the depth and fan-out. Its distance is right for that path.

The loading order is safe to follow:
- It loads each record of the slice exactly once, and no step refers to a record that a later step loads, or that isn't in the slice.
- Records load together only if each requires all the others, directly or not, by required links alone. One that's alone in such a step requires itself.
- A record leaves empty just those of its optional links whose targets aren't loaded yet.
- Each of those links is filled in afterward if its target is in the slice, and nothing else is filled in.
- `dropped_links` has just the optional links that lead out of the slice.

Patience is kept each time that a one-to-many link is followed:
- No more than `patience` of its targets are tried and passed over in a row.
- The link is given up only after exactly that many misses in a row, and only if the slice still has room and the link still has a target to try. An excluded target isn't one to try.
- A link that isn't given up is followed until the slice is full, or it has nothing left to try.
- No seed is tried through a link, so none is ever a miss.

### Proved only if your function has no effects
The rules above go by the `links` that the slice holds for each record. The next ones go by your function's own answers, so they're proved only if it changes nothing and uses no ports, which are how Stet reaches the outside world. A function that queries a database uses a port. The same code runs for it, but these proofs don't cover it.
- Each record's `links` are the ones that your function gives.
- A seed that fits is never refused. It fits if its bundle and those of the seeds admitted before it are within the budget together.
- A refused seed's `size`, `missing` and `room` are exact, with parts counted.
- A seed is listed as kept out only if its bundle has an excluded record, and a refused seed's bundle has none.
- A target within the depth and fan-out is left out only for one of these reasons:
  - Its bundle wouldn't fit in the finished slice.
  - Its bundle has more than `required` other records, counting those already in the slice.
  - Its bundle has an excluded record.
  - Every link that leads to it within the depth and fan-out is listed as given up.
- A link is listed as given up only if a patience is set, and it's a one-to-many link of a record in the slice. Within its depth and fan-out, it has more than `patience` different targets that are neither seeds nor excluded, and one of the first three reasons is true of at least `patience` of them.

### Where the proofs stop
- They're made for three kinds of id: Ints with any fixed database, Texts with any live one (both in proved.stet), and the demo's. Other types of id run the same code.
- They don't say that `extract` returns, how long it takes, or that it never panics. It won't return if a seed requires an endless chain and your function never fails.
- They don't say that the `required` limit is obeyed, or that it counts only new records. Both are only tested.
- They know a given-up link by its record and name. So if two one-to-many links of a record share a name and one is given up, it isn't proved that the other's targets get in when they fit.

## What's only tested
These are tested on examples, and on generated databases against plain models and a pretend database:
- Each candidate gets at most one try, nearest first, and `required` limits just the new records that it brings.
- A bundle comes in breadth first, and the first link to reach a record gives its reason.
- If no link is given up, the slice is the one that you'd get with patience off.
- `given_up_links` has each link that was given up once, in order, and no other.
- `kept_out_seeds` has only seeds, once each and in their order.
- Every seed in the slice has the reason `:seed`.
- Your function is never called for an excluded record. It's called at most once for each other record, and only for the seeds, the targets that are tried and their bundles. It's never called for one that a search with no memory of the others wouldn't read.
- A link is postponed only if it's on a loop of required and optional links, so never on one that needs a parts link to close it. Fill-ins come after all the loads.

These are tested on examples alone:
- Your function's failure reaches you.
- Patience is 100 by default.
- A candidate is read no further than `required` and the room that's left allow, and no bundle is read further once an excluded record turns up.
- The shapes in test/large.stet, test/misfits.stet and test/proportion.stet don't take quadratic time. Those under "Shapes that stay slow" can, and that list may not be complete.
- The examples above run in another project, which doesn't have to repeat these proofs (test/importer.sh).

## Changing the package
Run `stet test --scripts` and `stet prove` after a change. NOTES.md has the rules that must always hold.

| File | What's in it |
|-|-|
| slices.stet | It has the public types, and `extract` with its claims. |
| rules.stet | It defines the terms of those claims, with a section for each promise. The lemmas are in proofs/. |
| choosing.stet | It holds the state of a slice while its records are chosen. |
| seeds.stet, following.stet | They try the seeds, and then the candidates. |
| bundles.stet, floors.stet | They find a record's bundle, and remember which ones are large. |
| ordering.stet, components.stet, loading.stet | They work out the loading order. |
| slices.tests, tests/ | They have the examples and the generated tests. The examples share tests/examples.tests. |
| test/ | Its scripts time large slices, and run this page's examples. test/timing.stet says where a new shape belongs. |
