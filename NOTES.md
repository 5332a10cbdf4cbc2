# Notes

## Open questions
None.

## Rules that must always hold
1. No record in my slice lacks a record that it requires.
2. My slice never has more records than my budget.
3. Each of my seeds is in the slice, or is refused with exactly how many records it needs, parts
   included, or is listed as kept out, and only one of those. A seed that fits with its parts is
   never refused, and nor is one that my exclusions keep out.
4. If I follow the loading order, I load every record once, and never refer to one that isn't
   there yet. Only the records of a loop of required links have to load together.
5. When loading ends, every optional link between two records of my slice is in place.
6. Each record's reason is true, and leads back to one of my seeds within my limits.
7. A record within my depth and fan-out is left out only if it's too large for my budget, or was
   over my `required` limit when it was tried, or each link that leads to it is listed as given up,
   or my exclusions keep it out. Both sizes count parts.
8. With a patience set, no one-to-many link has more of its targets tried and passed over in a row
   than my patience, however many it lists.
9. If my patience stops a link early, I'm told which link, and I'm never told so of a link that it
   didn't stop.
10. If no link is listed as given up, my slice is just the one that I'd get with patience off.
11. No record in my slice lacks any of its parts, however it came to be there.
12. A loop that needs a parts link to close it never makes my records load together, or postpones an
    optional link.
13. No record that I exclude is ever in my slice, or ever read.
14. My exclusions keep a record out only if its bundle has an excluded record.
15. A seed of mine that's refused or kept out never uses up a link's patience.

## Other rules
- Size is a count of records.
- The `required` limit is the most new records that a candidate may bring with it, parts included.
  Seeds are exempt.
- Within a bundle, records come in breadth first, by each record's required and parts links in the
  order listed. The first link to reach a record gives its reason.
- A part has its owner's distance. One that's already in the slice keeps its reason and distance.
- Seeds are tried in the order given, which is the user's order of importance. So a larger budget
  can refuse a seed that a smaller one admitted.
- A refused seed's size is exact, whatever it costs to find. So many refused seeds may be slow.
- A seed that's given twice counts once. A seed that an earlier one brings, as a requirement or a
  part, has the reason `:seed`.
- A record is tried as a candidate only once. One that's passed over for the `required` limit can
  still come in later, as a requirement or a part of another.
- A fan-out counts the targets as they're listed, including those that are already in the slice or
  don't fit, those that are excluded, and seeds that were refused or kept out.
- A one-to-many link skips an excluded target without a try. That leaves its count of misses alone,
  and a link with only such targets left isn't given up.
- It skips a seed that was refused or kept out in the same way, since that has had its try. The
  other records of the seed's bundle haven't had theirs.
- A record whose bundle has an excluded one is kept out. When a one-to-many link gives it its try,
  it's a miss, even if the outcome was already plain.
- Each link counts its own misses, and there's no limit for the whole search.
- A bundle is read no further once one of its links is found to bring an excluded record, or once
  it's known to be too large for a candidate. Earlier searches may show either of those sooner, so a
  record that a search on its own would read may go unread. No other record is ever read.
- Seeds that are kept out are listed once each, in the order of the seeds, and use none of the budget.
- An optional link to a record that's kept out is left empty, and listed as dropped.
- The exclusions may come in any order, repeat an id, or name one that doesn't exist.
- Two one-to-many links of one record count their misses apart even if they have the same name. If
  both are given up, that record and name are listed twice.
- A link that was given up stays listed, even if other links then bring in the rest of its targets
  or fill the slice.
- An optional link is kept whenever its target is in the slice, even if a limit stopped the search
  from following it.
- A record that requires itself is a loop of one, and gets a `:load_together` step. One that's
  only its own part loads like any other.
- The records within a `:load_together` step are in no promised order.
- An optional link to its own record, or within one `:load_together` step, is postponed.
- Fill-ins come after all the loads. They aren't always the fewest that would break the loops.
- If the neighbor function fails, even for a record that wouldn't have been admitted, `extract`
  fails with the same failure and returns no slice.
