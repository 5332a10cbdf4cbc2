# Notes

## Open questions
None.

## Rules that must always hold
1. No record in my slice lacks a record that it requires, or any of its parts, however it came to
   be there.
2. My slice never has more records than my budget.
3. No record that I exclude is ever in my slice, or ever read.
4. Each of my seeds is in the slice, or is refused with exactly how many records it needs, parts
   included, or is listed as kept out, and only one of those. A seed that fits with its parts is
   never refused, and nor is one that my exclusions keep out.
5. A record within my depth and fan-out is left out only if it's too large for my budget, or was
   over my `required` limit when it was tried, or each link that leads to it is listed as given up,
   or my exclusions keep it out. Both sizes count parts. My exclusions keep a record out, even a
   seed, only if its bundle has an excluded record.
6. Each record's reason is true, and leads back to one of my seeds within my limits.
7. With a patience set, no one-to-many link has more of its targets tried and passed over in a row
   than my patience, however many it lists. A seed that's refused or kept out never uses any of it.
8. I'm told of each link that my patience stops early, and of no other. If there's none, my slice is
   just the one that I'd get with patience off.
9. If I follow the loading order, I load every record once, and never refer to one that isn't there
   yet. Only the records of a loop of required links have to load together. A loop that needs a
   parts link to close it never makes them do so, and never postpones an optional link.
10. When loading ends, every optional link between two records of my slice is in place, even one
    that a limit stopped the search from following.

## Other rules
- The order of the seeds is their order of importance, so a larger budget can refuse a seed that a
  smaller one admitted.
- A seed that's given twice counts once.
- A candidate that's passed over for the `required` limit can still come in later, as a requirement
  or a part of another.
- Two one-to-many links of one record count their misses apart even if they have the same name. If
  both are given up, that record and name are listed twice.
- A link that was given up stays listed, even if other links then bring in the rest of its targets
  or fill the slice.
- A record that requires itself is a loop of one, and gets a `:load_together` step. One that's only
  its own part loads like any other.
- The records within a `:load_together` step are in no promised order.
- An optional link to its own record, or within one `:load_together` step, is postponed.
- The links that are postponed aren't always the fewest that would break the loops.
