# Notes

## Open questions
- **What is a slice's size?** SPEC.md doesn't say. It's the number of records, and not their bytes.
- **What does a limit on required links mean,** when a record may never lack one? It's the most
  records that a candidate may bring with it, and a candidate that needs more is left out whole. It
  doesn't apply to seeds, which only have to fit the budget.
- **Should a candidate that was over that limit get another try?** It doesn't, even if a later link
  leads to it when it needs fewer new records. A try for each link would keep more optional links.
- **Should there be a limit on reads?** There's none, since any candidate might fit. With no
  `fan_out`, a budget of 10 can read a million children to fill its last place. A limit would
  sometimes leave out a candidate that fits.
- **Does a refused seed's size have to be exact?** It is, so all that the seed requires is read, and
  many refused seeds on one long chain take quadratic time. "At least N" would bound both.
- **Should an earlier seed crowd out later ones?** It does, so a larger budget can refuse a seed that
  a smaller one admitted. The alternative is to try the smallest first.

## Rules that must always hold
1. No record in my slice lacks a record that it requires.
2. My slice never has more records than my budget.
3. Each of my seeds is in the slice, or else I'm told how many records it needs. A seed that fits
   is never refused.
4. If I follow the loading order, I load every record once, and never refer to one that isn't
   there yet. Only the records of a loop of required links have to load together.
5. When loading ends, every optional link between two records of my slice is in place.
6. Each record's reason is true, and leads back to one of my seeds within my limits.
7. A record within my depth and fan-out is left out only if it's too large for my budget, or was
   over my limit on required records when it was tried.

## Other rules
- A seed that's given twice counts once. A seed that an earlier one requires has the reason `:seed`.
- A record is tried as a candidate only once. One that's passed over for the `required` limit can
  still come in later, as a requirement of another.
- A fan-out counts the targets as they're listed, including those that are already in the slice or
  don't fit.
- An optional link is kept whenever its target is in the slice, even if a limit stopped the search
  from following it.
- A record that requires itself is a loop of one, and gets a `:load_together` step.
- The records within a `:load_together` step are in no promised order.
- An optional link to its own record, or within one `:load_together` step, is postponed.
- Fill-ins come after all the loads. They aren't always the fewest that would break the loops.
- If the neighbor function fails, even for a record that wouldn't have been admitted, `extract`
  fails with the same failure and returns no slice.
