# Reviews

## 2027-01-08, at 1c63a28
One bug, in speed. No wrong answer and no panic turned up.

### What I tried
All through optimized programs that add the package as a user would.
- 100,000 generated databases of up to 120 records, against a model in Python written for this review. They mixed all four kinds of link, exclusions, repeated seeds and link names, and limits from 0 to the largest Size. Records, reasons, distances, shortfalls, the three lists and the loading order were all right. No record was read twice, and no excluded one at all.
- Odd ids (the extreme Ints, empty text, optionals, tuples, byte lists and variants), a function that uses a port and fails partway, and `extract` inside its own neighbor function.
- A million records in each of: dropped links, small required loops inside an optional ring, one large required loop, links of one record, and ids that differ only in their high bits. Each took under 2 s.
- The same large call with and without one exclusion, which found the bug.

### Bug: excluding one record turns a fraction of a second into many minutes
**Input.** Each of n payments has an optional link to its ledger entry, and each entry requires the one before it, as in the demo. The first entry is excluded.

```stet
fn links_of(id: Int, n: Int) -> List<Link<Int>> {
  if id == -1 { return [:one_to_many("payments", List.filled_by(n, i => -2 - i))] }
  if id < 0 { return [:optional("entry", -2 - id)] }
  if id > 0 { [:required("previous", id - 1)] } else { [] }
}

slices.extract([-1], 2 * n + 1, id => links_of(id, n), excluded: [0])
```

**Right answer.** The seed and its n payments, with n dropped links, in a few seconds at most. Only 2n records are read, with about one link each, and the ticket allows "a few seconds at most" for its own case of 200,000. The owner accepted any cost for a refused seed's exact size, but nothing is refused here, and no size is reported.

**What it did.** It gave that answer, but the time grows with the square of n or worse.

| n | Nothing excluded | `excluded: [0]` |
|-|-|-|
| 20,000 | 0.04 s | 14 s |
| 50,000 | 0.11 s | 3 minutes |
| 100,000 | 0.21 s | 19 minutes |

Seeds that are kept out are as slow. README.md warns of this for seeds, and doesn't name it for candidates.
- The entries 0 to 99,999 of that ledger as seeds, with a budget of 100,000: 0.09 s, but 15 minutes with entry 0 excluded.
- 100,000 orders as seeds, with a budget of 200,001. Each requires one tenant, whose parts are 100,000 users that require it too: 0.16 s, but 14 minutes with the last user excluded.

The three runs of 100,000 with an exclusion shared a four-core machine. The others ran alone.

### For the owner to decide
Both are as README.md and NOTES.md say, but could hurt a user.
1. **Excluding an administrator can empty a slice.** A shop has a one-to-many link to a million orders, and only the first 100 require the administrator, who created them. With her excluded, a budget of 1,000 and default limits, the slice is the shop alone, and the link is listed as given up. Had those 100 orders been excluded by id, they'd have been skipped for free. Should a target that's kept out by its bundle use up patience? This is the second open question in NOTES.md.
2. **Many refused seeds are slow.** The first 20,000 entries of that ledger as seeds, with a budget of 1,000, take 18 s, and half as many take 4 s. With a budget that holds them all, it's 0.01 s. The owner has settled that sizes are exact whatever they cost, so this only matters if users will pass whole tables as seeds.
