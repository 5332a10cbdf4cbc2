# Reviews

## 2027-01-08, at 1c63a28
One bug, in speed. No wrong answer and no panic turned up.

### What I tried
All through optimized programs that add the package as a user would.
- 100,000 generated databases of up to 120 records, against a model in Python written for this review. They mixed all four kinds of link, exclusions, repeated seeds and link names, and limits from 0 to the largest Size. Records, reasons, distances, shortfalls, the three lists and the loading order were all right. No record was read twice, and no excluded one at all.
- Odd ids (the extreme Ints, empty text, optionals, tuples, byte lists and variants), a function that uses a port and fails partway, and `extract` inside its own neighbor function.
- A million records in each of: dropped links, small required loops inside an optional ring, one large required loop, links of one record, and ids that differ only in their high bits. Each took under 2 s.
- The same large call with and without one exclusion, which found the bug.

### Bug: excluding one record turns a fraction of a second into many minutes
**Input.** Each of n payments has an optional link to its ledger entry, and each entry requires the one before it, as in the demo. The first entry is excluded.

```stet
fn links_of(id: Int, n: Int) -> List<Link<Int>> {
  if id == -1 { return [:one_to_many("payments", List.filled_by(n, i => -2 - i))] }
  if id < 0 { return [:optional("entry", -2 - id)] }
  if id > 0 { [:required("previous", id - 1)] } else { [] }
}

slices.extract([-1], 2 * n + 1, id => links_of(id, n), excluded: [0])
```

**Right answer.** The seed and its n payments, with n dropped links, in a few seconds at most. Only 2n records are read, with about one link each, and the ticket allows "a few seconds at most" for its own case of 200,000. The owner accepted any cost for a refused seed's exact size, but nothing is refused here, and no size is reported.

**What it did.** It gave that answer, but the time grows with the square of n or worse.

| n | Nothing excluded | `excluded: [0]` |
|-|-|-|
| 20,000 | 0.04 s | 14 s |
| 50,000 | 0.11 s | 3 minutes |
| 100,000 | 0.21 s | 19 minutes |

Seeds that are kept out are as slow. README.md warns of this for seeds, and doesn't name it for candidates.
- The entries 0 to 99,999 of that ledger as seeds, with a budget of 100,000: 0.09 s, but 15 minutes with entry 0 excluded.
- 100,000 orders as seeds, with a budget of 200,001. Each requires one tenant, whose parts are 100,000 users that require it too: 0.16 s, but 14 minutes with the last user excluded.

The three runs of 100,000 with an exclusion shared a four-core machine. The others ran alone.

### For the owner to decide
Both are as README.md and NOTES.md say, but could hurt a user.
1. **Excluding an administrator can empty a slice.** A shop has a one-to-many link to a million orders, and only the first 100 require the administrator, who created them. With her excluded, a budget of 1,000 and default limits, the slice is the shop alone, and the link is listed as given up. Had those 100 orders been excluded by id, they'd have been skipped for free. Should a target that's kept out by its bundle use up patience? This is the second open question in NOTES.md.
2. **Many refused seeds are slow.** The first 20,000 entries of that ledger as seeds, with a budget of 1,000, take 18 s, and half as many take 4 s. With a budget that holds them all, it's 0.01 s. The owner has settled that sizes are exact whatever they cost, so this only matters if users will pass whole tables as seeds.

## 2027-01-08, second review, at 952119e
No new bug. The code hasn't changed since the review above, so its bug is still open.

### What I tried
Only what that review didn't, again from projects that add the package as a user would.
- Slices of 200,000 records in seven shapes, inside a user's own `stet test`, by `stet run`, and as JavaScript and Wasm. The package's tests pass as both of those too. A user's `stet release` passes, and so does `stet prove` under `must only panic explicitly`.
- 40 databases of 3,000 files, read by the neighbor function, with the excluded records' files deleted. Taking all 40 slices at once in tasks gave the same loading orders as taking them in turn. Each order then loaded into SQLite with foreign keys on, with one statement for each `:load_together`. No part was missing, and every link ended up in place or listed as dropped.
- The package before exclusions (9c29f88) against today's, with nothing excluded. 20,000 generated databases gave the same answers and the same calls in the same order, and four large shapes took about the same time.
- One database of 200,000 records under 24 spellings of its ids, including 300-byte texts that barely differ, UUIDs, i128s, composite keys, recursive variants and Decimals. All gave the same records in the same order, and loaded them in the same order, each in under 3 s.
- The other gaps that README.md and NOTES.md name, which gave the list below.

### For the owner to decide
Worst first. README.md names the first two, and isn't clear on the third.
1. **A shared record that's too large takes minutes, with default limits and nothing excluded.** The seed is a shop, with a one-to-many link to n customers. Each has a one-to-many link to 10 orders. Each order requires its customer and the one price list, which has 10n parts. The budget is 10n, so no order fits, and the slice is rightly the shop and its customers. That takes 15 s for 2,000 customers, 2 minutes for 5,000 and 8 minutes for 10,000, though only 110,002 records are read. With `required: 100`, or a budget that holds everything, 10,000 take under half a second.
   - The ledger of the bug above does the same with no exclusion, if it has 2n older entries and so outgrows the budget: 37 s for 20,000 payments.
   - `required` isn't always a cure. 40,000 users are the seeds, each with one order that requires the tenant. Its parts are those users and then 200 more. With `required: 100` and a budget of 400,000, that takes 14 s, and half as many take 3 s.
   - The owner has accepted such a cost only for refused seeds. Should it be mended along with that bug?
2. **Filling the last place can still read whole tables.** The seeds are 999 customers, each with 5 one-to-many links of 100 children. Each child requires a record of its own. With default limits, a budget of 1,000 makes 500,499 calls, which is every child, and admits none of them. No link is listed as given up, so nothing tells the user. A budget of 999 makes 999 calls, and 1,001 makes 1,001. It's the harm that patience was added to stop, but each link counts its own misses. Should there be a limit for the whole search?
3. **A seed that was refused or kept out uses up patience when a link leads to it.** The seeds are B and H. B has three parts, H has a one-to-many link to B and A, the budget is 3 and the patience is 1. The slice is H alone, and the link is given up. It's the same if B requires an excluded record instead. With the default patience, 100 such seeds at the head of a link lose all 1,000 good targets behind them, and 99 lose none. README.md says that seeds "are tried", and that a target that "has had its try" isn't a miss, which would give H and A. NOTES.md speaks only of a try "as a candidate". Its reason for counting a kept-out target, that it has to be read, doesn't hold for a seed that's been read already. Should a seed's try count?
