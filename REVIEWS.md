# Reviews

## 2027-01-08, of commit 13f177f
I found no wrong sample and no panic. Both bugs are about speed.

### Bugs
**1. Dated requests for a heavily linked member take minutes where seconds would do.**
- Input: a million items, with ids from 0, the weight `1 + id % 1000` and a first day `id % 365` days after 2027-01-01. Member 7 is linked to every even item. One batch to `Pool.with_day_per_request(relation, :popularity)` has 36,500 requests for 20 pairs for that member, 100 on each day of 2027. That's README.md's evaluation split by time, with 7% of the member's links as test links.
- Right answer: the samples within seconds. SPEC.md's purpose is not to stall on heavily linked members, and this pool was asked for as the faster replacement for a pool for each day. Those 365 pools gave the very same samples in 11 s.
- What it did: it took 322 s, against 1.8 s for a member with no links. An ordinary pool does it too. For that member, 5,000 requests took 0.17 s, and 38 s when each named the day that the pool already had.
- README.md does say that each request takes time for its member's links, and the owner's own job has only 100 such requests. It doesn't warn that this pool can be 29 times as slow as the way that it replaces.

**2. An ordinary pool for two types is still slower to make than it used to be.** This one is minor.
- Input: a million items of 20 interleaved types, each with a random first day within three years and a last day up to 700 days later. Call `Pool.new` by popularity, with two allowed types and a day in the third year.
- Right answer: as fast as at commit 95574e6, before requests had their own days and types. NOTES.md says that making such a pool "doesn't pay for such requests", and their ticket said that programs which don't use them stay as fast.
- What it did: the median of 120 pools was 26 to 33 ms, against 14 to 19 ms. It was slower in all five pairs of runs. Pools for one type, and for every type, are as fast as they were.

### For the owner to decide
README.md or NOTES.md names each of these, and each can spoil an evaluation with no warning.
- **An item to keep that's now ruled out is silently replaced.** With the data in the ticket on keeping items, member 7 asks for two, keeping 3 and 2, and its pair with 3 is known. It gets item 2 with 1/1, item 1 with 50/55 and no shortfall. So two models can be compared on different pairs, which keeping is meant to prevent. Should the batch fail, or the sample say so? This is NOTES.md's open question.
- **Poor bits give skewed samples that report fair chances.** With two items of weight 5,000,000,000 and 32-bit words, all 10,000 draws gave the first, each with a chance of a half. A source that always gives 0 isn't called stuck, and always gets the first candidates.
- **A mistaken member id counts as a member with no links.** So if requests and pairs number their members differently, real links come back as absent.

### What I tried
- A separate project that adds the package by `stet add`. Cases 1 to 7 of the ticket on keeping items were right, and README.md's programs print what it shows.
- A model of my own, on 60,000 random batches over up to 1,500 items, in both kinds of pool. The items, chances, shortfalls and words used all agreed. They had tied and zero weights, sums near the largest Int, extreme ids, counts and dates, types that differ only by case or accent, members linked to anything from none to all of the items, repeated and ruled-out ids to keep, and unusable words.
- 127 and 128 unusable words, a missing day after an unknown id, and the frequencies of 700,000 draws after a kept item.
- A million items with 20 to a million types, skewed weights, tied dates and ids 2^32 apart. Keeping took 0.3 to 2.1 times as long as drawing.
- Requests that keep nothing, against commit 311fc39. Their samples' checksums were the same, and so were their times, within this machine's noise.
