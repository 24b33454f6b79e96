# Reviews

## 2027-01-08, of commit 13f177f
I found no wrong sample and no panic. Both bugs are about speed.

### Bugs
**1. Dated requests for a heavily linked member take minutes where seconds would do.**
- Input: a million items, with ids from 0, the weight `1 + id % 1000` and a first day `id % 365` days after 2027-01-01. Member 7 is linked to every even item. One batch to `Pool.with_day_per_request(relation, :popularity)` has 36,500 requests for 20 pairs for that member, 100 on each day of 2027. That's README.md's evaluation split by time, with 7% of the member's links as test links.
- Right answer: the samples within seconds. SPEC.md's purpose is not to stall on heavily linked members, and this pool was asked for as the faster replacement for a pool for each day. Those 365 pools gave the very same samples in 11 s.
- What it did: it took 322 s, against 1.8 s for a member with no links. An ordinary pool does it too. For that member, 5,000 requests took 0.17 s, and 38 s when each named the day that the pool already had.
- README.md does say that each request takes time for its member's links, and the owner's own job has only 100 such requests. It doesn't warn that this pool can be 29 times as slow as the way that it replaces.

**2. An ordinary pool for two types is still slower to make than it used to be.** This one is minor.
- Input: a million items of 20 interleaved types, each with a random first day within three years and a last day up to 700 days later. Call `Pool.new` by popularity, with two allowed types and a day in the third year.
- Right answer: as fast as at commit 95574e6, before requests had their own days and types. NOTES.md says that making such a pool "doesn't pay for such requests", and their ticket said that programs which don't use them stay as fast.
- What it did: the median of 120 pools was 26 to 33 ms, against 14 to 19 ms. It was slower in all five pairs of runs. Pools for one type, and for every type, are as fast as they were.

### For the owner to decide
README.md or NOTES.md names each of these, and each can spoil an evaluation with no warning.
- **An item to keep that's now ruled out is silently replaced.** With the data in the ticket on keeping items, member 7 asks for two, keeping 3 and 2, and its pair with 3 is known. It gets item 2 with 1/1, item 1 with 50/55 and no shortfall. So two models can be compared on different pairs, which keeping is meant to prevent. Should the batch fail, or the sample say so? This is NOTES.md's open question.
- **Poor bits give skewed samples that report fair chances.** With two items of weight 5,000,000,000 and 32-bit words, all 10,000 draws gave the first, each with a chance of a half. A source that always gives 0 isn't called stuck, and always gets the first candidates.
- **A mistaken member id counts as a member with no links.** So if requests and pairs number their members differently, real links come back as absent.

### What I tried
- A separate project that adds the package by `stet add`. Cases 1 to 7 of the ticket on keeping items were right, and README.md's programs print what it shows.
- A model of my own, on 60,000 random batches over up to 1,500 items, in both kinds of pool. The items, chances, shortfalls and words used all agreed. They had tied and zero weights, sums near the largest Int, extreme ids, counts and dates, types that differ only by case or accent, members linked to anything from none to all of the items, repeated and ruled-out ids to keep, and unusable words.
- 127 and 128 unusable words, a missing day after an unknown id, and the frequencies of 700,000 draws after a kept item.
- A million items with 20 to a million types, skewed weights, tied dates and ids 2^32 apart. Keeping took 0.3 to 2.1 times as long as drawing.
- Requests that keep nothing, against commit 311fc39. Their samples' checksums were the same, and so were their times, within this machine's noise.

## 2027-01-08, a second review, of commit fdd3861
I looked where the review above didn't. The code hasn't changed, so its findings stand. I found no wrong sample and no panic, and one more bug of speed.

### Bug
**Requests that allow many types take minutes where seconds would do.**
- Input: a million items, with ids from 0, the weight `1 + id % 997`, the type `"t{id % 1000}"` and a first day `id % 367 - 2` days after 2027-01-01. `Pool.with_day_per_request(relation, :popularity)` gets a batch of 100 requests for each day of 2027. Each is for 20 pairs, for a member with no links, and allows every type but "t999". Naming all the others is a request's only way to leave out one category.
- Right answer: the samples within seconds. This pool was asked for as the faster replacement for a pool for each day and set of types. Those 365 pools gave samples with the same checksum in 13 s.
- What it did: it took 139 s, not counting the making of the requests. With the 999 types given to the pool instead it took 1.9 s, but that only suits requests that share their types.
- README.md does say that a request takes time for each type that it names, and the owner's own job names one of 20. It doesn't warn that this pool can then be 11 times as slow as the way that it replaces. Unlike bug 1 above, this needs no links.

### For the owner to decide
- **Growing a sample with the seed that first drew it skews it, and the chances still look fair.** In a uniform pool of six items, 120,000 members each ask for two, with `random.new(2027)`. A rerun with that seed asks for four, keeping those two. Each item should then be in about 80,000 samples, but items 1 and 6 were in about 77,200, and items 2 and 5 in about 82,500. With the seed 2028 for the rerun, all were within 210 of 80,000. Going from 20 to 40 of 60 items, the worst was 2% short, and with 1,000 items I saw no skew. README.md leaves independent words up to the user, but a rerun with a fixed seed is the natural way to use `keep`. Should its section on keeping say to change the seed?
- **Plain requests for a heavily linked member stall if they come one at a time.** With the items above, member 7 is linked to every even item. In a `Pool.new` by popularity for 2027-12-31, 36,500 requests for 20 pairs took 281 s with a call for each, and 3.4 s in batches of 100. README.md gives this cost for each member in a batch, and larger batches avoid it, so I don't count it as a bug. But the owner has only accepted slow small batches for requests with their own days or types.
- **A sample can't be saved as JSON, or printed whole.** The owner saves samples, but a caller's `data Saved { samples: List<Sample> }` with `Saved is Json` doesn't compile, and the caller isn't allowed to add the line for `Chance` that the error asks for. Nor does `"{sample}"` compile. `Saved is Bytes` does, and draws can be printed. Nothing promises either.

### What I tried
- Callers built as native code, JavaScript and Wasm. They gave the same checksum when keeping and then drawing all that's left of 100,000 items, with ids up to the largest Int and sums far beyond 2^53. `stet release` of the package passes.
- Items, rules and requests read from JSON. A null, blank or malformed first day, and a negative count, are refused. `json.decode` skips a misspelled key such as `firstDay`, so that item has no limit.
- Sources of bits that use the `Random` port, sleep, fail with the package's own `StuckBits` or draw from the same pool. Also 64 tasks, and 64 jobs on threads, that share a pool and keep items. Each got what it would alone.
- 25 million pairs among 30 to 5 million members, batches of 5 million requests, item and member ids at nine spacings, and dates spread over two centuries. No step took over 18 s or 3 GB.
- Keeping against drawing, on 100 to a million items, for members with up to 99.99% of the links, and with lists of up to a million ids. Keeping took 0.3 to 2.2 times as long, and 3.1 times in one run of just 12 ms.
- Ordinary pools against commits 95574e6 and 311fc39, with undated items, types in random order, requests for one pair and batches of one. The checksums were the same, and the times were within this machine's noise.
