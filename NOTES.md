# Notes

## Open questions
None.

## Rules that must always hold
1. I never get a pair that I listed as known or held out.
2. I never get an item that's unavailable on my request's day, or whose type either the pool or the request forbids.
3. Eligible items keep their exact relative weights. The chance that I'm told is the drawn item's real share of what the request's kept items and earlier draws have left.
4. A draw is never retried because of an exclusion, even for a member who is linked to almost everything.
5. A sample never repeats an item, whether it was kept or drawn. If a member has too few candidates, I get them all and I'm told how many are missing, and nothing is made up to fill the gap.
6. A date that didn't parse, or a set of types that wasn't found, never lets an item be drawn unless I said that it should.
7. Whatever else is in its batch, a request gets exactly the items, chances and shortfall, and uses exactly the words, that it would alone in a pool from `Pool.new` for its day and for the types that both it and its pool allow.
8. Over a million items, one pool answers a year of 100 requests a day within 1 GB, and no slower than a pool for each day. That holds for shuffled requests with one type each. It also holds for a heavily linked member and for requests that name many types, so long as each day's requests are in one batch.
9. A sample that I save as JSON reads back exactly as it was.

## Other rules
- The same random words give the same samples. The order of the items and of the requests affects them, and the order of the pairs doesn't.
- A relation is directed. If (1, 2) is known, (2, 1) and (2, 2) can still be drawn unless they're listed too.
- Pairs have no dates, so a known or held-out pair is excluded on every day.
- A pair may be listed more than once, and as both known and held out.
- Members aren't declared. One with no pairs has every eligible item as a candidate.
- Bad weights are refused even if the draws will be uniform.
- Types are compared exactly, including case. Allowing a type that no item has isn't an error, and nor is a request's naming one that its pool forbids.
- The rules' day is the only input that may be none, since a missing one is refused wherever it matters.
- A pool that needs a day from every request needs one even if the request asks for no pairs, or no item has dates.
- An id that's listed twice to keep counts once, at its first place.
- An unknown id to keep fails the batch even if it's beyond the request's count.
- A batch that fails returns no samples, even for the requests that it had finished.
- A negative count is the caller's mistake, and panics where the request is made.
- `Request` may gain fields, so a pattern on it needs a `..`, and it can't be the key of a Map or a Set.
- Making an ordinary pool doesn't pay for requests with their own days or types, whatever its number of types. So it needn't be fast for many small batches of them.
