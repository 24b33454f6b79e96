# Notes

## Open questions
None.

## Rules that must always hold
1. I never get a pair that I listed as known or held out.
2. I never get an item that's unavailable on my request's day, or whose type either the pool or the request forbids.
3. Eligible items keep their exact relative weights. The chance that I'm told is the drawn item's real share of what the request's kept items and earlier draws have left.
4. A draw is never retried because of an exclusion, even for a member who is linked to almost everything.
5. A sample never repeats an item, whether it was kept or drawn. If a member has too few candidates, I get them all and I'm told how many are missing, and nothing is made up to fill the gap.
6. A date that didn't parse, or a set of types that wasn't found, never lets an item be drawn unless I said that it should.
7. Whatever else is in its batch, a request gets exactly the items, chances and shortfall, and uses exactly the words, that it would alone in a pool from `Pool.new` for its day and for the types that both it and its pool allow.
8. Over a million items, one pool answers a year of 100 requests a day within 1 GB, even if the 36,500 requests are shuffled.
9. A sample that I save as JSON reads back exactly as it was.

## Other rules
- Requests are independent, even for one member.
- In any pool, a request may list item ids to keep. Its sample begins with them, in the list's order. Each has the chance 1/1 and uses no word, whatever its weight, even 0. The list affects no other request.
- Kept items count toward the request's count, and any beyond that are left off. An id that's listed twice counts once, at its first place.
- An item to keep that's now ruled out is passed over. The batch doesn't fail, and the sample doesn't list it.
- The quality of the bits is up to the user, and that includes giving a rerun fresh words.
- An id to keep that isn't among the items fails the batch before any word is read, even if it's beyond the count. The failure gives the first such request's position, counted from 0, and its first such id. A missing day anywhere in the batch is reported first.
- Keeping an item takes about as long as drawing one.
- In any pool, a request may give a day, which replaces the pool's, and types, which narrow the pool's. The weighting belongs to the pool.
- A pool may be made with no day, even over dated items, by saying that every request will bring one. A request that doesn't then fails the batch before any word is read, even if it asks for no pairs or no item has dates. The failure gives the position of the first such request, counted from 0.
- A pool from `Pool.new` needn't be fast for many small batches of requests with their own days or types. Making one doesn't pay for such requests, whatever its number of types.
- A heavily linked member may cost time for its links once in each batch, for each different day and set of types that it asks for. So batches of one request needn't be fast for it.
- For a year of 100 requests a day, one pool takes no longer than a pool for each day. That and the bound of 1 GB hold for a heavily linked member and for requests that name many types, so long as each day's requests are in one batch.
- `Request` may gain fields, so a pattern on it needs a `..`, and it can't be the key of a Map or a Set.
- Pairs have no dates, so a known or held-out pair is excluded on every day.
- A relation is directed. If (1, 2) is known, (2, 1) and (2, 2) can still be drawn unless they're listed too.
- A pair that names an unlisted item is refused, so a user who drops items has to drop their pairs too.
- `Relation.new` refuses a repeated item id, a negative weight, weights whose sum doesn't fit in an Int, a last day before the first, and a pair whose item isn't listed. It does so even if the draws will be uniform.
- A pair may be listed more than once, and as both known and held out.
- Members aren't declared. One with no pairs has every eligible item as a candidate.
- Types are compared exactly, including case. Allowing a type that no item has isn't an error, and nor is a request's naming one that its pool forbids.
- The same random words give the same samples. The order of the items and of the requests affects them, and the order of the pairs doesn't.
- A draw takes one 64-bit word. To avoid bias it takes another if the word is in the last, incomplete multiple of the total weight, which has a chance below total / 2^64. After 128 such words in a row, the batch fails with `StuckBits`.
- A batch that fails returns no samples, even for the requests that it had finished.
- The rules' day is the only input that may be none, since a missing one is refused wherever it matters. `DayNeeded` names the first item of an allowed type that has dates.
- A negative count is the caller's mistake, and panics where the request is made.
