# Notes

## Open questions
- **Can one request return an item twice?** The spec says that too few candidates mean a shortfall and never padding, so it can't. Separate requests are independent, even for one member, so requests for one pair each give draws with replacement.
- **What is a pair's "exact chance" when earlier draws have removed items?** It's taken to be the chance of that draw, given the request's earlier ones. It isn't the chance of being somewhere in the sample.
- **Do the date and the allowed types belong to a member or to a batch?** They're taken to belong to a batch. Members that need different ones go in different batches.
- **Does a known pair have a date?** The spec only gives dates for availability, so a known or held-out pair is excluded on every date.
- **Is a relation ever undirected?** The spec speaks of members and items, so it's taken not to be. If (1, 2) is known, (2, 1) and (2, 2) can still be drawn unless they're listed too. An option could exclude them for the user.
- **May a pair name an item that isn't listed?** It's refused, since that usually means that the ids were mixed up. So a user who drops items has to drop their pairs too. The alternative is to ignore such pairs.

## Rules that must always hold
1. I never get a pair that I listed as known or held out.
2. I never get an item that's unavailable on my date, or whose type I didn't allow.
3. Eligible items keep their exact relative weights, and the chance that I'm told is the real one.
4. A draw is never retried because of an exclusion, even for a member who is linked to almost everything.
5. If a member has too few candidates, I get them all and I'm told how many are missing. Nothing is repeated or made up to fill the gap.
6. A date that didn't parse, or a set of types that wasn't found, never lets an item be drawn unless I said that it should.

## Other rules
- `Relation.new` refuses a repeated item id, a negative weight, weights whose sum doesn't fit in an Int, a last day before the first, and a pair whose item isn't listed. It does so even if the draws will be uniform.
- A pair may be listed more than once, and as both known and held out.
- Members aren't declared. One with no pairs has every eligible item as a candidate.
- Types are compared exactly, including case. Allowing a type that no item has isn't an error.
- The same random words give the same samples. The order of the items and of the requests affects them, and the order of the pairs doesn't.
- A draw takes one 64-bit word. To avoid bias it takes another if the word is in the last, incomplete multiple of the total weight, which has a chance below total / 2^64. After 128 such words in a row, the batch fails with `StuckBits`.
- A batch that fails returns no samples, even for the requests that it had finished.
- The rules' day is the only input that may be none, since a missing one is refused wherever it matters. `DayNeeded` names the first item of an allowed type that has dates.
- A negative count is the caller's mistake, and panics where the request is made.
