# absent: pairs that never happened
To evaluate a link predictor, you need examples of pairs that aren't linked. This Stet package draws them, uniformly or by popularity, and tells you each one's exact chance. It subtracts a member's links from the items' weights and draws from what's left, so it never retries, even for a member who is linked to almost everything.

Add it to a project with `stet add PATH_TO_THIS_FOLDER pairs/absent`.

## Drawing pairs
Put your items and pairs in a `Relation`, make a `Pool` from it, and send the pool a batch of requests with a source of random bits.

```stet
import pairs/absent { Item, Pair, Pool, Relation, Request, Rules }
import random

fn main() {
  items = [(1, 90), (2, 40), (3, 25), (4, 10)].map(((id, weight)) => Item { id, weight })
  known = [Pair { member: 7, item: 1 }]
  held_out = [Pair { member: 7, item: 3 }]
  pool = Pool.new(Relation.new(items, known, held_out), Rules { weighting: :popularity })

  var rng = random.new(2027)
  for sample in pool.draw([Request { member: 7, count: 3 }], () => rng.next()) {
    for draw in sample.draws { Console.print("item {draw.pair.item}, with chance {draw.chance}") }
    Console.print("short by {sample.shortfall}")
  }
}
```
```text
item 2, with chance 40/50
item 4, with chance 10/10
short by 1
```

Each request gets a `Sample`. Member 7 has only two candidates here, so it gets both and a shortfall of one. A chance is the item's weight over that of the candidates that were left for that draw, and isn't its chance of being somewhere in the sample. A sample never repeats an item, but requests are independent, so to draw with replacement, make many requests for one pair each.

Weights are whole numbers, so scale and round any others. The weighting `:uniform` counts every weight as 1, and `:popularity` never draws an item of weight 0. Members and items have separate ids, so for an undirected graph, list each link in both directions and hold out each node's pair with itself.

`Relation.new` refuses bad data, which is a repeated item id, a negative weight, weights whose sum doesn't fit in an Int, a last day before the first, or a pair whose item isn't listed.

**All 64 bits of each word from your source have to be random,** and the package can't check that. A 32-bit generator would never reach the weight beyond 2^32, so join two of its outputs for each word.

## Dates and types
An item may have a type, which is its `kind`, and a `first_day` and a `last_day`, which are both included. There are two kinds of pool to choose among such items.

An *ordinary pool* comes from `Pool.new`. Its `Rules` may give the allowed `kinds` and a `day`, and it needs a day if an allowed item has dates. demo/main.stet uses one, and `stet run demo/main.stet` runs it.

A pool from `Pool.with_day_per_request(relation, weighting, kinds)` has no day, and every request has to bring one. It suits an evaluation that's split by time, like this one, in which each test link gets absent pairs that were available on its date and have its item's type.

```stet
import pairs/absent { Item, Pair, Pool, Relation, Request }
import random
import time { Date }

data BadDate { text: Text }
data Link { pair: Pair, day: Date }

fn date(text: Str) -> Date { Date.parse(text) else fail BadDate { text } }

fn main() {
  items: List<Item> = [
    Item { id: 1, kind: "film", weight: 50, last_day: :on(date("2027-01-31")) },
    Item { id: 2, kind: "series", weight: 30 },
    Item { id: 3, kind: "film", weight: 15 },
    Item { id: 4, kind: "film", weight: 5, first_day: :on(date("2027-01-15")) },
    Item { id: 5, kind: "film", weight: 20, first_day: :on(date("2027-02-01")) },
  ]

  known = [Pair { member: 7, item: 2 }]
  test_links = [
    Link { pair: Pair { member: 7, item: 3 }, day: date("2027-02-10") },
    Link { pair: Pair { member: 8, item: 1 }, day: date("2027-01-10") },
  ]

  relation = Relation.new(items, known, test_links.map(link => link.pair))
  pool = Pool.with_day_per_request(relation, :popularity)

  kinds_by_id = Map.of(items, item => (item.id, item.kind))
  requests = test_links.map(link => Request {
    member: link.pair.member,
    count: 2,
    day: :on(link.day),
    kinds: :only(Set.of([kinds_by_id[link.pair.item]])),
  })

  var rng = random.new(2027)
  for index, sample in pool.draw(requests, () => rng.next()) {
    Console.print("member {sample.member} on {test_links[index].day}, short by {sample.shortfall}")
    for draw in sample.draws { Console.print("  item {draw.pair.item}, with chance {draw.chance}") }
  }
}
```
```text
member 7 on 2027-02-10, short by 0
  item 5, with chance 20/25
  item 4, with chance 5/5
member 8 on 2027-01-10, short by 1
  item 3, with chance 15/15
```

In either kind of pool, a request's `day` takes the place of the pool's, and its `kinds` only narrow the pool's. An empty set allows no type.

Leaving a field out means `:no_limit` for an item's dates, `:all` for a pool's types, and `:from_pool` for a request's day or types. None of these accepts a value that may be missing, so a date that didn't parse can't pass for no limit. You say what a missing one means, as in this function, where only a blank lifts the limit.

```stet
fn read_limit(text: Str) -> DayLimit {
  if text.is_blank() { return :no_limit }
  :on(Date.parse(text) else fail BadDate { text })
}
```

## Saving a sample and growing it
Samples print whole, and write as JSON that reads back equal. To make one larger, list its items' ids in a request's `keep`, and only the rest are drawn.

**A rerun needs fresh words,** from another seed or from going on with the same source. So save your seed, and never start again from one that drew any of the kept items. The words that picked those would pick the new ones too, which skews the sample while its chances still look fair. The package can't detect that. When 120,000 samples grew from two of six items to four with their first seed, items that should each have been in about 80,000 were in as few as 77,175 and as many as 82,667.

```stet
import pairs/absent { Item, Pool, Relation, Request, Rules, Sample }
import io
import json { Json }
import random

data Run is Json { seed: Int, samples: List<Sample> }

fn main() {
  items = [(1, 90), (2, 40), (3, 25), (4, 10)].map(((id, weight)) => Item { id, weight })
  pool = Pool.new(Relation.new(items, []), Rules { weighting: :popularity })

  seed = 2027
  var rng = random.new(seed)
  run = Run { seed, samples: pool.draw([Request { member: 7, count: 1 }], () => rng.next()) }
  io.save("samples.json", json.encode(run))

  saved = json.decode<Run>(io.read("samples.json"))
  sample = saved.samples[0]
  Console.print("read back equal: {saved == run}")
  Console.print(json.encode(sample))

  // Each rerun needs a seed of its own. Starting again from 2027 would skew the sample.
  var fresh = random.new(2028)
  rerun = Request { member: 7, count: 3, keep: sample.draws.map(draw => draw.pair.item) }
  for draw in pool.draw([rerun], () => fresh.next())[0].draws {
    Console.print("item {draw.pair.item}, with chance {draw.chance}")
  }
}
```
```text
read back equal: true
{"member":7,"draws":[{"pair":{"member":7,"item":1},"chance":{"weight":90,"total":165}}],"shortfall":0}
item 1, with chance 1/1
item 2, with chance 40/75
item 3, with chance 25/35
```

The sample begins with the kept items, in your order and up to its `count`. Each has the chance 1/1, even if its weight is 0. An item that's now *ruled out* is passed over, which happens if its pair is known or held out, if it's unavailable on the request's day, or if the pool or the request forbids its type. So if you need the very same pairs, compare the start of the sample with your list.

Reading a sample fails with a `json.Error` if a field is missing or of the wrong type, or the shortfall is negative. It doesn't check the sample against your data. Every digit of a number is written, though some readers, such as JavaScript's, round one of over 15 digits.

## Speed
Make a relation and a pool once, and reuse them. Send large batches, with a day's requests together, since nothing is held from one batch to the next. The times here are for a million items on one core.

A relation with 5.5 million pairs takes about 1 s to make. An ordinary pool takes 5 to 20 ms, and then about 0.5 s for each million draws. Each member in a batch also takes time, once, for the smaller of its links and its non-links. Keeping an item takes about as long as drawing one.

A pool from `with_day_per_request` makes an index, which takes about ten times as long as an ordinary pool. Each request and each draw then takes time for the square root of the number of items. A heavily linked member, or a set of many types, is weighed once in a batch for each day and set of types, whatever the order of the requests.

An ordinary pool holds no index. If up to ten requests in a batch have their own day or types, each takes time for all the items and for its member's links. If more do, that batch makes an index. Naming the pool's own day costs nothing.

These jobs have 36,500 requests for 20 pairs over 365 days. The times include making the pools, and one pool took under 550 MB.

| The requests | One pool with a day per request | An ordinary pool for each day and set of types |
|-|-|-|
| Each names one type of 20. | 2.6 s | 80 s |
| All are for a member who is linked to every second item. | 3.8 s | 8 s |
| Each names 999 types of 1,000. | 4.5 s | 9 s |

**An ordinary pool for each day and set of types is still faster** in four cases.
- More than about 500 requests for 20 pairs have the same day and types, or 300 if each names 999 types.
- One day's requests for a heavily linked member, or for many types, are split into small batches.
- Many different heavily linked members have the same day, above all if their links are side by side in the list of items.
- There are fewer than about twenty days and sets of types in all, so the index doesn't pay for itself.

## What's proved
These rules hold for any data and any words, in both kinds of pool, and proved.stet states them from your data to its samples. A request's *candidates* are the items that aren't ruled out, apart from those of weight 0 in a pool by popularity.

- An item that's ruled out is never returned, even if it's on the list to keep.
- A sample begins with the items on its list that aren't ruled out, once each, in order and up to its count. They use no words and aren't drawn again.
- A request gets as many different items as it asked for. If there are too few, it gets its kept items, all of its other candidates and the exact shortfall.
- A draw is a raffle in which each candidate that's left holds as many tickets as its weight. One ticket is picked, with no retry, and the reported chance is its holder's share.
- Every ticket is picked by the same number of 64-bit words. The words that are left over when 2^64 is divided among the tickets are *unusable*. Your words are tried in order, once each and unchanged, and only an unusable one is passed over.
- Whatever else is in its batch, a request gets the same sample from the same words as in an ordinary pool for its day and for the types that both it and its pool allow.
- Any sample, or list of samples, that's written as JSON reads back equal.

It's also proved when a call fails. Positions are counted from 0.
- `Relation.new` fails exactly when the data is bad, and its `BadData` names a fault that's really there.
- `Pool.new` fails exactly when the rules have no day and an allowed item has dates. `DayNeeded` names the first such item.
- If every request has to bring a day, `UndatedRequest` gives the position of the first that doesn't. Failing that, `UnknownKeptItem` gives the position of the first request that keeps an id which isn't among the items, and its first such id. In both cases no word is read.
- If your source of bits fails, you get its failure. After exactly 128 unusable words in a row, you get `StuckBits`.
- Every other batch ends and returns its samples. No index is out of range, and no sum of weights overflows.

The proofs count words and tickets, so the chances are only real if your words are uniform and independent. A source that always gives 0 isn't called stuck. The proofs don't cover a source that panics or never returns. They set no bound on time or memory, except that the tree which holds a request's undrawn tickets stays balanced.

## What's only tested
- Time and memory are measured by the scripts in test/, each of which gives its own bounds. They also check that threads which use one pool get what each would get alone.
- Tests cover the failures' messages, how samples print, a chance as a float, a sample's exact JSON, reading one inside your own records, and refusing a malformed one.
- Tests check that a sample which is grown with fresh words is fair, and that the tree of tickets, the index and what a batch holds for later requests all stay small.
- Scripts check that a date or a set of types that may be missing doesn't compile where this page says so, and that its programs print what it shows.

A plain model in tests/model.tests also checks the proved rules from outside. That a request's count isn't negative is checked at run time, and so is that the tree of tickets isn't too deep for the stack or for its stored heights.

To run the proofs and tests, use `stet prove` and `stet test --scripts`. The two scripts in slow/ are run by hand, as their first lines say.
