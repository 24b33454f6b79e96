# absent: pairs that never happened
A Stet package that draws pairs which are absent from a sparse relation, as negative examples for a link predictor. It subtracts each member's exclusions from cumulative weights and draws from what's left, so a member who is linked to almost everything needs no more tries than any other.

Add it to a project with `stet add PATH_TO_THIS_FOLDER pairs/absent`.

```stet
import pairs/absent { Item, Pair, Pool, Relation, Request, Rules }
import random

fn main() {
  items = [(1, 90), (2, 40), (3, 25), (4, 10)].map(((id, weight)) => Item { id, weight })
  known = [Pair { member: 7, item: 1 }]
  held_out = [Pair { member: 7, item: 3 }]
  pool = Pool.new(Relation.new(items, known, held_out), Rules { weighting: :popularity })

  var rng = random.new(2027)
  for sample in pool.draw([Request { member: 7, count: 3 }], () => rng.next()) {
    for draw in sample.draws { Console.print("item {draw.pair.item}, with chance {draw.chance}") }
    Console.print("short by {sample.shortfall}")
  }
}
```
```text
item 2, with chance 40/50
item 4, with chance 10/10
short by 1
```
demo/main.stet also uses types and dates. Build it with `stet build demo/main.stet -o tmp/demo`.

## The calls
| Call | What it does | Its time grows with |
|-|-|-|
| `Relation.new(items, known, held_out)` | Checks and indexes the data. An `Item` has an `id`, and may have a `weight`, a `kind`, a `first_day` and a `last_day`. | The items and the pairs |
| `Pool.new(relation, rules)` | Applies `Rules`: a `weighting` of `:uniform` or `:popularity`, and optionally the allowed `kinds` and the `day`. Make one pool for each set of rules, and reuse it. | The items |
| `Pool.with_day_per_request(relation, weighting, kinds)` | Makes a pool with no day, to which every request has to bring one. It indexes the items by type and day. Leaving out `kinds` allows every type. | The items. It takes about ten times as long as `Pool.new` |
| `pool.draw(requests, bits)` | Returns a `Sample` for each `Request`, with its `draws` and its `shortfall`. A request has a `member` and a `count`, and may have its own `day` and `kinds`, and items to `keep`. Each call of `bits` has to return 64 random bits, and if it fails then so does the batch. | The draws and kept items, each of which is logarithmic, and the ids in the lists to keep. Also, once for each member in the batch, the smaller of its links and its non-links. For a request with its own day or types, see below |

- **Chances** are exact fractions. Each is the item's weight over the weight of the candidates that were left for that draw. It isn't the chance of being somewhere in the sample.
- **A request never repeats an item.** Requests are independent, so to draw with replacement, make many requests for one pair each.
- **Weights** are whole numbers whose sum fits in an Int. Scale and round others, such as a count to the power 0.75. An item of weight 0 is only a candidate in uniform draws.
- **All 64 bits of a word have to be random.** The package can't check that. A 32-bit generator would never reach the weight beyond 2^32, so join two of its outputs for each word.
- **Members and items have separate ids.** For an undirected graph, list each link in both directions, and hold out each node's pair with itself.

With a million items and 5.5 million pairs, one core took about 1 s to make the relation, 5 ms to make a pool and 0.5 s for each million draws. Drawing a million for a single request took 2.5 s.

## Keeping the items from an earlier sample
To make a saved sample larger, list its items' ids in `keep`. Only the rest are drawn.

**A rerun needs fresh words,** from another seed or from going on with the same source. Never start again from a seed that drew any of the kept items. The words that picked those would pick the new ones too, so the new items would depend on the old. That skews the sample while its chances still look fair, and the package can't tell that words were used before. When 120,000 samples grew from two of six items to four with their first seed, items that should each have been in about 80,000 were in as few as 77,175 and as many as 82,667.

```stet
import pairs/absent { Item, Pool, Relation, Request, Rules, Sample }
import random

fn show(title: Str, sample: Sample) {
  Console.print(title)
  for draw in sample.draws { Console.print("  item {draw.pair.item}, with chance {draw.chance}") }
}

fn main() {
  items = [(1, 90), (2, 40), (3, 25), (4, 10)].map(((id, weight)) => Item { id, weight })
  pool = Pool.new(Relation.new(items, []), Rules { weighting: :popularity })

  var rng = random.new(2027)
  sample = pool.draw([Request { member: 7, count: 2 }], () => rng.next())[0]
  show("drawn", sample)

  // Each rerun needs a seed of its own. Starting again from 2027 would skew the sample.
  var fresh = random.new(2028)
  rerun = Request { member: 7, count: 3, keep: sample.draws.map(draw => draw.pair.item) }
  show("grown", pool.draw([rerun], () => fresh.next())[0])
}
```
```text
drawn
  item 1, with chance 90/165
  item 3, with chance 25/75
grown
  item 1, with chance 1/1
  item 3, with chance 1/1
  item 2, with chance 40/50
```

- **The sample begins with the kept items,** in your order. Each has the chance 1/1 and uses no word, whatever its weight, even 0.
- **They count toward `count`,** and any beyond that are left off. An id that's listed twice counts once, at its first place.
- **An item that's now ruled out isn't kept.** That's one whose pair is known or held out, or that's unavailable on the request's day, or of a type that the pool or the request forbids. It doesn't count, so the next on your list or a draw takes its place. If you need the very same pairs, compare the start of the sample with your list.
- **An id that isn't among the items** fails the batch with `UnknownKeptItem` before any word is read, wherever it is in its list. Its `position` is that of the first such request, counted from 0, and its `item` is that request's first such id. A missing day anywhere in the batch is reported first.

It works in any pool, and a list affects only its own request. With a million items, keeping one took from 0.3 to 1.7 times as long as drawing one. To find them, a relation holds a table of its items' ids, which takes about 35 MB for a million.

## Saving and printing samples
A sample writes as JSON and reads back equal, alone, in a list or inside a record of your own. So do a draw, a pair and a chance, which is written as its two whole numbers, unreduced.

```stet
import pairs/absent { Item, Pool, Relation, Request, Rules, Sample }
import io
import json { Json }
import random

data Run is Json { seed: Int, samples: List<Sample> }

fn main() {
  items = [(1, 90), (2, 40), (3, 25), (4, 10)].map(((id, weight)) => Item { id, weight })
  pool = Pool.new(Relation.new(items, []), Rules { weighting: :popularity })

  seed = 2027
  var rng = random.new(seed)
  run = Run { seed, samples: pool.draw([Request { member: 7, count: 1 }], () => rng.next()) }
  io.save("samples.json", json.encode(run))

  saved = json.decode<Run>(io.read("samples.json"))
  Console.print("read back equal: {saved == run}")
  Console.print(json.encode(saved.samples[0]))
  Console.print("{saved.samples[0]}")
}
```
```text
read back equal: true
{"member":7,"draws":[{"pair":{"member":7,"item":1},"chance":{"weight":90,"total":165}}],"shortfall":0}
Sample { member: 7, shortfall: 0, draws: [Draw { pair: Pair { member: 7, item: 1 }, chance: 90/165 }] }
```

- **Save the seed too,** so that you can choose another if you grow the samples later.
- **Reading fails with a `json.Error`** if a field is missing or of the wrong type, or the shortfall is negative. It doesn't check a sample against your data.
- **Every digit of a number is written.** Some other readers, such as JavaScript's, round one of over 15 digits.

## Giving dates
An item's `first_day` and `last_day` are each a `DayLimit`, which is `:on(date)` or `:no_limit`. Leaving one out means no limit. Both ends are included, and if an allowed item has a date, `Pool.new` needs a `day` in its rules.

A date that may be missing doesn't compile as a limit, so you say what it means. Here a blank means no limit, and any other text that isn't a date is a failure.

```stet
import pairs/absent { DayLimit, Item }
import time { Date }

data BadDate { text: Text }

fn read_limit(text: Str) -> DayLimit {
  if text.is_blank() { return :no_limit }
  :on(Date.parse(text) else fail BadDate { text })
}

fn read_item(id: Int, released: Str, withdrawn: Str) -> Item {
  Item { id, first_day: read_limit(released), last_day: read_limit(withdrawn) }
}
```

## Giving the allowed types
The rules' `kinds` are a `Kinds`, which is `:only(set)` or `:all`. Leaving them out allows every type, and an empty set allows none.

A set that may be missing doesn't compile either. If you look one up, say what a missing key means, as in `kinds: :only(shelves.get(name) else fail UnknownShelf { name })`.

## An evaluation split by time
Each test link here gets absent pairs that were available on its date, and have the same type as its item.

```stet
import pairs/absent { Item, Pair, Pool, Relation, Request }
import random
import time { Date }

data BadDate { text: Text }
data Link { pair: Pair, day: Date }

fn date(text: Str) -> Date { Date.parse(text) else fail BadDate { text } }

fn main() {
  items: List<Item> = [
    Item { id: 1, kind: "film", weight: 50, last_day: :on(date("2027-01-31")) },
    Item { id: 2, kind: "series", weight: 30 },
    Item { id: 3, kind: "film", weight: 15 },
    Item { id: 4, kind: "film", weight: 5, first_day: :on(date("2027-01-15")) },
    Item { id: 5, kind: "film", weight: 20, first_day: :on(date("2027-02-01")) },
  ]

  known = [Pair { member: 7, item: 2 }]
  test_links = [
    Link { pair: Pair { member: 7, item: 3 }, day: date("2027-02-10") },
    Link { pair: Pair { member: 8, item: 1 }, day: date("2027-01-10") },
  ]

  relation = Relation.new(items, known, test_links.map(link => link.pair))
  pool = Pool.with_day_per_request(relation, :popularity)

  kinds_by_id = Map.of(items, item => (item.id, item.kind))
  requests = test_links.map(link => Request {
    member: link.pair.member,
    count: 2,
    day: :on(link.day),
    kinds: :only(Set.of([kinds_by_id[link.pair.item]])),
  })

  var rng = random.new(2027)
  for index, sample in pool.draw(requests, () => rng.next()) {
    Console.print("member {sample.member} on {test_links[index].day}, short by {sample.shortfall}")
    for draw in sample.draws { Console.print("  item {draw.pair.item}, with chance {draw.chance}") }
  }
}
```
```text
member 7 on 2027-02-10, short by 0
  item 5, with chance 20/25
  item 4, with chance 5/5
member 8 on 2027-01-10, short by 1
  item 3, with chance 15/15
```

- **A request's `day`** is a `RequestDay`, which is `:on(date)` or `:from_pool`. A date takes the place of the pool's.
- **Its `kinds`** are a `RequestKinds`, which is `:only(set)` or `:from_pool`. A set only narrows the pool's types, and an empty one allows none.
- Both work in any pool, and leaving one out means `:from_pool`. A date or a set that may be missing doesn't compile.
- In a pool from `with_day_per_request`, a request with no day fails the batch with `UndatedRequest`, before any word is read. Its `position` is that of the first such request, counted from 0.

### What the time grows with
In a pool from `with_day_per_request`, it doesn't depend on the order of a batch's requests.
- **Each request, and each draw or kept item,** takes time for the square root of the number of items. A request also takes a little for each type that there is, and to look up each one that it names.
- **Each different day and set of types in a batch** takes that square root again for each type in the set. That's shared by all the members who ask for it. A set of up to four types is quick to add up, so it's done for each request.
- **A heavily linked member** takes time for the smaller of its links and non-links, once in each batch for each different day and set of types that it asks for. If those are few (up to about 2,000 with a million items), it's done for each request.

What's shared takes 16 KB with a million items, for each such set or member on each day. It's dropped after the last request in the batch that needs it.

A pool from `Pool.new` keeps no index. So a batch that has requests with their own day or types also takes time for all the items. If there are up to ten such requests, each takes time for the items and for its member's links. If there are more, the batch makes an index, which takes about as long as ten of those, and the rest is as above. Naming the day that the pool already has costs nothing.

These jobs have a million dated items, and 36,500 requests for 20 pairs over 365 days. The times include making the pools, and one pool took at most 520 MB.

| The requests | One pool | A pool for each day and set of types |
|-|-|-|
| Each names one type of 20. They're shuffled, in one batch or in batches of 100 | 2.6 s | 80 s |
| All are for a member who is linked to every second item, in one batch or in a batch for each day | 3.8 s | 8 s |
| Each names 999 types of 1,000, in a batch for each day | 4.5 s | 9 s |

**A pool for each day and set of types is still faster** in these cases, given with the times for one day's requests.
- **Very many draws share a day and types,** since an ordinary pool's draws are logarithmic. The two break even at about 500 requests for 20 pairs, or 300 if each names 999 types. For 3,000, one pool took 110 ms against 50 ms.
- **The requests that could share work are in different batches,** since nothing is held from one batch to the next. In batches of ten, 100 requests for that heavily linked member took 55 ms against 20 ms. One at a time they took 530 ms, and 100 that name 999 types took 140 ms. So send a day's requests together.
- **Many different heavily linked members share a day,** above all if their links are side by side in the list of items, which an ordinary pool skips in one step. For 100 members with 100,000 such links each, one pool took 60 ms against 15 ms.
- **There are fewer than about twenty days and sets of types in all,** so that the index doesn't pay for itself.

## What's proved
These hold for any data and any words from `bits`, in both kinds of pool. proved.stet states the rules for a batch, from your data to its samples.

An item is *ruled out* for a request if its pair is known or held out, if it's unavailable on the request's day, or if the pool or the request forbids its type. The others are the request's *candidates*, apart from those of weight 0 in a pool by popularity. In a uniform pool, every weight counts as 1.

**What a sample has**
- An item that's ruled out is never returned, even if it's on the list to keep.
- A sample begins with the items on its list to keep that aren't ruled out, once each, in order and up to its count. Each has the chance 1/1 and uses no word, and none is drawn again.
- A request gets as many different items as it asked for. If there are too few, it gets its kept items, all of its other candidates and the exact shortfall.
- A request with no list keeps nothing and loses no candidates, whatever other requests keep.
- A request with its own day or types keeps and draws the same items, from the same words, as in an ordinary pool made for its day and for the types that both it and its pool allow. That holds whatever else is in its batch.

**How an item is drawn**
- A draw is a raffle. Each candidate that hasn't been kept or drawn holds as many *tickets* as its weight, and there are no other tickets. One is picked and its holder is drawn, with no retry. The reported chance is the holder's tickets over all of them.
- The next usable word picks the ticket, and every ticket has the same number of 64-bit words that pick it. The words that are left over when 2^64 is divided among the tickets are *unusable*.
- The words are tried in order and unchanged. None is used twice, and only an unusable one is passed over.

**Saving**
- Any sample, or list of samples, that's written as JSON reads back equal.

**When a call fails**
- `Relation.new` fails exactly when the data is bad (NOTES.md says what that means), and names a fault that's really there.
- `Pool.new` fails exactly when the rules have no day and an allowed item has a date. `DayNeeded` names the first such item.
- If every request has to bring a day, `UndatedRequest` gives the position of the first that doesn't, and no word is read.
- If no day is missing, `UnknownKeptItem` gives the first request that keeps an unknown id, and its first such id, and no word is read.
- If `bits` fails, you get its failure. After exactly 128 unusable words in a row, you get `StuckBits`.
- Every other batch ends and returns its samples. No index is out of range, and no sum of weights overflows.

**Where the proofs stop**
- They count words and tickets, and don't speak of probability. The reported chances are the real ones if your words are uniform and independent, which is up to you. `StuckBits` doesn't check that: a source that always gives 0 is accepted.
- They take `bits` to be a source that gives any list of words and then fails. They don't cover anything else that your own function does, such as panicking or never returning.
- They set no limit on time or memory, which are only measured. It's just proved that the tree which holds a request's undrawn tickets stays balanced, whatever order the draws come in.

## What's only tested
- The failures' messages, how samples and chances are printed, and how a chance is turned into a float.
- The exact JSON of a sample, that it reads back inside your own records, and that a negative shortfall is refused.
- That a sample which is grown with fresh words is fair.
- That the tree of undrawn tickets stays small, and so do the index and what a batch holds for later requests.
- That this page's programs print what it shows, and that none starts a seed over (test/readme.sh).
- That a program doesn't compile if it gives a date or a set of types that may be missing as a limit of an item, the rules or a request (test/missing_values.sh), and that the rules' day is the only input that may be none (test/no_optional_inputs.sh).

A plain model that draws slips from a hat also checks the proved rules from outside. It has to give the same pairs, chances and shortfalls from the same words. Its cases include weights that add up to the largest Int, words that are passed over in the middle of a batch, rules with no day, and requests with their own days, types and lists to keep in both kinds of pool.

test/scale.stet runs the sizes above and checks the samples. It prints the times, and fails if a batch for a heavily linked member, or one very large request, takes 30 times as long as an ordinary batch, or if keeping items takes five times as long as drawing them. It sets no limit in seconds, since those depend on the machine. It also checks that threads which share a pool get what each would get alone.

test/dated_scale.stet runs the 36,500 requests. It checks their samples against 100 of the 7,300 pools, and scales up the time of those. It fails if one pool isn't ten times as fast, if it takes over 1 GB, if keeping half of each sample changes the other half or takes five times as long, or if threads that share the pool get other samples. slow/every_group.stet does the same with all 7,300, and isn't run with the other tests.

test/heavy_member.stet and test/many_types.stet run the table's other two jobs, and test/any_shape.stet draws jobs with anything from no links or types to nearly all of them. They fail if one pool gives other samples than a pool for each day and set of types, if it's slower, or if it takes over 1 GB.

test/make_pool.stet makes ordinary pools over a million dated items of 20 types. It fails if a pool for any of seven numbers of types takes a quarter longer than a plain pass over the items, or unless pools for one type and for two are quicker to make than one for every type. Those three took about 11, 13 and 20 ms.

slow/installed.sh runs the tests in tests/ from a project that has added the package, where less compiles than in this folder. It isn't run with the other tests.

## What's checked at run time
- That a request's count isn't negative.
- That the tree of undrawn tickets isn't too deep for the stack, and that its heights fit.
