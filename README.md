# absent: pairs that never happened
A Stet package that draws pairs which are absent from a sparse relation, as negative examples for a link predictor. It subtracts each member's exclusions from cumulative weights and draws from what's left, so a member who is linked to almost everything needs no more tries than any other.

Add it to a project with `stet add PATH_TO_THIS_FOLDER pairs/absent`.

```stet
import pairs/absent { Item, Pair, Pool, Relation, Request, Rules }
import random

fn main() {
  items = [(1, 90), (2, 40), (3, 25), (4, 10)].map(((id, weight)) => Item { id, weight })
  known = [Pair { member: 7, item: 1 }]
  held_out = [Pair { member: 7, item: 3 }]
  pool = Pool.new(Relation.new(items, known, held_out), Rules { weighting: :popularity })

  var rng = random.new(2027)
  for sample in pool.draw([Request { member: 7, count: 3 }], () => rng.next()) {
    for draw in sample.draws { Console.print("item {draw.pair.item}, with chance {draw.chance}") }
    Console.print("short by {sample.shortfall}")
  }
}
```
```text
item 2, with chance 40/50
item 4, with chance 10/10
short by 1
```
demo/main.stet also uses types and dates. Build it with `stet build demo/main.stet -o tmp/demo`.

## The calls
| Call | What it does | Its time grows with |
|-|-|-|
| `Relation.new(items, known, held_out)` | Checks and indexes the data. An `Item` has an `id`, and may have a `weight`, a `kind`, a `first_day` and a `last_day`. | The items and the pairs |
| `Pool.new(relation, rules)` | Applies `Rules`: a `weighting` of `:uniform` or `:popularity`, and optionally the allowed `kinds` and the `day`. Make one pool for each set of rules, and reuse it. | The items |
| `pool.draw(requests, bits)` | Returns a `Sample` for each `Request`, with its `draws` and its `shortfall`. Each call of `bits` has to return 64 random bits, and if it fails then so does the batch. | The draws, each of which is logarithmic. Also, once for each member in the batch, the smaller of its links and its non-links |

- **Chances** are exact fractions. Each is the item's weight over the weight of the candidates that were left for that draw. It isn't the chance of being somewhere in the sample.
- **A request never repeats an item.** Requests are independent, so to draw with replacement, make many requests for one pair each.
- **Weights** are whole numbers whose sum fits in an Int. Scale and round others, such as a count to the power 0.75. An item of weight 0 is only a candidate in uniform draws.
- **All 64 bits of a word have to be random.** The package can't check that. A 32-bit generator would never reach the weight beyond 2^32, so join two of its outputs for each word.
- **Members and items have separate ids.** For an undirected graph, list each link in both directions, and hold out each node's pair with itself.

With a million items and 5.5 million pairs, one core took about 1 s to make the relation, 5 ms to make a pool and 0.5 s for each million draws. Drawing a million for a single request took 2.5 s.

## Giving dates
An item's `first_day` and `last_day` are each a `DayLimit`, which is `:on(date)` or `:no_limit`. Leaving one out means no limit. Both ends are included, and if an allowed item has a date, the rules need a `day`.

A date that may be missing doesn't compile as a limit, so you say what it means. Here a blank means no limit, and any other text that isn't a date is a failure.

```stet
import pairs/absent { DayLimit, Item }
import time { Date }

data BadDate { text: Text }

fn read_limit(text: Str) -> DayLimit {
  if text.is_blank() { return :no_limit }
  :on(Date.parse(text) else fail BadDate { text })
}

fn read_item(id: Int, released: Str, withdrawn: Str) -> Item {
  Item { id, first_day: read_limit(released), last_day: read_limit(withdrawn) }
}
```

## Giving the allowed types
The rules' `kinds` are a `Kinds`, which is `:only(set)` or `:all`. Leaving them out allows every type, and an empty set allows none.

A set that may be missing doesn't compile either. If you look one up, say what a missing key means, as in `kinds: :only(shelves.get(name) else fail UnknownShelf { name })`.

## What's proved
These hold for any data and any random words. proved.stet states the first five from the user's data to the samples.
- A known or held-out pair is never returned, and nor is an item that's unavailable or of a type that isn't allowed.
- A request gets as many different items as it asked for, or else all of the member's candidates and the exact shortfall.
- Each draw takes one ticket, with no retry, and returns the item that holds it. Each candidate that's left holds exactly as many tickets as its weight, and there are no others. The reported chance is that weight over their total.
- The words from `bits` are tried in order and unchanged, and none is dropped or used twice.
- Good data gets its samples, unless `bits` fails or is stuck, or the rules lack a day that they need. If `bits` fails, you get its failure.
- A ticket comes from the first usable word, and every ticket comes from the same number of 64-bit words. The bits are called stuck after exactly 128 unusable words in a row.
- `Relation.new` fails exactly when the data is bad (NOTES.md says what that means), and `Pool.new` exactly when it needs a day. Each names a fault that's really there, and `DayNeeded` names the first item that needs the day.
- The tree of undrawn tickets stays balanced, whatever order the draws come in.
- No index is out of range, no sum of weights overflows, and a batch ends.

The proofs stop in two places.
- They count words and tickets, and don't speak of probability. The reported chances are the real ones if your words are uniform and independent, which is up to you.
- They take `bits` to be a source that gives any list of words and then fails. They don't cover anything else that your own function does, such as panicking or never returning.

## What's only tested
- The failures' messages, and how a chance is printed or turned into a float.
- That the tree of undrawn tickets stays small.
- That a program doesn't compile if it gives a date or a set of types that may be missing as a limit (test/missing_limits.sh), and that the rules' day is the only input that may be none (test/no_optional_inputs.sh).

A plain model that draws slips from a hat also checks the proved rules from outside. It has to give the same pairs, chances and shortfalls from the same words. Its cases include weights that add up to the largest Int, words that are passed over in the middle of a batch, and rules with no day.

test/scale.stet runs the sizes above and checks the samples. It prints the times, and fails if a batch for a heavily linked member, or one very large request, takes 30 times as long as an ordinary batch. It sets no limit in seconds, since those depend on the machine. It also checks that threads which share a pool get what each would get alone.

## What's checked at run time
- That a request's count isn't negative.
- The depth of that tree's recursion, and that its heights fit.
