// Makes ordinary pools over a million dated items, and prints how long one takes. A pool for one or
// two types needn't look at the other types' dates, so it has to be quicker than a pool for every
// type.

import absent { Item, Kinds, Pool, Relation, Request, Rules }
import random
import time { Date }

const item_count = 1_000_000
const kind_count = 20
const pool_count = 120

fn nth_day(n: Int) -> Date { Date.of(2027, 1, 1)?.plus_days(n) else panic("not a date") }

fn kind_of(number: Int) -> Text { "type {number % kind_count}" }

// The types are interleaved. An item arrives within three years, and stays for up to 700 days.
fn make_relation() -> Relation {
  var rng = random.new(1)
  items = List.filled_by(item_count, id => {
    first = rng.below(3 * 365)
    Item {
      id,
      weight: 1 + rng.below(1000),
      kind: kind_of(id),
      first_day: :on(nth_day(first)),
      last_day: :on(nth_day(first + rng.below(701))),
    }
  })

  Relation.new(items, [])
}

fn time_to_make(relation: Relation, kinds: Kinds, day: Date) -> Int {
  start = Clock.monotonic()
  pool = Pool.new(relation, Rules { weighting: :popularity, kinds, day })
  took = Clock.monotonic() - start

  // A pool that nothing used might not be made at all.
  if pool.draw([Request { member: 0, count: 1 }], () => 0)[0].shortfall > 0 { panic("no items") }
  took.micros()
}

fn main() {
  relation = make_relation()
  var for_one = List<Int>(), for_two = List<Int>(), for_all = List<Int>()
  for n in 0..pool_count {
    day = nth_day(2 * 365 + 3 * n)
    for_one.push(time_to_make(relation, :only(Set.of([kind_of(n)])), day))
    for_two.push(time_to_make(relation, :only(Set.of([kind_of(n), kind_of(n + 1)])), day))
    for_all.push(time_to_make(relation, :all, day))
  }

  for_one.sort()
  for_two.sort()
  for_all.sort()
  Console.print("the median pool for one type: {for_one[pool_count / 2]} us")
  Console.print("the median pool for two types: {for_two[pool_count / 2]} us")
  Console.print("the median pool for every type: {for_all[pool_count / 2]} us")

  // The best times are the ones that other work on the machine disturbs least.
  if for_one[0] >= for_all[0] { panic("a pool for one type is no quicker to make") }
  if for_two[0] >= for_all[0] { panic("a pool for two types is no quicker to make") }
}
