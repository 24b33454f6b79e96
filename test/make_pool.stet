// Times `Pool.new` over a million dated items. For any number of types, it has to keep up with a
// plain pass over the items. For one type or two, it has to be quicker than for every type, since
// it needn't look at the other types' dates.

import absent { Item, Kinds, Pool, Relation, Request, Rules }
import random
import time { Date }
import ./support/jobs { Stopwatch, item_count, kind_count, kind_of, nth_day }

const pool_count = 120

// A pool takes about as long as the plain pass, and this leaves room for a noisy machine.
const max_percent_of_plain = 125

// The types are interleaved. An item arrives within three years, and stays for up to 700 days.
fn make_items() -> List<Item> {
  var rng = random.new(1)
  List.filled_by(item_count, id => {
    first = rng.below(3 * 365)
    Item {
      id,
      weight: 1 + rng.below(1000),
      kind: kind_of(id),
      first_day: :on(nth_day(first)),
      last_day: :on(nth_day(first + rng.below(701))),
    }
  })
}

fn time_to_make(relation: Relation, kinds: Kinds, day: Date) -> Int {
  var watch = Stopwatch {}
  pool = watch.time(() => Pool.new(relation, Rules { weighting: :popularity, kinds, day }))

  // A pool that nothing used might not be made at all.
  if pool.draw([Request { member: 0, count: 1 }], () => 0)[0].shortfall > 0 { panic("no items") }
  watch.micros
}

// The simplest way to do a pool's work: it lists each item's weight, and then their running sums.
// It shares no code with the package, so a slip there can't slow both.
fn plain_pass(items: [Item], kinds: Kinds, day: Date) -> (List<Int>, List<Int>) {
  weights = items.map(item => {
    if kinds is :only(allowed) and not allowed.has(item.kind) { return 0 }
    if item.first_day is :on(first) and day < first { return 0 }
    if item.last_day is :on(last) and last < day { return 0 }
    item.weight
  })

  var sums: List<Int> = [0], sum = 0
  for weight in weights {
    sum += weight
    sums.push(sum)
  }

  (weights, sums)
}

// Both lists outlive the timing, as a pool does, so freeing them isn't counted.
fn time_plain_pass(items: [Item], kinds: Kinds, day: Date) -> Int {
  var watch = Stopwatch {}
  (_, sums) = watch.time(() => plain_pass(items, kinds, day))
  if sums.last() == 0 { panic("no items") }
  watch.micros
}

// The two take turns, so that other work on the machine slows both alike.
fn check_against_plain_pass(items: [Item], relation: Relation, kinds: Kinds, days: [Date]) {
  percents =
    days.map(day => 100 * time_to_make(relation, kinds, day) / time_plain_pass(items, kinds, day))
  median = percents.sorted()[days.size / 2]
  count = if kinds is :only(allowed) { "{allowed.size}" } else { "all" }
  Console.print("{count} of the types, near {days[0]}: {median}% of a plain pass")
  if median > max_percent_of_plain { panic("a pool took longer than a plain pass") }
}

fn check_any_types(items: [Item], relation: Relation) {
  var rng = random.new(2), names = List.filled_by(kind_count, kind_of)

  // Few items are available in the first four months, and many in the third year.
  for (first, span) in [(0, 120), (2 * 365, 365)] {
    days = List.filled_by(21, _ => nth_day(first + rng.below(span)))
    check_against_plain_pass(items, relation, :all, days)
    for count in [1, 2, 3, 5, 10, 19] {
      rng.shuffle(edit names)
      check_against_plain_pass(items, relation, :only(Set.of(names[..count])), days)
    }
  }
}

fn check_few_types(relation: Relation) {
  var for_one = List<Int>(), for_two = List<Int>(), for_all = List<Int>()
  for n in 0..pool_count {
    day = nth_day(2 * 365 + 3 * n)
    for_one.push(time_to_make(relation, :only(Set.of([kind_of(n)])), day))
    for_two.push(time_to_make(relation, :only(Set.of([kind_of(n), kind_of(n + 1)])), day))
    for_all.push(time_to_make(relation, :all, day))
  }

  for_one.sort()
  for_two.sort()
  for_all.sort()
  Console.print("the median pool for one type: {for_one[pool_count / 2]} us")
  Console.print("the median pool for two types: {for_two[pool_count / 2]} us")
  Console.print("the median pool for every type: {for_all[pool_count / 2]} us")

  // The best times are the ones that other work on the machine disturbs least.
  if for_one[0] >= for_all[0] { panic("a pool for one type is no quicker to make") }
  if for_two[0] >= for_all[0] { panic("a pool for two types is no quicker to make") }
}

fn main() {
  items = make_items()
  relation = Relation.new(items, [])
  check_any_types(items, relation)
  check_few_types(relation)
}
