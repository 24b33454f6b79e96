// Dated requests mustn't stall for a member who is linked to every second of a million items.

import absent { Pair, Pool, Relation, Request, Rules, Sample }
import random
import ./support/jobs {
  Group, Stopwatch, check_batch, check_memory, check_no_slower, item_count, make_items, nth_day,
}

const member = 7

// The member makes 100 requests for each day of a year.
fn check_year(relation: Relation) {
  var rng = random.new(1), by_days = Stopwatch {}, making = Stopwatch {}
  groups = List.filled_by(365, n => Group { day: nth_day(n) })
  members = List.filled(100, member)
  var cases = groups.flat_map(group => group.cases(members, relation, edit rng, edit by_days))
  pool = making.time(() => Pool.with_day_per_request(relation, :popularity))

  var in_order = copy making, daily = copy making, shuffled = copy making
  check_batch(pool, cases, edit in_order)
  check_no_slower("one batch in order of day", in_order, by_days)

  for batch in cases.chunks(100) { check_batch(pool, batch, edit daily) }
  check_no_slower("a batch for each day", daily, by_days)

  rng.shuffle(edit cases)
  check_batch(pool, cases, edit shuffled)
  check_no_slower("one shuffled batch", shuffled, by_days)
}

fn repeated(request: Request, pool: Pool, edit watch: Stopwatch) -> List<Sample> {
  var rng = random.new(1)
  requests = List.filled(5000, request)
  watch.time(() => pool.draw(requests, () => rng.next()))
}

// The requests name the day that their pool already has.
fn check_same_day(relation: Relation) {
  day = nth_day(364)
  pool = Pool.new(relation, Rules { weighting: :popularity, day })
  var plain = Stopwatch {}, dated = Stopwatch {}
  expected = repeated(Request { member, count: 20 }, pool, edit plain)
  samples = repeated(Request { member, count: 20, day: :on(day) }, pool, edit dated)
  Console.print("the pool's own day: {dated} if it's named, and {plain} if not")

  if samples != expected { panic("naming the pool's day changed the samples") }
  if dated.micros > plain.micros * 10 { panic("naming the pool's day took over ten times as long") }
}

fn main() {
  known = List.filled_by(item_count / 2, n => Pair { member, item: 2 * n })
  relation = Relation.new(make_items(), known)
  check_same_day(relation)
  check_year(relation)
  check_memory()
}
