// Runs an evaluation that's split by time over a million dated items, with one pool. It has to give
// the same samples as a pool for each day and type, at least ten times as fast, and within 1 GB.

import absent { Chance, Item, Pair, Pool, Relation, Rules }
import parallel
import random
import ./support/jobs {
  Case, Group, Stopwatch, cases_of, check_batch, check_memory, draw_with, draws_each, item_count,
  kind_count, kind_of, nth_day,
}

const member_count = 100_000
const request_count = 36_500

// A group is one day and one type.
const group_count = 365 * kind_count

// This member is linked to every second item, and half of every type's.
const striped = -1

fn nth_group(n: Int) -> Group {
  Group { day: nth_day(n / kind_count), kinds: :only(Set.of([kind_of(n)])) }
}

fn make_relation(edit rng: random.Rng) -> Relation {
  items = List.filled_by(item_count, id => {
    first = rng.below(465) - 100
    Item {
      id,
      weight: 1 + rng.below(1000),
      kind: kind_of(id + id / kind_count),
      first_day: :on(nth_day(first)),
      last_day: :on(nth_day(first + rng.below(365))),
    }
  })

  var known =
    List.filled_by(2_000_000, n => Pair { member: n % member_count, item: rng.below(item_count) })
  for item in 0..item_count by 2 { known.push(Pair { member: striped, item }) }
  Relation.new(items, known)
}

// Draws all the requests in one shuffled batch. Every other way to draw them has to agree with it.
fn first_batch(pool: Pool, edit rng: random.Rng, edit watch: Stopwatch) -> List<Case> {
  var with_words = List.filled_by(request_count, n => {
    member = if n % 367 == 0 { striped } else { rng.below(member_count) }
    (nth_group(n % group_count).request_for(member), List.filled_by(draws_each, _ => rng.next()))
  })

  rng.shuffle(edit with_words)
  requests = with_words.map(pair => pair.0)
  words = with_words.flat_map(pair => pair.1)
  cases_of(requests, words, watch.time(() => draw_with(pool, requests, words)))
}

fn check_threads(pool: Pool, batches: [[Case]]) {
  together = parallel.filled_by(batches.size, n => {
    draw_with(pool, batches[n].map(case => case.request), batches[n].flat_map(case => case.words))
  })

  if together != batches.map(batch => batch.map(case => case.expected)) {
    panic("threads that use one pool changed each other's samples")
  }
}

// A request that keeps the first half of its sample, and gets the other half's words, has to draw
// that half again.
fn keeping_half(take case: Case) -> Case {
  half = draws_each / 2
  case.request.keep = case.expected.draws[..half].map(draw => draw.pair.item)
  case.words.remove_range(0, half)
  for edit draw in case.expected.draws[..half] { draw.chance = Chance { weight: 1, total: 1 } }
  case
}

// Checks every `stride`th group against a pool of its own, and returns how long all the groups
// would take that way.
fn check_groups(cases: [Case], relation: Relation, stride: Int) -> Stopwatch {
  var watch = Stopwatch {}
  for n in 0..group_count by stride {
    group = nth_group(n)
    wanted = group.request_for(0)
    its_own =
      cases.filter(case => case.request.day == wanted.day and case.request.kinds == wanted.kinds)
    if its_own.size != request_count / group_count { panic("group {n} lost its requests") }
    group.check(its_own, relation, edit watch)
  }

  Stopwatch { micros: watch.micros * stride }
}

pub fn evaluate(stride: Int) {
  var rng = random.new(1), making = Stopwatch {}, drawing = Stopwatch {}
  relation = make_relation(edit rng)
  pool = making.time(() => Pool.with_day_per_request(relation, :popularity))
  cases = first_batch(pool, edit rng, edit drawing)
  at_once = Stopwatch { micros: making.micros + drawing.micros }

  var in_batches = copy making, half_kept = Stopwatch {}, in_ordinary = Stopwatch {}
  batches = cases.chunks(100).list()
  for batch in batches { check_batch(pool, batch, edit in_batches) }
  check_threads(pool, batches[..32])
  check_batch(pool, cases.map(case => keeping_half(case)), edit half_kept)

  rules = Rules { weighting: :popularity, day: nth_day(0) }
  ordinary = in_ordinary.time(() => Pool.new(relation, rules))
  check_batch(ordinary, cases, edit in_ordinary)
  by_groups = check_groups(cases, relation, stride)

  Console.print("make the pool: {making}")
  Console.print("the pool and one batch: {at_once}")
  Console.print("the pool and batches of 100: {in_batches}")
  Console.print("one batch that keeps half of each sample: {half_kept}")
  Console.print("an ordinary pool and one batch: {in_ordinary}")
  Console.print("a pool for each day and type: {by_groups}")

  if [at_once, in_batches, in_ordinary].any(took => took.micros * 10 > by_groups.micros) {
    panic("one pool isn't ten times as fast")
  }

  if half_kept.micros > drawing.micros * 5 { panic("keeping took far longer than drawing") }
  check_memory()
}

// All 7,300 groups take minutes, so this tries 100. slow/every_group.stet tries them all.
fn main() { evaluate(73) }
