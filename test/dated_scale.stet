// Runs an evaluation that's split by time over a million dated items, with one pool. It has to give
// the same samples as a pool for each day and type, at least ten times as fast, and within 1 GB.

import absent { Chance, Item, Pair, Pool, Relation, Request, Rules, Sample }
import parallel
import random
import time { Date }
import unix { Process }

const item_count = 1_000_000
const kind_count = 20
const member_count = 100_000
const request_count = 36_500
const draws_each = 20

// A group is one day and one type.
const group_count = 365 * kind_count

// This member is linked to every second item, and half of every type's.
const striped = -1

fn nth_day(n: Int) -> Date { Date.of(2027, 1, 1)?.plus_days(n) else panic("not a date") }

fn day_of(group: Int) -> Date { nth_day(group / kind_count) }

fn kind_of(number: Int) -> Text { "type {number % kind_count}" }

fn make_relation(edit rng: random.Rng) -> Relation {
  items = List.filled_by(item_count, id => {
    first = rng.below(465) - 100
    Item {
      id,
      weight: 1 + rng.below(1000),
      kind: kind_of(id + id / kind_count),
      first_day: :on(nth_day(first)),
      last_day: :on(nth_day(first + rng.below(365))),
    }
  })

  var known =
    List.filled_by(2_000_000, n => Pair { member: n % member_count, item: rng.below(item_count) })
  for item in 0..item_count by 2 { known.push(Pair { member: striped, item }) }
  Relation.new(items, known)
}

// A test link, and the words that its request gets, whichever pool it goes to.
data Link { member: Int, group: Int, words: List<u64> }

fn make_links(edit rng: random.Rng) -> List<Link> {
  var links = List.filled_by(request_count, n => Link {
    member: if n % 367 == 0 { striped } else { rng.below(member_count) },
    group: n % group_count,
    words: List.filled_by(draws_each, _ => rng.next()),
  })

  rng.shuffle(edit links)
  links
}

fn plain_request(link: Link) -> Request { Request { member: link.member, count: draws_each } }

fn dated_request(link: Link) -> Request {
  Request {
    ..plain_request(link),
    day: :on(day_of(link.group)),
    kinds: :only(Set.of([kind_of(link.group)])),
  }
}

fn draw_for(links: [Link], pool: Pool, request_for: fn(Link) -> Request) -> List<Sample> {
  var unused = links.flat_map(link => link.words).reversed()
  samples = pool.draw(links.map(request_for), () => unused.pop() else panic("a word too many"))
  if not unused.is_empty() { panic("some words weren't used") }
  samples
}

// Checks every `stride`th group against a pool of its own, and returns how long all the groups
// would take that way.
fn check_by_groups(relation: Relation, links: [Link], samples: [Sample], stride: Int) -> Duration {
  places_by_group = List.filled_by(links.size, place => place).group_by(place => links[place].group)
  start = Clock.monotonic()
  for group in 0..group_count by stride {
    rules = Rules {
      weighting: :popularity,
      kinds: :only(Set.of([kind_of(group)])),
      day: day_of(group),
    }

    places = places_by_group[group]
    expected = draw_for(places.map(place => links[place]), Pool.new(relation, rules), plain_request)
    if places.map(place => samples[place]) != expected { panic("group {group} is wrong") }
  }

  (Clock.monotonic() - start) * stride
}

// The requests get the same samples from a pool that has a day of its own. Returns how long it
// took.
fn check_ordinary_pool(relation: Relation, links: [Link], samples: [Sample]) -> Duration {
  start = Clock.monotonic()
  pool = Pool.new(relation, Rules { weighting: :popularity, day: nth_day(0) })
  if draw_for(links, pool, dated_request) != samples { panic("an ordinary pool got other samples") }
  Clock.monotonic() - start
}

// A request that keeps the first half of its sample, and gets the other half's words, has to draw
// that half again. Returns how long it took.
fn check_keeping(pool: Pool, links: [Link], samples: [Sample]) -> Duration {
  half = draws_each / 2
  requests = List.filled_by(links.size, place => Request {
    ..dated_request(links[place]),
    keep: samples[place].draws[..half].map(draw => draw.pair.item),
  })

  var unused = links.flat_map(link => copy link.words[half..]).reversed()
  start = Clock.monotonic()
  again = pool.draw(requests, () => unused.pop() else panic("a word too many"))
  took = Clock.monotonic() - start

  for place, sample in samples {
    var expected = copy sample
    for edit draw in expected.draws[..half] { draw.chance = Chance { weight: 1, total: 1 } }
    if again[place] != expected { panic("sample {place} changed when half of it was kept") }
  }

  took
}

pub fn evaluate(stride: Int) {
  var rng = random.new(1)
  relation = make_relation(edit rng)
  links = make_links(edit rng)

  start = Clock.monotonic()
  pool = Pool.with_day_per_request(relation, :popularity)
  made = Clock.monotonic()
  samples = draw_for(links, pool, dated_request)
  drawn = Clock.monotonic()
  batches = links.chunks(100).list()
  in_turn = batches.map(batch => draw_for(batch, pool, dated_request))
  at_once = drawn - start
  in_batches = (made - start) + (Clock.monotonic() - drawn)

  if in_turn.flat_map(batch => batch) != samples { panic("small batches got other samples") }
  if parallel.filled_by(32, n => draw_for(batches[n], pool, dated_request)) != in_turn[..32] {
    panic("threads that share a pool changed each other's samples")
  }

  half_kept = check_keeping(pool, links, samples)
  in_ordinary = check_ordinary_pool(relation, links, samples)
  by_groups = check_by_groups(relation, links, samples, stride)
  :ok(_, _, peak_bytes) = Process.resource_usage() else panic("the peak memory isn't known")
  Console.print("make the pool: {(made - start).ms()} ms")
  Console.print("the pool and one batch: {at_once.ms()} ms")
  Console.print("the pool and batches of 100: {in_batches.ms()} ms")
  Console.print("one batch that keeps half of each sample: {half_kept.ms()} ms")
  Console.print("an ordinary pool and one batch: {in_ordinary.ms()} ms")
  Console.print("a pool for each day and type: {by_groups.ms()} ms")
  Console.print("peak memory: {peak_bytes / 1_000_000} MB")

  if [at_once, in_batches, in_ordinary].any(took => took * 10 > by_groups) {
    panic("one pool isn't ten times as fast")
  }

  if half_kept > (drawn - made) * 5 { panic("keeping took far longer than drawing") }
  if peak_bytes > 1_000_000_000 { panic("it took over 1 GB") }
}

// All 7,300 groups take minutes, so this tries 100. slow/every_group.stet tries them all.
fn main() { evaluate(73) }
