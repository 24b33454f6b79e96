// Draws from a million items, in the shapes that would stall a simpler sampler. It checks every
// answer, prints how long each step took, and fails if one of those shapes does stall it.

import absent { Item, Pair, Pool, Relation, Request, Rules, Sample }
import parallel
import random
import ./support/jobs { Stopwatch, item_count }

// This member is linked to every item but the multiples of 100,000.
const hub = -1

// This member is linked to every even item, which leaves as many runs as there can be.
const striped = -2

// Each ordinary member is linked to evenly spaced items, starting at its own id.
const member_count = 200_000
const links_each = 20
const link_step = 30_000

// How many times as long as the ordinary batch another may take. The slowest takes about 4 times as
// long, and subtracting the exclusions again for each request would take over 100 times.
const max_slowdown = 30

// Keeping takes about as long as drawing, and this leaves room for a noisy machine.
const max_keeping_slowdown = 5

fn is_linked(pair: Pair) -> Bool {
  if pair.member == hub { return pair.item % 100_000 != 0 }
  if pair.member == striped { return pair.item % 2 == 0 }
  gap = pair.item - pair.member
  0 <= gap < links_each * link_step and gap % link_step == 0
}

fn known_pairs() -> List<Pair> {
  var pairs = List<Pair>()
  for member in [hub, striped] {
    for item in 0..item_count {
      if is_linked(Pair { member, item }) { pairs.push(Pair { member, item }) }
    }
  }

  for member in 0..member_count {
    for link in 0..links_each { pairs.push(Pair { member, item: member + link * link_step }) }
  }

  pairs
}

// Each sample should have `size` different absent pairs, and report the rest as its shortfall.
fn check(samples: [Sample], requests: [Request], size: Int) {
  require samples.size == requests.size

  for index, sample in samples {
    request = requests[index]
    is_right = sample.draws.size == size
      and sample.shortfall == request.count - size
      and Set.of(sample.draws.map(draw => draw.pair.item)).size == size
      and sample.draws.all(draw => draw.pair.member == request.member and not is_linked(draw.pair))
    if not is_right { panic("sample {index} is wrong") }
  }
}

// Returns how long the draws took.
fn try_batch(
  title: Str,
  pool: Pool,
  requests: [Request],
  size: Int,
  bits: fn() -> u64,
) -> Stopwatch {
  var watch = Stopwatch {}
  check(watch.time(() => pool.draw(requests, bits)), requests, size)
  Console.print("{title}: {watch}")
  watch
}

// Draws samples, and then asks for them again with all their items kept and one more drawn.
fn check_keeping(title: Str, pool: Pool, requests: [Request], bits: fn() -> u64) {
  var drawing = Stopwatch {}, keeping = Stopwatch {}
  samples = drawing.time(() => pool.draw(requests, bits))

  again = samples.map(sample => Request {
    member: sample.member,
    count: sample.draws.size + 1,
    keep: sample.draws.map(draw => draw.pair.item),
  })

  larger = keeping.time(() => pool.draw(again, bits))
  Console.print("{title}: {drawing} to draw, and {keeping} to keep")

  check(larger, again, again[0].count)
  for index, request in again {
    if larger[index].draws[..request.keep.size].map(draw => draw.pair.item) != request.keep {
      panic("sample {index} lost its kept items")
    }
  }

  if keeping.micros > drawing.micros * max_keeping_slowdown {
    panic("keeping took far longer than drawing")
  }
}

fn seeded_batch(pool: Pool, requests: [Request], seed: Int) -> List<Sample> {
  var rng = random.new(seed)
  pool.draw(requests, () => rng.next())
}

// This isn't in a .tests file because parallel loops only get one thread there.
fn check_threads(pool: Pool, requests: [Request]) {
  together = parallel.filled_by(32, seed => seeded_batch(pool, requests, seed))
  alone = List.filled_by(32, seed => seeded_batch(pool, requests, seed))
  if together != alone {
    panic("threads that use one pool changed each other's samples")
  }
}

fn main() {
  var rng = random.new(1), known = known_pairs()
  rng.shuffle(edit known)
  items = List.filled_by(item_count, id => Item { id, weight: 1 + item_count / (id + 1) })
  var indexing = Stopwatch {}, making = Stopwatch {}
  relation = indexing.time(() => Relation.new(items, known))
  pool = making.time(() => Pool.new(relation, Rules { weighting: :popularity }))
  Console.print("{indexing} to index {known.size} pairs, and {making} to make a pool")

  everyone = List.filled_by(member_count, member => Request { member, count: 10 })
  ordinary = try_batch("10 for each of 200,000 members", pool, everyone, 10, () => rng.next())
  check_threads(pool, everyone[..1000])

  for_hub = List.filled(100_000, Request { member: hub, count: 20 })
  for_striped = List.filled(100_000, Request { member: striped, count: 10 })
  everything = [Request { member: 0, count: item_count }]
  awkward = [
    try_batch("100,000 requests for the hub", pool, for_hub, 10, () => rng.next()),
    try_batch("100,000 requests for the striped member", pool, for_striped, 10, () => rng.next()),
    try_batch("all of one member's candidates", pool, everything, 999_980, () => rng.next()),
    try_batch("the same, with bits that are all 0", pool, everything, 999_980, () => 0),
  ]

  if awkward.any(took => took.micros > ordinary.micros * max_slowdown) {
    panic("a batch took far longer than the ordinary one")
  }

  check_keeping("10 for each member", pool, everyone, () => rng.next())
  check_keeping("10 for the striped member, 100,000 times", pool, for_striped, () => rng.next())
  check_keeping("900,000 at once", pool, [Request { member: 0, count: 900_000 }], () => rng.next())
}
