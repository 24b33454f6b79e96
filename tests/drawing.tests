// Examples, written as a user of the package would write them.

import absent { Count, Item, Pair, Pool, Relation, Request, Rules, Sample, StuckBits, Weighting }
import random
import ./helpers { OutOfBits, day, draw_with, five_items, outcomes, summary, zeros }

const member = 7

// Items 10 to 15, of which the member knows 11 and has 13 held out.
fn shop(weighting: Weighting) -> Pool {
  weights = [1, 50, 2, 50, 0, 3]
  items = List.filled_by(weights.size, index => Item { id: 10 + index, weight: weights[index] })
  relation = Relation.new(items, [Pair { member, item: 11 }], [Pair { member, item: 13 }])
  Pool.new(relation, Rules { weighting })
}

fn sample_with(pool: Pool, count: Size, words: [u64]) -> Sample {
  draw_with(pool, [Request { member, count }], words)[0]
}

// Returns the draw that each of the first tickets wins.
fn winners(weighting: Weighting, ticket_count: Size) -> List<Text> {
  words = List.filled_by(ticket_count, ticket => u64(ticket))
  outcomes(shop(weighting), words.map(_ => Request { member, count: 1 }), words)
}

test "by popularity, each candidate wins with as many tickets as its weight" {
  draws = ["10 at 1/6", "12 at 2/6", "12 at 2/6", "15 at 3/6", "15 at 3/6", "15 at 3/6"]
  expect winners(:popularity, 6) == draws.map(draw => "{draw}, short by 0")
}

test "uniformly, each candidate wins with one ticket" {
  draws = ["10 at 1/4", "12 at 1/4", "14 at 1/4", "15 at 1/4"]
  expect winners(:uniform, 4) == draws.map(draw => "{draw}, short by 0")
}

test "a later draw's chance leaves out the earlier draws" {
  sample = sample_with(shop(:popularity), 3, [2, 1, 0])
  expect summary(sample) == "12 at 2/6, 15 at 3/4, 10 at 1/1, short by 0"
  expect sample.draws[1].chance.to_float() == 0.75
}

test "too few candidates give a shortfall, and no padding" {
  sample = sample_with(shop(:popularity), 5, [0, 0, 0])
  expect summary(sample) == "10 at 1/6, 12 at 2/5, 15 at 3/3, short by 2"
}

test "no bits are used when there's nothing to draw" {
  expect sample_with(shop(:uniform), 0, []) == Sample { member, draws: [], shortfall: 0 }

  empty = Pool.new(Relation.new([], []), Rules { weighting: :uniform })
  expect sample_with(empty, 3, []) == Sample { member, draws: [], shortfall: 3 }
}

test "the largest count gets every candidate" {
  samples = shop(:uniform).draw([Request { member, count: Int.max_value() }], () => 0)
  expect samples[0].draws.size == 4 and samples[0].shortfall == Int.max_value() - 4
}

test "a count can't be negative" { expect Count.of(-1) is none and Count.of(0) == 0 }

test "running out of bits is a failure, and not a shortfall" {
  expect sample_with(shop(:uniform), 2, [0]) fails OutOfBits {}
}

data BrokenSource { at_word: Int }

test "the source's own failure reaches the caller, whichever word it fails at" {
  // The totals are 6, 5 and 6, so the largest word is unusable in all three draws.
  words = [0, u64.max_value(), 0, u64.max_value(), u64.max_value(), 0]
  requests = [Request { member, count: 2 }, Request { member, count: 1 }]
  at_word = each(0..words.size)
  var unused = words[..at_word].reversed()
  expect shop(:popularity)
    .draw(requests, () => unused.pop() else fail BrokenSource { at_word }) fails BrokenSource {
      at_word,
    }
}

test "an unavailable item or one of another type is never drawn" {
  items: List<Item> = [
    Item { id: 1, kind: "film", first_day: :on(day("2027-01-08")) },
    Item { id: 2, kind: "book" },
    Item { id: 3, kind: "film", first_day: :on(day("2027-01-07")) },
    Item { id: 4, kind: "film", last_day: :on(day("2027-01-06")) },
  ]

  rules = Rules { weighting: :uniform, kinds: :only(Set.of(["film"])), day: day("2027-01-07") }
  sample = sample_with(Pool.new(Relation.new(items, []), rules), 4, [0])
  expect summary(sample) == "3 at 1/1, short by 3"
}

test "a light item is found in one try when a known one has nearly all the weight" {
  items: List<Item> = [Item { id: 1, weight: Int.max_value() - 1 }, Item { id: 2, weight: 1 }]
  relation = Relation.new(items, [Pair { member, item: 1 }])
  pool = Pool.new(relation, Rules { weighting: :popularity })
  expect summary(sample_with(pool, 1, [each(0, 12_345, u64.max_value())])) == "2 at 1/1, short by 0"
}

// Draws two of three heavy items, twice over, with some unusable words before the third draw.
fn heavy_batch(unusable_count: Size) -> List<Text> {
  items = List.filled_by(3, id => Item { id, weight: 3_000_000_000_000_000_000 + id })
  pool = Pool.new(Relation.new(items, []), Rules { weighting: :popularity })

  var words: List<u64> = [3_000_000_000_000_000_000, 2_999_999_999_999_999_999]
  words.grow_by(unusable_count, 18_000_000_000_000_000_006)
  words.extend([18_000_000_000_000_000_005, u64.max_value(), 3_000_000_000_000_000_000])
  outcomes(pool, List.filled(2, Request { member, count: 2 }), words)
}

test "words are passed over in the middle of a batch, and each draw counts its own" {
  expect heavy_batch(each(0, 1, 127)) == [
    "1 at 3000000000000000001/9000000000000000003, "
      + "0 at 3000000000000000000/6000000000000000002, short by 0",
    "2 at 3000000000000000002/9000000000000000003, "
      + "1 at 3000000000000000001/6000000000000000001, short by 0",
  ]
}

test "bits that stick in the middle of a batch are a failure, and not a shortfall" {
  expect heavy_batch(128) fails StuckBits {}
}

test "with real random bits, pairs turn up as often as their chances say" {
  var rng = random.new(1), wins = Map<Int, Int>()
  requests = List.filled(6000, Request { member, count: 1 })
  for sample in shop(:popularity).draw(requests, () => rng.next()) {
    wins.increment(sample.draws[0].pair.item)
  }

  // The standard deviations are 29 to 39.
  expect wins.size == 3
  expect (wins[10] - 1000).abs() < 120 and (wins[12] - 2000).abs() < 120
  expect (wins[15] - 3000).abs() < 120
}

test "any Int can be an id" {
  ids = [Int.max_value(), -1, Int.min_value(), 0]
  relation = Relation.new(ids.map(id => Item { id }), ids.map(id => Pair { member: id, item: id }))
  requests = ids.map(id => Request { member: id, count: 4 })
  for index, sample in Pool.new(relation, Rules { weighting: :uniform }).draw(requests, () => 0) {
    expect sample.draws.map(draw => draw.pair.item) == ids.filter(id => id != ids[index])
  }
}

test "a member can be paired with the item that has its own id" {
  relation = Relation.new(five_items(), [Pair { member: 7, item: 3 }])
  pool = Pool.new(relation, Rules { weighting: :popularity, day: day("2027-01-15") })
  expect outcomes(pool, [Request { member: 3, count: 4 }], zeros(4))
    == ["1 at 50/100, 2 at 30/50, 3 at 15/20, 4 at 5/5, short by 0"]
}
