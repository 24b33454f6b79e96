// Growing a sample takes fresh words. README.md's warning quotes these counts.

import absent { Item, Pool, Relation, Request, Rules }
import random

// Each of 120,000 members gets two of six items with the seed 2027, and then keeps them and gets
// two more. With no seed for that, it goes on with the same source. Returns the least and the most
// samples that an item is in, which should both be about 80,000.
fn range_of_counts(rerun_seed: Int?) -> (Int?, Int?) {
  items = List.filled_by(6, id => Item { id })
  pool = Pool.new(Relation.new(items, []), Rules { weighting: :uniform })
  var rng = random.new(2027), counts = List.filled(6, 0)
  samples =
    pool.draw(List.filled_by(120_000, member => Request { member, count: 2 }), () => rng.next())

  if rerun_seed is some(seed) { rng = random.new(seed) }
  rerun = samples.map(sample => {
    Request { member: sample.member, count: 4, keep: sample.draws.map(draw => draw.pair.item) }
  })

  for sample in pool.draw(rerun, () => rng.next()) {
    for draw in sample.draws { counts[draw.pair.item] += 1 }
  }

  (counts.min(), counts.max())
}

test "a rerun with the seed that drew the samples is skewed" {
  expect range_of_counts(2027) == (77_175, 82_667)
}

test "a rerun with another seed is fair" { expect range_of_counts(2028) == (79_790, 80_130) }

test "a rerun that goes on with the same source is fair" {
  (least, most) = range_of_counts(none)

  // These are four standard deviations from 80,000.
  expect (try least) >= 79_350 and (try most) <= 80_650
}
