// Compares the package with a slow, plain model that's written from the spec alone. Given the same
// random words, the two have to return the same pairs, chances and shortfalls.

import absent { Chance, Draw, Item, Pair, Pool, Relation, Request, Rules, Sample, Weighting }
import random
import time { Date }

fn is_candidate(item: Item, member: Int, linked: [Pair], rules: Rules, day: Date) -> Bool {
  not linked.has(Pair { member, item: item.id })
    and (rules.kinds?.has(item.kind) else true)
    and (item.first_day else day) <= day <= (item.last_day else day)
}

fn model_sample(
  items: [Item],
  linked: [Pair],
  rules: Rules,
  request: Request,
  edit rng: random.Rng,
) -> Sample {
  member = request.member
  day = rules.day else panic("these tests always give a day")

  // The hat has a slip for each unit of a candidate's weight.
  var hat = List<Int>(), draws = List<Draw>()
  for item in items {
    if is_candidate(item, member, linked, rules, day) {
      hat.grow_by(if rules.weighting is :uniform { 1 } else { item.weight }, item.id)
    }
  }

  while draws.size < request.count and not hat.is_empty() {
    // With so few slips, the chance of a word that the package would pass over is below 2^-50.
    item = hat[Int(rng.next() % u64(hat.size))]
    chance = Chance { weight: hat.count(slip => slip == item), total: hat.size }
    draws.push(Draw { pair: Pair { member, item }, chance })
    hat.retain(slip => slip != item)
  }

  Sample { member, shortfall: request.count - draws.size, draws }
}

fn expect_same_as_model(
  items: [Item],
  known: [Pair],
  held_out: [Pair],
  rules: Rules,
  requests: [Request],
  seed: Int,
) {
  var rng = random.new(seed), model_rng = random.new(seed)
  samples = Pool.new(Relation.new(items, known, held_out), rules).draw(requests, () => rng.next())
  expected =
    requests.map(request => model_sample(items, known + held_out, rules, request, edit model_rng))
  expect samples == expected

  // The model takes one word for each draw, so the package didn't retry any.
  expect rng.next() == model_rng.next()
}

// These days straddle the end of a year.
fn nth_day(n: Int) -> Date? { Date.of(2026, 12, 30)?.plus_days(n) }

const kinds: List<Text> = ["book", "film", ""]

fn random_item(id: Int, edit rng: random.Rng) -> Item {
  first = rng.below(3)
  Item {
    id,
    weight: rng.below(6),
    kind: kinds[rng.below(3)],
    first_day: if rng.chance(0.3) { nth_day(first) } else { none },
    last_day: if rng.chance(0.3) { nth_day(first + rng.below(3)) } else { none },
  }
}

// Members range from 0, who has no links, to 4, who is linked to every item.
fn random_pairs(items: [Item], edit rng: random.Rng) -> List<Pair> {
  var pairs = List<Pair>()
  for member, density in [0.0, 0.1, 0.5, 0.9, 1.0] {
    for item in items {
      if rng.chance(density) {
        pairs.grow_by(1 + rng.below(2), Pair { member, item: item.id })
      }
    }
  }

  rng.shuffle(edit pairs)
  pairs
}

type ItemCount = Int where 0 <= it <= 60

test "it agrees with the model on random relations" (
  size: ItemCount,
  weighting: Weighting,
  seed: Int,
) {
  var rng = random.new(seed)
  var items = List.filled_by(size, index => random_item(index * 7 - 100, edit rng))
  rng.shuffle(edit items)

  pairs = random_pairs(items, edit rng)
  split = rng.below(pairs.size + 1)
  allowed = if rng.chance(0.5) { some(Set.of(kinds.filter(_ => rng.chance(0.7)))) } else { none }
  rules = Rules { weighting, kinds: allowed, day: nth_day(rng.below(4)) }
  requests = List.filled_by(12, _ => Request { member: rng.below(5), count: rng.below(size + 3) })
  expect_same_as_model(items, pairs[..split], pairs[split..], rules, requests, seed)
}

test "it agrees with the model on every way to weigh and link four items" {
  for weights in 0..81 {
    items = List.filled_by(4, id => Item { id, weight: weights / 3.pow(id) % 3 })
    for links in 0..16 {
      known = items
        .filter(item => (links >> item.id) & 1 == 1)
        .map(item => Pair { member: 0, item: item.id })
      rules = Rules { weighting: :popularity, day: nth_day(0) }
      requests = List.filled_by(6, count => Request { member: 0, count })
      expect_same_as_model(items, known, [], rules, requests, weights * 16 + links)
    }
  }
}
