// Compares the package with a slow, plain model that's written from the spec alone. Given the same
// random words, the two have to return the same pairs, chances and shortfalls.

import absent {
  Chance, DayNeeded, Draw, Item, Kinds, Pair, Pool, Relation, Request, Rules, Sample, Weighting,
}
import random
import time { Date }
import ./helpers { draw_with }

fn is_allowed(item: Item, rules: Rules) -> Bool {
  match rules.kinds {
    :all => true
    :only(allowed) => allowed.has(item.kind)
  }
}

fn has_dates(item: Item) -> Bool { item.first_day is :on(_) or item.last_day is :on(_) }

fn is_available(item: Item, rules: Rules) -> Bool {
  day = rules.day else return not has_dates(item)
  is_early = item.first_day is :on(first) and day < first
  is_late = item.last_day is :on(last) and day > last
  not is_early and not is_late
}

// The rules of an ordinary pool for the request's day, and for the types that both it and its own
// pool allow.
fn rules_for(request: Request, rules: Rules) -> Rules {
  var own = rules
  if request.day is :on(day) { own.day = day }
  if request.kinds is :only(wanted) {
    own.kinds =
      :only(if rules.kinds is :only(allowed) { wanted.intersection(allowed) } else { wanted })
  }

  own
}

// The hat has a slip for each unit of a candidate's weight, and keeps each one's slips in a bundle.
data Bundle { item: Int, slips: Int }

fn slip_count(hat: [Bundle]) -> Int { hat.sum(bundle => bundle.slips) }

fn bundle_with(slip: Int, hat: [Bundle]) -> Bundle {
  var left = slip
  for bundle in hat {
    if left < bundle.slips { return bundle }
    left -= bundle.slips
  }

  panic("the hat has no such slip")
}

const word_count = i128(1) << 64

// The words from here up are in the last, incomplete multiple of the total.
fn first_unusable(total: Int) -> i128 { word_count - word_count % total }

// Makes up the model's words, and keeps them for the package. A random word would almost never hit
// a light item or the edge of a heavy one, so an awkward source aims at those, and at the edge of
// the usable words.
data Source { rng: random.Rng, is_awkward: Bool = false, words: List<u64> = [] }

fn Source.next(edit self, hat: [Bundle]) -> u64 {
  word = if @is_awkward and @rng.chance(0.7) { @aim_at(hat) } else { @rng.next() }
  @words.push(word)
  word
}

fn Source.aim_at(edit self, hat: [Bundle]) -> u64 {
  limit = first_unusable(slip_count(hat))
  first_slip = i128(slip_count(hat[..@rng.below(hat.size)]))
  edges = [first_slip, limit - slip_count(hat) + first_slip, limit, word_count]
  u64.wrap(edges[@rng.below(edges.size)] - @rng.below(2))
}

fn model_sample(
  items: [Item],
  linked: [Pair],
  rules: Rules,
  request: Request,
  edit source: Source,
) -> Sample {
  member = request.member
  var hat = List<Bundle>(), draws = List<Draw>()
  eligible = items.filter(item => {
    is_absent = not linked.has(Pair { member, item: item.id })
    is_absent and is_allowed(item, rules) and is_available(item, rules)
  })

  for place, id in request.keep {
    if request.keep.find(id) == place and eligible.any(item => item.id == id) {
      draws.push(Draw { pair: Pair { member, item: id }, chance: Chance { weight: 1, total: 1 } })
    }
  }

  draws.truncate(request.count)
  for item in eligible {
    slips = if rules.weighting is :uniform { 1 } else { item.weight }
    if slips > 0 and not request.keep.has(item.id) { hat.push(Bundle { item: item.id, slips }) }
  }

  while draws.size < request.count and not hat.is_empty() {
    total = slip_count(hat)
    word = source.next(hat)
    if word >= first_unusable(total) { continue }

    Bundle { item, slips } = bundle_with(Int(word % u64(total)), hat)
    draws.push(Draw { pair: Pair { member, item }, chance: Chance { weight: slips, total } })
    hat.retain(bundle => bundle.item != item)
  }

  Sample { member, shortfall: request.count - draws.size, draws }
}

// The pool was made from these items, pairs and rules.
fn expect_same_samples(
  pool: Pool,
  items: [Item],
  linked: [Pair],
  rules: Rules,
  requests: [Request],
  take source: Source,
) {
  expected = requests.map(request => {
    model_sample(items, linked, rules_for(request, rules), request, edit source)
  })

  // The package needs exactly the words that the model did, so it didn't retry a draw.
  expect draw_with(pool, requests, source.words) == expected
}

fn expect_same_as_model(
  items: [Item],
  known: [Pair],
  held_out: [Pair],
  rules: Rules,
  requests: [Request],
  take source: Source,
) {
  relation = Relation.new(items, known, held_out)
  by_day = Pool.with_day_per_request(relation, rules.weighting, rules.kinds)
  with_days = requests.filter(request => request.day is :on(_))
  expect_same_samples(by_day, items, known + held_out, rules, with_days, source)

  first_dated = items.first_where(item => is_allowed(item, rules) and has_dates(item))
  if rules.day is none and first_dated is some(dated) {
    expect Pool.new(relation, rules) fails DayNeeded { item: dated.id }
    return
  }

  // An ordinary pool only indexes a batch if many of its requests have their own day or types.
  pool = Pool.new(relation, rules)
  for size in [min(requests.size, 8), requests.size] {
    expect_same_samples(pool, items, known + held_out, rules, requests[..size], source)
  }
}

// These days straddle the end of a year.
fn nth_day(n: Int) -> Date { Date.of(2026, 12, 30)?.plus_days(n) else panic("not a date") }

const kinds: List<Text> = ["book", "film", ""]

fn random_item(id: Int, edit rng: random.Rng) -> Item {
  first = rng.below(3)
  Item {
    id,
    weight: rng.below(6),
    kind: kinds[rng.below(3)],
    first_day: if rng.chance(0.3) { :on(nth_day(first)) } else { :no_limit },
    last_day: if rng.chance(0.3) { :on(nth_day(first + rng.below(3))) } else { :no_limit },
  }
}

// Members range from 0, who has no links, to 4, who is linked to every item.
fn random_pairs(items: [Item], edit rng: random.Rng) -> List<Pair> {
  var pairs = List<Pair>()
  for member, density in [0.0, 0.1, 0.5, 0.9, 1.0] {
    for item in items {
      if rng.chance(density) {
        pairs.grow_by(1 + rng.below(2), Pair { member, item: item.id })
      }
    }
  }

  rng.shuffle(edit pairs)
  pairs
}

type ItemCount = Int where 0 <= it <= 60

fn random_items(size: ItemCount, edit rng: random.Rng) -> List<Item> {
  var items = List.filled_by(size, index => random_item(index * 7 - 100, edit rng))
  rng.shuffle(edit items)
  items
}

fn random_kinds(edit rng: random.Rng) -> Set<Text> { Set.of(kinds.filter(_ => rng.chance(0.7))) }

// Its day, if it gets one, may be before or after all of the items' dates.
fn with_random_day_and_kinds(request: Request, edit rng: random.Rng) -> Request {
  Request {
    ..request,
    day: if rng.chance(0.6) { :on(nth_day(rng.below(7) - 1)) } else { :from_pool },
    kinds: if rng.chance(0.6) { :only(random_kinds(edit rng)) } else { :from_pool },
  }
}

// The list may repeat an id, name items that are ruled out, and be longer than the count.
fn with_random_list(request: Request, items: [Item], edit rng: random.Rng) -> Request {
  size = rng.below(items.size + 1) * rng.below(3)
  Request { ..request, keep: List.filled_by(size, _ => items[rng.below(items.size)].id) }
}

// Tries these items with random pairs, types and requests, on both kinds of source.
fn expect_random_batch_agrees(
  items: [Item],
  weighting: Weighting,
  day: Date?,
  edit rng: random.Rng,
) {
  pairs = random_pairs(items, edit rng)
  split = rng.below(pairs.size + 1)
  allowed: Kinds = if rng.chance(0.5) { :only(random_kinds(edit rng)) } else { :all }
  rules = Rules { weighting, kinds: allowed, day }
  plain =
    List.filled_by(12, _ => Request { member: rng.below(5), count: rng.below(items.size + 3) })
  var requests = plain + plain.map(request => with_random_day_and_kinds(request, edit rng))
  requests += requests.map(request => with_random_list(request, items, edit rng))
  rng.shuffle(edit requests)
  for is_awkward in [false, true] {
    source = Source { rng: random.new(rng.next()), is_awkward }
    expect_same_as_model(items, pairs[..split], pairs[split..], rules, requests, source)
  }
}

test "it agrees with the model on random relations" (
  size: ItemCount,
  weighting: Weighting,
  seed: Int,
) {
  var rng = random.new(seed)
  items = random_items(size, edit rng)
  day = nth_day(rng.below(4))
  expect_random_batch_agrees(items, weighting, day, edit rng)
}

// With this many items, some members' links are worth weighing just once for a batch.
type LargeItemCount = Int where 70 <= it <= 150

test "it agrees with the model on requests that have members, days and types in common" (
  size: LargeItemCount,
  weighting: Weighting,
  seed: Int,
) {
  var rng = random.new(seed)
  names = List.filled_by(12, n => "type {n}")
  items =
    List.filled_by(size, id => Item { ..random_item(id, edit rng), kind: names[rng.below(11)] })

  // Each member has a twin with about as many links, but other ones.
  twins = random_pairs(items, edit rng).map(pair => Pair { ..pair, member: pair.member + 5 })
  known = random_pairs(items, edit rng)

  var lists = List.filled_by(2, _ => names.filter(_ => rng.chance(0.8)))
  requests = List.filled_by(80, _ => {
    // Equal sets may have been built in different orders.
    edit list = lists[rng.below(2)]
    rng.shuffle(edit list)
    Request {
      member: rng.below(10),
      count: rng.below(4),
      day: if rng.chance(0.8) { :on(nth_day(rng.below(2))) } else { :from_pool },
      kinds: if rng.chance(0.8) { :only(Set.of(list)) } else { :from_pool },
      keep: List.filled_by(rng.below(2), _ => rng.below(size)),
    }
  })

  allowed: Kinds = if rng.chance(0.5) { :only(Set.of(names[2..])) } else { :all }
  rules = Rules { weighting, kinds: allowed, day: nth_day(rng.below(3)) }
  expect_same_as_model(items, known, twins, rules, requests, Source { rng })
}

// The first is too large for a float to hold. The next two make a third and a quarter of the words
// unusable.
const large_totals = [(1 << 53) + 1, 0x5555_5555_5555_5556, (1 << 62) + 1, Int.max_value()]

// Shares out the total among the items, so that some are huge and others tiny.
fn spread(total: Int, edit items: List<Item>, edit rng: random.Rng) {
  var left = total
  for edit item in items[1..] {
    if rng.chance(0.7) { item.weight = rng.below(left / 2) >> rng.below(8) }
    left -= item.weight
  }

  items[0].weight = left
  rng.shuffle(edit items)
}

type HeavyItemCount = Int where 1 <= it <= 20

test "it agrees with the model on large weights, where words are passed over" (
  size: HeavyItemCount,
  seed: Int,
) {
  var rng = random.new(seed)
  for total in large_totals {
    var items = random_items(size, edit rng)
    spread(total, edit items, edit rng)
    day = nth_day(rng.below(4))
    expect_random_batch_agrees(items, :popularity, day, edit rng)
  }
}

test "it agrees with the model on rules with no day" (
  size: ItemCount,
  weighting: Weighting,
  seed: Int,
) {
  var rng = random.new(seed), items = random_items(size, edit rng)

  // The types lose their dates one by one, so a day may be needed at first, and isn't at the end.
  for kind in kinds {
    for edit item in items {
      if item.kind == kind {
        item = Item { ..item, first_day: :no_limit, last_day: :no_limit }
      }
    }

    expect_random_batch_agrees(items, weighting, none, edit rng)
  }
}

test "it agrees with the model on every way to weigh and link four items" {
  for weights in 0..81 {
    items = List.filled_by(4, id => Item { id, weight: weights / 3.pow(id) % 3 })
    for links in 0..16 {
      known = items
        .filter(item => (links >> item.id) & 1 == 1)
        .map(item => Pair { member: 0, item: item.id })
      rules = Rules { weighting: :popularity, day: nth_day(0) }
      requests = List.filled_by(6, count => Request { member: 0, count })
      source = Source { rng: random.new(weights * 16 + links) }
      expect_same_as_model(items, known, [], rules, requests, source)
    }
  }
}

test "it agrees with the model on every way to weigh, link and keep three items" {
  lists = List.filled_by(64, n => [n % 4, n / 4 % 4, n / 16].filter(id => id < 3))
  requests = lists.flat_map(keep => List.filled_by(5, count => Request { member: 0, count, keep }))
  for weights in 0..27 {
    items = List.filled_by(3, id => Item { id, weight: weights / 3.pow(id) % 3 })
    for links in 0..8 {
      known = items
        .filter(item => (links >> item.id) & 1 == 1)
        .map(item => Pair { member: 0, item: item.id })
      source = Source { rng: random.new(weights * 8 + links) }
      expect_same_as_model(items, known, [], Rules { weighting: :popularity }, requests, source)
    }
  }
}
