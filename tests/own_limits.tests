// Requests that give their own day and types.

import absent { Count, Item, Pair, Pool, Relation, Request, Rules }
import time { Date }

fn day(text: Str) -> Date { Date.parse(text) else panic("not a date") }

// Member 7 knows item 3, member 8 has item 4 held out, and member 9 has no pairs.
fn catalog() -> Relation {
  items: List<Item> = [
    Item { id: 1, kind: "film", weight: 50, last_day: :on(day("2027-01-31")) },
    Item { id: 2, kind: "series", weight: 30, first_day: :on(day("2027-02-01")) },
    Item { id: 3, kind: "film", weight: 15 },
    Item {
      id: 4,
      kind: "film",
      weight: 5,
      first_day: :on(day("2027-01-15")),
      last_day: :on(day("2027-02-15")),
    },
    Item { id: 5, kind: "book", weight: 0 },
  ]

  Relation.new(items, [Pair { member: 7, item: 3 }], [Pair { member: 8, item: 4 }])
}

fn rules_on(text: Str) -> Rules { Rules { weighting: :popularity, day: day(text) } }

fn dated(member: Int, count: Count, text: Str) -> Request {
  Request { member, count, day: :on(day(text)) }
}

fn only(kinds: [Text], request: Request) -> Request {
  Request { ..request, kinds: :only(Set.of(kinds)) }
}

fn outcomes(pool: Pool, requests: [Request], bits: fn() -> u64) -> List<Text> {
  pool.draw(requests, bits).map(sample => {
    draws = sample.draws.map(draw => "{draw.pair.item} at {draw.chance}, ").join("")
    "{draws}short by {sample.shortfall}"
  })
}

test "a request's day takes the place of the pool's, for that request alone" {
  requests = [dated(9, 3, "2027-02-16"), Request { member: 9, count: 3 }]
  expect outcomes(Pool.new(catalog(), rules_on("2027-01-31")), requests, () => 0)
    == ["2 at 30/45, 3 at 15/15, short by 1", "1 at 50/70, 3 at 15/20, 4 at 5/5, short by 0"]
}

test "a request's types only narrow the pool's" {
  rules = Rules { ..rules_on("2027-02-01"), kinds: :only(Set.of(["film", "book"])) }
  one = Request { member: 9, count: 1 }
  requests = [
    only(["film", "series"], Request { member: 9, count: 3 }),
    only(["series"], one),
    only([], one),
    one,
    only(["opera"], one),
  ]

  expect outcomes(Pool.new(catalog(), rules), requests, () => 0) == [
    "3 at 15/20, 4 at 5/5, short by 1",
    "short by 1",
    "short by 1",
    "3 at 15/20, short by 0",
    "short by 1",
  ]
}

test "a request can say outright that it uses the pool's day and types" {
  rules = Rules { ..rules_on("2027-02-01"), kinds: :only(Set.of(["film"])) }
  request = Request { member: 9, count: 3, day: :from_pool, kinds: :from_pool }
  expect outcomes(Pool.new(catalog(), rules), [request], () => 0)
    == ["3 at 15/20, 4 at 5/5, short by 1"]
}
