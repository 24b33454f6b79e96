// Requests that give their own day and types.

import absent { Count, DayNeeded, Item, Pair, Pool, Relation, Request, Rules, UndatedRequest }
import ./helpers { day, outcomes, zeros }

// Member 7 knows item 3, member 8 has item 4 held out, and member 9 has no pairs.
fn catalog() -> Relation {
  items: List<Item> = [
    Item { id: 1, kind: "film", weight: 50, last_day: :on(day("2027-01-31")) },
    Item { id: 2, kind: "series", weight: 30, first_day: :on(day("2027-02-01")) },
    Item { id: 3, kind: "film", weight: 15 },
    Item {
      id: 4,
      kind: "film",
      weight: 5,
      first_day: :on(day("2027-01-15")),
      last_day: :on(day("2027-02-15")),
    },
    Item { id: 5, kind: "book", weight: 0 },
  ]

  Relation.new(items, [Pair { member: 7, item: 3 }], [Pair { member: 8, item: 4 }])
}

fn rules_on(text: Str) -> Rules { Rules { weighting: :popularity, day: day(text) } }

fn dated(member: Int, count: Count, text: Str) -> Request {
  Request { member, count, day: :on(day(text)) }
}

fn only(kinds: [Text], request: Request) -> Request {
  Request { ..request, kinds: :only(Set.of(kinds)) }
}

test "a request's day takes the place of the pool's, for that request alone" {
  requests = [dated(9, 3, "2027-02-16"), Request { member: 9, count: 3 }]
  expect outcomes(Pool.new(catalog(), rules_on("2027-01-31")), requests, zeros(5))
    == ["2 at 30/45, 3 at 15/15, short by 1", "1 at 50/70, 3 at 15/20, 4 at 5/5, short by 0"]
}

test "a request's types only narrow the pool's" {
  rules = Rules { ..rules_on("2027-02-01"), kinds: :only(Set.of(["film", "book"])) }
  one = Request { member: 9, count: 1 }
  requests = [
    only(["film", "series"], Request { member: 9, count: 3 }),
    only(["series"], one),
    only([], one),
    one,
    only(["opera"], one),
  ]

  expect outcomes(Pool.new(catalog(), rules), requests, zeros(3)) == [
    "3 at 15/20, 4 at 5/5, short by 1",
    "short by 1",
    "short by 1",
    "3 at 15/20, short by 0",
    "short by 1",
  ]
}

test "a request can say outright that it uses the pool's day and types" {
  rules = Rules { ..rules_on("2027-02-01"), kinds: :only(Set.of(["film"])) }
  request = Request { member: 9, count: 3, day: :from_pool, kinds: :from_pool }
  expect outcomes(Pool.new(catalog(), rules), [request], zeros(2))
    == ["3 at 15/20, 4 at 5/5, short by 1"]
}

fn by_day() -> Pool { Pool.with_day_per_request(catalog(), :popularity) }

test "days come in any order and may repeat, and the words are used in the requests' order" {
  requests = [
    dated(9, 2, "2027-02-01"),
    dated(9, 2, "2027-01-14"),
    dated(9, 1, "2027-02-01"),
    dated(9, 1, "2027-01-31"),
  ]

  expect outcomes(by_day(), requests, [47, 30, 50, 7, 29, 69]) == [
    "4 at 5/50, 3 at 15/45, short by 0",
    "3 at 15/65, 1 at 50/50, short by 0",
    "2 at 30/50, short by 0",
    "4 at 5/70, short by 0",
  ]
}

test "known and held-out pairs are excluded on every day" {
  requests = [
    dated(7, 2, "2027-01-14"),
    dated(7, 2, "2027-02-15"),
    only(["film"], dated(8, 2, "2027-02-15")),
    only(["film"], dated(7, 2, "2027-02-16")),
  ]

  expect outcomes(by_day(), requests, zeros(4)) == [
    "1 at 50/50, short by 1",
    "2 at 30/35, 4 at 5/5, short by 0",
    "3 at 15/15, short by 1",
    "short by 2",
  ]
}

test "the weighting still belongs to the pool" {
  pool = Pool.with_day_per_request(catalog(), :uniform)
  requests = [only(["series", "book"], dated(9, 3, "2027-02-01"))]
  expect outcomes(pool, requests, [1, 0]) == ["5 at 1/2, 2 at 1/1, short by 1"]
}

test "the first request with no day fails the batch, before any word is read" {
  requests = [
    dated(9, 1, "2027-02-01"),
    Request { member: 7, count: 0 },
    Request { member: 8, count: 1 },
  ]
  undated_items = Pool.with_day_per_request(Relation.new([Item { id: 1 }], []), :popularity)
  pool = each(by_day(), undated_items)
  expect outcomes(pool, requests, []) fails UndatedRequest { position: 1 }
  expect outcomes(pool, [], []).is_empty()
}

test "merely leaving the pool's day out is still refused" {
  expect Pool.new(catalog(), Rules { weighting: :popularity }) fails DayNeeded { item: 1 }
}

test "the calendar's first and last days are like any others" {
  (first, last) = (day("0000-01-01"), day("9999-12-31"))
  items: List<Item> = [
    Item { id: 1, first_day: :on(first), last_day: :on(first) },
    Item { id: 2, first_day: :on(last), last_day: :on(last) },
    Item { id: 3 },
  ]

  pool = Pool.with_day_per_request(Relation.new(items, []), :uniform)
  requests = ["0000-01-01", "0000-01-02", "9999-12-30", "9999-12-31"].map(text => dated(9, 2, text))
  expect outcomes(pool, requests, zeros(6)) == [
    "1 at 1/2, 3 at 1/1, short by 0",
    "3 at 1/1, short by 1",
    "3 at 1/1, short by 1",
    "2 at 1/2, 3 at 1/1, short by 0",
  ]
}
