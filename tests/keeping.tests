// Requests that keep the items from an earlier sample.

import absent { Count, Pair, Pool, Relation, Request, Rules, UndatedRequest, UnknownKeptItem }
import ./helpers { day, five_items, outcomes }

// Member 7 knows item 3, member 8 has item 1 held out, and member 9 has no pairs.
fn catalog() -> Relation {
  Relation.new(five_items(), [Pair { member: 7, item: 3 }], [Pair { member: 8, item: 1 }])
}

fn usual_rules() -> Rules { Rules { weighting: :popularity, day: day("2027-02-01") } }

fn usual() -> Pool { Pool.new(catalog(), usual_rules()) }

fn by_day() -> Pool { Pool.with_day_per_request(catalog(), :popularity) }

fn keeping(member: Int, count: Count, keep: [Int]) -> Request { Request { member, count, keep } }

fn on(text: Str, request: Request) -> Request { Request { ..request, day: :on(day(text)) } }

fn films(request: Request) -> Request { Request { ..request, kinds: :only(Set.of(["film"])) } }

test "the kept items come first, and the rest are drawn from what they leave" {
  expect outcomes(usual(), [keeping(9, 3, [2])], [50, 49])
    == ["2 at 1/1, 3 at 15/70, 1 at 50/55, short by 0"]
}

test "kept items beyond the count are left off" {
  expect outcomes(usual(), [keeping(9, 2, [4, 1, 3])], []) == ["4 at 1/1, 1 at 1/1, short by 0"]
  expect outcomes(usual(), [keeping(9, 0, [4, 1, 3])], []) == ["short by 0"]
}

test "an id that's listed twice counts once, at its first place" {
  expect outcomes(usual(), [keeping(7, 4, [4, 1, 4])], [0])
    == ["4 at 1/1, 1 at 1/1, 2 at 30/30, short by 1"]
  expect outcomes(usual(), [keeping(9, 2, [4, 4, 1])], []) == ["4 at 1/1, 1 at 1/1, short by 0"]
}

test "a kept item's weight doesn't matter" {
  uniform = Pool.new(catalog(), Rules { ..usual_rules(), weighting: :uniform })
  expect outcomes(usual(), [keeping(9, 2, [5])], [0]) == ["5 at 1/1, 1 at 50/100, short by 0"]
  expect outcomes(uniform, [keeping(9, 2, [5])], [0]) == ["5 at 1/1, 1 at 1/4, short by 0"]
}

test "a list affects only its own request" {
  expect outcomes(usual(), [keeping(9, 2, [1]), Request { member: 9, count: 1 }], [0, 0])
    == ["1 at 1/1, 2 at 30/50, short by 0", "1 at 50/100, short by 0"]
}

test "a request with its own day and types can keep items" {
  expect outcomes(each(by_day(), usual()), [films(on("2027-01-14", keeping(9, 3, [3])))], [0])
    == ["3 at 1/1, 1 at 50/50, short by 1"]
}

test "the first unknown id fails the batch, wherever it's listed, before any word is read" {
  requests = [Request { member: 9, count: 1 }, keeping(9, 1, [2, 99, 98])]
  expect outcomes(usual(), requests, []) fails UnknownKeptItem { position: 1, item: 99 }
  expect outcomes(usual(), [keeping(9, 0, [98]), keeping(9, 1, [97])], []) fails UnknownKeptItem {
    position: 0,
    item: 98,
  }
}

test "a missing day anywhere in the batch is reported before an unknown id" {
  requests = [on("2027-02-01", keeping(9, 1, [99])), Request { member: 9, count: 1 }]
  expect outcomes(by_day(), requests, []) fails UndatedRequest { position: 1 }
  expect outcomes(by_day(), requests[..1], []) fails UnknownKeptItem { position: 0, item: 99 }
}

test "a known or held-out pair isn't kept, and doesn't count" {
  requests = [keeping(7, 2, [3, 4, 2]), keeping(8, 2, [1, 4])].map(one => on("2027-02-01", one))
  expect outcomes(each(by_day(), usual()), requests, [0])
    == ["4 at 1/1, 2 at 1/1, short by 0", "4 at 1/1, 2 at 30/45, short by 0"]
}

test "an item isn't kept unless it's available on the request's day" {
  early = Pool.new(catalog(), Rules { ..usual_rules(), day: day("2027-01-14") })
  request = keeping(9, 1, [4])
  expect outcomes(early, [request, on("2027-01-15", request)], [0])
    == ["1 at 50/95, short by 0", "4 at 1/1, short by 0"]
  expect outcomes(each(by_day(), usual()), [on("2027-01-14", request)], [0])
    == ["1 at 50/95, short by 0"]
}

test "an item isn't kept if the pool or the request forbids its type" {
  rules = Rules { ..usual_rules(), kinds: :only(Set.of(["film", "book"])) }
  request = keeping(9, 1, [2, 5, 3])
  expect outcomes(Pool.new(catalog(), rules), [request, films(request)], [])
    == ["5 at 1/1, short by 0", "3 at 1/1, short by 0"]
}

test "a pair that's both known and held out isn't kept" {
  pair = Pair { member: 7, item: 3 }
  relation = Relation.new(five_items(), [pair], [pair])
  pool = Pool.new(relation, Rules { weighting: :popularity, day: day("2027-01-15") })
  expect outcomes(pool, [keeping(7, 1, [3])], [0]) == ["1 at 50/85, short by 0"]
}

test "a request that names its pool's day still has its own types, whose case matters" {
  pool = Pool.new(catalog(), Rules { weighting: :popularity, day: day("2027-01-15") })
  dated = on("2027-01-15", keeping(7, 2, []))
  expect outcomes(pool, [films(dated)], [0, 0]) == ["1 at 50/55, 4 at 5/5, short by 0"]

  misspelled = Request { ..dated, kinds: :only(Set.of(["Film"])), keep: [1] }
  expect outcomes(pool, [misspelled], []) == ["short by 2"]
}

test "a request's day and types don't let it keep an item that a pool with no day forbids" {
  rules = Rules { weighting: :popularity, kinds: :only(Set.of(["series", "book"])) }
  request = Request {
    ..on("2027-01-15", keeping(7, 3, [4, 5])),
    kinds: :only(Set.of(["film", "series", "book"])),
  }

  expect outcomes(Pool.new(catalog(), rules), [request], [0])
    == ["5 at 1/1, 2 at 30/30, short by 1"]
}
