// A request's sample doesn't depend on the rest of its batch.

import absent { Item, Pair, Pool, Relation, Request, Rules }
import ./helpers { day, five_items, outcomes, zeros }

fn catalog() -> Relation { Relation.new(five_items(), [Pair { member: 7, item: 3 }]) }

test "a request gets its own sample, whatever else is in its batch" {
  pool = Pool.with_day_per_request(catalog(), :popularity)
  first = Request { member: 7, count: 2, day: :on(day("2027-01-15")) }
  requests = [
    first,
    Request { ..first, day: :on(day("2027-01-14")) },
    Request { ..first, kinds: :only(Set.of(["film", "book"])) },
    Request { ..first, member: 9 },
    Request { ..first, keep: [3, 2] },
    first,
  ]

  expect outcomes(pool, requests, zeros(11)) == [
    "1 at 50/85, 2 at 30/35, short by 0",
    "1 at 50/80, 2 at 30/30, short by 0",
    "1 at 50/55, 4 at 5/5, short by 0",
    "1 at 50/100, 2 at 30/50, short by 0",
    "2 at 1/1, 1 at 50/55, short by 0",
    "1 at 50/85, 2 at 30/35, short by 0",
  ]
}

// Member 2 has enough links, and the requests name enough types, for the batch to reuse its sums.
test "requests that reuse each other's work get their own samples" {
  items = List.filled_by(400, id => Item { id, kind: "{id % 10}" })
  known = List.filled_by(200, n => Pair { member: 2, item: 2 * n })
  pool = Pool.with_day_per_request(Relation.new(items, known), :uniform)
  kinds: Set<Text> = Set.of(["0", "1", "2", "3", "4"])
  first = Request { member: 2, count: 2, day: :on(day("2027-01-01")), kinds: :only(kinds) }
  requests = [first, Request { ..first, member: 9 }, Request { ..first, keep: [3, 2] }]
  expect outcomes(pool, requests, zeros(5)) == [
    "1 at 1/80, 3 at 1/79, short by 0",
    "0 at 1/200, 1 at 1/199, short by 0",
    "3 at 1/1, 1 at 1/79, short by 0",
  ]
}

// A pool from `Pool.new` makes an index for eleven requests with their own days, and not for ten.
test "a batch gets the same samples with an index as without" {
  size = each(10, 11)
  pool = Pool.new(catalog(), Rules { weighting: :popularity, day: day("2027-01-14") })
  var requests = List.filled(size, Request { member: 7, count: 3, day: :on(day("2027-01-15")) })
  requests.push(Request { member: 7, count: 3, day: :on(day("2027-01-14")) })

  samples = outcomes(pool, requests, zeros(3 * size + 2))
  expect samples[..size].all(sample => sample == "1 at 50/85, 2 at 30/35, 4 at 5/5, short by 0")
  expect samples[size..] == ["1 at 50/80, 2 at 30/30, short by 1"]
}
