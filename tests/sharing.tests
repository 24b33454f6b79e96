// Requests in one batch that have a member, a day or types in common.

import absent { Item, Pair, Pool, Relation, Request }
import ./helpers { day, outcomes, zeros }

test "a request gets its own sample, whatever else is in its batch" {
  items: List<Item> = [
    Item { id: 1, kind: "film", weight: 50 },
    Item { id: 2, kind: "series", weight: 30 },
    Item { id: 3, kind: "film", weight: 15 },
    Item { id: 4, kind: "film", weight: 5, first_day: :on(day("2027-01-15")) },
    Item { id: 5, kind: "book", weight: 0 },
  ]

  pool = Pool.with_day_per_request(Relation.new(items, [Pair { member: 7, item: 3 }]), :popularity)
  first = Request { member: 7, count: 2, day: :on(day("2027-01-15")) }
  requests = [
    first,
    Request { ..first, day: :on(day("2027-01-14")) },
    Request { ..first, kinds: :only(Set.of(["film", "book"])) },
    Request { ..first, member: 9 },
    Request { ..first, keep: [3, 2] },
    first,
  ]

  expect outcomes(pool, requests, zeros(11)) == [
    "1 at 50/85, 2 at 30/35, short by 0",
    "1 at 50/80, 2 at 30/30, short by 0",
    "1 at 50/55, 4 at 5/5, short by 0",
    "1 at 50/100, 2 at 30/50, short by 0",
    "2 at 1/1, 1 at 50/55, short by 0",
    "1 at 50/85, 2 at 30/35, short by 0",
  ]
}
