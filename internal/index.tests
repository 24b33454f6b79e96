import time { Date }
import ./items { Item, Rules }
import ./request { Request, RequestKinds }

fn january(day: Int) -> Date { Date.of(2027, 1, day) else panic("not a date") }

// So few items get a block each.
fn weights_in_january(day: Int, kinds: RequestKinds) -> List<Int> {
  items: List<Item> = [
    Item { id: 1, kind: "film", weight: 50, last_day: :on(january(10)) },
    Item { id: 2, kind: "book", weight: 30, first_day: :on(january(10)) },
    Item { id: 3, kind: "series", weight: 15 },
    Item { id: 4, kind: "game", weight: 5 },
  ]

  rules = Rules {
    weighting: :popularity,
    kinds: :only(Set.of(["film", "book", "game"])),
    day: january(1),
  }

  index = Index.new(Catalog.new(items, rules))
  request = Request { member: 7, count: 1, day: :on(january(day)), kinds }
  index.weigh(index.catalog.filter_for(index.catalog.limits_for(request, rules)))
}

test "an item counts from its first day to its last" {
  expect weights_in_january(9, :from_pool) == [50, 0, 0, 5]
  expect weights_in_january(10, :from_pool) == [50, 30, 0, 5]
  expect weights_in_january(11, :from_pool) == [0, 30, 0, 5]
}

test "an item counts if both the rules and the request allow its type" {
  expect weights_in_january(10, :only(Set.of(["book", "film", "series", "opera"])))
    == [50, 30, 0, 0]
  expect weights_in_january(10, :only(Set())) == [0, 0, 0, 0]
}
