import /tests/helpers { day }
import ./items { Item, Rules }
import ./request { Request, RequestKinds }

// So few items get a block each.
fn weights_on_day(text: Str, kinds: RequestKinds) -> List<Int> {
  items: List<Item> = [
    Item { id: 1, kind: "film", weight: 50, last_day: :on(day("2027-01-10")) },
    Item { id: 2, kind: "book", weight: 30, first_day: :on(day("2027-01-10")) },
    Item { id: 3, kind: "series", weight: 15 },
    Item { id: 4, kind: "game", weight: 5 },
  ]

  rules = Rules {
    weighting: :popularity,
    kinds: :only(Set.of(["film", "book", "game"])),
    day: day("2027-01-01"),
  }

  index = Index.new(Catalog.new(items, rules))
  request = Request { member: 7, count: 1, day: :on(day(text)), kinds }
  index.sum_whole_blocks(index.catalog.filter_for(index.catalog.key_for(request, rules)))
}

test "an item counts from its first day to its last" {
  expect weights_on_day("2027-01-09", :from_pool) == [50, 0, 0, 5]
  expect weights_on_day("2027-01-10", :from_pool) == [50, 30, 0, 5]
  expect weights_on_day("2027-01-11", :from_pool) == [0, 30, 0, 5]
}

test "an item counts if both the rules and the request allow its type" {
  expect weights_on_day("2027-01-10", :only(Set.of(["book", "film", "series", "opera"])))
    == [50, 30, 0, 0]
  expect weights_on_day("2027-01-10", :only(Set())) == [0, 0, 0, 0]
}
