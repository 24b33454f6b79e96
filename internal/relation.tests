import /tests/helpers { day }

fn items_with(ids: [Int]) -> List<Item> { ids.map(id => Item { id }) }

test "known and held-out pairs both close their items, for their own member alone" {
  known = [Pair { member: 1, item: -5 }, Pair { member: 2, item: 90 }, Pair { member: 1, item: -5 }]
  relation = Relation.new(items_with([90, -5, 7, 3]), known, [Pair { member: 1, item: 3 }])
  expect relation.runs_for(1) == [Run { start: 0, end: 1 }, Run { start: 2, end: 3 }]
  expect relation.runs_for(2) == [Run { start: 1, end: 4 }]
}

test "every item is open to a member with no pairs" {
  expect Relation.new(items_with([1, 2]), []).runs_for(8) == [Run { start: 0, end: 2 }]
}

test "an id can't be listed twice" {
  expect Relation.new(items_with([1, 2, 1]), []) fails :repeated_item(1)
}

test "a pair has to name a listed item" {
  stray = [Pair { member: 1, item: 3 }]
  expect Relation.new(items_with([1, 2]), stray) fails :unknown_item(3)
  expect Relation.new(items_with([1, 2]), [], stray) fails :unknown_item(3)
}

test "weights can't be negative, and their sum has to fit" {
  heavy = Item { id: 1, weight: Int.max_value() }
  expect Relation.new([Item { id: 4, weight: -1 }], []) fails :negative_weight(4)
  expect Relation.new([heavy, Item { id: 2, weight: 0 }], []) succeeds
  expect Relation.new([heavy, Item { id: 2, weight: 1 }], []) fails :weights_too_large
}

test "an item may last a single day, but no less" {
  item = Item { id: 4, first_day: :on(day("2027-01-07")), last_day: :on(day("2027-01-07")) }
  expect Relation.new([item], []) succeeds
  expect Relation.new(
    [Item { ..item, last_day: :on(day("2027-01-06")) }],
    [],
  ) fails :reversed_dates(4)
}
