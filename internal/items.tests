import /tests/helpers { day }

fn is_offered(item: Item, on: Str) -> Bool {
  Rules { weighting: :uniform, day: day(on) }.tickets_for(item) > 0
}

test "uniform draws ignore weights, even a weight of 0" {
  item = Item { id: 1, weight: each(0, 7) }
  expect Rules { weighting: :uniform }.tickets_for(item) == 1
  expect Rules { weighting: :popularity }.tickets_for(item) == item.weight
}

fn allowing(kinds: [Text]) -> Rules { Rules { weighting: :uniform, kinds: :only(Set.of(kinds)) } }

test "only the allowed types get tickets" {
  book = Item { id: 1, kind: "book" }
  expect allowing(["film", "book"]).tickets_for(book) == 1
  expect allowing(["film", "Book"]).tickets_for(book) == 0
  expect allowing([]).tickets_for(book) == 0
}

test "an item is available on its first and last days, and not outside them" {
  item = Item { id: 1, first_day: :on(day("2026-12-31")), last_day: :on(day("2027-02-01")) }
  expect is_offered(item, each("2026-12-31", "2027-01-15", "2027-02-01"))
  expect not is_offered(item, each("0000-01-01", "2026-12-30", "2027-02-02", "9999-12-31"))
}

test "a missing date sets no limit on that side" {
  released = Item { id: 1, first_day: :on(day("2027-01-07")) }
  expect is_offered(released, "9999-12-31") and not is_offered(released, "2027-01-06")

  withdrawn = Item { id: 2, last_day: :on(day("2027-01-07")) }
  expect is_offered(withdrawn, "0000-01-01") and not is_offered(withdrawn, "2027-01-08")
}

test "an item with dates needs a day, unless its type rules it out" {
  item = Item { id: 4, kind: "film", last_day: :on(day("2027-01-07")) }
  expect Rules { weighting: :uniform }.tickets_for(item) fails DayNeeded { item: 4 }
  expect allowing(["book"]).tickets_for(item) == 0
}
