// The ways to give an item's dates and a pool's types, and to leave them out.

import absent { BadData, DayLimit, DayNeeded, Item, Pool, Relation, Request, Rules }
import time { Date }
import ./helpers { day, summary }

const series = Item { id: 1, kind: "series", weight: 90 }
const film = Item { id: 2, kind: "film", weight: 10 }
const by_popularity = Rules { weighting: :popularity }

const both = "1 at 90/100, 2 at 10/10, short by 0"
const film_alone = "2 at 10/10, short by 1"

// Asks for two from among this item and the film.
fn two_from(item: Item, rules: Rules) -> Text {
  pool = Pool.new(Relation.new([item, film], []), rules)
  summary(pool.draw([Request { member: 7, count: 2 }], () => 0)[0])
}

fn rules_on(text: Str) -> Rules { Rules { ..by_popularity, day: day(text) } }

fn allowing(kinds: [Text]) -> Rules { Rules { ..by_popularity, kinds: :only(Set.of(kinds)) } }

test "an item is drawn from its first day on" {
  item = Item { ..series, first_day: :on(day("2027-06-01")) }
  expect two_from(item, rules_on("2027-05-31")) == film_alone
  expect two_from(item, rules_on("2027-06-01")) == both
}

test "an item is drawn up to its last day" {
  item = Item { ..series, last_day: :on(day("2026-02-28")) }
  expect two_from(item, rules_on("2026-02-28")) == both
  expect two_from(item, rules_on("2026-03-01")) == film_alone
}

test "having no limit can be left unsaid or said outright, and needs no day" {
  expect two_from(series, by_popularity) == both

  item = Item { ..series, first_day: :no_limit, last_day: :no_limit }
  expect two_from(item, Rules { ..by_popularity, kinds: :all }) == both
}

test "a set allows just its types, so an empty one allows none" {
  expect two_from(series, allowing(["film"])) == film_alone
  expect two_from(series, allowing([])) == "short by 2"
}

test "an item with a date only needs a day if its type is allowed" {
  item = Item { ..series, first_day: :on(day("2027-06-01")) }
  expect two_from(item, by_popularity) fails DayNeeded { item: 1 }
  expect two_from(item, allowing(["film"])) == film_alone
}

test "a day in the rules that didn't parse doesn't lift an item's limit" {
  limit = DayLimit.on(day("2027-06-01"))
  item = each(Item { ..series, first_day: limit }, Item { ..series, last_day: limit })
  rules = Rules { ..by_popularity, day: Date.parse("06/01/2027") }
  expect two_from(item, rules) fails DayNeeded { item: 1 }
}

test "a last day can't be before the first" {
  item = Item { ..series, first_day: :on(day("2027-06-01")), last_day: :on(day("2027-05-31")) }
  expect Relation.new([item, film], []) fails :reversed_dates(1)
  expect "{BadData.reversed_dates(1)}" == "the last day of item 1 is before its first"
}

data BadDate { text: Text }

// This is README.md's example.
fn read_limit(text: Str) -> DayLimit {
  if text.is_blank() { return :no_limit }
  :on(Date.parse(text) else fail BadDate { text })
}

test "a limit that's read from text is only lifted by a blank" {
  rules = rules_on("2027-01-07")
  expect two_from(Item { ..series, first_day: read_limit("2027-06-01") }, rules) == film_alone
  expect two_from(Item { ..series, first_day: read_limit("") }, rules) == both

  text = each("2027-06-01 00:00:00", "06/01/2027", "2027-06-01\r", "2026-02-29")
  expect read_limit(text) fails BadDate { text }
}
