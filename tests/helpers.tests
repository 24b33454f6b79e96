// What the tests have in common.

import absent { Item, Pool, Request, Sample }
import time { Date }

pub fn day(text: Str) -> Date { Date.parse(text) else panic("not a date") }

pub fn five_items() -> List<Item> {
  [
    Item { id: 1, kind: "film", weight: 50 },
    Item { id: 2, kind: "series", weight: 30 },
    Item { id: 3, kind: "film", weight: 15 },
    Item { id: 4, kind: "film", weight: 5, first_day: :on(day("2027-01-15")) },
    Item { id: 5, kind: "book", weight: 0 },
  ]
}

// A small word is its own ticket, so each of these words picks the first candidate that's left.
pub fn zeros(count: Size) -> List<u64> { List.filled(count, u64(0)) }

pub data OutOfBits {}

// The batch has to use exactly these words.
pub fn draw_with(pool: Pool, requests: [Request], words: [u64]) -> List<Sample> {
  var unused = words.reversed()
  samples = pool.draw(requests, () => unused.pop() else fail OutOfBits {})
  expect unused.is_empty()
  samples
}

// Returns a line such as "1 at 50/80, 2 at 30/30, short by 1".
pub fn summary(sample: Sample) -> Text {
  draws = sample.draws.map(draw => "{draw.pair.item} at {draw.chance}, ").join("")
  "{draws}short by {sample.shortfall}"
}

pub fn outcomes(pool: Pool, requests: [Request], words: [u64]) -> List<Text> {
  draw_with(pool, requests, words).map(summary)
}
