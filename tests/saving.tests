// Saving and printing samples.

import absent { Chance, Draw, Pair, Sample }
import json { Json }

fn draw_of(item: Int, weight: Int, total: Int) -> Draw {
  Draw { pair: Pair { member: 7, item }, chance: Chance { weight, total } }
}

fn grown() -> Sample {
  Sample { member: 7, draws: [draw_of(2, 1, 1), draw_of(1, 50, 55)], shortfall: 0 }
}

test "a sample is written with each chance as its two whole numbers, and reads back" {
  written = json.encode(grown())
  expect written
    == `{"member":7,"draws":[{"pair":{"member":7,"item":2},"chance":{"weight":1,"total":1}},`
      + `{"pair":{"member":7,"item":1},"chance":{"weight":50,"total":55}}],"shortfall":0}`
  expect json.decode<Sample>(written) == grown()
}

data Saved is Json { samples: List<Sample> }

test "samples read back inside a user's record, even with no draws or the largest numbers" {
  largest = draw_of(Int.max_value(), 1, Int.max_value())
  saved = Saved {
    samples: [
      Sample { member: 7, draws: [], shortfall: 3 },
      Sample { member: 7, draws: [largest], shortfall: 0 },
    ],
  }

  expect json.decode<Saved>(json.encode(saved)) == saved
}

test "any sample reads back, and so does each of its parts" (sample: Sample) {
  saved = Saved { samples: [sample] }
  expect json.decode<Saved>(json.encode(saved)) == saved
  for draw in sample.draws {
    expect json.decode<Draw>(json.encode(draw)) == draw
    expect json.decode<Pair>(json.encode(draw.pair)) == draw.pair
    expect json.decode<Chance>(json.encode(draw.chance)) == draw.chance
  }
}

test "reading a negative shortfall is an ordinary failure" {
  expect json.decode<Sample>(`{"member":7,"draws":[],"shortfall":-1}`) fails json.Error {
    path: "shortfall",
    ..,
  }
}

test "reading a sample that's incomplete or has a bad number is an ordinary failure" {
  text = each(
    `{"member":7,"draws":[]}`,
    `{"member":7,"shortfall":1}`,
    `{"member":7,"draws":[],"shortfall":1.5}`,
    `{"member":9223372036854775808,"draws":[],"shortfall":1}`,
    `{"member":7,"draws":[`,
  )

  expect json.decode<Sample>(text) fails json.Error { .. }
}

test "a sample prints whole, and its chances and draws print by themselves" {
  first = `Draw { pair: Pair { member: 7, item: 2 }, chance: 1/1 }`
  second = `Draw { pair: Pair { member: 7, item: 1 }, chance: 50/55 }`
  expect "{grown().draws[1].chance}" == "50/55" and "{grown().draws[1]}" == second
  expect "{grown()}" == "Sample \{ member: 7, shortfall: 0, draws: [{first}, {second}] }"
}
