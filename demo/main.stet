// Finds films that three viewers haven't watched, to test a recommender against.

import absent { Item, Pair, Pool, Relation, Request, Rules }
import random
import time { Date }

fn date(text: Str) -> Date { Date.parse(text) else fail BadDate { text } }

data BadDate { text: Text }

fn main() {
  items: List<Item> = [
    Item { id: 1, kind: "film", weight: 900 },
    Item { id: 2, kind: "film", weight: 400 },
    Item { id: 3, kind: "film", weight: 250 },
    Item { id: 4, kind: "film", weight: 40 },
    Item { id: 5, kind: "film", weight: 10 },
    Item { id: 6, kind: "film", weight: 700, first_day: :on(date("2027-06-01")) },  // Not out yet.
    Item { id: 7, kind: "series", weight: 800 },
  ]

  // Viewer 101 has watched one film, 102 has watched nearly all of them, and 103 is new.
  known = [(101, 1), (102, 1), (102, 2), (102, 3)].map(((member, item)) => Pair { member, item })

  // These are the links that the recommender will be asked to predict.
  held_out = [Pair { member: 101, item: 3 }, Pair { member: 102, item: 4 }]

  relation = Relation.new(items, known, held_out)
  rules = Rules { weighting: :popularity, kinds: :only(Set.of(["film"])), day: date("2027-01-07") }
  pool = Pool.new(relation, rules)

  // The same seed always gives the same pairs.
  var rng = random.new(2027)
  requests = [101, 102, 103].map(member => Request { member, count: 2 })
  for sample in pool.draw(requests, () => rng.next()) {
    Console.print("viewer {sample.member}")
    for draw in sample.draws {
      Console.print("  film {draw.pair.item}, with chance {draw.chance}")
    }

    if sample.shortfall > 0 { Console.print("  short by {sample.shortfall}") }
  }
}
