// The terms that the claims about samples are written in. Nothing here is compiled.

import ./bits { Ticket }
import ./items { Item }
import ./keeping_terms { have_no_repeats, weights_without }
import ./raffle { are_weights, holds }
import ./request { Request }
import ./sample { Draw, Sample }

// The sample has the kept items, and then as many different candidates as it can. It reports the
// rest as its shortfall.
pub spec fn is_right(
  sample: Sample,
  request: Request,
  kept: [Int],
  items: [Item],
  weights: [Int],
) -> Bool {
  opaque
  others = weights_without(kept, items, weights)
  sample.member == request.member
    and sample.draws.size == min(request.count, kept.size + candidate_count(others))
    and sample.shortfall == request.count - sample.draws.size
    and are_distinct(sample.draws)
    and kept.size <= sample.draws.size
    and are_kept(sample.draws[..kept.size], request.member, kept)
    and are_exact(sample.draws[kept.size..], request.member, items, others)
}

// The draws have just these ids, in this order, and each is certain.
pub spec fn are_kept(draws: [Draw], member: Int, kept: [Int]) -> Bool {
  draws.size == kept.size and every turn, draw in draws {
    draw.pair.member == member
      and draw.pair.item == kept[turn]
      and draw.chance.weight == 1
      and draw.chance.total == 1
  }
}

pub spec fn candidate_count(weights: [Int]) -> Int { weights.count(weight => weight > 0) }

pub spec fn are_distinct(draws: [Draw]) -> Bool {
  every later in 0..draws.size {
    every earlier in 0..later { draws[earlier].pair.item != draws[later].pair.item }
  }
}

// Each draw is a candidate, and its chance is its weight over what the earlier draws left.
pub spec fn are_exact(draws: [Draw], member: Int, items: [Item], weights: [Int]) -> Bool {
  items.size == weights.size and every turn, draw in draws {
    draw.pair.member == member
      and 0 < draw.chance.weight <= draw.chance.total
      and draw.chance.total == weights.sum() - draws[..turn].sum(earlier => earlier.chance.weight)
      and any position, item in items {
        item.id == draw.pair.item and weights[position] == draw.chance.weight
      }
  }
}

pub spec fn draw_count(samples: [Sample]) -> Int { samples.sum(sample => sample.draws.size) }

// The draws after the kept ones were decided by the tickets from `start` on.
pub spec fn rest_are_winners(
  draws: [Draw],
  tickets: [Ticket?],
  start: Int,
  kept: [Int],
  items: [Item],
  weights: [Int],
) -> Bool {
  opaque
  kept.size <= draws.size
    and are_winners(
      draws[kept.size..],
      tickets,
      start,
      items,
      weights_without(kept, items, weights),
    )
}

// The draws were decided by the tickets from `start` on, each among what the earlier draws left.
pub spec fn are_winners(
  draws: [Draw],
  tickets: [Ticket?],
  start: Int,
  items: [Item],
  weights: [Int],
) -> Bool {
  items.size == weights.size
    and 0 <= start <= tickets.size - draws.size
    and every turn, draw in draws {
      is_winner(
        draw.pair.item,
        tickets[start + turn],
        items,
        weights_after(draws[..turn], items, weights),
      )
    }
}

// The ticket was one of as many as the weights add up to, and the item with this id alone holds it.
pub spec fn is_winner(id: Int, taken: Ticket?, items: [Item], weights: [Int]) -> Bool {
  taken is some(ticket)
    and ticket.total == weights.sum()
    and every position, item in items { (item.id == id) == holds(weights, position, ticket.number) }
}

// The weights that are left once these draws have been made.
pub spec fn weights_after(draws: [Draw], items: [Item], weights: [Int]) -> [Int] {
  require items.size == weights.size

  range_list(0, items.size).map(position => {
    if is_drawn(draws, items[position].id) { 0 } else { weights[position] }
  })
}

pub spec fn is_drawn(draws: [Draw], id: Int) -> Bool {
  any draw in draws { draw.pair.item == id }
}

pub proof fn candidates_have_tickets(weights: [Int]) {
  require are_weights(weights)
  claim candidate_count(weights) <= weights.sum()
}

// The kept items have no weight left, so none of them is drawn.
pub proof fn none_is_repeated(
  first: [Draw],
  rest: [Draw],
  member: Int,
  kept: [Int],
  items: [Item],
  weights: [Int],
) {
  require items.size == weights.size, have_no_repeats(kept), are_kept(first, member, kept)
  require are_distinct(rest), are_exact(rest, member, items, weights_without(kept, items, weights))
  claim are_distinct(first + rest)
}
