// The terms that the claims are written in. Nothing here is compiled.
//
// Think of a raffle in which each position holds as many consecutive tickets as its weight, so that
// a uniform ticket picks a position in exact proportion to its weight.

pub spec fn are_weights(weights: [Int]) -> Bool {
  every weight in weights { weight >= 0 }
}

pub spec fn first_ticket(weights: [Int], position: Int) -> Int {
  require 0 <= position <= weights.size

  weights[..position].sum()
}

pub spec fn holds(weights: [Int], position: Int, ticket: Int) -> Bool {
  0 <= position < weights.size
    and first_ticket(weights, position)
      <= ticket
      < first_ticket(weights, position) + weights[position]
}

pub spec fn holder_of(weights: [Int], ticket: Int) -> Int {
  claim 0 <= result <= weights.size
  claim if are_weights(weights) and 0 <= ticket < weights.sum() { holds(weights, result, ticket) }

  if weights.is_empty() { return 0 }
  earlier = weights[..weights.size - 1]
  if ticket < earlier.sum() { holder_of(earlier, ticket) } else { earlier.size }
}

// When some positions lose their weight, the tickets that are left get new numbers. This takes a
// ticket's number under `after`, and returns the one that it had under `before`.
pub spec fn renumbered(after: [Int], before: [Int], ticket: Int) -> Int {
  require after.size == before.size

  position = holder_of(after, ticket)
  first_ticket(before, position) + ticket - first_ticket(after, position)
}

pub proof fn tickets_ascend(weights: [Int], low: Int, high: Int) {
  require are_weights(weights), 0 <= low <= high <= weights.size
  claim 0 <= first_ticket(weights, low) <= first_ticket(weights, high) <= weights.sum()
  claim if low < high {
    first_ticket(weights, low) + weights[low] <= first_ticket(weights, high)
  }
}

pub proof fn has_one_holder(weights: [Int], position: Int, ticket: Int) {
  require are_weights(weights), holds(weights, position, ticket)
  claim 0 <= ticket < weights.sum() and holder_of(weights, ticket) == position
}
