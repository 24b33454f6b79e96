// Cumulative weights. Each position holds as many consecutive tickets as its weight, so that a
// uniform ticket picks a position in exact proportion to its weight.

import ./raffle { are_weights, first_ticket, holder_of, holds }

// sums[p] is the total weight of the positions before p, and so is p's first ticket.
pub type Totals { sums: List<Int>, pub readonly weights: ProofOnly<List<Int>> }
  claim are_weights(@weights) and @sums.size == @weights.size + 1
  claim every position, sum in @sums { sum == first_ticket(@weights, position) }

// The position that holds a ticket, and how many of that position's tickets come before it.
pub data Holder { position: Size, weight: Int, offset: Int }

pub fn Totals.new(weights: [Int]) -> Totals {
  proved require are_weights(weights) and weights.sum() <= Int.max_value()
  claim result.weights == weights

  var sums: List<Int> = [0], sum = 0
  for done, weight in weights {
    invariant sum == first_ticket(weights, done) and sums.size == done + 1
    invariant every position, each_sum in sums { each_sum == first_ticket(weights, position) }

    sum += weight
    sums.push(sum)
  }

  Totals { sums, weights: proof_only(weights) }
}

// Returns totals with no positions, and room to push this many.
pub fn Totals.with_room(size: Size) -> Totals {
  claim result.weights.is_empty()

  var sums: List<Int> = [0]
  sums.reserve(size)
  Totals { sums, weights: proof_only([]) }
}

// `Pool.new` calls this for every item, so it and `total` are inline even in a development build.
pub inline fn Totals.push(edit self, weight: Int) {
  proved require 0 <= weight <= Int.max_value() - @weights.sum()
  claim @weights == old @weights + [weight]

  @sums.push(@total() + weight)
  @weights = proof_only(@weights + [weight])
}

pub fn Totals.before(self, position: Size) -> Int {
  proved require position <= @weights.size
  claim result == first_ticket(@weights, position)

  @sums[position]
}

pub inline fn Totals.total(self) -> Int {
  claim result == @weights.sum()

  @sums[@sums.size - 1]
}

pub fn Totals.holder(self, ticket: Int) -> Holder {
  proved require 0 <= ticket < @weights.sum()
  claim result.is_for(ticket, @weights)

  position = @sums.partition_point(sum => sum <= ticket) - 1
  first = @sums[position]
  Holder { position, weight: @sums[position + 1] - first, offset: ticket - first }
}

pub spec fn Holder.is_for(self, ticket: Int, weights: [Int]) -> Bool {
  @position == holder_of(weights, ticket)
    and holds(weights, @position, ticket)
    and @weight == weights[@position]
    and @offset == ticket - first_ticket(weights, @position)
}
