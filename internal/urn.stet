// The tickets that one request can still draw.
//
// A ticket is traced back through two subtractions to the position that holds it: first that of the
// request's earlier draws, and then that of the member's exclusions. So a draw can't miss.

import ./raffle {
  are_weights, first_ticket, has_one_holder, holder_of, holds, renumbered, tickets_ascend,
}
import ./remainder { Remainder }
import ./rope { Rope }
import ./totals { Holder, Totals }

pub type Urn {
  totals: read Totals,
  remainder: read Remainder,
  // The tickets that are left, as the remainder numbers them.
  undrawn: Rope,
  // Each position's weight, which is 0 if it's excluded or has been drawn.
  pub readonly weights: ProofOnly<List<Int>>,
}
  claim @remainder.all == @totals.weights
  claim is_subset(@weights, @remainder.kept) and is_subset(@remainder.kept, @remainder.all)
  claim traces_back(@undrawn.numbers(), @weights, @remainder.kept)

pub fn Urn.new(totals: Totals, remainder: Remainder) -> Urn {
  proved require remainder.all == totals.weights
  claim result.weights == remainder.kept

  proof tickets_ascend(remainder.kept, 0, 0)
  Urn {
    totals,
    remainder,
    undrawn: Rope.new(remainder.total()),
    weights: proof_only(remainder.kept),
  }
}

pub fn Urn.total(self) -> Int {
  claim result == @weights.sum()

  @undrawn.size()
}

// Finds who holds a ticket, and takes all of that holder's tickets out.
pub fn Urn.take_winner(edit self, ticket: Int) -> Holder {
  proved require 0 <= ticket < @weights.sum()

  // A position wins with exactly as many tickets as its weight, and the others keep their weights.
  claim every position in 0..@weights.size {
    (position == result.position) == holds(old @weights, position, ticket)
  }

  claim result.position < @weights.size
    and result.weight == (old @weights)[result.position]
    and result.weight > 0
  claim @weights == (old @weights).with_item_at(result.position, 0)

  proof keeps_holder(@weights, @remainder.kept, ticket)
  proof keeps_holder(
    @remainder.kept,
    @totals.weights,
    renumbered(@weights, @remainder.kept, ticket),
  )
  winner = @totals.holder(@remainder.original(@undrawn.at(ticket)))
  prove every position in 0..@weights.size {
    if holds(@weights, position, ticket) { position == winner.position }
  } by {
    has_one_holder(@weights, position, ticket)
  }

  // The winner's tickets are still side by side, so one cut removes them all.
  first = ticket - winner.offset
  proof cut_traces_back(@undrawn.numbers(), @weights, @remainder.kept, winner.position)
  @undrawn = @undrawn.without(first, first + winner.weight)
  @weights = proof_only(@weights.with_item_at(winner.position, 0))
  winner
}

// Each position has either kept its whole weight or lost it.
spec fn is_subset(after: [Int], before: [Int]) -> Bool {
  are_weights(after)
    and are_weights(before)
    and after.size == before.size
    and every position, weight in after { weight == 0 or weight == before[position] }
}

// For each ticket that's left, the list has the number that it had before.
spec fn traces_back(numbers: [Int], after: [Int], before: [Int]) -> Bool {
  after.size == before.size
    and numbers.size == after.sum()
    and every ticket, number in numbers { number == renumbered(after, before, ticket) }
}

proof fn keeps_holder(after: [Int], before: [Int], ticket: Int) {
  require is_subset(after, before), 0 <= ticket < after.sum()
  claim 0 <= renumbered(after, before, ticket) < before.sum()
  claim holder_of(before, renumbered(after, before, ticket)) == holder_of(after, ticket)
}

// Cutting out a position's tickets is the same as setting its weight to 0.
proof fn cut_traces_back(numbers: [Int], after: [Int], before: [Int], winner: Int) {
  require are_weights(after), traces_back(numbers, after, before), 0 <= winner < after.size

  spec first = first_ticket(after, winner)
  spec end = first + after[winner]
  claim 0 <= first <= end <= numbers.size
  claim traces_back(numbers[..first] + numbers[end..], after.with_item_at(winner, 0), before)

  next = after.with_item_at(winner, 0)
  prove every ticket in 0..next.sum() {
    renumbered(next, before, ticket)
      == renumbered(after, before, if ticket < first { ticket } else { ticket + after[winner] })
  } by {
    position = holder_of(next, ticket)

    // The positions after the winner move down by its weight.
    prove first_ticket(next, position)
      == first_ticket(after, position) - if winner < position { after[winner] } else { 0 }
    tickets_ascend(after, min(position, winner), max(position, winner))
    has_one_holder(after, position, if ticket < first { ticket } else { ticket + after[winner] })
  }
}
