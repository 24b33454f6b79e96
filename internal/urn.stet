// The tickets that one request can still draw.
//
// A ticket is traced back through two subtractions to the position that holds it: first that of the
// request's kept items and earlier draws, and then that of the member's exclusions. So a draw can't
// miss.

import ./raffle {
  are_weights, first_ticket, has_one_holder, holder_of, holds, renumbered, tickets_ascend,
}
import ./remainder { Remainder }
import ./rope { Rope }
import ./selection { Selection }
import ./totals { Holder, Totals }

// A request's candidates, before any of them is drawn. routes.stet says which case a request gets.
// The first borrows what the pool and the batch hold, and the others were made for one request.
pub type Candidates =
  | cached(read Totals, read Remainder)
  | indexed(Selection)
  | weighed(Totals, Remainder)

fn Candidates.total(self) -> Int {
  claim result == @weights().sum()

  match self {
    :cached(_, remainder) => remainder.total()
    :indexed(selection) => selection.total()
    :weighed(_, remainder) => remainder.total()
  }
}

fn Candidates.holder(self, ticket: Int) -> Holder {
  proved require @are_valid() and 0 <= ticket < @weights().sum()
  claim result.is_for(ticket, @weights())

  match self {
    :cached(totals, remainder) => holder_in(remainder, totals, ticket)
    :indexed(selection) => selection.holder(ticket)
    :weighed(totals, remainder) => holder_in(remainder, totals, ticket)
  }
}

fn holder_in(remainder: Remainder, totals: Totals, ticket: Int) -> Holder {
  proved require is_left_of(remainder, totals) and 0 <= ticket < remainder.remaining.sum()
  claim result.is_for(ticket, remainder.remaining)

  proof has_same_holder(remainder.remaining, totals.weights, ticket)
  totals.holder(remainder.original(ticket))
}

fn Candidates.before(self, position: Int) -> Int {
  proved require @are_valid() and 0 <= position <= @weights().size
  claim result == first_ticket(@weights(), position)

  match self {
    :cached(totals, remainder) => remainder.before(position, totals)
    :indexed(selection) => selection.before(position)
    :weighed(totals, remainder) => remainder.before(position, totals)
  }
}

pub type Urn {
  candidates: read Candidates,
  // The tickets that are left, as the candidates number them.
  undrawn: Rope,
  // Each position's weight, which is 0 if it's excluded or has been taken out.
  pub readonly weights: ProofOnly<List<Int>>,
}
  claim @candidates.are_valid() and is_subset(@weights, @candidates.weights())
  claim traces_back(@undrawn.numbers(), @weights, @candidates.weights())

pub fn Urn.new(candidates: Candidates) -> Urn {
  proved require candidates.are_valid()
  claim result.weights == candidates.weights() and result.is_full()

  Urn {
    candidates,
    undrawn: Rope.new(candidates.total()),
    weights: proof_only(candidates.weights()),
  }
}

// Takes out all the tickets of these positions, before any is drawn.
pub fn Urn.take_out(edit self, take positions: List<Size>) {
  proved require @is_full()
  proved require every position in positions { position < @weights.size }
  proved require every later in 0..positions.size {
    every earlier in 0..later { positions[earlier] != positions[later] }
  }

  claim @weights.size == (old @weights).size and every position, weight in @weights {
    weight
      == if any each in old positions { each == position } { 0 } else { (old @weights)[position] }
  }

  // Going from the last to the first, a cut doesn't move the tickets that have yet to be cut.
  positions.sort()

  spec full = @candidates.weights()
  for turn, position in reverse positions {
    invariant every other, weight in @weights {
      weight == if any each in positions[turn..] { each == other } { 0 } else { full[other] }
    }

    // Nothing up to this position has been cut, so its tickets still have the candidates' numbers.
    prove @weights[..position + 1] == full[..position + 1]
    proof cut_traces_back(@undrawn.numbers(), @weights, full, position)
    @undrawn = @undrawn.without(@candidates.before(position), @candidates.before(position + 1))
    @weights = proof_only(@weights.with_item_at(position, 0))
  }
}

pub fn Urn.total(self) -> Int {
  claim result == @weights.sum()

  @undrawn.size()
}

// Finds who holds a ticket, and takes all of that holder's tickets out.
pub fn Urn.take_winner(edit self, ticket: Int) -> Holder {
  proved require 0 <= ticket < @weights.sum()

  // A position wins with exactly as many tickets as its weight, and the others keep their weights.
  claim every position in 0..@weights.size {
    (position == result.position) == holds(old @weights, position, ticket)
  }

  claim result.position < @weights.size
    and result.weight == (old @weights)[result.position]
    and result.weight > 0
  claim @weights == (old @weights).with_item_at(result.position, 0)

  proof has_same_holder(@weights, @candidates.weights(), ticket)
  winner = @candidates.holder(@undrawn.at(ticket))
  prove every position in 0..@weights.size {
    if holds(@weights, position, ticket) { position == winner.position }
  } by {
    has_one_holder(@weights, position, ticket)
  }

  // The winner's tickets are still side by side, so one cut removes them all.
  first = ticket - winner.offset
  proof cut_traces_back(@undrawn.numbers(), @weights, @candidates.weights(), winner.position)
  @undrawn = @undrawn.without(first, first + winner.weight)
  @weights = proof_only(@weights.with_item_at(winner.position, 0))
  winner
}

pub spec fn Candidates.weights(self) -> [Int] {
  match self {
    :cached(_, remainder) => remainder.remaining
    :indexed(selection) => selection.remaining
    :weighed(_, remainder) => remainder.remaining
  }
}

pub spec fn Candidates.are_valid(self) -> Bool {
  match self {
    :cached(totals, remainder) => is_left_of(remainder, totals)
    :indexed(_) => true
    :weighed(totals, remainder) => is_left_of(remainder, totals)
  }
}

spec fn is_left_of(remainder: Remainder, totals: Totals) -> Bool {
  remainder.all == totals.weights and is_subset(remainder.remaining, remainder.all)
}

// If this weren't opaque, the proofs in proved.stet that follow the user's words would get lost in
// the three kinds of candidates.
pub spec fn Urn.is_full(self) -> Bool {
  opaque
  @weights == @candidates.weights()
}

// Each position has either its whole weight or none.
spec fn is_subset(after: [Int], before: [Int]) -> Bool {
  are_weights(after)
    and are_weights(before)
    and after.size == before.size
    and every position, weight in after { weight == 0 or weight == before[position] }
}

// For each ticket that's left, the list has the number that it had before.
spec fn traces_back(numbers: [Int], after: [Int], before: [Int]) -> Bool {
  after.size == before.size
    and numbers.size == after.sum()
    and every ticket, number in numbers { number == renumbered(after, before, ticket) }
}

proof fn has_same_holder(after: [Int], before: [Int], ticket: Int) {
  require is_subset(after, before), 0 <= ticket < after.sum()
  claim 0 <= renumbered(after, before, ticket) < before.sum()
  claim holder_of(before, renumbered(after, before, ticket)) == holder_of(after, ticket)
}

// Cutting out a position's tickets is the same as setting its weight to 0.
proof fn cut_traces_back(numbers: [Int], after: [Int], before: [Int], winner: Int) {
  require are_weights(after), traces_back(numbers, after, before), 0 <= winner < after.size

  spec first = first_ticket(after, winner)
  spec end = first + after[winner]
  claim 0 <= first <= end <= numbers.size
  claim traces_back(numbers[..first] + numbers[end..], after.with_item_at(winner, 0), before)

  next = after.with_item_at(winner, 0)
  prove every ticket in 0..next.sum() {
    renumbered(next, before, ticket)
      == renumbered(after, before, if ticket < first { ticket } else { ticket + after[winner] })
  } by {
    position = holder_of(next, ticket)

    // The positions after the winner move down by its weight.
    prove first_ticket(next, position)
      == first_ticket(after, position) - if winner < position { after[winner] } else { 0 }
    tickets_ascend(after, min(position, winner), max(position, winner))
    has_one_holder(after, position, if ticket < first { ticket } else { ticket + after[winner] })
  }
}
