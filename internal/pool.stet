// Draws absent pairs.

import ./bits { StuckBits, random_ticket }
import ./items { DayNeeded, Rules }
import ./relation { Pair, Relation }
import ./remainder { Remainder }
import ./totals { Totals }
import ./urn { Urn }

pub type Count = Int where it >= 0

// Asks for `count` different items that the member isn't paired with.
pub data Request { member: Int, count: Count }

// The exact fraction weight / total, which isn't reduced. `total` is the weight of all the
// candidates that were left for this draw, so it leaves out the request's earlier draws.
pub data Chance { weight: Int, total: Int }

pub fn Chance.to_float(self) -> F64 { F64(@weight) / F64(@total) }

Chance is Shown {
  fn text(self) -> Text { "{@weight}/{@total}" }
}

pub data Draw { pair: Pair, chance: Chance }

// The answer to one request. The draws are in the order that they were made, and `shortfall` is how
// many more were asked for than the member has candidates.
pub data Sample { member: Int, draws: List<Draw>, shortfall: Count }

// A relation's items as one set of rules weighs them. Drawing doesn't change a pool.
pub type Pool { relation: Relation, totals: Totals }

// Takes time in proportion to the number of items, so keep the pool for as long as its rules apply.
pub fn Pool.new(relation: Relation, rules: Rules) -> Pool fails DayNeeded {
  weights = relation.item_list().map(item => rules.tickets_for(item))
  Pool { relation, totals: Totals.new(weights) }
}

// Returns a sample for each request, in the same order. Requests are independent, so two for the
// same member may get the same pair. Each call of `bits` has to return 64 fresh random bits.
pub fn Pool.draw<E>(self, requests: [Request], bits: fn() -> u64 fails E) -> List<Sample>
    fails E | StuckBits {
  // A member with many links tends to have many requests, so its exclusions are subtracted once.
  var remainders = Map<Int, Remainder>(), samples = List<Sample>()
  for request in requests {
    remainder = remainders.get_or_insert_by(request.member, () => @remainder_for(request.member))
    samples.push(@sample(request, remainder, bits))
  }

  samples
}

fn Pool.remainder_for(self, member: Int) -> Remainder {
  Remainder.new(@totals, @relation.runs_for(member))
}

fn Pool.sample<E>(self, request: Request, remainder: Remainder, bits: fn() -> u64 fails E) -> Sample
    fails E | StuckBits {
  var urn = Urn.new(@totals, remainder), draws = List<Draw>()
  while draws.size < request.count and urn.total() > 0 {
    total = urn.total()
    winner = urn.take_winner(random_ticket(total, bits))
    pair = Pair { member: request.member, item: @relation.item_list()[winner.position].id }
    draws.push(Draw { pair, chance: Chance { weight: winner.weight, total } })
  }

  Sample { member: request.member, shortfall: request.count - draws.size, draws }
}
