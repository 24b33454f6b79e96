// Cumulative weights. Think of a raffle in which each position holds as many consecutive tickets as
// its weight, so that a uniform ticket picks a position in exact proportion to its weight.

// sums[p] is the total weight of the positions before p, and so is p's first ticket.
pub type Totals { sums: List<Int> }

// The position that holds a ticket, and how many of that position's tickets come before it.
pub data Holder { position: Size, weight: Int, offset: Int }

// No weight may be negative, and their sum has to fit in an Int.
pub fn Totals.new(weights: [Int]) -> Totals {
  var sums: List<Int> = [0], sum = 0
  for weight in weights {
    sum += weight
    sums.push(sum)
  }

  Totals { sums }
}

pub fn Totals.before(self, position: Size) -> Int { @sums[position] }

pub fn Totals.total(self) -> Int { @sums[@sums.size - 1] }

// The ticket has to be less than the total.
pub fn Totals.holder(self, ticket: Int) -> Holder {
  position = @sums.partition_point(sum => sum <= ticket) - 1
  first = @sums[position]
  Holder { position, weight: @sums[position + 1] - first, offset: ticket - first }
}
