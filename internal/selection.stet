// The candidates of a request that has its own day or types. They hold the same tickets as in a
// pool that's made for the request, but only the blocks' cumulative weights are worked out.

import ./catalog { Filter }
import ./index { Index }
import ./raffle { are_weights, first_ticket, holder_of, holds }
import ./remainder { is_masked }
import ./runs { Run, are_runs, gaps_between, has_position, is_open }
import ./totals { Holder, Totals }

pub type Selection {
  index: read Index,
  filter: Filter,
  runs: List<Run>,
  block_totals: Totals,
  // Each position's weight, which is 0 if it isn't a candidate.
  pub readonly kept: ProofOnly<List<Int>>,
}

// Visits the positions that are in the runs or those that aren't, whichever are fewer.
pub fn Selection.new(index: Index, take filter: Filter, take runs: List<Run>) -> Selection {
  spec kept = masked(index.catalog.slots.map(slot => filter.tickets_for(slot)), runs)

  size = index.catalog.slots.size
  sums = if runs.sum(run => run.end - run.start) <= size / 2 {
    weigh(runs, index, filter)
  } else {
    all = index.weigh(filter)
    linked = weigh(gaps_between(runs, size), index, filter)
    List.filled_by(all.size, block => all[block] - linked[block])
  }

  Selection { index, filter, runs, block_totals: Totals.new(sums), kept: proof_only(kept) }
}

pub fn Selection.total(self) -> Int {
  claim result == @kept.sum()

  @block_totals.total()
}

pub fn Selection.holder(self, ticket: Int) -> Holder {
  proved require 0 <= ticket < @kept.sum()
  claim result.is_for(ticket, @kept)

  block = @block_totals.holder(ticket)
  var position = block.position * @index.blocks.size, offset = block.offset
  loop {
    weight = @filter.tickets_for(@index.catalog.slots[position])
    if weight > 0 and has_position(@runs, position) {
      if offset < weight { return Holder { position, weight, offset } }
      offset -= weight
    }

    position += 1
  }
}

// Returns the weight that the filter gives to the positions of these runs, in each block.
fn weigh(runs: [Run], index: Index, filter: Filter) -> List<Int> {
  var sums = List.filled(index.blocks.count, 0)
  for run in runs {
    for position in run.start..run.end {
      sums[position / index.blocks.size] += filter.tickets_for(index.catalog.slots[position])
    }
  }

  sums
}

spec fn masked(weights: [Int], runs: [Run]) -> [Int] {
  range_list(0, weights.size)
    .map(position => if is_open(runs, position) { weights[position] } else { 0 })
}
