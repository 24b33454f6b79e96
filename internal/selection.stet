// The candidates of a request that has its own day or types. They hold the same tickets as in a
// pool that's made for the request, but only the blocks' cumulative weights are worked out.

import ./blocks { Blocks }
import ./index { Index }
import ./items { Item, Rules }
import ./raffle { are_weights, first_ticket, holder_of, holds }
import ./relation { Relation }
import ./remainder { is_masked }
import ./request { Request }
import ./runs { Run, are_runs, gaps_between, has_position, is_open }
import ./totals { Holder, Totals }

pub type Selection {
  items: [Item],
  rules: read Rules,
  request: read Request,
  runs: List<Run>,
  blocks: Blocks,
  block_totals: Totals,
  // Each position's weight, which is 0 if it isn't a candidate.
  pub readonly kept: ProofOnly<List<Int>>,
}
  claim are_runs(@runs, @items.size)
    and is_masked(@kept, @request.weights_of(@items, @rules), @runs)
  claim @blocks.cover(@items.size) and @blocks.are_sums(@block_totals.weights, @kept)

// With an index, this visits the member's links or its non-links, whichever are fewer. Without one,
// it visits all of its non-links.
pub fn Selection.new(
  relation: Relation,
  rules: Rules,
  request: Request,
  index: read Index?,
) -> Selection {
  items = relation.item_list()
  runs = relation.runs_for(request.member)
  blocks = Blocks.new(items.size)
  sums = if index is some(found) and runs.sum(run => run.end - run.start) > items.size / 2 {
    all = found.weigh(request, rules)
    linked = weigh(gaps_between(runs, items.size), items, rules, request, blocks)
    List.filled_by(blocks.count, block => all[block] - linked[block])
  } else {
    weigh(runs, items, rules, request, blocks)
  }

  spec kept = masked(request.weights_of(items, rules), runs)
  Selection {
    items,
    rules,
    request,
    runs,
    blocks,
    block_totals: Totals.new(sums),
    kept: proof_only(kept),
  }
}

pub fn Selection.total(self) -> Int {
  claim result == @kept.sum()

  @block_totals.total()
}

pub fn Selection.holder(self, ticket: Int) -> Holder {
  proved require 0 <= ticket < @kept.sum()
  claim result.is_for(ticket, @kept)

  block = @block_totals.holder(ticket)
  var position = block.position * @blocks.size, offset = block.offset
  loop {
    weight = @request.tickets_for(@items[position], @rules)
    if weight > 0 and has_position(@runs, position) {
      if offset < weight { return Holder { position, weight, offset } }
      offset -= weight
    }

    position += 1
  }
}

// Returns the weight that the request gives to the items of these runs, in each block.
fn weigh(runs: [Run], items: [Item], rules: Rules, request: Request, blocks: Blocks) -> List<Int> {
  var sums = List.filled(blocks.count, 0)
  for run in runs {
    for position in run.start..run.end {
      sums[position / blocks.size] += request.tickets_for(items[position], rules)
    }
  }

  sums
}

spec fn masked(weights: [Int], runs: [Run]) -> [Int] {
  range_list(0, weights.size)
    .map(position => if is_open(runs, position) { weights[position] } else { 0 })
}
