// The candidates of a request that has its own day or types. They hold the same tickets as in a
// pool that's made for the request, but only the blocks' cumulative weights are worked out.

import ./blocks { block_adds_up, block_is_part, blocks_line_up, sums_skip_gap }
import ./catalog { Catalog, Filter }
import ./index { Index }
import ./raffle { are_weights, first_ticket, has_one_holder }
import ./remainder { gap_is_empty, is_masked }
import ./runs { Run, are_runs, count_ended, end_before, gaps_between, is_open, position_count }
import ./totals { Holder, Totals }

pub type Selection {
  index: read Index,
  filter: Filter,
  runs: [Run],
  block_totals: Totals,
  // Each position's weight, which is 0 if it isn't a candidate.
  pub readonly remaining: ProofOnly<List<Int>>,
}
  claim @filter.kinds.size == @index.catalog.kind_count()
    and are_runs(@runs, @index.catalog.slots.size)
  claim is_masked(@remaining, @filter.weights_of(@index.catalog.slots), @runs)
  claim @index.blocks.are_sums(@block_totals.weights, @remaining)

// `sums` has the weight that the filter gives to the positions of these runs, in each block.
pub fn Selection.new(index: Index, take filter: Filter, runs: [Run], sums: [Int]) -> Selection {
  from index, runs
  proved require filter.kinds.size == index.catalog.kind_count()
    and are_runs(runs, index.catalog.slots.size)
  proved require index.blocks.are_sums(sums, masked(filter.weights_of(index.catalog.slots), runs))
  spec remaining = masked((old filter).weights_of(index.catalog.slots), runs)
  claim result.remaining == remaining

  proof masked_fits(index.catalog, filter, runs)
  proof blocks_line_up(index.blocks, sums, remaining, sums.size)
  Selection {
    index,
    filter,
    runs,
    block_totals: Totals.new(sums),
    remaining: proof_only(remaining),
  }
}

pub fn Selection.total(self) -> Int {
  claim result == @remaining.sum()

  proof blocks_line_up(@index.blocks, @block_totals.weights, @remaining, @index.blocks.count)
  @block_totals.total()
}

pub fn Selection.holder(self, ticket: Int) -> Holder {
  proved require 0 <= ticket < @remaining.sum()
  claim result.is_for(ticket, @remaining)

  proof blocks_line_up(@index.blocks, @block_totals.weights, @remaining, @index.blocks.count)
  block = @block_totals.holder(ticket)
  proof blocks_line_up(@index.blocks, @block_totals.weights, @remaining, block.position)
  start = block.position * @index.blocks.size
  var offset = block.offset
  for next in count_ended(@runs, start)..@runs.size {
    invariant offset >= 0
      and first_ticket(@remaining, max(end_before(@runs, next), start)) + offset == ticket

    run = @runs[next]
    proof gap_is_empty(@remaining, max(end_before(@runs, next), start), max(run.start, start))
    for position in max(run.start, start)..run.end {
      invariant offset >= 0 and first_ticket(@remaining, position) + offset == ticket

      weight = @filter.tickets_for(@index.catalog.slots[position])
      prove weight == @remaining[position]
      if offset < weight {
        proof has_one_holder(@remaining, position, ticket)
        return Holder { position, weight, offset }
      }

      offset -= weight
    }
  }

  never
}

// Returns how many tickets belong to earlier positions.
pub fn Selection.before(self, position: Size) -> Int {
  proved require position <= @remaining.size
  claim result == first_ticket(@remaining, position)

  block = position / @index.blocks.size
  proof blocks_line_up(@index.blocks, @block_totals.weights, @remaining, @index.blocks.count)
  start = block * @index.blocks.size
  var tickets = @block_totals.before(block)
  for next in count_ended(@runs, start)..@runs.size {
    invariant tickets == first_ticket(@remaining, end_before(@runs, next).clamp(start, position))

    run = @runs[next]
    proof gap_is_empty(
      @remaining,
      end_before(@runs, next).clamp(start, position),
      run.start.clamp(start, position),
    )
    if run.start >= position { return tickets }

    for earlier in max(run.start, start)..min(run.end, position) {
      invariant tickets == first_ticket(@remaining, earlier)

      prove @filter.weight_of(@index.catalog.slots[earlier]) == @remaining[earlier]
      tickets += @filter.tickets_for(@index.catalog.slots[earlier])
    }
  }

  proof gap_is_empty(@remaining, end_before(@runs, @runs.size).clamp(start, position), position)
  tickets
}

// Returns the weight that the filter gives to the positions of these runs, in each block.
pub fn sum_runs(runs: [Run], index: Index, filter: Filter) -> List<Int> {
  proved require filter.kinds.size == index.catalog.kind_count()
    and are_runs(runs, index.catalog.slots.size)
  spec remaining = masked(filter.weights_of(index.catalog.slots), runs)
  claim index.blocks.are_sums(result, remaining)

  blocks = index.blocks
  proof masked_fits(index.catalog, filter, runs)
  var sums = List.filled(blocks.count, 0)
  for done, run in runs {
    invariant blocks.are_sums_before(end_before(runs, done), sums, remaining)

    proof sums_skip_gap(blocks, end_before(runs, done), run.start, sums, remaining)
    for position in run.start..run.end {
      invariant blocks.are_sums_before(position, sums, remaining)

      proof block_is_part(blocks, position + 1, position / blocks.size, remaining)
      prove remaining[position] == filter.weight_of(index.catalog.slots[position])
      sums[position / blocks.size] += filter.tickets_for(index.catalog.slots[position])
    }
  }

  proof sums_skip_gap(blocks, end_before(runs, runs.size), remaining.size, sums, remaining)
  sums
}

// Returns the same as `sum_runs`, but visits the positions that the runs leave out. `all` has the
// weight that the filter gives to each whole block.
pub fn subtract_gaps(all: [Int], runs: [Run], index: Index, filter: Filter) -> List<Int> {
  proved require filter.kinds.size == index.catalog.kind_count()
    and are_runs(runs, index.catalog.slots.size)
  spec weights = filter.weights_of(index.catalog.slots)
  proved require index.blocks.are_sums(all, weights)
  spec remaining = masked(weights, runs)
  claim index.blocks.are_sums(result, remaining)

  proof masked_fits(index.catalog, filter, runs)
  prove every block in 0..index.blocks.count {
    0 <= index.blocks.weight_before(remaining.size, block, remaining) <= Int.max_value()
  } by {
    block_is_part(index.blocks, remaining.size, block, remaining)
  }

  size = index.catalog.slots.size
  gaps = gaps_between(runs, size)
  linked = sum_runs(gaps, index, filter)
  prove every block in 0..all.size {
    all[block] - linked[block] == index.blocks.weight_before(size, block, remaining)
  } by {
    block_adds_up(index.blocks, size, block, weights, remaining, masked(weights, gaps))
  }

  List.filled_by(all.size, block => all[block] - linked[block])
}

pub spec fn masked(weights: [Int], runs: [Run]) -> [Int] {
  range_list(0, weights.size)
    .map(position => if is_open(runs, position) { weights[position] } else { 0 })
}

proof fn masked_fits(catalog: Catalog, filter: Filter, runs: [Run]) {
  spec weights = filter.weights_of(catalog.slots)
  claim is_masked(masked(weights, runs), weights, runs)
    and masked(weights, runs).sum() <= Int.max_value()

  prove weights.sum() <= catalog.slots.sum(slot => slot.weight)
  prove masked(weights, runs).sum() <= weights.sum()
}
