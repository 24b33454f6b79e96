// What's left of the tickets once a member's exclusions are subtracted. The tickets that are left
// are renumbered from 0 with no gaps, so every number below the total is a usable draw.

import ./raffle { are_weights, first_ticket, holder_of, renumbered, tickets_ascend }
import ./runs { Run, are_runs, is_open }
import ./totals { Totals }

// For each open run, this has the cumulative weights of the runs and the run's first ticket in the
// original numbering.
pub type Remainder {
  run_totals: Totals,
  first_tickets: List<Int>,
  runs: ProofOnly<List<Run>>,
  // Each position's weight before and after the subtraction.
  pub readonly all: ProofOnly<List<Int>>,
  pub readonly kept: ProofOnly<List<Int>>,
}
  claim @all.sum() <= Int.max_value()
  claim are_runs(@runs, @all.size) and is_masked(@kept, @all, @runs)
  claim @run_totals.weights.size == @runs.size and @first_tickets.size == @runs.size
  claim every index, run in @runs {
    @run_totals.weights[index] == first_ticket(@all, run.end) - first_ticket(@all, run.start)
      and @first_tickets[index] == first_ticket(@all, run.start)
  }

// Takes time in proportion to the number of runs, however many positions they hold.
pub fn Remainder.new(totals: Totals, runs: [Run]) -> Remainder {
  proved require are_runs(runs, totals.weights.size)
  claim result.all == totals.weights and is_masked(result.kept, result.all, runs)

  spec all = totals.weights
  spec kept =
    range_list(0, all.size).map(position => if is_open(runs, position) { all[position] } else { 0 })

  run_weights = runs.map(run => totals.before(run.end) - totals.before(run.start))

  // The runs weigh no more than all the positions do, so their total fits in an Int.
  proof runs_line_up(kept, all, runs, run_weights, runs.size)
  prove kept.sum() <= all.sum()
  Remainder {
    run_totals: Totals.new(run_weights),
    first_tickets: runs.map(run => totals.before(run.start)),
    runs: proof_only(runs),
    all: proof_only(all),
    kept: proof_only(kept),
  }
}

pub fn Remainder.total(self) -> Int {
  claim result == @kept.sum()

  proof runs_line_up(@kept, @all, @runs, @run_totals.weights, @runs.size)
  @run_totals.total()
}

// Returns the number that a ticket had before the exclusions were subtracted.
pub fn Remainder.original(self, ticket: Int) -> Int {
  proved require 0 <= ticket < @kept.sum()
  claim result == renumbered(@kept, @all, ticket)

  proof runs_line_up(@kept, @all, @runs, @run_totals.weights, @runs.size)
  run = @run_totals.holder(ticket)
  proof runs_line_up(@kept, @all, @runs, @run_totals.weights, run.position)
  proof run_is_shifted(@kept, @all, @runs[run.position], ticket)
  @first_tickets[run.position] + run.offset
}

// Returns how many of the tickets that are left belong to earlier positions.
pub fn Remainder.before(self, position: Size, totals: Totals) -> Int {
  proved require totals.weights == @all and position <= @all.size
  claim result == first_ticket(@kept, position)

  original = totals.before(position)
  begun = @first_tickets.partition_point(first => first <= original)
  proof runs_line_up(@kept, @all, @runs, @run_totals.weights, begun)
  proof lies_between_runs(@kept, @all, @runs, begun, position)
  if begun == 0 { return 0 }

  // The position is either in the last run that has begun, or in the gap after it.
  run = begun - 1
  proof runs_line_up(@kept, @all, @runs, @run_totals.weights, run)
  min(@run_totals.before(run) + (original - @first_tickets[run]), @run_totals.before(begun))
}

// Open positions keep their weights, and the others have none.
pub spec fn is_masked(kept: [Int], all: [Int], runs: [Run]) -> Bool {
  are_weights(all)
    and are_weights(kept)
    and kept.size == all.size
    and every position, weight in kept {
      weight == if is_open(runs, position) { all[position] } else { 0 }
    }
}

// The runs before an index hold all the tickets that are kept before that run starts.
proof fn runs_line_up(kept: [Int], all: [Int], runs: [Run], run_weights: [Int], index: Int) {
  require are_runs(runs, all.size), is_masked(kept, all, runs)
  require 0 <= index <= runs.size, run_weights.size == runs.size
  require every at, run in runs {
    run_weights[at] == first_ticket(all, run.end) - first_ticket(all, run.start)
  }

  decreases index
  claim first_ticket(run_weights, index)
    == first_ticket(kept, if index < runs.size { runs[index].start } else { kept.size })

  gap_start = if index > 0 { runs[index - 1].end } else { 0 }
  gap_end = if index < runs.size { runs[index].start } else { kept.size }

  // No tickets are kept between one run and the next.
  gap_is_empty(kept, gap_start, gap_end)
  if index > 0 {
    runs_line_up(kept, all, runs, run_weights, index - 1)
    same_weights_same_tickets(kept, all, runs[index - 1].start, gap_start)
  }
}

pub proof fn gap_is_empty(weights: [Int], start: Int, end: Int) {
  require 0 <= start <= end <= weights.size
  require every position in start..end { weights[position] == 0 }
  claim first_ticket(weights, end) == first_ticket(weights, start)
}

proof fn same_weights_same_tickets(kept: [Int], all: [Int], start: Int, end: Int) {
  require 0 <= start <= end <= kept.size, kept.size == all.size
  require every position in start..end { kept[position] == all[position] }
  claim first_ticket(kept, end) - first_ticket(kept, start)
    == first_ticket(all, end) - first_ticket(all, start)
}

// All of a run's tickets move by the same amount.
proof fn run_is_shifted(kept: [Int], all: [Int], run: Run, ticket: Int) {
  require are_weights(kept), kept.size == all.size, run.start <= run.end <= all.size
  require every position in run.start..run.end { kept[position] == all[position] }
  require 0
    <= ticket - first_ticket(kept, run.start)
    < first_ticket(all, run.end) - first_ticket(all, run.start)
  claim 0 <= ticket < kept.sum()
  claim renumbered(kept, all, ticket)
    == first_ticket(all, run.start) + ticket - first_ticket(kept, run.start)

  same_weights_same_tickets(kept, all, run.start, run.end)
  position = holder_of(kept, ticket)

  // The holder can't be before the run, where the tickets are lower.
  if position < run.start { tickets_ascend(kept, position, run.start) }

  // Nor can it be after the run, where they're higher.
  if position >= run.end { tickets_ascend(kept, run.end, position) }
}

// A range of positions has no more tickets than it had before the subtraction.
proof fn loses_tickets(kept: [Int], all: [Int], start: Int, end: Int) {
  require 0 <= start <= end <= kept.size, kept.size == all.size
  require every position, weight in kept { 0 <= weight <= all[position] }
  decreases end
  claim 0
    <= first_ticket(kept, end) - first_ticket(kept, start)
    <= first_ticket(all, end) - first_ticket(all, start)

  if start < end { loses_tickets(kept, all, start, end - 1) }
}

// A position's tickets move as those of the last run that has begun do, up to the next run's.
proof fn lies_between_runs(kept: [Int], all: [Int], runs: [Run], begun: Int, position: Int) {
  require are_runs(runs, all.size), is_masked(kept, all, runs)
  require 0 <= begun <= runs.size, 0 <= position <= all.size
  require begun == 0 or first_ticket(all, runs[begun - 1].start) <= first_ticket(all, position)
  require begun == runs.size or first_ticket(all, position) < first_ticket(all, runs[begun].start)

  spec next = if begun < runs.size { runs[begun].start } else { kept.size }
  claim first_ticket(kept, position)
    == if begun == 0 {
      0
    } else {
      start = runs[begun - 1].start
      min(
        first_ticket(kept, start) + first_ticket(all, position) - first_ticket(all, start),
        first_ticket(kept, next),
      )
    }

  tickets_ascend(kept, position, next)
  if begun > 0 {
    run = runs[begun - 1]
    loses_tickets(kept, all, min(run.start, position), max(run.start, position))
    if position > run.end { gap_is_empty(kept, position, next) }
  }
}
