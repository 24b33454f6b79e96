// What's left of the tickets once a member's exclusions are subtracted. The tickets that are left
// are renumbered from 0 with no gaps, so every number below the total is a usable draw.

import ./raffle { are_weights, first_ticket, holder_of, renumbered, tickets_ascend }
import ./runs { Run, are_runs, is_open }
import ./totals { Totals }

// For each open run, this has the cumulative weights of the runs and the run's first ticket in the
// original numbering.
pub type Remainder {
  run_totals: Totals,
  first_tickets: List<Int>,
  runs: ProofOnly<List<Run>>,
  // Each position's weight before and after the subtraction.
  pub readonly all: ProofOnly<List<Int>>,
  pub readonly remaining: ProofOnly<List<Int>>,
}
  claim @all.sum() <= Int.max_value()
  claim are_runs(@runs, @all.size) and is_masked(@remaining, @all, @runs)
  claim @run_totals.weights.size == @runs.size and @first_tickets.size == @runs.size
  claim every index, run in @runs {
    @run_totals.weights[index] == first_ticket(@all, run.end) - first_ticket(@all, run.start)
      and @first_tickets[index] == first_ticket(@all, run.start)
  }

// Takes time in proportion to the number of runs, however many positions they hold.
pub fn Remainder.new(totals: Totals, runs: [Run]) -> Remainder {
  proved require are_runs(runs, totals.weights.size)
  claim result.all == totals.weights and is_masked(result.remaining, result.all, runs)

  spec all = totals.weights
  spec remaining =
    range_list(0, all.size).map(position => if is_open(runs, position) { all[position] } else { 0 })

  run_weights = runs.map(run => totals.before(run.end) - totals.before(run.start))

  // The runs weigh no more than all the positions do, so their total fits in an Int.
  proof runs_line_up(remaining, all, runs, run_weights, runs.size)
  prove remaining.sum() <= all.sum()
  Remainder {
    run_totals: Totals.new(run_weights),
    first_tickets: runs.map(run => totals.before(run.start)),
    runs: proof_only(runs),
    all: proof_only(all),
    remaining: proof_only(remaining),
  }
}

pub fn Remainder.total(self) -> Int {
  claim result == @remaining.sum()

  proof runs_line_up(@remaining, @all, @runs, @run_totals.weights, @runs.size)
  @run_totals.total()
}

// Returns the number that a ticket had before the exclusions were subtracted.
pub fn Remainder.original(self, ticket: Int) -> Int {
  proved require 0 <= ticket < @remaining.sum()
  claim result == renumbered(@remaining, @all, ticket)

  proof runs_line_up(@remaining, @all, @runs, @run_totals.weights, @runs.size)
  run = @run_totals.holder(ticket)
  proof runs_line_up(@remaining, @all, @runs, @run_totals.weights, run.position)
  proof run_is_shifted(@remaining, @all, @runs[run.position], ticket)
  @first_tickets[run.position] + run.offset
}

// Returns how many of the tickets that are left belong to earlier positions.
pub fn Remainder.before(self, position: Size, totals: Totals) -> Int {
  proved require totals.weights == @all and position <= @all.size
  claim result == first_ticket(@remaining, position)

  original = totals.before(position)
  begun = @first_tickets.partition_point(first => first <= original)
  proof runs_line_up(@remaining, @all, @runs, @run_totals.weights, begun)
  proof lies_between_runs(@remaining, @all, @runs, begun, position)
  if begun == 0 { return 0 }

  // The position is either in the last run that has begun, or in the gap after it.
  run = begun - 1
  proof runs_line_up(@remaining, @all, @runs, @run_totals.weights, run)
  min(@run_totals.before(run) + (original - @first_tickets[run]), @run_totals.before(begun))
}

// Open positions have their whole weights, and the others have none.
pub spec fn is_masked(remaining: [Int], all: [Int], runs: [Run]) -> Bool {
  are_weights(all)
    and are_weights(remaining)
    and remaining.size == all.size
    and every position, weight in remaining {
      weight == if is_open(runs, position) { all[position] } else { 0 }
    }
}

// The runs before an index hold all the tickets that remain before that run starts.
proof fn runs_line_up(remaining: [Int], all: [Int], runs: [Run], run_weights: [Int], index: Int) {
  require are_runs(runs, all.size), is_masked(remaining, all, runs)
  require 0 <= index <= runs.size, run_weights.size == runs.size
  require every at, run in runs {
    run_weights[at] == first_ticket(all, run.end) - first_ticket(all, run.start)
  }

  decreases index
  claim first_ticket(run_weights, index)
    == first_ticket(remaining, if index < runs.size { runs[index].start } else { remaining.size })

  gap_start = if index > 0 { runs[index - 1].end } else { 0 }
  gap_end = if index < runs.size { runs[index].start } else { remaining.size }

  // No tickets remain between one run and the next.
  gap_is_empty(remaining, gap_start, gap_end)
  if index > 0 {
    runs_line_up(remaining, all, runs, run_weights, index - 1)
    same_weights_same_tickets(remaining, all, runs[index - 1].start, gap_start)
  }
}

pub proof fn gap_is_empty(weights: [Int], start: Int, end: Int) {
  require 0 <= start <= end <= weights.size
  require every position in start..end { weights[position] == 0 }
  claim first_ticket(weights, end) == first_ticket(weights, start)
}

proof fn same_weights_same_tickets(remaining: [Int], all: [Int], start: Int, end: Int) {
  require 0 <= start <= end <= remaining.size, remaining.size == all.size
  require every position in start..end { remaining[position] == all[position] }
  claim first_ticket(remaining, end) - first_ticket(remaining, start)
    == first_ticket(all, end) - first_ticket(all, start)
}

// All of a run's tickets move by the same amount.
proof fn run_is_shifted(remaining: [Int], all: [Int], run: Run, ticket: Int) {
  require are_weights(remaining), remaining.size == all.size, run.start <= run.end <= all.size
  require every position in run.start..run.end { remaining[position] == all[position] }
  require 0
    <= ticket - first_ticket(remaining, run.start)
    < first_ticket(all, run.end) - first_ticket(all, run.start)
  claim 0 <= ticket < remaining.sum()
  claim renumbered(remaining, all, ticket)
    == first_ticket(all, run.start) + ticket - first_ticket(remaining, run.start)

  same_weights_same_tickets(remaining, all, run.start, run.end)
  position = holder_of(remaining, ticket)

  // The holder can't be before the run, where the tickets are lower.
  if position < run.start { tickets_ascend(remaining, position, run.start) }

  // Nor can it be after the run, where they're higher.
  if position >= run.end { tickets_ascend(remaining, run.end, position) }
}

// A range of positions has no more tickets than it had before the subtraction.
proof fn loses_tickets(remaining: [Int], all: [Int], start: Int, end: Int) {
  require 0 <= start <= end <= remaining.size, remaining.size == all.size
  require every position, weight in remaining { 0 <= weight <= all[position] }
  decreases end
  claim 0
    <= first_ticket(remaining, end) - first_ticket(remaining, start)
    <= first_ticket(all, end) - first_ticket(all, start)

  if start < end { loses_tickets(remaining, all, start, end - 1) }
}

// A position's tickets move as those of the last run that has begun do, up to the next run's.
proof fn lies_between_runs(remaining: [Int], all: [Int], runs: [Run], begun: Int, position: Int) {
  require are_runs(runs, all.size), is_masked(remaining, all, runs)
  require 0 <= begun <= runs.size, 0 <= position <= all.size
  require begun == 0 or first_ticket(all, runs[begun - 1].start) <= first_ticket(all, position)
  require begun == runs.size or first_ticket(all, position) < first_ticket(all, runs[begun].start)

  spec next = if begun < runs.size { runs[begun].start } else { remaining.size }
  claim first_ticket(remaining, position)
    == if begun == 0 {
      0
    } else {
      start = runs[begun - 1].start
      min(
        first_ticket(remaining, start) + first_ticket(all, position) - first_ticket(all, start),
        first_ticket(remaining, next),
      )
    }

  tickets_ascend(remaining, position, next)
  if begun > 0 {
    run = runs[begun - 1]
    loses_tickets(remaining, all, min(run.start, position), max(run.start, position))
    if position > run.end { gap_is_empty(remaining, position, next) }
  }
}
