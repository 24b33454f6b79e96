// What's left of the tickets once a member's exclusions are subtracted. The tickets that are left
// are renumbered from 0 with no gaps, so every number below the total is a usable draw.

import ./runs { Run }
import ./totals { Totals }

// For each open run, this has the cumulative weights of the runs and the run's first ticket in the
// original numbering.
pub type Remainder { run_totals: Totals, first_tickets: List<Int> }

// Takes time in proportion to the number of runs, however many positions they hold.
pub fn Remainder.new(totals: Totals, runs: [Run]) -> Remainder {
  Remainder {
    run_totals: Totals.new(runs.map(run => totals.before(run.end) - totals.before(run.start))),
    first_tickets: runs.map(run => totals.before(run.start)),
  }
}

pub fn Remainder.total(self) -> Int { @run_totals.total() }

// Returns the number that a ticket had before the exclusions were subtracted.
pub fn Remainder.original(self, ticket: Int) -> Int {
  run = @run_totals.holder(ticket)
  @first_tickets[run.position] + run.offset
}
