// A member's exclusions, stored as the runs of positions that they leave open. There are few runs
// if a member has few links, and also if it's linked to almost everything.

// The positions from start up to but not including end.
pub data Run { start: Size, end: Size }

// The runs are in ascending order, don't overlap, and lie below `size`.
pub spec fn are_runs(runs: [Run], size: Int) -> Bool {
  (every run in runs { run.start <= run.end <= size }) and every later in 0..runs.size {
    every earlier in 0..later { runs[earlier].end <= runs[later].start }
  }
}

pub spec fn is_open(runs: [Run], position: Int) -> Bool {
  any run in runs { run.start <= position < run.end }
}

// Returns the positions below `size` that aren't excluded, as runs in ascending order. The excluded
// positions may come in any order and may repeat.
pub fn open_runs(take excluded: List<Size>, size: Size) -> List<Run> {
  proved require every position in excluded { position < size }
  claim are_runs(result, size)
  claim every position in 0..size {
    is_open(result, position) == not (old excluded).has(position)
  }

  excluded.sort_by_int(position => position)

  var runs = List<Run>(), start: Size = 0
  for done, position in excluded {
    invariant start == if done == 0 { 0 } else { excluded[done - 1] + 1 }
    invariant are_runs(runs, start)
    invariant every other in 0..start { is_open(runs, other) == not excluded.has(other) }

    if start < position { runs.push(Run { start, end: position }) }
    start = position + 1
  }

  if start < size { runs.push(Run { start, end: size }) }
  runs
}

pub fn has_position(runs: [Run], position: Int) -> Bool {
  proved require are_runs(runs, Int.max_value())
  claim result == is_open(runs, position)

  later = count_ended(runs, position)
  later < runs.size and runs[later].start <= position
}

// Returns how many of the runs lie wholly before the position.
pub fn count_ended(runs: [Run], position: Int) -> Int {
  proved require are_runs(runs, Int.max_value())
  claim 0 <= result <= runs.size
  claim every index, run in runs { (index < result) == (run.end <= position) }

  runs.partition_point(run => run.end <= position)
}

// Returns the positions below `size` that the runs leave out. Some of these runs may be empty.
pub fn gaps_between(runs: [Run], size: Size) -> List<Run> {
  proved require are_runs(runs, size)
  claim are_runs(result, size)
  claim every position in 0..size { is_open(result, position) == not is_open(runs, position) }

  var gaps = List<Run>(), start: Size = 0
  for done, run in runs {
    invariant start == end_before(runs, done)

    // The gaps so far have just the positions before `start` that no run has.
    invariant every other in 0..start { is_open(gaps, other) == not is_open(runs, other) }

    gaps.push(Run { start, end: run.start })
    start = run.end
  }

  gaps.push(Run { start, end: size })
  gaps
}

pub fn position_count(runs: [Run]) -> Int {
  proved require are_runs(runs, Int.max_value())

  var count = 0
  for done, run in runs {
    invariant 0 <= count <= end_before(runs, done)

    count += run.end - run.start
  }

  count
}

// Where the runs before this index end.
pub spec fn end_before(runs: [Run], index: Int) -> Int {
  require 0 <= index <= runs.size

  if index == 0 { 0 } else { runs[index - 1].end }
}
