// A member's exclusions, stored as the runs of positions that they leave open. There are few runs
// if a member has few links, and also if it's linked to almost everything.

// The positions from start up to but not including end.
pub data Run { start: Size, end: Size }

// Returns the positions below `size` that aren't excluded, as runs in ascending order. The excluded
// positions may come in any order and may repeat, but have to be below `size`.
pub fn open_runs(take excluded: List<Size>, size: Size) -> List<Run> {
  excluded.sort_by_int(position => position)

  var runs = List<Run>(), start: Size = 0
  for position in excluded {
    if start < position { runs.push(Run { start, end: position }) }
    start = position + 1
  }

  if start < size { runs.push(Run { start, end: size }) }
  runs
}
