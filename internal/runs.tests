test "exclusions may be out of order and repeated" {
  expect open_runs([5, 2, 5, 3], 8)
    == [Run { start: 0, end: 2 }, Run { start: 4, end: 5 }, Run { start: 6, end: 8 }]
}

test "a member who is linked to all but one position has one run" {
  excluded = List.filled_by(1000, position => Size(position)).filter(position => position != 617)
  expect open_runs(excluded, 1000) == [Run { start: 617, end: 618 }]
}

test "no run is empty" {
  expect open_runs([0, 1], 2).is_empty()
  expect open_runs([], 0).is_empty()
}

test "the runs have just the positions that aren't excluded" {
  position = each(0..8)
  expect has_position(open_runs([0, 3, 4, 7], 8), position) == [1, 2, 5, 6].has(position)
}

test "the gaps have just the positions that are excluded" (excluded: List<u8>) {
  gaps = gaps_between(open_runs(excluded.map(position => Size(position)), 256), 256)
  for position in 0..256 {
    expect has_position(gaps, position) == excluded.has(u8(position))
  }
}
