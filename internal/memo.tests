test "sums are held from a key's first turn until its last, and no longer" (drawn: List<u8>) {
  keys = drawn.map(number => Int(number % 5))
  var memo = Memo<Int>.new()
  for turn, key in keys { memo.plan(key, turn) }

  for turn, key in keys {
    memo.offer(key, turn, [key])
    memo.end_turn(key, turn)
    still_needed = keys[..turn + 1].filter(seen => keys[turn + 1..].has(seen))
    expect memo.sums == Map.of(still_needed, held => (held, List.filled(1, held)))
  }
}

test "sums that weren't planned for aren't held" {
  var memo = Memo<Int>.new()
  memo.offer(7, 0, [1, 2])
  expect memo.sums.is_empty()
}
