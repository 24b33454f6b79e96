import ./runs { open_runs }

test "the tickets of excluded positions are skipped" {
  totals = Totals.new([2, 3, 0, 1, 2])
  remainder = Remainder.new(totals, open_runs([1, 3], 5))
  expect List.filled_by(remainder.total(), ticket => remainder.original(ticket)) == [0, 1, 6, 7]
}

type SmallWeight = Int where 0 <= it <= 5
data Entry { weight: SmallWeight, is_excluded: Bool }

test "each open position keeps exactly its weight in tickets" (entries: List<Entry>) {
  var excluded = List<Size>(), expected = List<Size>()
  for position, entry in entries {
    if entry.is_excluded {
      excluded.push(position)
    } else {
      expected.grow_by(entry.weight, position)
    }
  }

  totals = Totals.new(entries.map(entry => Int(entry.weight)))
  remainder = Remainder.new(totals, open_runs(excluded, entries.size))
  holders = List.filled_by(remainder.total(), ticket => totals.holder(remainder.original(ticket)))
  expect holders.map(holder => holder.position) == expected

  for position in 0..=entries.size {
    expect remainder.before(position, totals) == expected.count(holder => holder < position)
  }
}
