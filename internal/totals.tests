test "each position holds as many tickets as its weight" {
  totals = Totals.new([0, 2, 0, 0, 1, 3, 0])
  expect totals.total() == 6
  expect List.filled_by(6, ticket => totals.holder(ticket).position) == [1, 1, 4, 5, 5, 5]
  expect totals.holder(4) == Holder { position: 5, weight: 3, offset: 1 }
}

test "no weights make no tickets" { expect Totals.new([]).total() == 0 }

test "one ticket can be told from the rest of the largest total" {
  last = Int.max_value() - 1
  totals = Totals.new([last, 1])
  expect totals.holder(last - 1).position == 0 and totals.holder(last).position == 1
}
