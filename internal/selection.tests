import ./relation { Pair }

test "every ticket has the holder that it would if all the items were weighed" {
  size = each(0, 1, 99, 100)
  items = List.filled_by(size, id => Item { id, weight: id % 4, kind: "type {id / 7 % 2}" })
  known = items.filter(item => item.id % 5 == 2).map(item => Pair { member: 7, item: item.id })
  relation = Relation.new(items, known)
  rules = Rules { weighting: :popularity }
  request = Request { member: 7, count: 1, kinds: :only(Set.of(["type 0"])) }
  index = each(none, some(Index.new(items, rules)))
  selection = Selection.new(relation, rules, request, index)

  totals = Totals.new(items.map(item => if item.kind == "type 0" and item.id % 5 != 2 {
    item.weight
  } else {
    0
  }))

  expect selection.total() == totals.total()
  for ticket in 0..totals.total() { expect selection.holder(ticket) == totals.holder(ticket) }
}
