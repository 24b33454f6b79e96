import ./catalog { Catalog }
import ./items { Item, Rules }
import ./request { Request }
import ./runs { open_runs }

test "every ticket has the holder that it would if all the items were weighed" {
  size = each(0, 1, 99, 100)
  items = List.filled_by(size, id => Item { id, weight: id % 4, kind: "type {id / 7 % 2}" })

  // The member is linked to this many in every five items.
  links = each(0..=5)
  excluded = items.filter(item => item.id % 5 < links).map(item => Size(item.id))
  rules = Rules { weighting: :popularity }
  request = Request { member: 7, count: 1, kinds: :only(Set.of(["type 0"])) }
  index = Index.new(Catalog.new(items, rules))
  runs = open_runs(excluded, size)
  filter = index.catalog.filter_for(index.catalog.key_for(request, rules))
  sums = sum_runs(runs, index, filter)
  expect subtract_gaps(index.sum_whole_blocks(filter), runs, index, filter) == sums
  selection = Selection.new(index, filter, runs, sums)

  totals = Totals.new(items.map(item => if item.kind == "type 0" and item.id % 5 >= links {
    item.weight
  } else {
    0
  }))

  expect selection.total() == totals.total()
  for ticket in 0..totals.total() { expect selection.holder(ticket) == totals.holder(ticket) }
  for position in 0..=size { expect selection.before(position) == totals.before(position) }
}
