import ./catalog { Catalog }
import ./items { Item }
import ./relation { Pair }

// Member 1 is linked to one item, member 2 to every second, and member 3 to the first half.
fn make_relation() -> Relation {
  var known: List<Pair> = [Pair { member: 1, item: 0 }]
  for n in 0..200 {
    known.extend([Pair { member: 2, item: 2 * n }, Pair { member: 3, item: n }])
  }

  Relation.new(List.filled_by(400, id => Item { id, kind: "{id % 10}" }), known)
}

fn naming(kinds: [Int], member: Int) -> Request {
  Request { member, count: 1, kinds: :only(Set.of(kinds.map(kind => "{kind}"))) }
}

// Returns how many lists of weights are held after each request.
fn held_after_each(requests: [Request]) -> List<Int> {
  relation = make_relation()
  rules = Rules { weighting: :uniform }
  index = Index.new(Catalog.new(relation.item_list(), rules))
  var selector = Selector.new(index, relation)
  for turn, request in requests { selector.plan(turn, request, rules) }

  List.filled_by(requests.size, turn => {
    key = index.catalog.key_for(requests[turn], rules)
    _ = selector.select(turn, requests[turn].member, key)
    selector.by_filter.sums.size + selector.by_member.sums.size
  })
}

test "nothing is held for few links and few types" {
  expect held_after_each([naming([0, 1], 1), naming([0, 1], 1)]) == [0, 0]
}

test "a heavily linked member's weights are held until its last such request" {
  expect held_after_each([2, 3, 2, 2, 3].map(member => naming([1], member))) == [1, 2, 2, 1, 0]
}

test "the weights of many types are held for any member, whatever the order of their names" {
  requests = [naming([0, 1, 2, 3, 4], 1), naming([4, 3, 2, 1, 0], 2), naming([2, 0, 4, 1, 3], 2)]
  expect held_after_each(requests) == [1, 2, 0]
}
