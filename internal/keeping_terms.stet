// The terms that the claims about kept items are written in. Nothing here is compiled.

import ./items { Item }
import ./relation { has_id }
import ./request { Request, UnknownKeptItem }

// The ids that a sample of `count` items keeps from this list, in order. `eligible` says which of
// the items it may have.
pub spec fn kept_from(ids: [Int], count: Int, items: [Item], eligible: [Bool]) -> [Int] {
  claim result.size <= max(count, 0) and have_no_repeats(result)
  claim every id in result { ids.has(id) and is_eligible(id, items, eligible) }

  // An eligible id is only left off if there's no room for it.
  claim result.size >= count
    or every id in ids { result.has(id) or not is_eligible(id, items, eligible) }

  id = ids.last() else return []
  earlier = kept_from(ids[..ids.size - 1], count, items, eligible)
  is_kept = earlier.size < count and is_eligible(id, items, eligible) and not earlier.has(id)
  if is_kept { earlier + [id] } else { earlier }
}

pub spec fn is_eligible(id: Int, items: [Item], eligible: [Bool]) -> Bool {
  items.size == eligible.size
    and any position, item in items { item.id == id and eligible[position] }
}

pub spec fn have_no_repeats(ids: [Int]) -> Bool {
  every later in 0..ids.size {
    every earlier in 0..later { ids[earlier] != ids[later] }
  }
}

pub spec fn are_positions_of(positions: [Size], ids: [Int], items: [Item]) -> Bool {
  positions.size == ids.size and every turn, position in positions {
    position < items.size and items[position].id == ids[turn]
  }
}

// The weights of the items that aren't kept.
pub spec fn weights_without(kept: [Int], items: [Item], weights: [Int]) -> [Int] {
  range_list(0, weights.size).map(position => {
    if position < items.size and kept.has(items[position].id) { 0 } else { weights[position] }
  })
}

pub spec fn keep_unknown_id(requests: [Request], items: [Item]) -> Bool {
  opaque
  any request in requests {
    any id in request.keep { not has_id(items, id) }
  }
}

// No earlier request keeps an unknown id, and this is the first in its own request's list.
pub spec fn is_first_unknown(unknown: UnknownKeptItem, requests: [Request], items: [Item]) -> Bool {
  opaque
  0 <= unknown.position < requests.size
    and not keep_unknown_id(requests[..unknown.position], items)
    and requests[unknown.position].keep.first_where(id => not has_id(items, id)) is some(first)
    and first == unknown.item
}
