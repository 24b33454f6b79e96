// The blocks' weights for any day and types, without a visit to each item.

import ./blocks { Blocks }
import ./items { Item, Rules }
import ./request { Request }
import ./timeline { Change, Timeline }

// It only has the items whose types the rules allow. Their day plays no part.
pub type Index { blocks: Blocks, all: Timeline, by_kind: Map<Text, Timeline> }

// This is before the day number of any Date.
const dawn = -1_000_000

pub fn Index.new(items: [Item], rules: Rules) -> Index {
  blocks = Blocks.new(items.size)
  var all = List<Change>(), groups = Map<Text, List<Change>>()
  for position, item in items {
    weight = rules.tickets_while_available(item)
    if weight == 0 { continue }

    block = position / blocks.size
    add_changes(edit all, item, block, weight)
    add_changes(edit groups.get_or_insert(item.kind, []), item, block, weight)
  }

  var by_kind = Map<Text, Timeline>()
  for kind, changes in groups { by_kind[kind] = Timeline.new(changes, blocks.count) }

  Index { blocks, all: Timeline.new(all, blocks.count), by_kind }
}

// Returns the weight that the request gives to each block, before its member's exclusions.
pub fn Index.weigh(self, request: Request, rules: Rules) -> List<Int> {
  // There's only no day if no allowed item has dates, and then all days are alike.
  day = request.day_under(rules)?.day_number() else dawn

  var sums = List.filled(@blocks.count, 0)
  match request.kinds {
    :from_pool => @all.add_weights(day, edit sums)
    :only(kinds) => for kind in kinds {
      if @by_kind.get(kind) is some(timeline) { timeline.add_weights(day, edit sums) }
    }
  }

  sums
}

// An item's weight arrives on its first day, and leaves on the day after its last.
fn add_changes(edit changes: List<Change>, item: Item, block: Size, weight: Int) {
  arrival = if item.first_day is :on(first) { Int(first.day_number()) } else { dawn }
  changes.push(Change { day: arrival, block, weight })
  if item.last_day is :on(last) {
    changes.push(Change { day: last.day_number() + 1, block, weight: -weight })
  }
}
