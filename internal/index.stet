// The blocks' weights for any day and types, without a visit to each item.

import ./blocks { Blocks }
import ./catalog { Catalog, Filter, Slot }
import ./timeline { Change, Timeline }

pub type Index {
  pub readonly catalog: Catalog,
  pub readonly blocks: Blocks,
  all: Timeline,
  by_kind: List<Timeline>,
}

pub fn Index.new(take catalog: Catalog) -> Index {
  blocks = Blocks.new(catalog.slots.size)
  var all = List<Change>(), groups = List.filled(catalog.kind_count(), List<Change>())
  for position, slot in catalog.slots {
    add_changes(edit all, slot, position / blocks.size)
    add_changes(edit groups[slot.kind], slot, position / blocks.size)
  }

  by_kind = groups.map(changes => Timeline.new(changes, blocks.count))
  Index { catalog, blocks, all: Timeline.new(all, blocks.count), by_kind }
}

// Returns the weight that the filter gives to each block.
pub fn Index.weigh(self, filter: Filter) -> List<Int> {
  var sums = List.filled(@blocks.count, 0)
  if filter.kinds.has(false) {
    for kind, is_allowed in filter.kinds {
      if is_allowed { @by_kind[kind].add_weights(filter.day, edit sums) }
    }
  } else {
    @all.add_weights(filter.day, edit sums)
  }

  sums
}

// An item's weight arrives on its first day, and leaves on the day after its last.
fn add_changes(edit changes: List<Change>, slot: Slot, block: Size) {
  if slot.weight == 0 { return }
  changes.push(Change { day: slot.first, block, weight: slot.weight })
  changes.push(Change { day: Int(slot.last) + 1, block, weight: -slot.weight })
}
