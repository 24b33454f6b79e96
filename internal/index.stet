// The blocks' weights for any day and types, without a visit to each item.

import ./blocks { Blocks, block_adds_up, block_is_part, sums_skip_gap }
import ./catalog { Catalog, Filter, Slot }
import ./timeline { Change, Timeline, are_changes, gain, loss, weight_on }

pub type Index {
  pub readonly catalog: Catalog,
  pub readonly blocks: Blocks,
  all: Timeline,
  by_kind: List<Timeline>,
}
  claim @blocks.cover(@catalog.slots.size) and @by_kind.size == @catalog.kind_count()
  claim is_timeline_of(@all, none, @catalog.slots, @blocks)
  claim every kind, timeline in @by_kind { is_timeline_of(timeline, kind, @catalog.slots, @blocks) }

pub fn Index.new(take catalog: Catalog) -> Index {
  claim identical(result.catalog, old catalog)

  blocks = Blocks.new(catalog.slots.size)
  var all = List<Change>(), groups = List.filled(catalog.kind_count(), List<Change>())
  for position, slot in catalog.slots {
    invariant groups.size == catalog.kind_count()
    invariant are_changes_of(all, none, position, catalog.slots, blocks)
    invariant every kind, changes in groups {
      are_changes_of(changes, kind, position, catalog.slots, blocks)
    }

    spec all_before = all
    spec groups_before = groups
    add_changes(edit all, slot, position / blocks.size)
    add_changes(edit groups[slot.kind], slot, position / blocks.size)
    proof one_more_slot(all_before, all, none, position, catalog.slots, blocks)
    prove every kind, changes in groups {
      are_changes_of(changes, kind, position + 1, catalog.slots, blocks)
    } by {
      one_more_slot(groups_before[kind], changes, kind, position, catalog.slots, blocks)
    }
  }

  proof changes_fit(all, none, catalog.slots, blocks)
  prove every kind, changes in groups { are_changes(changes, blocks.count) } by {
    changes_fit(changes, kind, catalog.slots, blocks)
  }

  by_kind = groups.map(changes => Timeline.new(changes, blocks.count))
  Index { catalog, blocks, all: Timeline.new(all, blocks.count), by_kind }
}

// Returns the weight that the filter gives to each block.
pub fn Index.sum_whole_blocks(self, filter: Filter) -> List<Int> {
  proved require filter.kinds.size == @catalog.kind_count()
  claim @blocks.are_sums(result, filter.weights_of(@catalog.slots))

  spec slots = @catalog.slots
  var sums = List.filled(@blocks.count, 0)
  if filter.kinds.has(false) {
    proof sums_skip_gap(@blocks, 0, slots.size, sums, weights_below(0, filter, slots))
    for kind, is_allowed in filter.kinds {
      invariant @blocks.are_sums(sums, weights_below(kind, filter, slots))

      prove every block in 0..@blocks.count { is_step(kind, block, filter, slots, @blocks) } by {
        one_more_kind(kind, block, filter, slots, @blocks)
      }

      if is_allowed { @by_kind[kind].add_weights(filter.day, edit sums) }
    }

    prove weights_below(filter.kinds.size, filter, slots) == filter.weights_of(slots)
  } else {
    prove weights_on(filter.day, none, slots) == filter.weights_of(slots)
    @all.add_weights(filter.day, edit sums)
  }

  sums
}

// An item's weight arrives on its first day, and leaves on the day after its last.
fn add_changes(edit changes: List<Change>, slot: Slot, block: Size) {
  proved require slot.weight >= 0 and slot.first <= slot.last
  claim has_gained(changes, old changes, slot, block)

  if slot.weight == 0 { return }
  changes.push(Change { day: slot.first, block, weight: slot.weight })
  changes.push(Change { day: Int(slot.last) + 1, block, weight: -slot.weight })
}

// The claims are written in these terms. A `kind` of none stands for all types.

spec fn is_of(slot: Slot, kind: Int?) -> Bool {
  if kind is some(wanted) { slot.kind == wanted } else { true }
}

spec fn total_of(kind: Int?, slots: [Slot]) -> Int {
  slots.sum(slot => if is_of(slot, kind) { slot.weight } else { 0 })
}

spec fn weights_on(day: Int, kind: Int?, slots: [Slot]) -> [Int] {
  slots.map(slot => if is_of(slot, kind) { slot.weight_on(day) } else { 0 })
}

// The filter's weights for the types whose numbers are lower than this one's.
spec fn weights_below(kind: Int, filter: Filter, slots: [Slot]) -> [Int] {
  slots.map(slot => if slot.kind < kind { filter.weight_of(slot) } else { 0 })
}

// On every day, the changes give each block the weight of its slots of this type before `end`.
spec fn are_changes_of(
  changes: [Change],
  kind: Int?,
  end: Int,
  slots: [Slot],
  blocks: Blocks,
) -> Bool {
  0 <= end <= slots.size
    and gain(changes) == total_of(kind, slots[..end])
    and loss(changes) == gain(changes)
    and (every change in changes { change.block < blocks.count })
    and every day: Int {
      every block in 0..blocks.count {
        weight_on(day, block, changes)
          == blocks.weight_before(end, block, weights_on(day, kind, slots))
      }
    }
}

spec fn is_timeline_of(timeline: Timeline, kind: Int?, slots: [Slot], blocks: Blocks) -> Bool {
  timeline.block_count == blocks.count
    and are_changes_of(timeline.changes, kind, slots.size, slots, blocks)
}

// `after` has all that `before` did, and this slot's weight in its block.
spec fn has_gained(after: [Change], before: [Change], slot: Slot, home: Int) -> Bool {
  gain(after) == gain(before) + slot.weight
    and loss(after) == loss(before) + slot.weight
    and (every at, change in after {
      change.block == if at < before.size { before[at].block } else { home }
    })
    and every day: Int {
      every block: Int {
        weight_on(day, block, after)
          == weight_on(day, block, before) + if block == home { slot.weight_on(day) } else { 0 }
      }
    }
}

proof fn one_more_slot(
  before: [Change],
  after: [Change],
  kind: Int?,
  position: Int,
  slots: [Slot],
  blocks: Blocks,
) {
  require 0 <= position < slots.size, blocks.cover(slots.size)
  require are_changes_of(before, kind, position, slots, blocks)
  require if is_of(slots[position], kind) {
    has_gained(after, before, slots[position], position / blocks.size)
  } else {
    after == before
  }

  claim are_changes_of(after, kind, position + 1, slots, blocks)
}

proof fn changes_fit(changes: [Change], kind: Int?, slots: [Slot], blocks: Blocks) {
  require are_changes_of(changes, kind, slots.size, slots, blocks)
  require slots.sum(slot => slot.weight) <= Int.max_value(),
    every slot in slots { slot.weight >= 0 }
  claim are_changes(changes, blocks.count)
}

spec fn is_step(kind: Int, block: Int, filter: Filter, slots: [Slot], blocks: Blocks) -> Bool {
  require 0 <= kind < filter.kinds.size

  so_far = blocks.weight_before(slots.size, block, weights_below(kind, filter, slots))
  its_own = blocks.weight_before(slots.size, block, weights_on(filter.day, kind, slots))
  0 <= so_far <= slots.sum(slot => slot.weight) - total_of(kind, slots)
    and blocks.weight_before(slots.size, block, weights_below(kind + 1, filter, slots))
      == so_far + if filter.kinds[kind] { its_own } else { 0 }
}

// A type adds its own weight to a block if it's allowed, and the earlier types leave room for that.
proof fn one_more_kind(kind: Int, block: Int, filter: Filter, slots: [Slot], blocks: Blocks) {
  require 0 <= kind < filter.kinds.size, every slot in slots { slot.weight >= 0 }
  claim is_step(kind, block, filter, slots, blocks)

  earlier = weights_below(kind, filter, slots)
  next = weights_below(kind + 1, filter, slots)
  block_is_part(blocks, slots.size, block, earlier)
  prove earlier.sum() + total_of(kind, slots) <= slots.sum(slot => slot.weight)
  if filter.kinds[kind] {
    block_adds_up(blocks, slots.size, block, next, earlier, weights_on(filter.day, kind, slots))
  } else {
    prove next == earlier
  }
}
