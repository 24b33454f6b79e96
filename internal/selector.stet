// Makes the selections for one batch. Where the blocks are slow to weigh, the requests that need
// the same weights share them.

import ./catalog { Filter, Limits }
import ./index { Index }
import ./memo { Memo }
import ./relation { Relation }
import ./runs { position_count }
import ./selection { Selection, masked, subtract_gaps, weigh }

pub type Selector {
  pub readonly index: read Index,
  pub readonly relation: read Relation,
  // The weights that are left once a heavily linked member's links are subtracted.
  by_member: Memo<(Int, Limits)>,
}
  claim @relation.item_list().size == @index.catalog.slots.size
  claim every key, sums in @by_member.sums {
    @index.blocks.are_sums(sums, weights_for(key.0, key.1, @index, @relation))
  }

pub fn Selector.new(index: Index, relation: Relation) -> Selector {
  proved require relation.item_list().size == index.catalog.slots.size

  Selector { index, relation, by_member: Memo.new() }
}

// Call this for each request in order, before any is selected. It only affects time and memory.
pub fn Selector.plan(edit self, turn: Int, member: Int, limits: Limits) {
  if @is_slow_to_weigh(member) { @by_member.plan((member, limits), turn) }
}

pub fn Selector.select(edit self, turn: Int, member: Int, take limits: Limits) -> Selection {
  claim result.kept == weights_for(member, old limits, @index, @relation)

  filter = @index.catalog.filter_for(limits)
  key = (member, limits)
  sums = @by_member.sums.get(key) else @weigh(member, filter)
  @by_member.offer(key, turn, sums)
  @by_member.end_turn(key, turn)
  Selection.new(@index, filter, @relation.runs_for(member), sums)
}

// Visits the member's links or its non-links, whichever are fewer.
fn Selector.weigh(self, member: Int, filter: Filter) -> List<Int> {
  proved require filter.kinds.size == @index.catalog.kind_count()

  runs = @relation.runs_for(member)
  if position_count(runs) <= @index.catalog.slots.size / 2 { return weigh(runs, @index, filter) }
  subtract_gaps(@index.weigh(filter), runs, @index, filter)
}

// Every request takes time for each block anyway, so it isn't worth any memory to save fewer visits
// than there are blocks.
fn Selector.is_slow_to_weigh(self, member: Int) -> Bool {
  runs = @relation.runs_for(member)
  if runs.size > @index.blocks.count { return true }

  open = position_count(runs)
  min(open, @index.catalog.slots.size - open) > @index.blocks.count
}

// Each item's weight as a candidate, which is 0 if it isn't one.
pub spec fn weights_for(member: Int, limits: Limits, index: Index, relation: Relation) -> [Int] {
  weights = limits.weights_of(index.catalog.slots)
  range_list(0, weights.size)
    .map(position => if relation.is_absent(member, position) { weights[position] } else { 0 })
}
