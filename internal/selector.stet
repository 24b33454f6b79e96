// Makes the selections for one batch. Where the blocks are slow to weigh, the requests that need
// the same weights share them.

import ./catalog { Filter, FilterKey }
import ./index { Index }
import ./items { Rules }
import ./memo { Memo }
import ./relation { Relation }
import ./request { Request }
import ./runs { Run, are_runs, position_count }
import ./selection { Selection, masked, subtract_gaps, sum_runs }

// Adding up this many types is a small part of a request's time, so it isn't worth any memory.
const few_kinds = 4

data MemberKey { member: Int, filter: FilterKey }

pub type Selector {
  pub readonly index: read Index,
  pub readonly relation: read Relation,
  // The weights of many types on one day, for any member.
  by_filter: Memo<FilterKey>,
  // The weights that are left once a heavily linked member's links are subtracted.
  by_member: Memo<MemberKey>,
}
  claim @relation.item_list().size == @index.catalog.slots.size
  claim every key, sums in @by_filter.sums {
    @index.blocks.are_sums(sums, key.weights_of(@index.catalog.slots))
  }
  claim every member_key, sums in @by_member.sums {
    @index.blocks.are_sums(
      sums,
      weights_for(member_key.member, member_key.filter, @index, @relation),
    )
  }

pub fn Selector.new(index: Index, relation: Relation) -> Selector {
  proved require relation.item_list().size == index.catalog.slots.size

  Selector { index, relation, by_filter: Memo.new(), by_member: Memo.new() }
}

// Call this for each request in order, before any is selected. It only affects time and memory.
pub fn Selector.plan(edit self, turn: Int, request: Request, rules: Rules) {
  has_many_kinds = request.kinds is :only(names) and names.size > few_kinds
  has_many_links = @is_heavily_linked(request.member)
  if not has_many_kinds and not has_many_links { return }

  key = @index.catalog.key_for(request, rules)
  if has_many_kinds { @by_filter.plan(key, turn) }
  if has_many_links {
    @by_member.plan(MemberKey { member: request.member, filter: key }, turn)
  }
}

pub fn Selector.select(edit self, turn: Int, member: Int, take key: FilterKey) -> Selection {
  proved require key.is_below(@index.catalog.kind_count())
  claim result.remaining == weights_for(member, old key, @index, @relation)

  filter = @index.catalog.filter_for(key)
  runs = @relation.runs_for(member)
  member_key = MemberKey { member, filter: key }
  sums =
    @by_member.sums.get(member_key) else @sum_without_links(turn, runs, member_key.filter, filter)
  @by_member.offer(member_key, turn, sums)
  @by_member.end_turn(member_key, turn)
  @by_filter.end_turn(member_key.filter, turn)
  Selection.new(@index, filter, runs, sums)
}

// Visits the positions that are in the runs or those that aren't, whichever are fewer.
fn Selector.sum_without_links(
  edit self,
  turn: Int,
  runs: [Run],
  key: FilterKey,
  filter: Filter,
) -> List<Int> {
  proved require filter.kinds.size == @index.catalog.kind_count()
    and are_runs(runs, @index.catalog.slots.size)
  proved require filter.weights_of(@index.catalog.slots) == key.weights_of(@index.catalog.slots)
  claim @index.blocks.are_sums(result, masked(filter.weights_of(@index.catalog.slots), runs))

  if position_count(runs) <= @index.catalog.slots.size / 2 { return sum_runs(runs, @index, filter) }

  all = @by_filter.sums.get(key) else @index.sum_whole_blocks(filter)
  @by_filter.offer(key, turn, all)
  subtract_gaps(all, runs, @index, filter)
}

// Every request takes time for each block anyway, so it isn't worth any memory to save fewer visits
// than there are blocks.
fn Selector.is_heavily_linked(self, member: Int) -> Bool {
  runs = @relation.runs_for(member)
  if runs.size > @index.blocks.count { return true }

  open = position_count(runs)
  min(open, @index.catalog.slots.size - open) > @index.blocks.count
}

// Each item's weight as a candidate, which is 0 if it isn't one.
pub spec fn weights_for(member: Int, key: FilterKey, index: Index, relation: Relation) -> [Int] {
  weights = key.weights_of(index.catalog.slots)
  range_list(0, weights.size)
    .map(position => if relation.is_absent(member, position) { weights[position] } else { 0 })
}
