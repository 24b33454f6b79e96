// The user's items and pairs, checked once and indexed by member.

import json { Json }
import ./items { Item }
import ./runs { Run, are_runs, has_position, is_open, open_runs }

pub data Pair is Json { member: Int, item: Int }

// Why the data was refused. Each case but the last holds an item's id.
pub type BadData =
  | repeated_item(Int)
  | negative_weight(Int)
  | reversed_dates(Int)
  | unknown_item(Int)
  | weights_too_large

BadData is Shown {
  fn text(self) -> Text {
    match self {
      :repeated_item(id) => "item {id} is listed twice"
      :negative_weight(id) => "item {id} has a negative weight"
      :reversed_dates(id) => "the last day of item {id} is before its first"
      :unknown_item(id) => "a pair names item {id}, which isn't among the items"
      :weights_too_large => "the weights add up to more than {Int.max_value()}"
    }
  }
}

// A relation never changes, and its copies share their data, so a copy takes constant time.
pub type Relation {
  items: Frozen<List<Item>>,
  positions: Frozen<Map<Int, Size>>,
  runs_by_member: Frozen<Map<Int, List<Run>>>,
  // The runs of a member who has no pairs.
  unpaired: Frozen<List<Run>>,
}
  claim are_usable(@items.value) and have_distinct_ids(@items.value)
  claim is_index_of(@positions.value, @items.value)
  claim every _, runs in @runs_by_member.value { are_runs(runs, @items.value.size) }
  claim are_runs(@unpaired.value, @items.value.size)
    and every position in 0..@items.value.size { is_open(@unpaired.value, position) }

// Neither a known pair nor a held-out one is ever drawn. Pairs may come in any order and may
// repeat.
pub fn Relation.new(take items: List<Item>, known: [Pair], held_out: [Pair] = []) -> Relation
    fails BadData {
  spec given = old items

  claim succeeds
    == (are_usable(given)
      and have_distinct_ids(given)
      and are_listed(known, given)
      and are_listed(held_out, given))
  claim if fails reason { is_true_of(reason, given, known, held_out) }
  claim if succeeds { result.item_list() == given }
  claim if succeeds {
    every member: Int {
      every position, item in given {
        result.is_absent(member, position)
          == not (is_among(known, member, item.id) or is_among(held_out, member, item.id))
      }
    }
  }

  check_items(items)
  positions = positions_by_id(items)

  var excluded = Map<Int, List<Size>>()
  exclude(edit excluded, known, positions, proof_only(items))
  exclude(edit excluded, held_out, positions, proof_only(items))

  var runs_by_member = Map<Int, List<Run>>()
  for member, linked in excluded {
    invariant every _, runs in runs_by_member { are_runs(runs, items.size) }
    invariant every other: Int {
      runs_by_member.has(other) == (excluded.has(other) and not _rest.has(other))
    }

    invariant every other, runs in runs_by_member {
      every position in 0..items.size {
        is_open(runs, position) == not is_excluded(excluded, other, position)
      }
    }

    runs_by_member[member] = open_runs(linked, items.size)
  }

  Relation {
    unpaired: Frozen.of(open_runs([], items.size)),
    items: Frozen.of(items),
    positions: Frozen.of(positions),
    runs_by_member: Frozen.of(runs_by_member),
  }
}

// An item's position is its index here.
internal fn Relation.item_list(self) -> [Item] { @items.value }

internal fn Relation.id_at(self, position: Size) -> Int {
  proved require position < @item_list().size

  @items.value[position].id
}

internal fn Relation.position_of(self, id: Int) -> Size? {
  claim (result is not none) == has_id(@item_list(), id)
  claim if result is some(position) {
    position < @item_list().size and @item_list()[position].id == id
  }

  @positions.value.get(id)
}

internal fn Relation.is_paired(self, member: Int, position: Size) -> Bool {
  claim result == not @is_absent(member, position)

  @runs_by_member.value.get(member) is some(runs) and not has_position(runs, position)
}

// Returns the positions of the items that the member isn't paired with.
internal fn Relation.runs_for(self, member: Int) -> [Run] {
  claim are_runs(result, @item_list().size)
  claim every position in 0..@item_list().size {
    is_open(result, position) == @is_absent(member, position)
  }

  if @runs_by_member.value.get(member) is some(runs) { runs } else { @unpaired.value }
}

fn check_items(items: [Item]) fails BadData {
  claim succeeds == are_usable(items)

  var total = 0
  for item in items {
    if item.weight < 0 { fail :negative_weight(item.id) }
    total = total.checked_add(item.weight) else fail :weights_too_large

    // The dates were probably swapped, and the item would silently never be drawn.
    if item.first_day is :on(first) and item.last_day is :on(last) and last < first {
      fail :reversed_dates(item.id)
    }
  }
}

fn positions_by_id(items: [Item]) -> Map<Int, Size> fails BadData {
  claim succeeds == have_distinct_ids(items)
  claim if succeeds { is_index_of(result, items) }

  var positions = Map<Int, Size>()
  for position, item in items {
    invariant is_index_of(positions, items[..position])

    if positions.has(item.id) { fail :repeated_item(item.id) }
    positions[item.id] = position
  }

  positions
}

fn exclude(
  edit excluded: Map<Int, List<Size>>,
  pairs: [Pair],
  positions: Map<Int, Size>,
  items: ProofOnly<List<Item>>,
) fails BadData {
  proved require is_index_of(positions, items) and are_below(excluded, items.size)
  claim succeeds == are_listed(pairs, items)
  claim are_below(excluded, items.size)
  claim if succeeds { has_gained(excluded, old excluded, pairs, items) }

  for done, pair in pairs {
    invariant are_below(excluded, items.size) and are_listed(pairs[..done], items)
    invariant has_gained(excluded, old excluded, pairs[..done], items)

    // If the pairs and the items were numbered differently, real links would be drawn as absent.
    position = positions.get(pair.item) else fail :unknown_item(pair.item)
    excluded.get_or_insert(pair.member, []).push(position)
  }
}

// The claims above are written in these terms.

// The member isn't paired with the item at this position.
pub spec fn Relation.is_absent(self, member: Int, position: Int) -> Bool {
  if @runs_by_member.value.get(member) is some(runs) { is_open(runs, position) } else { true }
}

pub spec fn is_among(pairs: [Pair], member: Int, id: Int) -> Bool {
  any pair in pairs { pair.member == member and pair.item == id }
}

pub spec fn has_id(items: [Item], id: Int) -> Bool {
  any item in items { item.id == id }
}

pub spec fn are_usable(items: [Item]) -> Bool {
  items.sum(item => item.weight) <= Int.max_value() and every item in items {
    item.weight >= 0
      and not (item.first_day is :on(first) and item.last_day is :on(last) and last < first)
  }
}

pub spec fn have_distinct_ids(items: [Item]) -> Bool {
  every later in 0..items.size {
    every earlier in 0..later { items[earlier].id != items[later].id }
  }
}

pub spec fn are_listed(pairs: [Pair], items: [Item]) -> Bool {
  every pair in pairs {
    any item in items { item.id == pair.item }
  }
}

// The data really has this fault.
spec fn is_true_of(reason: BadData, items: [Item], known: [Pair], held_out: [Pair]) -> Bool {
  match reason {
    :repeated_item(id) => any later, item in items {
      item.id == id and any earlier in 0..later { items[earlier].id == id }
    }
    :negative_weight(id) => any item in items { item.id == id and item.weight < 0 }
    :reversed_dates(id) => any item in items {
      item.id == id and item.first_day is :on(first) and item.last_day is :on(last) and last < first
    }
    :unknown_item(id) => (any pair in known + held_out { pair.item == id })
      and every item in items { item.id != id }
    :weights_too_large => items.sum(item => max(item.weight, 0)) > Int.max_value()
  }
}

spec fn is_index_of(positions: Map<Int, Size>, items: [Item]) -> Bool {
  (every id, position in positions { position < items.size and items[position].id == id })
    and every position, item in items {
      positions.get(item.id) is some(found) and found == position
    }
}

spec fn is_excluded(excluded: Map<Int, List<Size>>, member: Int, position: Int) -> Bool {
  excluded.get(member) is some(linked) and any each in linked { each == position }
}

spec fn are_below(excluded: Map<Int, List<Size>>, size: Int) -> Bool {
  every _, linked in excluded {
    every position in linked { position < size }
  }
}

// `after` excludes these pairs, all that `before` did, and nothing else.
spec fn has_gained(
  after: Map<Int, List<Size>>,
  before: Map<Int, List<Size>>,
  pairs: [Pair],
  items: [Item],
) -> Bool {
  every member: Int {
    every position, item in items {
      is_excluded(after, member, position)
        == (is_excluded(before, member, position) or is_among(pairs, member, item.id))
    }
  }
}
