// The user's items and pairs, checked once and indexed by member.

import ./items { Item }
import ./runs { Run, open_runs }

pub data Pair { member: Int, item: Int }

// Why the data was refused. Each case but the last holds an item's id.
pub type BadData =
  | repeated_item(Int)
  | negative_weight(Int)
  | reversed_dates(Int)
  | unknown_item(Int)
  | weights_too_large

BadData is Shown {
  fn text(self) -> Text {
    match self {
      :repeated_item(id) => "item {id} is listed twice"
      :negative_weight(id) => "item {id} has a negative weight"
      :reversed_dates(id) => "the last day of item {id} is before its first"
      :unknown_item(id) => "a pair names item {id}, which isn't among the items"
      :weights_too_large => "the weights add up to more than {Int.max_value()}"
    }
  }
}

// A relation never changes, and its copies share their data, so a copy takes constant time.
pub type Relation { items: Frozen<List<Item>>, runs_by_member: Frozen<Map<Int, List<Run>>> }

// Neither a known pair nor a held-out one is ever drawn. Pairs may come in any order and may
// repeat.
pub fn Relation.new(take items: List<Item>, known: [Pair], held_out: [Pair] = []) -> Relation
    fails BadData {
  check_items(items)
  positions = positions_by_id(items)

  var excluded = Map<Int, List<Size>>()
  exclude(edit excluded, known, positions)
  exclude(edit excluded, held_out, positions)

  var runs_by_member = Map<Int, List<Run>>()
  for member, linked in excluded { runs_by_member[member] = open_runs(linked, items.size) }
  Relation { items: Frozen.of(items), runs_by_member: Frozen.of(runs_by_member) }
}

// An item's position is its index here.
internal fn Relation.item_list(self) -> [Item] { @items.value }

// Returns the positions of the items that the member isn't paired with.
internal fn Relation.runs_for(self, member: Int) -> List<Run> {
  @runs_by_member.value.get(member) else open_runs([], @items.value.size)
}

fn check_items(items: [Item]) fails BadData {
  var total = 0
  for item in items {
    if item.weight < 0 { fail :negative_weight(item.id) }
    total = total.checked_add(item.weight) else fail :weights_too_large

    // The dates were probably swapped, and the item would silently never be drawn.
    if item.first_day is some(first) and item.last_day is some(last) and last < first {
      fail :reversed_dates(item.id)
    }
  }
}

fn positions_by_id(items: [Item]) -> Map<Int, Size> fails BadData {
  var positions = Map<Int, Size>()
  for position, item in items {
    if positions.has(item.id) { fail :repeated_item(item.id) }
    positions[item.id] = position
  }

  positions
}

fn exclude(edit excluded: Map<Int, List<Size>>, pairs: [Pair], positions: Map<Int, Size>)
    fails BadData {
  for pair in pairs {
    // If the pairs and the items were numbered differently, real links would be drawn as absent.
    position = positions.get(pair.item) else fail :unknown_item(pair.item)
    excluded.get_or_insert(pair.member, []).push(position)
  }
}
