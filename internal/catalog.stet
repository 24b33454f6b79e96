// The items and a request's limits as plain numbers. A request with its own limits weighs thousands
// of items, and a slot is a quarter of an Item's size and has no text to look up.

import ./items { DayLimit, Item, Rules }
import ./request { Request }

// An item's tickets while it's available, its type's number, and its days' numbers.
pub data Slot { weight: Int, kind: Size, first: i32, last: i32 }

// A day's number, and whether each type is allowed.
pub data Filter { day: i32, kinds: List<Bool> }

pub fn Filter.tickets_for(self, slot: Slot) -> Int {
  proved require slot.kind < @kinds.size

  if @kinds[slot.kind] & (slot.first <= @day) & (@day <= slot.last) { slot.weight } else { 0 }
}

// It has a slot for each item. One whose type the rules forbid has no weight.
pub type Catalog { pub readonly slots: List<Slot>, kind_numbers: Map<Text, Size> }

// Every Date's number is between these.
const earliest = i32.min_value()
const latest = i32.max_value()

// The rules' day plays no part.
pub fn Catalog.new(items: [Item], rules: Rules) -> Catalog {
  var slots = List<Slot>(), kind_numbers = Map<Text, Size>()
  for item in items {
    slots.push(Slot {
      weight: rules.tickets_while_available(item),
      kind: kind_numbers.get_or_insert(item.kind, kind_numbers.size),
      first: number_of(item.first_day, earliest),
      last: number_of(item.last_day, latest),
    })
  }

  Catalog { slots, kind_numbers }
}

pub fn Catalog.kind_count(self) -> Size { @kind_numbers.size }

pub fn Catalog.filter_for(self, request: Request, rules: Rules) -> Filter {
  var kinds = List.filled(@kind_count(), request.kinds is :from_pool)
  if request.kinds is :only(names) {
    for name in names {
      if @kind_numbers.get(name) is some(kind) { kinds[kind] = true }
    }
  }

  // There's only no day if no allowed item has dates, and then all days are alike.
  Filter { day: i32(request.day_under(rules)?.day_number() else 0), kinds }
}

fn number_of(limit: DayLimit, unlimited: i32) -> i32 {
  if limit is :on(day) { i32(day.day_number()) } else { unlimited }
}
