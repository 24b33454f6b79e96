// The items, and a request's day and types, as plain numbers. A request with its own day or types
// weighs thousands of items, and a slot is a quarter of an Item's size and has no text to look up.

import ./items { DayLimit, Item, Rules }
import ./relation { are_usable }
import ./request { Request }

// An item's tickets while it's available, its type's number, and its days' numbers.
pub data Slot { weight: Int, kind: Size, first: i32, last: i32 }

// A day's number, and the numbers of the allowed types, or none for all. They're in ascending
// order, so requests with the same day and types have equal keys.
pub data FilterKey { day: i32, kinds: List<Size>? }

// The same, with whether each type is allowed. That's quicker to test, but takes room for every
// type.
pub data Filter { day: i32, kinds: List<Bool> }

// This is a copy of `Request.tickets_for` that stays for speed. Each draw calls it for hundreds of
// slots, so it compares plain numbers and doesn't branch. A new test of an item has to go here too,
// and the proofs fail until it does.
pub fn Filter.tickets_for(self, slot: Slot) -> Int {
  proved require slot.kind < @kinds.size
  claim result == @weight_of(slot)

  if @kinds[slot.kind] & (slot.first <= @day) & (@day <= slot.last) { slot.weight } else { 0 }
}

// It has a slot for each item. One whose type the rules forbid has no weight.
pub type Catalog { pub readonly slots: List<Slot>, kind_numbers: Map<Text, Size> }
  claim @slots.sum(slot => slot.weight) <= Int.max_value()
  claim every slot in @slots {
    slot.weight >= 0 and slot.first <= slot.last and slot.kind < @kind_numbers.size
  }
  claim is_numbering(@kind_numbers)

// Every Date's number is between these.
const earliest = i32.min_value()
const latest = i32.max_value()

// The rules' day plays no part.
pub fn Catalog.new(items: [Item], rules: Rules) -> Catalog {
  proved require are_usable(items)
  claim result.is_for(items, rules)

  var slots = List<Slot>(), kind_numbers = Map<Text, Size>()
  for done, item in items {
    invariant is_numbering(kind_numbers) and slots.size == done
    invariant every position, slot in slots {
      is_slot_for(slot, items[position], rules, kind_numbers)
    }

    invariant slots.sum(slot => slot.weight)
      <= if rules.weighting is :uniform { done } else { items[..done].sum(each => each.weight) }

    slots.push(Slot {
      weight: if rules.kinds.include(item.kind) { rules.weighting.tickets_for(item) } else { 0 },
      kind: kind_numbers.get_or_insert(item.kind, kind_numbers.size),
      first: number_of(item.first_day, earliest),
      last: number_of(item.last_day, latest),
    })
  }

  Catalog { slots, kind_numbers }
}

pub fn Catalog.kind_count(self) -> Size { @kind_numbers.size }

pub fn Catalog.key_for(self, request: Request, rules: Rules) -> FilterKey {
  claim @is_key_for(result, request, rules)

  // There's only no day if no allowed item has dates, and then all days are alike.
  day = i32(request.day_under(rules)?.day_number() else 0)
  :only(names) = request.kinds else return FilterKey { day, kinds: none }

  var kinds = List<Size>()
  for name in names {
    invariant every other, number in @kind_numbers {
      kinds.has(number) == (names.has(other) and not _rest.has(other))
    }

    if @kind_numbers.get(name) is some(kind) { kinds.push(kind) }
  }

  kinds.sort()
  FilterKey { day, kinds }
}

pub fn Catalog.filter_for(self, key: FilterKey) -> Filter {
  proved require key.is_below(@kind_count())
  claim result.kinds.size == @kind_count()
  claim result.weights_of(@slots) == key.weights_of(@slots)

  var kinds = List.filled(@kind_count(), key.kinds is none)
  if key.kinds is some(allowed) {
    for done, kind in allowed {
      invariant every other, is_allowed in kinds { is_allowed == allowed[..done].has(other) }

      kinds[kind] = true
    }
  }

  Filter { day: key.day, kinds }
}

fn number_of(limit: DayLimit, unlimited: i32) -> i32 {
  if limit is :on(day) { i32(day.day_number()) } else { unlimited }
}

// The claims are written in these terms.

pub spec fn Slot.weight_on(self, day: Int) -> Int {
  if @first <= day <= @last { @weight } else { 0 }
}

pub spec fn Filter.weight_of(self, slot: Slot) -> Int {
  if slot.kind < @kinds.size and @kinds[slot.kind] { slot.weight_on(@day) } else { 0 }
}

pub spec fn Filter.weights_of(self, slots: [Slot]) -> [Int] { slots.map(slot => @weight_of(slot)) }

pub spec fn FilterKey.is_below(self, kind_count: Int) -> Bool {
  if @kinds is some(kinds) {
    every kind in kinds { kind < kind_count }
  } else {
    true
  }
}

spec fn FilterKey.allows(self, kind: Size) -> Bool {
  if @kinds is some(kinds) { kinds.has(kind) } else { true }
}

pub spec fn FilterKey.weights_of(self, slots: [Slot]) -> [Int] {
  slots.map(slot => if @allows(slot.kind) { slot.weight_on(@day) } else { 0 })
}

pub spec fn Catalog.is_for(self, items: [Item], rules: Rules) -> Bool {
  @slots.size == items.size
    and every position, slot in @slots { is_slot_for(slot, items[position], rules, @kind_numbers) }
}

pub spec fn Catalog.is_key_for(self, key: FilterKey, request: Request, rules: Rules) -> Bool {
  key.is_below(@kind_numbers.size)
    and (if request.day_under(rules) is some(day) { key.day == day.day_number() } else { true })
    and every name, number in @kind_numbers {
      key.allows(number) == if request.kinds is :only(names) { names.has(name) } else { true }
    }
}

spec fn is_slot_for(slot: Slot, item: Item, rules: Rules, kind_numbers: Map<Text, Size>) -> Bool {
  slot.weight == (if rules.allow_type_of(item) { rules.weight_of(item) } else { 0 })
    and kind_numbers.get(item.kind) is some(number)
    and slot.kind == number
    and slot.first == number_of(item.first_day, earliest)
    and slot.last == number_of(item.last_day, latest)
}

// Each name has a number of its own, counted from 0.
spec fn is_numbering(numbers: Map<Text, Size>) -> Bool {
  every name, number in numbers {
    number < numbers.size
      and every other, its_number in numbers { other == name or its_number != number }
  }
}

// The key weighs the slots just as the request weighs the items.
pub proof fn key_agrees(
  catalog: Catalog,
  key: FilterKey,
  request: Request,
  items: [Item],
  rules: Rules,
) {
  require catalog.is_for(items, rules), catalog.is_key_for(key, request, rules)
  require request.day is :on(_) or every item in items { not rules.lack_day_for(item) }
  claim key.weights_of(catalog.slots) == request.weights_of(items, rules)
}
