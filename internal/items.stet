// Items, and the rules that say which of them can be drawn and how often. `Kinds.include` is the
// test of an item's type, and `Item.is_available_on` is that of its dates. `Filter.tickets_for`
// repeats them on plain numbers, for speed.

import time { Date }

// One end of an item's availability. It isn't an optional, or a date that didn't parse would pass
// for no limit.
pub type DayLimit = no_limit | on(Date)

pub data Item {
  id: Int,
  // How popular the item is. Only the ratios between weights matter.
  weight: Int = 1,
  // The item's type, such as "book".
  kind: Text = "",
  // The item is available on both of these days and between them.
  first_day: DayLimit = :no_limit,
  last_day: DayLimit = :no_limit,
}

// With `popularity`, an item's chance is in proportion to its weight, so one whose weight is 0
// isn't a candidate. With `uniform`, weights are ignored.
pub type Weighting = uniform | popularity

// The allowed types of item. An empty set allows no type. This isn't an optional, or a set that
// wasn't found would allow them all.
pub type Kinds = all | only(Set<Text>)

pub data Rules {
  weighting: Weighting,
  kinds: Kinds = :all,
  // The day on which items have to be available. It can be left out if no allowed item has dates.
  day: Date? = none,
}

// The rules have no day, so there's no telling whether this item is available.
pub data DayNeeded { item: Int }

DayNeeded is Shown {
  fn text(self) -> Text {
    "item {@item} has availability dates, so the rules need a day"
  }
}

// Returns how many tickets the item gets, which is 0 if it can't be drawn.
internal fn Rules.tickets_for(self, item: Item) -> Int fails DayNeeded {
  claim fails == @lack_day_for(item)
  claim if succeeds {
    result == if @admit(item) { @weight_of(item) } else { 0 }
  }

  // The type comes first, since the processor can't predict a test of the dates, and a pool for a
  // few types spares most items that test.
  if not @kinds.include(item.kind) { return 0 }
  if item.is_available_on(@day) { return @weighting.tickets_for(item) }

  // If there's no day, then the item failed that test just because it has dates.
  if @day is none { fail DayNeeded { item: item.id } }
  0
}

// The next three run for every item. They're inline so that a development build doesn't call them
// either, since that's the build that test/make_pool.stet times.

// Returns how many tickets the item gets if it's allowed.
internal inline fn Weighting.tickets_for(self, item: Item) -> Int {
  match self {
    :uniform => 1
    :popularity => item.weight
  }
}

internal inline fn Kinds.include(self, kind: Str) -> Bool {
  if self is :only(kinds) { kinds.has(kind) } else { true }
}

// With no day, only an item that has no dates is sure to be available.
internal inline fn Item.is_available_on(self, day: Date?) -> Bool {
  if @first_day is :on(first) {
    date = day else return false
    if date < first { return false }
  }

  if @last_day is :on(last) {
    date = day else return false
    if last < date { return false }
  }

  true
}

// The claims are written in these terms. They check the code above, so they don't call it.

pub spec fn Rules.allow_type_of(self, item: Item) -> Bool {
  if @kinds is :only(kinds) { kinds.has(item.kind) } else { true }
}

pub spec fn Rules.lack_day_for(self, item: Item) -> Bool {
  @day is none
    and @allow_type_of(item)
    and not (item.first_day is :no_limit and item.last_day is :no_limit)
}

// The item's type is allowed, and it's sure to be available.
pub spec fn Rules.admit(self, item: Item) -> Bool {
  @allow_type_of(item)
    and (if item.first_day is :on(first) { @day is some(day) and first <= day } else { true })
    and (if item.last_day is :on(last) { @day is some(day) and day <= last } else { true })
}

pub spec fn Rules.weight_of(self, item: Item) -> Int {
  if @weighting is :popularity { item.weight } else { 1 }
}

pub spec fn Rules.weights_of(self, items: [Item]) -> [Int] {
  items.map(item => if @admit(item) { @weight_of(item) } else { 0 })
}
