// Requests, and how one's own day and types combine with its pool's rules.

import time { Date }
import ./items { Item, Rules }

pub type Count = Int where it >= 0

// A request's day, which takes the place of the pool's. It isn't an optional, or a date that didn't
// parse would pass for the pool's.
pub type RequestDay = from_pool | on(Date)

// A request's types, which only narrow the pool's. An empty set allows no type. This isn't an
// optional, or a set that wasn't found would allow all of the pool's.
pub type RequestKinds = from_pool | only(Set<Text>)

// Asks for `count` different items that the member isn't paired with.
pub data Request {
  member: Int,
  count: Count,
  day: RequestDay = :from_pool,
  kinds: RequestKinds = :from_pool,
  // The ids of items that the sample begins with, and that count toward `count`. One is left out if
  // it's paired with the member, unavailable, or of a forbidden type. Don't draw the rest with the
  // words that drew these, as the same seed would, or the sample is skewed.
  keep: List<Int> = [],
}

// The pool needs a day from every request. This is the position in the batch of the first that has
// none, counted from 0.
pub data UndatedRequest { position: Int }

UndatedRequest is Shown {
  fn text(self) -> Text {
    "request {@position} has no day, and the pool needs one from every request"
  }
}

// A request's list to keep has an id that isn't among the items. This is the position in the batch
// of the first such request, counted from 0, and its first such id.
pub data UnknownKeptItem { position: Int, item: Int }

UnknownKeptItem is Shown {
  fn text(self) -> Text {
    "request {@position} keeps item {@item}, which isn't among the items"
  }
}

// Naming the day that the rules already have is the same as leaving it out.
internal fn Request.has_own_day_or_kinds(self, rules: Rules) -> Bool {
  (@day is :on(day) and rules.day != day) or @kinds is :only(_)
}

internal fn Request.day_under(self, rules: Rules) -> Date? {
  if @day is :on(day) { day } else { rules.day }
}

// Whether the item's type and dates let it be in this request's sample, whether it's kept or drawn.
// It's inline because a call for each item would add a fifth to the work of weighing them all.
internal inline fn Request.allows(self, item: Item, rules: Rules) -> Bool {
  claim result == @admits(item, rules)

  item.is_available_on(@day_under(rules))
    and @kinds.include(item.kind)
    and rules.kinds.include(item.kind)
}

inline fn RequestKinds.include(self, kind: Str) -> Bool {
  if self is :only(kinds) { kinds.has(kind) } else { true }
}

// Returns how many tickets the item gets in a pool with these rules, which is 0 if it can't be
// drawn.
internal fn Request.tickets_for(self, item: Item, rules: Rules) -> Int {
  claim result == if @admits(item, rules) { rules.weight_of(item) } else { 0 }

  if @allows(item, rules) { rules.weighting.tickets_for(item) } else { 0 }
}

// The claims are written in these terms. They check the code above, so they don't call it.

pub spec fn Request.allows_type_of(self, item: Item) -> Bool {
  if @kinds is :only(kinds) { kinds.has(item.kind) } else { true }
}

// Both the request and the rules allow the item's type, and it's sure to be available.
pub spec fn Request.admits(self, item: Item, rules: Rules) -> Bool {
  @allows_type_of(item)
    and if @day is :on(day) { Rules { ..rules, day }.admit(item) } else { rules.admit(item) }
}

pub spec fn Request.weights_of(self, items: [Item], rules: Rules) -> [Int] {
  items.map(item => if @admits(item, rules) { rules.weight_of(item) } else { 0 })
}
