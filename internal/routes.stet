// Finds a request's candidates by one of three routes, each of which is a case of `Candidates`.
// They give the same tickets to the same items, so the choice only affects time and memory.
//
// 1. `:cached`. A request with no day or types of its own uses the totals that `Pool.new` made. A
//    member with many links tends to have many requests, so its exclusions are subtracted once for
//    the batch, and the remainder is cached.
// 2. `:indexed`. If the batch has an index, any other request gets a selection from it, without a
//    visit to every item. A pool from `with_day_per_request` always takes this route.
// 3. `:weighed`. With no index, such a request weighs every item for itself.
//
// `Pool.draw` calls `index_for` and `selector_for` once for a batch, and then `cache_for` and
// `candidates_for` for each request.

part of pool

// Making an index takes about as long as weighing every item this many times.
const index_cost = 10

// A pool with fixed weights keeps no index, so that users who have no need of one don't pay for it.
// It makes one for a batch that would be slower without.
fn Pool.index_for(self, requests: [Request]) -> Frozen<Index>? {
  claim if result is some(index) { index.catalog.is_for(@items(), @rules) }

  if @weights is :by_day(index) { return index }
  if requests.count(request => request.has_own_day_or_kinds(@rules)) <= index_cost { return none }
  index_of(@relation, @rules)
}

// Tells the selector which requests are coming, so that it can hold the work that they share.
fn Pool.selector_for(self, requests: [Request], batch_index: Frozen<Index>?) -> Selector? {
  proved require if batch_index is some(index) { index.catalog.is_for(@items(), @rules) }
  claim @can_use(result)

  some(index) = batch_index else return none
  var selector = Selector.new(index, @relation)
  for turn, request in requests {
    if request.has_own_day_or_kinds(@rules) { selector.plan(turn, request, @rules) }
  }

  selector
}

// If the request takes the first route, this makes sure that its member's remainder is in the
// cache, and returns its position there. It's apart from `candidates_for` because a function can't
// return a borrow of what it edits, and the position saves looking the member up again.
fn Pool.cache_for(self, request: Request, edit remainders: Map<Int, Remainder>) -> Int? {
  proved require @are_remainders(remainders)
  claim @are_remainders(remainders)
  claim if result is some(entry) { @is_entry_for(request, entry, remainders) }

  :fixed(totals) = @weights else return none
  if request.has_own_day_or_kinds(@rules) { return none }
  if remainders.position(request.member) is some(entry) { return entry }

  remainders.position_or_insert(request.member, @remainder_for(request, totals))
}

fn Pool.candidates_for(
  self,
  request: Request,
  turn: Int,
  entry: Int?,
  remainders: Map<Int, Remainder>,
  edit selector: Selector?,
) -> Candidates {
  proved require @can_use(selector)
  proved require request.day is :on(_) or not @needs_days()
  proved require if entry is some(cached) { @is_entry_for(request, cached, remainders) }
  claim result.are_valid() and result.weights() == @weights_for(request)
  claim @can_use(selector)

  if @weights is :fixed(totals) and entry is some(cached) {
    :cached(totals, remainders.value_at(cached))
  } else if edit selector is some(indexed) {
    :indexed(@selection_for(request, turn, edit indexed))
  } else {
    totals = @totals_for(request)
    remainder = @remainder_for(request, totals)
    :weighed(totals, remainder)
  }
}

fn Pool.selection_for(self, request: Request, turn: Int, edit selector: Selector) -> Selection {
  proved require @owns(selector)
  proved require request.day is :on(_) or not @needs_days()
  claim result.remaining == @weights_for(request) and @owns(selector)

  key = selector.index.catalog.key_for(request, @rules)
  proof key_agrees(selector.index.catalog, key, request, @items(), @rules)
  selector.select(turn, request.member, key)
}

fn Pool.totals_for(self, request: Request) -> Totals {
  claim result.weights == request.weights_of(@items(), @rules)

  weights = @relation.item_list().map(item => request.tickets_for(item, @rules))
  proof sum_le(
    @items(),
    item => if request.admits(item, @rules) { @rules.weight_of(item) } else { 0 },
    item => @rules.weight_of(item),
  )
  Totals.new(weights)
}

fn Pool.remainder_for(self, request: Request, totals: Totals) -> Remainder {
  proved require totals.weights == request.weights_of(@items(), @rules)
  claim result.all == totals.weights and result.remaining == @weights_for(request)

  Remainder.new(totals, @relation.runs_for(request.member))
}

// The claims above are written in these terms.

spec fn Pool.owns(self, selector: Selector) -> Bool {
  identical(selector.relation, @relation) and selector.index.catalog.is_for(@items(), @rules)
}

spec fn Pool.can_use(self, selector: Selector?) -> Bool {
  opaque
  if selector is some(indexed) { @owns(indexed) } else { true }
}

spec fn Pool.is_remainder_for(self, remainder: Remainder, member: Int) -> Bool {
  remainder.all == @rules.weights_of(@items())
    and remainder.remaining == @weights_for(Request { member, count: 0 })
}

spec fn Pool.are_remainders(self, remainders: Map<Int, Remainder>) -> Bool {
  opaque
  every member, cached in remainders { @is_remainder_for(cached, member) }
}

spec fn Pool.is_entry_for(
  self,
  request: Request,
  entry: Int,
  remainders: Map<Int, Remainder>,
) -> Bool {
  opaque
  not request.has_own_day_or_kinds(@rules)
    and 0 <= entry < remainders.size
    and @is_remainder_for(remainders.value_at(entry), request.member)
}
