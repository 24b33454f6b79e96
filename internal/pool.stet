// Draws absent pairs.

import ./bits { StuckBits, Ticket, every_word_was_tried, random_ticket, tickets_taken, words_read }
import ./catalog { Catalog, key_agrees }
import ./index { Index }
import ./items { DayNeeded, Item, Kinds, Rules, Weighting }
import ./keeping_terms {
  are_positions_of, is_first_unknown, keep_unknown_id, kept_from, weights_without,
}
import ./raffle { tickets_ascend }
import ./relation { Pair, Relation }
import ./remainder { Remainder }
import ./request { Count, Request, UndatedRequest, UnknownKeptItem }
import ./sample { Chance, Draw, Sample }
import ./sample_terms {
  are_distinct, are_exact, are_kept, are_winners, candidate_count, candidates_have_tickets,
  draw_count, is_right, none_is_repeated, rest_are_winners, weights_after,
}
import ./selection { Selection }
import ./selector { Selector }
import ./totals { Totals }
import ./urn { Candidates, Urn }

// A relation's items as one set of rules weighs them. Drawing doesn't change a pool.
pub type Pool { relation: Relation, rules: Rules, weights: Weights }
  claim if @weights is :fixed(totals) {
    totals.weights == @rules.weights_of(@relation.item_list())
      and every item in @relation.item_list() { not @rules.lack_day_for(item) }
  }
  claim if @weights is :by_day(index) { index.catalog.is_for(@relation.item_list(), @rules) }

// A pool's weights are either fixed by its rules, or depend on a day that every request brings.
type Weights = fixed(Totals) | by_day(Frozen<Index>)

// Takes time in proportion to the number of items, so keep the pool for as long as its rules apply.
pub fn Pool.new(relation: Relation, rules: Rules) -> Pool fails DayNeeded {
  spec items = relation.item_list()

  claim fails == any item in items { rules.lack_day_for(item) }
  claim if fails needed {
    items.first_where(item => rules.lack_day_for(item)) is some(first) and first.id == needed.item
  }

  claim if succeeds {
    result.is_made_from(relation, rules) and not result.needs_days()
  }

  spec weights = rules.weights_of(items)
  proof sum_le(
    items,
    item => if rules.admit(item) { rules.weight_of(item) } else { 0 },
    item => rules.weight_of(item),
  )

  // Listing the weights first would take a tenth longer.
  var totals = Totals.with_room(relation.item_list().size)
  for done, item in relation.item_list() {
    invariant totals.weights == weights[..done]
    invariant every earlier in items[..done] { not rules.lack_day_for(earlier) }

    proof tickets_ascend(weights, done, done + 1)
    totals.push(rules.tickets_for(item))
  }

  Pool { relation, rules, weights: :fixed(totals) }
}

// Makes a pool with no day, even over dated items. Every request to it has to bring one. It indexes
// the items by type and day, so keep the pool for all of your batches.
pub fn Pool.with_day_per_request(
  relation: Relation,
  weighting: Weighting,
  kinds: Kinds = :all,
) -> Pool {
  claim result.is_made_from(relation, Rules { weighting, kinds }) and result.needs_days()

  rules = Rules { weighting, kinds }
  Pool { relation, rules, weights: :by_day(index_of(relation, rules)) }
}

fn index_of(relation: Relation, rules: Rules) -> Frozen<Index> {
  claim result.catalog.is_for(relation.item_list(), rules)

  Frozen.of(Index.new(Catalog.new(relation.item_list(), rules)))
}

// Returns a sample for each request, in the same order. Requests are independent, so two for the
// same member may get the same pair. Each call of `bits` has to return 64 fresh random bits.
pub fn Pool.draw<E>(self, requests: [Request], bits: fn() -> u64 fails E) -> List<Sample>
    fails E | StuckBits | UndatedRequest | UnknownKeptItem {
  claim if succeeds {
    result.size == requests.size and @are_right(result, requests)
  }

  // The draws that aren't kept take one ticket each, in order, and each has the item that its
  // ticket won.
  claim if succeeds { @were_won_by(result, requests, tickets_taken()) }
  claim if succeeds { every_word_was_tried() }

  // A batch only fails for want of a day, an item or a ticket, so never because of its exclusions
  // or a shortfall.
  spec lacks_day = @needs_days() and requests.any(request => request.day is :from_pool)
  claim fails == (lacks_day or keep_unknown_id(requests, @items()) or random_ticket failed _)

  // The first request that lacks a day is named, before any word is read.
  claim if @needs_days()
      and requests.find_where(request => request.day is :from_pool) is some(first) {
    fails UndatedRequest(undated)
      and undated.position == first
      and words_read().is_empty()
      and random_ticket never called
  }

  // Failing that, so is the first id to keep that isn't among the items.
  claim if not lacks_day and keep_unknown_id(requests, @items()) {
    fails UnknownKeptItem(unknown)
      and is_first_unknown(unknown, requests, @items())
      and words_read().is_empty()
      and random_ticket never called
  }

  if @weights is :by_day(_)
      and requests.find_where(request => request.day is :from_pool) is some(position) {
    fail UndatedRequest { position }
  }

  @check_kept_ids(requests)
  batch_index = @index_for(requests)
  var selector = @selector_for(requests, batch_index)

  // A member with many links tends to have many requests, so its exclusions are subtracted once.
  var remainders = Map<Int, Remainder>(), samples = List<Sample>()
  for done, request in requests {
    invariant samples.size == done and @are_right(samples, requests)
    invariant @were_won_by(samples, requests, tickets_taken()) and every_word_was_tried()

    // Whatever the earlier requests left for the later ones is right for this pool.
    invariant @are_remainders(remainders) and @can_use(selector)

    spec earlier = tickets_taken()
    entry = @cache_for(request, edit remainders)
    source = @source_for(request, done, entry, remainders, edit selector)
    samples.push(@sample(request, source.candidates(), bits))
    proof one_more_sample(self, samples, requests, earlier, tickets_taken()[earlier.size..])
    prove tickets_taken() == earlier + tickets_taken()[earlier.size..]
  }

  samples
}

// Where a request's candidates come from. It owns whatever was made for that request alone.
type Source =
  | cached(read Totals, read Remainder)
  | remainder(Totals, Remainder)
  | selection(Selection)

fn Source.candidates(self) -> Candidates {
  match self {
    :cached(totals, remainder) => :remainder(totals, remainder)
    :remainder(totals, remainder) => :remainder(totals, remainder)
    :selection(selection) => :selection(selection)
  }
}

// If the request can use its member's entry in the cache, this makes sure that there is one, and
// returns its position.
fn Pool.cache_for(self, request: Request, edit remainders: Map<Int, Remainder>) -> Int? {
  proved require @are_remainders(remainders)
  claim @are_remainders(remainders)
  claim if result is some(entry) { @is_entry_for(request, entry, remainders) }

  :fixed(totals) = @weights else return none
  if request.has_own_day_or_kinds(@rules) { return none }
  if remainders.position(request.member) is some(entry) { return entry }

  remainders.position_or_insert(request.member, @remainder_for(request, totals))
}

fn Pool.source_for(
  self,
  request: Request,
  turn: Int,
  entry: Int?,
  remainders: Map<Int, Remainder>,
  edit selector: Selector?,
) -> Source {
  proved require @can_use(selector)
  proved require request.day is :on(_) or not @needs_days()
  proved require if entry is some(cached) { @is_entry_for(request, cached, remainders) }
  claim result.candidates().are_valid() and result.candidates().weights() == @weights_for(request)
  claim @can_use(selector)

  if @weights is :fixed(totals) and entry is some(cached) {
    :cached(totals, remainders.value_at(cached))
  } else if edit selector is some(indexed) {
    :selection(@selection_for(request, turn, edit indexed))
  } else {
    totals = @totals_for(request)
    remainder = @remainder_for(request, totals)
    :remainder(totals, remainder)
  }
}

fn Pool.check_kept_ids(self, requests: [Request]) fails UnknownKeptItem {
  claim fails == keep_unknown_id(requests, @items())
  claim if fails unknown { is_first_unknown(unknown, requests, @items()) }

  for position, request in requests {
    if request.keep.first_where(id => @relation.position_of(id) is none) is some(item) {
      fail UnknownKeptItem { position, item }
    }
  }
}

// Making an index takes about as long as weighing every item this many times.
const index_cost = 10

// A pool with fixed weights keeps no index, so that users who have no need of one don't pay for it.
// It makes one for a batch that would be slower without.
fn Pool.index_for(self, requests: [Request]) -> Frozen<Index>? {
  claim if result is some(index) { index.catalog.is_for(@items(), @rules) }

  if @weights is :by_day(index) { return index }
  if requests.count(request => request.has_own_day_or_kinds(@rules)) <= index_cost { return none }
  index_of(@relation, @rules)
}

fn Pool.selector_for(self, requests: [Request], batch_index: Frozen<Index>?) -> Selector? {
  proved require if batch_index is some(index) { index.catalog.is_for(@items(), @rules) }
  claim @can_use(result)

  some(index) = batch_index else return none
  var selector = Selector.new(index, @relation)
  for turn, request in requests {
    if request.has_own_day_or_kinds(@rules) { selector.plan(turn, request, @rules) }
  }

  selector
}

fn Pool.selection_for(self, request: Request, turn: Int, edit selector: Selector) -> Selection {
  proved require @owns(selector)
  proved require request.day is :on(_) or not @needs_days()
  claim result.remaining == @weights_for(request) and @owns(selector)

  key = selector.index.catalog.key_for(request, @rules)
  proof key_agrees(selector.index.catalog, key, request, @items(), @rules)
  selector.select(turn, request.member, key)
}

fn Pool.totals_for(self, request: Request) -> Totals {
  claim result.weights == request.weights_of(@items(), @rules)

  weights = @relation.item_list().map(item => request.tickets_for(item, @rules))
  proof sum_le(
    @items(),
    item => if request.admits(item, @rules) { @rules.weight_of(item) } else { 0 },
    item => @rules.weight_of(item),
  )
  Totals.new(weights)
}

fn Pool.remainder_for(self, request: Request, totals: Totals) -> Remainder {
  proved require totals.weights == request.weights_of(@items(), @rules)
  claim result.all == totals.weights and result.remaining == @weights_for(request)

  Remainder.new(totals, @relation.runs_for(request.member))
}

// Returns the positions of the items that the request keeps, in the order of its list.
fn Pool.kept_positions(self, request: Request) -> List<Size> {
  claim are_positions_of(result, @kept_for(request), @items())

  spec eligible = @eligible_for(request)
  var kept = Set<Size>()
  for done, id in request.keep {
    invariant are_positions_of(
      kept.keys(),
      kept_from(request.keep[..done], request.count, @items(), eligible),
      @items(),
    )

    // The list may be older than the data, and a sample never has a pair that's ruled out.
    if kept.size < request.count
        and @relation.position_of(id) is some(position)
        and not @relation.is_paired(request.member, position)
        and request.allows(@relation.item_list()[position], @rules) {
      kept.add(position)
    }
  }

  kept.keys()
}

// Returns the start of the request's sample, and takes those items out of the urn.
fn Pool.take_kept(self, request: Request, edit urn: Urn) -> List<Draw> {
  proved require urn.is_full() and urn.weights.size == @items().size
  claim are_kept(result, request.member, @kept_for(request))
  claim result.size <= request.count
  claim urn.weights == weights_without(@kept_for(request), @items(), old urn.weights)

  positions = @kept_positions(request)
  draws = positions.map(position => Draw {
    pair: Pair { member: request.member, item: @relation.id_at(position) },
    chance: Chance { weight: 1, total: 1 },
  })

  urn.take_out(positions)
  if draws.size > request.count { never }
  draws
}

fn Pool.sample<E>(
  self,
  request: Request,
  candidates: Candidates,
  bits: fn() -> u64 fails E,
) -> Sample fails E | StuckBits {
  proved require candidates.are_valid() and candidates.weights() == @weights_for(request)
  claim if succeeds {
    is_right(result, request, @kept_for(request), @items(), candidates.weights())
  }

  claim fails == (random_ticket failed _)

  // Kept items take no ticket. Each of the others takes one, and is the item that it won.
  claim if succeeds {
    random_ticket.calls.size == result.draws.size - @kept_for(request).size
      and every_word_was_tried()
  }

  claim if succeeds {
    rest_are_winners(
      result.draws,
      tickets_taken(),
      0,
      @kept_for(request),
      @items(),
      candidates.weights(),
    )
  }

  var urn = Urn.new(candidates)
  kept = if request.keep.is_empty() { List<Draw>() } else { @take_kept(request, edit urn) }
  prove urn.weights == weights_without(@kept_for(request), @items(), candidates.weights())
  prove are_kept(kept, request.member, @kept_for(request))
  wanted = request.count - kept.size
  drawn = @draw_up_to(wanted, request.member, urn, bits)
  shortfall = wanted - drawn.size
  proof none_is_repeated(
    kept,
    drawn,
    request.member,
    @kept_for(request),
    @items(),
    candidates.weights(),
  )
  Sample {
    member: request.member,
    shortfall,
    draws: if kept.is_empty() { drawn } else { kept + drawn },
  }
}

// A call would add 5% to the time of a request for one pair.
inline fn Pool.draw_up_to<E>(
  self,
  count: Count,
  member: Int,
  take urn: Urn,
  bits: fn() -> u64 fails E,
) -> List<Draw> fails E | StuckBits {
  proved require urn.weights.size == @items().size

  spec items = @items()
  spec weights = (old urn).weights
  claim if succeeds { result.size <= count }
  claim if succeeds {
    result.size == min(count, candidate_count(weights))
      and are_distinct(result)
      and are_exact(result, member, items, weights)
  }

  claim fails == (random_ticket failed _)

  // Each draw takes one random ticket from among all that are left, and no ticket is thrown away.
  claim if succeeds {
    random_ticket.calls.size == result.size and every_word_was_tried()
  }

  claim before Urn.take_winner(from_urn, ticket) {
    last random_ticket(among) returned chosen
      and chosen.number == ticket
      and among == from_urn.weights.sum()
  }

  // The item in each draw is the one that its ticket won.
  claim if succeeds { are_winners(result, tickets_taken(), 0, items, weights) }

  var draws = List<Draw>()
  while draws.size < count and urn.total() > 0 {
    invariant urn.weights.size == weights.size and draws.size <= count
    invariant random_ticket.calls.size == draws.size and every_word_was_tried()
    invariant are_exact(draws, member, items, weights) and are_distinct(draws)
    invariant urn.weights.sum() == weights.sum() - draws.sum(draw => draw.chance.weight)
    invariant candidate_count(urn.weights) == candidate_count(weights) - draws.size
    invariant urn.weights == weights_after(draws, items, weights)
    invariant are_winners(draws, tickets_taken(), 0, items, weights)

    total = urn.total()
    winner = urn.take_winner(random_ticket(total, bits).number)
    pair = Pair { member, item: @relation.id_at(winner.position) }
    draws.push(Draw { pair, chance: Chance { weight: winner.weight, total } })
  }

  proof candidates_have_tickets(urn.weights)
  draws
}

// The claims above are written in these terms.

pub spec fn Pool.items(self) -> [Item] { @relation.item_list() }

// Each item's weight as a candidate for this request, which is 0 if it isn't one.
pub spec fn Pool.weights_for(self, request: Request) -> [Int] {
  range_list(0, @items().size)
    .map(
      position => if @relation.is_absent(request.member, position)
          and request.admits(@items()[position], @rules) {
        @rules.weight_of(@items()[position])
      } else {
        0
      }
    )
}

// Whether each item may be in this request's sample, whatever its weight.
pub spec fn Pool.eligible_for(self, request: Request) -> [Bool] {
  range_list(0, @items().size).map(position => {
    @relation.is_absent(request.member, position) and request.admits(@items()[position], @rules)
  })
}

// The ids that the request's sample begins with.
pub spec fn Pool.kept_for(self, request: Request) -> [Int] {
  opaque
  kept_from(request.keep, request.count, @items(), @eligible_for(request))
}

pub spec fn Pool.kept_count(self, requests: [Request]) -> Int {
  requests.sum(request => @kept_for(request).size)
}

pub spec fn Pool.needs_days(self) -> Bool { @weights is :by_day(_) }

pub spec fn Pool.is_made_from(self, relation: Relation, rules: Rules) -> Bool {
  @items() == relation.item_list() and every request: Request {
    every position, item in @items() {
      is_eligible = relation.is_absent(request.member, position) and request.admits(item, rules)
      @eligible_for(request)[position] == is_eligible
        and @weights_for(request)[position] == if is_eligible { rules.weight_of(item) } else { 0 }
    }
  }
}

spec fn Pool.owns(self, selector: Selector) -> Bool {
  identical(selector.relation, @relation) and selector.index.catalog.is_for(@items(), @rules)
}

spec fn Pool.can_use(self, selector: Selector?) -> Bool {
  opaque
  if selector is some(indexed) { @owns(indexed) } else { true }
}

spec fn Pool.is_remainder_for(self, remainder: Remainder, member: Int) -> Bool {
  remainder.all == @rules.weights_of(@items())
    and remainder.remaining == @weights_for(Request { member, count: 0 })
}

spec fn Pool.are_remainders(self, remainders: Map<Int, Remainder>) -> Bool {
  opaque
  every member, cached in remainders { @is_remainder_for(cached, member) }
}

spec fn Pool.is_entry_for(
  self,
  request: Request,
  entry: Int,
  remainders: Map<Int, Remainder>,
) -> Bool {
  opaque
  not request.has_own_day_or_kinds(@rules)
    and 0 <= entry < remainders.size
    and @is_remainder_for(remainders.value_at(entry), request.member)
}

pub spec fn Pool.are_right(self, samples: [Sample], requests: [Request]) -> Bool {
  samples.size <= requests.size and every index, sample in samples {
    is_right(
      sample,
      requests[index],
      @kept_for(requests[index]),
      @items(),
      @weights_for(requests[index]),
    )
  }
}

internal spec fn Pool.were_won_by(
  self,
  samples: [Sample],
  requests: [Request],
  tickets: [Ticket?],
) -> Bool {
  samples.size <= requests.size
    and tickets.size == draw_count(samples) - @kept_count(requests[..samples.size])
    and every index, sample in samples {
      rest_are_winners(
        sample.draws,
        tickets,
        draw_count(samples[..index]) - @kept_count(requests[..index]),
        @kept_for(requests[index]),
        @items(),
        @weights_for(requests[index]),
      )
    }
}

// The latest sample's tickets follow those of the samples before it.
proof fn one_more_sample(
  pool: Pool,
  samples: [Sample],
  requests: [Request],
  earlier: [Ticket?],
  its_own: [Ticket?],
) {
  require 1 <= samples.size <= requests.size

  spec done = samples.size - 1
  spec kept = pool.kept_for(requests[done])

  require pool.were_won_by(samples[..done], requests, earlier)
  require its_own.size == samples[done].draws.size - kept.size
  require rest_are_winners(
    samples[done].draws,
    its_own,
    0,
    kept,
    pool.items(),
    pool.weights_for(requests[done]),
  )

  claim pool.were_won_by(samples, requests, earlier + its_own)
}
