// Makes pools, and answers a batch of requests. Each request goes through three parts in turn:
// routes.stet finds its candidates, keeping.stet takes out the items that it keeps, and
// drawing.stet draws the rest. pool_terms.stet has the terms that their claims are written in.

part routes, keeping, drawing, pool_terms

import ./bits { StuckBits, Ticket, every_word_was_tried, random_ticket, tickets_taken, words_read }
import ./catalog { Catalog, key_agrees }
import ./index { Index }
import ./items { DayNeeded, Item, Kinds, Rules, Weighting }
import ./keeping_terms {
  are_positions_of, is_first_unknown, keep_unknown_id, kept_from, weights_without,
}
import ./raffle { tickets_ascend }
import ./relation { Pair, Relation }
import ./remainder { Remainder }
import ./request { Count, Request, UndatedRequest, UnknownKeptItem }
import ./sample { Chance, Draw, Sample }
import ./sample_terms {
  are_distinct, are_exact, are_kept, are_winners, candidate_count, candidates_have_tickets,
  draw_count, is_right, none_is_repeated, rest_are_winners, weights_after,
}
import ./selection { Selection }
import ./selector { Selector }
import ./totals { Totals }
import ./urn { Candidates, Urn }

// A relation's items as one set of rules weighs them. Drawing doesn't change a pool.
pub type Pool { relation: Relation, rules: Rules, weights: Weights }
  claim if @weights is :fixed(totals) {
    totals.weights == @rules.weights_of(@relation.item_list())
      and every item in @relation.item_list() { not @rules.lack_day_for(item) }
  }
  claim if @weights is :by_day(index) { index.catalog.is_for(@relation.item_list(), @rules) }

// A pool's weights are either fixed by its rules, or depend on a day that every request brings.
type Weights = fixed(Totals) | by_day(Frozen<Index>)

// Takes time in proportion to the number of items, so keep the pool for as long as its rules apply.
pub fn Pool.new(relation: Relation, rules: Rules) -> Pool fails DayNeeded {
  spec items = relation.item_list()

  claim fails == any item in items { rules.lack_day_for(item) }
  claim if fails needed {
    items.first_where(item => rules.lack_day_for(item)) is some(first) and first.id == needed.item
  }

  claim if succeeds {
    result.is_made_from(relation, rules) and not result.needs_days()
  }

  spec weights = rules.weights_of(items)
  proof sum_le(
    items,
    item => if rules.admit(item) { rules.weight_of(item) } else { 0 },
    item => rules.weight_of(item),
  )

  // Listing the weights first would take a tenth longer.
  var totals = Totals.with_room(relation.item_list().size)
  for done, item in relation.item_list() {
    invariant totals.weights == weights[..done]
    invariant every earlier in items[..done] { not rules.lack_day_for(earlier) }

    proof tickets_ascend(weights, done, done + 1)
    totals.push(rules.tickets_for(item))
  }

  Pool { relation, rules, weights: :fixed(totals) }
}

// Makes a pool with no day, even over dated items. Every request to it has to bring one. It indexes
// the items by type and day, so keep the pool for all of your batches.
pub fn Pool.with_day_per_request(
  relation: Relation,
  weighting: Weighting,
  kinds: Kinds = :all,
) -> Pool {
  claim result.is_made_from(relation, Rules { weighting, kinds }) and result.needs_days()

  rules = Rules { weighting, kinds }
  Pool { relation, rules, weights: :by_day(index_of(relation, rules)) }
}

fn index_of(relation: Relation, rules: Rules) -> Frozen<Index> {
  claim result.catalog.is_for(relation.item_list(), rules)

  Frozen.of(Index.new(Catalog.new(relation.item_list(), rules)))
}

// Returns a sample for each request, in the same order. Requests are independent, so two for the
// same member may get the same pair. Each call of `bits` has to return 64 fresh random bits.
pub fn Pool.draw<E>(self, requests: [Request], bits: fn() -> u64 fails E) -> List<Sample>
    fails E | StuckBits | UndatedRequest | UnknownKeptItem {
  claim if succeeds {
    result.size == requests.size and @are_right(result, requests)
  }

  // The draws that aren't kept take one ticket each, in order, and each has the item that its
  // ticket won.
  claim if succeeds { @were_won_by(result, requests, tickets_taken()) }
  claim if succeeds { every_word_was_tried() }

  // A batch only fails for want of a day, an item or a ticket, so never because of its exclusions
  // or a shortfall.
  spec lacks_day = @needs_days() and requests.any(request => request.day is :from_pool)
  claim fails == (lacks_day or keep_unknown_id(requests, @items()) or random_ticket failed _)

  // The first request that lacks a day is named, before any word is read.
  claim if @needs_days()
      and requests.find_where(request => request.day is :from_pool) is some(first) {
    fails UndatedRequest(undated)
      and undated.position == first
      and words_read().is_empty()
      and random_ticket never called
  }

  // Failing that, so is the first id to keep that isn't among the items.
  claim if not lacks_day and keep_unknown_id(requests, @items()) {
    fails UnknownKeptItem(unknown)
      and is_first_unknown(unknown, requests, @items())
      and words_read().is_empty()
      and random_ticket never called
  }

  if @weights is :by_day(_)
      and requests.find_where(request => request.day is :from_pool) is some(position) {
    fail UndatedRequest { position }
  }

  @check_kept_ids(requests)
  batch_index = @index_for(requests)
  var selector = @selector_for(requests, batch_index)
  var remainders = Map<Int, Remainder>(), samples = List<Sample>()
  for done, request in requests {
    invariant samples.size == done and @are_right(samples, requests)
    invariant @were_won_by(samples, requests, tickets_taken()) and every_word_was_tried()

    // Whatever the earlier requests left for the later ones is right for this pool.
    invariant @are_remainders(remainders) and @can_use(selector)

    spec earlier = tickets_taken()
    entry = @cache_for(request, edit remainders)
    candidates = @candidates_for(request, done, entry, remainders, edit selector)

    // Every route leads to this one call, since proved.stet can't follow `bits` through several.
    samples.push(@sample(request, candidates, bits))
    proof one_more_sample(self, samples, requests, earlier, tickets_taken()[earlier.size..])
    prove tickets_taken() == earlier + tickets_taken()[earlier.size..]
  }

  samples
}
