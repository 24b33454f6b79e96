// The package's rules from end to end, in terms of what the user supplied. This file is only here
// for its proofs, and users can't import it.

import json
import ./absent {
  Item, Pair, Pool, Relation, Request, Rules, Sample, UndatedRequest, UnknownKeptItem,
}
import ./internal/bits { random_ticket, ticket_of, tickets_taken, words_read }
import ./internal/keeping_terms {
  is_eligible, is_first_unknown, keep_unknown_id, kept_from, weights_without,
}
import ./internal/relation { are_listed, are_usable, have_distinct_ids, is_among }
import ./internal/sample_terms { draw_count, is_right, rest_are_winners }

pub data OutOfBits {}

// Makes the three calls as a user would, with any words at all as the random bits. With
// `day_per_request`, the pool is one that has no day and needs one from every request.
pub fn draw_from(
  items: [Item],
  known: [Pair],
  held_out: [Pair],
  rules: Rules,
  day_per_request: Bool,
  requests: [Request],
  take words: List<u64>,
) -> List<Sample> {
  require rules.day is none or not day_per_request
  claim terminates

  // Each request gets its kept items, and then as many different candidates as it can, with their
  // exact chances.
  claim if succeeds {
    result.size == requests.size and every index, sample in result {
      is_right(
        sample,
        requests[index],
        kept_for(requests[index], items, known, held_out, rules),
        items,
        weights_for(requests[index], items, known, held_out, rules),
      )
    }
  }

  // Kept items take no ticket. The others take one each, in order, and have the item that it won.
  claim if succeeds {
    tickets_taken().size == draw_count(result) - kept_count(requests, items, known, held_out, rules)
      and every index, sample in result {
        rest_are_winners(
          sample.draws,
          tickets_taken(),
          draw_count(result[..index])
            - kept_count(requests[..index], items, known, held_out, rules),
          kept_for(requests[index], items, known, held_out, rules),
          items,
          weights_for(requests[index], items, known, held_out, rules),
        )
      }
  }

  // If other code could try a word and throw it away, the draws could be biased or retried.
  claim never uses bits.read_word except [random_ticket]

  spec lacks_day = if day_per_request {
    requests.any(request => request.day is :from_pool)
  } else {
    items.any(item => rules.lack_day_for(item))
  }

  // Good data always gets its samples, unless the words run out or are stuck.
  claim succeeds
    == (are_usable(items)
      and have_distinct_ids(items)
      and are_listed(known, items)
      and are_listed(held_out, items)
      and not lacks_day
      and not keep_unknown_id(requests, items)
      and random_ticket never failed _)

  // If every request has to bring a day, the first that doesn't is named, and no word is read.
  claim if day_per_request
      and Relation.new returned _
      and requests.find_where(request => request.day is :from_pool) is some(first) {
    fails UndatedRequest(undated) and undated.position == first and words_read().is_empty()
  }

  // If no day is missing, the first unknown id to keep is named, and no word is read.
  claim if Relation.new returned _ and not lacks_day and keep_unknown_id(requests, items) {
    fails UnknownKeptItem(unknown)
      and is_first_unknown(unknown, requests, items)
      and words_read().is_empty()
  }

  // The harm that must never happen, stated without the terms that the other claims use.
  claim if succeeds {
    every index, sample in result {
      every draw in sample.draws {
        not known.has(draw.pair) and not held_out.has(draw.pair) and every item in items {
          if item.id == draw.pair.item { not is_forbidden(item, rules, requests[index]) }
        }
      }
    }
  }

  relation = Relation.new(items, known, held_out)
  pool = if day_per_request {
    Pool.with_day_per_request(relation, rules.weighting, rules.kinds)
  } else {
    Pool.new(relation, rules)
  }

  prove every request: Request {
    pool.weights_for(request) == weights_for(request, items, known, held_out, rules)
  }

  prove every request: Request {
    pool.eligible_for(request) == eligible_for(request, items, known, held_out, rules)
  }

  prove every request: Request {
    pool.kept_for(request) == kept_for(request, items, known, held_out, rules)
  }

  prove every end in 0..=requests.size {
    pool.kept_count(requests[..end]) == kept_count(requests[..end], items, known, held_out, rules)
  }

  samples = pool.draw(requests, () => give_word(edit words))
  prove every index, sample in samples {
    is_harmless(sample, requests[index], items, known, held_out, rules)
  } by {
    right_is_harmless(sample, requests[index], items, known, held_out, rules)
  }

  samples
}

// The next four say what any pool does with the user's words. They're separate because the prover
// has to follow the closure through every loop, and can't do so for all of their claims at once.

// The word that's tried as a ticket is the latest that was given, unchanged.
pub fn tries_words_unchanged(
  pool: Pool,
  requests: [Request],
  take words: List<u64>,
) -> List<Sample> {
  claim before ticket_of(word, _) { last give_word returned given and given == word }

  pool.draw(requests, () => give_word(edit words))
}

// Each word is tried, just once, before the next one is asked for.
pub fn tries_words_in_turn(pool: Pool, requests: [Request], take words: List<u64>) -> List<Sample> {
  claim before give_word { give_word.calls.size == ticket_of.calls.size }

  pool.draw(requests, () => give_word(edit words))
}

// Every word reaches `random_ticket`, which only passes over unusable ones. So if that has read no
// words, then the source hasn't been asked for any.
pub fn reads_every_word(pool: Pool, requests: [Request], take words: List<u64>) -> List<Sample> {
  claim give_word.calls.size == words_read().size
  claim if succeeds { give_word.calls.size == ticket_of.calls.size }

  pool.draw(requests, () => give_word(edit words))
}

// If the user's source fails then they get that failure, and they don't get it otherwise.
pub fn passes_failure_on(pool: Pool, requests: [Request], take words: List<u64>) -> List<Sample> {
  claim (fails OutOfBits) == (give_word failed _)

  pool.draw(requests, () => give_word(edit words))
}

// A request has the weights and kept items that it would in an ordinary pool made for its day, and
// for the types that both it and its pool allow. By the claims above, those and the words decide
// the rest.
pub proof fn is_as_in_ordinary_pool(
  items: [Item],
  known: [Pair],
  held_out: [Pair],
  rules: Rules,
  request: Request,
  ordinary: Rules,
) {
  require ordinary.weighting == rules.weighting
  require ordinary.day == if request.day is :on(own) { some(own) } else { rules.day }
  require every item in items {
    ordinary.allow_type_of(item)
      == (rules.allow_type_of(item)
        and not (request.kinds is :only(kinds) and not kinds.has(item.kind)))
  }

  spec plain = Request { member: request.member, count: request.count, keep: request.keep }
  claim weights_for(request, items, known, held_out, rules)
    == weights_for(plain, items, known, held_out, ordinary)
  claim kept_for(request, items, known, held_out, rules)
    == kept_for(plain, items, known, held_out, ordinary)
}

// For a request with no list, the claims above are about all of its draws and all of its
// candidates.
pub proof fn empty_list_changes_nothing(
  items: [Item],
  known: [Pair],
  held_out: [Pair],
  rules: Rules,
  request: Request,
) {
  require request.keep.is_empty()

  spec kept = kept_for(request, items, known, held_out, rules)
  spec weights = weights_for(request, items, known, held_out, rules)
  claim kept.is_empty() and weights_without(kept, items, weights) == weights
}

// A sample that's saved as JSON reads back exactly as it was, alone or in a list.
pub proof fn samples_read_back(sample: Sample, samples: List<Sample>) {
  claim json.try_decode<Sample>(json.encode(sample)) == sample
  claim json.try_decode<List<Sample>>(json.encode(samples)) == samples
}

// The user's source of bits, which has a name so that claims can follow its calls.
fn give_word(edit words: List<u64>) -> u64 { words.pop() else fail OutOfBits {} }

// Each item's weight as a candidate for this request, which is 0 if it isn't one.
spec fn weights_for(
  request: Request,
  items: [Item],
  known: [Pair],
  held_out: [Pair],
  rules: Rules,
) -> [Int] {
  items.map(item => {
    is_paired =
      is_among(known, request.member, item.id) or is_among(held_out, request.member, item.id)
    if request.admits(item, rules) and not is_paired { rules.weight_of(item) } else { 0 }
  })
}

// Whether each item may be in this request's sample, whatever its weight.
spec fn eligible_for(
  request: Request,
  items: [Item],
  known: [Pair],
  held_out: [Pair],
  rules: Rules,
) -> [Bool] {
  items.map(item => {
    is_paired =
      is_among(known, request.member, item.id) or is_among(held_out, request.member, item.id)
    request.admits(item, rules) and not is_paired
  })
}

spec fn kept_for(
  request: Request,
  items: [Item],
  known: [Pair],
  held_out: [Pair],
  rules: Rules,
) -> [Int] {
  opaque
  kept_from(
    request.keep,
    request.count,
    items,
    eligible_for(request, items, known, held_out, rules),
  )
}

spec fn kept_count(
  requests: [Request],
  items: [Item],
  known: [Pair],
  held_out: [Pair],
  rules: Rules,
) -> Int {
  requests.sum(request => kept_for(request, items, known, held_out, rules).size)
}

spec fn is_forbidden(item: Item, rules: Rules, request: Request) -> Bool {
  if rules.kinds is :only(kinds) and not kinds.has(item.kind) { return true }
  if request.kinds is :only(kinds) and not kinds.has(item.kind) { return true }
  given = if request.day is :on(own) { some(own) } else { rules.day }
  day = given else return item.first_day is :on(_) or item.last_day is :on(_)
  (item.first_day is :on(first) and day < first) or (item.last_day is :on(last) and last < day)
}

spec fn is_harmless(
  sample: Sample,
  request: Request,
  items: [Item],
  known: [Pair],
  held_out: [Pair],
  rules: Rules,
) -> Bool {
  every draw in sample.draws {
    not known.has(draw.pair) and not held_out.has(draw.pair) and every item in items {
      if item.id == draw.pair.item { not is_forbidden(item, rules, request) }
    }
  }
}

proof fn right_is_harmless(
  sample: Sample,
  request: Request,
  items: [Item],
  known: [Pair],
  held_out: [Pair],
  rules: Rules,
) {
  spec kept = kept_for(request, items, known, held_out, rules)

  require have_distinct_ids(items)
  require is_right(
    sample,
    request,
    kept,
    items,
    weights_for(request, items, known, held_out, rules),
  )

  claim is_harmless(sample, request, items, known, held_out, rules)

  eligible = eligible_for(request, items, known, held_out, rules)
  prove every turn, draw in sample.draws {
    draw.pair.member == request.member and is_eligible(draw.pair.item, items, eligible)
  } by {
    if turn < kept.size { prove draw == sample.draws[..kept.size][turn] }
  }
}
