// The package's rules from end to end, in terms of what the user supplied. This file is only here
// for its proofs, and users can't import it.

import ./absent { Item, Pair, Pool, Relation, Request, Rules, Sample, UndatedRequest }
import ./internal/bits { random_ticket, ticket_of, tickets_taken, words_read }
import ./internal/pool { are_winners, draw_count, is_right }
import ./internal/relation { are_listed, are_usable, have_distinct_ids, is_among }

pub data OutOfBits {}

// Makes the three calls as a user would, with any words at all as the random bits. With
// `day_per_request`, the pool is one that has no day and needs one from every request.
pub fn draw_from(
  items: [Item],
  known: [Pair],
  held_out: [Pair],
  rules: Rules,
  day_per_request: Bool,
  requests: [Request],
  take words: List<u64>,
) -> List<Sample> {
  require rules.day is none or not day_per_request
  claim terminates

  // Each request gets as many different candidates as it can, with their exact chances.
  claim if succeeds {
    result.size == requests.size and every index, sample in result {
      is_right(
        sample,
        requests[index],
        items,
        weights_for(requests[index], items, known, held_out, rules),
      )
    }
  }

  // The draws take one ticket each, in order, and each has the item that its ticket won.
  claim if succeeds {
    tickets_taken().size == draw_count(result) and every index, sample in result {
      are_winners(
        sample.draws,
        tickets_taken(),
        draw_count(result[..index]),
        items,
        weights_for(requests[index], items, known, held_out, rules),
      )
    }
  }

  // Each word is tried as a ticket, unchanged and just once, before the next one is asked for.
  claim before ticket_of(word, _) { last give_word returned given and given == word }
  claim before give_word { give_word.calls.size == ticket_of.calls.size }
  claim if succeeds { give_word.calls.size == ticket_of.calls.size }

  // Every word reaches `random_ticket`, which only passes over unusable ones. If other code could
  // try a word and throw it away, the draws could be biased or retried.
  claim give_word.calls.size == words_read().size
  claim never uses bits.read_word except [random_ticket]

  // Good data always gets its samples, unless the words run out or are stuck.
  claim succeeds
    == (are_usable(items)
      and have_distinct_ids(items)
      and are_listed(known, items)
      and are_listed(held_out, items)
      and not (if day_per_request {
        requests.any(request => request.day is :from_pool)
      } else {
        items.any(item => rules.lack_day_for(item))
      })
      and random_ticket never failed _)

  // If every request has to bring a day, the first that doesn't is named, and no word is read.
  claim if day_per_request
      and Relation.new returned _
      and requests.find_where(request => request.day is :from_pool) is some(first) {
    fails UndatedRequest(undated) and undated.position == first and give_word never called
  }

  // If the user's source fails then they get that failure, and they don't get it otherwise.
  claim (fails OutOfBits) == (give_word failed _)

  // The harm that must never happen, stated without the terms that the other claims use.
  claim if succeeds {
    every index, sample in result {
      every draw in sample.draws {
        not known.has(draw.pair) and not held_out.has(draw.pair) and every item in items {
          if item.id == draw.pair.item { not is_forbidden(item, rules, requests[index]) }
        }
      }
    }
  }

  relation = Relation.new(items, known, held_out)
  pool = if day_per_request {
    Pool.with_day_per_request(relation, rules.weighting, rules.kinds)
  } else {
    Pool.new(relation, rules)
  }

  prove every request: Request {
    pool.weights_for(request) == weights_for(request, items, known, held_out, rules)
  }

  pool.draw(requests, () => give_word(edit words))
}

// A request has the weights that it would in an ordinary pool made for its day, and for the types
// that both it and its pool allow. By the claims above, the weights and the words decide the rest.
pub proof fn is_as_in_ordinary_pool(
  items: [Item],
  known: [Pair],
  held_out: [Pair],
  rules: Rules,
  request: Request,
  ordinary: Rules,
) {
  require ordinary.weighting == rules.weighting
  require ordinary.day == if request.day is :on(own) { some(own) } else { rules.day }
  require every item in items {
    ordinary.allow_type_of(item)
      == (rules.allow_type_of(item)
        and not (request.kinds is :only(kinds) and not kinds.has(item.kind)))
  }

  spec plain = Request { member: request.member, count: request.count }
  claim weights_for(request, items, known, held_out, rules)
    == weights_for(plain, items, known, held_out, ordinary)
}

// The user's source of bits, which has a name so that claims can follow its calls.
fn give_word(edit words: List<u64>) -> u64 { words.pop() else fail OutOfBits {} }

// Each item's weight as a candidate for this request, which is 0 if it isn't one.
spec fn weights_for(
  request: Request,
  items: [Item],
  known: [Pair],
  held_out: [Pair],
  rules: Rules,
) -> [Int] {
  items.map(item => {
    is_paired =
      is_among(known, request.member, item.id) or is_among(held_out, request.member, item.id)
    if request.admits(item, rules) and not is_paired { rules.weight_of(item) } else { 0 }
  })
}

spec fn is_forbidden(item: Item, rules: Rules, request: Request) -> Bool {
  if rules.kinds is :only(kinds) and not kinds.has(item.kind) { return true }
  if request.kinds is :only(kinds) and not kinds.has(item.kind) { return true }
  given = if request.day is :on(own) { some(own) } else { rules.day }
  day = given else return item.first_day is :on(_) or item.last_day is :on(_)
  (item.first_day is :on(first) and day < first) or (item.last_day is :on(last) and last < day)
}
