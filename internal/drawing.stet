// Makes one request's sample from its candidates.

part of pool

fn Pool.sample<E>(
  self,
  request: Request,
  candidates: Candidates,
  bits: fn() -> u64 fails E,
) -> Sample fails E | StuckBits {
  proved require candidates.are_valid() and candidates.weights() == @weights_for(request)
  claim if succeeds {
    is_right(result, request, @kept_for(request), @items(), candidates.weights())
  }

  claim fails == (random_ticket failed _)

  // Kept items take no ticket. Each of the others takes one, and is the item that it won.
  claim if succeeds {
    random_ticket.calls.size == result.draws.size - @kept_for(request).size
      and every_word_was_tried()
  }

  claim if succeeds {
    rest_are_winners(
      result.draws,
      tickets_taken(),
      0,
      @kept_for(request),
      @items(),
      candidates.weights(),
    )
  }

  var urn = Urn.new(candidates)

  // Most requests keep nothing, so they skip the work of looking up an empty list.
  kept = if request.keep.is_empty() { List<Draw>() } else { @take_kept(request, edit urn) }
  prove urn.weights == weights_without(@kept_for(request), @items(), candidates.weights())
  prove are_kept(kept, request.member, @kept_for(request))
  wanted = request.count - kept.size
  drawn = @draw_up_to(wanted, request.member, urn, bits)
  shortfall = wanted - drawn.size
  proof none_is_repeated(
    kept,
    drawn,
    request.member,
    @kept_for(request),
    @items(),
    candidates.weights(),
  )
  Sample {
    member: request.member,
    shortfall,
    // Joining the lists would move every draw, even if nothing was kept.
    draws: if kept.is_empty() { drawn } else { kept + drawn },
  }
}

// A call would add 5% to the time of a request for one pair.
inline fn Pool.draw_up_to<E>(
  self,
  count: Count,
  member: Int,
  take urn: Urn,
  bits: fn() -> u64 fails E,
) -> List<Draw> fails E | StuckBits {
  proved require urn.weights.size == @items().size

  spec items = @items()
  spec weights = (old urn).weights
  claim if succeeds { result.size <= count }
  claim if succeeds {
    result.size == min(count, candidate_count(weights))
      and are_distinct(result)
      and are_exact(result, member, items, weights)
  }

  claim fails == (random_ticket failed _)

  // Each draw takes one random ticket from among all that are left, and no ticket is thrown away.
  claim if succeeds {
    random_ticket.calls.size == result.size and every_word_was_tried()
  }

  claim before Urn.take_winner(from_urn, ticket) {
    last random_ticket(among) returned chosen
      and chosen.number == ticket
      and among == from_urn.weights.sum()
  }

  // The item in each draw is the one that its ticket won.
  claim if succeeds { are_winners(result, tickets_taken(), 0, items, weights) }

  var draws = List<Draw>()
  while draws.size < count and urn.total() > 0 {
    invariant urn.weights.size == weights.size and draws.size <= count
    invariant random_ticket.calls.size == draws.size and every_word_was_tried()
    invariant are_exact(draws, member, items, weights) and are_distinct(draws)
    invariant urn.weights.sum() == weights.sum() - draws.sum(draw => draw.chance.weight)
    invariant candidate_count(urn.weights) == candidate_count(weights) - draws.size
    invariant urn.weights == weights_after(draws, items, weights)
    invariant are_winners(draws, tickets_taken(), 0, items, weights)

    total = urn.total()
    winner = urn.take_winner(random_ticket(total, bits).number)
    pair = Pair { member, item: @relation.id_at(winner.position) }
    draws.push(Draw { pair, chance: Chance { weight: winner.weight, total } })
  }

  proof candidates_have_tickets(urn.weights)
  draws
}
