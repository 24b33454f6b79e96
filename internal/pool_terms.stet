// The terms that the claims about pools are written in. Nothing here is compiled.

part of pool

pub spec fn Pool.items(self) -> [Item] { @relation.item_list() }

// Each item's weight as a candidate for this request, which is 0 if it isn't one.
pub spec fn Pool.weights_for(self, request: Request) -> [Int] {
  range_list(0, @items().size)
    .map(
      position => if @relation.is_absent(request.member, position)
          and request.admits(@items()[position], @rules) {
        @rules.weight_of(@items()[position])
      } else {
        0
      }
    )
}

// Whether each item may be in this request's sample, whatever its weight.
pub spec fn Pool.eligible_for(self, request: Request) -> [Bool] {
  range_list(0, @items().size).map(position => {
    @relation.is_absent(request.member, position) and request.admits(@items()[position], @rules)
  })
}

// The ids that the request's sample begins with.
pub spec fn Pool.kept_for(self, request: Request) -> [Int] {
  opaque
  kept_from(request.keep, request.count, @items(), @eligible_for(request))
}

pub spec fn Pool.kept_count(self, requests: [Request]) -> Int {
  requests.sum(request => @kept_for(request).size)
}

pub spec fn Pool.needs_days(self) -> Bool { @weights is :by_day(_) }

pub spec fn Pool.is_made_from(self, relation: Relation, rules: Rules) -> Bool {
  @items() == relation.item_list() and every request: Request {
    every position, item in @items() {
      is_eligible = relation.is_absent(request.member, position) and request.admits(item, rules)
      @eligible_for(request)[position] == is_eligible
        and @weights_for(request)[position] == if is_eligible { rules.weight_of(item) } else { 0 }
    }
  }
}

pub spec fn Pool.are_right(self, samples: [Sample], requests: [Request]) -> Bool {
  samples.size <= requests.size and every index, sample in samples {
    is_right(
      sample,
      requests[index],
      @kept_for(requests[index]),
      @items(),
      @weights_for(requests[index]),
    )
  }
}

internal spec fn Pool.were_won_by(
  self,
  samples: [Sample],
  requests: [Request],
  tickets: [Ticket?],
) -> Bool {
  samples.size <= requests.size
    and tickets.size == draw_count(samples) - @kept_count(requests[..samples.size])
    and every index, sample in samples {
      rest_are_winners(
        sample.draws,
        tickets,
        draw_count(samples[..index]) - @kept_count(requests[..index]),
        @kept_for(requests[index]),
        @items(),
        @weights_for(requests[index]),
      )
    }
}

// The latest sample's tickets follow those of the samples before it.
proof fn one_more_sample(
  pool: Pool,
  samples: [Sample],
  requests: [Request],
  earlier: [Ticket?],
  its_own: [Ticket?],
) {
  require 1 <= samples.size <= requests.size

  spec done = samples.size - 1
  spec kept = pool.kept_for(requests[done])

  require pool.were_won_by(samples[..done], requests, earlier)
  require its_own.size == samples[done].draws.size - kept.size
  require rest_are_winners(
    samples[done].draws,
    its_own,
    0,
    kept,
    pool.items(),
    pool.weights_for(requests[done]),
  )

  claim pool.were_won_by(samples, requests, earlier + its_own)
}
