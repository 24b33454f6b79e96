// Starts a sample with the items that its request keeps.

part of pool

fn Pool.check_kept_ids(self, requests: [Request]) fails UnknownKeptItem {
  claim fails == keep_unknown_id(requests, @items())
  claim if fails unknown { is_first_unknown(unknown, requests, @items()) }

  for position, request in requests {
    if request.keep.first_where(id => @relation.position_of(id) is none) is some(item) {
      fail UnknownKeptItem { position, item }
    }
  }
}

// Returns the positions of the items that the request keeps, in the order of its list.
fn Pool.kept_positions(self, request: Request) -> List<Size> {
  claim are_positions_of(result, @kept_for(request), @items())

  spec eligible = @eligible_for(request)
  var kept = Set<Size>()
  for done, id in request.keep {
    invariant are_positions_of(
      kept.keys(),
      kept_from(request.keep[..done], request.count, @items(), eligible),
      @items(),
    )

    // The list may be older than the data, and a sample never has a pair that's ruled out.
    if kept.size < request.count
        and @relation.position_of(id) is some(position)
        and not @relation.is_paired(request.member, position)
        and request.allows(@relation.item_list()[position], @rules) {
      kept.add(position)
    }
  }

  kept.keys()
}

// Returns the start of the request's sample, and takes those items out of the urn.
fn Pool.take_kept(self, request: Request, edit urn: Urn) -> List<Draw> {
  proved require urn.is_full() and urn.weights.size == @items().size
  claim are_kept(result, request.member, @kept_for(request))
  claim result.size <= request.count
  claim urn.weights == weights_without(@kept_for(request), @items(), old urn.weights)

  positions = @kept_positions(request)
  draws = positions.map(position => Draw {
    pair: Pair { member: request.member, item: @relation.id_at(position) },
    chance: Chance { weight: 1, total: 1 },
  })

  urn.take_out(positions)

  // The claim above says this too, but it takes too long a proof to remove a guard. With this line,
  // the compiler can see that the number that's left to draw isn't negative.
  if draws.size > request.count { never }
  draws
}
