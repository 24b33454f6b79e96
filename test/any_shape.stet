// Draws jobs of many shapes over a million items. However the members are linked, and however many
// types their requests name, one pool has to give the same samples as a pool for each day and set
// of types, as fast and within 1 GB.

import absent { Kinds, Pair, Pool, Relation, Rules }
import random
import ./support/jobs {
  Group, Stopwatch, check_batch, check_memory, check_no_slower, item_count, make_items, nth_day,
}

// Each of the first members is linked to this share of the items.
const densities = [0.0, 0.001, 0.05, 0.3, 0.7, 0.999]

fn make_relation(edit rng: random.Rng) -> Relation {
  var known = List<Pair>()
  for member, density in densities {
    for item in 0..item_count {
      if rng.chance(density) { known.push(Pair { member, item }) }
    }
  }

  Relation.new(make_items(), known)
}

// A request names this share of the types.
const shares = [0.002, 0.01, 0.1, 0.5, 0.998]

fn random_kinds(edit rng: random.Rng) -> Kinds {
  if rng.chance(0.3) { return :all }

  share = shares[rng.below(shares.size)]
  :only(Set.of(List.filled_by(1000, n => "t{n}").filter(_ => rng.chance(share))))
}

fn random_group(edit rng: random.Rng) -> Group {
  Group { day: nth_day(rng.below(365)), kinds: random_kinds(edit rng) }
}

fn main() {
  var rng = random.new(1), making = Stopwatch {}
  relation = make_relation(edit rng)
  by_day = making.time(() => Pool.with_day_per_request(relation, :popularity))
  ordinary = Pool.new(relation, Rules { weighting: :popularity, day: nth_day(100) })

  for member, density in densities {
    var by_groups = Stopwatch {}, in_by_day = copy making, in_ordinary = Stopwatch {}
    groups = List.filled_by(100, _ => random_group(edit rng))

    // The member's requests are mixed with those of members who have no links.
    members = List.filled_by(50, n => if n % 2 == 0 { member } else { -n })
    var cases = groups.flat_map(group => group.cases(members, relation, edit rng, edit by_groups))
    rng.shuffle(edit cases)

    check_batch(by_day, cases, edit in_by_day)
    check_no_slower("{density} linked, with a day per request", in_by_day, by_groups)
    check_batch(ordinary, cases, edit in_ordinary)
    check_no_slower("{density} linked, with an ordinary pool", in_ordinary, by_groups)
  }

  check_memory()
}
