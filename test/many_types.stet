// Requests mustn't stall if they name many of a thousand types.

import absent { Pool, Relation }
import random
import ./support/jobs {
  Group, Stopwatch, check_batch, check_memory, check_no_slower, make_items, nth_day,
}

// Each day of a year has a batch of 100 requests, for different members who have no links.
fn check_year(relation: Relation, kind_count: Size) {
  var rng = random.new(1), by_days = Stopwatch {}, one_pool = Stopwatch {}
  kinds = Set.of(List.filled_by(kind_count, n => "t{n}"))
  pool = one_pool.time(() => Pool.with_day_per_request(relation, :popularity))
  for day in 0..365 {
    members = List.filled_by(100, n => day * 100 + n)
    group = Group { day: nth_day(day), kinds: :only(copy kinds) }
    check_batch(pool, group.cases(members, relation, edit rng, edit by_days), edit one_pool)
  }

  check_no_slower("{kind_count} types", one_pool, by_days)
}

fn main() {
  relation = Relation.new(make_items(), [])
  check_year(relation, 999)
  check_year(relation, 500)
  check_memory()
}
