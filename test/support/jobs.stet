// Helps a script to time one pool against a pool for each day and set of types.

import absent { Item, Kinds, Pool, Relation, Request, Rules, Sample }
import random
import time { Date }
import unix { Process }

pub const item_count = 1_000_000
const draws_each = 20

pub fn nth_day(n: Int) -> Date { Date.of(2027, 1, 1)?.plus_days(n) else panic("not a date") }

pub fn make_items() -> List<Item> {
  List.filled_by(item_count, id => {
    Item { id, weight: 1 + id % 1000, kind: "t{id % 1000}", first_day: :on(nth_day(id % 365)) }
  })
}

// The members of the requests that share a day and a set of types.
pub data Group { day: Date, kinds: Kinds = :all, members: List<Int> }

// A request with its own day and types, its words, and the sample that it has to get.
pub data Case { request: Request, words: List<u64>, expected: Sample }

// Adds up processor time, which the scripts that run alongside disturb less than the clock's.
pub data Stopwatch { micros: Int = 0 }

Stopwatch is Shown {
  fn text(self) -> Text { "{@micros / 1000} ms" }
}

pub fn Stopwatch.time<T, E>(edit self, work: fn() -> T fails E) -> T fails E {
  start = processor_micros()
  answer = work()
  @micros += processor_micros() - start
  answer
}

fn processor_micros() -> Int {
  :ok(user, system, _) = Process.resource_usage() else panic("the processor time isn't known")
  user + system
}

// Gets the group's samples from an ordinary pool of its own.
pub fn Group.cases(
  self,
  relation: Relation,
  edit rng: random.Rng,
  edit watch: Stopwatch,
) -> List<Case> {
  rules = Rules { weighting: :popularity, kinds: @kinds, day: @day }
  plain = @members.map(member => Request { member, count: draws_each })
  words = List.filled_by(plain.size * draws_each, _ => rng.next())
  samples = watch.time(() => draw_with(words, Pool.new(relation, rules), plain))

  var unused = words.reversed()
  List.filled_by(plain.size, n => Case {
    request: Request {
      ..plain[n],
      day: :on(@day),
      kinds: if @kinds is :only(kinds) { :only(kinds) } else { :from_pool },
    },
    words: samples[n].draws.map(_ => next_word(edit unused)),
    expected: samples[n],
  })
}

pub fn check_batch(pool: Pool, cases: [Case], edit watch: Stopwatch) {
  requests = cases.map(case => case.request)
  words = cases.flat_map(case => case.words)
  samples = watch.time(() => draw_with(words, pool, requests))
  if samples != cases.map(case => case.expected) { panic("the batch got other samples") }
}

fn draw_with(words: [u64], pool: Pool, requests: [Request]) -> List<Sample> {
  var unused = words.reversed()
  pool.draw(requests, () => next_word(edit unused))
}

fn next_word(edit unused: List<u64>) -> u64 { unused.pop() else panic("a word too many") }

pub fn check_no_slower(title: Str, one_pool: Stopwatch, by_groups: Stopwatch) {
  Console.print("{title}: {one_pool} in one pool, and {by_groups} in a pool for each group")
  if one_pool.micros > by_groups.micros { panic("one pool was slower") }
}

pub fn check_memory() {
  :ok(_, _, peak_bytes) = Process.resource_usage() else panic("the peak memory isn't known")
  Console.print("peak memory: {peak_bytes / 1_000_000} MB")
  if peak_bytes > 1_000_000_000 { panic("it took over 1 GB") }
}
