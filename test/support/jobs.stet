// What the timing scripts have in common: their data, a stopwatch, and a way to check one pool
// against a pool for each day and set of types.

import absent { Item, Kinds, Pool, Relation, Request, RequestKinds, Rules, Sample }
import random
import time { Date }
import unix { Process }

pub const item_count = 1_000_000
pub const draws_each = 20

pub fn nth_day(n: Int) -> Date { Date.of(2027, 1, 1)?.plus_days(n) else panic("not a date") }

// Some scripts make items of their own, which have this many types.
pub const kind_count = 20

pub fn kind_of(number: Int) -> Text { "type {number % kind_count}" }

// The others use these, which have a thousand types and arrive over one year.
pub fn make_items() -> List<Item> {
  List.filled_by(item_count, id => {
    Item { id, weight: 1 + id % 1000, kind: "t{id % 1000}", first_day: :on(nth_day(id % 365)) }
  })
}

// Adds up processor time, which the scripts that run alongside disturb less than the clock's.
pub data Stopwatch { micros: Int = 0 }

Stopwatch is Shown {
  fn text(self) -> Text { "{@micros / 1000} ms" }
}

pub fn Stopwatch.time<T, E>(edit self, work: fn() -> T fails E) -> T fails E {
  start = processor_micros()
  answer = work()
  @micros += processor_micros() - start
  answer
}

fn processor_micros() -> Int {
  :ok(user, system, _) = Process.resource_usage() else panic("the processor time isn't known")
  user + system
}

// A request with its own day and types, its words, and the sample that it has to get.
pub data Case { request: Request, words: List<u64>, expected: Sample }

// The day and the set of types that some requests have in common.
pub data Group { day: Date, kinds: Kinds = :all }

// Returns a request that brings the group's day and types with it.
pub fn Group.request_for(self, member: Int) -> Request {
  kinds: RequestKinds = if @kinds is :only(allowed) { :only(allowed) } else { :from_pool }
  Request { member, count: draws_each, day: :on(@day), kinds }
}

// Gives each member a case, with the sample that it gets from the group's own pool.
pub fn Group.cases(
  self,
  members: [Int],
  relation: Relation,
  edit rng: random.Rng,
  edit watch: Stopwatch,
) -> List<Case> {
  words = List.filled_by(members.size * draws_each, _ => rng.next())
  samples = @draw_in_own_pool(members, words, relation, edit watch)
  cases_of(members.map(member => @request_for(member)), words, samples)
}

// The cases have to get their samples from the group's own pool too.
pub fn Group.check(self, cases: [Case], relation: Relation, edit watch: Stopwatch) {
  members = cases.map(case => case.request.member)
  samples = @draw_in_own_pool(members, cases.flat_map(case => case.words), relation, edit watch)
  if samples != cases.map(case => case.expected) { panic("a group's own pool got other samples") }
}

// The time includes making the pool.
fn Group.draw_in_own_pool(
  self,
  members: [Int],
  words: [u64],
  relation: Relation,
  edit watch: Stopwatch,
) -> List<Sample> {
  rules = Rules { weighting: :popularity, kinds: @kinds, day: @day }
  plain = members.map(member => Request { member, count: draws_each })
  var unused = words.reversed()
  watch.time(() => Pool.new(relation, rules).draw(plain, () => next_word(edit unused)))
}

// Deals out the words that drew a batch, one for each draw.
pub fn cases_of(requests: [Request], words: [u64], samples: [Sample]) -> List<Case> {
  var unused = words.reversed()
  List.filled_by(requests.size, n => Case {
    request: requests[n],
    words: samples[n].draws.map(_ => next_word(edit unused)),
    expected: samples[n],
  })
}

pub fn check_batch(pool: Pool, cases: [Case], edit watch: Stopwatch) {
  requests = cases.map(case => case.request)
  words = cases.flat_map(case => case.words)
  samples = watch.time(() => draw_with(pool, requests, words))
  if samples != cases.map(case => case.expected) { panic("the batch got other samples") }
}

// The batch has to use exactly these words.
pub fn draw_with(pool: Pool, requests: [Request], words: [u64]) -> List<Sample> {
  var unused = words.reversed()
  samples = pool.draw(requests, () => next_word(edit unused))
  if not unused.is_empty() { panic("some words weren't used") }
  samples
}

fn next_word(edit unused: List<u64>) -> u64 { unused.pop() else panic("a word too many") }

pub fn check_no_slower(title: Str, one_pool: Stopwatch, by_groups: Stopwatch) {
  Console.print("{title}: {one_pool} in one pool, and {by_groups} in a pool for each group")
  if one_pool.micros > by_groups.micros { panic("one pool was slower") }
}

pub fn check_memory() {
  :ok(_, _, peak_bytes) = Process.resource_usage() else panic("the peak memory isn't known")
  Console.print("peak memory: {peak_bytes / 1_000_000} MB")
  if peak_bytes > 1_000_000_000 { panic("it took over 1 GB") }
}
