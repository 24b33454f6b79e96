// Turns the user's random bits into tickets, with no bias.

// A random word is unusable less than half of the time, so a working source gives this many
// unusable ones in a row with a chance below 2^-128.
const max_words = 128

// The source of random bits gave 128 unusable words in a row, so it isn't random.
pub data StuckBits {}

StuckBits is Shown {
  fn text(self) -> Text {
    "the random bits are stuck: {max_words} words in a row were unusable"
  }
}

// One of `total` tickets, which are numbered from 0.
pub data Ticket { number: Int, total: Int }

// Returns one of `total` tickets, each equally likely.
pub fn random_ticket<E>(total: Int, bits: fn() -> u64 fails E) -> Ticket fails E | StuckBits {
  require total > 0
  claim if succeeds { 0 <= result.number < total and result.total == total }
  claim if succeeds {
    last ticket_of(_, among) returned usable and usable == some(result.number) and among == total
  }

  // It reads words until one is usable, and that one gives the ticket.
  claim if succeeds { every_word_was_tried() }
  claim words_read().size >= 1 and are_unusable(words_read()[..words_read().size - 1], total)
  claim if words_read().last() is some(some(word)) and is_usable(word, total) {
    succeeds and result.number == word % total
  } else {
    fails
  }

  // Unless the source fails, it only gives up after 128 words. README.md promises that number, so
  // it's written out here and isn't taken from `max_words`.
  claim words_read().size <= 128
  claim if fails and words_read().last() is some(some(_)) {
    fails StuckBits and words_read().size == 128
  }

  for tried in 0..max_words {
    invariant words_read().size == tried and are_unusable(words_read(), total)

    if ticket_of(read_word(bits), total) is some(number) { return Ticket { number, total } }
  }

  fail StuckBits {}
}

// A claim can't name the calls of `bits`, but it can name this function's.
fn read_word<E>(bits: fn() -> u64 fails E) -> u64 fails E { bits() }

// The 2^64 words fall into blocks of `total` words, and a block has each ticket once. If the last
// block is incomplete then its words are unusable, since they would favor the low tickets.
pub fn ticket_of(word: u64, total: Int) -> Int? {
  require total > 0
  claim (result is not none) == is_usable(word, total)
  claim if result is some(value) { value == word % total }

  ticket = word % u64(total)
  if word - ticket <= u64.max_value() - u64(total - 1) { Int(ticket) } else { none }
}

// In a function's claim, these are the tickets that it has taken so far, in order. A failure to get
// one is listed as none.
pub spec fn tickets_taken() -> [Ticket?] { random_ticket.calls.map(call => call.result) }

// The same, for the words that it has asked the source for.
pub spec fn words_read() -> [u64?] { read_word.calls.map(call => call.result) }

pub spec fn every_word_was_tried() -> Bool { ticket_of.calls.size == read_word.calls.size }

spec fn is_usable(word: u64, total: Int) -> Bool {
  require total > 0

  word / total < words_per_ticket(total)
}

spec fn are_unusable(words: [u64?], total: Int) -> Bool {
  require total > 0

  every answer in words { answer is some(word) and not is_usable(word, total) }
}

spec fn words_per_ticket(total: Int) -> Int {
  require total > 0

  (1 << 64) / total
}

// Every ticket comes from the same number of words, one in each complete block.
pub proof fn tickets_are_equally_likely(total: Int, ticket: Int, word: u64) {
  require 0 <= ticket < total
  claim (ticket_of(word, total) == some(ticket))
    == any block in 0..words_per_ticket(total) { word == block * total + ticket }

  // Those words all exist.
  claim every block in 0..words_per_ticket(total) { block * total + ticket <= u64.max_value() }
}
