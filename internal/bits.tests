test ticket_of {
  0, 1                                   => 0
  17, 5                                  => 2
  0xffff_ffff_ffff_ffff, 1               => 0
  0xffff_ffff_ffff_ffff, 4               => 3
  0xffff_ffff_ffff_fffe, 3               => 2
  0xffff_ffff_ffff_ffff, 3               => none
  0xffff_ffff_ffff_fffd, Int.max_value() => 0x7fff_ffff_ffff_fffe
  0xffff_ffff_ffff_fffe, Int.max_value() => none
}

data OutOfBits {}

test "an unusable word is passed over" {
  var words: List<u64> = [7, u64.max_value()]
  expect random_ticket(3, () => words.pop() else fail OutOfBits {}).number == 1
}

test "a source that's stuck on an unusable word is reported" {
  expect random_ticket(3, () => u64.max_value()) fails StuckBits {}
}

// With this total, the words from 2 * total up are unusable, which is a third of them all.
const awkward_total = 0x5555_5555_5555_5556
const first_unusable: u64 = 0xaaaa_aaaa_aaaa_aaac

test "a usable word is still taken after 127 unusable ones" {
  var words: List<u64> = [first_unusable - 1]
  words.grow_by(127, first_unusable)
  expect random_ticket(awkward_total, () => words.pop() else fail OutOfBits {})
    == Ticket { number: awkward_total - 1, total: awkward_total }
  expect words.is_empty()
}

test "the source is stuck after 128 unusable words, and isn't asked for another" {
  var words: List<u64> = [7]
  words.grow_by(128, first_unusable)
  expect random_ticket(awkward_total, () => words.pop() else fail OutOfBits {}) fails StuckBits {}
  expect words == [7]
}

test "the source's own failure reaches the caller" {
  var words = List<u64>()
  expect random_ticket(3, () => words.pop() else fail OutOfBits {}) fails OutOfBits {}
}
