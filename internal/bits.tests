test ticket_of {
  0, 1                                   => 0
  17, 5                                  => 2
  0xffff_ffff_ffff_ffff, 1               => 0
  0xffff_ffff_ffff_ffff, 4               => 3
  0xffff_ffff_ffff_fffe, 3               => 2
  0xffff_ffff_ffff_ffff, 3               => none
  0xffff_ffff_ffff_fffd, Int.max_value() => 0x7fff_ffff_ffff_fffe
  0xffff_ffff_ffff_fffe, Int.max_value() => none
}

data OutOfBits {}

test "an unusable word is passed over" {
  var words: List<u64> = [7, u64.max_value()]
  expect random_ticket(3, () => words.pop() else fail OutOfBits {}).number == 1
}

test "a source that's stuck on an unusable word is reported" {
  expect random_ticket(3, () => u64.max_value()) fails StuckBits {}
}

test "the source's own failure reaches the caller" {
  var words = List<u64>()
  expect random_ticket(3, () => words.pop() else fail OutOfBits {}) fails OutOfBits {}
}
