// What a user is shown, apart from the samples.

import absent { BadData, Chance, DayNeeded, StuckBits, UndatedRequest, UnknownKeptItem }

test "each failure says what went wrong" {
  expect "{BadData.repeated_item(4)}" == "item 4 is listed twice"
  expect "{BadData.negative_weight(4)}" == "item 4 has a negative weight"
  expect "{BadData.reversed_dates(4)}" == "the last day of item 4 is before its first"
  expect "{BadData.unknown_item(4)}" == "a pair names item 4, which isn't among the items"
  expect "{BadData.weights_too_large}" == "the weights add up to more than 9223372036854775807"
  expect DayNeeded { item: 4 }.text() == "item 4 has availability dates, so the rules need a day"
  expect UndatedRequest { position: 4 }.text()
    == "request 4 has no day, and the pool needs one from every request"
  expect UnknownKeptItem { position: 4, item: 99 }.text()
    == "request 4 keeps item 99, which isn't among the items"
  expect StuckBits {}.text() == "the random bits are stuck: 128 words in a row were unusable"
}

test "a chance keeps a float's full precision, however small it is" {
  expect Chance { weight: 1, total: 3 }.to_float() == 0.3333333333333333
  expect Chance { weight: 1, total: Int.max_value() }.to_float() == 1.0842021724855044e-19
  expect Chance { weight: Int.max_value(), total: Int.max_value() }.to_float() == 1.0
}
