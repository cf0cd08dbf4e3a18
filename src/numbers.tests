import ./range_coder { Corrupt, Decoder, Encoder }

type Number = Int where it >= 0

// Checks the round trip, and returns the size of the encoding.
fn round_trip(numbers: [Int]) -> Size {
  var encoder = Encoder.new(), writing = NumberModel.new()
  for number in numbers { expect writing.code(edit encoder, number) == number }
  bytes = encoder.finish()

  var decoder = Decoder.new(bytes), reading = NumberModel.new()
  for number in numbers { expect reading.code(edit decoder, 0) == number }
  decoder.finish()
  bytes.size
}

test "any numbers come back" (numbers: List<Number>) { _ = round_trip(numbers.map(n => Int(n))) }

test "the ends of every width come back" {
  _ = round_trip(List.filled_by(63, n => 1 << n) + List.filled_by(64, n => Int.max_value() >> n))
}

test "a usual number is nearly free" { expect round_trip(List.filled(5000, 13)) < 40 }

test "an index comes back, unless it's over the reader's limit" {
  var encoder = Encoder.new(), writing = IndexModel.new(7)
  for index in [u32(0), 4, 5] { _ = writing.code(edit encoder, index) }
  bytes = encoder.finish()

  var decoder = Decoder.new(bytes), reading = IndexModel.new(5)
  expect reading.code(edit decoder, 0) == 0
  expect reading.code(edit decoder, 0) == 4
  expect reading.code(edit decoder, 0) fails Corrupt {}
}
