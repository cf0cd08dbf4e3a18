import ./range_coder { Decoder, Encoder }

// Checks the round trip, and returns the size of the encoding.
fn round_trip<n>(numbers: [u8]) -> Size {
  var encoder = Encoder.new(), writing = Distribution<n>.new()
  for number in numbers {
    expect writing.code(edit encoder, number) == number
    expect writing.starts[0] == 0
    for k in 1..n { expect writing.starts[k - 1] < writing.starts[k] }
  }

  bytes = encoder.finish()
  var decoder = Decoder.new(bytes), reading = Distribution<n>.new()
  for number in numbers { expect reading.code(edit decoder, 0) == number }
  decoder.finish()
  bytes.size
}

test "any numbers come back" (numbers: List<u8>) {
  _ = round_trip<16>(numbers.map(number => number % 16))
  _ = round_trip<64>(numbers.map(number => number % 64))
}

test "a usual number is nearly free, and leaves room for every other" {
  usual = List.filled(2000, each(u8(0), u8(30), u8(63)))
  expect round_trip<64>(usual) < 30
  _ = round_trip<64>(usual + List.filled_by(64, k => u8(k)))
}
