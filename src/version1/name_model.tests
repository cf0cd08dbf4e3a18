import ../range_coder { Corrupt, Decoder, Encoder }

fn encoded(names: [Name]) -> List<u8> {
  var encoder = Encoder.new(), model = NameModel.new(1 << 30)
  _ = model.code(edit encoder, names)
  encoder.finish()
}

fn decoded(bytes: [u8], name_bytes: Size) -> List<Name> {
  var decoder = Decoder.new(bytes), model = NameModel.new(name_bytes)
  model.code(edit decoder, [])
}

test "any names come back, but never more bytes than expected" (names: List<Name>) {
  name_bytes = names.flatten().size + names.size
  expect decoded(encoded(names), name_bytes) == names
  if name_bytes > 0 {
    expect decoded(encoded(names), name_bytes - 1) fails Corrupt {}
  }
}

test "a shared prefix is only paid for once" {
  names = List.filled_by(200, i => concat(["com.example.shop.OrderService.step{i}"]))
  expect encoded(names).size < 3 * names.size
}
