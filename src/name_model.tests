// A name is part of a line, so it has no newline.
test "any names come back, but never more bytes than expected" (drawn: List<List<u8>>) {
  names = Names.of(drawn.map(name => name.filter(byte => byte != '\n')))
  (count, bytes) = (u32(names.count()), names.total_bytes())
  expect decode_names(encode_names(names), count, bytes) == names
  if bytes > 0 {
    expect decode_names(encode_names(names), count, bytes - 1) fails Corrupt {}
  }
}

test "a shared prefix is only paid for once" {
  prefix = "com.example.shop.OrderService.step".repeat(each(1, 3))
  names = Names.of(List.filled_by(200, i => concat(["{prefix}{i}"])))
  expect encode_names(names).size < 4 * 200
  expect decode_names(encode_names(names), 200, names.total_bytes()) == names
}
