// Checks the numbers against a plain Map's. What follows a name is different each time.
fn check_numbers(names: [List<u8>], seed: u64) {
  var numbering = Numbering.new(seed), plain = Map<List<u8>, ()>()
  for turn, name in names + names {
    number = numbering.number(name + List.filled(padding, u8.wrap(turn)), name.size)
    expect number == plain.position_or_insert(name, ())
    expect numbering.names.name(number) == name
  }
}

test "names are numbered in order of first use" (names: List<List<u8>>, seed: u64) {
  check_numbers(names, seed)
}

test "names of every length that differ only at the end, in a table that grows" {
  check_numbers(List.filled_by(601, i => List.filled(i / 3, u8(0)) + [u8(i % 3)]), 0)
}
