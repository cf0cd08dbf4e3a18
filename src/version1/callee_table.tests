fn Table.entries(self) -> List<(Symbol, u16)> {
  List.filled_by(@size, i => (@symbols[i], @weights[i]))
}

fn Table.see(edit self, symbol: Symbol, ceiling: Ceiling = 100) {
  if @find(symbol) is some(at) { @count(at, ceiling) } else { @add(symbol) }
}

test "a full table discards the rarest symbol that was seen longest ago" {
  var callees = Table.new()
  for symbol in 0..capacity { callees.see(u32(symbol)) }
  callees.see(0)
  callees.see(99)
  expect callees.find(0) == 0 and callees.find(99) == 1
  expect callees.find(1) is none and callees.find(2) == capacity - 1
}

test "aging halves the weights, and loses no symbol" {
  var callees = Table.new()
  for symbol in [u32(7), 8, 8, 8, 8, 8] { callees.see(symbol, ceiling: 4) }
  expect callees.entries() == [(8, 3), (7, 1)]
}

test "a table agrees with a plain list" (seen: List<u8>, starts_full: Bool) {
  start = List.filled_by(if starts_full { capacity } else { 0 }, i => u32(i))
  var callees = Table.new(), plain = List<(Symbol, u16)>()
  for symbol in start + seen.map(n => u32(n % 40)) {
    callees.see(symbol, ceiling: 3)

    var weight: u16 = 1
    if plain.find_where(entry => entry.0 == symbol) is some(at) {
      if plain[at].1 == 3 { plain = plain.map(entry => (entry.0, (entry.1 + 1) / 2)) }
      weight += plain.remove(at).1
    }

    plain.truncate(30)
    plain.insert(0, (symbol, weight))
    plain.sort_by(entry => -Int(entry.1))
    expect callees.entries() == plain
  }
}
