import random
import ../range_coder { Decoder, Encoder }

// Codes each symbol after its caller, in both directions, and checks that the two sides have the
// same tables after every one. Returns the tables' history, and the size of the encoding.
fn in_lockstep(calls: [(Symbol, Symbol)], max_tables: Size) -> (List<List<Table>>, Size) {
  var encoder = Encoder.new(), packer = Predictor.new(256, 16, max_tables)
  history = calls.map(((caller, callee)) => {
    _ = packer.code(edit encoder, Context.after([caller]), callee)
    packer.tables
  })

  bytes = encoder.finish()
  var decoder = Decoder.new(bytes), unpacker = Predictor.new(256, 16, max_tables)
  for at, (caller, callee) in calls {
    expect unpacker.code(edit decoder, Context.after([caller]), 0) == callee
    expect unpacker.tables == history[at]
  }

  decoder.finish()
  expect unpacker == packer
  (history.map(tables => tables.values()), bytes.size)
}

test "both sides learn the same" (calls: List<(u8, u8)>, max_tables: u8) {
  _ = in_lockstep(calls.map(((caller, callee)) => (u32(caller), u32(callee))), max_tables)
}

test "both sides discard the same callees from a full table" (seed: u32) {
  var rng = random.new(seed)
  calls = List.filled_by(300, i => (u32(0), u32(if i % 2 == 0 { i / 2 } else { rng.below(40) })))
  (history, _) = in_lockstep(calls, 100)
  expect history[100].all(callees => callees.size == capacity)
}

test "both sides discard their tables together when there are too many" {
  calls = List.filled_by(60, i => (u32(i % 7), u32(i % 3)))
  (history, _) = in_lockstep(calls, 6)
  expect history[..5].map(tables => tables.size) == [2, 4, 6, 2, 4]
}

test "a function's usual callee is nearly free" {
  (_, size) = in_lockstep(List.filled_by(2000, i => (u32(i % 4), u32(200 + i % 4))), 100)
  expect size < 30
}

test "a symbol that's ruled out takes no share of the odds" {
  var rng = random.new(1), encoder = Encoder.new(), predictor = Predictor.new(2, 16)
  for _ in 0..2000 {
    symbol = u32(rng.below(2))
    _ = predictor.code(edit encoder, Context {}, symbol, ruled_out: 1 - symbol)
  }

  expect encoder.finish().size < 20
}
