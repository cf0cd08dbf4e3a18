import ./batch { Sample }
import ../range_coder { Decoder, Encoder }
import ../summary { Time }

// Three threads take turns.
fn batch_at(times: [Time]) -> Batch {
  samples = List.filled_by(times.size, i => Sample {
    time: times[i],
    thread: u32(i % 3),
    returns: 0,
    move_count: 0,
  })

  Batch { threads: [[], [], []], samples }
}

// Checks that the times come back, and returns the size of their encoding.
fn round_trip(times: [Time]) -> Size {
  batch = batch_at(times)
  var encoder = Encoder.new()
  var packer = TimeModel.new(Cadence.of(batch).code(edit encoder), batch.summary(), 3)
  for sample in batch.samples { _ = packer.code(edit encoder, sample.thread, sample.time) }
  bytes = encoder.finish()

  var decoder = Decoder.new(bytes)
  var unpacker = TimeModel.new(Cadence {}.code(edit decoder), batch.summary(), 3)
  for sample in batch.samples {
    expect unpacker.code(edit decoder, sample.thread, 0) == sample.time
  }

  decoder.finish()
  bytes.size
}

test "any times come back, in any order" (times: List<Time>) { _ = round_trip(times) }

test "a coarse clock's times come back" (start: u32, tick: u16, ticks: List<u8>) {
  _ = round_trip(ticks.map(n => Time(start + Int(tick) * n)))
}

test "ties and the most distant times come back" {
  far = Int.max_value()
  _ = round_trip([0, far, 1, far, 0, far - 1, 0, far, far])
  _ = round_trip([far, far, far, far])
}

test "a steady timer costs almost nothing" {
  times = List.filled_by(3000, i => Time(7 + i / 3 * 10_000_000 + i % 3 * 41_000))
  expect Cadence.of(batch_at(times)) == Cadence { tick: 1000, period: 10_000 }
  expect round_trip(times) < 60
}
