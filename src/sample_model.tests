import ./range_coder { Decoder, Encoder }

// Checks that the samples come back, and returns the size of their encoding.
fn round_trip(run: Run) -> Size {
  origin = run.times.first() else return 0
  cadence = Cadence {}.then(run, origin)
  var encoders = Coders { threads: Encoder.new(), shapes: Encoder.new(), digits: Encoder.new() }
  var packer = SampleModel.new(origin), unpacker = SampleModel.new(origin), decoded = Run {}
  packer.code(edit encoders, cadence, run.times.size, run, edit decoded)
  (a, b, c) = (encoders.threads.finish(), encoders.shapes.finish(), encoders.digits.finish())

  var decoders = Coders { threads: Decoder.new(a), shapes: Decoder.new(b), digits: Decoder.new(c) }
  unpacker.code(edit decoders, cadence, run.times.size, Run {}, edit decoded)
  expect decoded == run and unpacker == packer
  a.size + b.size + c.size
}

// Three threads take turns.
fn run_at(times: [Time]) -> Run {
  Run {
    times,
    threads: List.filled_by(times.size, i => u32(i % 3)),
    returns: List.filled(times.size, 0),
  }
}

test "any times come back, in any order" (times: List<Time>) { _ = round_trip(run_at(times)) }

test "a coarse clock's times come back" (start: u32, tick: u16, ticks: List<u8>) {
  _ = round_trip(run_at(ticks.map(n => Time(start + Int(tick) * n))))
}

test "ties and the most distant times come back" {
  far = Int.max_value()
  _ = round_trip(run_at([0, far, 1, far, 0, far - 1, 0, far, far]))
  _ = round_trip(run_at([far, far, far, far]))
  _ = round_trip(run_at([0, far, far, far, 0, 0, far, 0]))
}

test "any threads and returns come back" (known: u8, later: List<u8>) {
  threads = List.filled_by(Int(known) + 1, i => u32(i)) + later.map(n => u32(min(n, known)))
  _ = round_trip(Run {
    times: threads.map(_ => Time(5)),
    threads,
    returns: threads.map(n => u8(n % 64)),
  })
}

test "a steady timer costs almost nothing" {
  run = run_at(List.filled_by(3000, i => Time(7 + i / 3 * 10_000_000 + i % 3 * 41_000)))
  expect Cadence {}.then(run, 7) == Cadence { tick: 1000, period: 10_000_000 }
  expect round_trip(run) < 90
}
