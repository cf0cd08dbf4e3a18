import ./batches { batches_of, printed }
import ../plain { Drawn, PlainSample, samples_of, server_samples, text_of }
import ../summary { Summary }

// Checks that the samples come back, and returns the size of their block.
fn round_trip(samples: [PlainSample]) -> Size {
  text = text_of(samples)
  var batch = batches_of([text]).pop() else Batch {}
  batch.sort_names()
  payload = encode(batch, batch.summary())
  expect printed([decode(payload, batch.summary())]) == text
  payload.size
}

test "any samples come back" (drawn: List<Drawn>) { _ = round_trip(samples_of(drawn)) }

test "a server's samples take under three bytes each" {
  expect round_trip(server_samples(3000)) < 3 * 3000
}

test "a function with far more callees than a table holds" {
  _ = round_trip(List.filled_by(1500, i => {
    PlainSample {
      time: i,
      thread: "t{i * i % 101}",
      frames: ["route", "page{i * i % 499}", "render"],
    }
  }))
}

fn example() -> Batch {
  deep = "1800000000000000000\tworker 1\tmain{";eval;apply".repeat(40)}\n"
  batches_of([deep, text_of(server_samples(20))])[0]
}

// An archive's checksums would stop these first, unless someone forged them.
test "a changed byte is found without a checksum" (position: u16, flip: u8) {
  batch = example()
  var payload = encode(batch, batch.summary())
  payload[position % payload.size] ^= flip % 255 + 1
  expect decode(payload, batch.summary()) fails Corrupt {}
}

test "a block that turns to noise at any point is corrupt" {
  batch = example()
  payload = encode(batch, batch.summary())
  for size in 0..payload.size {
    noise = List.filled_by(300, i => u8.wrap((i + size) * (i + 77)))
    expect decode(payload[..size] + noise, batch.summary()) fails Corrupt {}
  }
}

test "a block that differs from its summary is corrupt" {
  batch = example()
  right = batch.summary()
  wrong = each(
    Summary { ..right, digest: right.digest ^ 1 },
    Summary { ..right, calls: right.calls - 1 },
    Summary { ..right, samples: right.samples + 1 },
    Summary { ..right, latest: right.latest + 1 },
  )

  expect decode(encode(batch, right), wrong) fails Corrupt {}
}
