import ./block { Payload }
import ./payloads { blocks_of, text_in }
import ./plain { AnyTime, Drawn, PlainSample, samples_of, server_samples, text_of }

fn printed(text: Text, page_bytes: Size, range: TimeRange = TimeRange {}) -> Text {
  blocks_of([text], 1000)
    .map(block => text_in(Payload.read(block.payload, block.summary), page_bytes, range))
    .join("")
}

test "any samples come back, on pages of any size" (drawn: List<Drawn>, size: u8) {
  text = text_of(samples_of(drawn))
  expect printed(text, 1 + Int(size) * 10) == text
}

test "only the range is printed" (drawn: List<Drawn>, from: AnyTime, to: AnyTime) {
  samples = samples_of(drawn)
  expect printed(text_of(samples), 1000, TimeRange { from, to })
    == text_of(samples.filter(sample => from <= sample.time < to))
}

test "a server's samples come back, over several blocks and pages" {
  text = text_of(server_samples(1500))
  expect printed(text, 20_000) == text
}

test "times and names of every length come back" {
  text = text_of(List.filled_by(140, i => PlainSample {
    time: 10.pow(i / 2 % 19) - i % 2,
    thread: ";".repeat(i % 70),
    frames: List.filled(i % 12, "f".repeat(i)),
  }))

  expect printed(text, each(1, 1 << 20)) == text
}

test "a function with far more callees than a table holds" {
  text = List.filled_by(1500, i => "{i}\tt{i * i % 101}\troute;page{i * i % 499};render\n").join("")
  expect printed(text, 5000) == text
}

test "a deep recursion of any cycle is carried from page to page" {
  cycle = each(1..=9)
  text = text_of([1000, 999, 1020, 957, 900, 70, 1000].map(depth => PlainSample {
    time: depth,
    thread: "t",
    frames: List.filled_by(depth, k => "f{k % cycle}"),
  }))

  expect printed(text, each(1, 1 << 20)) == text
}
