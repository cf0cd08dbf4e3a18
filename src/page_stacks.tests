import ./block { PageSource, Payload }
import ./payloads { blocks_of }
import ./plain { Drawn, PlainSample, samples_of, text_of }
import ./time_range { TimeRange, Windows }

// Packs the samples, and returns the frames of each as they're rebuilt.
fn rebuilt(samples: [PlainSample], page_bytes: Size) -> List<List<Text>> {
  var all = List<List<Text>>()
  for block in blocks_of([text_of(samples)]) {
    payload = Payload.read(block.payload, block.summary)
    names = payload.functions.unpack()
    var source = PageSource.new(payload, Windows { range: TimeRange {} })
    while not source.has_ended() {
      for page in source.next_pages(page_bytes) {
        var stacks = PageStacks.new()
        for sample, position in page.positions {
          stacks.read(page, sample)
          all.push(stacks.latest[position].map(function => names.name(function).utf8_lossy()))
        }
      }
    }
  }

  all
}

test "any stacks are rebuilt, from pages of any size" (drawn: List<Drawn>, size: u8) {
  samples = samples_of(drawn)
  expect rebuilt(samples, 1 + Int(size) * 10) == samples.map(sample => sample.frames)
}

test "a thread may leave many frames, whether or not its sample starts a page" {
  stacks = [200, 199, 137, 136, 73, 9, 200, 0].map(depth => List.filled_by(depth, k => "f{k % 3}"))
  samples = stacks.map(frames => PlainSample { time: 1, thread: "t", frames })
  expect rebuilt(samples, each(1, 1 << 20)) == stacks
}
