import ./payloads { blocks_of, text_in }
import ./packer { PackedBlock }
import ./plain { server_samples, text_of }
import ./time_range { TimeRange }

fn packed(text: Text) -> PackedBlock { blocks_of([text])[0] }

// Checks all that unpack would, and returns the times on the pages.
fn decoded_times(
  bytes: [u8],
  summary: Summary,
  windows: Windows = Windows { range: TimeRange {} },
) -> List<Time> {
  payload = Payload.read(bytes, summary)
  _ = payload.functions.unpack()
  _ = payload.threads.unpack()
  var source = PageSource.new(payload, windows), times = List<Time>()
  while not source.has_ended() {
    for page in source.next_pages(2000) { times.extend(page.times) }
  }

  times
}

test "a server's samples take under three bytes each" {
  expect packed(text_of(server_samples(3000))).payload.size < 3 * 3000
}

test "only the segments in a range are put on pages, though the clock gets finer in each" {
  times =
    List.filled_by(2 * segment_samples + 9, i => Time(100 * i + [0, 10, 1][i / segment_samples]))
  block = packed(times.map(time => "{time}\t{time % 7}\n").join(""))
  expect decoded_times(block.payload, block.summary) == times
  range = TimeRange { from: 500_000, to: 500_001 }
  expect decoded_times(block.payload, block.summary, Windows { range })
    == times.chunk(1, segment_samples)
}

test "the segments of both windows are put on pages, and none between them" {
  times = List.filled_by(2 * segment_samples + 9, i => Time(i))
  block = packed(times.map(time => "{time}\tt\n").join(""))
  (early, late) = (TimeRange { to: 1 }, TimeRange { from: 2 * segment_samples })
  windows = each(Windows { range: early, base: late }, Windows { range: late, base: early })
  expect decoded_times(block.payload, block.summary, windows)
    == times[..segment_samples] + times[2 * segment_samples..]
}

test "a range may end at a segment's edge or between segments, and the clock may go back" {
  times =
    List.filled_by(3 * segment_samples + 9, i => [50, 10, 90, 14][i / segment_samples] + i % 5)
  block = packed(times.map(time => "{time}\tt\n").join(""))
  payload = Payload.read(block.payload, block.summary)
  for (from, to) in [(0, 10), (0, 11), (14, 15), (18, 51), (19, 50), (52, 52), (54, 90), (94, 95)] {
    expect text_in(payload, range: TimeRange { from, to })
      == times.filter(time => from <= time < to).map(time => "{time}\tt\n").join("")
  }
}

fn example() -> PackedBlock {
  deep = "1800000000000000000\tworker 1\tmain{";eval;apply".repeat(40)}\n"
  packed(deep + text_of(server_samples(20)))
}

// An archive's checksums would stop these first, unless someone forged them.
test "a changed byte is found without a checksum" (position: u16, flip: u8) {
  var block = example()
  block.payload[position % block.payload.size] ^= flip % 255 + 1
  expect decoded_times(block.payload, block.summary) fails Corrupt {}
}

// Returns what unpack makes of a payload whose header was forged to match.
fn forged_times(payload: Payload) -> List<Time> {
  decoded_times(payload.bytes(), payload.summary() else panic("the counts are small"))
}

fn payload_of(text: Text) -> Payload {
  block = packed(text)
  Payload.read(block.payload, block.summary)
}

test "names that decode well are refused if they aren't the ones that were packed" {
  var payload = payload_of("1\tt\tab;c\n")
  expect forged_times(payload) == [1]
  payload.functions.stream = payload_of(each("1\tt\tab;d\n", "1\tt\tc;ab\n")).functions.stream
  expect forged_times(payload) fails Corrupt {}
}

test "threads' names are refused if they only end in other places" {
  var payload = payload_of("1\ta;b\n2\tc\n")
  payload.threads.stream = payload_of("1\ta\n2\tb;c\n").threads.stream
  expect forged_times(payload) fails Corrupt {}
}

test "samples are refused if a function or a thread has no name" {
  (payload, fewer) = (payload_of("1\ta\tf\n2\tb\tg\n"), payload_of("1\ta\tf\n"))
  expect forged_times(Payload { ..payload, functions: fewer.functions }) fails Corrupt {}
  expect forged_times(Payload { ..payload, threads: fewer.threads }) fails Corrupt {}
}

test "a missing, repeated or misplaced segment is refused" {
  block = packed("1\tt\tf\n".repeat(segment_samples) + "1\tt\tg\n".repeat(segment_samples))
  payload = Payload.read(block.payload, block.summary)
  order: List<Int> = each([0], [1], [1, 0], [0, 0], [0, 1, 1])
  changed = Payload { ..payload, segments: order.map(at => payload.segments[at]) }
  expect Payload.read(changed.bytes(), block.summary) fails Corrupt {}
}

test "a stream that turns to noise at any point is corrupt" {
  block = example()
  which = each(0..6)
  for size in 0..60 {
    var payload = Payload.read(block.payload, block.summary)
    edit stream = match which {
      0 => payload.functions.stream
      1 => payload.threads.stream
      2 => payload.segments[0].samples.threads
      3 => payload.segments[0].samples.shapes
      4 => payload.segments[0].samples.digits
      else => payload.segments[0].stacks
    }

    stream.truncate(size)
    stream.extend(List.filled_by(300, i => u8.wrap((i + size) * (i + 77))))
    expect decoded_times(payload.bytes(), block.summary) fails Corrupt {}
  }
}
