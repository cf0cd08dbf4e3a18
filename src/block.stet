// A block's payload. Its models start afresh, so it can be decoded without the others.
//
// It has the functions' names, the threads' names and then the segments. Each is its fields in
// order, with numbers in LEB128, and each stream of bytes after its size.
import leb128
import xxh { xxh64 }
import ./name_model { decode_names, encode_names }
import ./names { Names }
import ./page { Page }
import ./range_coder { Corrupt }
import ./sample_model { Cadence, Coders }
import ./segment { Models, Segment, segment_samples }
import ./summary { Summary, Time, mix }
import ./time_range { TimeRange }

pub data Payload { functions: PackedNames, threads: PackedNames, segments: List<Segment> }
  where segments.size > 0

pub type PackedNames { count: u32, total_bytes: Size, digest: u64, stream: List<u8> }

pub fn PackedNames.of(names: Names) -> PackedNames {
  PackedNames {
    count: u32(names.count()),
    total_bytes: names.total_bytes(),
    digest: digest_of(names),
    stream: encode_names(names),
  }
}

pub fn PackedNames.unpack(self) -> Names fails Corrupt {
  names = decode_names(@stream, @count, @total_bytes)
  if names.total_bytes() != @total_bytes or digest_of(names) != @digest { fail Corrupt {} }
  names
}

// A thread's name can have a semicolon, so the bytes alone don't say where the names end.
fn digest_of(names: Names) -> u64 {
  var digest = xxh64(names.bytes)
  for start in names.starts { digest = mix(digest, u64(start)) }
  digest
}

// Returns what the header has to say, or none if the counts are too large for one.
pub fn Payload.summary(self) -> Summary? {
  claim if result is some(whole) {
    every segment in @segments {
      whole.earliest <= segment.summary.earliest and segment.summary.latest <= whole.latest
    }
  }

  var earliest = @segments[0].summary.earliest
  var latest = earliest
  var samples: Size = 0
  var calls: Size = 0
  var digest = mix(@functions.digest, @threads.digest)
  for segment in @segments {
    earliest = min(earliest, segment.summary.earliest)
    latest = max(latest, segment.summary.latest)
    samples = try Size.of(samples + segment.summary.samples)
    calls = try Size.of(calls + segment.summary.calls)
    for number in numbers_of(segment) { digest = mix(digest, number) }
  }

  name_bytes = try Size.of(@functions.total_bytes + @threads.total_bytes)
  Summary { earliest, latest, samples, calls, name_bytes, digest }
}

fn numbers_of(segment: Segment) -> [u64; 8] {
  summary = segment.summary
  [
    u64(summary.earliest),
    u64(summary.latest - summary.earliest),
    u64(summary.samples),
    u64(summary.calls),
    summary.digest,
    u64(segment.text_bytes),
    u64(segment.cadence.tick),
    u64(segment.cadence.period),
  ]
}

pub fn Payload.bytes(self) -> List<u8> {
  var bytes = List<u8>()
  bytes.reserve_exact(@size_estimate())
  put_names(edit bytes, @functions)
  put_names(edit bytes, @threads)
  for segment in @segments {
    for number in numbers_of(segment) { leb128.put(edit bytes, number) }
    put_stream(edit bytes, segment.samples.threads)
    put_stream(edit bytes, segment.samples.shapes)
    put_stream(edit bytes, segment.samples.digits)
    put_stream(edit bytes, segment.stacks)
  }

  bytes
}

// A number takes at most ten bytes, and there are twelve for each segment.
fn Payload.size_estimate(self) -> Size {
  @functions.stream.size + @threads.stream.size + @segments.sum(segment => {
    Coders { threads, shapes, digits } = segment.samples
    120 + threads.size + shapes.size + digits.size + segment.stacks.size
  })
}

fn put_names(edit bytes: List<u8>, names: PackedNames) {
  for number in [u64(names.count), u64(names.total_bytes), names.digest] {
    leb128.put(edit bytes, number)
  }

  put_stream(edit bytes, names.stream)
}

fn put_stream(edit bytes: List<u8>, stream: [u8]) {
  leb128.put(edit bytes, u64(stream.size))
  bytes.extend(stream)
}

pub fn Payload.read(bytes: [u8], summary: Summary) -> Payload fails Corrupt {
  claim if succeeds { result.summary() == summary }

  var reader = Reader { bytes }, segments = List<Segment>()
  functions = reader.names()
  threads = reader.names()
  while segments.is_empty() or reader.at < bytes.size { segments.push(reader.segment()) }
  payload = Payload { functions, threads, segments }
  if payload.summary() != summary { fail Corrupt {} }
  payload
}

type Reader { bytes: [u8], at: Int = 0 }

fn Reader.names(edit self) -> PackedNames {
  count = u32.of(@number()) else fail Corrupt {}
  PackedNames { count, total_bytes: @size(), digest: @number(), stream: @stream() }
}

fn Reader.segment(edit self) -> Segment {
  earliest = @time()
  latest = earliest.checked_add(@time()) else fail Corrupt {}
  samples = @size()
  if not (1 <= samples <= segment_samples) { fail Corrupt {} }
  Segment {
    summary: Summary {
      earliest,
      latest,
      samples,
      calls: @size(),
      name_bytes: 0,
      digest: @number(),
    },
    text_bytes: @size(),
    cadence: Cadence { tick: @time(), period: @time() },
    samples: Coders { threads: @stream(), shapes: @stream(), digits: @stream() },
    stacks: @stream(),
  }
}

fn Reader.number(edit self) -> u64 { leb128.read(@bytes, edit @at) else fail Corrupt {} }

fn Reader.size(edit self) -> Size { Size.of(@number()) else fail Corrupt {} }

fn Reader.time(edit self) -> Time { Time.of(@number()) else fail Corrupt {} }

fn Reader.stream(edit self) -> List<u8> {
  size = @size()
  stream = @bytes.slice(@at, @at + size) else fail Corrupt {}
  @at += size
  copy stream
}

// Decodes a block a segment at a time, as far as the last one that overlaps a range.
// `segments` has those that are left, last first.
pub type PageSource {
  segments: List<Segment>,
  models: Models,
  range: TimeRange,
  functions: u32,
  threads: u32,
}

pub fn PageSource.new(take payload: Payload, range: TimeRange) -> PageSource {
  Payload { functions, threads, segments } = take payload
  models = Models.new(segments[0].summary.earliest)
  var needed = segments
  while needed.last() is some(last) and not range.overlaps(last.summary) { needed.pop() }
  needed.reverse()
  PageSource { segments: needed, models, range, functions: functions.count, threads: threads.count }
}

pub fn PageSource.has_ended(self) -> Bool { @segments.is_empty() }

// Returns the next segment's pages, which are none if it's outside the range.
pub fn PageSource.next_pages(edit self, page_bytes: Size) -> List<Page> fails Corrupt {
  segment = @segments.pop() else return []
  pages = @models.decode(segment, if @range.overlaps(segment.summary) { page_bytes } else { none })
  if @models.samples.thread_count() > @threads
      or @models.stacks.graph.function_count() > @functions {
    fail Corrupt {}
  }

  pages
}
