// A block's payload. Its models start afresh, so it can be decoded without the others.
//
// It has the functions' names, the threads' names and then the segments. Each is its fields in
// order, with numbers in LEB128, and each stream of bytes after its size.
import leb128
import xxh { xxh64 }
import ./name_model { decode_names, encode_names }
import ./names { Names }
import ./page { Page }
import ./range_coder { Corrupt }
import ./sample_model { Cadence, Coders }
import ./segment { Models, Segment, segment_samples }
import ./summary { Summary, Time, mix }
import ./time_range { Windows }

pub data Payload { functions: PackedNames, threads: PackedNames, segments: List<Segment> }
  where segments.size > 0

pub type PackedNames { count: u32, total_bytes: Size, digest: u64, stream: List<u8> }

pub fn PackedNames.of(names: Names) -> PackedNames {
  PackedNames {
    count: u32(names.count()),
    total_bytes: names.total_bytes(),
    digest: digest_of(names),
    stream: encode_names(names),
  }
}

pub fn PackedNames.unpack(self) -> Names fails Corrupt {
  // Names are refused unless they have the digest of those that were packed.
  claim if succeeds { digest_of(result) == @digest and result.has_no_newline() }

  names = decode_names(@stream, @count, @total_bytes)
  if names.total_bytes() != @total_bytes or digest_of(names) != @digest { fail Corrupt {} }
  names
}

// A thread's name can have a semicolon, so the bytes alone don't say where the names end.
fn digest_of(names: Names) -> u64 {
  var digest = xxh64(names.bytes)
  for start in names.starts { digest = mix(digest, u64(start)) }
  digest
}

// Returns what the header has to say, or none if the counts are too large for one.
pub fn Payload.summary(self) -> Summary? {
  claim if result is some(whole) {
    every segment in @segments {
      whole.earliest <= segment.summary.earliest and segment.summary.latest <= whole.latest
    }
  }

  var earliest = @segments[0].summary.earliest
  var latest = earliest
  var samples: Size = 0
  var calls: Size = 0
  var digest = mix(@functions.digest, @threads.digest)
  for segment in @segments {
    earliest = min(earliest, segment.summary.earliest)
    latest = max(latest, segment.summary.latest)
    samples = try Size.of(samples + segment.summary.samples)
    calls = try Size.of(calls + segment.summary.calls)
    for number in numbers_of(segment) { digest = mix(digest, number) }
  }

  name_bytes = try Size.of(@functions.total_bytes + @threads.total_bytes)
  Summary { earliest, latest, samples, calls, name_bytes, digest }
}

fn numbers_of(segment: Segment) -> [u64; 8] {
  summary = segment.summary
  [
    u64(summary.earliest),
    u64(summary.latest - summary.earliest),
    u64(summary.samples),
    u64(summary.calls),
    summary.digest,
    u64(segment.text_bytes),
    u64(segment.cadence.tick),
    u64(segment.cadence.period),
  ]
}

pub fn Payload.bytes(self) -> List<u8> {
  claim result == payload_bytes(self)

  var bytes = List<u8>()
  bytes.reserve_exact(@size_estimate())
  put_names(edit bytes, @functions)
  put_names(edit bytes, @threads)
  for segment in @segments { put_segment(edit bytes, segment) }
  bytes
}

// A number takes at most ten bytes, and there are twelve for each segment.
fn Payload.size_estimate(self) -> Size {
  @functions.stream.size + @threads.stream.size + @segments.sum(segment => {
    Coders { threads, shapes, digits } = segment.samples
    120 + threads.size + shapes.size + digits.size + segment.stacks.size
  })
}

fn put_names(edit bytes: List<u8>, names: PackedNames) {
  claim bytes == old bytes + names_bytes(names)

  for number in [u64(names.count), u64(names.total_bytes), names.digest] {
    leb128.put(edit bytes, number)
  }

  put_stream(edit bytes, names.stream)
}

fn put_segment(edit bytes: List<u8>, segment: Segment) {
  claim bytes == old bytes + segment_bytes(segment)

  for number in numbers_of(segment) { leb128.put(edit bytes, number) }
  put_stream(edit bytes, segment.samples.threads)
  put_stream(edit bytes, segment.samples.shapes)
  put_stream(edit bytes, segment.samples.digits)
  put_stream(edit bytes, segment.stacks)
}

fn put_stream(edit bytes: List<u8>, stream: [u8]) {
  claim bytes == old bytes + stream_bytes(stream)

  leb128.put(edit bytes, u64(stream.size))
  bytes.extend(stream)
}

pub fn Payload.read(bytes: [u8], summary: Summary) -> Payload fails Corrupt {
  claim if succeeds { result.summary() == summary }

  // A payload is read back as it was written, with each segment's times.
  claim every written: Payload {
    if is_payload(bytes, written, summary) { succeeds and result == written }
  }

  var reader = Reader { bytes }, segments = List<Segment>()
  functions = reader.names()
  threads = reader.names()
  while segments.is_empty() or reader.at < bytes.size {
    invariant reader.bytes == bytes
    invariant every written: Payload {
      if is_payload(bytes, written, summary) {
        segments.size <= written.segments.size
          and segments == written.segments[..segments.size]
          and reader.rest() == written.segments[segments.size..].flat_map(segment_bytes)
      }
    }

    prove every written: Payload {
      if is_payload(bytes, written, summary) {
        segments.size < written.segments.size
          and is_storable(written.segments[segments.size].summary)
          and reader.rest()
            == segment_bytes(written.segments[segments.size])
              + written.segments[segments.size + 1..].flat_map(segment_bytes)
          and reader.rest().starts_with(segment_bytes(written.segments[segments.size]))
      }
    }

    segments.push(reader.segment())
  }

  payload = Payload { functions, threads, segments }
  if payload.summary() != summary { fail Corrupt {} }
  payload
}

type Reader { bytes: [u8], at: Int = 0 }
  claim 0 <= @at <= @bytes.size
  claim every method { @bytes == old @bytes }

spec fn Reader.rest(self) -> [u8] { @bytes[@at..] }

fn Reader.names(edit self) -> PackedNames {
  claim every names: PackedNames {
    if (old self).rest().starts_with(names_bytes(names)) {
      succeeds and result == names and (old self).rest() == names_bytes(names) + @rest()
    }
  }

  count = u32.of(@number()) else fail Corrupt {}
  PackedNames { count, total_bytes: @size(), digest: @number(), stream: @stream() }
}

fn Reader.segment(edit self) -> Segment {
  claim every segment: Segment {
    if is_storable(segment.summary) and (old self).rest().starts_with(segment_bytes(segment)) {
      succeeds and result == segment and (old self).rest() == segment_bytes(segment) + @rest()
    }
  }

  Segment {
    summary: @summary(),
    text_bytes: @size(),
    cadence: Cadence { tick: @time(), period: @time() },
    samples: @samples(),
    stacks: @stream(),
  }
}

fn Reader.summary(edit self) -> Summary {
  claim every summary: Summary {
    if is_storable(summary) and (old self).rest().starts_with(summary_bytes(summary)) {
      succeeds and result == summary and (old self).rest() == summary_bytes(summary) + @rest()
    }
  }

  earliest = @time()
  latest = earliest.checked_add(@time()) else fail Corrupt {}
  samples = @size()
  if not (1 <= samples <= segment_samples) { fail Corrupt {} }
  Summary { earliest, latest, samples, calls: @size(), name_bytes: 0, digest: @number() }
}

fn Reader.samples(edit self) -> Coders<List<u8>> {
  claim every samples: Coders<List<u8>> {
    if (old self).rest().starts_with(samples_bytes(samples)) {
      succeeds and result == samples and (old self).rest() == samples_bytes(samples) + @rest()
    }
  }

  Coders { threads: @stream(), shapes: @stream(), digits: @stream() }
}

fn Reader.number(edit self) -> u64 {
  claim every number: u64 {
    if (old self).rest().starts_with(leb128.encoding(Int(number))) {
      succeeds and result == number and (old self).rest() == leb128.encoding(Int(number)) + @rest()
    }
  }

  leb128.read(@bytes, edit @at) else fail Corrupt {}
}

fn Reader.size(edit self) -> Size { Size.of(@number()) else fail Corrupt {} }

fn Reader.time(edit self) -> Time { Time.of(@number()) else fail Corrupt {} }

fn Reader.stream(edit self) -> List<u8> {
  claim every written: List<u8> {
    if (old self).rest().starts_with(stream_bytes(written)) {
      succeeds and result == written and (old self).rest() == stream_bytes(written) + @rest()
    }
  }

  size = @size()
  stream = @bytes.slice(@at, @at + size) else fail Corrupt {}
  @at += size
  copy stream
}

// The layout of a payload, for the claims above.
pub spec fn payload_bytes(payload: Payload) -> List<u8> {
  names_bytes(payload.functions)
    + names_bytes(payload.threads)
    + payload.segments.flat_map(segment_bytes)
}

spec fn names_bytes(names: PackedNames) -> List<u8> {
  leb128.encoding(names.count)
    + leb128.encoding(names.total_bytes)
    + leb128.encoding(Int(names.digest))
    + stream_bytes(names.stream)
}

spec fn segment_bytes(segment: Segment) -> List<u8> {
  opaque

  claim result.size > 0

  summary_bytes(segment.summary)
    + leb128.encoding(segment.text_bytes)
    + leb128.encoding(segment.cadence.tick)
    + leb128.encoding(segment.cadence.period)
    + samples_bytes(segment.samples)
    + stream_bytes(segment.stacks)
}

spec fn summary_bytes(summary: Summary) -> List<u8> {
  leb128.encoding(summary.earliest)
    + leb128.encoding(summary.latest - summary.earliest)
    + leb128.encoding(summary.samples)
    + leb128.encoding(summary.calls)
    + leb128.encoding(Int(summary.digest))
}

spec fn samples_bytes(samples: Coders<List<u8>>) -> List<u8> {
  stream_bytes(samples.threads) + stream_bytes(samples.shapes) + stream_bytes(samples.digits)
}

spec fn stream_bytes(stream: [u8]) -> List<u8> { leb128.encoding(stream.size) + stream }

// Whether a segment may have this summary.
pub spec fn is_storable(summary: Summary) -> Bool {
  1 <= summary.samples <= segment_samples and summary.name_bytes == 0
}

pub spec fn is_payload(bytes: [u8], payload: Payload, summary: Summary) -> Bool {
  bytes == payload_bytes(payload)
    and payload.summary() == summary
    and every segment in payload.segments { is_storable(segment.summary) }
}

// Decodes a block a segment at a time, as far as the last one that overlaps a window.
// `segments` has those that are left, last first.
pub type PageSource {
  segments: List<Segment>,
  models: Models,
  windows: Windows,
  functions: u32,
  threads: u32,
}

pub fn PageSource.new(take payload: Payload, windows: Windows) -> PageSource {
  claim result.windows == windows and result.segments.reversed().is_prefix_of(payload.segments)

  // It only drops segments that have no time in a window.
  claim every at in result.segments.size..payload.segments.size {
    windows.misses(payload.segments[at].summary)
  }

  Payload { functions, threads, segments } = take payload
  models = Models.new(segments[0].summary.earliest)
  var needed = segments
  while needed.last() is some(last) and not windows.overlaps(last.summary) { needed.pop() }
  needed.reverse()
  PageSource {
    segments: needed,
    models,
    windows,
    functions: functions.count,
    threads: threads.count,
  }
}

pub fn PageSource.has_ended(self) -> Bool { @segments.is_empty() }

// Returns the next segment's pages, which are none if it's outside the windows.
pub fn PageSource.next_pages(edit self, page_bytes: Size) -> List<Page> fails Corrupt {
  claim @windows == old @windows

  // It takes one segment, and gives all of its samples unless the windows have none of their times.
  claim if succeeds and (old @segments).last() is some(segment) {
    @segments + [segment] == old @segments
      and (@windows.misses(segment.summary)
        or result.sum(page => page.times.size) == segment.summary.samples)
  }

  segment = @segments.pop() else return []
  pages =
    @models.decode(segment, if @windows.overlaps(segment.summary) { page_bytes } else { none })
  if @models.samples.thread_count() > @threads
      or @models.stacks.graph.function_count() > @functions {
    fail Corrupt {}
  }

  pages
}
