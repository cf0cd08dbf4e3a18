// Packs lines into blocks as they come, so that only one run of them is held at a time.
import ./block { PackedNames, Payload }
import ./parsing { BadLine, Mistake, Parser }
import ./sample_model { Cadence, finer_tick_fits, is_multiple }
import ./segment { Models, Segment, segment_samples, summarize }
import ./summary { Summary }

pub type SampleLimit = Int where it >= 1

// A block also ends with the segment that takes it past one of these, so that deep stacks, new
// names or new calls can't fill the memory.
const max_calls = 1 << 23
const max_name_bytes = 1 << 24

// Each new function is also a new call, so beyond 2 MB of names, this grows with them.
fn max_edges(name_bytes: Size) -> Size { max(1 << 18, name_bytes / 8) }

// A segment also ends with the line that takes it to this size.
const max_segment_text = 1 << 23

pub data PackedBlock { summary: Summary, payload: List<u8> }

pub type Packer {
  max_samples: SampleLimit,
  seed: u64,
  open: OpenBlock,
  finished: List<PackedBlock> = [],
}

// `samples` and `calls` are the segments', and `text_bytes` is the parser's run's.
type OpenBlock {
  parser: Parser,
  text_bytes: Size = 0,
  models: Models = Models.new(0),
  cadence: Cadence = Cadence {},
  segments: List<Segment> = [],
  samples: Size = 0,
  calls: Size = 0,
}
  claim is_multiple(@cadence.period, @cadence.tick)
  claim if @segments.first() is some(first) {
    @models.samples.is_on_tick(@cadence, first.summary.earliest)
  }

// The blocks don't depend on the seed.
pub fn Packer.new(max_samples: SampleLimit, seed: u64) -> Packer {
  Packer { max_samples, seed, open: OpenBlock { parser: Parser.new(seed) } }
}

// Adds the lines that start before `end`, and returns how many bytes they took. Each has to end
// with a newline, and the last has to be followed by padding.
pub fn Packer.add(edit self, text: [u8], end: Size) -> ignorable Size fails BadLine {
  var at: Size = 0
  while at < end {
    wanted = min(segment_samples, @max_samples - @open.samples)
    room = min(end - at, max_segment_text - @open.text_bytes)
    size = @open.parser.add_lines(text[at..], room, wanted) catch mistake {
      fail @bad_line(mistake)
    }

    at += size
    @open.text_bytes += size
    if @open.parser.run.times.size == wanted or @open.text_bytes >= max_segment_text {
      @open.end_segment()
      if @open.is_full(@max_samples) { @end_block() }
    }
  }

  at
}

// Blames the next line, which is numbered from the first that `take_blocks` hasn't returned.
pub fn Packer.bad_line(self, mistake: Mistake) -> BadLine {
  before = @finished.sum(block => block.summary.samples) + @open.samples
  BadLine { number: before + @open.parser.run.times.size + 1, mistake }
}

// Finishes the open block, if it has any samples.
pub fn Packer.end_block(edit self) {
  @open.end_segment()
  if @open.segments.is_empty() { return }

  // This frees the tables before the names need room.
  @open.models = Models.new(0)
  payload = Payload {
    functions: PackedNames.of(@open.parser.functions.names),
    threads: PackedNames.of(@open.parser.threads.names),
    segments: @open.segments.take(),
  }

  @open = OpenBlock { parser: Parser.new(@seed) }
  summary = payload.summary() else panic("a block's counts are no more than its bytes of text")
  @finished.push(PackedBlock { summary, payload: payload.bytes() })
}

pub fn Packer.take_blocks(edit self) -> List<PackedBlock> { @finished.take() }

fn OpenBlock.end_segment(edit self) {
  if @parser.run.times.is_empty() { return }
  summary = summarize(@parser.run, @parser.calls)
  origin = @segments.first()?.summary.earliest else summary.earliest
  if @segments.is_empty() { @models = Models.new(origin) }
  spec coarse = @cadence
  @cadence = @cadence.then(@parser.run, origin)
  proof finer_tick_fits(@models.samples, coarse, @cadence, origin, origin)
  prove every time in @parser.run.times { @models.samples.is_on_tick(@cadence, time) }

  @segments.push(@models.encode(@parser.run, summary, @cadence, @text_bytes))
  @samples += summary.samples
  @calls += summary.calls
  @text_bytes = 0
  @parser.start_run()
}

fn OpenBlock.is_full(self, max_samples: SampleLimit) -> Bool {
  name_bytes = @parser.functions.names.total_bytes() + @parser.threads.names.total_bytes()
  @samples >= max_samples
    or @calls >= max_calls
    or name_bytes >= max_name_bytes
    or @models.stacks.graph.edge_count() >= max_edges(name_bytes)
}
