// A block's samples are coded a segment at a time. The models carry on from one segment to the
// next, but each has its own digest, so it can be checked and printed before the next is decoded.
part proofs/segment

import xxh { Xxh64 }
import ./page { Page }
import ./range_coder { Corrupt, Decoder, Encoder }
import ./run { Run }
import ./sample_model { Cadence, Coders, Coding, SampleModel }
import ./stack_model { StackModel }
import ./summary { Summary, Time, mix }

pub const segment_samples = 4096

// `text_bytes` is the size of its lines, which is only used to choose how many go on a page.
pub data Segment {
  summary: Summary,
  text_bytes: Size,
  cadence: Cadence,
  samples: Coders<List<u8>>,
  stacks: List<u8>,
}

pub type Models { pub readonly samples: SampleModel, pub readonly stacks: StackModel }

// `origin` is the earliest time in the block's first segment.
pub fn Models.new(origin: Time) -> Models {
  Models { samples: SampleModel.new(origin), stacks: StackModel.new() }
}

// `calls` is how many frames the run enters.
pub fn summarize(run: Run, calls: Size) -> Summary {
  require not run.times.is_empty()
  claim every time in run.times { result.earliest <= time <= result.latest }
  claim result.samples == run.times.size

  var summarizer = Summarizer {}
  summarizer.add(run, run.moves, calls)
  summarizer.summary()
}

pub fn Models.encode(
  edit self,
  run: Run,
  summary: Summary,
  cadence: Cadence,
  text_bytes: Size,
) -> Segment {
  // No segment is made whose summary would hide one of its samples from a range.
  proved require summary.samples == run.times.size
  proved require every time in run.times { summary.earliest <= time <= summary.latest }
  claim result.summary == summary

  // Nor is one whose clock is too coarse for its times.
  proved require @samples.can_encode(cadence, run.times)
  claim every time: Time {
    if (old @samples).is_on_tick(cadence, time) { @samples.is_on_tick(cadence, time) }
  }

  samples = encode_samples(edit @samples, cadence, run)
  @stacks.set_thread_count(@samples.thread_count())
  Segment {
    summary,
    text_bytes,
    cadence,
    samples,
    stacks: encode_stacks(edit @stacks, run, summary.calls),
  }
}

simd fn encode_samples(edit model: SampleModel, cadence: Cadence, run: Run) -> Coders<List<u8>> {
  proved require model.can_encode(cadence, run.times)
  claim every time: Time {
    if (old model).is_on_tick(cadence, time) { model.is_on_tick(cadence, time) }
  }

  var coders = Coders { threads: Encoder.new(), shapes: Encoder.new(), digits: Encoder.new() }
  var unused = Run {}
  model.code(edit coders, cadence, run.times.size, run, edit unused)
  Coders { threads, shapes, digits } = take coders
  Coders { threads: threads.finish(), shapes: shapes.finish(), digits: digits.finish() }
}

simd fn encode_stacks(edit model: StackModel, run: Run, calls: Size) -> List<u8> {
  var coder = Encoder.new(), unused = List<u8>()
  model.graph.prefetch()
  _ = model.code(edit coder, run, calls, edit unused)
  coder.finish()
}

// Returns the segment as pages that print about `page_bytes` each, or no pages if that's none.
pub fn Models.decode(edit self, segment: Segment, page_bytes: Size?) -> List<Page> fails Corrupt {
  claim if succeeds {
    every page in result { page.is_valid() }
  }

  claim if succeeds and page_bytes is not none {
    result.sum(page => page.times.size) == segment.summary.samples
  }

  // A segment is refused if it has a time that its summary would hide from a range.
  claim if succeeds {
    every page in result {
      every time in page.times { segment.summary.earliest <= time <= segment.summary.latest }
    }
  }

  expected = segment.summary
  page_count = if page_bytes is some(size) { segment.text_bytes / size + 1 } else { 1 }
  page_samples = expected.samples.ceil_div(page_count)
  var sample_coders = Coders {
    threads: Decoder.new(segment.samples.threads),
    shapes: Decoder.new(segment.samples.shapes),
    digits: Decoder.new(segment.samples.digits),
  }

  var stack_coder = Decoder.new(segment.stacks), summarizer = Summarizer {}
  var pages = List<Page>(), run = Run {}, moves = List<u8>()
  while summarizer.samples < expected.samples {
    invariant every page in pages { page.is_valid() }
    invariant page_bytes is none or pages.sum(page => page.times.size) == summarizer.samples
    invariant every page in pages {
      every time in page.times { summarizer.earliest <= time <= summarizer.latest }
    }

    run.clear()
    moves.clear()
    count = min(page_samples, expected.samples - summarizer.samples)
    decode_samples(edit @samples, edit sample_coders, segment.cadence, count, edit run)
    @stacks.set_thread_count(@samples.thread_count())
    page = if page_bytes is none { none } else { @stacks.open_page(run) }
    calls = decode_stacks(
      edit @stacks,
      edit stack_coder,
      run,
      expected.calls - summarizer.calls,
      edit moves,
    )
    summarizer.add(run, moves, calls)
    if take page is some(opened) { pages.push(Page { ..opened, moves }) }
  }

  for coder in [sample_coders.threads, sample_coders.shapes, sample_coders.digits, stack_coder] {
    coder.finish()
  }

  // The summary has a digest, so this also catches models that have drifted from the packer's.
  if summarizer.summary() != expected { fail Corrupt {} }
  pages
}

// These two work on copies of the decoders, which can stay in registers.
simd fn decode_samples(
  edit model: SampleModel,
  edit coders: Coders<Decoder>,
  cadence: Cadence,
  count: Size,
  edit run: Run,
) {
  claim if succeeds and (old run).is_valid() { run.is_valid() }

  var local = coders
  model.code(edit local, cadence, count, Run {}, edit run)
  coders = local
}

simd fn decode_stacks(
  edit model: StackModel,
  edit coder: Decoder,
  run: Run,
  max_calls: Size,
  edit moves: List<u8>,
) -> Size {
  var local = coder
  calls = model.code(edit local, run, max_calls, edit moves)
  coder = local
  calls
}

// Adds up runs into a summary, which doesn't depend on where they were cut.
type Summarizer {
  earliest: Time = Int.max_value(),
  latest: Time = 0,
  samples: Size = 0,
  calls: Size = 0,
  times_digest: u64 = 0,
  threads_digest: u64 = 0,
  moves_digest: Xxh64 = Xxh64.new(),
}

fn Summarizer.add(edit self, run: Run, moves: [u8], calls: Size) {
  claim every time in run.times { @earliest <= time <= @latest }
  claim @earliest <= old @earliest and @latest >= old @latest
  claim @samples == old @samples + run.times.size

  for sample, time in run.times {
    @earliest = min(@earliest, time)
    @latest = max(@latest, time)
    @times_digest = mix(@times_digest, u64(time))
    @threads_digest =
      mix(@threads_digest, (u64(run.threads[sample]) << 8) | u64(run.returns[sample]))
  }

  @samples += run.times.size
  @calls += calls
  @moves_digest.add(moves)
}

fn Summarizer.summary(self) -> Summary {
  claim result.earliest == @earliest and result.latest == @latest and result.samples == @samples

  Summary {
    earliest: @earliest,
    latest: @latest,
    samples: @samples,
    calls: @calls,
    name_bytes: 0,
    digest: mix(mix(@times_digest, @threads_digest), @moves_digest.digest()),
  }
}
