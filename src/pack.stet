// Packs a recording of any length in bounded memory, on several cores.
//
// The recording is cut into spans of equal size, and each line belongs to the one that it starts
// in. No block crosses a span's end, so in a file, each core can read and pack a span by itself.
// A pipe is cut at the same places, so that it gives the same archive.
import cores
import io
import tasks
import ./archive
import ./destination { Destination }
import ./names { padding }
import ./packer { PackedBlock, Packer, SampleLimit }
import ./parsing { BadLine }
import ./recording { Recording }

pub const usual_block_samples = 131_072

// A piece is what's read at a time, and should fit in a core's cache.
pub data Sizes { block_samples: SampleLimit, piece_bytes: Size = 1 << 17, span_bytes: Size? = none }

// The length of a line is estimated from the second half of this much, by when threads have
// started.
const preview_bytes = 1 << 18

// A span is meant to hold a little less than a full block, since any samples that are left over
// need a block and names of their own. The estimate has bounds, as a preview may be misleading.
fn Sizes.span_for(self, preview: [u8]) -> Size {
  later = preview[preview.size / 2..]
  line_bytes = later.size / (later.count(byte => byte == '\n') + 1)
  samples = @block_samples.clamp(usual_block_samples, 1 << 40)
  @span_bytes else (samples * (line_bytes * 7 / 8).clamp(768, 8192))
}

// Saves or prints the archive. It's the same on any number of cores.
pub fn pack(take input: Recording, sizes: Sizes, output: Destination) {
  plan = Plan {
    block_samples: sizes.block_samples,
    piece_bytes: sizes.piece_bytes,
    span_bytes: sizes.span_for(preview_of(edit input)),
    seed: u64(Random.below(Int.max_value())),
  }

  if input.size() is some(size) and size > plan.span_bytes {
    return pack_file(input, size, plan, output)
  }

  var unread: Recording? = input
  output.write(add => {
    pack_stream(unread.take() else panic("the output is only filled once"), plan, add)
  })
}

fn preview_of(edit input: Recording) -> List<u8> {
  _ = input.fill(preview_bytes)
  copy input.buffered().first_items(preview_bytes)
}

data Plan { block_samples: SampleLimit, piece_bytes: Size, span_bytes: Size, seed: u64 }

// How much of the archive has been written.
type Progress { blocks: Size = 0, lines: Size = 0 }

fn Progress.write(edit self, blocks: [PackedBlock], add: fn([u8]) fails io.Error) {
  for block in blocks {
    add(archive.header_for(:second, @blocks, block.summary, block.payload))
    add(block.payload)
    @blocks += 1
    @lines += block.summary.samples
  }
}

// Renumbers a line that was counted from the end of what's written.
fn Progress.locate(self, bad: BadLine) -> BadLine { BadLine { ..bad, number: @lines + bad.number } }

// Core 0 writes whatever is ready before each of its spans.
fn pack_file(file: Recording, size: Size, plan: Plan, output: Destination) {
  spans = size.ceil_div(plan.span_bytes)
  count = min(cores.count(), spans)
  with Spans = SpanQueue { count: spans, max_ahead: 2 * count } {
    cores.each(count, core => {
      if core == 0 {
        output.write(add => {
          var progress = Progress {}
          take_steps(core, file, size, plan, outcome => match outcome {
            :packed(blocks) => progress.write(blocks, add)
            :bad(bad) => fail progress.locate(bad)
          })

          add(archive.end_block(progress.blocks))
        })
      } else {
        take_steps(core, file, size, plan, _ => {})
      }
    })
  }
}

fn take_steps<E>(core: Size, file: Recording, size: Size, plan: Plan, write: fn(Outcome) fails E) {
  loop {
    // The wait only ends without a step if another core has failed.
    :ok(step) = changed.wait_for_item(() => Spans.next_step(core)) else fail file.error(:canceled)
    match step {
      :pack(span) => Spans.finish(span, outcome_of(file, size, plan, span))
      :write(outcome) => write(outcome)
      :stop => return
    }
  }
}

// A bad line is passed on as a value, since only the writer knows how many lines came before it.
type Outcome = packed(List<PackedBlock>) | bad(BadLine)
type Step = pack(span: Size) | write(Outcome) | stop

const changed = tasks.Notify.new()

// `outcomes` has an item for each span that has been started, and isn't yet written.
locked type SpanQueue {
  count: Size,
  max_ahead: Size,
  written: Size = 0,
  outcomes: Deque<Outcome?> = Deque(),
}
  claim @outcomes.size <= @max_ahead  // So a slow output can't fill the memory.

locked port Spans = SpanQueue { next_step, finish }

fn SpanQueue.next_step(edit self, core: Size) -> Step? {
  if core == 0 and edit @outcomes.first() is some(first) and first.take() is some(outcome) {
    @outcomes.pop_front()
    @written += 1
    changed.wake_all()
    return :write(outcome)
  }

  span = @written + @outcomes.size
  if span == @count {
    return if core == 0 and @written < @count { none } else { :stop }
  }

  if @outcomes.size == @max_ahead { return none }
  @outcomes.push_back(none)
  :pack(span)
}

fn SpanQueue.finish(edit self, span: Size, take outcome: Outcome) {
  @outcomes[span - @written] = outcome
  changed.wake_all()
}

fn outcome_of(file: Recording, size: Size, plan: Plan, span: Size) -> Outcome {
  :packed(pack_span(file, size, plan, span) catch BadLine(bad) { return :bad(bad) })
}

fn pack_span(file: Recording, size: Size, plan: Plan, span: Size) -> List<PackedBlock> {
  end = min((span + 1) * plan.span_bytes, size)
  var buffer = List.filled(plan.piece_bytes + padding, u8(0)), piece_bytes = plan.piece_bytes
  var at = first_line(file, span * plan.span_bytes, end, edit buffer)
  var packer = Packer.new(plan.block_samples, plan.seed)
  while at < end {
    filled = min(piece_bytes, size - at)
    file.read_exactly(at, edit buffer[..filled])

    // A line that's cut off is read again with the next piece.
    if buffer[..filled].find_last('\n') is some(last) {
      at += packer.add(buffer, min(last + 1, end - at))
    } else if at + filled == size {
      fail packer.bad_line(:no_newline)
    } else {
      piece_bytes *= 2
      buffer.grow_to(piece_bytes + padding, 0)
    }
  }

  packer.end_block()
  packer.take_blocks()
}

// Returns the offset of the first line from `start` on, or `end` if none starts before that.
fn first_line(file: Recording, start: Size, end: Size, edit buffer: [u8]) -> Size {
  if start == 0 { return 0 }
  var at = start - 1
  while at < end {
    edit piece = buffer.first_items(end - at)
    file.read_exactly(at, edit piece)
    if piece.find('\n') is some(newline) { return at + newline + 1 }
    at += piece.size
  }

  end
}

// The blocks that are finished are written after each round.
const pieces_per_round = 512

// One core reads while another packs.
fn pack_stream(take input: Recording, plan: Plan, add: fn([u8]) fails io.Error) {
  var reader = PieceReader { input, piece_bytes: plan.piece_bytes }, progress = Progress {}
  var cutter = Cutter {
    packer: Packer.new(plan.block_samples, plan.seed),
    span_bytes: plan.span_bytes,
  }

  while not reader.has_ended {
    reader.pieces_left = pieces_per_round
    (cutter, reader) = cores.fold_stream(
      reader,
      PieceReader.next,
      :in_order,
      cutter,
      (take piece) => piece,
      Cutter.add,
    ) catch BadLine(bad) {
      fail progress.locate(bad)
    }

    if reader.has_ended { cutter.packer.end_block() }
    progress.write(cutter.packer.take_blocks(), add)
  }

  add(archive.end_block(progress.blocks))
}

type PieceReader {
  input: Recording,
  piece_bytes: Size,
  pieces_left: Size = 0,
  has_ended: Bool = false,
}

// Returns some lines and then padding, or none at the end of the round or of the input. Only the
// input's last line can lack its newline.
fn PieceReader.next(edit self) -> List<u8>? {
  if @pieces_left == 0 { return none }
  @pieces_left -= 1

  var wanted = @piece_bytes
  while @input.fill(wanted) >= wanted {
    if @input.buffered()[..wanted].find_last('\n') is some(last) { return @take_bytes(last + 1) }
    wanted *= 2
  }

  @has_ended = true
  @pieces_left = 0
  @take_bytes(@input.buffered().size)
}

fn PieceReader.take_bytes(edit self, size: Size) -> List<u8> {
  bytes = concat([@input.buffered()[..size], [u8(0); padding]])
  @input.skip(size)
  bytes
}

// Ends a block wherever a stream's lines pass into another span. `at` is the next one's offset.
type Cutter { packer: Packer, span_bytes: Size, at: Size = 0 }

fn Cutter.add(edit self, take piece: List<u8>) {
  size = if piece.find_last('\n') is some(last) { last + 1 } else { 0 }
  var done = 0
  while done < size {
    span_left = @span_bytes - @at % @span_bytes
    added = @packer.add(piece[done..], min(size - done, span_left))
    if added >= span_left { @packer.end_block() }
    done += added
    @at += added
  }

  if size < piece.size - padding { fail @packer.bad_line(:no_newline) }
}
