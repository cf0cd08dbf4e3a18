// Gathers parsed samples into batches, and turns each stack into returns and moves.
// Only tests use this, as the plain version of src/parsing.stet.
import ./batches { batches_of, printed }
import ../plain { Drawn, samples_of, text_of }
import ./batch { Batch, Name, Sample }
import ./parsing { Piece }
import ../stack { Function, Move, fold }
import ../summary { Thread, Time }

pub type SampleLimit = Int where it >= 1

// A batch also ends once it has this much, so that deep stacks or new names can't fill the memory.
const max_calls = 1 << 23
const max_name_bytes = 1 << 21

pub type Batcher { max_samples: SampleLimit, open: OpenBatch, finished: List<Batch> }

pub fn Batcher.new(max_samples: SampleLimit) -> Batcher {
  Batcher { max_samples, open: OpenBatch {}, finished: [] }
}

pub fn Batcher.add(edit self, piece: Piece) {
  @open.start_piece(piece)
  var stack = List<Function>(), first = 0
  for line in piece.lines {
    stack.clear()
    for frame in piece.frames[first..first + line.depth] {
      stack.push(@open.functions.number(piece.functions, frame))
    }

    first += line.depth
    thread = @open.threads.number(piece.threads, line.thread)
    @open.add(line.time, thread, edit stack)
    if @open.is_full(@max_samples) {
      @end_batch()
      @open.start_piece(piece)
    }
  }
}

// Finishes the open batch, if it has any samples.
pub fn Batcher.end_batch(edit self) {
  OpenBatch { functions, threads, samples, moves, .. } = replace(edit @open, OpenBatch {})
  if samples.is_empty() { return }
  @finished.push(Batch {
    functions: functions.names.into_list(),
    threads: threads.names.into_list(),
    samples,
    moves,
  })
}

pub fn Batcher.finished_count(self) -> Size { @finished.size }

pub fn Batcher.take_finished(edit self) -> List<Batch> { @finished.take() }

// `stacks` has each thread's latest stack.
type OpenBatch {
  functions: Numbering = Numbering {},
  threads: Numbering = Numbering {},
  stacks: List<List<Function>> = [],
  samples: List<Sample> = [],
  moves: List<Move> = [],
  calls: Size = 0,
}

fn OpenBatch.start_piece(edit self, piece: Piece) {
  @functions.by_piece_number = List.filled(piece.functions.size, none)
  @threads.by_piece_number = List.filled(piece.threads.size, none)
}

// Keeps `stack`, and leaves the thread's previous one in its place for the caller to reuse.
fn OpenBatch.add(edit self, time: Time, thread: Thread, edit stack: List<Function>) {
  if thread == @stacks.size { @stacks.push([]) }
  edit previous = @stacks[thread]
  kept = stack.common_prefix(previous).size
  moves_before = @moves.size
  fold(stack, kept, edit @moves)
  @samples.push(Sample {
    time,
    thread,
    returns: previous.size - kept,
    move_count: @moves.size - moves_before,
  })

  @calls += stack.size - kept
  swap(edit previous, edit stack)
}

fn OpenBatch.is_full(self, max_samples: SampleLimit) -> Bool {
  @samples.size >= max_samples
    or @calls >= max_calls
    or @functions.bytes + @threads.bytes >= max_name_bytes
}

// Numbers a batch's names in order of first use. Each is only looked up once for each piece.
type Numbering { names: Set<Name> = Set(), bytes: Size = 0, by_piece_number: List<u32?> = [] }

inline fn Numbering.number(edit self, piece_names: [Name], piece_number: u32) -> u32 {
  if @by_piece_number[piece_number] is some(known) { return known }
  number = @look_up(piece_names[piece_number])
  @by_piece_number[piece_number] = number
  number
}

fn Numbering.look_up(edit self, name: [u8]) -> u32 {
  if @names.position(name) is some(position) { return u32(position) }
  @names.add(name)
  @bytes += name.size
  u32(@names.size - 1)
}

test "a stack is compared with its own thread's previous one" {
  [batch] = batches_of(["1\ta\tmain;f;g\n2\tb\tidle\n3\ta\tmain;h\n"]) else panic("one batch")
  expect batch.samples[2] == Sample { time: 3, thread: 0, returns: 2, move_count: 1 }
  expect batch.moves == [:call(0), :call(1), :call(2), :call(3), :call(4)]
}

test "batches don't depend on where the pieces were cut" (drawn: List<Drawn>, size: u8, cut: u8) {
  samples = samples_of(drawn)
  max_samples = size % 7 + 1
  batches = batches_of(samples.chunks(cut % 5 + 1).map(text_of), max_samples)
  expect batches == batches_of([text_of(samples)], max_samples)
  expect batches.size == samples.size.ceil_div(max_samples)
}

test "a batch ends early when its names are large" {
  text = "1\tt\t{"f".repeat(max_name_bytes)}\n2\tt\tmain\n"
  batches = batches_of([text])
  expect batches.size == 2 and printed(batches) == text
}
