// A batch is a run of samples that needs nothing from outside itself. It's what one block holds.
import xxh
import ../stack { Function, Move, enter }
import ../summary { Summary, Thread, Time, mix }

pub type Name = List<u8>

// A sample leaves `returns` frames of its thread's previous stack, which is empty at first, and
// then makes the batch's next `move_count` moves.
pub data Sample { time: Time, thread: Thread, returns: Size, move_count: Size }

pub data Batch {
  functions: List<Name> = [],
  threads: List<Name> = [],
  samples: List<Sample> = [],
  moves: List<Move> = [],
}

// Passes each sample to `visit`, with its whole stack.
pub inline fn Batch.each_stack<E>(self, visit: fn(Sample, [Function]) fails E) {
  var stacks = List<List<Function>>.filled(@threads.size, []), first_move = 0
  for sample in @samples {
    edit stack = stacks[sample.thread]
    stack.truncate(stack.size - sample.returns)
    for move in @moves[first_move..first_move + sample.move_count] { enter(edit stack, move) }
    first_move += sample.move_count
    visit(sample, stack)
  }
}

pub fn Batch.summary(self) -> Summary {
  claim every sample in @samples { result.earliest <= sample.time <= result.latest }
  claim result.samples == @samples.size

  (earliest, latest) = time_span(@samples)
  Summary {
    earliest,
    latest,
    samples: @samples.size,
    calls: @moves.sum(move => Int(move.depth())),
    name_bytes: @functions.sum(name => name.size + 1) + @threads.sum(name => name.size + 1),
    digest: @digest(),
  }
}

fn time_span(samples: [Sample]) -> (Time, Time) {
  claim every sample in samples { result.0 <= sample.time <= result.1 }

  first = samples.first() else return (0, 0)
  var earliest = first.time, latest = first.time
  for sample in samples {
    earliest = min(earliest, sample.time)
    latest = max(latest, sample.time)
  }

  (earliest, latest)
}

fn Batch.digest(self) -> u64 {
  var digest = u64(@functions.size)
  for name in @functions { digest = xxh.xxh64(name, digest) }
  for name in @threads { digest = xxh.xxh64(name, digest) }
  for sample in @samples {
    for part in [Int(sample.time), Int(sample.thread), sample.returns, sample.move_count] {
      digest = mix(digest, u64(part))
    }
  }

  for move in @moves {
    digest = mix(digest, match move {
      :call(function) => u64(function)
      :repeat(cycle, count) => (u64(cycle) << 32) | u64(count)
    })
  }

  digest
}

// Renumbers the functions and the threads in order of name, so that neighbors share prefixes.
pub fn Batch.sort_names(edit self) {
  functions = sort(edit @functions)
  for edit move in @moves {
    if move is :call(function) { move = :call(functions[function]) }
  }

  threads = sort(edit @threads)
  for edit sample in @samples { sample.thread = threads[sample.thread] }
}

// Returns each name's new position, by its old one.
fn sort(edit names: List<Name>) -> List<u32> {
  order = names.sorted_indexes((a, b) => a < b)
  var positions = List.filled(names.size, u32(0))
  for position, from in order { positions[from] = u32(position) }
  names = order.map(from => names[from].take())
  positions
}
