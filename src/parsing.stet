// Reads a recording. Each line is a sample: a time, a tab and a thread, and then, unless the stack
// is empty, a tab and the frames with semicolons between them.
import masks
import ./names { Numbering, first_difference, padding }
import ./run {
  Run, are_moves, calls_are_moves, kept_at, kept_end, move_bytes, moves_at, moves_end,
  moves_read_back, put_calls, put_kept, put_move, row,
}
import ./stack { Function, Move, calls_unfold, fold, may_repeat, unfolded }
import ./summary { Thread, Time }

pub table Mistake | message: LogLine {
  no_thread       | "expected a time, a tab and a thread"
  bad_time        | "the time must be a whole number below 2^63, with no sign or leading zero"
  no_newline      | "there's no newline at its end, so it may be cut short"
}

pub data BadLine { number: Size, mistake: Mistake }

BadLine is Shown {
  fn text(self) -> LogLine { "line {@number}: {@mistake.message}" }
}

// Turns one block's lines into runs. `calls` is how many frames the samples in `run` enter.
pub type Parser {
  pub readonly functions: Numbering,
  pub readonly threads: Numbering,
  pub readonly run: Run = Run {},
  pub readonly calls: Size = 0,
  stacks: List<Stack> = [],
  last_thread: Thread = 0,
  pending: Pending = Pending {},
  folded: List<Move> = [],
}

// The lines that have been split, but whose moves aren't yet in the run. The last three lists have
// an item for each frame that they enter.
type Pending {
  changes: List<Change> = [],
  starts: List<Size> = [],
  ends: List<Size> = [],
  functions: List<Function> = [],
}

data Change { thread: Thread, kept: Size, entered: Size }

// Names are looked up about this many at a time.
const max_pending = 512

// A thread's previous stack. `text` is the padded line from the end of the thread's name on, and
// its first k frames end at `ends[k]`, which has items to spare after `depth`.
type Stack {
  text: List<u8> = List.filled(1 + padding, '\n'),
  functions: List<Function> = [],
  ends: List<Size> = List.filled(1 + spare_ends, 0),
  depth: Size = 0,
  follower: Thread = 0,  // The thread that was sampled next.
}

const spare_ends = 32

pub fn Parser.new(seed: u64) -> Parser {
  Parser { functions: Numbering.new(seed), threads: Numbering.new(seed) }
}

pub fn Parser.start_run(edit self) {
  @run.clear()
  @calls = 0
}

// Adds the lines that start before `end`, until the run has `max_samples`, and returns how many
// bytes they took. Each has to end with a newline, and the last has to be followed by padding.
pub fn Parser.add_lines(edit self, text: [u8], end: Size, max_samples: Size) -> Size fails Mistake {
  var at: Size = 0
  while at < end and @run.times.size < max_samples {
    before = at
    at += @split_lines(text[at..], end - at, max_samples)
    @functions.number_all(text[before..], @pending.starts, @pending.ends, edit @pending.functions)
    @put_moves()
  }

  at
}

simd fn Parser.split_lines(edit self, text: [u8], end: Size, max_samples: Size) -> Size
    fails Mistake {
  @pending.changes.clear()
  @pending.starts.clear()
  @pending.ends.clear()
  var at: Size = 0
  while at < end and @run.times.size < max_samples and @pending.starts.size < max_pending {
    time_size = field_size(text[at..], '\t')
    if text[at + time_size] == '\n' { fail :no_thread }
    @run.times.push(parse_time(text[at..at + time_size]) else fail :bad_time)
    at += time_size + 1

    thread_size = field_size(text[at..], '\t')
    thread = @thread_named(text[at..], thread_size)
    @run.threads.push(thread)
    at += thread_size
    at += @split_stack(thread, text[at..], at)
  }

  at
}

// Threads are often sampled in turn, and checking a guess is quicker than a lookup.
inline fn Parser.thread_named(edit self, text: [u8], size: Size) -> Thread {
  if @stacks.get(@last_thread) is some(last) and @threads.names.is_at(last.follower, text, size) {
    @last_thread = last.follower
  } else {
    thread = @threads.number(text, size)
    if thread == @stacks.size { @stacks.push(Stack {}) }
    @stacks[@last_thread].follower = thread
    @last_thread = thread
  }

  @last_thread
}

// Each time has one spelling, so that a recording comes back byte for byte.
pub inline fn parse_time(digits: [u8]) -> Time? {
  if digits.size > 1 and digits[0] == '0' { return none }
  Time.of(try digits.parse_digits(10))
}

inline fn field_size(text: [u8], separator: u8) -> Size {
  var at: Size = 0
  loop {
    bytes = text[at..at + padding]
    ends = masks.bitmask_x64(k => (bytes[k] == separator) | (bytes[k] == '\n'))
    if ends != 0 { return at + ends.trailing_zeros() }
    at += padding
  }
}

// Reads the rest of a line, which is at `offset`, and returns its size. Only the frames that are
// spelled differently from the thread's previous ones need looking up.
inline fn Parser.split_stack(edit self, thread: Thread, text: [u8], offset: Size) -> Size {
  edit stack = @stacks[thread]
  kept = stack.frames_shared_with(text)
  depth = find_ends(text, kept, edit stack.ends)
  (kept_size, size) = (stack.ends[kept], stack.ends[depth] + 1)
  stack.text.truncate(kept_size)
  stack.text.extend(text[kept_size..size + padding])

  count = @pending.starts.size + depth - kept
  for first in kept..=depth by row {
    bounds = stack.ends[first..first + row + 1]
    var starts = [Size(0); row], ends = [Size(0); row]
    for k in 0..row { starts[k] = offset + bounds[k] + 1 }
    for k in 0..row { ends[k] = offset + bounds[k + 1] }
    @pending.starts.extend(starts)
    @pending.ends.extend(ends)
  }

  @pending.starts.truncate(count)
  @pending.ends.truncate(count)
  @pending.changes.push(Change { thread, kept, entered: depth - kept })
  stack.depth = depth
  size
}

inline fn Stack.frames_shared_with(self, text: [u8]) -> Size {
  size = @text.size - padding
  same = min(first_difference(@text, text, size), size - 1)

  // A frame that ends just where the texts part is still the same, if it ends there in both.
  limit = same + Int((text[same] == ';') | (text[same] == '\n'))
  var shared: Size = 0
  loop {
    ends = @ends[shared + 1..shared + 1 + spare_ends]
    later = masks.bitmask_x32(k => ends[k] >= limit)
    shared += later.trailing_zeros()
    if later != 0 or shared >= @depth { return min(shared, @depth) }
  }
}

// Finds where each frame ends, after those that are kept, and returns the stack's depth.
inline fn find_ends(text: [u8], kept: Size, edit ends: List<Size>) -> Size {
  var depth = kept, at = ends[kept], wanted = ~u64(1)
  loop {
    bytes = text[at..at + padding]
    newlines = masks.bitmask_x64(k => bytes[k] == '\n')
    var found =
      (masks.bitmask_x64(k => bytes[k] == ';') | newlines) & (newlines ^ (newlines -% 1)) & wanted
    count = found.count_ones()
    if ends.size <= depth + count + spare_ends { ends.grow_to(depth + count + spare_ends + 1, 0) }

    // The first few are stored even if they aren't there, to save a branch.
    edit next = ends[depth + 1..]
    for k in 0..3 {
      next[k] = at + found.trailing_zeros()
      found &= found -% 1
    }

    for k in 3..count {
      next[k] = at + found.trailing_zeros()
      found &= found -% 1
    }

    depth += count
    if newlines != 0 { return depth }
    at += padding
    wanted = u64.max_value()
  }
}

simd fn Parser.put_moves(edit self) {
  @calls += @pending.functions.size
  @pending.functions.grow_by(row, 0)
  var first: Size = 0
  for change in @pending.changes {
    edit stack = @stacks[change.thread].functions
    entered = @pending.functions[first..]
    first += change.entered
    limit = @functions.names.count()
    @run.returns.push(put_change(edit @run.moves, edit stack, change, entered, limit, edit @folded))
  }
}

// Changes a stack, and puts the moves for that. `entered` has a row to spare, and its functions are
// below `limit`. Returns the sample's item for `returns`.
inline fn put_change(
  edit moves: List<u8>,
  edit stack: List<Function>,
  change: Change,
  entered: [Function],
  limit: Size,
  edit folded: List<Move>,
) -> u8 {
  // What's put is read as just the frames that were kept and entered, whether it's folded or not.
  claim if change.kept <= old stack.size
      and change.entered <= entered.size
      and every function in entered[..change.entered] { function < limit } {
    first = kept_end(old moves.size, result)
    stack == (old stack)[..change.kept] + entered[..change.entered]
      and (old moves).is_prefix_of(moves)
      and kept_at(moves, old moves.size, old stack.size, result) == change.kept
      and are_moves(moves, first)
      and moves_end(moves, first) == moves.size
      and unfolded(stack[..change.kept], moves_at(moves, first)) == stack
  }

  left = put_kept(edit moves, stack.size, change.kept)
  stack.truncate(change.kept)
  spec (outer, start) = (stack, moves)
  for at in 0..=change.entered by row { stack.extend(entered[at..at + row]) }

  stack.truncate(change.kept + change.entered)

  spec var put = List<Move>()
  if may_repeat(stack, change.kept) {
    folded.clear()
    fold(stack, change.kept, edit folded)
    for done, move in folded {
      invariant moves == start + folded[..done].flat_map(each => move_bytes(each))

      put_move(edit moves, move)
    }

    spec put = folded
  } else {
    put_calls(edit moves, entered, change.entered, limit)
    spec put = entered[..change.entered].map(function => Move.call(function))
    proof calls_unfold(outer, entered[..change.entered])
    proof calls_are_moves(entered[..change.entered])
  }

  put_move(edit moves, none)
  proof moves_read_back(moves, start.size, put)
  left
}
