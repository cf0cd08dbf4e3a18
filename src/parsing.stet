// Reads a recording. Each line is a sample: a time, a tab and a thread, and then, unless the stack
// is empty, a tab and the frames with semicolons between them.
import masks
import ./names { Numbering, first_difference, padding }
import ./run { Run, put_kept, put_move }
import ./stack { Function, Move, fold, may_repeat }
import ./summary { Time }

pub table Mistake | message: LogLine {
  no_thread       | "expected a time, a tab and a thread"
  bad_time        | "the time must be a whole number below 2^63, with no sign or leading zero"
}

pub data BadLine { number: Size, mistake: Mistake }

BadLine is Shown {
  fn text(self) -> LogLine { "line {@number}: {@mistake.message}" }
}

// Turns one block's lines into runs. `calls` is how many frames the samples in `run` enter.
pub type Parser {
  pub readonly functions: Numbering,
  pub readonly threads: Numbering,
  pub readonly run: Run = Run {},
  pub readonly calls: Size = 0,
  stacks: List<Stack> = [],
  folded: List<Move> = [],
}

// A thread's previous stack. `text` is the padded line from the end of the thread's name on, and
// `ends` has the offset in it at which each frame's name ends.
type Stack {
  text: List<u8> = List.filled(1 + padding, '\n'),
  functions: List<Function> = [],
  ends: List<Size> = [],
}

pub fn Parser.new(seed: u64) -> Parser {
  Parser { functions: Numbering.new(seed), threads: Numbering.new(seed) }
}

pub fn Parser.start_run(edit self) {
  @run.clear()
  @calls = 0
}

// Adds the lines that start before `end`, until the run has `max_samples`, and returns how many
// bytes they took. Each has to end with a newline, and the last has to be followed by padding.
pub simd fn Parser.add_lines(edit self, text: [u8], end: Size, max_samples: Size) -> Size
    fails Mistake {
  var at: Size = 0
  while at < end and @run.times.size < max_samples {
    time_size = field_size(text[at..], '\t')
    if text[at + time_size] == '\n' { fail :no_thread }
    @run.times.push(parse_time(text[at..at + time_size]) else fail :bad_time)
    at += time_size + 1

    thread_size = field_size(text[at..], '\t')
    thread = @threads.number(text[at..], thread_size)
    if thread == @stacks.size { @stacks.push(Stack {}) }
    @run.threads.push(thread)
    at += thread_size
    at += @add_stack(thread, text[at..])
  }

  at
}

// Each time has one spelling, so that a recording comes back byte for byte.
pub inline fn parse_time(digits: [u8]) -> Time? {
  if digits.size > 1 and digits[0] == '0' { return none }
  Time.of(try digits.parse_digits(10))
}

inline fn field_size(text: [u8], separator: u8) -> Size {
  var at: Size = 0
  loop {
    bytes = text[at..at + padding]
    ends = masks.bitmask_x64(k => (bytes[k] == separator) | (bytes[k] == '\n'))
    if ends != 0 { return at + ends.trailing_zeros() }
    at += padding
  }
}

// Reads the rest of a line, and returns its size. Only the frames that are spelled differently
// from the thread's previous ones are looked up.
inline fn Parser.add_stack(edit self, thread: u32, text: [u8]) -> Size {
  edit stack = @stacks[thread]
  kept = stack.frames_shared_with(text)
  @run.returns.push(put_kept(edit @run.moves, stack.ends.size, kept))
  stack.functions.truncate(kept)
  stack.ends.truncate(kept)

  kept_size = stack.ends.last() else 0
  moves_before = @run.moves.size
  var at = kept_size
  while text[at] != '\n' {
    rest = text[at + 1..]
    size = field_size(rest, ';')
    function = @functions.number(rest, size)
    at += 1 + size
    stack.functions.push(function)
    stack.ends.push(at)
    put_move(edit @run.moves, :call(function))
  }

  stack.text.truncate(kept_size)
  stack.text.extend(text[kept_size..at + 1 + padding])
  if may_repeat(stack.functions, kept) {
    @folded.clear()
    fold(stack.functions, kept, edit @folded)
    @run.moves.truncate(moves_before)
    for move in @folded { put_move(edit @run.moves, move) }
  }

  put_move(edit @run.moves, none)
  @calls += stack.ends.size - kept
  at + 1
}

inline fn Stack.frames_shared_with(self, text: [u8]) -> Size {
  size = @text.size - padding
  same = first_difference(@text, text, size)
  if same >= size { return @ends.size }

  // A frame that ends just where the texts part is still the same, if it ends there in both.
  limit = same + Int((text[same] == ';') | (text[same] == '\n'))
  @ends.count(end => end < limit)
}
