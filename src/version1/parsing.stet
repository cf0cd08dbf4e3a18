// Reads a recording. Each line is a sample: a time, a tab and a thread, and then, unless the stack
// is empty, a tab and the frames with semicolons between them.
import ./batch { Name }
import ../parsing { BadLine }
import ../stack { Function }
import ../summary { Thread, Time }

// A sample whose stack is the piece's next `depth` frames.
pub data Line { time: Time, thread: Thread, depth: Size }

// Some whole lines of a recording. Pieces number their own names, so any core can parse one.
pub data Piece {
  functions: List<Name>,
  threads: List<Name>,
  lines: List<Line>,
  frames: List<Function>,
}

// A thread's previous stack, as text and as a span of the piece's frames.
data Previous { text: [u8], first: Size, depth: Size }

// `ends` has the offset at which each frame's name ends, within the text of its stack.
data Frames { names: Map<Name, ()> = Map(), functions: List<Function> = [], ends: List<Size> = [] }

pub fn parse(text: [u8]) -> Piece fails BadLine {
  var frames = Frames {}, threads = Map<Name, Previous>(), lines = List<Line>(), rest = text
  while not rest.is_empty() {
    (line, after) = rest.cut('\n')
    rest = after else []
    number = lines.size + 1
    (digits, some(fields)) = line.cut('\t') else fail BadLine { number, mistake: :no_thread }
    time = parse_time(digits) else fail BadLine { number, mistake: :bad_time }
    (name, stack) = fields.cut('\t')
    thread = threads.position_or_insert(name, Previous { text: [], first: 0, depth: 0 })

    first = frames.functions.size
    if stack is some(stack_text) { frames.add_stack(stack_text, edit threads.value_at(thread)) }
    lines.push(Line { time, thread: u32(thread), depth: frames.functions.size - first })
  }

  Piece { functions: frames.names.keys(), threads: threads.keys(), lines, frames: frames.functions }
}

// Each time has one spelling, so that a recording comes back byte for byte.
fn parse_time(digits: [u8]) -> Time? {
  if digits.size > 1 and digits[0] == '0' { return none }
  Time.of(try digits.parse_digits(10))
}

// Frames that are spelled as in the previous stack are copied, which saves looking up their names.
fn Frames.add_stack(edit self, text: [u8], edit previous: Previous) {
  from text

  first = @functions.size
  shared_bytes = text.common_prefix(previous.text).size
  var start = 0
  for at in previous.first..previous.first + previous.depth {
    end = @ends[at]
    if end >= shared_bytes { break }
    @functions.push(@functions[at])
    @ends.push(end)
    start = end + 1
  }

  while start <= text.size {
    end = start + text[start..].find_or_end(';')
    @functions.push(u32(@names.position_or_insert(text[start..end], ())))
    @ends.push(end)
    start = end + 1
  }

  previous = Previous { text, first, depth: @functions.size - first }
}
