// Reads a recording. Each line is a sample: a time, a tab and a thread, and then, unless the stack
// is empty, a tab and the frames with semicolons between them.
// Only tests use this, as the plain version of src/parsing.stet.
import ../plain { Drawn, PlainSample, samples_of, text_of }
import ./batch { Name }
import ../parsing { BadLine }
import ../stack { Function }
import ../summary { Thread, Time }

// A sample whose stack is the piece's next `depth` frames.
pub data Line { time: Time, thread: Thread, depth: Size }

// Some whole lines of a recording. Pieces number their own names, so any core can parse one.
pub data Piece {
  functions: List<Name>,
  threads: List<Name>,
  lines: List<Line>,
  frames: List<Function>,
}

// A thread's previous stack, as text and as a span of the piece's frames.
data Previous { text: [u8], first: Size, depth: Size }

// `ends` has the offset at which each frame's name ends, within the text of its stack.
data Frames { names: Map<Name, ()> = Map(), functions: List<Function> = [], ends: List<Size> = [] }

pub fn parse(text: [u8]) -> Piece fails BadLine {
  var frames = Frames {}, threads = Map<Name, Previous>(), lines = List<Line>(), rest = text
  while not rest.is_empty() {
    (line, after) = rest.cut('\n')
    number = lines.size + 1
    rest = after else fail BadLine { number, mistake: :no_newline }
    (digits, some(fields)) = line.cut('\t') else fail BadLine { number, mistake: :no_thread }
    time = parse_time(digits) else fail BadLine { number, mistake: :bad_time }
    (name, stack) = fields.cut('\t')
    thread = threads.position_or_insert(name, Previous { text: [], first: 0, depth: 0 })

    first = frames.functions.size
    if stack is some(stack_text) { frames.add_stack(stack_text, edit threads.value_at(thread)) }
    lines.push(Line { time, thread: u32(thread), depth: frames.functions.size - first })
  }

  Piece { functions: frames.names.keys(), threads: threads.keys(), lines, frames: frames.functions }
}

// Each time has one spelling, so that a recording comes back byte for byte.
fn parse_time(digits: [u8]) -> Time? {
  if digits.size > 1 and digits[0] == '0' { return none }
  Time.of(try digits.parse_digits(10))
}

// Frames that are spelled as in the previous stack are copied, which saves looking up their names.
fn Frames.add_stack(edit self, text: [u8], edit previous: Previous) {
  from text

  first = @functions.size
  shared_bytes = text.common_prefix(previous.text).size
  var start = 0
  for at in previous.first..previous.first + previous.depth {
    end = @ends[at]
    if end >= shared_bytes { break }
    @functions.push(@functions[at])
    @ends.push(end)
    start = end + 1
  }

  while start <= text.size {
    end = start + text[start..].find_or_end(';')
    @functions.push(u32(@names.position_or_insert(text[start..end], ())))
    @ends.push(end)
    start = end + 1
  }

  previous = Previous { text, first, depth: @functions.size - first }
}

fn parsed(text: Str) -> List<PlainSample> {
  piece = parse(text)
  var first = 0
  piece.lines.map(line => {
    stack = piece.frames[first..first + line.depth]
    first += line.depth
    PlainSample {
      time: line.time,
      thread: piece.threads[line.thread].utf8_lossy(),
      frames: stack.map(function => piece.functions[function].utf8_lossy()),
    }
  })
}

test "what's written is parsed" (drawn: List<Drawn>) {
  expect parsed(text_of(samples_of(drawn))) == samples_of(drawn)
}

test "a name that only begins like the previous one is a different function" {
  stacks = parsed("1\tt\tmain;read\n2\tt\tmain;reader\n3\tt\tmain;read;x\n4\tt\tmai\n")
    .map(s => s.frames.join(" "))
  expect stacks == ["main read", "main reader", "main read x", "mai"]
}

test "an empty stack isn't a frame with an empty name" {
  expect parsed("1\tt\n2\tt\t\n3\tt\t;\n").map(sample => sample.frames.size) == [0, 1, 2]
}

test "a bad time is refused" {
  time = each("", "-1", "+1", "01", "1.5", " 1", "9223372036854775808")
  expect parse("0\tt\n{time}\tt\tmain\n") fails BadLine { number: 2, mistake: :bad_time }
}

test "a line with no tab is refused" {
  expect parse(each("\n", "1 t main\n")) fails BadLine { number: 1, mistake: :no_thread }
}
