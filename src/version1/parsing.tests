import ../plain { Drawn, PlainSample, samples_of, text_of }

fn parsed(text: Str) -> List<PlainSample> {
  piece = parse(text)
  var first = 0
  piece.lines.map(line => {
    stack = piece.frames[first..first + line.depth]
    first += line.depth
    PlainSample {
      time: line.time,
      thread: piece.threads[line.thread].utf8_lossy(),
      frames: stack.map(function => piece.functions[function].utf8_lossy()),
    }
  })
}

test "what's written is parsed" (drawn: List<Drawn>) {
  expect parsed(text_of(samples_of(drawn))) == samples_of(drawn)
}

test "a name that only begins like the previous one is a different function" {
  stacks = parsed("1\tt\tmain;read\n2\tt\tmain;reader\n3\tt\tmain;read;x\n4\tt\tmai")
    .map(s => s.frames.join(" "))
  expect stacks == ["main read", "main reader", "main read x", "mai"]
}

test "an empty stack isn't a frame with an empty name" {
  expect parsed("1\tt\n2\tt\t\n3\tt\t;\n").map(sample => sample.frames.size) == [0, 1, 2]
}

test "a bad time is refused" {
  time = each("", "-1", "+1", "01", "1.5", " 1", "9223372036854775808")
  expect parse("0\tt\n{time}\tt\tmain\n") fails BadLine { number: 2, mistake: :bad_time }
}

test "a line with no tab is refused" {
  expect parse(each("\n", "1 t main\n")) fails BadLine { number: 1, mistake: :no_thread }
}
