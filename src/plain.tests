// Recordings for tests, as plain values that share nothing with the program.
import random

pub data PlainSample { time: Int, thread: Text, frames: List<Text> }

pub fn text_of(samples: [PlainSample]) -> Text {
  var text = ""
  for sample in samples {
    text.add("{sample.time}\t{sample.thread}")
    if not sample.frames.is_empty() { text.add("\t{sample.frames.join(";")}") }
    text.add("\n")
  }

  text
}

pub fn PlainSample.counted_frames(self) -> List<Text> {
  if @frames.is_empty() { ["[empty]"] } else { @frames }
}

// There are few names, so that stacks overlap, and some are prefixes of others.
pub table Word | text: Str {
  a            | "a"
  ab           | "ab"
  a_dot        | "a."
  b            | "b"
  bracketed    | "[empty]"
  empty        | ""
  odd          | "é f(x, y)\r"
}

pub type AnyTime = Int where it >= 0
pub type Rounds = Int where 1 <= it <= 12
pub type Words = List<Word> where it.size <= 10

// A sample that a test can generate. Its stack has recursion in the middle.
pub data Drawn {
  time: AnyTime,
  thread: Word,
  outer: Words,
  cycle: Words,
  rounds: Rounds,
  inner: Words,
}

pub fn samples_of(drawn: [Drawn]) -> List<PlainSample> {
  drawn.map(sample => {
    words = sample.outer + sample.cycle.repeat(sample.rounds) + sample.inner
    PlainSample {
      time: sample.time,
      thread: sample.thread.text,
      frames: words.map(word => "{word.text}"),
    }
  })
}

pub type FewWords = List<Word> where it.size <= 2

// The names to choose samples by.
pub data Asked { threads: FewWords = [], functions: FewWords = [] }

pub fn Asked.options(self) -> Text {
  threads = @threads.map(word => " --thread '{word.text}'")
  functions = @functions.map(word => " --function '{word.text}'")
  (threads + functions).join("")
}

pub fn Asked.chosen(self, samples: [PlainSample], from: Int, to: Int) -> List<PlainSample> {
  samples.filter(
    sample => from <= sample.time < to
      and (@threads.is_empty() or @threads.any(word => word.text == sample.thread))
      and (@functions.is_empty()
        or @functions.any(word => sample.counted_frames().has("{word.text}")))
  )
}

// Four threads that wander through a call graph. They're sampled about every 10 ms, by a clock that
// counts microseconds.
pub fn server_samples(count: Size, seed: u32 = 1) -> List<PlainSample> {
  var rng = random.new(seed), stacks = List<List<Int>>.filled(4, [0])
  List.filled_by(count, i => {
    edit stack = stacks[i % 4]
    stack.truncate(max(stack.size - rng.below(6), 1))
    for _ in 0..rng.below(5) {
      stack.push((stack[stack.size - 1] * 7 + rng.below(3) + 1) % 60)
    }

    PlainSample {
      time: 1_800_000_000_000_000_000 + i * 2_500_000 + rng.below(20) * 1000,
      thread: "worker {i % 4}",
      frames: stack.map(function => "server.handle_{function}"),
    }
  })
}
