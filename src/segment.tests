import ./names { padding }
import ./parsing { Parser }
import ./plain { Drawn, samples_of, server_samples, text_of }

fn encoded(text: Text) -> (Run, Segment) {
  var parser = Parser.new(0)
  _ = parser.add_lines(text + " ".repeat(padding), text.size, segment_samples)
  summary = summarize(parser.run, parser.calls)
  cadence = Cadence {}.then(parser.run, summary.earliest)
  var models = Models.new(summary.earliest)
  (parser.run, models.encode(parser.run, summary, cadence, text.size))
}

fn decoded(segment: Segment, page_bytes: Size?) -> List<Page> {
  var models = Models.new(segment.summary.earliest)
  models.decode(segment, page_bytes)
}

fn check_round_trip(text: Text, page_bytes: Size) {
  (run, segment) = encoded(text)
  pages = decoded(segment, page_bytes)
  expect run == Run {
    times: pages.flat_map(page => page.times),
    threads: pages.flat_map(page => page.positions.map(at => page.threads[at])),
    returns: pages.flat_map(page => page.returns),
    moves: pages.flat_map(page => page.moves),
  }
}

test "any run comes back, on pages of any size" (drawn: List<Drawn>, size: u8) {
  check_round_trip("0\tt\n{text_of(samples_of(drawn))}", 1 + Int(size) * 10)
}

// The proved round trips are for a run like this, so it's tested that the parser's is one.
fn run_of(drawn: [Drawn]) -> Run {
  tested claim succeeds and result.is_valid() and result.has_moves()

  encoded("0\tt\n{text_of(samples_of(drawn))}").0
}

test "the proved round trips apply to a parsed run, and don't panic" (drawn: List<Drawn>) {
  run = run_of(drawn)
  var stacks = StackModel.new()
  stacks.set_thread_count(run.threads.size)
  expect samples_come_back(SampleModel.new(0), Cadence {}.then(run, 0), run)
  expect stacks_come_back(stacks, run, 1 << 20)
}

test "returns on both sides of where they become a count" {
  deep = List.filled_by(each(62, 63, 64, 90), i => "f{i}").join(";")
  check_round_trip("1\tt\t{deep}\n2\tt{each("", "\tf0", "\tf0;g")}\n3\tt\t{deep}\n", 1000)
}

test "the digest tells apart runs that have the same counts and span" {
  (_, segment) = encoded("1\ta\tf;g\n2\tb\n3\ta\tf;g\n9\ta\tg\n")
  (_, other) = encoded(
    each(
      "1\ta\tf;g\n2\tb\n4\ta\tf;g\n9\ta\tg\n",
      "1\ta\tf;g\n2\tb\n3\tb\n9\ta\tg\n",
      "1\ta\tf;g\n2\tb\n3\ta\tf\n9\ta\tg\n",
      "1\ta\tf;g\n2\tb\n3\ta\tf;g\n9\ta\th\n",
    )
  )

  expect Summary { ..other.summary, digest: segment.summary.digest } == segment.summary
  expect decoded(Segment { ..other, summary: segment.summary }, 1000) fails Corrupt {}
}

test "a segment that differs from its summary is corrupt, even if it isn't to be printed" {
  (_, segment) = encoded(text_of(server_samples(20)))
  right = segment.summary
  summary = each(
    Summary { ..right, digest: right.digest ^ 1 },
    Summary { ..right, calls: right.calls - 1 },
    Summary { ..right, samples: right.samples + 1 },
    Summary { ..right, latest: right.latest + 1 },
  )

  expect decoded(Segment { ..segment, summary }, 1000) fails Corrupt {}
  expect decoded(Segment { ..segment, summary }, none) fails Corrupt {}
}
