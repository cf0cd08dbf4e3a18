import system { FakeDisk, FsError }
import ./destination { CannotAppend }
import ./plain { Drawn, samples_of, server_samples, text_of }
import ./query { Query }
import ./unpack { unpack }
import ./updating { Moved }
import ./version1/parsing as plain_parsing

with Fs, Disk, FileInfo, FileControl = FakeDisk.new()

fn by_spans(text: Str, piece_bytes: Size, span_bytes: Size) -> List<u8> {
  io.save("in", text)
  pack(Recording.open("in"), Sizes { block_samples: 20, piece_bytes, span_bytes }, :replace("out"))
  io.read("out")
}

fn as_stream(text: Str, piece_bytes: Size, span_bytes: Size) -> List<u8> {
  io.save("in", text)
  var bytes = List<u8>()
  plan = Plan { block_samples: 20, piece_bytes, span_bytes, seed: 0 }
  pack_stream(Recording.open("in"), plan, chunk => bytes.extend(chunk))
  bytes
}

test "the archive is the same over many rounds, and when a line is longer than a piece" {
  text = text_of(server_samples(3 * pieces_per_round))
  piece_bytes = each(1, 300)
  expected = as_stream(text, 1 << 20, 10_000)
  expect as_stream(text, piece_bytes, 10_000) == expected
  expect by_spans(text, piece_bytes, 10_000) == expected
}

test "each line is packed once, wherever the spans end" {
  text = "1\ta\tf;g\n2\t\n30\tb\tmain;serve;read\n4\ta\n"
  for span_bytes in 1..=text.size {
    expect by_spans(text, 5, span_bytes) == as_stream(text, 7, span_bytes)
    unpack("out", Query {}, "back")
    expect io.read_text("back") == text
    check_exact_or_refused(text[..text.size - 1], 5, span_bytes)
  }
}

fn bad_line_in(attempt: fn() fails BadLine | CannotAppend | Moved | io.Error) -> BadLine? {
  attempt() catch BadLine(bad) { return bad }
  none
}

// Each way to pack has to give the very same bytes back, or name the plain parser's bad line.
fn check_exact_or_refused(text: Str, piece_bytes: Size, span_bytes: Size) {
  expected = bad_line_in(() => { _ = plain_parsing.parse(text) })
  expect bad_line_in(() => { _ = by_spans(text, piece_bytes, span_bytes) }) == expected
  expect bad_line_in(() => { _ = as_stream(text, piece_bytes, span_bytes) }) == expected
  if expected is not none { return }

  expect io.read("out") == as_stream(text, piece_bytes, span_bytes)
  unpack("out", Query {}, "back")
  expect io.read_text("back") == text
}

type FewDrawn = List<Drawn> where it.size <= 4

table Scrap | text: Str {
  digit     | "7"
  tab       | "\t"
  semicolon | ";"
  newline   | "\n"
  cr        | "\r"
  line      | "1\tt\tf\n"
}

test "a recording that's cut anywhere and ends in anything is refused, or comes back exactly" (
  drawn: FewDrawn,
  lost_bytes: u8,
  ending: List<Scrap>,
  sizes: (u8, u8),
) {
  whole = text_of(samples_of(drawn))
  text =
    whole.first_bytes(max(whole.size - lost_bytes, 0)) + ending.map(scrap => scrap.text).join("")
  check_exact_or_refused(text, Int(sizes.0) + 1, Int(sizes.1) + 1)
}

test "a recording is only packed if it's cut between two lines, wherever the spans end" {
  text = "1\ta\tf;g\n2\t\n30\tb\tmain;serve\n"
  span_bytes = each(1, 8, 11, 100)
  for size in 0..=text.size { check_exact_or_refused(text[..size], 5, span_bytes) }
}

test "the first bad line is numbered from the start of the input" {
  text = text_of(server_samples(1200)) + "x\n".repeat(5000)
  expect as_stream(text, 100, 4000) fails BadLine { number: 1201, .. }
  expect by_spans(text, 100, 4000) fails BadLine { number: 1201, .. }
}

test "in whatever order the cores act, a run gives the right bytes or reports a failed disk" {
  text = text_of(server_samples(12))
  expected = by_spans(text, 100, 150)
  simulate(() => {
    pack(
      Recording.open("in"),
      Sizes { block_samples: 20, piece_bytes: 100, span_bytes: 150 },
      :replace("again"),
    )
    unpack("again", Query {}, "back")
  }) catch io.Error(_) {
    return
  }

  expect io.read("again") == expected and io.read_text("back") == text
}

test "a bad line in a later span leaves the old output" {
  io.save("out", "keep me")
  expect by_spans(text_of(server_samples(200)) + "x\n", 100, 4000) fails BadLine { .. }
  expect io.read_text("out") == "keep me" and io.list_names(".") == ["in", "out"]
}

test "whatever fails while several cores pack, the output is the old file or the whole archive" {
  expected = by_spans(text_of(server_samples(12)), 100, 150)
  io.save("old", "keep me")
  simulate(() => {
    pack(
      Recording.open("in"),
      Sizes { block_samples: 20, piece_bytes: 100, span_bytes: 150 },
      :replace("old"),
    )
  }) catch io.Error(_) {
    expect Fs.files["old"] == "keep me".bytes or Fs.files["old"] == expected
    return
  }

  expect Fs.files["old"] == expected
}

test "whatever fails while several cores append, the archive gains the whole recording or nothing" {
  hour = by_spans(text_of(server_samples(12)), 100, 150)
  simulate(() => {
    pack(
      Recording.open("in"),
      Sizes { block_samples: 20, piece_bytes: 100, span_bytes: 150 },
      Destination.end_of("out"),
    )
  }) catch io.Error(_) {
    expect Fs.files["out"] == hour or Fs.files["out"] == hour + hour
    return
  }

  expect Fs.files["out"] == hour + hour
}

test "a refused append stops the cores that are packing ahead" {
  io.save("in", text_of(server_samples(200)))
  sizes = Sizes { block_samples: 20, piece_bytes: 100, span_bytes: 150 }
  io.save("out", "keep me")
  expect simulate(
    only: [],
    () => pack(Recording.open("in"), sizes, Destination.end_of("out")),
  ) fails CannotAppend { .. }
  expect io.read_text("out") == "keep me" and io.list_names(".") == ["in", "out"]
}

// Packs the file by spans as if it had this size, and checks that it fails and leaves the old
// output.
fn check_refused(file: Recording, size: Size, reason: FsError) {
  io.save("out", "keep me")
  plan = Plan { block_samples: 20, piece_bytes: 100, span_bytes: 150, seed: 0 }
  expect pack_file(file, size, plan, :replace("out")) fails io.Error { reason, .. }
  expect io.read_text("out") == "keep me"
}

test "a file that has become shorter isn't packed" {
  text = text_of(server_samples(12))
  io.save("in", text)
  file = Recording.open("in")
  io.open_to_write("in").resize(text.size - 1)
  check_refused(file, text.size, :changed)
}

test "a file that looks unchanged but ends too soon isn't packed" {
  text = text_of(server_samples(12))
  io.save("in", text)
  check_refused(Recording.open("in"), text.size + 1, :busy)
}
