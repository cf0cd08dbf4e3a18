import system { FakeDisk, FakeLog }
import tasks
import ./archive { Version, end_block }
import ./block { PackedNames, Payload }
import ./building { block_holding, block_of }
import ./names { padding }
import ./parsing { Parser }
import ./query { DamageWasReported }
import ./sample_model { Cadence }
import ./segment { Models, summarize }

with Fs, Disk, FileInfo, FileControl = FakeDisk.new(), Log = FakeLog.new()

fn line(time: Int) -> Text { "{time}\tt\tmain;f{time}\n" }

fn lines(count: Size) -> Text { List.filled_by(count, line).join("") }

// Three segments of one line each, which are quick enough to unpack in many orders.
fn small_payload(first: Size) -> Payload {
  var parser = Parser.new(0), models = Models.new(first)
  segments = [first, first + 1, first + 2].map(time => {
    parser.start_run()
    size = parser.add_lines(line(time) + " ".repeat(padding), 1, 1)
    models.encode(parser.run, summarize(parser.run, parser.calls), Cadence { tick: 1 }, size)
  })

  Payload {
    functions: PackedNames.of(parser.functions.names),
    threads: PackedNames.of(parser.threads.names),
    segments,
  }
}

// Saves three blocks, and returns where the second starts. Any damage is in the sixth line's
// segment, where only a digest can show it.
fn save_archive(is_damaged: Bool) -> Size {
  blocks = [0, 1, 2].map(number => {
    var payload = small_payload(3 * number)
    if is_damaged and number == 1 { payload.segments[2].summary.digest ^= 1 }
    block_holding(number, payload)
  })

  io.save("in", blocks.flatten() + end_block(blocks.size))
  blocks[0].size
}

// Unpacks the file `in`, and saves all that was printed as `out`, even if it then meets damage.
// After each piece of text, `watch` gets the bytes that have been printed and the blocks read.
fn unpack_on(count: Size, query: Query, watch: concurrent fn(Size, Size)) {
  with Jobs = Schedule.new(count) {
    run_cores(count, query, (edit log) => {
      var text = List<u8>()
      run_lead(Input.open("in"), query, edit log, bytes => {
        text.extend(bytes)
        watch(text.size, Jobs.add_block.calls.size)
      }) catch Damage(found) {
        io.save("out", text)
        fail found
      }

      io.save("out", text)
    })
  }
}

test "any number of cores print all that comes before a damaged segment, and nothing after it" {
  offset = save_archive(true)
  count = each(1, 3)
  expect simulate(only: [], () => unpack_on(count, Query {}, (_, _) => {})) fails Damage {
    offset,
    fault: :bad_payload,
    loss: none,
  }

  expect io.read_text("out") == lines(5)
}

test "in whatever order the cores act, segments and blocks are printed in theirs" {
  _ = save_archive(false)
  simulate(only: [], () => unpack("in", Query {}, "out"))
  expect io.read_text("out") == lines(9)
}

test "in whatever order the cores act, a damaged segment is reported and the old output stays" {
  offset = save_archive(true)
  io.save("out", "keep me")
  var damage: Damage? = none
  simulate(only: [], () => unpack("in", Query {}, "out")) catch Damage(found) { damage = found }

  expect damage == Damage { offset, fault: :bad_payload } and io.read_text("out") == "keep me"
}

test "in whatever order the cores act, salvage gives samples and damage in the archive's order" {
  offset = save_archive(true)
  hour = io.read("in")
  io.save("in", concat([hour, "junk", small_archive(:first)]))
  count = each(1, 3)
  expect simulate(
    only: [],
    () => unpack_on(count, Query { salvage: true }, (_, _) => {}),
  ) fails DamageWasReported {}
  last_block = lines(9)[lines(6).size..]
  expect io.read_text("out") == "{lines(5)}{last_block}{lines(3)}"
  expect Log.lines.size == 2
  for k, at in [offset, hour.size] { expect Log.lines[k].contains("at byte {at}: ") }
}

// An archive whose one block has three lines. In version 2, each is on a page of its own.
fn small_archive(version: Version) -> List<u8> {
  block = if version is :first {
    block_of(version, 0, lines(3))
  } else {
    block_holding(0, small_payload(0))
  }

  block + end_block(1)
}

// Joins archives of these versions over and over, and takes `pause` to read each piece of the text.
fn check_read_ahead(versions: [Version], count: CoreCount, pause: Duration) {
  rounds = 40.ceil_div(versions.size)
  io.save("in", versions.flat_map(small_archive).repeat(rounds))
  unpack_on(count, Query {}, (printed_bytes, blocks_read) => {
    _ = tasks.sleep(pause)
    expect blocks_read - printed_bytes / lines(3).size <= 2 * count
  })

  expect io.read_text("out") == lines(3).repeat(versions.size * rounds)
}

type CoreCount = Int where 1 <= it <= 8
type Versions = List<Version> where 1 <= it.size <= 5

test "version 1's blocks don't pile up behind a slow reader" { check_read_ahead([:first], 4, 1s) }

test "nor do they behind sheets that aren't yet written" {
  check_read_ahead([:first, :second, :first, :first, :first], 2, 0ms)
}

test "at any pace, no more than two blocks for each core are read and not yet written" (
  versions: Versions,
  count: CoreCount,
  pause_ms: u8,
) {
  check_read_ahead(versions, count, Duration.from_ms(pause_ms))
}
