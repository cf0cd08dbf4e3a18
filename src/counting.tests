import io
import system { FakeDisk }
import ./archive { header_size }
import ./harming { KnownBlock, joined, known_block, known_week }
import ./plain { PlainSample }
import ./time_range { TimeRange }

with Fs, Disk, FileInfo, FileControl = FakeDisk.new()

// A tally that keeps all that it's given, in order.
data Kept { samples: List<(List<Function>, Counts)> = [] }

Kept is Tally {
  fn new(_seed: u64) -> Kept { Kept {} }

  fn add(edit self, stack: [Function], counts: Counts) { @samples.push((copy stack, counts)) }

  fn merge(edit self, take other: Kept, renumber: fn(Function) -> Function) {
    for (stack, counts) in other.samples { @samples.push((stack.map(renumber), counts)) }
  }

  fn print<E>(take self, _names: Names, _has_base: Bool, _add: fn([u8]) fails E) {}
}

fn count_in(archive: [u8], query: Query) -> Counted<Kept> {
  io.save("in", archive)
  var log = query.damage_log()
  count<Kept>(Input.open("in"), query, edit log)
}

fn kept(archive: [u8], query: Query) -> List<(List<Text>, Counts)> {
  counted = count_in(archive, query)
  counted.tally.samples.map(
    ((stack, counts)) => (
      stack.map(function => counted.functions.name(function).utf8_lossy()),
      counts,
    )
  )
}

test "in whatever order the cores act, each sample is counted once in each of its windows" {
  blocks = known_week()
  windows = Windows { range: TimeRange { from: 20, to: 80 }, base: TimeRange { to: 40 } }
  expected = blocks
    .flat_map(block => block.samples)
    .filter(sample => sample.time < 80)
    .map(
      sample => (
        sample.frames,
        Counts { range: Int(sample.time >= 20), base: Int(sample.time < 40) },
      )
    )
  simulate(only: [], () => { expect kept(joined(blocks), Query { windows }) == expected })
}

// A block for each time, whose one sample has an empty stack, and then the end.
fn blocks_at(times: [Int]) -> List<KnownBlock> {
  blocks = List.filled_by(times.size, k => known_block(:second, k, [
    PlainSample { time: times[k], thread: "t", frames: [] },
  ]))
  blocks + [known_block(:second, times.size, [])]
}

test "a block between the windows isn't decoded, so its damage isn't met" {
  var blocks = blocks_at([1, 2, 3])
  blocks[1].bytes[header_size] ^= 1
  windows = Windows { range: TimeRange { from: 3 }, base: TimeRange { to: 2 } }
  expect kept(joined(blocks), Query { windows })
    == [(["[empty]"], Counts { base: 1 }), (["[empty]"], Counts { range: 1 })]
  expect kept(joined(blocks), Query {}) fails Damage { .. }
}

test "in whatever order the cores act, it fails with the first damage" {
  var blocks = blocks_at([1, 2, 3, 4])
  for k in [1, 2] { blocks[k].bytes[header_size] ^= 1 }
  first = Damage { offset: blocks[0].bytes.size, fault: :bad_payload }
  var damage: Damage? = none
  simulate(only: [], () => { _ = kept(joined(blocks[..4]), Query {}) }) catch Damage(found) {
    damage = found
  }

  expect damage == first
}

test "a salvage counts each intact copy of a block" {
  blocks = blocks_at([1])
  once = kept(joined(blocks), Query {})
  expect kept(blocks[0].bytes + joined(blocks), Query { salvage: true }) == once + once
}

test "only the names in the chosen samples are kept" {
  windows = Windows { range: TimeRange { to: 1 } }
  names = count_in(joined(known_week()), Query { windows }).functions
  expect names == Names.of(["main", "f0"])
}
