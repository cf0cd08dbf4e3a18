// Archives that earlier releases wrote. Every constant in the models is part of the format, and a
// round trip can't see one change. If these tests fail, archives that people have kept no longer
// unpack, so don't replace the files or the fingerprints, and don't change the recordings.
//
// Commit 30ff748 has a program that writes version 1, and commit 0346cb7 one that writes version 2.
import codec
import io
import random
import sha256 { sha256 }
import system { FakeDisk }
import ./archive { Version }
import ./building { block_of }
import ./plain { PlainSample, text_of }
import ./query { Query }
import ./time_range { TimeRange, Windows }
import ./unpack { unpack }

with Fs, Disk, FileInfo, FileControl = FakeDisk.new()

fn unpacked(archive: [u8], range: TimeRange = TimeRange {}) -> Text {
  io.save("in", archive)
  unpack("in", Query { windows: Windows { range } }, "out")
  io.read_text("out")
}

const simple1: [u8] = embed "../test/golden/version1.sqz"
const simple2: [u8] = embed "../test/golden/version2.sqz"

fn simple_text(count: Size) -> Text {
  text_of(List.filled_by(count, i => {
    var frames: List<Text> = ["main", "route", "page{i * i % 97}"]
    if i % 10 == 0 {
      for _ in 0..i % 7 * 9 { frames.append(["eval", "apply"]) }
    }

    thread = if i < 3000 { i % 3 } else { i * i % 151 }
    PlainSample { time: i * 1000 + i * i % 7 * 10, thread: "t{thread}", frames }
  }))
}

test "an archive from version 1 still unpacks" { expect unpacked(simple1) == simple_text(3000) }

test "an archive from version 2 still unpacks" { expect unpacked(simple2) == simple_text(9000) }

// These were packed with --block-samples 9500.
const varied1: [u8] = embed "../test/golden/varied1.sqz"
const varied2: [u8] = embed "../test/golden/varied2.sqz"

// Some names share more than 63 bytes, and some have bytes that aren't ASCII.
fn varied_name(number: Int) -> Text {
  match number % 4 {
    0 => "f{number}"
    1 => "shop.orders.Service{number / 40}.handle(Request, int) [{number}]"
    2 => "{"nested::".repeat(20).first_bytes(number / 4 + 20)}{number}"
    else => "{number}\t{Char.of(u32(160 + number * 37)) else '?'}\r"
  }
}

// The clock starts coarse and gets finer. Then it has ties, and jumps of every size both ways.
fn varied_time(i: Int, edit rng: random.Rng) -> Int {
  steady = 1_800_000_000_000_000_000 + i / 4 * 10_000_000 + i % 4 * 1_000_000
  if i < 4200 { return steady + rng.below(3) * 1_000_000 }
  if i < 8400 { return steady + rng.below(6) * rng.below(6) * 135_000 }
  if i % 8 == 0 { return Int.max_value() >> rng.below(64) }
  if i % 8 < 3 { steady - steady % 100_000_000 } else { steady - (1 << rng.below(61)) + i % 5 }
}

// One function has far more callees than a table holds, and calls them often enough to age it.
// There's recursion of every cycle, returns of every number up to about 100, and one long name.
fn varied_stack(i: Int, edit rng: random.Rng) -> List<Text> {
  if i % 500 == 499 { return List.filled(i / 500 % 3, "") }
  if i == 7000 {
    return [List.filled_by(3000, _ => "{rng.below(9) / 7}").join("")]
  }

  var frames: List<Text> = ["main", "route"]
  var function = if rng.below(8) == 0 { rng.below(400) } else { rng.below(5) }
  for _ in 0..=rng.below(2) {
    frames.push(varied_name(function))
    function = (function * 7 + 1 + rng.below(5) / 4) % 400
  }

  if i % 20 == 0 {
    depth = if i == 6000 { 70_000 } else { rng.below(100) }
    for k in 0..depth { frames.push("r{k % (i / 20 % 9 + 1)}") }
  }

  frames
}

fn varied_samples() -> List<PlainSample> {
  var rng = random.new(1)
  List.filled_by(10_000, i => PlainSample {
    time: varied_time(i, edit rng),
    thread: if i % 2000 < 1800 { "worker {i % 4}" } else { "pool;{rng.below(1 + i / 30)}" },
    frames: varied_stack(i, edit rng),
  })
}

test "an archive with odd names, times and recursion still unpacks" {
  archive = if each(Version.all) is :first { varied1 } else { varied2 }
  samples = varied_samples()
  expect unpacked(archive) == text_of(samples)

  (from, to) = (samples[5000].time, samples[5100].time)
  expect unpacked(archive, TimeRange { from, to })
    == text_of(samples.filter(sample => from <= sample.time < to))
}

// Makes an archive of one block, which is too large to keep as a file. Its fingerprint, the start
// of its SHA-256, shows that it's the one that the earlier release wrote. If the packer fairly
// changes its choices, get the file from that release.
fn rebuilt(version: Version, text: Text, fingerprint: Str) -> List<u8> {
  archive = block_of(version, 0, text) + block_of(version, 1, "")
  expect codec.hex(sha256(archive)[..8]) == fingerprint
  archive
}

// Nearly every frame has a new context, so version 1 reaches `max_tables`.
fn scattered_text() -> Text {
  var rng = random.new(1)
  text_of(List.filled_by(12_000, time => {
    PlainSample { time, thread: "t", frames: List.filled_by(14, _ => "f{rng.below(200)}") }
  }))
}

test "an archive whose tables all filled up still unpacks" {
  (version, fingerprint) =
    each((Version.first, "9f7d2ab56410318c"), (Version.second, "a00bedee84f5666c"))
  text = scattered_text()
  expect unpacked(rebuilt(version, text, fingerprint)) == text
}

fn wide_text() -> Text {
  text_of(List.filled_by(4200, time => {
    frames = List.filled_by(16, k => "{(16 * time + k) % 66_000}")
    PlainSample { time, thread: "{time}", frames }
  }))
}

test "an archive with thousands of threads and over 2^16 functions still unpacks" {
  (version, fingerprint) =
    each((Version.first, "29530a5082b9cf3a"), (Version.second, "f69cbf2939f40fed"))
  text = wide_text()
  expect unpacked(rebuilt(version, text, fingerprint)) == text
}
