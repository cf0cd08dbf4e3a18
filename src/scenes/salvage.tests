// What `unpack --salvage` prints and reports.
import server/scenarios { CommandResult, read_file, run_command, write_file }
import ../archive { header_size }
import ../harming {
  Harms, KnownBlock, forged_week, harmed, known_block, known_week, offsets, remains_of,
}
import ../main { first_lines, packed, five_lines, refusal, with_tool }
import ../plain { PlainSample, server_samples, text_of }

fn shown(time: Int) -> Text { "{time} (1970-01-01T00:00:00.{time.zero_pad(9)}Z)" }

// The report of a block whose header can be read.
fn loss(offset: Int, problem: Str, earliest: Int, latest: Int) -> Text {
  "at byte {offset}: {problem}; lost a block with times from {shown(earliest)} to {shown(latest)}"
}

test "salvage gives the hours after one that's cut short" with scenarios {
  with_tool(() => {
    (first, second, third) = (packed("1\ta\n"), packed(five_lines), packed("60\tc\tmain\n"))
    cut_block = offsets(second)[1]
    week = concat([first, second[..cut_block + header_size + 5], third])
    write_file("week", week)
    lost = loss(first.size + cut_block, "a block's samples are damaged", 25, 30)
    report = "{lost}, and perhaps more after it"
    expected = refusal(1, report, "1\ta\n{first_lines(2)}60\tc\tmain\n")
    expect run_command("unpack week --salvage") == expected
    expect run_command("unpack --salvage", input: week) == expected
    expect run_command("unpack week --salvage --from 60") == refusal(1, report, "60\tc\tmain\n")
  })
}

test "salvage unpacks a sound archive as usual, but never to a file" with scenarios {
  text = "1000\tweb\tmain;serve;read\n2000\tweb\tmain;serve;write\n2500\tgc\n1500\tweb\tmain\n"
  with_tool(() => {
    _ = packed(text, 1)
    expect run_command("unpack a --salvage") == CommandResult { stdout: text }
    expect run_command("unpack a --salvage --from 1500 --to 2500 -o -")
      == CommandResult { stdout: "2000\tweb\tmain;serve;write\n1500\tweb\tmain\n" }
    expect run_command("unpack a --salvage -o old").exit_code == 2
    message = "--salvage only prints, since a run that fails never replaces a file (see --help)"
    expect run_command("unpack a --salvage -o new") == refusal(2, message)
    expect read_file("old") == "keep me" and read_file("new") is none
    expect run_command("unpack --salvage", input: packed("")) == CommandResult {}
  })
}

test "salvage reports an input that has no blocks, once" with scenarios {
  with_tool(() => {
    expect run_command("unpack --salvage", input: "SQZ2{"not a header, ".repeat(10)}SQZ1\n")
      == refusal(1, "at byte 0: no block's header can be read here")
    expect run_command("unpack --salvage") == refusal(1, "at byte 0: the archive is cut short")
  })
}

// Salvage has to give what's left of the blocks, and report what isn't, from a file or a pipe.
fn check_salvage(blocks: [KnownBlock], bytes: [u8], from: Int = 0, to: Int = 100) {
  remains = remains_of(blocks, bytes)
  write_file("a", bytes)
  salvaged = run_command("unpack a --salvage --from {from} --to {to}")
  expect run_command("unpack --salvage --from {from} --to {to}", input: bytes) == salvaged
  expect salvaged.stdout == text_of(remains.samples.filter(sample => from <= sample.time < to))

  is_sound = run_command("unpack a").exit_code == 0
  expect salvaged.exit_code == Int(not is_sound) and salvaged.stderr.is_empty() == is_sound
  for gap in remains.gaps { expect salvaged.stderr.contains("at byte {gap}: ") }
  for (offset, times) in remains.lost {
    lost = "from {shown(times[0])} to {shown(times[1])}"
    expect salvaged.stderr.lines()
        .count(line => line.contains("byte {offset}: ") and line.contains(lost))
      == 1
  }
}

test "whatever is changed, lost or inserted, salvage gives just the intact blocks' samples" (
  harms: Harms,
  ends: (u8, u8),
) with scenarios {
  blocks = known_week()
  bytes = harmed(blocks, harms)
  with_tool(() => {
    check_salvage(blocks, bytes)
    check_salvage(blocks, bytes, ends.0 % 100, ends.0 % 100 + Int(ends.1))
  })
}

test "salvage reports a forged block of either version with its times, and goes on" with scenarios {
  bytes = forged_week()
  with_tool(() => check_salvage(known_week(), bytes))
}

fn block_at(number: Size, time: Int, depth: Size = 1) -> KnownBlock {
  frames = List.filled_by(depth, i => "f{i * i % 15}")
  samples = [time, time + 1].map(at => PlainSample { time: at, thread: "t", frames })
  known_block(:second, number, samples)
}

test "a cut block hides none, though its size leads to the header that's due" with scenarios {
  cut = known_block(:second, 0, server_samples(100)
    .map(sample => PlainSample { ..sample, time: 9 }))
  rest = [block_at(0, 20), block_at(1, 30), known_block(:second, 2, [])]
  bytes = cut.bytes[..cut.bytes.size - rest[0].bytes.size] + harming.joined(rest)
  with_tool(() => check_salvage([cut] + rest, bytes, from: 20))
}

// These end with the S that the next block starts with, so they seem whole without it.
test "a block that has lost its last byte doesn't take the next one's first" with scenarios {
  cut = each(block_at(0, 10, depth: 14), known_block(:second, 366, []))
  expect cut.bytes.last() == 'S'
  rest = [block_at(0, 20), known_block(:second, 1, [])]
  bytes = cut.bytes[..cut.bytes.size - 1] + harming.joined(rest)
  with_tool(() => check_salvage([cut] + rest, bytes))
}
