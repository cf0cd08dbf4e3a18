import random
import sim
import ./plain { Drawn, PlainSample, samples_of, server_samples, text_of }
import ./version1/batches { batches_of }

// Checks that this parser and the first version's find the same samples, or the same mistake.
fn check_against_version1(text: Text) {
  var parser = Parser.new(0), mistake: Mistake? = none
  _ = parser.add_lines(text + ";".repeat(padding), text.size, 1_000_000) catch found {
    mistake = found
  }

  batches = batches_of([text]) catch bad {
    expect bad.mistake == mistake and bad.number == parser.run.times.size + 1
    return
  }

  expect mistake is none
  batch = batches.first() else return
  var expected = Run {}, depths = List.filled(batch.threads.size, 0), done = 0
  for sample in batch.samples {
    edit depth = depths[sample.thread]
    expected.times.push(sample.time)
    expected.threads.push(sample.thread)
    expected.returns.push(put_kept(edit expected.moves, depth, depth - sample.returns))
    depth -= sample.returns
    for move in batch.moves[done..done + sample.move_count] {
      put_move(edit expected.moves, move)
      depth += move.depth()
    }

    put_move(edit expected.moves, none)
    done += sample.move_count
  }

  expect parser.run == expected and parser.calls == batch.summary().calls
  for number, name in batch.functions { expect parser.functions.names.name(number) == name }
  for number, name in batch.threads { expect parser.threads.names.name(number) == name }
}

test "any samples" (drawn: List<Drawn>) { check_against_version1(text_of(samples_of(drawn))) }

test "a server's samples" { check_against_version1(text_of(server_samples(500))) }

test "lines with separators anywhere" (size: u8) {
  parts = List.filled_by(size, _ => sim.one_of(["\n1\t", "\n2\t\t", "\t", ";", ";", "a", "a;"]))
  check_against_version1("0\t{parts.join("")}\n")
}

// The parser works on 64 bytes, 32 ends and 16 frames at a time.
test "long stacks of long and short names, which differ by as little as a byte" (seed: u32) {
  var rng = random.new(seed), frames = List<Text>()
  longest = [2, 9, 70, 140][rng.below(4)]
  check_against_version1(text_of(List.filled_by(30, time => {
    if rng.below(2) == 0 and not frames.is_empty() {
      edit name = frames[rng.below(frames.size)]
      if rng.below(2) == 0 { name.push('f') } else { _ = name.pop() }
    } else {
      frames.truncate(rng.below(frames.size + 1))
      for _ in 0..rng.below(70) { frames.push("f".repeat(rng.below(longest))) }
    }

    PlainSample { time, thread: "t".repeat(63 + rng.below(8) / 6), frames }
  })))
}

test "good and bad times" {
  time = each("", "0", "-1", "+1", "01", "1.5", "9223372036854775807", "9223372036854775808")
  check_against_version1("0\tt\n{time}{each("\tt", "", "0".repeat(70) + "\t")}\n")
}
