// Unpacking a range of time.
import server/scenarios { CommandResult, read_file, run_command }
import ../main { packed, with_tool }
import ../plain { AnyTime, Drawn, samples_of, server_samples, text_of }

test "unpack gives the recording back, or just a range of it" (
  drawn: List<Drawn>,
  block_samples: u8,
  ends: (AnyTime, AnyTime),
) with scenarios {
  samples = samples_of(drawn)
  (from, to) = (min(ends.0, ends.1), max(ends.0, ends.1))
  with_tool(() => {
    bytes = packed(text_of(samples), block_samples % 20 + 2)
    expect run_command("unpack", input: bytes) == CommandResult { stdout: text_of(samples) }
    expect run_command("unpack a --from {from} --to {to}")
      == CommandResult { stdout: text_of(samples.filter(sample => from <= sample.time < to)) }
  })
}

test "a range of timestamps, from a file or a pipe" with scenarios {
  samples = server_samples(100)
  range = "--from 2027-01-15T08:00:00.1Z --to 2027-01-15T08:00:00.2Z"
  with_tool(() => {
    bytes = packed(text_of(samples), 30)
    expect run_command("unpack - {range}", input: bytes).stdout == text_of(samples[40..80])
    expect run_command("unpack a {range} -o part") == CommandResult {}
    expect read_file("part") == text_of(samples[40..80])
  })
}
