import ./payloads { blocks_of }
import ./plain { Drawn, samples_of, text_of }

test "blocks don't depend on the seed, or on where the pieces were cut" (
  drawn: List<Drawn>,
  size: u8,
  cut: u8,
  seed: u64,
) {
  samples = samples_of(drawn)
  max_samples = size % 7 + 1
  blocks = blocks_of(samples.chunks(cut % 5 + 1).map(text_of), max_samples, seed)
  expect blocks == blocks_of([text_of(samples)], max_samples)
  expect blocks.size == samples.size.ceil_div(max_samples)
}

// The first line is long enough to be a segment by itself, and the second reaches the limit.
test "a block ends early when its names are large" {
  large = ["f".repeat(max_name_bytes - 100), "g".repeat(100)].map(name => "1\tt\t{name}\n")
  blocks = blocks_of(large + ["2\tt\n".repeat(5000)], 10_000)
  expect blocks.map(block => block.summary.samples) == [1 + segment_samples, 5001 - segment_samples]
}
