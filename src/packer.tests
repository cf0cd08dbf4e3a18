import ./payloads { blocks_of }
import ./plain { Drawn, samples_of, text_of }

test "blocks don't depend on the seed, or on where the pieces were cut" (
  drawn: List<Drawn>,
  size: u8,
  cut: u8,
  seed: u64,
) {
  samples = samples_of(drawn)
  max_samples = size % 7 + 1
  blocks = blocks_of(samples.chunks(cut % 5 + 1).map(text_of), max_samples, seed)
  expect blocks == blocks_of([text_of(samples)], max_samples)
  expect blocks.size == samples.size.ceil_div(max_samples)
}

test "a block ends early when its names are large" {
  blocks = blocks_of(["1\tt\t{"f".repeat(max_name_bytes)}\n", "2\tt\n".repeat(5000)], 10_000)
  expect blocks.map(block => block.summary.samples) == [segment_samples, 5001 - segment_samples]
}
