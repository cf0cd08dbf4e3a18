import ./batches { batches_of, printed }
import ../plain { Drawn, samples_of, text_of }

test "a stack is compared with its own thread's previous one" {
  [batch] = batches_of(["1\ta\tmain;f;g\n2\tb\tidle\n3\ta\tmain;h\n"]) else panic("one batch")
  expect batch.samples[2] == Sample { time: 3, thread: 0, returns: 2, move_count: 1 }
  expect batch.moves == [:call(0), :call(1), :call(2), :call(3), :call(4)]
}

test "batches don't depend on where the pieces were cut" (drawn: List<Drawn>, size: u8, cut: u8) {
  samples = samples_of(drawn)
  max_samples = size % 7 + 1
  batches = batches_of(samples.chunks(cut % 5 + 1).map(text_of), max_samples)
  expect batches == batches_of([text_of(samples)], max_samples)
  expect batches.size == samples.size.ceil_div(max_samples)
}

test "a batch ends early when its names are large" {
  text = "1\tt\t{"f".repeat(max_name_bytes)}\n2\tt\tmain\n"
  batches = batches_of([text])
  expect batches.size == 2 and printed(batches) == text
}
