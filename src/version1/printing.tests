import ./batches { batches_of, printed }
import ../plain { AnyTime, Drawn, samples_of, server_samples, text_of }

test "printing undoes parsing" (drawn: List<Drawn>, size: u8) {
  text = text_of(samples_of(drawn))
  expect printed(batches_of([text], Int(size) + 1)) == text
}

test "only the range is printed" (drawn: List<Drawn>, from: AnyTime, to: AnyTime) {
  samples = samples_of(drawn)
  expect printed(batches_of([text_of(samples)]), TimeRange { from, to })
    == text_of(samples.filter(sample => from <= sample.time < to))
}

test "threads that share a stack's text keep their own frames, over several chunks" {
  var samples = server_samples(2000)
  for i, edit sample in samples { sample.thread = "{i % (stack_texts + 7)}" }
  text = text_of(samples)
  expect text.size > chunk_bytes and printed(batches_of([text])) == text
}
