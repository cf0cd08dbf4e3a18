// Converts between text and batches, for tests.
import ./batch { Batch }
import ./batching { Batcher }
import ./parsing { parse }
import ./printing { print }
import ../filter { Filter }
import ../time_range { TimeRange }

pub fn batches_of(pieces: [Text], max_samples: Int = 1_000_000) -> List<Batch> {
  var batcher = Batcher.new(max_samples)
  for piece in pieces { batcher.add(parse(piece)) }
  batcher.end_batch()
  batcher.take_finished()
}

pub fn printed(batches: [Batch], range: TimeRange = TimeRange {}) -> Text {
  var text = List<u8>()
  for batch in batches { print(batch, range, Filter {}, chunk => text.extend(chunk)) }
  text.into_text_lossy()
}
