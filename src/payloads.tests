// Converts between text and blocks, for tests.
import ./block { PageSource, Payload }
import ./names { padding }
import ./packer { PackedBlock, Packer }
import ./printing { BlockNames, Sheet }
import ./time_range { TimeRange, Windows }

pub fn blocks_of(pieces: [Text], max_samples: Int = 1_000_000, seed: u64 = 0) -> List<PackedBlock> {
  var packer = Packer.new(max_samples, seed)
  for piece in pieces { packer.add(piece + " ".repeat(padding), piece.size) }
  packer.end_block()
  packer.take_blocks()
}

// Prints all of the pages on one sheet in turn.
pub fn text_in(payload: Payload, page_bytes: Size = 5000, range: TimeRange = TimeRange {}) -> Text {
  names = BlockNames { functions: payload.functions.unpack(), threads: payload.threads.unpack() }
  var source = PageSource.new(payload, Windows { range }), sheet = Sheet.new(), text = List<u8>()
  while not source.has_ended() {
    for page in source.next_pages(page_bytes) {
      sheet.print(page, names, range)
      text.extend(sheet.text())
    }
  }

  text.into_text_lossy()
}
