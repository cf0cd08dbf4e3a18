// Unpacks the samples in a time range, with a block on each core.
import cores
import io
import parallel
import ./archive { unpack_block }
import ./version1/batch { Batch }
import ./version1/printing { print }
import ./scanning { Block, Damage, Scanner }
import ./time_range { TimeRange }

// Passes the text to `add`. If it meets damage, it first passes on all that came before that.
pub fn unpack(take input: io.Reader, range: TimeRange, add: fn([u8]) fails io.Error) {
  var scanner = Scanner.new(input)
  loop {
    var blocks = List<LoadedBlock>(), damage: Damage? = none
    load_blocks(edit scanner, range, edit blocks) catch Damage(found) { damage = found }
    for decoded in parallel.map(blocks, decode) {
      match decoded {
        :batch(batch) => print(batch, range, add)
        :damaged(found) => fail found
      }
    }

    if damage is some(found) { fail found }
    if blocks.is_empty() { return }
  }
}

data LoadedBlock { block: Block, payload: List<u8> }

// Loads the next blocks that overlap the range, up to one for each core.
fn load_blocks(edit scanner: Scanner, range: TimeRange, edit blocks: List<LoadedBlock>) {
  wanted = cores.count()
  while blocks.size < wanted and scanner.next_block() is some(block) {
    if range.overlaps(block.header.summary) {
      blocks.push(LoadedBlock { block, payload: scanner.read_payload(block) })
    }
  }
}

type Decoded = batch(Batch) | damaged(Damage)

fn decode(loaded: LoadedBlock) -> Decoded {
  batch = unpack_block(loaded.block.header, loaded.payload) catch fault {
    return :damaged(Damage { offset: loaded.block.offset, fault })
  }

  :batch(batch)
}
