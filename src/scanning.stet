// Steps through an archive's blocks. A payload that isn't asked for is passed over, which in a file
// means that it's never read.
import io
import ./archive { Fault, Header, header_size, read_header }

// `offset` is where the block at fault starts, or where an archive that's cut short ends.
pub data Damage { offset: Int, fault: Fault }

Damage is Shown {
  fn text(self) -> LogLine { "at byte {@offset}: {@fault.message}" }
}

pub data Block { offset: Int, header: Header }

// `next_number` is 0 at the start of each archive.
pub type Scanner { input: io.Reader, pub readonly next_offset: Size, next_number: Size }

pub fn Scanner.new(take input: io.Reader) -> Scanner {
  Scanner { input, next_offset: 0, next_number: 0 }
}

// Returns the next block that has samples, or none at the end of a complete archive.
pub fn Scanner.next_block(edit self) -> Block? {
  loop {
    offset = @next_offset
    if not @input.seek(offset) { fail @cut_short() }
    if @input.fill(header_size) == 0 and offset > 0 and @next_number == 0 { return none }
    header = read_header(@input.buffered()) catch fault {
      fail if fault is :cut_short { @cut_short() } else { Damage { offset, fault } }
    }

    if header.number != @next_number { fail Damage { offset, fault: :out_of_order } }
    @next_offset = Size.of(offset + header_size + header.payload_size)
      else fail Damage { offset, fault: :bad_header }
    @next_number = if header.is_end() { 0 } else { @next_number + 1 }
    if not header.is_end() { return Block { offset, header } }
  }
}

// Reads the payload of the block that `next_block` has just returned. It grows as the bytes arrive,
// so a false size allocates nothing.
pub fn Scanner.read_payload(edit self, block: Block) -> List<u8> {
  @input.skip(header_size)
  var payload = List<u8>()
  while payload.size < block.header.payload_size {
    size = min(@input.fill(1), block.header.payload_size - payload.size)
    if size == 0 { fail @cut_short() }
    payload.extend(@input.buffered()[..size])
    @input.skip(size)
  }

  payload
}

fn Scanner.cut_short(self) -> Damage {
  Damage { offset: @input.position() + @input.buffered().size, fault: :cut_short }
}
