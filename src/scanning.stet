// Steps through an archive's blocks. A payload that isn't asked for is passed over, which in a file
// means that it's never read.
import system
import ./input { Input }
import ./archive { Fault, Header, header_size, read_header }
import ./summary { Summary, both_ways }

// `offset` is where the fault starts, except that a Scanner gives the end of an archive that's cut
// short. Only a salvage says what was lost.
pub data Damage { offset: Int, fault: Fault, loss: Loss? = none }

// A block whose header could be read. It's alone if the next one is where that header says.
pub data Loss { summary: Summary, is_alone: Bool }

Damage is Shown {
  fn text(self) -> LogLine {
    var line: LogLine = "at byte {@offset}: {@fault.message}"
    if @loss is some(loss) {
      times = "{both_ways(loss.summary.earliest)} to {both_ways(loss.summary.latest)}"
      line.add("; lost a block with times from {system.unquoted_line(times)}")
      if not loss.is_alone { line.add(", and perhaps more after it") }
    }

    line
  }
}

pub data Block { offset: Int, header: Header }

// `next_number` is 0 at the start of each archive.
pub type Scanner {
  input: Input,
  pub readonly next_offset: Size,
  next_number: Size,
  last_offset: Size = 0,
}

const near_bytes = 4096

pub fn Scanner.new(take input: Input) -> Scanner {
  Scanner { input, next_offset: 0, next_number: 0 }
}

// Returns the next block that has samples, or none at the end of a complete archive.
pub fn Scanner.next_block(edit self) -> Block? {
  loop {
    offset = @next_offset
    bytes = @header_bytes(offset)
    if bytes.is_empty() and offset > 0 and @next_number == 0 { return none }
    header = read_header(bytes) catch fault {
      fail if fault is :cut_short { @cut_short() } else { Damage { offset, fault } }
    }

    if header.number != @next_number { fail Damage { offset, fault: :out_of_order } }
    @next_offset = Size.of(offset + header_size + header.payload_size)
      else fail Damage { offset, fault: :bad_header }
    @next_number = if header.is_end() { 0 } else { @next_number + 1 }
    if not header.is_end() { return Block { offset, header } }
  }
}

// Headers that are close together are quicker to read through the buffer.
fn Scanner.header_bytes(edit self, offset: Size) -> List<u8> {
  is_far = offset - replace(edit @last_offset, offset) > near_bytes
  if (is_far or @next_number == 0) and @input.read_exact(offset, header_size) is some(bytes) {
    return bytes
  }

  if not @input.reader.seek(offset) { fail @cut_short() }
  _ = @input.reader.fill(header_size)
  copy @input.reader.buffered().first_items(header_size)
}

// Reads the payload of the block that `next_block` has just returned. Unless the file is known to
// have it all, it grows as the bytes arrive, so a false size allocates nothing.
pub fn Scanner.read_payload(edit self, block: Block) -> List<u8> {
  start = block.offset + header_size
  if block.header.payload_size > near_bytes
      and @input.read_exact(start, block.header.payload_size) is some(whole) {
    return whole
  }

  if not @input.reader.seek(start) { fail @cut_short() }
  var payload = List<u8>()
  while payload.size < block.header.payload_size {
    size = min(@input.reader.fill(1), block.header.payload_size - payload.size)
    if size == 0 { fail @cut_short() }
    payload.extend(@input.reader.buffered()[..size])
    @input.reader.skip(size)
  }

  payload
}

fn Scanner.cut_short(self) -> Damage {
  Damage { offset: @input.reader.position() + @input.reader.buffered().size, fault: :cut_short }
}
