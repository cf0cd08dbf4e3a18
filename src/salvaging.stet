// Finds the intact blocks in an archive that may be damaged anywhere.
//
// A header's size only shows where the next block starts if the payload is all there. So unlike a
// Scanner, this reads and checks every payload, and keeps it buffered until then, since a pipe
// can't go back to look for blocks inside it.
import crc { crc32c }
import ./archive { Fault, Header, header_size, magic_prefix, read_header, spells }
import ./input { Input }
import ./scanning { Block, Damage, Loss }

pub type Found = intact(Block, payload: List<u8>) | damage(Damage)

// `due` is none from when damage is reported until the next intact block.
pub type Salvager { input: Input, due: Due? }

// Where the next block should start, and what its number should be.
data Due { offset: Int, number: Int }

pub fn Salvager.new(take input: Input) -> Salvager {
  Salvager { input, due: Due { offset: 0, number: 0 } }
}

// Returns the next block that has samples or the next damage, or none at the end of the input.
pub fn Salvager.next(edit self) -> Found? {
  loop {
    found = @find_header()
    if @due.take() is some(due) and due.fault(found, @input.reader.position()) is some(fault) {
      return :damage(Damage { offset: due.offset, fault })
    }

    block = try found
    size = header_size + block.header.payload_size
    if not @fill(size) { return :damage(@pass_lost(block, :cut_short)) }
    payload = copy @input.reader.buffered()[header_size..size]
    if crc32c(0, payload) != block.header.payload_crc {
      return :damage(@pass_lost(block, :bad_payload))
    }

    // If its last few bytes were lost, the next header's first may happen to stand in for them.
    @input.reader.skip(size - header_size + 1)
    @due = due_after(block)
    if not block.header.is_end() { return :intact(block, payload) }
  }
}

fn due_after(block: Block) -> Due {
  header = block.header
  Due {
    offset: block.offset + header_size + header.payload_size,
    number: if header.is_end() { 0 } else { header.number + 1 },
  }
}

// What's wrong if the search has stopped at `offset`, at this block or else at the input's end.
fn Due.fault(self, found: Block?, offset: Int) -> Fault? {
  if offset != @offset { return :no_header }
  if found is some(block) {
    return if block.header.number == @number { none } else { :out_of_order }
  }

  if offset > 0 and @number == 0 { none } else { :cut_short }
}

// Moves on from a block whose payload isn't intact to the next header, which may be inside it.
fn Salvager.pass_lost(edit self, block: Block, fault: Fault) -> Damage {
  @input.reader.skip(1)
  found = @find_header()
  is_alone = due_after(block).fault(found, @input.reader.position()) is none
  Damage { offset: block.offset, fault, loss: Loss { summary: block.header.summary, is_alone } }
}

// Moves to the first header from here on, or else to the end of the input.
fn Salvager.find_header(edit self) -> Block? {
  edit reader = @input.reader
  while reader.fill(header_size) >= header_size {
    bytes = reader.buffered()
    start = bytes.find_bytes(magic_prefix) else (bytes.size - header_size + 1)
    if start > 0 {
      reader.skip(start)
    } else if (some(read_header(bytes)) catch _ { none }) is some(header) {
      return Block { offset: reader.position(), header }
    } else {
      reader.skip(1)
    }
  }

  reader.skip(reader.buffered().size)
  none
}

// Returns whether the input has this many more bytes. The buffer only grows as they arrive, so a
// false size allocates nothing.
fn Salvager.fill(edit self, size: Int) -> Bool {
  edit reader = @input.reader
  while reader.buffered().size < size {
    wanted = min(size, 2 * reader.buffered().size + 1)
    if reader.fill(wanted) < wanted { return false }
  }

  true
}
