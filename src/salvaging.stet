// Finds the intact blocks in an archive that may be damaged anywhere.
//
// A header's size only shows where the next block starts if the payload is all there. So unlike a
// Scanner, this reads and checks every payload, and keeps it buffered until then, since a pipe
// can't go back to look for blocks inside it.
part proofs/salvaging

import crc { crc32c }
import io
import ./archive { Fault, Header, header_size, magic_prefix, read_header, spells }
import ./input { Input }
import ./scanning { Block, Damage, Loss }

pub type Found = intact(Block, payload: List<u8>) | damage(Damage)

// `due` is none from when damage is reported until the next intact block.
pub type Salvager { input: Input, due: Due? }

// Where the next block should start, and what its number should be.
data Due { offset: Int, number: Int }

pub fn Salvager.new(take input: Input) -> Salvager {
  Salvager { input, due: Due { offset: 0, number: 0 } }
}

// Returns the next block that has samples or the next damage, or none at the end of the input.
pub fn Salvager.next(edit self) -> Found? {
  loop {
    found = find_header(edit @input.reader)
    if @due.take() is some(due) and due.fault(found, @input.reader.position()) is some(fault) {
      return :damage(Damage { offset: due.offset, fault })
    }

    block = try found
    size = header_size + block.header.payload_size
    if not @fill(size) { return :damage(@pass_lost(block, :cut_short)) }
    payload = copy @input.reader.buffered()[header_size..size]
    if crc32c(0, payload) != block.header.payload_crc {
      return :damage(@pass_lost(block, :bad_payload))
    }

    // If its last few bytes were lost, the next header's first may happen to stand in for them.
    @input.reader.skip(size - header_size + 1)
    @due = due_after(block)
    if not block.header.is_end() { return :intact(block, payload) }
  }
}

fn due_after(block: Block) -> Due {
  header = block.header
  Due {
    offset: block.offset + header_size + header.payload_size,
    number: if header.is_end() { 0 } else { header.number + 1 },
  }
}

// What's wrong if the search has stopped at `offset`, at this block or else at the input's end.
fn Due.fault(self, found: Block?, offset: Int) -> Fault? {
  if offset != @offset { return :no_header }
  if found is some(block) {
    return if block.header.number == @number { none } else { :out_of_order }
  }

  if offset > 0 and @number == 0 { none } else { :cut_short }
}

// Moves on from a block whose payload isn't intact to the next header, which may be inside it.
fn Salvager.pass_lost(edit self, block: Block, fault: Fault) -> Damage {
  @input.reader.skip(1)
  found = find_header(edit @input.reader)
  is_alone = due_after(block).fault(found, @input.reader.position()) is none
  Damage { offset: block.offset, fault, loss: Loss { summary: block.header.summary, is_alone } }
}

// Returns whether the input has this many more bytes. The buffer only grows as they arrive, so a
// false size allocates nothing.
fn Salvager.fill(edit self, size: Int) -> Bool {
  edit reader = @input.reader
  while reader.buffered().size < size {
    wanted = min(size, 2 * reader.buffered().size + 1)
    if reader.fill(wanted) < wanted { return false }
  }

  true
}

// Moves to the first header from here on, or else to the end of the input.
fn find_header(edit reader: io.Reader) -> Block? {
  spec start = (old reader).position()
  claim never uses files except [files.read]

  // It passes over no header, wherever the reads end, and what it finds is really there.
  claim every contents: List<u8> {
    if succeeds and start <= contents.size <= reader.end and io.holds(reader.name, contents) {
      if result is some(block) {
        spells(contents[block.offset..], block.header)
          and has_no_header(contents, start, block.offset)
      } else {
        has_no_header(contents, start, contents.size)
      }
    }
  }

  while reader.fill(header_size) >= header_size {
    invariant reader.name == old reader.name and reader.end == old reader.end
    invariant every contents: List<u8> {
      if start <= contents.size <= reader.end and io.holds(reader.name, contents) {
        start <= reader.position() <= contents.size
          and has_no_header(contents, start, reader.position())
      }
    }

    (skipped, found) = first_header(reader.buffered())
    spec (window, at) = (reader.buffered(), reader.position())
    prove every contents: List<u8> {
      if start <= contents.size <= reader.end and io.holds(reader.name, contents) {
        has_no_header(contents, at, at + skipped)
          and (if found is some(header) { spells(contents[at + skipped..], header) } else { true })
      }
    } by {
      window_shows_headers(contents, window, at, skipped, found)
    }

    reader.skip(skipped)
    if found is some(header) { return Block { offset: reader.position(), header } }
  }

  reader.skip(reader.buffered().size)
  none
}

// Returns the first header and where it starts, or else where one could still start.
fn first_header(bytes: [u8]) -> (Size, Header?) {
  require bytes.size >= header_size
  claim has_no_header(bytes, 0, result.0) and result.0 <= bytes.size - header_size + 1
  claim if result.1 is some(header) { spells(bytes[result.0..], header) }

  end = bytes.size - header_size + 1
  var at = 0
  while at < end {
    invariant at <= end and has_no_header(bytes, 0, at)

    next = min(at + (bytes[at..].find_bytes(magic_prefix) else bytes.size), end)
    prove every k in at..next { not has_header_at(bytes, k) } by { header_has_prefix(bytes, at, k) }

    if next == end { break }
    if (some(read_header(bytes[next..])) catch _ { none }) is some(header) { return (next, header) }
    at = next + 1
  }

  (end, none)
}
