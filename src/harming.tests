// Damages a joined archive for tests, and says which of its blocks are still there. It finds them
// by comparing bytes with the originals, so it shares no checksum or search with the program.
import ./archive { Version, header_size, read_header }
import ./building { block_of, forge_block }
import ./plain { PlainSample, text_of }

// An archive's last block has no samples.
pub data KnownBlock { bytes: List<u8>, samples: List<PlainSample> }

pub fn known_block(version: Version, number: Size, samples: [PlainSample]) -> KnownBlock {
  KnownBlock { bytes: block_of(version, number, text_of(samples)), samples }
}

// Four archives, of which one is empty. The times are below 100, and out of order.
pub fn known_week() -> List<KnownBlock> {
  var blocks = List<KnownBlock>()
  for (version, count) in [(Version.second, 3), (:first, 2), (:second, 0), (:second, 3)] {
    for number in 0..=count {
      times: List<Int> = if number < count {
        [0, 5].map(k => blocks.size * 37 % 90 + k)
      } else {
        []
      }

      samples = times.map(time => PlainSample { time, thread: "t", frames: ["main", "f{time}"] })
      blocks.push(known_block(version, number, samples))
    }
  }

  blocks
}

pub fn joined(blocks: [KnownBlock]) -> List<u8> { blocks.flat_map(block => block.bytes) }

// Where each block starts.
pub fn offsets(bytes: [u8]) -> List<Int> {
  var starts = List<Int>(), at = 0
  while at < bytes.size {
    starts.push(at)
    at += header_size + read_header(bytes[at..]).payload_size
  }

  starts
}

// The known week, with a block that has the right checksums but doesn't decode.
pub fn forged_week() -> List<u8> {
  blocks = known_week()
  forged = each(1, 4)
  var block = copy blocks[forged].bytes
  block[each(header_size, header_size + 16, block.size - 1)] ^= 1
  forge_block(edit block)
  concat([joined(blocks[..forged]), block, joined(blocks[forged + 1..])])
}

// Some way before or after the start of a block, since that's where a search is likely to slip.
pub data Place { block: u8, shift: i8 }

pub type Harm =
  | change(Place)
  | lose(Place, Place)
  | blank(Place, Place)
  | insert_junk(Place, size: u8)
  | insert_copy(Place, Place, at: Place)
  | overwrite(Place, Place, at: Place)
  | cut(Place)

pub type Harms = List<Harm> where it.size <= 4

pub fn harmed(blocks: [KnownBlock], harms: [Harm]) -> List<u8> {
  var bytes = joined(blocks)
  for harm in harms {
    match harm {
      :change(place) => if edit bytes.get(place.within(bytes, blocks)) is some(byte) { byte ^= 1 }
      :lose(a, b) => {
        (start, end) = between(a, b, bytes, blocks)
        bytes.remove_range(start, end)
      }
      :blank(a, b) => {
        (start, end) = between(a, b, bytes, blocks)
        for edit byte in bytes[start..end] { byte = 0 }
      }
      :insert_junk(place, size) => {
        at = place.within(bytes, blocks)
        bytes = concat([bytes[..at], "SQZ2SSQZ1SQ".repeat(24).first_bytes(size), bytes[at..]])
      }
      :insert_copy(a, b, place) | :overwrite(a, b, place) => {
        (start, end) = between(a, b, bytes, blocks)
        at = place.within(bytes, blocks)
        resume = if harm is :overwrite(_, _, _) { min(at + end - start, bytes.size) } else { at }
        bytes = concat([bytes[..at], bytes[start..end], bytes[resume..]])
      }
      :cut(place) => bytes.truncate(place.within(bytes, blocks))
    }
  }

  bytes
}

fn Place.within(self, bytes: [u8], blocks: [KnownBlock]) -> Size {
  start = blocks[..Int(@block) % (blocks.size + 1)].sum(block => block.bytes.size)
  (start + @shift).clamp(0, bytes.size)
}

fn between(a: Place, b: Place, bytes: [u8], blocks: [KnownBlock]) -> (Size, Size) {
  (one, other) = (a.within(bytes, blocks), b.within(bytes, blocks))
  (min(one, other), max(one, other))
}

// `lost` has the offset and the times of each block that has its header but not its payload, and
// `gaps` has the start of each stretch that no intact block covers.
pub data Remains {
  samples: List<PlainSample> = [],
  lost: List<(Int, List<Int>)> = [],
  gaps: List<Int> = [],
}

pub fn remains_of(blocks: [KnownBlock], bytes: [u8]) -> Remains {
  var remains = Remains {}, covered = 0
  for at in 0..bytes.size {
    if blocks.first_where(block => bytes[at..].starts_with(block.bytes)) is some(intact) {
      remains.samples.extend(intact.samples)
      covered = at + intact.bytes.size
    } else if blocks.first_where(block => bytes[at..].starts_with(block.bytes[..header_size]))
        is some(lost) {
      remains.lost.push((at, lost.samples.map(sample => sample.time)))
    }

    if at == covered { remains.gaps.push(at) }
  }

  remains
}
