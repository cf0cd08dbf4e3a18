// An archive is a series of blocks, of which only the last is empty. Archives that are joined end
// to end read as one. Each block is a header and then its payload. Numbers are little-endian.
//
//   offset  bytes
//   0       4      "SQZ2", which has to change whenever the models do
//   4       8      the block's number within its archive, from 0
//   12      8      the earliest time
//   20      8      the latest time
//   28      8      how many samples
//   36      8      how many frames they enter
//   44      8      the bytes in its names
//   52      8      the digest of its samples
//   60      8      the payload's size
//   68      4      the payload's CRC-32C
//   72      4      the CRC-32C of the header up to here
import crc { crc32c }
import ./version1/batch { Batch }
import ./block { Payload }
import ./version1/block as version1
import ./summary { Summary, Time }

pub const header_size = 76

// The first is still read, but only tests write it.
pub table Version | magic: Str {
  first           | "SQZ1"
  second          | "SQZ2"
}

pub const magic_prefix = "SQZ"

pub data Header {
  version: Version,
  number: Size,
  summary: Summary,
  payload_size: Size,
  payload_crc: u32,
}

pub table Fault  | message: LogLine {
  not_an_archive | "this isn't an archive that this version can read"
  cut_short      | "the archive is cut short"
  bad_header     | "a block's header is damaged"
  no_header      | "no block's header can be read here"
  bad_payload    | "a block's samples are damaged"
  out_of_order   | "a block is missing or out of order"
}

// Returns the empty block that shows that an archive is complete.
pub fn end_block(number: Size) -> List<u8> {
  nothing = Summary { earliest: 0, latest: 0, samples: 0, calls: 0, name_bytes: 0, digest: 0 }
  header_for(:second, number, nothing, [])
}

pub fn check_payload(header: Header, payload: [u8]) fails Fault {
  claim succeeds == (crc32c(0, payload) == header.payload_crc)

  if crc32c(0, payload) != header.payload_crc { fail :bad_payload }
}

pub fn open_payload(header: Header, payload: [u8]) -> Payload fails Fault {
  claim if succeeds {
    crc32c(0, payload) == header.payload_crc and result.summary() == header.summary
  }

  check_payload(header, payload)
  Payload.read(payload, header.summary) catch _ { fail :bad_payload }
}

pub fn unpack_version1(header: Header, payload: [u8]) -> Batch fails Fault {
  claim if succeeds {
    crc32c(0, payload) == header.payload_crc and result.summary() == header.summary
  }

  check_payload(header, payload)
  version1.decode(payload, header.summary) catch _ { fail :bad_payload }
}

pub fn Header.is_end(self) -> Bool { @summary.samples == 0 }

// Returns the header that goes before a payload.
pub fn header_for(version: Version, number: Size, summary: Summary, payload: [u8]) -> List<u8> {
  claim result.size == header_size
  claim spells(result, Header {
    version,
    number,
    summary,
    payload_size: payload.size,
    payload_crc: crc32c(0, payload),
  })

  var bytes = copy version.magic.bytes
  bytes.put_le64(u64(number))
  bytes.put_le64(u64(summary.earliest))
  bytes.put_le64(u64(summary.latest))
  bytes.put_le64(u64(summary.samples))
  bytes.put_le64(u64(summary.calls))
  bytes.put_le64(u64(summary.name_bytes))
  bytes.put_le64(summary.digest)
  bytes.put_le64(u64(payload.size))
  bytes.put_le32(crc32c(0, payload))
  bytes.put_le32(crc32c(0, bytes))
  bytes
}

// Reads the header that the bytes start with.
pub fn read_header(bytes: [u8]) -> Header fails Fault {
  claim never panics

  // It accepts every header whose checksum is right, and no other bytes.
  claim if succeeds { spells(bytes, result) }
  claim every header: Header {
    if spells(bytes, header) { succeeds and result == header }
  }

  version = Version.all.first_where(known => known.magic.bytes.starts_with(bytes.first_items(4)))
    else fail :not_an_archive
  if bytes.size < header_size { fail :cut_short }
  if crc32c(0, bytes[..72]) != bytes.load_le32(72) { fail :bad_header }
  read_fields(version, bytes) else fail :bad_header
}

fn read_fields(version: Version, bytes: [u8]) -> Header? {
  require bytes.size >= header_size

  earliest = try Time.of(bytes.load_le64(12))
  latest = try Time.of(bytes.load_le64(20))
  if earliest > latest { return none }

  Header {
    version,
    number: try Size.of(bytes.load_le64(4)),
    summary: Summary {
      earliest,
      latest,
      samples: try Size.of(bytes.load_le64(28)),
      calls: try Size.of(bytes.load_le64(36)),
      name_bytes: try Size.of(bytes.load_le64(44)),
      digest: bytes.load_le64(52),
    },
    payload_size: try Size.of(bytes.load_le64(60)),
    payload_crc: bytes.load_le32(68),
  }
}

// Whether the bytes start with this header, as it's laid out at the top of this file.
pub spec fn spells(bytes: [u8], header: Header) -> Bool {
  bytes.size >= header_size
    and bytes[..4] == header.version.magic.bytes
    and bytes.load_le64(4) == header.number
    and bytes.load_le64(12) == header.summary.earliest
    and bytes.load_le64(20) == header.summary.latest
    and bytes.load_le64(28) == header.summary.samples
    and bytes.load_le64(36) == header.summary.calls
    and bytes.load_le64(44) == header.summary.name_bytes
    and bytes.load_le64(52) == header.summary.digest
    and bytes.load_le64(60) == header.payload_size
    and bytes.load_le32(68) == header.payload_crc
    and bytes.load_le32(72) == crc32c(0, bytes[..72])
}

// A block is chosen or skipped by the very times that the packer worked out for it.
pub proof fn header_reads_back(version: Version, number: Size, summary: Summary, payload: [u8]) {
  claim read_header(header_for(version, number, summary, payload)) == Header {
    version,
    number,
    summary,
    payload_size: payload.size,
    payload_crc: crc32c(0, payload),
  }
}
