// Builds and forges the bytes of blocks, for tests. The fingerprints in kept.tests depend on these.
import crc { crc32c }
import ./archive { Version, header_for, header_size }
import ./block { Payload }
import ./payloads { blocks_of }
import ./summary { Summary }
import ./version1/batches { batches_of }
import ./version1/block as version1

// Returns a header and a payload, as that version's packer wrote them. With no lines, it's the
// block that ends an archive.
pub fn block_of(version: Version, number: Size, text: Text) -> List<u8> {
  (summary, payload) = if text.is_empty() {
    (Summary { earliest: 0, latest: 0, samples: 0, calls: 0, name_bytes: 0, digest: 0 }, List<u8>())
  } else if version is :first {
    var batch = copy batches_of([text])[0]
    batch.sort_names()
    (batch.summary(), version1.encode(batch, batch.summary()))
  } else {
    block = blocks_of([text])[0]
    (block.summary, block.payload)
  }

  header_for(version, number, summary, payload) + payload
}

// Returns a block of version 2, for a payload that a test has made or changed by hand.
pub fn block_holding(number: Size, payload: Payload) -> List<u8> {
  summary = payload.summary() else panic("the counts are small")
  header_for(:second, number, summary, payload.bytes()) + payload.bytes()
}

// Where a header has these fields, by the layout at the top of archive.stet.
pub const payload_size_at = 60
const payload_crc_at = 68
const header_crc_at = 72

// Gives the header that the bytes start with the right checksum, whatever has been done to it.
pub fn forge_header(edit bytes: [u8]) {
  bytes.store_le32(header_crc_at, crc32c(0, bytes[..header_crc_at]))
}

// Gives one whole block the right checksums, whatever has been done to its payload.
pub fn forge_block(edit block: [u8]) {
  block.store_le32(payload_crc_at, crc32c(0, block[header_size..]))
  forge_header(edit block)
}
