import ./building { block_of, forge_header }
import ./payloads { text_in }
import ./version1/batches { printed }
import ./summary { Summary }

const text = "30\tb\tmain;read\n10\ta\tmain\n"

fn example(version: Version) -> List<u8> { block_of(version, 7, text) }

fn unpacked(bytes: [u8]) -> Text {
  header = read_header(bytes)
  match header.version {
    :first => printed([unpack_version1(header, bytes[header_size..])])
    :second => {
      payload = open_payload(header, bytes[header_size..])
      text_in(payload) catch _ { fail Fault.bad_payload }
    }
  }
}

test "a header describes its block" {
  bytes = example(each(Version.all))
  header = read_header(bytes)
  expect header.number == 7 and header.payload_size == bytes.size - header_size
  expect header.summary
    is Summary { earliest: 10, latest: 30, samples: 2, calls: 3, name_bytes: 14, .. }
  expect unpacked(bytes) == text
  expect read_header(end_block(8)).is_end() and not header.is_end()
}

test "every byte is covered by a check" {
  whole = example(each(Version.all))
  for at in 0..whole.size {
    var bytes = copy whole
    bytes[at] ^= u8(1) << (at % 8)
    expected: Fault = if at < 4 {
      :not_an_archive
    } else if at < 76 {
      :bad_header
    } else {
      :bad_payload
    }

    expect (unpacked(bytes) catch fault { "{fault}" }) == "{expected}"
  }
}

test "an impossible header is refused, even with the right checksum" {
  var bytes = example(each(Version.all))
  bytes[each(11, 13, 19, 27, 35, 43, 51, 67)] = 255
  forge_header(edit bytes)
  expect read_header(bytes) fails :bad_header
}

test "a payload that no encoder wrote is refused, even with the right checksum" {
  payload = List.filled(40, each(u8(0), u8(255)))
  header = Header { ..read_header(example(:first)), payload_crc: crc32c(0, payload) }
  expect unpack_version1(header, payload) fails :bad_payload
  expect open_payload(header, payload) fails :bad_payload
}
