import io
import system { FakeDisk }
import ./building { forge_header, payload_size_at }
import ./harming { joined, known_week }

with Fs, Disk, FileInfo, FileControl = FakeDisk.new()

// Says what's found, in order: an intact block's offset, or else the damage.
fn findings(bytes: [u8]) -> List<Text> {
  io.save("in", bytes)
  var salvager = Salvager.new(Input.open("in")), all = List<Text>()
  while salvager.next() is some(found) {
    all.push(match found {
      :intact(block, _) => "{block.offset}"
      :damage(Damage { offset, fault, loss: some(loss) }) =>
        "{offset} {fault.name} from {loss.summary.earliest}{if loss.is_alone { "" } else { " on" }}"
      :damage(Damage { offset, fault, .. }) => "{offset} {fault.name}"
    })
  }

  all
}

// Three blocks, whose earliest times are 0, 37 and 74, and where the later ones and the end start.
fn hour() -> (List<u8>, Size, Size, Size) {
  blocks = known_week()
  (
    joined(blocks[..4]),
    joined(blocks[..1]).size,
    joined(blocks[..2]).size,
    joined(blocks[..3]).size,
  )
}

test "a sound archive has no damage, and one without its end is cut short" {
  (bytes, b, c, end) = hour()
  expect findings(bytes) == ["0", "{b}", "{c}"]
  expect findings(bytes[..end]) == ["0", "{b}", "{c}", "{end} cut_short"]
  expect findings(bytes[..end + 75]) == ["0", "{b}", "{c}", "{end} no_header"]
  expect findings(bytes[..c - 1]) == ["0", "{b} cut_short from 37 on"]
}

test "a lost block is only said to be alone if the next one is where it should be" {
  (whole, b, c, _) = hour()
  var bytes = whole
  bytes[b - 1] ^= 1
  expect findings(bytes) == ["0 bad_payload from 0", "{b}", "{c}"]
  bytes[c - 1] ^= 1
  expect findings(bytes) == ["0 bad_payload from 0", "{b} bad_payload from 37", "{c}"]
  bytes[b] ^= 1
  expect findings(bytes) == ["0 bad_payload from 0 on", "{c}"]
}

test "a missing block or a repeated one is reported, and hides none" {
  (bytes, b, c, _) = hour()
  expect findings(bytes[..b] + bytes[c..]) == ["0", "{b} out_of_order", "{b}"]
  expect findings(bytes[..c] + bytes[b..]) == ["0", "{b}", "{c} out_of_order", "{c}", "{2 * c - b}"]
}

test "a header is found wherever it lies across two reads" {
  (bytes, b, c, _) = hour()
  filler = each(u8(0), 'S')
  for size in 4096 - header_size - 1..4096 + 2 {
    expect findings(List.filled(size, filler) + bytes)
      == ["0 no_header", "{size}", "{size + b}", "{size + c}"]
  }
}

test "a header whose size is far too large allocates nothing, and hides nothing" {
  (whole, b, c, _) = hour()
  var bytes = whole
  bytes.store_le64(payload_size_at, 1 << 55)
  forge_header(edit bytes)
  expect findings(bytes) == ["0 cut_short from 0 on", "{b}", "{c}"]
}
