import system { FakeDisk }
import ./plain { server_samples, text_of }

with Fs, Disk, FileInfo, FileControl = FakeDisk.new()

fn packed(text: Str, piece_bytes: Size) -> List<u8> {
  io.save("in", text)
  var bytes = List<u8>()
  pack(io.reader("in"), Sizes { block_samples: 20, piece_bytes }, chunk => bytes.extend(chunk))
  bytes
}

test "the archive is the same over many rounds, and when a line is longer than a piece" {
  text = text_of(server_samples(3 * pieces_per_round))
  expect packed(text, each(1, 300)) == packed(text, 1 << 20)
}

test "the first bad line is numbered from the start of the input" {
  text = text_of(server_samples(150)) + "x\nx\n"
  expect packed(text, 100) fails BadLine { number: 151, .. }
}
