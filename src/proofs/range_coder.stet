// A stream as one long number, in 32-bit digits.
part of range_coder

spec fn word_at(bytes: [u8], at: Int) -> Int {
  require 0 <= at <= bytes.size - 4

  (Int(bytes[at]) << 24) + (Int(bytes[at + 1]) << 16) + (Int(bytes[at + 2]) << 8) + bytes[at + 3]
}

// The number that the bytes before `end` stand for.
spec fn words(bytes: [u8], end: Int) -> Int {
  if 4 <= end <= bytes.size { (words(bytes, end - 4) << 32) + word_at(bytes, end - 4) } else { 0 }
}

// How much can be added to that number before it overflows.
spec fn headroom(bytes: [u8], end: Int) -> Int {
  claim result >= 0

  if 4 <= end <= bytes.size {
    (headroom(bytes, end - 4) << 32) + 0xFFFF_FFFF - word_at(bytes, end - 4)
  } else {
    0
  }
}

proof fn same_words(a: [u8], b: [u8], end: Int) {
  require 0 <= end <= min(a.size, b.size), a[..end] == b[..end]
  claim words(a, end) == words(b, end) and headroom(a, end) == headroom(b, end)
}

// A carry stops at the word at `at`, having turned all the ones after it to zeros.
proof fn carries(before: [u8], after: [u8], at: Int, end: Int, carry: Int) {
  require 0 <= at < end <= min(before.size, after.size), (end - at) % 4 == 0
  require before[..at] == after[..at], word_at(after, at) == word_at(before, at) + carry
  require every k in at + 4..end { carry == 1 and before[k] == 255 and after[k] == 0 }
  claim words(after, end) == words(before, end) + carry
  claim headroom(after, end) == headroom(before, end) - carry

  if end > at + 4 { carries(before, after, at, end - 4, carry) }
}
