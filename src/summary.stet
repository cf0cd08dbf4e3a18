import time { Timestamp }

pub type Time = Int where it >= 0

// Shows a time as a number, and as a date in case it counts nanoseconds since 1970.
pub fn both_ways(nanos: Time) -> Text { "{nanos} ({Timestamp.from_nanos(nanos).format_fixed(9)})" }

// A thread's position in a list of names.
pub type Thread = u32

// What's recorded about a block or a segment. The counts limit the work of decoding it.
pub data Summary {
  earliest: Time,
  latest: Time,
  samples: Size,
  calls: Size,       // The frames entered, with recursion unfolded.
  name_bytes: Size,  // This includes a byte for the end of each name.
  digest: u64,       // A hash of everything in it.
} where earliest <= latest

pub fn mix(digest: u64, value: u64) -> u64 {
  (digest.rotate_left(29) ^ value) *% 0x9E37_79B9_7F4A_7C15
}
