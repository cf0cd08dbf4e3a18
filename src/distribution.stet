// Learns how often each of a few numbers comes up. It codes one in a single step, with vectors and
// no branch, where a tree of bits would take a step for each bit.
import masks
import ./range_coder { Coder, Cursor, is_coded, lost, points }

// Once this many numbers have been seen, old ones fade.
const memory = 112

// The number k has the points from `starts[k]` up to the next start, and always at least one.
// `n` has to be 16 or 64.
pub type Distribution<n> { starts: [i16; n], seen: u8 }
  claim @starts[0] == 0
  claim every k in 0..n { k <= @starts[k] <= points - n + k }
  claim every k in 1..n { @starts[k - 1] < @starts[k] }

pub fn Distribution.new<n>() -> Distribution<n> {
  var starts = [i16(0); n]
  for k in 0..n { starts[k] = i16(k * points / n) }
  Distribution { starts, seen: 0 }
}

pub inline fn Distribution.code<n, C: Coder>(edit self, edit coder: C, number: u8) -> u8 {
  // A decoder reads what the encoder wrote, and learns the same from it.
  claim if succeeds { result < n and self == (old self).after(result) }
  claim every stream: List<u8> {
    every value: u8 {
      next = (old self).advance((old coder).cursor(stream), value)
      if is_coded<C>(value == number, next.is_valid()) {
        succeeds and result == value and coder.cursor(stream) == next
      }
    }
  }

  coded = if C.is_encoder { number } else { @number_at(i16(coder.point())) }

  // The first start is 0, which is also where the last number ends, modulo `points`.
  end = ((u16.wrap(@starts[(Int(coded) + 1) % n]) -% 1) % points) + 1
  coder.choose(u16(@starts[coded]), end)
  @learn(coded)
  coded
}

pub spec fn Distribution.advance<n>(self, cursor: Cursor, number: Int) -> Cursor {
  opaque

  claim if result.is_valid() { cursor.is_valid() }

  if not (0 <= number < n) { return lost() }
  cursor.after_choice(
    @starts[number],
    if number == n - 1 { points } else { Int(@starts[number + 1]) },
  )
}

pub fn Distribution.after<n>(self, number: u8) -> Distribution<n> {
  claim never panics

  var learned = self
  learned.learn(number)
  learned
}

inline fn Distribution.number_at<n>(self, point: i16) -> u8 {
  claim every k in 0..n {
    if @starts[k] <= point and (k == n - 1 or point < @starts[k + 1]) { result == k }
  }

  var later = 0
  if n == 16 {
    later = masks.bitmask_x16(k => @starts[k] > point).count_ones()
  } else {
    later = masks.bitmask_x64(k => @starts[k] > point).count_ones()
  }

  u8(n - 1 - later)
}

// Moves each start part of the way to where it would be if only this number ever came up. A start
// and its goal are both from 0 to 32,767, so nothing here wraps.
inline fn Distribution.learn<n>(edit self, number: u8) {
  slowness = (u16(@seen) + 16).bit_width() - 1
  @seen = min(@seen, memory - 1) + 1
  for k in 0..n {
    invariant every j in 0..k {
      @starts[j]
        == (old @starts)[j]
          + ((j + (if j > number { points - n } else { 0 }) - (old @starts)[j]) >> slowness)
    }

    goal = i16(k) + (if i16(k) > i16(number) { i16(points - n) } else { 0 })
    @starts[k] = @starts[k] +% ((goal -% @starts[k]) >> slowness)
  }
}
