// An adaptive range coder, with a 64-bit range that's refilled 32 bits at a time.
//
// A model is written once, against Coder, and serves for both directions. Each call is given a
// value and returns one. An Encoder writes the value and returns it. A Decoder ignores it, and
// returns what it reads. So a model that learns only from results learns the same on both sides.

// The bytes aren't ones that an Encoder could have written.
pub data Corrupt {}

pub trait Coder {
  type Failure

  // Lets a model skip working out a value that would be ignored.
  const is_encoder: Bool

  // Codes a bit, and adapts the odds to it.
  bit(edit self, edit odds: Odds, bit: Bool) -> Bool fails Self.Failure

  // The same as `bit`, but quicker if the caller is going to branch on the result.
  fork(edit self, edit odds: Odds, bit: Bool) -> Bool fails Self.Failure

  // Codes a number of `width` bits, all of whose values are equally likely.
  raw(edit self, width: RawWidth, value: u32) -> u32 fails Self.Failure

  // Codes an index whose weight isn't 0. `total` is the sum of the weights.
  pick(edit self, weights: [u16], total: Total, index: Size) -> Size fails Self.Failure

  // Returns which of the range's `points` equal parts the coded number is in. An Encoder can't
  // know yet, and returns 0.
  point(self) -> u16 fails Self.Failure

  // Codes the value that those parts from `start` up to `end` stand for.
  choose(edit self, start: u16, end: u16) fails Self.Failure

  // Starts a choice among weights that add up to `total`, and returns the unit for `offer`.
  unit(self, total: Total) -> u64

  // Offers each of those weights in turn, where `start` is the sum of the ones before it, until
  // this returns true.
  offer(edit self, unit: u64, start: u32, weight: u16, is_chosen: Bool) -> Bool fails Self.Failure

  // States something that's true of whatever is encoded, and that only corrupt input can break.
  ensure(self, holds: Bool) fails Self.Failure
}

pub type RawWidth = Int where 0 <= it <= 32
pub type Total = u32 where it > 0

const point_bits = 15
pub const points = 1 << point_bits

const min_range: u64 = 1 << 32
const chance_bits = 16
pub const certain = 1 << chance_bits

// Neither value of a bit is ever ruled out.
type Chance = u16 where it > 0

// The odds are the average of the bits so far, until this many have been seen. After that, old
// bits fade.
const memory = 127
const learning_rates: List<u16> = List.filled_by(memory + 1, seen => u16(certain / (seen + 2)))

// How likely a bit is to be true.
pub type Odds { pub readonly chance: Chance, seen: u8 } where seen <= memory

pub const even_odds = Odds { chance: certain / 2, seen: 0 }
pub const likely_odds = guessed_odds(90)

// Odds that start from a guess, which counts for as much as three bits that were seen.
pub fn guessed_odds(percent: Int) -> Odds { Odds { chance: u16(certain * percent / 100), seen: 2 } }

inline fn Odds.learn(edit self, bit: Bool) {
  claim never panics

  chance = Int(@chance)
  rate = Int(learning_rates[@seen])
  rise = ((certain - chance) * rate) >> chance_bits
  fall = (chance * rate) >> chance_bits
  @chance = u16(if bit { chance + rise } else { chance - fall })
  @seen = min(@seen + 1, memory)
}

// The part of a range that stands for true.
inline fn Odds.share_of(self, range: u64) -> u64 {
  claim if range >= min_range { 0 < result < range }

  (range >> chance_bits) * u64(@chance)
}

// `has_carry` is whether `low` has overflowed since the last bytes were written.
pub type Encoder { output: List<u8>, low: u64, range: u64, has_carry: Bool = false }

pub fn Encoder.new() -> Encoder { Encoder { output: [], low: 0, range: u64.max_value() } }

pub fn Encoder.finish(take self) -> List<u8> {
  add_carry(edit @output, @has_carry)
  @output.put_be64(@low)
  @output.shrink_to_fit()
  @output
}

pub Encoder is Coder {
  is_encoder = true

  inline fn bit(edit self, edit odds: Odds, bit: Bool) -> Bool {
    share = odds.share_of(@range)
    @narrow(if bit { 0 } else { share }, if bit { share } else { @range - share })
    odds.learn(bit)
    bit
  }

  inline fn fork(edit self, edit odds: Odds, bit: Bool) -> Bool {
    share = odds.share_of(@range)
    if bit {
      @narrow(0, share)
      odds.learn(true)
      return true
    }

    @narrow(share, @range - share)
    odds.learn(false)
    false
  }

  inline fn raw(edit self, width: RawWidth, value: u32) -> u32 {
    @ensure(u64(value) >> width == 0)
    step = @range >> width
    @narrow(step * value, step)
    value
  }

  fn pick(edit self, weights: [u16], total: Total, index: Size) -> Size {
    @ensure(weights[index] > 0)
    step = @range / total
    @narrow(step * weights[..index].sum(weight => u64(weight)), step * weights[index])
    index
  }

  inline fn point(self) -> u16 { 0 }

  inline fn choose(edit self, start: u16, end: u16) {
    step = @range >> point_bits
    @narrow(step * start, step * (end - start))
  }

  inline fn unit(self, total: Total) -> u64 { @range / total }

  inline fn offer(edit self, unit: u64, start: u32, weight: u16, is_chosen: Bool) -> Bool {
    if not is_chosen or weight == 0 { return false }
    @narrow(unit * start, unit * weight)
    true
  }

  inline fn ensure(self, holds: Bool) {
    if not holds {
      panic("the encoder was given a value that couldn't be decoded")
    }
  }
}

inline fn Encoder.narrow(edit self, start: u64, size: u64) {
  @low = @low +% start
  @has_carry = @has_carry | (@low < start)
  @range = size
  if size < min_range {
    add_carry(edit @output, @has_carry)
    @has_carry = false
    @output.put_be32(u32(@low >> 32))
    @low = @low <<% 32
    @range = size << 32
  }
}

// Adds the bit that overflowed `low` to the bytes that are already written.
inline fn add_carry(edit output: [u8], has_carry: Bool) {
  var at = output.size - 4
  while at >= 0 {
    word = output.load_be32(at) +% u32(has_carry)
    output.store_be32(at, word)
    if word >= u32(has_carry) { return }
    at -= 4
  }
}

// `offset` is how far the coded number is above the bottom of the range.
pub type Decoder { rest: [u8], offset: u64, range: u64 }

pub fn Decoder.new(input: [u8]) -> Decoder {
  offset = input.be64(0) else fail Corrupt {}
  if offset == u64.max_value() { fail Corrupt {} }
  Decoder { rest: input[8..], offset, range: u64.max_value() }
}

// Fails unless the input ends just where its Encoder finished.
pub fn Decoder.finish(self) {
  if @rest.size > 0 or @offset != 0 { fail Corrupt {} }
}

pub Decoder is Coder {
  is_encoder = false

  inline fn bit(edit self, edit odds: Odds, _bit: Bool) -> Bool fails Corrupt {
    share = odds.share_of(@range)
    bit = @offset < share
    @narrow(if bit { 0 } else { share }, if bit { share } else { @range - share })
    odds.learn(bit)
    bit
  }

  inline fn fork(edit self, edit odds: Odds, _bit: Bool) -> Bool fails Corrupt {
    share = odds.share_of(@range)
    if @offset < share {
      @narrow(0, share)
      odds.learn(true)
      return true
    }

    @narrow(share, @range - share)
    odds.learn(false)
    false
  }

  inline fn raw(edit self, width: RawWidth, _value: u32) -> u32 fails Corrupt {
    step = @range >> width
    value = @offset / step
    @ensure(value >> width == 0)
    @narrow(step * value, step)
    u32(value)
  }

  fn pick(edit self, weights: [u16], total: Total, _index: Size) -> Size fails Corrupt {
    step = @range / total
    var start: u64 = 0
    for index, weight in weights {
      size = step * weight
      if @offset - start < size {
        @narrow(start, size)
        return index
      }

      start += size
    }

    fail Corrupt {}
  }

  inline fn point(self) -> u16 fails Corrupt {
    point = @offset / (@range >> point_bits)
    @ensure(point < points)
    u16(point)
  }

  inline fn choose(edit self, start: u16, end: u16) fails Corrupt {
    step = @range >> point_bits
    @narrow(step * start, step * (end - start))
  }

  inline fn unit(self, total: Total) -> u64 { @range / total }

  inline fn offer(edit self, unit: u64, start: u32, weight: u16, _is_chosen: Bool) -> Bool
      fails Corrupt {
    if @offset >= unit * (start + weight) { return false }
    @narrow(unit * start, unit * weight)
    true
  }

  inline fn ensure(self, holds: Bool) fails Corrupt {
    if not holds { fail Corrupt {} }
  }
}

inline fn Decoder.narrow(edit self, start: u64, size: u64) {
  @offset -= start
  @range = size
  if size < min_range {
    word = @rest.be32(0) else fail Corrupt {}
    @rest = @rest[4..]
    @offset = (@offset << 32) | u64(word)
    @range = size << 32
  }
}
