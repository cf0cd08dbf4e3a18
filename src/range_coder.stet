// An adaptive range coder, with a 64-bit range that's refilled 32 bits at a time.
//
// A model is written once, against Coder, and serves for both directions. Each call is given a
// value and returns one. An Encoder writes the value and returns it. A Decoder ignores it, and
// returns what it reads. So a model that learns only from results learns the same on both sides.
part proofs/range_coder

// The bytes aren't ones that an Encoder could have written.
pub data Corrupt {}

pub trait Coder {
  type Failure

  // Lets a model skip working out a value that would be ignored.
  const is_encoder: Bool

  // Where a Decoder stands. For an Encoder, that's a Decoder of `stream` which has read all that's
  // been coded so far. Each side's claims say that it moves this in the same way.
  spec cursor(self, stream: [u8]) -> Cursor

  // Codes a bit, and adapts the odds to it.
  bit(edit self, edit odds: Odds, bit: Bool) -> Bool fails Self.Failure

  // The same as `bit`, but quicker if the caller is going to branch on the result.
  fork(edit self, edit odds: Odds, bit: Bool) -> Bool fails Self.Failure

  // Codes a number of `width` bits, all of whose values are equally likely.
  raw(edit self, width: RawWidth, value: u32) -> u32 fails Self.Failure

  // Codes an index whose weight isn't 0. `total` is the sum of the weights.
  pick(edit self, weights: [u16], total: Total, index: Size) -> Size fails Self.Failure

  // Returns which of the range's `points` equal parts the coded number is in. An Encoder can't
  // know yet, and returns 0.
  point(self) -> u16 fails Self.Failure

  // Codes the value that those parts from `start` up to `end` stand for.
  choose(edit self, start: u16, end: u16) fails Self.Failure
    proved require start < end <= points

  // Starts a choice among weights that add up to `total`, and returns the unit for `offer`.
  unit(self, total: Total) -> u64

  // Offers each of those weights in turn, where `start` is the sum of the ones before it, until
  // this returns true.
  offer(edit self, unit: u64, start: u32, weight: u16, is_chosen: Bool) -> Bool fails Self.Failure

  // States something that's true of whatever is encoded, and that only corrupt input can break.
  ensure(self, holds: Bool) fails Self.Failure
}

// Whether a call codes some value. An Encoder codes the one that it's given, and a Decoder the one
// that the stream has, which is the one that leaves its cursor valid.
pub spec fn is_coded<C: Coder>(is_given: Bool, is_next: Bool) -> Bool {
  if C.is_encoder { is_given } else { is_next }
}

pub type RawWidth = Int where 0 <= it <= 32
pub type Total = u32 where it > 0

const point_bits = 15
pub const points = 1 << point_bits

const min_range: u64 = 1 << 32
const chance_bits = 16
pub const certain = 1 << chance_bits

// Neither value of a bit is ever ruled out.
type Chance = u16 where it > 0

// The odds are the average of the bits so far, until this many have been seen. After that, old
// bits fade.
const memory = 127
const learning_rates: List<u16> = List.filled_by(memory + 1, seen => u16(certain / (seen + 2)))

// How likely a bit is to be true.
pub type Odds { pub readonly chance: Chance, seen: u8 } where seen <= memory

pub const even_odds = Odds { chance: certain / 2, seen: 0 }
pub const likely_odds = guessed_odds(90)

// Odds that start from a guess, which counts for as much as three bits that were seen.
pub fn guessed_odds(percent: Int) -> Odds { Odds { chance: u16(certain * percent / 100), seen: 2 } }

inline fn Odds.learn(edit self, bit: Bool) {
  claim never panics

  chance = Int(@chance)
  rate = Int(learning_rates[@seen])
  rise = ((certain - chance) * rate) >> chance_bits
  fall = (chance * rate) >> chance_bits
  @chance = u16(if bit { chance + rise } else { chance - fall })
  @seen = min(@seen + 1, memory)
}

// The part of a range that stands for true.
inline fn Odds.share_of(self, range: u64) -> u64 {
  claim if range >= min_range { 0 < result < range }

  (range >> chance_bits) * u64(@chance)
}

pub fn Odds.after(self, bit: Bool) -> Odds {
  claim never panics

  var odds = self
  odds.learn(bit)
  odds
}

// A Decoder's state, for claims. It's `lost` once it has been asked to read a value that the stream
// doesn't have next.
pub spec data Cursor { rest: List<u8>, offset: Int, range: Int }

pub spec fn lost() -> Cursor { Cursor { rest: [], offset: 0, range: 0 } }

pub spec fn Cursor.is_valid(self) -> Bool { 0 <= @offset < @range and @range >= min_range }

pub spec fn Cursor.after_bit(self, odds: Odds, bit: Bool) -> Cursor {
  opaque

  claim if result.is_valid() { @is_valid() }

  share = @range / certain * odds.chance
  if bit { @after(0, share) } else { @after(share, @range - share) }
}

pub spec fn Cursor.after_raw(self, width: RawWidth, value: Int) -> Cursor {
  opaque

  claim if result.is_valid() { @is_valid() }

  step = @range >> width
  if 0 <= value < 1 << width { @after(step * value, step) } else { lost() }
}

pub spec fn Cursor.after_pick(self, weights: [u16], total: Int, index: Int) -> Cursor {
  claim if result.is_valid() { @is_valid() }

  if total <= 0 or not (0 <= index < weights.size) { return lost() }
  step = @range / total
  @after(step * weights[..index].sum(), step * weights[index])
}

pub spec fn Cursor.after_choice(self, start: Int, end: Int) -> Cursor {
  opaque

  claim if result.is_valid() { @is_valid() }

  step = @range / points
  @after(step * start, step * (end - start))
}

// Reads the value that a part of the range stands for.
pub spec fn Cursor.after(self, start: Int, size: Int) -> Cursor {
  opaque

  claim if result.is_valid() { @is_valid() and start <= @offset < start + size }

  if not (@is_valid() and start <= @offset < start + size) { return lost() }
  if size >= min_range {
    return Cursor { rest: @rest, offset: @offset - start, range: size }
  }

  if @rest.size < 4 { return lost() }
  Cursor {
    rest: @rest[4..],
    offset: ((@offset - start) << 32) + word_at(@rest, 0),
    range: size << 32,
  }
}

// `has_carry` is whether `low` has overflowed since the last bytes were written.
pub type Encoder { output: List<u8>, low: u64, range: u64, has_carry: Bool = false }
  claim @range >= min_range and @output.size % 4 == 0
  // There's never a second carry, or one that runs off the start of the output.
  claim (Int(@has_carry) << 64) + Int(@low) + Int(@range)
    <= min(headroom(@output, @output.size) + 1, 2) << 64

pub fn Encoder.new() -> Encoder { Encoder { output: [], low: 0, range: u64.max_value() } }

pub fn Encoder.finish(take self) -> List<u8> {
  // The bytes have all that was coded, and nothing after it.
  claim @cursor(result) == Cursor { rest: [], offset: 0, range: Int(@range) }

  add_carry(edit @output, @has_carry)
  spec carried = @output
  @output.put_be64(@low)
  proof same_words(carried, @output, carried.size)
  @output.shrink_to_fit()
  @output
}

pub Encoder is Coder {
  is_encoder = true

  spec fn cursor(self, stream: [u8]) -> Cursor {
    opaque

    claim if result.is_valid() { result.range == @range }

    read = @output.size + 8
    bottom = ((words(@output, @output.size) + Int(@has_carry)) << 64) + Int(@low)
    offset = words(stream, read) - bottom
    if read > stream.size or not (0 <= offset < @range) { return lost() }
    Cursor { rest: stream[read..], offset, range: Int(@range) }
  }

  inline fn bit(edit self, edit odds: Odds, bit: Bool) -> Bool {
    claim result == bit and odds == (old odds).after(bit)
    claim every stream: List<u8> {
      @cursor(stream) == (old self).cursor(stream).after_bit(old odds, bit)
    }

    share = odds.share_of(@range)
    @narrow(if bit { 0 } else { share }, if bit { share } else { @range - share })
    odds.learn(bit)
    bit
  }

  inline fn fork(edit self, edit odds: Odds, bit: Bool) -> Bool {
    claim result == bit and odds == (old odds).after(bit)
    claim every stream: List<u8> {
      @cursor(stream) == (old self).cursor(stream).after_bit(old odds, bit)
    }

    share = odds.share_of(@range)
    if bit {
      @narrow(0, share)
      odds.learn(true)
      return true
    }

    @narrow(share, @range - share)
    odds.learn(false)
    false
  }

  inline fn raw(edit self, width: RawWidth, value: u32) -> u32 {
    claim result == value
    claim every stream: List<u8> {
      @cursor(stream) == (old self).cursor(stream).after_raw(width, value)
    }

    @ensure(u64(value) >> width == 0)
    step = @range >> width
    @narrow(step * value, step)
    value
  }

  fn pick(edit self, weights: [u16], total: Total, index: Size) -> Size {
    claim result == index
    claim every stream: List<u8> {
      @cursor(stream) == (old self).cursor(stream).after_pick(weights, total, index)
    }

    @ensure(weights[index] > 0)
    step = @range / total
    @narrow_checked(step * weights[..index].sum(weight => u64(weight)), step * weights[index])
    index
  }

  inline fn point(self) -> u16 { 0 }

  inline fn choose(edit self, start: u16, end: u16) {
    claim every stream: List<u8> {
      @cursor(stream) == (old self).cursor(stream).after_choice(start, end)
    }

    step = @range >> point_bits
    @narrow(step * start, step * (end - start))
  }

  inline fn unit(self, total: Total) -> u64 { @range / total }

  inline fn offer(edit self, unit: u64, start: u32, weight: u16, is_chosen: Bool) -> Bool {
    if not is_chosen or weight == 0 { return false }
    @narrow_checked(unit * start, unit * weight)
    true
  }

  inline fn ensure(self, holds: Bool) {
    if not holds {
      panic("the encoder was given a value that couldn't be decoded")
    }
  }
}

// If a model's weights came to more than their total, the archive couldn't be read.
inline fn Encoder.narrow_checked(edit self, start: u64, size: u64) {
  @ensure(size > 0 and start + size <= @range)
  @narrow(start, size)
}

inline fn Encoder.narrow(edit self, start: u64, size: u64) {
  proved require size > 0 and start + size <= @range
  claim every stream: List<u8> {
    @cursor(stream) == (old self).cursor(stream).after(Int(start), Int(size))
  } by {
    unfold words(stream, old @output.size + 12) 1
  }

  @low = @low +% start
  @has_carry = @has_carry | (@low < start)
  @range = size
  if size < min_range {
    add_carry(edit @output, @has_carry)
    @has_carry = false
    spec carried = @output
    @output.put_be32(u32(@low >> 32))
    spec sum = @low
    @low = @low <<% 32
    prove (Int(sum >> 32) << 64) + Int(@low) == Int(sum) << 32
    prove words(@output, @output.size) == (words(carried, carried.size) << 32) + Int(sum >> 32)
    @range = size << 32
  }
}

// Adds the bit that overflowed `low` to the bytes that are already written.
inline fn add_carry(edit output: [u8], has_carry: Bool) {
  proved require output.size % 4 == 0 and Int(has_carry) <= headroom(output, output.size)
  claim words(output, output.size) == words(old output, output.size) + Int(has_carry)
  claim headroom(output, output.size) == headroom(old output, output.size) - Int(has_carry)

  var at = output.size - 4
  while at >= 0 {
    invariant -4 <= at <= output.size - 4 and at % 4 == 0 and (has_carry or at == output.size - 4)
    invariant output[..at + 4] == (old output)[..at + 4]
      and Int(has_carry) <= headroom(old output, at + 4)
    invariant every k in at + 4..output.size { (old output)[k] == 255 and output[k] == 0 }

    word = output.load_be32(at) +% u32(has_carry)
    output.store_be32(at, word)
    proof if word >= u32(has_carry) { carries(old output, output, at, output.size, Int(has_carry)) }
    if word >= u32(has_carry) { return }
    at -= 4
  }
}

// `offset` is how far the coded number is above the bottom of the range.
pub type Decoder { rest: [u8], offset: u64, range: u64 }

pub fn Decoder.new(input: [u8]) -> Decoder {
  claim if Encoder.new().cursor(input).is_valid() {
    succeeds and result.cursor(input) == Encoder.new().cursor(input)
  }

  offset = input.be64(0) else fail Corrupt {}
  if offset == u64.max_value() { fail Corrupt {} }
  Decoder { rest: input[8..], offset, range: u64.max_value() }
}

// Fails unless the input ends just where its Encoder finished.
pub fn Decoder.finish(self) {
  if @rest.size > 0 or @offset != 0 { fail Corrupt {} }
}

pub Decoder is Coder {
  is_encoder = false

  spec fn cursor(self, _stream: [u8]) -> Cursor {
    Cursor { rest: @rest, offset: Int(@offset), range: Int(@range) }
  }

  inline fn bit(edit self, edit odds: Odds, _bit: Bool) -> Bool fails Corrupt {
    claim every written: Bool {
      next = (old self).cursor([]).after_bit(old odds, written)
      if next.is_valid() {
        succeeds and result == written and odds == (old odds).after(written) and @cursor([]) == next
      }
    }

    share = odds.share_of(@range)
    bit = @offset < share
    @narrow(if bit { 0 } else { share }, if bit { share } else { @range - share })
    odds.learn(bit)
    bit
  }

  inline fn fork(edit self, edit odds: Odds, _bit: Bool) -> Bool fails Corrupt {
    claim every written: Bool {
      next = (old self).cursor([]).after_bit(old odds, written)
      if next.is_valid() {
        succeeds and result == written and odds == (old odds).after(written) and @cursor([]) == next
      }
    }

    share = odds.share_of(@range)
    if @offset < share {
      @narrow(0, share)
      odds.learn(true)
      return true
    }

    @narrow(share, @range - share)
    odds.learn(false)
    false
  }

  inline fn raw(edit self, width: RawWidth, _value: u32) -> u32 fails Corrupt {
    claim every written: u32 {
      next = (old self).cursor([]).after_raw(width, written)
      if next.is_valid() { succeeds and result == written and @cursor([]) == next }
    }

    step = @range >> width
    value = @offset / step
    @ensure(value >> width == 0)
    @narrow(step * value, step)
    u32(value)
  }

  fn pick(edit self, weights: [u16], total: Total, _index: Size) -> Size fails Corrupt {
    claim every written: Size {
      next = (old self).cursor([]).after_pick(weights, total, written)
      if next.is_valid() { succeeds and result == written and @cursor([]) == next }
    }

    step = @range / total
    var start: u64 = 0
    for index, weight in weights {
      invariant start == step * weights[..index].sum() and self == old self
      invariant every passed in 0..index {
        not @cursor([]).after_pick(weights, total, passed).is_valid()
      }

      prove every later in index + 1..weights.size {
        step * weights[..later].sum() >= start + step * weight
      }

      size = step * weight
      if @offset - start < size {
        @narrow(start, size)
        return index
      }

      start += size
    }

    fail Corrupt {}
  }

  inline fn point(self) -> u16 fails Corrupt {
    claim every end in 0..=points {
      every start in 0..end {
        if @cursor([]).after_choice(start, end).is_valid() { succeeds and start <= result < end }
      }
    }

    point = @offset / (@range >> point_bits)
    @ensure(point < points)
    u16(point)
  }

  inline fn choose(edit self, start: u16, end: u16) fails Corrupt {
    spec next = (old self).cursor([]).after_choice(start, end)
    claim if next.is_valid() { succeeds and @cursor([]) == next }

    step = @range >> point_bits
    @narrow(step * start, step * (end - start))
  }

  inline fn unit(self, total: Total) -> u64 { @range / total }

  inline fn offer(edit self, unit: u64, start: u32, weight: u16, _is_chosen: Bool) -> Bool
      fails Corrupt {
    if @offset >= unit * (start + weight) { return false }
    @narrow(unit * start, unit * weight)
    true
  }

  inline fn ensure(self, holds: Bool) fails Corrupt {
    if not holds { fail Corrupt {} }
  }
}

inline fn Decoder.narrow(edit self, start: u64, size: u64) {
  spec next = (old self).cursor([]).after(Int(start), Int(size))
  claim if next.is_valid() { succeeds and @cursor([]) == next }

  @offset -= start
  @range = size
  if size < min_range {
    word = @rest.be32(0) else fail Corrupt {}
    @rest = @rest[4..]
    @offset = (@offset << 32) | u64(word)
    @range = size << 32
  }
}
