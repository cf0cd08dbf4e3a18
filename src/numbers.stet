// Adaptive models for numbers.
part proofs/numbers

import ./range_coder { Coder, Cursor, Odds, even_odds, is_coded, lost }

// Learns how often each number below `limit` comes up. It's a binary tree, with odds at each fork.
pub type IndexModel { pub readonly limit: u32, width: Size, forks: List<Odds> }
  claim @width <= 32 and @limit <= 1 << @width

pub fn IndexModel.new(limit: u32) -> IndexModel {
  width = if limit == 0 { 0 } else { u64(limit - 1).bit_width() }
  IndexModel { limit, width, forks: List.filled(1 << width, even_odds) }
}

pub fn IndexModel.code<C: Coder>(edit self, edit coder: C, index: u32) -> u32 {
  claim every stream: List<u8> {
    every value: u32 {
      next = (old self).advance((old coder).cursor(stream), value)
      if is_coded<C>(value == index and index < @limit, next.is_valid()) {
        succeeds
          and result == value
          and coder.cursor(stream) == next
          and self == (old self).after(value)
      }
    }
  }

  coded = code_tree(edit coder, edit @forks, @width, index)
  coder.ensure(coded < @limit)
  u32(coded)
}

const width_bits = 6
const widths = 1 << width_bits
const learned_bits = 3

// Learns roughly how large numbers are: their width, and the few bits after the highest. The lower
// bits are taken to be noise.
pub type NumberModel { widths: [Odds; widths], high_bits: [[Odds; 1 << learned_bits]; widths] }

pub fn NumberModel.new() -> NumberModel {
  NumberModel { widths: [even_odds; widths], high_bits: [[even_odds; 1 << learned_bits]; widths] }
}

// This isn't inline, since version 1's decoder then copies the whole model at each call.
pub fn NumberModel.code<C: Coder>(edit self, edit coder: C, number: Int) -> Int {
  require number >= 0

  // A decoder reads what the encoder wrote, and learns the same from it.
  claim every stream: List<u8> {
    every value in 0..=Int.max_value() {
      next = (old self).advance((old coder).cursor(stream), value)
      if is_coded<C>(value == number, next.is_valid()) {
        succeeds
          and result == value
          and coder.cursor(stream) == next
          and @has_learned(old self, value)
      }
    }
  }

  width = code_tree(edit coder, edit @widths, width_bits, u64(number).bit_width())
  prove every stream: List<u8> {
    every value in 0..=Int.max_value() {
      if is_coded<C>(
        value == number,
        (old self).advance((old coder).cursor(stream), value).is_valid(),
      ) {
        width == u64(value).bit_width()
          and coder.cursor(stream)
            == after_tree((old coder).cursor(stream), old @widths, width_bits, width)
          and @widths == tree_after(old @widths, width_bits, width)
      }
    }
  } by {
    unfold (old self).advance((old coder).cursor(stream), value) 1
  }

  if width <= 1 { return width }

  high_width = min(width - 1, learned_bits)
  var left = width - 1 - high_width
  high = code_tree(edit coder, edit @high_bits[width], high_width, number >> left)
  var coded = (1 << high_width) | high
  prove coded == (1 << high_width) + high
  prove every stream: List<u8> {
    every value in 0..=Int.max_value() {
      next = (old self).advance((old coder).cursor(stream), value)
      if is_coded<C>(value == number, next.is_valid()) {
        coded == value >> left
          and after_noise(coder.cursor(stream), left, value) == next
          and @has_learned(old self, value)
      }
    }
  } by {
    unfold (old self).advance((old coder).cursor(stream), value) 1
    unfold @has_learned(old self, value) 1
    has_highest_bit(value, high_width, left)
  }

  while left > 0 {
    invariant 0 <= left <= 60 and coded >= 0
    invariant every stream: List<u8> {
      every value in 0..=Int.max_value() {
        next = (old self).advance((old coder).cursor(stream), value)
        if is_coded<C>(value == number, next.is_valid()) {
          coded == value >> left and after_noise(coder.cursor(stream), left, value) == next
        }
      }
    }

    part_width = min(left, 32)
    left -= part_width
    prove (number >> left) & ((1 << part_width) - 1) == (number >> left) % (1 << part_width) by {
      masks_low_bits(number >> left, part_width)
    }

    prove every stream: List<u8> {
      every value in 0..=Int.max_value() {
        next = (old self).advance((old coder).cursor(stream), value)
        bits = (value >> left) % (1 << part_width)
        if is_coded<C>(value == number, next.is_valid()) {
          0 <= bits <= u32.max_value()
            and value >> left == (coded << part_width) + bits
            and after_noise(coder.cursor(stream).after_raw(part_width, bits), left, value) == next
        }
      }
    } by {
      splits_bits(value, left, part_width)
    }

    part = coder.raw(part_width, u32((number >> left) & ((1 << part_width) - 1)))
    proof joins_bits(coded, part, part_width)
    coded = (coded << part_width) | Int(part)
  }

  coded
}

// Codes the lowest `width` bits of the value, highest first, each by the bits before it.
inline fn code_tree<C: Coder>(edit coder: C, edit forks: [Odds], width: Size, value: Int) -> Int {
  proved require value >= 0 and width <= 32
  claim if succeeds { 0 <= result < 1 << width }
  claim every stream: List<u8> {
    every wanted in 0..=Int.max_value() {
      next = after_tree((old coder).cursor(stream), old forks, width, wanted)
      if is_coded<C>(wanted == value, next.is_valid()) {
        succeeds
          and result == wanted % (1 << width)
          and coder.cursor(stream) == next
          and forks == tree_after(old forks, width, wanted)
      }
    }
  }

  var fork = 1
  for place in reverse 0..width {
    invariant 1 << (width - place) <= fork < 2 << (width - place)
    invariant every stream: List<u8> {
      every wanted in 0..=Int.max_value() {
        start = (old coder).cursor(stream)
        if is_coded<C>(wanted == value, after_tree(start, old forks, width, wanted).is_valid()) {
          fork == fork_of(width - place, wanted >> place)
            and forks == tree_after(old forks, width - place, wanted >> place)
            and coder.cursor(stream) == after_tree(start, old forks, width - place, wanted >> place)
        }
      }
    }

    prove every stream: List<u8> {
      every wanted in 0..=Int.max_value() {
        (wanted >> place) / 2 == wanted >> (place + 1)
          and if after_tree((old coder).cursor(stream), old forks, width, wanted).is_valid() {
            after_tree((old coder).cursor(stream), old forks, width - place, wanted >> place)
              .is_valid()
          }
      }
    } by {
      reads_high_bits((old coder).cursor(stream), old forks, width, wanted, place)
    }

    fork = 2 * fork + Int(coder.bit(edit forks[fork], (value >> place) & 1 == 1))
  }

  fork - (1 << width)
}
