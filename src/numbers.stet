// Adaptive models for numbers.
import ./range_coder { Coder, Odds, even_odds }

// Learns how often each number below `limit` comes up. It's a binary tree, with odds at each fork.
pub type IndexModel { limit: u32, width: Size, forks: List<Odds> }

pub fn IndexModel.new(limit: u32) -> IndexModel {
  width = if limit == 0 { 0 } else { u64(limit - 1).bit_width() }
  IndexModel { limit, width, forks: List.filled(1 << width, even_odds) }
}

pub fn IndexModel.code<C: Coder>(edit self, edit coder: C, index: u32) -> u32 {
  coded = code_tree(edit coder, edit @forks, @width, index)
  coder.ensure(coded < @limit)
  u32(coded)
}

const width_bits = 6
const widths = 1 << width_bits
const learned_bits = 3

// Learns roughly how large numbers are: their width, and the few bits after the highest. The lower
// bits are taken to be noise.
pub type NumberModel { widths: [Odds; widths], high_bits: [[Odds; 1 << learned_bits]; widths] }

pub fn NumberModel.new() -> NumberModel {
  NumberModel { widths: [even_odds; widths], high_bits: [[even_odds; 1 << learned_bits]; widths] }
}

pub inline fn NumberModel.code<C: Coder>(edit self, edit coder: C, number: Int) -> Int {
  require number >= 0

  width = code_tree(edit coder, edit @widths, width_bits, u64(number).bit_width())
  if width <= 1 { return width }

  high_width = min(width - 1, learned_bits)
  var left = width - 1 - high_width
  high = code_tree(edit coder, edit @high_bits[width], high_width, number >> left)
  var coded = (1 << high_width) | high
  while left > 0 {
    part_width = min(left, 32)
    left -= part_width
    part = coder.raw(part_width, u32((number >> left) & ((1 << part_width) - 1)))
    coded = (coded << part_width) | Int(part)
  }

  coded
}

// Codes the lowest `width` bits of the value, highest first, each by the bits before it.
inline fn code_tree<C: Coder>(edit coder: C, edit forks: [Odds], width: Size, value: Int) -> Int {
  var fork = 1
  for place in reverse 0..width {
    fork = 2 * fork + Int(coder.bit(edit forks[fork], (value >> place) & 1 == 1))
  }

  fork - (1 << width)
}
