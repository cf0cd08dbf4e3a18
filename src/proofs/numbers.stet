// What coding a number does on either side: how it advances a cursor, and what the model learns.
part of numbers

pub spec fn IndexModel.advance(self, cursor: Cursor, index: u32) -> Cursor {
  opaque

  claim if result.is_valid() { cursor.is_valid() }

  if index < @limit { after_tree(cursor, @forks, @width, index) } else { lost() }
}

pub spec fn IndexModel.after(self, index: u32) -> IndexModel {
  IndexModel { ..self, forks: tree_after(@forks, @width, index) }
}

pub spec fn NumberModel.advance(self, cursor: Cursor, number: Int) -> Cursor {
  opaque

  require 0 <= number <= Int.max_value()
  claim if result.is_valid() { cursor.is_valid() }

  width = u64(number).bit_width()
  after_width = after_tree(cursor, @widths, width_bits, width)
  if width <= 1 { return after_width }
  left = noise_bits(width)
  after_noise(
    after_tree(after_width, @high_bits[width], width - 1 - left, number >> left),
    left,
    number,
  )
}

pub spec fn NumberModel.has_learned(self, before: NumberModel, number: Int) -> Bool {
  opaque

  require 0 <= number <= Int.max_value()

  width = u64(number).bit_width()
  left = noise_bits(width)
  @widths == tree_after(before.widths, width_bits, width) and every k in 0..widths {
    if k == width and width > 1 {
      @high_bits[k] == tree_after(before.high_bits[k], width - 1 - left, number >> left)
    } else {
      @high_bits[k] == before.high_bits[k]
    }
  }
}

pub spec fn NumberModel.after(self, number: Int) -> NumberModel {
  opaque

  require 0 <= number <= Int.max_value()
  claim every other: NumberModel {
    if other.has_learned(self, number) { other == result }
  }

  width = u64(number).bit_width()
  left = noise_bits(width)
  var model = self
  model.widths = overwritten(@widths, tree_after(@widths, width_bits, width))
  if width > 1 {
    model.high_bits[width] = overwritten(
      @high_bits[width],
      tree_after(@high_bits[width], width - 1 - left, number >> left),
    )
  }

  model
}

// Turns a list back into an array.
spec fn overwritten<n>(array: [Odds; n], forks: [Odds]) -> [Odds; n] {
  require forks.size == n
  claim result == forks

  var copied = array
  for k in 0..n {
    invariant copied[..k] == forks[..k]

    copied[k] = forks[k]
  }

  copied
}

spec fn noise_bits(width: Int) -> Int { max(width - 1 - learned_bits, 0) }

spec fn after_noise(cursor: Cursor, width: Int, number: Int) -> Cursor {
  require width >= 0, number >= 0
  claim if result.is_valid() { cursor.is_valid() }

  if width == 0 { return cursor }
  part = min(width, 32)
  after_noise(
    cursor.after_raw(part, (number >> (width - part)) % (1 << part)),
    width - part,
    number,
  )
}

// The fork that a value's lowest `width` bits lead to.
spec fn fork_of(width: Int, value: Int) -> Int {
  require width >= 0, value >= 0
  claim result == (1 << width) + value % (1 << width)

  if width == 0 { 1 } else { 2 * fork_of(width - 1, value / 2) + value % 2 }
}

spec fn tree_after(forks: [Odds], width: Int, value: Int) -> [Odds] {
  require width >= 0, value >= 0
  claim result.size == forks.size

  if width == 0 { return forks }
  (before, fork) = (tree_after(forks, width - 1, value / 2), fork_of(width - 1, value / 2))
  odds = before.get(fork) else return before
  before.with_item_at(fork, odds.after(value % 2 == 1))
}

spec fn after_tree(cursor: Cursor, forks: [Odds], width: Int, value: Int) -> Cursor {
  require width >= 0, value >= 0
  claim if result.is_valid() { cursor.is_valid() }

  if width == 0 { return cursor }
  odds =
    tree_after(forks, width - 1, value / 2).get(fork_of(width - 1, value / 2)) else return lost()
  after_tree(cursor, forks, width - 1, value / 2).after_bit(odds, value % 2 == 1)
}

proof fn reads_high_bits(cursor: Cursor, forks: [Odds], width: Int, value: Int, low: Int) {
  require 0 <= low <= width, value >= 0
  decreases low
  claim if after_tree(cursor, forks, width, value).is_valid() {
    after_tree(cursor, forks, width - low, value >> low).is_valid()
  }

  if low > 0 {
    reads_high_bits(cursor, forks, width - 1, value / 2, low - 1)
  }
}

proof fn has_highest_bit(value: Int, high: Int, low: Int) {
  require 0 <= value <= Int.max_value(), 1 <= high <= learned_bits, low >= 0
  claim if u64(value).bit_width() == 1 + high + low {
    value >> low == (1 << high) + (value >> low) % (1 << high)
  }
}

proof fn masks_low_bits(value: Int, width: Int) {
  require 0 <= value <= Int.max_value(), 0 <= width <= 32
  claim value & ((1 << width) - 1) == value % (1 << width)
}

proof fn splits_bits(value: Int, low: Int, width: Int) {
  require value >= 0, low >= 0, 0 <= width <= 32
  claim value >> low == ((value >> (low + width)) << width) + (value >> low) % (1 << width)
}

proof fn joins_bits(high: Int, low: Int, width: Int) {
  require high >= 0, 0 <= width <= 32, 0 <= low < 1 << width
  claim if high << width <= Int.max_value() { (high << width) | low == (high << width) + low }

  cases width
}
