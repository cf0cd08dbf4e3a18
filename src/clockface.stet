// Spells times in decimal, eight digits at a time.
part proofs/clockface

import ./summary { Time }

// Remembers how to spell all but the last eight digits of a time, since those seldom change.
pub type Clockface { high: u64 = 0, digits: [u8; 16] = [0; 16], size: Size = 0 }
  claim @size <= 16 and @digits[..@size] == leading_digits(Int(@high))

pub fn Clockface.new() -> Clockface { Clockface {} }

const hundred_million: u64 = 100_000_000

// Writes a time and a tab, and returns their size. It may spoil the rest of the text's 32 bytes.
pub inline fn Clockface.put(edit self, edit text: [u8], time: Time) -> Size {
  claim result <= text.size and text[..result] == signed_decimal(time) + ['\t']

  high = u64(time) / hundred_million
  if high != @high { @set(high) }
  text[..16].copy_from(@digits)
  size = put_digits(edit text, @size, u64(time) % hundred_million)
  proof joins_digits(time)
  text[size] = '\t'
  size + 1
}

inline fn Clockface.set(edit self, high: u64) {
  claim @high == high

  @high = high
  @size = if high < hundred_million {
    0
  } else {
    put_digits(edit @digits, 0, high / hundred_million)
  }

  if high > 0 {
    @size = put_digits(edit @digits, @size, high % hundred_million)
  }

  proof joins_digits(Int(high))
}

// Writes eight digits, but no leading zeros at the start of the text.
inline fn put_digits(edit text: [u8], at: Size, number: u64) -> Size {
  require number < hundred_million
  claim result <= text.size
  claim text[..result]
    == (old text)[..at]
      + if at == 0 { signed_decimal(Int(number)) } else { eight_digits(Int(number)) }

  digits = digits_of(number)
  skipped = if at == 0 { min(digits.trailing_zeros() / 8, 7) } else { 0 }
  word = (digits | 0x3030_3030_3030_3030) >> (8 * skipped)
  text.store_le64(at, word)
  prove text[at..at + 8 - skipped] == eight_digits(Int(number))[skipped..] by {
    shifts_digits(digits, skipped)
  }

  prove if at == 0 {
    signed_decimal(Int(number)) == eight_digits(Int(number))[skipped..]
  } by {
    counts_zeros(digits, skipped)
    drops_zeros(Int(number), skipped)
  }

  at + 8 - skipped
}

// Splits the number in two, and then each part in two, twice, with the parts side by side in one
// word.
inline fn digits_of(number: u64) -> u64 {
  require number < hundred_million
  claim every k in 0..8 {
    byte_of(result, k) < 10 and byte_of(result, k) + '0' == eight_digits(Int(number))[k]
  }

  (high, low) = (number / 10_000, number % 10_000)
  spec (a, b, c, d) = (high / 100, high % 100, low / 100, low % 100)
  fours = high | (low << 32)
  hundreds = ((fours * 10_486) >> 20) & 0x7F_0000_007F
  proof splits_fours(high, low, fours, hundreds)
  twos = hundreds | ((fours - 100 * hundreds) << 16)
  tens = ((twos * 103) >> 10) & 0x000F_000F_000F_000F
  proof splits_twos(u64(a), u64(b), u64(c), u64(d), twos, tens)
  digits = tens | ((twos - 10 * tens) << 8)
  proof digits_in_pairs(Int(number))
  digits
}

spec fn leading_digits(high: Int) -> [u8] {
  if high == 0 { [] } else { signed_decimal(high) }
}

spec fn eight_digits(n: Int) -> [u8] {
  [
    digit(n / 10_000_000),
    digit(n / 1_000_000),
    digit(n / 100_000),
    digit(n / 10_000),
    digit(n / 1000),
    digit(n / 100),
    digit(n / 10),
    digit(n),
  ]
}

spec fn digit(n: Int) -> u8 { u8(48 + n.floor_mod(10)) }

test "every group of four digits is spelled right" {
  var text = [u8(0); 9]
  for n in 0..10_000 {
    number = u64(n * 10_000 + 9999 - n)
    expect put_digits(edit text, 1, number) == 9 and text[1..] == number.zero_pad(8).bytes
  }
}
