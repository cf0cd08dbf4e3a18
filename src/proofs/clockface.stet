// Why the parts of a word never run into each other, and why their digits spell the number.
part of clockface

proof fn splits_fours(high: u64, low: u64, fours: u64, hundreds: u64) {
  require high < 10_000, low < 10_000, fours == high | (low <<% 32)
  require hundreds == ((fours *% 10_486) >> 20) & 0x7F_0000_007F
  claim hundreds == high / 100 + ((low / 100) << 32)
  claim hundreds | ((fours -% 100 *% hundreds) <<% 16)
    == high / 100 + ((high % 100) << 16) + ((low / 100) << 32) + ((low % 100) << 48)

  prove fours == high + (low << 32)
  prove fours *% 10_486 == high * 10_486 + ((low * 10_486) << 32)
  prove (high * 10_486) >> 20 == high / 100
  prove (low * 10_486) >> 20 == low / 100
  prove fours -% 100 *% hundreds == high % 100 + ((low % 100) << 32)
}

proof fn splits_twos(a: u64, b: u64, c: u64, d: u64, twos: u64, tens: u64) {
  require a < 100, b < 100, c < 100, d < 100, twos == a + (b << 16) + (c << 32) + (d << 48)
  require tens == ((twos *% 103) >> 10) & 0x000F_000F_000F_000F

  spec digits = tens | ((twos -% 10 *% tens) <<% 8)
  claim every k in 0..8 {
    byte_of(digits, k) == [a / 10, a % 10, b / 10, b % 10, c / 10, c % 10, d / 10, d % 10][k]
  }
}

proof fn digits_in_pairs(n: Int) {
  require 0 <= n < hundred_million

  spec (a, b, c, d) = (n / 10_000 / 100, n / 10_000 % 100, n % 10_000 / 100, n % 10_000 % 100)
  claim every k in 0..8 {
    eight_digits(n)[k] == 48 + [a / 10, a % 10, b / 10, b % 10, c / 10, c % 10, d / 10, d % 10][k]
  }
}

proof fn shifts_digits(digits: u64, skipped: Int) {
  require 0 <= skipped <= 7, every k in 0..8 { byte_of(digits, k) < 10 }
  claim every k in 0..8 - skipped {
    byte_of((digits | 0x3030_3030_3030_3030) >> (8 * skipped), k)
      == byte_of(digits, k + skipped) + '0'
  }
}

proof fn counts_zeros(digits: u64, zeros: Int) {
  require zeros == min(digits.trailing_zeros() / 8, 7)
  claim every k in 0..zeros { byte_of(digits, k) == 0 }
  claim zeros == 7 or byte_of(digits, zeros) != 0
}

proof fn drops_zeros(n: Int, zeros: Int) {
  require 0 <= n < hundred_million and 0 <= zeros <= 7
  require every k in 0..zeros { eight_digits(n)[k] == '0' }
  require zeros == 7 or eight_digits(n)[zeros] != '0'
  claim signed_decimal(n) == eight_digits(n)[zeros..]

  unfold decimal(n) 9
  cases zeros
}

proof fn joins_digits(n: Int) {
  require n >= 0
  claim if n >= hundred_million {
    signed_decimal(n) == signed_decimal(n / 100_000_000) + eight_digits(n % 100_000_000)
  }

  unfold decimal(n) 9
}
