// Shares of a window's samples. They're kept as exact fractions, and only rounded to be shown.
import ./tally { Counts }

// The range's share, as a percentage with one decimal.
pub fn share_text(counts: Counts, samples: Counts) -> Text {
  decimal(tenths(counts.range, whole(samples.range)))
}

// The range's share minus the base's, in percentage points and with a sign.
pub fn change_text(counts: Counts, samples: Counts) -> Text {
  rounded = tenths(change(counts, samples), whole(samples.range) * whole(samples.base))
  (if rounded < 0 { "-" } else { "+" }) + decimal(rounded.abs())
}

// The numerator of that difference. Its denominator only depends on `samples`, so this can rank it.
pub fn change(counts: Counts, samples: Counts) -> i128 {
  counts.range * whole(samples.base) - counts.base * whole(samples.range)
}

// A share's denominator. A window with no samples has only counts of zero, so its shares are zero.
fn whole(samples: Size) -> i128 { max(samples, 1) }

// A fraction in tenths of a percent.
fn tenths(numerator: i128, denominator: i128) -> i128 {
  require denominator > 0

  // It's the nearest, and a half goes away from zero.
  spec twice_error = 2 * (result * denominator - 1000 * numerator)
  claim if numerator >= 0 {
    -denominator < twice_error <= denominator
  } else {
    -denominator <= twice_error < denominator
  }

  numerator.sign() * ((2000 * numerator.abs() + denominator) / (2 * denominator))
}

fn decimal(tenths: i128) -> Text { "{tenths / 10}.{tenths % 10}" }
