// Chooses the samples to unpack, and the blocks that can be skipped.
import time as times
import ./summary { Summary, Time }

// It includes `from` but not `to`, so that ranges which meet have no sample in common.
pub data TimeRange { from: Time = 0, to: Time? = none }

pub fn TimeRange.has(self, time: Time) -> Bool {
  claim result == (time >= @from and not (@to is some(to) and time >= to))

  @from <= time and @ends_after(time)
}

pub fn TimeRange.overlaps(self, summary: Summary) -> Bool {
  claim result or @misses(summary)

  @from <= summary.latest and @ends_after(summary.earliest)
}

// Whether the range has none of the times that a summary covers.
pub spec fn TimeRange.misses(self, summary: Summary) -> Bool {
  every time: Time {
    if summary.earliest <= time <= summary.latest { not @has(time) }
  }
}

fn TimeRange.ends_after(self, time: Time) -> Bool {
  if @to is some(to) { time < to } else { true }
}

// This holds for a block or a segment of either version.
pub proof fn skipping_loses_no_time(range: TimeRange, summary: Summary, time: Time) {
  claim if summary.earliest <= time <= summary.latest and range.has(time) {
    range.overlaps(summary)
  }
}

// Someone who unpacks a recording in two parts gets each sample exactly once.
pub proof fn parts_share_no_sample(split: Time, time: Time) {
  claim TimeRange { to: split }.has(time) != TimeRange { from: split }.has(time)
}

// The times that a command reads: a range, and perhaps a base to compare it with.
pub data Windows { range: TimeRange, base: TimeRange? = none }

pub fn Windows.overlaps(self, summary: Summary) -> Bool {
  claim result or @misses(summary)

  @range.overlaps(summary) or (@base is some(base) and base.overlaps(summary))
}

pub spec fn Windows.misses(self, summary: Summary) -> Bool {
  @range.misses(summary) and if @base is some(base) { base.misses(summary) } else { true }
}

// An end of a range, as someone types it: a number, or a timestamp that stands for its nanoseconds
// since 1970.
pub data Bound { time: Time }

pub Bound is Shown, FromText {
  misfit = "must be a whole number, or a time from 1970 to 2262 such as 2027-01-08T05:00:00Z"

  fn text(self) -> Text { "{@time}" }

  fn read(text: Str) -> Bound? {
    if text.parse_digits(10) is some(number) { return Bound { time: number } }
    timestamp = times.Timestamp.parse(text) catch _ { return none }
    (seconds, nanos) = timestamp.to_parts()
    Bound { time: try Time.of(i128(seconds) * 1_000_000_000 + nanos) }
  }
}
