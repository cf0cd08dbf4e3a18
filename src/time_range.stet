// Chooses the samples to unpack, and the blocks that can be skipped.
import time as times
import ./version1/batch { Batch }
import ./summary { Summary, Time }

// It includes `from` but not `to`, so that ranges which meet have no sample in common.
pub data TimeRange { from: Time = 0, to: Time? = none }

pub fn TimeRange.has(self, time: Time) -> Bool {
  claim result == (time >= @from and not (@to is some(to) and time >= to))

  @from <= time and @ends_after(time)
}

pub fn TimeRange.overlaps(self, summary: Summary) -> Bool {
  claim result or @misses(summary)

  @from <= summary.latest and @ends_after(summary.earliest)
}

// Whether the range has none of the times that a summary covers.
pub spec fn TimeRange.misses(self, summary: Summary) -> Bool {
  every time: Time {
    if summary.earliest <= time <= summary.latest { not @has(time) }
  }
}

fn TimeRange.ends_after(self, time: Time) -> Bool {
  if @to is some(to) { time < to } else { true }
}

// This holds for a block or a segment of either version.
pub proof fn skipping_loses_no_time(range: TimeRange, summary: Summary, time: Time) {
  claim if summary.earliest <= time <= summary.latest and range.has(time) {
    range.overlaps(summary)
  }
}

pub proof fn skipping_loses_no_sample(range: TimeRange, batch: Batch) {
  claim if batch.summary() returns summary {
    range.overlaps(summary) or every sample in batch.samples { not range.has(sample.time) }
  }
}

// Someone who unpacks a recording in two parts gets each sample exactly once.
pub proof fn parts_share_no_sample(split: Time, time: Time) {
  claim TimeRange { to: split }.has(time) != TimeRange { from: split }.has(time)
}

// The times that a command reads: a range, and perhaps a base to compare it with.
pub data Windows { range: TimeRange, base: TimeRange? = none }

pub fn Windows.overlaps(self, summary: Summary) -> Bool {
  claim result or @misses(summary)

  @range.overlaps(summary) or (@base is some(base) and base.overlaps(summary))
}

pub spec fn Windows.misses(self, summary: Summary) -> Bool {
  @range.misses(summary) and if @base is some(base) { base.misses(summary) } else { true }
}

// An end of a range, as someone types it: a number, or a timestamp that stands for its nanoseconds
// since 1970.
pub data Bound { time: Time }

pub Bound is Shown, FromText {
  misfit = "must be a whole number, or a time from 1970 to 2262 such as 2027-01-08T05:00:00Z"

  fn text(self) -> Text { "{@time}" }

  fn read(text: Str) -> Bound? {
    if text.parse_digits(10) is some(number) { return Bound { time: number } }
    timestamp = times.Timestamp.parse(text) catch _ { return none }
    (seconds, nanos) = timestamp.to_parts()
    Bound { time: try Time.of(i128(seconds) * 1_000_000_000 + nanos) }
  }
}

test "a bound is a number or a timestamp" {
  expect Bound.read("1500")?.time == 1500
  expect Bound.read("1970-01-01T01:00:02.000000003+01:00")?.time == 2_000_000_003
  expect Bound.read(each("", "-1", "noon", "1969-12-31T23:59:59Z", "2263-01-01T00:00:00Z")) is none
}

test "a range has its start and not its end" {
  range = TimeRange { from: 10, to: 20 }
  expect [9, 10, 19, 20].map(time => range.has(time)) == [false, true, true, false]
  expect TimeRange {}.has(0) and TimeRange {}.has(Int.max_value())
}

test "a block between two windows is skipped" {
  windows = Windows { range: TimeRange { from: 21 }, base: TimeRange { to: 10 } }
  blocks = [(9, 20), (10, 20), (10, 21)].map(((earliest, latest)) => Summary {
    ..Batch {}.summary(),
    earliest,
    latest,
  })

  expect blocks.map(summary => windows.overlaps(summary)) == [true, false, true]
}

test "a block just outside the range is skipped" {
  summary = Summary { ..Batch {}.summary(), earliest: 10, latest: 20 }
  expect TimeRange { from: 20 }.overlaps(summary) and not TimeRange { from: 21 }.overlaps(summary)
  expect TimeRange { to: 11 }.overlaps(summary) and not TimeRange { to: 10 }.overlaps(summary)
}
