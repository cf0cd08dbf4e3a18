// Chooses the samples to unpack, and the blocks that can be skipped.
import ./batch { Batch, Summary, Time }

// It includes `from` but not `to`, so that ranges which meet have no sample in common.
pub data TimeRange { from: Time = 0, to: Time? = none }

pub fn TimeRange.has(self, time: Time) -> Bool { @from <= time and @ends_after(time) }

pub fn TimeRange.overlaps(self, summary: Summary) -> Bool {
  @from <= summary.latest and @ends_after(summary.earliest)
}

fn TimeRange.ends_after(self, time: Time) -> Bool {
  if @to is some(to) { time < to } else { true }
}

pub proof fn skipping_loses_no_sample(range: TimeRange, batch: Batch) {
  claim if batch.summary() returns summary {
    range.overlaps(summary) or every sample in batch.samples { not range.has(sample.time) }
  }
}

// Someone who unpacks a recording in two parts gets each sample exactly once.
pub proof fn parts_share_no_sample(split: Time, time: Time) {
  claim TimeRange { to: split }.has(time) != TimeRange { from: split }.has(time)
}

test "a range has its start and not its end" {
  range = TimeRange { from: 10, to: 20 }
  expect [9, 10, 19, 20].map(time => range.has(time)) == [false, true, true, false]
  expect TimeRange {}.has(0) and TimeRange {}.has(Int.max_value())
}

test "a block just outside the range is skipped" {
  summary = Summary { ..Batch {}.summary(), earliest: 10, latest: 20 }
  expect TimeRange { from: 20 }.overlaps(summary) and not TimeRange { from: 21 }.overlaps(summary)
  expect TimeRange { to: 11 }.overlaps(summary) and not TimeRange { to: 10 }.overlaps(summary)
}
