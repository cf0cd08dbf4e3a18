test "a bound is a number or a timestamp" {
  expect Bound.read("1500")?.time == 1500
  expect Bound.read("1970-01-01T01:00:02.000000003+01:00")?.time == 2_000_000_003
  expect Bound.read(each("", "-1", "noon", "1969-12-31T23:59:59Z", "2263-01-01T00:00:00Z")) is none
}

test "a range has its start and not its end" {
  range = TimeRange { from: 10, to: 20 }
  expect [9, 10, 19, 20].map(time => range.has(time)) == [false, true, true, false]
  expect TimeRange {}.has(0) and TimeRange {}.has(Int.max_value())
}

fn spanning(earliest: Time, latest: Time) -> Summary {
  Summary { earliest, latest, samples: 0, calls: 0, name_bytes: 0, digest: 0 }
}

test "a block between two windows is skipped" {
  windows = Windows { range: TimeRange { from: 21 }, base: TimeRange { to: 10 } }
  blocks = [spanning(9, 20), spanning(10, 20), spanning(10, 21)]
  expect blocks.map(summary => windows.overlaps(summary)) == [true, false, true]
}

test "a block just outside the range is skipped" {
  summary = spanning(10, 20)
  expect TimeRange { from: 20 }.overlaps(summary) and not TimeRange { from: 21 }.overlaps(summary)
  expect TimeRange { to: 11 }.overlaps(summary) and not TimeRange { to: 10 }.overlaps(summary)
}
