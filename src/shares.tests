fn share_of(count: Size, samples: Size) -> Text {
  share_text(Counts { range: count }, Counts { range: samples })
}

// Each pair is a count and its window's samples.
fn change_of(range: (Size, Size), base: (Size, Size)) -> Text {
  change_text(Counts { range: range.0, base: base.0 }, Counts { range: range.1, base: base.1 })
}

test "a half rounds away from zero" {
  expect [share_of(1, 16), share_of(1, 2000), share_of(1, 2001)] == ["6.3", "0.1", "0.0"]
  expect [share_of(1999, 2000), share_of(1998, 1999)] == ["100.0", "99.9"]
  expect change_of((1, 16), (0, 5)) == "+6.3" and change_of((0, 5), (1, 16)) == "-6.3"
  expect change_of((0, 5), (1, 2000)) == "-0.1"
}

test "a change is rounded only after subtracting" { expect change_of((2, 3), (1, 3)) == "+33.3" }

test "what rounds to zero has a plus" {
  expect change_of((0, 5), (1, 2001)) == "+0.0" and change_of((1, 3), (2, 6)) == "+0.0"
}

test "a share of no samples is zero" {
  expect share_of(0, 0) == "0.0" and change_of((0, 0), (0, 0)) == "+0.0"
  expect change_of((0, 0), (1, 1)) == "-100.0" and change_of((1, 4), (0, 0)) == "+25.0"
}

test "the largest counts are exact" {
  most = 1 << 56
  expect change_of((most / 16, most), (0, most - 1)) == "+6.3"
  expect change_of((most / 16, most), (1, most - 1)) == "+6.2"
  expect change_of((0, most), (most, most)) == "-100.0"
}
