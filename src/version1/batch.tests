import ../summary { Summary }

fn example() -> Batch {
  Batch {
    functions: [copy "main".bytes, copy "walk".bytes, copy "idle".bytes],
    threads: [copy "b".bytes, copy "a".bytes],
    samples: [
      Sample { time: 50, thread: 0, returns: 0, move_count: 3 },
      Sample { time: 90, thread: 1, returns: 0, move_count: 1 },
      Sample { time: 20, thread: 0, returns: 4, move_count: 0 },
    ],
    moves: [:call(0), :call(1), :repeat(1, 10), :call(2)],
  }
}

test "a summary covers samples that are out of order" {
  expect example().summary()
    is Summary { earliest: 20, latest: 90, samples: 3, calls: 13, name_bytes: 19, .. }
}

test "the digest depends on every part" {
  var changed = example()
  match each(0..9) {
    0 => changed.functions.swap(0, 1)
    1 => changed.threads.swap(0, 1)
    2 => changed.samples[0].time = 51
    3 => changed.samples[2].thread = 1
    4 => changed.samples[2].returns = 5
    5 => changed.samples[0].move_count = 2
    6 => changed.moves[0] = :call(2)
    7 => changed.moves[2] = :repeat(2, 10)
    else => changed.moves[2] = :repeat(1, 11)
  }

  expect changed.digest() != example().digest()
}

test "sorting the names renumbers their uses" {
  var sorted = example()
  sorted.sort_names()
  expect sorted.functions.map(name => name.utf8_lossy()) == ["idle", "main", "walk"]
  expect sorted.moves == [:call(1), :call(2), :repeat(1, 10), :call(0)]
  expect sorted.samples.map(sample => sample.thread) == [1, 0, 1]
}
