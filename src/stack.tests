fn folded(stack: [Function], kept: Size = 0) -> List<Move> {
  var moves = List<Move>()
  fold(stack, kept, edit moves)
  moves
}

fn cycling(cycle: Size, depth: Size) -> List<Function> {
  List.filled_by(depth, i => u32(i % cycle))
}

test "a function that calls itself becomes a count" {
  expect folded(cycling(1, 500)) == [:call(0), :repeat(1, 499)]
}

test "functions that call each other become a count, even if it stops partway round" {
  expect folded(cycling(3, 101)) == [:call(0), :call(1), :call(2), :repeat(3, 98)]
}

test "recursion carries on from the frames that were kept" {
  expect folded(cycling(2, 50), kept: 40) == [:repeat(2, 10)]
}

test "short runs and long cycles stay as calls" {
  expect folded(cycling(1, 8)).size == 8 and folded(cycling(1, 9)).size == 2
  expect folded(cycling(9, 90)).size == 90 and folded(cycling(8, 90)).size == 9
  expect folded([]) == []
}

test "recursion that's too deep for one count takes several" {
  expect folded(cycling(1, 70_000)) == [:call(0), :repeat(1, 65_535), :repeat(1, 4464)]
}

test "entering the moves gives the stack back" (runs: List<(u8, u8)>) {
  stack = runs.flat_map(((cycle, depth)) => cycling(cycle % 10 + 1, depth))
  var entered = List<Function>()
  for move in folded(stack) { enter(edit entered, move) }
  expect entered == stack
}

test "the quick test sees the shortest recursion, wherever it is" {
  for cycle in 1..=max_cycle {
    for outer in 0..20 {
      stack = List.filled_by(outer, i => u32(100 + i)) + cycling(cycle, cycle + min_repeat)
      for kept in 0..=outer + cycle { expect may_repeat(stack, kept) }
    }
  }

  expect not may_repeat(cycling(max_cycle + 1, 90), 0)
}
