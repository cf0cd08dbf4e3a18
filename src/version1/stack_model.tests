import ../range_coder { Decoder, Encoder }
import ../stack { fold }

// Checks that one thread's stacks come back, and returns the size of their encoding.
fn round_trip(stacks: [List<Function>]) -> Size {
  var encoder = Encoder.new(), packer = StackModel.new(256, 1 << 30), previous = List<Function>()
  for next in stacks {
    kept = previous.common_prefix(next).size
    returns = previous.size - kept
    var moves = List<Move>()
    fold(next, kept, edit moves)
    expect packer.code(edit encoder, edit previous, returns, moves, _ => {}) == returns
  }

  bytes = encoder.finish()
  var decoder = Decoder.new(bytes)
  var unpacker = StackModel.new(256, 1 << 30)
  var current = List<Function>()
  for next in stacks {
    _ = unpacker.code(edit decoder, edit current, 0, [], _ => {})
    expect current == next
  }

  decoder.finish()
  bytes.size
}

// Each step leaves some frames, and then goes round a cycle of functions for a while.
data Step { returns: u8, first: u8, cycle: u8, frames: u8 }

test "any stacks come back" (steps: List<Step>) {
  var current = List<Function>()
  _ = round_trip(steps.map(step => {
    current.truncate(max(current.size - step.returns, 0))
    for i in 0..Int(step.frames) {
      current.push(u32(step.first % 50 + i % (step.cycle % 10 + 1)))
    }

    current
  }))
}

test "returns on both sides of where they become a count" {
  deep = List.filled_by(max_single_returns + each(0, 1, 2, 30), i => u32(i))
  _ = round_trip([deep, copy deep[..each(0, 1, 2)], deep, []])
}

test "a thread that stays where it is costs almost nothing" {
  expect round_trip(List.filled(2000, List.filled_by(20, i => u32(i)))) < 50
}

test "the depth of a recursion barely changes its cost" {
  stacks = List.filled_by(20, n => List.filled_by(n % 2 * (5000 + n), i => u32(i % 3)))
  expect round_trip(stacks) < 60
}
