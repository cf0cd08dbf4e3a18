import random
import ./range_coder { Decoder, Encoder }
import ./stack { fold }

fn CallGraph.callees(self, caller: Function) -> List<(Function, u16)> {
  listed = @entries[@tables[caller].start()..@tables[caller].end()]
  expect listed.sum(entry => entry.weight) == @tables[caller].total
  for at, entry in listed { expect @edges[entry.edge].place == at + 1 }
  listed.map(entry => (@function(entry.edge), entry.weight))
}

// Takes a stack to the next one. A decoder is only told how many frames are kept.
fn CallGraph.step<C: Coder>(edit self, edit coder: C, edit stack: List<EdgeId>, next: [Function]) {
  kept = stack.map(edge => @function(edge)).common_prefix(next).size
  var moves = List<Move>()
  fold(next, kept, edit moves)
  var given = List<u8>(), at: Size = 0, decoded = List<u8>()
  for move in moves { put_move(edit given, move) }
  put_move(edit given, none)
  left = stack.get(kept) else root
  stack.truncate(kept)
  @code(edit coder, edit stack, left, next.size, given, edit at, edit decoded)
  expect C.is_encoder or decoded == given
  expect stack.map(edge => @function(edge)) == next
}

// Codes one thread's stacks in both directions, and checks that the two sides have the same tables
// after every one. Returns the graph's history, and the size of the encoding.
fn in_lockstep(drawn: [List<Int>]) -> (List<CallGraph>, Size) {
  var numbers = Map<Int, ()>()
  stacks = drawn.map(stack => stack.map(name => u32(numbers.position_or_insert(name, ()))))
  var encoder = Encoder.new(), packer = CallGraph {}, stack = List<EdgeId>()
  history = stacks.map(next => {
    packer.step(edit encoder, edit stack, next)
    packer
  })

  bytes = encoder.finish()
  var decoder = Decoder.new(bytes), unpacker = CallGraph {}
  stack.clear()
  for at, next in stacks {
    unpacker.step(edit decoder, edit stack, next)
    expect unpacker == history[at]
  }

  decoder.finish()
  (history, bytes.size)
}

// Each step leaves some frames, and then goes round a cycle of functions for a while.
data Step { returns: u8, first: u8, cycle: u8, frames: u8 }

test "any stacks come back, and both sides learn the same" (steps: List<Step>) {
  var current = List<Int>()
  _ = in_lockstep(steps.map(step => {
    current.truncate(max(current.size - step.returns % 40, 0))
    for i in 0..step.frames % 40 { current.push(step.first % 5 + i % (step.cycle % 10 + 1)) }
    current
  }))
}

test "both sides discard only from a full table, and only its rarest callee" (seed: u32) {
  var rng = random.new(seed)
  stacks: List<List<Int>> =
    List.filled_by(200, i => [-1, -2, if i % 2 == 0 { i / 2 } else { rng.below(40) }])
  (history, _) = in_lockstep(stacks)
  var discards = 0
  for at in 1..history.size {
    before = history[at - 1].callees(1)
    after = history[at].callees(1).map(entry => entry.0)
    for (function, weight) in before {
      if after.has(function) { continue }
      expect before.size == capacity and before.all(entry => entry.1 >= weight)
      discards += 1
    }
  }

  expect discards >= 100 - capacity
}

test "aging halves the weights, and loses no callee" {
  var graph = CallGraph {}, encoder = Encoder.new(), stack = List<EdgeId>()
  graph.step(edit encoder, edit stack, [0, 1, 2])
  for i in 0..2 * max_total { graph.step(edit encoder, edit stack, [0, 1, u32(3 + i % 5)]) }
  expect graph.callees(1).size == 6 and graph.callees(1).has((2, 1))
  expect graph.tables[1].total < max_total
}

test "a callee that's usual for one caller is nearly free" {
  stacks: List<List<Int>> = List.filled_by(600, i => [0, 1 + i % 2, 3, 4 + i % 2])
  expect in_lockstep(stacks).1 < 40
}

test "the depth of a recursion barely changes its cost" {
  stacks = List.filled_by(20, n => List.filled_by(n % 2 * (5000 + n), i => i % 3))
  expect in_lockstep(stacks).1 < 60
}
