// Call stacks, and the folding of recursion into counts. A stack lists its outermost frame first.

// A function's position in a list of names.
pub type Function = u32

pub const max_cycle = 8

// On real recordings, the callee tables code a shorter run in fewer bits than a count takes.
pub const min_repeat = 8

// Deeper recursion takes several moves.
pub const max_repeat = 65_535

// How many functions take turns in a recursion. It's 1 for a function that calls itself.
pub type Cycle = u8 where 1 <= it <= max_cycle
pub type RepeatCount = u16 where it >= min_repeat

// A way to enter frames. A repeat enters `count` of them, each the same function as the frame that
// is `cycle` places before it.
pub type Move = call(Function) | repeat(cycle: Cycle, count: RepeatCount)

// How many frames the move enters.
pub fn Move.depth(self) -> u16 {
  match self {
    :call(_) => 1
    :repeat(_, count) => count
  }
}

// Appends the moves that lead from `stack[..kept]` to the whole stack.
pub fn fold(stack: [Function], kept: Size, edit moves: List<Move>) {
  require kept <= stack.size
  claim moves.size >= old moves.size and moves[..old moves.size] == old moves
  claim unfolded(stack[..kept], moves[old moves.size..]) == stack

  // Folding never changes a stack's depth.
  claim kept + moves[old moves.size..].sum(move => move.depth()) == stack.size

  var depth = kept
  while depth < stack.size {
    // The moves so far lead to exactly the frames before `depth`.
    invariant unfolded(stack[..kept], moves[old moves.size..]) == stack[..depth]
    invariant kept + moves[old moves.size..].sum(move => move.depth()) == depth

    next = next_move(stack, depth)
    moves.push(next)
    depth += next.depth()
  }
}

// A quick test. If it's false, `fold` would make only calls. A repeat is too long to fit between
// the frames that this looks at.
pub inline fn may_repeat(stack: [Function], kept: Size) -> Bool {
  var depth = kept + min_repeat - 1, found = false
  while depth < stack.size {
    if depth < max_cycle {
      found = found | stack[..depth].has(stack[depth])
    } else {
      callers = stack[depth - max_cycle..depth]
      for k in 0..max_cycle { found = found | (callers[k] == stack[depth]) }
    }

    depth += min_repeat
  }

  found
}

// Enters the frames that a move stands for.
pub fn enter(edit stack: List<Function>, move: Move) {
  require if move is :repeat(cycle, _) { cycle <= stack.size }
  claim stack == after_move(old stack, move)
  claim stack.size == old stack.size + move.depth()

  match move {
    :call(function) => stack.push(function)
    :repeat(cycle, count) => for done in 0..Int(count) {
      invariant stack == repeated(old stack, cycle, done)

      stack.push(stack[stack.size - cycle])
    }
  }
}

fn next_move(stack: [Function], depth: Size) -> Move {
  require depth < stack.size
  claim depth + result.depth() <= stack.size
  claim after_move(stack[..depth], result) == stack[..depth + result.depth()]

  if stack.size - depth >= min_repeat {
    for cycle in 1..=min(max_cycle, depth) {
      count = repeat_count(stack, depth, cycle)
      if count >= min_repeat { return :repeat(u8(cycle), u16(count)) }
    }
  }

  :call(stack[depth])
}

// Counts the frames from `depth` on that go round a cycle of this length.
fn repeat_count(stack: [Function], depth: Size, cycle: Size) -> Size {
  require 1 <= cycle <= depth <= stack.size
  claim result <= max_repeat and depth + result <= stack.size
  claim repeated(stack[..depth], cycle, result) == stack[..depth + result]

  limit = min(stack.size - depth, max_repeat)
  for count in 0..limit {
    if stack[depth + count] != stack[depth + count - cycle] { return count }
  }

  limit
}

pub spec fn unfolded(stack: [Function], moves: [Move]) -> [Function] {
  last = moves.last() else return stack
  after_move(unfolded(stack, moves[..moves.size - 1]), last)
}

pub spec fn after_move(stack: [Function], move: Move) -> [Function] {
  match move {
    :call(function) => stack + [function]
    :repeat(cycle, count) => repeated(stack, cycle, count)
  }
}

pub spec fn repeated(stack: [Function], cycle: Int, count: Int) -> [Function] {
  claim if 1 <= cycle <= stack.size and count >= 0 { result.size == stack.size + count }

  if count <= 0 or not (1 <= cycle <= stack.size) { return stack }
  before = repeated(stack, cycle, count - 1)
  before + [before[before.size - cycle]]
}

pub proof fn unfolds_in_turn(stack: [Function], first: [Move], second: [Move]) {
  claim unfolded(unfolded(stack, first), second) == unfolded(stack, first + second)
}

pub proof fn calls_unfold(stack: [Function], functions: [Function]) {
  claim unfolded(stack, functions.map(function => Move.call(function))) == stack + functions
}
