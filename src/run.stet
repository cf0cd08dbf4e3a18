// A run is some consecutive samples of one block, in the compact form that's passed from the parser
// to the models, and from the models to the printer.
import ./stack { Function, Move, max_cycle }
import ./summary { Thread, Time }

// This many returns stands for that many or more.
pub const many_returns = 63

// The first three lists have an item for each sample. `returns` is how many frames it leaves of
// its thread's previous stack, which is empty at the start of a block.
//
// `moves` has each sample's moves and then an end. After `many_returns`, they're preceded by eight
// bytes that say how many frames were kept.
pub data Run {
  times: List<Time> = [],
  threads: List<Thread> = [],
  returns: List<u8> = [],
  moves: List<u8> = [],
}

pub fn Run.clear(edit self) {
  @times.clear()
  @threads.clear()
  @returns.clear()
  @moves.clear()
}

// A move starts with a 16-bit word. Any word below these is a call of that function.
pub const far_call = 0xFFF0           // The next 32 bits are the function.
const end = far_call + max_cycle + 1  // Those in between are a cycle, and a count follows.

// None stands for the end of a stack.
pub inline fn put_move(edit moves: List<u8>, move: Move?) {
  match move {
    some(:call(function)) if function < far_call => moves.put_le16(u16(function))
    some(:call(function)) => {
      moves.put_le16(far_call)
      moves.put_le32(function)
    }
    some(:repeat(cycle, count)) => {
      moves.put_le16(far_call + u16(cycle))
      moves.put_le16(count)
    }
    none => moves.put_le16(end)
  }
}

// Lists of frames are copied in rows of this many, and then cut to size. That's quicker than a loop
// whose end the processor can't foresee.
pub const row = 16

// Puts calls of the first `count` functions, which have a row to spare after them. All of them are
// below `limit`.
pub inline fn put_calls(edit moves: List<u8>, functions: [Function], count: Size, limit: Size) {
  if limit > far_call {
    for function in functions[..count] { put_move(edit moves, :call(function)) }
    return
  }

  size = moves.size + 2 * count
  for first in 0..=count by row {
    numbers = functions[first..first + row]
    var words = [u8(0); 2 * row]
    for k in 0..row { words.store_le16(2 * k, u16(numbers[k])) }
    moves.extend(words)
  }

  moves.truncate(size)
}

pub inline fn read_move(moves: [u8], edit at: Size) -> Move? {
  word = moves.load_le16(at)
  at += 2
  if word < far_call { return :call(word) }
  if word == end { return none }
  if word == far_call {
    at += 4
    return :call(moves.load_le32(at - 4))
  }

  at += 2
  :repeat(u8(word - far_call), moves.load_le16(at - 2))
}

// Starts a sample that keeps this many frames of a stack, and returns its item for `returns`.
pub inline fn put_kept(edit moves: List<u8>, depth: Size, kept: Size) -> u8 {
  if depth - kept < many_returns { return u8(depth - kept) }
  moves.put_le64(u64(kept))
  many_returns
}

pub inline fn read_kept(moves: [u8], edit at: Size, depth: Size, returns: u8) -> Size {
  if returns < many_returns { return depth - returns }
  at += 8
  Size(moves.load_le64(at - 8))
}

test "moves are read as they were put" (drawn: List<Move?>) {
  all = drawn + [:call(far_call - 1), :call(far_call), :call(end), :repeat(max_cycle, 8), none]
  var moves = List<u8>(), at: Size = 0
  for move in all { put_move(edit moves, move) }
  for move in all { expect read_move(moves, edit at) == move }
  expect at == moves.size
}
