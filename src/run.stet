// A run is some consecutive samples of one block, in the compact form that's passed from the parser
// to the models, and from the models to the printer.
import ./stack { Function, Move, max_cycle, min_repeat }
import ./summary { Thread, Time }

// This many returns stands for that many or more.
pub const many_returns = 63

// The first three lists have an item for each sample. `returns` is how many frames it leaves of
// its thread's previous stack, which is empty at the start of a block.
//
// `moves` has each sample's moves and then an end. After `many_returns`, they're preceded by eight
// bytes that say how many frames were kept.
pub data Run {
  times: List<Time> = [],
  threads: List<Thread> = [],
  returns: List<u8> = [],
  moves: List<u8> = [],
}

pub spec fn Run.is_valid(self) -> Bool {
  @times.size == @threads.size and @times.size == @returns.size
}

// Where a sample starts in `moves`.
pub spec fn Run.offset(self, sample: Int) -> Int {
  if not (0 < sample <= @returns.size) { return 0 }
  moves_end(@moves, kept_end(@offset(sample - 1), @returns[sample - 1]))
}

// Whether `moves` has each sample's, and nothing else.
pub spec fn Run.has_moves(self) -> Bool {
  @offset(@returns.size) == @moves.size and every sample, left in @returns {
    left <= many_returns
      and @offset(sample) >= 0
      and are_moves(@moves, kept_end(@offset(sample), left))
  }
}

pub fn Run.clear(edit self) {
  @times.clear()
  @threads.clear()
  @returns.clear()
  @moves.clear()
}

// A move starts with a 16-bit word. Any word below these is a call of that function.
pub const far_call = 0xFFF0           // The next 32 bits are the function.
const end = far_call + max_cycle + 1  // Those in between are a cycle, and a count follows.

// None stands for the end of a stack.
pub inline fn put_move(edit moves: List<u8>, move: Move?) {
  claim moves == old moves + move_bytes(move)

  match move {
    some(:call(function)) if function < far_call => moves.put_le16(u16(function))
    some(:call(function)) => {
      moves.put_le16(far_call)
      moves.put_le32(function)
    }
    some(:repeat(cycle, count)) => {
      moves.put_le16(far_call + u16(cycle))
      moves.put_le16(count)
    }
    none => moves.put_le16(end)
  }
}

// Lists of frames are copied in rows of this many, and then cut to size. That's quicker than a loop
// whose end the processor can't foresee.
pub const row = 16

// Puts calls of the first `count` functions, which have a row to spare after them. All of them are
// below `limit`.
pub inline fn put_calls(edit moves: List<u8>, functions: [Function], count: Size, limit: Size) {
  claim if count <= functions.size and every function in functions[..count] { function < limit } {
    moves == old moves + call_bytes(functions[..count])
  }

  if limit > far_call {
    for function in functions[..count] { put_move(edit moves, :call(function)) }
    return
  }

  size = moves.size + 2 * count
  for first in 0..=count by row {
    invariant moves.size == old moves.size + 2 * first
    invariant first <= functions.size
      and moves == old moves + functions[..first].flat_map(function => word_bytes(function))

    numbers = functions[first..first + row]
    var words = [u8(0); 2 * row]
    for k in 0..row {
      invariant words[..2 * k] == numbers[..k].flat_map(function => word_bytes(function))

      words.store_le16(2 * k, u16(numbers[k]))
    }

    moves.extend(words)
  }

  proof if every function in functions[..count] { function < far_call } {
    near_calls_are_words(functions[..count])
  }

  moves.truncate(size)
}

proof fn near_calls_are_words(functions: [Function]) {
  require every function in functions { function < far_call }
  claim functions.flat_map(function => word_bytes(function)).size == 2 * functions.size
  claim functions.flat_map(function => word_bytes(function)) == call_bytes(functions)
}

pub inline fn read_move(moves: [u8], edit at: Size) -> Move? {
  claim result == move_at(moves, old at) and at == move_end(moves, old at) and at <= moves.size

  word = moves.load_le16(at)
  at += 2
  if word < far_call { return :call(word) }
  if word == end { return none }
  if word == far_call {
    at += 4
    return :call(moves.load_le32(at - 4))
  }

  at += 2
  :repeat(u8(word - far_call), moves.load_le16(at - 2))
}

// Starts a sample that keeps this many frames of a stack, and returns its item for `returns`.
pub inline fn put_kept(edit moves: List<u8>, depth: Size, kept: Size) -> u8 {
  claim (old moves).is_prefix_of(moves) and moves.size == kept_end(old moves.size, result)
  claim result == min(depth - kept, many_returns)

  // The returns are read back, whatever is put after them.
  claim every later: List<u8> {
    if moves.is_prefix_of(later) { kept_at(later, old moves.size, depth, result) == kept }
  }

  if depth - kept < many_returns { return u8(depth - kept) }
  moves.put_le64(u64(kept))
  many_returns
}

// `left` is the sample's item in `returns`.
pub inline fn read_kept(moves: [u8], edit at: Size, depth: Size, left: u8) -> Size {
  claim result == kept_at(moves, old at, depth, left) and at == kept_end(old at, left)

  if left < many_returns { return depth - left }
  at += 8
  Size(moves.load_le64(at - 8))
}

pub spec fn move_bytes(move: Move?) -> [u8] {
  match move {
    some(:call(function)) if function < far_call => word_bytes(function)
    some(:call(function)) =>
      word_bytes(far_call) + word_bytes(function) + word_bytes(function / 65_536)
    some(:repeat(cycle, count)) => word_bytes(far_call + cycle) + word_bytes(count)
    none => word_bytes(end)
  }
}

pub spec fn call_bytes(functions: [Function]) -> [u8] {
  functions.flat_map(function => move_bytes(:call(function)))
}

spec fn word_bytes(word: Int) -> [u8] { [u8(word.floor_mod(256)), u8((word / 256).floor_mod(256))] }

spec fn word_at(bytes: [u8], at: Int) -> Int {
  if 0 <= at <= bytes.size - 2 { bytes[at] + 256 * Int(bytes[at + 1]) } else { end }
}

// What's read at an offset, and the offset after it. Bytes that aren't a move count as an end.
pub spec fn move_at(bytes: [u8], at: Int) -> Move? {
  (word, next) = (word_at(bytes, at), word_at(bytes, at + 2))
  if word < far_call { return :call(u32(word)) }
  if word == far_call { return :call(u32(next + 65_536 * word_at(bytes, at + 4))) }
  if word < end and next >= min_repeat { :repeat(u8(word - far_call), u16(next)) } else { none }
}

pub spec fn move_end(bytes: [u8], at: Int) -> Int {
  word = word_at(bytes, at)
  at + if word == far_call { 6 } else if far_call < word < end { 4 } else { 2 }
}

// The same, for all of the moves up to the next end.
pub spec fn moves_at(bytes: [u8], at: Int) -> [Move] {
  decreases max(bytes.size - at, 0)

  move = move_at(bytes, at) else return []
  [move] + moves_at(bytes, move_end(bytes, at))
}

pub spec fn moves_end(bytes: [u8], at: Int) -> Int {
  decreases max(bytes.size - at, 0)

  if move_at(bytes, at) is none {
    move_end(bytes, at)
  } else {
    moves_end(bytes, move_end(bytes, at))
  }
}

// Whether the moves at an offset, and their end, are just as `put_move` would put them.
pub spec fn are_moves(bytes: [u8], at: Int) -> Bool {
  decreases max(bytes.size - at, 0)
  claim if result { 0 <= at < moves_end(bytes, at) <= bytes.size }

  move = move_at(bytes, at)
  0 <= at
    and move_end(bytes, at) <= bytes.size
    and bytes[at..move_end(bytes, at)] == move_bytes(move)
    and (move is none or are_moves(bytes, move_end(bytes, at)))
}

// The same, for how many frames a sample keeps.
pub spec fn kept_at(bytes: [u8], at: Int, depth: Int, left: u8) -> Int {
  if left < many_returns { return depth - left }
  if 0 <= at <= bytes.size - 8 { little_endian(bytes[at..at + 8]) } else { 0 }
}

pub spec fn kept_end(at: Int, left: u8) -> Int {
  if left < many_returns { at } else { at + 8 }
}

// A move is read back as it was put, whatever is around it.
pub proof fn move_reads_back(bytes: [u8], at: Int, move: Move?) {
  require appears_at(bytes, move_bytes(move), at)
  claim move_at(bytes, at) == move and move_end(bytes, at) == at + move_bytes(move).size
}

pub proof fn moves_read_back(bytes: [u8], at: Int, moves: [Move]) {
  claim if 0 <= at <= bytes.size
      and bytes[at..] == moves.flat_map(move => move_bytes(move)) + move_bytes(none) {
    are_moves(bytes, at) and moves_at(bytes, at) == moves and moves_end(bytes, at) == bytes.size
  }

  if appears_at(bytes, move_bytes(moves.first()), at) {
    move_reads_back(bytes, at, moves.first())
    if moves.size > 0 { moves_read_back(bytes, move_end(bytes, at), moves[1..]) }
  }
}

pub proof fn calls_are_moves(functions: [Function]) {
  claim functions.map(function => Move.call(function)).flat_map(move => move_bytes(move))
    == call_bytes(functions)
}

test "moves are read as they were put" (drawn: List<Move?>) {
  all = drawn + [:call(far_call - 1), :call(far_call), :call(end), :repeat(max_cycle, 8), none]
  var moves = List<u8>(), at: Size = 0
  for move in all { put_move(edit moves, move) }
  for move in all { expect read_move(moves, edit at) == move }
  expect at == moves.size
}
