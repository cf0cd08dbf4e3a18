// Learns each function's callees, and codes which one is called next.
//
// It first asks whether the callee is the usual one for this function when it has this caller. If
// not, it tries the function's table, and then all functions. One `code` is both the encoder and
// the decoder, and learns only from what was coded, so the two hold and discard the same entries.
part callee_tables, proofs/call_coding, proofs/table_layout

import ./distribution { Distribution }
import ./numbers { NumberModel }
import ./range_coder {
  Coder, Cursor, Odds, Total, certain, even_odds, guessed_odds, is_coded, lost,
}
import ./run { are_moves, move_at, move_end, moves_end, put_move, read_move }
import ./stack {
  Cycle, Function, Move, RepeatCount, after_move, max_cycle, max_repeat, min_repeat, repeated,
}

// An edge's position in the graph.
pub type EdgeId = u32

// The edge that's outside every stack. It's in no table, so it also stands for no edge.
pub const root: EdgeId = 0

// A call of `function` by one caller. `place` is its entry's in that caller's table, from 1. A
// stack may still hold an edge after its entry is discarded, so the edge then stays, with place 0.
type Edge {
  function: Function,
  usual: EdgeId = root,
  usual_odds: Odds = first_usual_odds,
  end_odds: Odds = first_end_odds,
  place: u8 = 0,
}
  claim @function != no_callee

// Stands in for the callee of a move that isn't a call.
const no_callee: Function = u32.max_value()

inline fn callee_of(move: Move?) -> Function {
  if move is some(:call(function)) { function } else { no_callee }
}

const first_usual_odds = guessed_odds(65)
const first_end_odds = guessed_odds(35)

// `tag` is the callee's low bits, which saves looking at most edges in a search.
type Entry { edge: EdgeId = root, weight: u16 = 0, tag: u16 = 0 }

// A function's callees, whose entries come after the one at `base`. `total` is the sum of their
// weights, and `usual` is the guess that a new edge to this function starts with.
type Table {
  base: u32 = 0,
  usual: EdgeId = root,
  total: u16 = 0,
  size: u8 = 0,
  has_recursed: Bool = false,
}

// A table has room for this many at first, and moves to twice the room whenever it runs out.
const first_room = 4
const capacity = 32

// A table's weights are halved when they add up to this.
const max_total = 4095

// `tables` has an item for each function so far, and one for the next. The root shares the first.
// Whether a table has the callee is predicted by the bit widths of its size and its total.
pub type CallGraph {
  edges: List<Edge> = [Edge { function: 0 }],
  entries: List<Entry> = [Entry {}],
  tables: List<Table> = [Table {}],
  listed_odds: [[Odds; 16]; 8] = [[even_odds; 16]; 8],
  new_odds: Odds = even_odds,
  recursion_odds: [Odds; 2] = [even_odds; 2],
  cycles: Distribution<16> = Distribution<16>.new(),
  counts: NumberModel = NumberModel.new(),
}

pub fn CallGraph.new() -> CallGraph { CallGraph {} }

pub fn CallGraph.edge_count(self) -> Size { @edges.size }

pub fn CallGraph.function_count(self) -> Size { @tables.size - 1 }

pub inline fn CallGraph.function(self, edge: EdgeId) -> Function { @edges[edge].function }

// The functions of a stack's edges.
pub spec fn CallGraph.frames(self, stack: [EdgeId]) -> [Function] {
  stack.map(edge => @edges.get(edge)?.function else 0)
}

// Parsing a run's text pushes the graph out of the cache. Reading it all back in order is far
// quicker than missing on one edge at a time.
pub fn CallGraph.prefetch(self) {
  for at in 0..@edges.size by 4 { @edges.prefetch(at) }
  for at in 0..@entries.size by 8 { @entries.prefetch(at) }
  for at in 0..@tables.size by 5 { @tables.prefetch(at) }
}

// Codes the moves that follow `stack` and enters them. Both sides know that the first isn't a call
// by the edge `left`, and that no repeat goes past `max_depth`. An encoder reads them and their end
// from `given`, and a decoder adds those to `decoded`.
//
// Functions have to be numbered in order of first use.
pub inline fn CallGraph.code<C: Coder>(
  edit self,
  edit coder: C,
  edit stack: List<EdgeId>,
  left: EdgeId,
  max_depth: Int,
  given: [u8],
  edit at: Size,
  edit decoded: List<u8>,
) {
  proved require @is_valid() and @has_edges(stack)
  claim @is_valid() and @has_edges(stack) and @extends(old self)
  claim if C.is_encoder { at == moves_end(given, old at) }
  claim every stream: List<u8> {
    every wanted: (List<u8>, Size) {
      (moves, first) = wanted
      next = Coding.of(old self, old coder, stream)
        .with_stack(old stack)
        .after_moves(left, max_depth, moves, first)
      if are_moves(moves, first)
          and is_coded<C>(moves == given and first == old at, next.cursor.is_valid()) {
        succeeds
          and Coding.of(self, coder, stream).with_stack(stack) == next
          and (C.is_encoder or decoded == old decoded + moves[first..moves_end(moves, first)])
      }
    }
  }

  var top = stack.last() else root, ruled_out = left
  loop {
    spec done = if C.is_encoder { at - old at } else { decoded.size - old decoded.size }

    invariant done >= 0 and moves_end(given, at) == moves_end(given, old at)

    // Coding the moves that are left leads to where coding them all does.
    invariant every stream: List<u8> {
      every wanted: (List<u8>, Size) {
        (moves, first) = wanted
        last = Coding.of(old self, old coder, stream)
          .with_stack(old stack)
          .after_moves(left, max_depth, moves, first)
        if are_moves(moves, first)
            and is_coded<C>(moves == given and first == old at, last.cursor.is_valid()) {
          are_moves(moves, first + done)
            and moves_end(moves, first + done) == moves_end(moves, first)
            and Coding.of(self, coder, stream)
                .with_stack(stack)
                .after_moves(ruled_out, max_depth, moves, first + done)
              == last
            and (C.is_encoder or decoded == old decoded + moves[first..first + done])
        }
      }
    }

    prove every stream: List<u8> {
      every wanted: (List<u8>, Size) {
        (moves, first) = wanted
        last = Coding.of(old self, old coder, stream)
          .with_stack(old stack)
          .after_moves(left, max_depth, moves, first)
        step = Coding.of(self, coder, stream)
          .with_stack(stack)
          .after_move(ruled_out, move_at(moves, first + done))
        if are_moves(moves, first) and not C.is_encoder and last.cursor.is_valid() {
          step.cursor.is_valid()
        }
      }
    }

    next = if C.is_encoder { read_move(given, edit at) } else { none }
    move = @code_move(edit coder, edit stack, edit top, ruled_out, next)
    if not C.is_encoder { put_move(edit decoded, move) }
    if move is none { return }
    if move is some(:repeat(_, _)) { coder.ensure(stack.size <= max_depth) }
    ruled_out = root
  }
}

// `top` is the stack's last edge, and none stands for the stack's end.
inline fn CallGraph.code_move<C: Coder>(
  edit self,
  edit coder: C,
  edit stack: List<EdgeId>,
  edit top: EdgeId,
  ruled_out: EdgeId,
  move: Move?,
) -> Move? {
  proved require @is_valid() and @has_edges(stack) and top == top_of(stack)
  claim if succeeds { top == top_of(stack) }
  claim @is_valid() and @has_edges(stack) and @extends(old self)

  // Only a full table discards an entry, and then only its rarest.
  claim @keeps_entries_of(old self)

  // The stack gains exactly the frames that the move stands for.
  claim if succeeds {
    if result is some(coded) {
      @frames(stack) == after_move((old self).frames(old stack), coded)
    } else {
      stack == old stack
    }
  }

  // A decoder reads the move that the encoder wrote, and learns and discards the same.
  claim every stream: List<u8> {
    every wanted: Move? {
      next =
        Coding.of(old self, old coder, stream).with_stack(old stack).after_move(ruled_out, wanted)
      if is_coded<C>(wanted == move, next.cursor.is_valid()) {
        succeeds and result == wanted and Coding.of(self, coder, stream).with_stack(stack) == next
      }
    }
  }

  usual = @edges[top].usual
  if not C.is_encoder { @entries.prefetch(@tables[@edges[top].function].start()) }
  if usual != root and usual != ruled_out {
    expected = @edges[usual].function
    if coder.fork(edit @edges[top].usual_odds, callee_of(move) == expected) {
      top = usual
      stack.push(top)
      return :call(expected)
    }
  }

  if coder.fork(edit @edges[top].end_odds, move is none) { return none }
  prove every stream: List<u8> {
    every wanted: Move? {
      start = Coding.of(old self, old coder, stream)
      next = start.with_stack(old stack).after_move(ruled_out, wanted)
      now = Coding.of(self, coder, stream)
      if is_coded<C>(wanted == move, next.cursor.is_valid()) {
        wanted is some(unusual) and now.with_stack(stack).after_unusual(ruled_out, unusual) == next
      }
    }
  } by {
    unfold Coding.of(old self, old coder, stream)
      .with_stack(old stack)
      .after_move(ruled_out, wanted) 1
  }

  @code_unusual(edit coder, edit stack, edit top, ruled_out, move)
}

inline fn CallGraph.code_unusual<C: Coder>(
  edit self,
  edit coder: C,
  edit stack: List<EdgeId>,
  edit top: EdgeId,
  ruled_out: EdgeId,
  move: Move?,
) -> Move {
  proved require @is_valid() and @has_edges(stack) and top == top_of(stack)
  claim if succeeds { top == top_of(stack) }
  claim @is_valid() and @has_edges(stack) and @extends(old self) and @keeps_entries_of(old self)
  claim if succeeds {
    @frames(stack) == after_move((old self).frames(old stack), result)
  }

  claim every stream: List<u8> {
    every wanted: Move {
      next = Coding.of(old self, old coder, stream)
        .with_stack(old stack)
        .after_unusual(ruled_out, wanted)
      if is_coded<C>(wanted == move, next.cursor.is_valid()) {
        succeeds and result == wanted and Coding.of(self, coder, stream).with_stack(stack) == next
      }
    }
  }

  callee = callee_of(move)
  caller = @edges[top].function
  var place = @code_listed(edit coder, caller, @edges[top].usual, ruled_out, callee)
  prove every stream: List<u8> {
    every wanted: Move {
      start = Coding.of(old self, old coder, stream)
      next = start.with_stack(old stack).after_unusual(ruled_out, wanted)
      now = Coding.of(self, coder, stream)
      if is_coded<C>(wanted == move, next.cursor.is_valid()) {
        (now, place)
          == start.after_listed(caller, (old @edges)[top].usual, ruled_out, callee_of(wanted))
      }
    }
  } by {
    unfold Coding.of(old self, old coder, stream)
      .with_stack(old stack)
      .after_unusual(ruled_out, wanted) 1
  }

  if place == 0 {
    if @code_is_recursion(edit coder, caller, move is some(:repeat(_, _))) {
      prove every stream: List<u8> {
        every wanted: Move {
          start = Coding.of(old self, old coder, stream)
          next = start.with_stack(old stack).after_unusual(ruled_out, wanted)
          now = Coding.of(self, coder, stream)
          if is_coded<C>(wanted == move, next.cursor.is_valid()) {
            wanted is :repeat(length, frames)
              and now.after_repeat(length, frames).with_stack(stack).with_repeat(length, frames)
                == next
          }
        }
      } by {
        unfold Coding.of(old self, old coder, stream)
          .with_stack(old stack)
          .after_unusual(ruled_out, wanted) 1
      }

      (cycle, count) = @code_repeat(edit coder, stack.size, move)
      @enter_repeat(edit stack, cycle, count)
      top = stack[stack.size - 1]
      return :repeat(cycle, count)
    }

    prove every stream: List<u8> {
      every wanted: Move {
        start = Coding.of(old self, old coder, stream)
        next = start.with_stack(old stack).after_unusual(ruled_out, wanted)
        now = Coding.of(self, coder, stream)
        if is_coded<C>(wanted == move, next.cursor.is_valid()) {
          wanted is :call(function)
            and now.after_new_edge(caller, function) is (added, at)
            and added.with_stack(stack).with_call(ruled_out, at) == next
        }
      }
    } by {
      unfold Coding.of(old self, old coder, stream)
        .with_stack(old stack)
        .after_unusual(ruled_out, wanted) 1
    }

    place = @code_new_edge(edit coder, caller, callee)
  }

  prove every stream: List<u8> {
    every wanted: Move {
      start = Coding.of(old self, old coder, stream)
      next = start.with_stack(old stack).after_unusual(ruled_out, wanted)
      now = Coding.of(self, coder, stream)
      if is_coded<C>(wanted == move, next.cursor.is_valid()) {
        wanted is :call(function)
          and @edges.get(@entry(caller, place).edge)?.function == function
          and now.with_stack(stack).with_call(ruled_out, place) == next
      }
    }
  } by {
    unfold Coding.of(old self, old coder, stream)
      .with_stack(old stack)
      .after_unusual(ruled_out, wanted) 1
  }

  prove @is_valid() and @keeps_entries_of(old self) and @extends(old self)
  top = @learn_unusual(top, ruled_out, place)
  stack.push(top)
  :call(@edges[top].function)
}

inline fn CallGraph.code_is_recursion<C: Coder>(
  edit self,
  edit coder: C,
  caller: Function,
  is_recursion: Bool,
) -> Bool {
  claim @has_same_callees(old self) and @entries == old @entries
  claim every stream: List<u8> {
    every wanted: Bool {
      next = Coding.of(old self, old coder, stream).after_is_recursion(caller, wanted)
      if is_coded<C>(wanted == is_recursion, next.cursor.is_valid()) {
        succeeds and result == wanted and Coding.of(self, coder, stream) == next
      }
    }
  }

  edit callees = @tables[caller]
  if not coder.fork(edit @recursion_odds[Int(callees.has_recursed)], is_recursion) { return false }
  callees.has_recursed = true
  true
}

inline fn CallGraph.code_repeat<C: Coder>(
  edit self,
  edit coder: C,
  depth: Size,
  move: Move?,
) -> (Cycle, RepeatCount) {
  claim every stream: List<u8> {
    every wanted: (Cycle, RepeatCount) {
      next = Coding.of(old self, old coder, stream).after_repeat(wanted.0, wanted.1)
      if is_coded<C>(
        move == some(:repeat(wanted.0, wanted.1)),
        wanted.0 <= depth and next.cursor.is_valid(),
      ) {
        succeeds and result == wanted and Coding.of(self, coder, stream) == next
      }
    }
  }

  given = if move is some(:repeat(cycle, count)) {
    (u8(cycle), Int(count))
  } else {
    (u8(0), min_repeat)
  }

  cycle = @cycles.code(edit coder, given.0)
  extra = @counts.code(edit coder, given.1 - min_repeat)
  coder.ensure(1 <= cycle <= min(max_cycle, depth) and extra <= max_repeat - min_repeat)
  (cycle, u16(min_repeat + extra))
}

inline fn CallGraph.enter_repeat(
  edit self,
  edit stack: List<EdgeId>,
  cycle: Cycle,
  count: RepeatCount,
) {
  claim @extends(old self) and if (old self).is_valid() { @is_valid() }

  // Unfolding a repeat gives the frames that it stands for, and so the same depth.
  claim stack.size == old stack.size + count
  claim if (old self).has_edges(old stack) {
    @has_edges(stack) and @frames(stack) == repeated((old self).frames(old stack), cycle, count)
  }

  claim every before: Coding {
    if before.graph == old self and before.stack == old stack {
      before.with_repeat(cycle, count) == Coding { graph: self, cursor: before.cursor, stack }
    }
  }

  // The first frame may have a different caller from the one that it repeats, so it can't share
  // that one's entry in a table.
  @edges.push(Edge { ..@edges[stack[stack.size - cycle]], place: 0 })
  stack.push(u32(@edges.size - 1))
  for done in 1..Int(count) {
    invariant stack == repeated(old stack + [u32(old @edges.size)], cycle, done - 1)
    invariant if (old self).has_edges(old stack) {
      @has_edges(stack) and @frames(stack) == repeated((old self).frames(old stack), cycle, done)
    }

    stack.push(stack[stack.size - cycle])
  }
}

// Codes the callee's place in its caller's table, which is 0 if it has none.
inline fn CallGraph.code_listed<C: Coder>(
  edit self,
  edit coder: C,
  caller: Function,
  usual: EdgeId,
  ruled_out: EdgeId,
  callee: Function,
) -> Size {
  claim every stream: List<u8> {
    every wanted: Function {
      next = Coding.of(old self, old coder, stream).after_listed(caller, usual, ruled_out, wanted)
      if is_coded<C>(wanted == callee, next.0.cursor.is_valid()) {
        succeeds and result == next.1 and Coding.of(self, coder, stream) == next.0
      }
    }
  }

  callees = @tables[caller]
  other = if ruled_out == usual { root } else { ruled_out }
  total = callees.total - @weight_of(callees, usual) - @weight_of(callees, other)
  if total == 0 { return 0 }

  listed = @entries[callees.start()..callees.end()]
  found = if C.is_encoder { @find(listed, callee) } else { none }
  edit odds = @listed_odds[callees.size.bit_width()][total.bit_width()]
  if not coder.fork(edit odds, found is not none) { return 0 }
  code_entry(edit coder, listed, usual, other, total, found) + 1
}

// Codes a position among the entries by their weights, without those of two edges.
inline fn code_entry<C: Coder>(
  edit coder: C,
  listed: [Entry],
  usual: EdgeId,
  other: EdgeId,
  total: Total,
  position: Size?,
) -> Size {
  spec weights = weights_without(listed, usual, other)
  claim every stream: List<u8> {
    every wanted: Size {
      next = (old coder).cursor(stream).after_pick(weights, total, wanted)
      if is_coded<C>(wanted == position, next.is_valid()) {
        succeeds and result == wanted and coder.cursor(stream) == next
      }
    }
  }

  unit = coder.unit(total)
  var start: u32 = 0
  for at, entry in listed {
    invariant start == weights[..at].sum() and identical(coder, old coder)
    invariant every passed in 0..at {
      C.is_encoder or not coder.cursor([]).after_pick(weights, total, passed).is_valid()
    }

    weight = entry.weight * u16((entry.edge != usual) & (entry.edge != other))
    prove weight == weights[at]
    prove every later in at + 1..listed.size {
      unit * weights[..later].sum() >= unit * start + unit * weight
    }

    if coder.offer(unit, start, weight, at == position) { return at }
    start += weight
  }

  coder.ensure(false)
  0
}

// Codes a callee that its caller's table doesn't have, and returns the place that it's given.
inline fn CallGraph.code_new_edge<C: Coder>(
  edit self,
  edit coder: C,
  caller: Function,
  callee: Function,
) -> Size {
  proved require @is_valid()
  claim @is_valid() and @extends(old self) and @keeps_entries_of(old self)
  claim every stream: List<u8> {
    every wanted: Function {
      next = Coding.of(old self, old coder, stream).after_new_edge(caller, wanted)
      if is_coded<C>(wanted == callee, next.0.cursor.is_valid()) {
        succeeds
          and (Coding.of(self, coder, stream), result) == next
          and @edges.get(@entry(caller, result).edge)?.function == wanted
      }
    }
  }

  @add_edge(caller, @code_function(edit coder, callee))
}

inline fn CallGraph.code_function<C: Coder>(
  edit self,
  edit coder: C,
  callee: Function,
) -> Function {
  claim if succeeds { result != no_callee }
  claim @tables == old @tables or @tables == old @tables + [Table {}]
  claim every stream: List<u8> {
    every wanted: Function {
      next = Coding.of(old self, old coder, stream).after_function(wanted)
      if is_coded<C>(wanted == callee, next.cursor.is_valid()) {
        succeeds and result == wanted and Coding.of(self, coder, stream) == next
      }
    }
  }

  known = u32(@tables.size) - 1
  if coder.fork(edit @new_odds, callee == known) {
    @tables.push(Table {})
    return known
  }

  coded = coder.raw(known.bit_width(), if C.is_encoder { callee } else { 0 })
  coder.ensure(coded < known)
  coded
}
