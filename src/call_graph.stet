// Learns each function's callees, and codes which one is called next.
//
// It first asks whether the callee is the usual one for this function when it has this caller. If
// not, it tries the function's table, and then all functions. One `code` is both the encoder and
// the decoder, and learns only from what was coded, so the two hold and discard the same entries.
import ./distribution { Distribution }
import ./numbers { NumberModel }
import ./range_coder { Coder, Odds, certain, even_odds, guessed_odds }
import ./stack { Function, Move, max_cycle, max_repeat, min_repeat }

// An edge's position in the graph.
pub type EdgeId = u32

// The edge that's outside every stack. It's in no table, so it also stands for no edge.
pub const root: EdgeId = 0

// A call of `function` by one caller. It's an entry in that caller's table, where `next` follows
// it. A stack may still hold it after it's discarded, so it then stays, with no weight.
type Edge {
  function: Function,
  usual: EdgeId = root,
  usual_odds: Odds = first_usual_odds,
  end_odds: Odds = first_end_odds,
  next: EdgeId = root,
  weight: u16 = 0,
}

const first_usual_odds = guessed_odds(65)
const first_end_odds = guessed_odds(35)

// A function's callees, from the one that was last looked up. `total` is the sum of their weights,
// and `usual` is the guess that a new edge to this function starts with.
type Table {
  first: EdgeId = root,
  usual: EdgeId = root,
  total: u16 = 0,
  size: u8 = 0,
  has_recursed: Bool = false,
}

const capacity = 31

// A table's weights are halved when they add up to this.
const max_total = 4095

// `tables` has an item for each function so far, and one for the next. The root shares the first.
// Whether a table has the callee is predicted by the bit widths of its size and its total.
pub type CallGraph {
  edges: List<Edge> = [Edge { function: 0 }],
  tables: List<Table> = [Table {}],
  listed_odds: [[Odds; 16]; 8] = [[even_odds; 16]; 8],
  new_odds: Odds = even_odds,
  recursion_odds: [Odds; 2] = [even_odds; 2],
  cycles: Distribution<16> = Distribution<16>.new(),
  counts: NumberModel = NumberModel.new(),
}

pub fn CallGraph.new() -> CallGraph { CallGraph {} }

pub fn CallGraph.edge_count(self) -> Size { @edges.size }

pub fn CallGraph.function_count(self) -> Size { @tables.size - 1 }

pub inline fn CallGraph.function(self, edge: EdgeId) -> Function { @edges[edge].function }

// Parsing a run's text pushes the graph out of the cache. Reading it all back in order is far
// quicker than missing on one edge at a time.
pub fn CallGraph.prefetch(self) {
  for at in 0..@edges.size by 3 { @edges.prefetch(at) }
  for at in 0..@tables.size by 5 { @tables.prefetch(at) }
}

// Codes the moves that follow `stack` and enters them. Both sides know that the first isn't a call
// by the edge `left`, and that no repeat goes past `max_depth`. An encoder gets each move from
// `next`, and both pass it to `on_move`.
//
// Functions have to be numbered in order of first use.
pub inline fn CallGraph.code<C: Coder>(
  edit self,
  edit coder: C,
  edit stack: List<EdgeId>,
  left: EdgeId,
  max_depth: Int,
  next: fn() -> Move?,
  on_move: fn(Move),
) {
  var top = stack.last() else root, ruled_out = left
  loop {
    move = if C.is_encoder { next() } else { none }
    callee = if move is some(:call(function)) { function } else { u32.max_value() }
    usual = @edges[top].usual
    if usual != root and usual != ruled_out {
      expected = @edges[usual].function
      if coder.fork(edit @edges[top].usual_odds, callee == expected) {
        stack.push(usual)
        on_move(:call(expected))
        (top, ruled_out) = (usual, root)
        continue
      }
    }

    if coder.fork(edit @edges[top].end_odds, move is none) { return }

    caller = @edges[top].function
    var edge = @code_listed(edit coder, caller, usual, ruled_out, callee)
    if edge == root {
      if @code_is_recursion(edit coder, caller, move is some(:repeat(_, _))) {
        on_move(@code_repeat(edit coder, edit stack, move))
        coder.ensure(stack.size <= max_depth)
        (top, ruled_out) = (stack[stack.size - 1], root)
        continue
      }

      edge = @add_edge(caller, @code_function(edit coder, callee))
    }

    @learn_unusual(top, ruled_out, edge)
    stack.push(edge)
    on_move(:call(@edges[edge].function))
    (top, ruled_out) = (edge, root)
  }
}

inline fn CallGraph.code_is_recursion<C: Coder>(
  edit self,
  edit coder: C,
  caller: Function,
  is_recursion: Bool,
) -> Bool {
  edit callees = @tables[caller]
  if not coder.fork(edit @recursion_odds[Int(callees.has_recursed)], is_recursion) { return false }
  callees.has_recursed = true
  true
}

inline fn CallGraph.code_repeat<C: Coder>(
  edit self,
  edit coder: C,
  edit stack: List<EdgeId>,
  move: Move?,
) -> Move {
  given = if move is some(:repeat(cycle, count)) {
    (u8(cycle), Int(count))
  } else {
    (u8(0), min_repeat)
  }

  cycle = @cycles.code(edit coder, given.0)
  extra = @counts.code(edit coder, given.1 - min_repeat)
  coder.ensure(1 <= cycle <= min(max_cycle, stack.size) and extra <= max_repeat - min_repeat)

  // The first frame may have a different caller from the one that it repeats, so it can't share
  // that one's entry in a table.
  @edges.push(Edge { ..@edges[stack[stack.size - cycle]], weight: 0 })
  stack.push(u32(@edges.size - 1))
  for _ in 1..min_repeat + extra { stack.push(stack[stack.size - cycle]) }
  :repeat(cycle, u16(min_repeat + extra))
}

// Counts a call that wasn't the usual one after `top`, and links its edge in at the table's front.
inline fn CallGraph.learn_unusual(edit self, top: EdgeId, ruled_out: EdgeId, edge: EdgeId) {
  caller = @edges[top].function
  usual = @edges[top].usual
  edit callees = @tables[caller]
  @edges[edge].next = callees.first
  @edges[edge].weight += 1
  callees.first = edge
  callees.total += 1

  // The guess is dropped once other callees are likelier than it is.
  hit = u64(@edges[top].usual_odds.chance)
  goes_on = certain - u64(@edges[top].end_odds.chance)
  is_poor = (usual == root) | ((usual != ruled_out) & (hit * certain < (certain - hit) * goes_on))
  @edges[top].usual = if is_poor { edge } else { usual }
  callees.usual = if is_poor { edge } else { usual }
  if callees.total >= max_total { @age(caller) }
}

// Codes which of a table's entries is the callee, and unlinks it. Returns `root` if none is.
inline fn CallGraph.code_listed<C: Coder>(
  edit self,
  edit coder: C,
  caller: Function,
  usual: EdgeId,
  ruled_out: EdgeId,
  callee: Function,
) -> EdgeId {
  edit callees = @tables[caller]
  other = if ruled_out == usual { root } else { ruled_out }
  total = callees.total - @edges[usual].weight - @edges[other].weight
  if total == 0 { return root }

  var wanted = root
  if C.is_encoder {
    wanted = callees.first
    while wanted != root and @edges[wanted].function != callee { wanted = @edges[wanted].next }
  }

  edit odds = @listed_odds[callees.size.bit_width()][total.bit_width()]
  if not coder.fork(edit odds, wanted != root) { return root }

  unit = coder.unit(total)
  var previous = root, at = callees.first, start: u32 = 0
  loop {
    weight = if (at == usual) | (at == other) { 0 } else { @edges[at].weight }
    if coder.offer(unit, start, weight, at == wanted) { break }
    (previous, at, start) = (at, @edges[at].next, start + weight)
    coder.ensure(at != root)
  }

  unlink(edit @edges, edit callees, previous, at)
  at
}

// The root's `next` is never followed, so writing it saves a branch.
inline fn unlink(edit edges: [Edge], edit callees: Table, previous: EdgeId, edge: EdgeId) {
  next = edges[edge].next
  edges[previous].next = next
  callees.first = if previous == root { next } else { callees.first }
}

inline fn CallGraph.code_function<C: Coder>(
  edit self,
  edit coder: C,
  callee: Function,
) -> Function {
  known = u32(@function_count())
  if coder.fork(edit @new_odds, callee == known) {
    @tables.push(Table {})
    return known
  }

  coded = coder.raw(known.bit_width(), if C.is_encoder { callee } else { 0 })
  coder.ensure(coded < known)
  coded
}

// Makes an edge, and room for it in the caller's table.
fn CallGraph.add_edge(edit self, caller: Function, callee: Function) -> EdgeId {
  if @tables[caller].size == capacity { @discard_rarest(caller) }
  @tables[caller].size += 1
  @edges.push(Edge { function: callee, usual: @tables[callee].usual })
  u32(@edges.size - 1)
}

// Of callees that are as rare, this discards the one that was looked up longest ago.
fn CallGraph.discard_rarest(edit self, caller: Function) {
  edit callees = @tables[caller]
  var rarest = root, before_rarest = root, least = u16.max_value()
  var previous = root, at = callees.first
  while at != root {
    weight = @edges[at].weight
    if weight <= least { (rarest, before_rarest, least) = (at, previous, weight) }
    (previous, at) = (at, @edges[at].next)
  }

  unlink(edit @edges, edit callees, before_rarest, rarest)
  @edges[rarest].weight = 0
  callees.total -= least
  callees.size -= 1
}

fn CallGraph.age(edit self, caller: Function) {
  edit callees = @tables[caller]
  var at = callees.first
  while at != root {
    edit edge = @edges[at]
    callees.total -= edge.weight / 2
    edge.weight -= edge.weight / 2
    at = edge.next
  }
}
