// What coding a move does on either side: how it advances the cursor, and what the graph learns.
part of call_graph

pub spec data Coding { graph: CallGraph, cursor: Cursor, stack: List<EdgeId> = [] }

pub spec fn Coding.of<C: Coder>(graph: CallGraph, coder: C, stream: [u8]) -> Coding {
  Coding { graph, cursor: coder.cursor(stream) }
}

pub spec fn Coding.with_stack(self, stack: [EdgeId]) -> Coding { Coding { ..self, stack } }

// This stands for a value that can't be encoded.
spec fn Coding.spoiled(self) -> Coding { Coding { ..self, cursor: lost() } }

spec fn top_of(stack: [EdgeId]) -> EdgeId { stack.last() else root }

// Codes the moves at an offset, and their end.
pub spec fn Coding.after_moves(
  self,
  ruled_out: EdgeId,
  max_depth: Int,
  moves: [u8],
  at: Int,
) -> Coding {
  decreases max(moves.size - at, 0)
  claim if result.cursor.is_valid() { @cursor.is_valid() }

  next = @after_move(ruled_out, move_at(moves, at))
  move = move_at(moves, at) else return next
  if move is :repeat(_, _) and next.stack.size > max_depth { return @spoiled() }
  next.after_moves(root, max_depth, moves, move_end(moves, at))
}

spec fn Coding.after_move(self, ruled_out: EdgeId, move: Move?) -> Coding {
  opaque

  claim if result.cursor.is_valid() { @cursor.is_valid() }

  var next = self
  top = top_of(@stack)
  edge = @graph.edges.get(top) else return @spoiled()
  if edge.usual != root and edge.usual != ruled_out {
    usual = @graph.edges.get(edge.usual) else return @spoiled()
    is_usual = callee_of(move) == usual.function
    next.cursor = next.cursor.after_bit(edge.usual_odds, is_usual)
    next.graph.edges[top].usual_odds = edge.usual_odds.after(is_usual)
    if is_usual { return next.with_stack(@stack + [edge.usual]) }
  }

  next.cursor = next.cursor.after_bit(edge.end_odds, move is none)
  next.graph.edges[top].end_odds = edge.end_odds.after(move is none)
  if move is some(unusual) { next.after_unusual(ruled_out, unusual) } else { next }
}

spec fn Coding.after_unusual(self, ruled_out: EdgeId, move: Move) -> Coding {
  opaque

  claim if result.cursor.is_valid() { @cursor.is_valid() }

  top = @graph.edges.get(top_of(@stack)) else return @spoiled()
  (tried, place) = @with_stack([]).after_listed(top.function, top.usual, ruled_out, callee_of(move))
  if place != 0 { return tried.with_stack(@stack).with_call(ruled_out, place) }
  unlisted = tried.after_is_recursion(top.function, move is :repeat(_, _))
  match move {
    :repeat(cycle, count) =>
      unlisted.after_repeat(cycle, count).with_stack(@stack).with_repeat(cycle, count)
    :call(callee) => {
      (added, at) = unlisted.after_new_edge(top.function, callee)
      added.with_stack(@stack).with_call(ruled_out, at)
    }
  }
}

// These two also return the callee's place.
spec fn Coding.after_new_edge(self, caller: Function, callee: Function) -> (Coding, Size) {
  opaque

  claim if result.0.cursor.is_valid() { @cursor.is_valid() }

  named = @after_function(callee)
  if named.graph.with_edge(caller, callee) returns some((graph, place)) {
    return (Coding { ..named, graph }, place)
  }

  (@spoiled(), 0)
}

spec fn Coding.after_listed(
  self,
  caller: Function,
  usual: EdgeId,
  ruled_out: EdgeId,
  callee: Function,
) -> (Coding, Size) {
  opaque

  claim if result.0.cursor.is_valid() { @cursor.is_valid() }
  claim if result.1 != 0 {
    @graph.has_place(caller, result.1)
      and @graph.edges.get(@graph.entry(caller, result.1).edge)?.function == callee
  }

  callees = @graph.tables.get(caller) else return (@spoiled(), 0)
  other = if ruled_out == usual { root } else { ruled_out }
  total = callees.total - @graph.weight(caller, usual) - @graph.weight(caller, other)
  if total <= 0 { return (self, 0) }
  if callees.end() > @graph.entries.size or callees.size >= 128 or total >= 1 << 15 {
    return (@spoiled(), 0)
  }

  var next = self
  listed = @graph.entries[callees.start()..callees.end()]
  found = listed.find_where(entry => @graph.is_for(entry, callee))
  (row, column) = (callees.size.bit_width(), u16(total).bit_width())
  next.cursor = @cursor.after_bit(@graph.listed_odds[row][column], found is not none)
  next.graph.listed_odds[row][column] = @graph.listed_odds[row][column].after(found is not none)
  at = found else return (next, 0)
  next.cursor = next.cursor.after_pick(weights_without(listed, usual, other), total, at)
  (next, at + 1)
}

spec fn CallGraph.is_for(self, entry: Entry, callee: Function) -> Bool {
  entry.tag == u16.wrap(callee) and @edges.get(entry.edge)?.function == callee
}

spec fn CallGraph.weight(self, caller: Function, edge: EdgeId) -> Int {
  place = @edges.get(edge)?.place else 0
  if place == 0 { 0 } else { @entry(caller, place).weight }
}

spec fn weights_without(listed: [Entry], usual: EdgeId, other: EdgeId) -> [u16] {
  listed.map(entry => if entry.edge == usual or entry.edge == other {
    u16(0)
  } else {
    entry.weight
  })
}

spec fn Coding.after_is_recursion(self, caller: Function, is_recursion: Bool) -> Coding {
  opaque

  claim if result.cursor.is_valid() { @cursor.is_valid() }

  var next = self
  callees = @graph.tables.get(caller) else return @spoiled()
  odds = @graph.recursion_odds[Int(callees.has_recursed)]
  next.cursor = @cursor.after_bit(odds, is_recursion)
  next.graph.recursion_odds[Int(callees.has_recursed)] = odds.after(is_recursion)
  if is_recursion { next.graph.tables[caller].has_recursed = true }
  next
}

spec fn Coding.after_repeat(self, cycle: Cycle, count: RepeatCount) -> Coding {
  opaque

  claim if result.cursor.is_valid() { @cursor.is_valid() }

  var next = self
  next.cursor = @graph.counts.advance(@graph.cycles.advance(@cursor, cycle), count - min_repeat)
  next.graph.cycles = @graph.cycles.after(cycle)
  next.graph.counts = @graph.counts.after(count - min_repeat)
  next
}

spec fn Coding.after_function(self, callee: Function) -> Coding {
  opaque

  claim if result.cursor.is_valid() { @cursor.is_valid() }

  var next = self
  known = @graph.tables.size - 1
  if not (callee <= known < no_callee) { return @spoiled() }
  next.cursor = @cursor.after_bit(@graph.new_odds, callee == known)
  next.graph.new_odds = @graph.new_odds.after(callee == known)
  if callee == known {
    next.graph.tables += [Table {}]
  } else {
    next.cursor = next.cursor.after_raw(u32(known).bit_width(), callee)
  }

  next
}

spec fn Coding.with_repeat(self, cycle: Cycle, count: RepeatCount) -> Coding {
  opaque

  claim if result.cursor.is_valid() { @cursor.is_valid() and cycle <= @stack.size }

  var next = self
  if cycle > @stack.size or @graph.edges.size > u32.max_value() { return @spoiled() }
  first = @graph.edges.get(@stack[@stack.size - cycle]) else return @spoiled()
  next.graph.edges += [Edge { ..first, place: 0 }]
  next.with_stack(repeated(@stack + [u32(@graph.edges.size)], cycle, count - 1))
}

spec fn Coding.with_call(self, ruled_out: EdgeId, place: Size) -> Coding {
  if @graph.with_unusual(top_of(@stack), ruled_out, place) returns some((graph, edge)) {
    return Coding { graph, cursor: @cursor, stack: @stack + [edge] }
  }

  @spoiled()
}

// These two let a claim run the code that changes the tables, which neither side has its own copy
// of.
fn CallGraph.with_edge(self, caller: Function, callee: Function) -> (CallGraph, u8)? {
  if callee == no_callee { return none }
  var graph = copy self
  place = graph.add_edge(caller, callee)
  (graph, place)
}

fn CallGraph.with_unusual(
  self,
  top: EdgeId,
  ruled_out: EdgeId,
  place: Size,
) -> (CallGraph, EdgeId)? {
  var graph = copy self
  edge = graph.learn_unusual(top, ruled_out, place)
  (graph, edge)
}
