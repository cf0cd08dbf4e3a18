// What coding a run's stacks does on either side: how it advances the cursor, and what's learned.
part of stack_model

pub spec data Stacks {
  graph: CallGraph,
  threads: List<ThreadStack>,
  kept_frames: NumberModel,
  cursor: Cursor,
  calls_left: Int,
}

pub spec fn Stacks.of<C: Coder>(
  model: StackModel,
  coder: C,
  stream: [u8],
  calls_left: Int,
) -> Stacks {
  Stacks {
    graph: model.graph,
    threads: model.threads,
    kept_frames: model.kept_frames,
    cursor: coder.cursor(stream),
    calls_left,
  }
}

spec fn Stacks.spoiled(self) -> Stacks { Stacks { ..self, cursor: lost() } }

pub spec fn Stacks.after_run(self, run: Run, count: Int) -> Stacks {
  claim if result.cursor.is_valid() { @cursor.is_valid() }

  if count <= 0 { return self }
  if count > min(run.threads.size, run.returns.size) { return @spoiled() }
  last = count - 1
  @after_run(run, last)
    .after_stack(run.threads[last], run.returns[last], run.moves, run.offset(last))
}

proof fn reads_earlier_stacks(start: Stacks, run: Run, earlier: Int, count: Int) {
  require 0 <= earlier <= count
  claim if start.after_run(run, count).cursor.is_valid() {
    start.after_run(run, earlier).cursor.is_valid()
  }
}

spec fn Stacks.after_stack(self, thread: Thread, left: u8, moves: [u8], at: Int) -> Stacks {
  opaque

  claim if result.cursor.is_valid() { @cursor.is_valid() }

  var next = self
  stack = @threads.get(thread)?.edges else return @spoiled()
  kept = kept_at(moves, at, stack.size, left)
  if not (0 <= kept <= stack.size - left) { return @spoiled() }
  if left == many_returns {
    next.cursor = @kept_frames.advance(@cursor, kept)
    next.kept_frames = @kept_frames.after(kept)
  }

  coded = Coding { graph: @graph, cursor: next.cursor, stack: stack[..kept] }.after_moves(
    stack.get(kept) else root,
    kept + @calls_left,
    moves,
    kept_end(at, left),
  )
  calls_left = @calls_left - (coded.stack.size - kept)
  if calls_left < 0 or coded.stack.size > Size.max_items() { return @spoiled() }
  next.threads[thread].edges = coded.stack
  Stacks { ..next, graph: coded.graph, cursor: coded.cursor, calls_left }
}
