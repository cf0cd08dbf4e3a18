// Codes each stack as moves from what it keeps of the same thread's previous stack.
part proofs/stack_model

import ./call_graph { CallGraph, Coding, EdgeId, root }
import ./numbers { NumberModel }
import ./page { Page, threads_used }
import ./range_coder { Coder, Corrupt, Cursor, is_coded, lost }
import ./run {
  Run, are_moves, call_bytes, kept_at, kept_end, many_returns, move_bytes, moves_end, put_kept,
  put_move, read_kept,
}
import ./summary { Thread }

// `position` is the thread's in the last page that had it.
data ThreadStack { edges: List<EdgeId> = [], position: u16 = 0 }

// `frames` is scratch space, so that each page's list can be made at its final size.
pub type StackModel {
  pub readonly graph: CallGraph = CallGraph.new(),
  threads: List<ThreadStack> = [],
  kept_frames: NumberModel = NumberModel.new(),
  frames: List<u8> = [],
}
  claim @graph.is_valid() and every thread in @threads { @graph.has_edges(thread.edges) }

pub fn StackModel.new() -> StackModel { StackModel {} }

pub fn StackModel.set_thread_count(edit self, count: Size) {
  @threads.grow_to(count, ThreadStack {})
}

// Codes the moves of a run whose threads and returns both sides know. A decoder adds them to
// `decoded`. Returns how many frames they enter, which can't be more than `max_calls`.
pub inline fn StackModel.code<C: Coder>(
  edit self,
  edit coder: C,
  run: Run,
  max_calls: Size,
  edit decoded: List<u8>,
) -> Size {
  // A decoder reads the moves that the encoder wrote, and learns and discards the same.
  claim every stream: List<u8> {
    every moves: List<u8> {
      whole = Run { ..run, moves }
      next = Stacks.of(old self, old coder, stream, max_calls).after_run(whole, run.threads.size)
      if whole.is_valid()
          and whole.has_moves()
          and is_coded<C>(moves == run.moves, next.cursor.is_valid()) {
        succeeds
          and Stacks.of(self, coder, stream, max_calls - result) == next
          and (C.is_encoder or decoded == old decoded + moves)
      }
    }
  }

  var at: Size = 0, calls_left = Int(max_calls)
  for sample, thread in run.threads {
    invariant if C.is_encoder and run.is_valid() and run.has_moves() { at == run.offset(sample) }
    invariant every stream: List<u8> {
      every moves: List<u8> {
        whole = Run { ..run, moves }
        start = Stacks.of(old self, old coder, stream, max_calls)
        if whole.is_valid()
            and whole.has_moves()
            and is_coded<C>(
              moves == run.moves,
              start.after_run(whole, run.threads.size).cursor.is_valid(),
            ) {
          Stacks.of(self, coder, stream, calls_left) == start.after_run(whole, sample)
            and 0 <= whole.offset(sample) <= moves.size
            and (C.is_encoder or decoded == old decoded + moves[..whole.offset(sample)])
        }
      }
    }

    prove every stream: List<u8> {
      every moves: List<u8> {
        whole = Run { ..run, moves }
        start = Stacks.of(old self, old coder, stream, max_calls)
        if start.after_run(whole, run.threads.size).cursor.is_valid() {
          start.after_run(whole, sample + 1).cursor.is_valid()
        }
      }
    } by {
      reads_earlier_stacks(
        Stacks.of(old self, old coder, stream, max_calls),
        Run { ..run, moves },
        sample + 1,
        run.threads.size,
      )
    }

    @code_stack(
      edit coder,
      thread,
      run.returns[sample],
      edit calls_left,
      run.moves,
      edit at,
      edit decoded,
    )
  }

  max_calls - calls_left
}

// `left` is the sample's item in `returns`.
inline fn StackModel.code_stack<C: Coder>(
  edit self,
  edit coder: C,
  thread: Thread,
  left: u8,
  edit calls_left: Int,
  given: [u8],
  edit at: Size,
  edit decoded: List<u8>,
) {
  claim if C.is_encoder and left <= many_returns { at == moves_end(given, kept_end(old at, left)) }
  claim every stream: List<u8> {
    every wanted: (List<u8>, Size) {
      (moves, first) = wanted
      next = Stacks.of(old self, old coder, stream, old calls_left)
        .after_stack(thread, left, moves, first)
      if left <= many_returns
          and are_moves(moves, kept_end(first, left))
          and is_coded<C>(moves == given and first == old at, next.cursor.is_valid()) {
        succeeds
          and Stacks.of(self, coder, stream, calls_left) == next
          and (C.is_encoder
            or decoded == old decoded + moves[first..moves_end(moves, kept_end(first, left))])
      }
    }
  }

  edit stack = @threads[thread].edges
  coder.ensure(left <= stack.size)
  var kept = stack.size - left
  if left == many_returns {
    kept = code_kept(edit @kept_frames, edit coder, stack.size, given, edit at, edit decoded)
  }

  ruled_out = stack.get(kept) else root
  stack.truncate(kept)
  @graph.code(edit coder, edit stack, ruled_out, kept + calls_left, given, edit at, edit decoded)
  calls_left -= stack.size - kept
  coder.ensure(calls_left >= 0)
}

// What's kept varies less than what's left, when a thread comes out of a deep recursion.
inline fn code_kept<C: Coder>(
  edit model: NumberModel,
  edit coder: C,
  depth: Size,
  given: [u8],
  edit at: Size,
  edit decoded: List<u8>,
) -> Size {
  claim if C.is_encoder { at == old at + 8 }
  claim every stream: List<u8> {
    every wanted: (List<u8>, Size) {
      (moves, first) = wanted
      number = kept_at(moves, first, depth, many_returns)
      fits = 0 <= number <= depth - many_returns and first + 8 <= moves.size
      if is_coded<C>(
        moves == given and first == old at,
        fits and (old model).advance((old coder).cursor(stream), number).is_valid(),
      ) {
        fits
          and succeeds
          and result == number
          and model == (old model).after(number)
          and coder.cursor(stream) == (old model).advance((old coder).cursor(stream), number)
          and (C.is_encoder or decoded == old decoded + moves[first..first + 8])
      }
    }
  } by {
    if wanted.1 + 8 <= wanted.0.size and decoded.size == old decoded.size + 8 {
      little_endian_same(decoded[old decoded.size..], wanted.0[wanted.1..wanted.1 + 8])
    }
  }

  kept = model.code(
    edit coder,
    if C.is_encoder { read_kept(given, edit at, depth, many_returns) } else { 0 },
  )
  coder.ensure(kept <= depth - many_returns)
  if not C.is_encoder { _ = put_kept(edit decoded, depth, kept) }
  kept
}

// Returns the page for a run whose moves are about to be decoded, without those moves.
pub fn StackModel.open_page(edit self, run: Run) -> Page fails Corrupt {
  claim if succeeds { result.times == run.times and result.returns == run.returns }
  claim if succeeds and run.is_valid() { result.is_valid() }

  // Each sample keeps its thread.
  claim if succeeds {
    result.positions.size == run.threads.size and every sample, thread in run.threads {
      result.threads.get(result.positions[sample]) == thread
    }
  }

  // Each thread starts with the frames that its first sample's returns leave of its stack.
  claim if succeeds {
    result.frames == (old self).first_frames(run, run.threads.size)
  }

  var page = Page { times: run.times, returns: run.returns }
  page.positions.reserve_exact(run.threads.size)
  @frames.clear()
  for sample, thread in run.threads {
    invariant page.positions.size == sample and page.threads.size == threads_used(page.positions)
    invariant every done in 0..sample {
      page.positions[done] <= threads_used(page.positions[..done])
    }

    invariant every done in 0..sample {
      page.threads.get(page.positions[done]) == run.threads[done]
    }

    // A thread's remembered position is right once it's on this page, so it's only opened once.
    invariant @frames == (old self).first_frames(run, sample)
    invariant every done in 0..sample {
      run.threads[done] < @threads.size
        and @threads[run.threads[done]].position == page.positions[done]
    }

    invariant every opened in page.threads { run.threads[..sample].has(opened) }

    edit stack = @threads[thread]
    if page.threads.get(stack.position) != thread {
      depth = Size.of(stack.edges.size - run.returns[sample]) else fail Corrupt {}
      stack.position = u16(page.threads.size)
      page.threads.push(thread)
      put_frames(edit @frames, @graph, stack.edges[..depth])
    }

    page.positions.push(stack.position)
  }

  page.frames = copy @frames[..]
  page
}

inline fn put_frames(edit moves: List<u8>, graph: CallGraph, stack: [EdgeId]) {
  claim moves == old moves + call_bytes(graph.frames(stack)) + move_bytes(none)

  for edge in stack { put_move(edit moves, :call(graph.function(edge))) }

  put_move(edit moves, none)
}

// A page's `frames`, as far as the run's first `count` samples.
pub spec fn StackModel.first_frames(self, run: Run, count: Int) -> [u8] {
  if not (0 < count <= run.threads.size) { return [] }
  (earlier, thread) = (@first_frames(run, count - 1), run.threads[count - 1])
  if run.threads[..count - 1].has(thread) { return earlier }
  stack = @threads.get(thread)?.edges else return []
  depth = max(stack.size - (run.returns.get(count - 1) else 0), 0)
  earlier + call_bytes(@graph.frames(stack[..depth])) + move_bytes(none)
}
