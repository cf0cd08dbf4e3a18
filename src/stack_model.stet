// Codes each stack as moves from what it keeps of the same thread's previous stack.
import ./call_graph { CallGraph, EdgeId, root }
import ./numbers { NumberModel }
import ./page { Page, threads_used }
import ./range_coder { Coder, Corrupt }
import ./run { Run, many_returns, put_kept, put_move, read_kept, read_move }

// `position` is the thread's in the last page that had it.
data ThreadStack { edges: List<EdgeId> = [], position: u16 = 0 }

// `frames` is scratch space, so that each page's list can be made at its final size.
pub type StackModel {
  pub readonly graph: CallGraph = CallGraph.new(),
  threads: List<ThreadStack> = [],
  kept_frames: NumberModel = NumberModel.new(),
  frames: List<u8> = [],
}
  claim @graph.is_valid() and every thread in @threads { @graph.has_edges(thread.edges) }

pub fn StackModel.new() -> StackModel { StackModel {} }

pub fn StackModel.set_thread_count(edit self, count: Size) {
  @threads.grow_to(count, ThreadStack {})
}

// Codes the moves of a run whose threads and returns both sides know. A decoder adds them to
// `decoded`. Returns how many frames they enter, which can't be more than `max_calls`.
pub inline fn StackModel.code<C: Coder>(
  edit self,
  edit coder: C,
  run: Run,
  max_calls: Size,
  edit decoded: List<u8>,
) -> Size {
  var at: Size = 0, calls_left = Int(max_calls)
  for sample, thread in run.threads {
    invariant @graph.is_valid() and every other in @threads { @graph.has_edges(other.edges) }

    edit stack = @threads[thread].edges
    returns = run.returns[sample]
    coder.ensure(returns <= stack.size)
    var kept = stack.size - returns
    if returns == many_returns {
      // What's kept varies less than what's left, when a thread comes out of a deep recursion.
      given = if C.is_encoder { read_kept(run.moves, edit at, stack.size, returns) } else { 0 }
      kept = @kept_frames.code(edit coder, given)
      coder.ensure(kept <= stack.size - returns)
      if not C.is_encoder { _ = put_kept(edit decoded, stack.size, kept) }
    }

    left = stack.get(kept) else root
    stack.truncate(kept)
    @graph.code(edit coder, edit stack, left, kept + calls_left, run.moves, edit at, edit decoded)
    calls_left -= stack.size - kept
    coder.ensure(calls_left >= 0)
  }

  max_calls - calls_left
}

// Returns the page for a run whose moves are about to be decoded, without those moves.
pub fn StackModel.open_page(edit self, run: Run) -> Page fails Corrupt {
  claim if succeeds { result.times == run.times and result.returns == run.returns }
  claim if succeeds and run.is_valid() { result.is_valid() }

  // Each sample keeps its thread.
  claim if succeeds {
    result.positions.size == run.threads.size and every sample, thread in run.threads {
      result.threads.get(result.positions[sample]) == thread
    }
  }

  var page = Page { times: run.times, returns: run.returns }
  page.positions.reserve_exact(run.threads.size)
  for sample, thread in run.threads {
    invariant page.positions.size == sample and page.threads.size == threads_used(page.positions)
    invariant every done in 0..sample {
      page.positions[done] <= threads_used(page.positions[..done])
    }

    invariant every done in 0..sample {
      page.threads.get(page.positions[done]) == run.threads[done]
    }

    edit stack = @threads[thread]
    if page.threads.get(stack.position) != thread {
      depth = Size.of(stack.edges.size - run.returns[sample]) else fail Corrupt {}
      stack.position = u16(page.threads.size)
      page.threads.push(thread)
      for edge in stack.edges[..depth] { put_move(edit @frames, :call(@graph.function(edge))) }
      put_move(edit @frames, none)
    }

    page.positions.push(stack.position)
  }

  page.frames = copy @frames[..]
  @frames.clear()
  page
}
