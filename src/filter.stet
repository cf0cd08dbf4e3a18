// Chooses samples by their thread and their functions.
import ./names { Names }
import ./stack { Function }
import ./summary { Thread }

// An empty stack is chosen and counted as if it had this one frame.
pub const empty_frame = "[empty]"

// An empty set leaves out no sample.
pub data Filter { threads: Set<List<u8>> = Set(), functions: Set<List<u8>> = Set() }

pub fn Filter.is_empty(self) -> Bool { @threads.is_empty() and @functions.is_empty() }

// A filter for one block. It says by their numbers which names are wanted.
pub type Sieve { threads: List<Bool>, functions: List<Bool>, empty_stack: Bool }

pub fn Filter.sieve(self, threads: Names, functions: Names) -> Sieve {
  Sieve {
    threads: List.filled_by(threads.count(), k => allows(@threads, threads.name(k))),
    functions: List.filled_by(functions.count(), k => allows(@functions, functions.name(k))),
    empty_stack: allows(@functions, empty_frame),
  }
}

fn allows(given: Set<List<u8>>, name: [u8]) -> Bool { given.is_empty() or given.has(name) }

pub inline fn Sieve.passes(self, thread: Thread, stack: [Function]) -> Bool {
  claim result == @lets_through(thread, stack)

  @threads[thread]
    and if stack.is_empty() { @empty_stack } else { stack.any(function => @functions[function]) }
}

pub spec fn Sieve.lets_through(self, thread: Thread, stack: [Function]) -> Bool {
  @threads.get(thread) == true
    and if stack.size == 0 {
      @empty_stack
    } else {
      stack.any(function => @functions.get(function) == true)
    }
}

// A sample is chosen just if it has one of any threads that are given, and one of any functions.
pub proof fn sieve_goes_by_names(
  filter: Filter,
  threads: Names,
  functions: Names,
  thread: Thread,
  stack: [Function],
) {
  require thread < threads.count(), every function in stack { function < functions.count() }
  claim filter.sieve(threads, functions).lets_through(thread, stack)
    == ((filter.threads.is_empty() or filter.threads.has(threads.name(thread)))
      and (filter.functions.is_empty()
        or (stack.size == 0 and filter.functions.has("[empty]".bytes))
        or any function in stack { filter.functions.has(functions.name(function)) }))
}
