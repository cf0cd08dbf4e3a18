// A page is a run that says how its threads' stacks stand at its start, so any core can print it.
import ./summary { Thread, Time }

// The first lists are a Run's, but a sample's thread is given by its position in `threads`, which
// is in order of first use. For each of those, `frames` has a call for each frame that its first
// sample's returns leave, and then an end.
pub data Page {
  times: List<Time> = [],
  positions: List<u16> = [],
  returns: List<u8> = [],
  moves: List<u8> = [],
  threads: List<Thread> = [],
  frames: List<u8> = [],
}

pub spec fn Page.is_valid(self) -> Bool {
  @times.size == @positions.size
    and @returns.size == @positions.size
    and every sample, position in @positions {
      position < @threads.size and position <= threads_used(@positions[..sample])
    }
}

// How many threads a page has after samples with these positions.
pub spec fn threads_used(positions: [u16]) -> Int {
  last = positions.last() else return 0
  max(threads_used(positions[..positions.size - 1]), last + 1)
}
