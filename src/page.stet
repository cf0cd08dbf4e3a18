// A page is a run that says how its threads' stacks stand at its start, so any core can print it.
import ./summary { Thread, Time }

// The first lists are a Run's, but a sample's thread is given by its position in `threads`, which
// is in order of first use. For each of those, `frames` has a call for each frame that its first
// sample's returns leave, and then an end.
pub data Page {
  times: List<Time> = [],
  positions: List<u16> = [],
  returns: List<u8> = [],
  moves: List<u8> = [],
  threads: List<Thread> = [],
  frames: List<u8> = [],
}

pub spec fn Page.is_valid(self) -> Bool {
  @times.size == @positions.size
    and @returns.size == @positions.size
    and every sample, position in @positions {
      position < @threads.size and position <= threads_before(@positions, sample)
    }
}

// How many threads the samples before this one have.
pub spec fn threads_before(positions: [u16], sample: Int) -> Int {
  require 0 <= sample <= positions.size

  if sample == 0 {
    0
  } else {
    max(threads_before(positions, sample - 1), positions[sample - 1] + 1)
  }
}
