// A page is a run that says how its threads' stacks stand at its start, so any core can print it.
import ./stack { Function }
import ./summary { Thread, Time }

// A thread's stack at the start of a page, less the returns of its first sample there. That's the
// page's next `depth` frames.
pub data Opening { thread: Thread, depth: Size }

// The lists are a Run's, but a sample's thread is given by the position of its opening. Openings
// are in order of first use.
pub data Page {
  times: List<Time> = [],
  positions: List<u16> = [],
  returns: List<u8> = [],
  moves: List<u8> = [],
  openings: List<Opening> = [],
  frames: List<Function> = [],
}
