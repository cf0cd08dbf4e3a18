// What the printer's text should be, for its claims.
import ./names { Names }
import ./stack { Function, repeated }

// A stack's names, each with a semicolon after it.
pub spec fn spelled(stack: [Function], names: Names) -> [u8] {
  last = stack.last() else return []
  spelled(stack[..stack.size - 1], names) + names.spelling(last)
}

// Whether `sizes` says where each frame ends, in a line whose frames start at `sizes[0]`.
pub spec fn measures(sizes: [Int], stack: [Function], names: Names) -> Bool {
  sizes.size == stack.size + 1
    and every k in 0..sizes.size { sizes[k] == sizes[0] + spelled(stack[..k], names).size }
}

// Whether a line that's being written has just this stack's frames after its thread.
pub spec fn shows(line: [u8], sizes: [Int], stack: [Function], names: Names) -> Bool {
  opaque

  measures(sizes, stack, names)
    and 0 <= sizes[0] <= line.size
    and line[sizes[0]..] == spelled(stack, names)
}

pub proof fn outer_frames_come_first(stack: [Function], depth: Int, names: Names) {
  require 0 <= depth <= stack.size
  claim spelled(stack[..depth], names).is_prefix_of(spelled(stack, names))
}

pub proof fn shows_call(
  line: [u8],
  sizes: [Int],
  stack: [Function],
  function: Function,
  names: Names,
) {
  spec longer = line + names.spelling(function)
  claim if shows(line, sizes, stack, names) {
    shows(longer, sizes + [longer.size], stack + [function], names)
  }
}

pub proof fn shows_frame(line: [u8], sizes: [Int], stack: [Function], depth: Int, names: Names) {
  claim if shows(line, sizes, stack, names) and 0 <= depth < sizes.size - 1 {
    sizes.size == stack.size + 1
      and 0 <= sizes[depth] <= sizes[depth + 1] <= line.size
      and line[sizes[depth]..sizes[depth + 1]] == names.spelling(stack[depth])
  }

  if 0 <= depth < stack.size { outer_frames_come_first(stack, depth + 1, names) }
}

pub proof fn shows_outer_frames(
  line: [u8],
  sizes: [Int],
  stack: [Function],
  kept: Int,
  names: Names,
) {
  claim if shows(line, sizes, stack, names) and 0 <= kept < sizes.size {
    sizes.size == stack.size + 1
      and 0 <= sizes[0] <= sizes[kept] <= line.size
      and shows(line[..sizes[kept]], sizes[..kept + 1], stack[..kept], names)
  }

  if 0 <= kept <= stack.size { outer_frames_come_first(stack, kept, names) }
}
