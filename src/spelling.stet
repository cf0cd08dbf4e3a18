// What the printer's text should be, for its claims.
import ./names { Names }
import ./page { Page }
import ./run { kept_at, kept_end, moves_at, moves_end }
import ./stack { Function, unfolded }

// A plain reading of a page's first samples. `stacks` has each thread's latest stack.
pub spec data Reading {
  lines: List<List<u8>> = [],
  stacks: List<List<Function>> = [],
  next_move: Int = 0,
  next_frame: Int = 0,
}

pub spec fn read_page(page: Page, threads: Names, functions: Names, count: Int) -> Reading {
  opaque

  claim if 0 <= count <= page.positions.size and page.is_valid() { result.lines.size == count }

  if count <= 0 or count > page.positions.size or not page.is_valid() { return Reading {} }
  before = read_page(page, threads, functions, count - 1)
  position = page.positions[count - 1]
  left = page.returns[count - 1]
  first_move = kept_end(before.next_move, left)
  stack = unfolded(kept_frames(page, before, position, left), moves_at(page.moves, first_move))
  line = signed_decimal(page.times[count - 1])
    + ['\t']
    + after_time(threads.spelling(page.threads[position]), stack, functions)
  is_new = position >= before.stacks.size
  Reading {
    lines: before.lines + [line],
    stacks: if is_new {
      before.stacks + [stack]
    } else {
      before.stacks.with_item_at(position, stack)
    },
    next_move: moves_end(page.moves, first_move),
    next_frame: if is_new { moves_end(page.frames, before.next_frame) } else { before.next_frame },
  }
}

// What a sample keeps of its thread's previous stack.
pub spec fn kept_frames(page: Page, before: Reading, position: u16, left: u8) -> [Function] {
  if before.stacks.get(position) is some(stack) {
    return outer(stack, kept_at(page.moves, before.next_move, stack.size, left))
  }

  given = unfolded([], moves_at(page.frames, before.next_frame))
  outer(given, kept_at(page.moves, before.next_move, given.size + left, left))
}

pub spec fn outer(stack: [Function], count: Int) -> [Function] {
  stack[..min(max(count, 0), stack.size)]
}

// A line from its thread on, without the newline. `thread` has a semicolon, which becomes a tab.
pub spec fn after_time(thread: [u8], stack: [Function], names: Names) -> [u8] {
  but_last(but_last(thread) + ['\t'] + spelled(stack, names))
}

pub spec fn but_last(bytes: [u8]) -> [u8] { bytes[..max(bytes.size - 1, 0)] }

pub spec fn joined(lines: [List<u8>]) -> [u8] { lines.flat_map(line => line + ['\n']) }

// Whether the text starts with these lines, each followed by its only newline.
pub spec fn starts_with_lines(text: [u8], lines: [List<u8>]) -> Bool {
  claim if result {
    every line in lines { line.size < text.size }
  }

  line = lines.first() else return true
  text.find('\n') == line.size
    and text[..line.size] == line
    and starts_with_lines(text[line.size + 1..], lines[1..])
}

// The text of those of the first `count` lines that are chosen.
pub spec fn chosen_lines(lines: [List<u8>], chosen: [Bool], count: Int) -> [u8] {
  require 0 <= count <= min(lines.size, chosen.size)

  if count == 0 { return [] }
  earlier = chosen_lines(lines, chosen, count - 1)
  if chosen[count - 1] { earlier + lines[count - 1] + ['\n'] } else { earlier }
}

// A stack's names, each with a semicolon after it.
pub spec fn spelled(stack: [Function], names: Names) -> [u8] {
  claim result.size == 0 or result.last() == ';'

  last = stack.last() else return []
  spelled(stack[..stack.size - 1], names) + names.spelling(last)
}

// Whether `sizes` says where each frame ends, in a line whose frames start at `sizes[0]`.
pub spec fn measures(sizes: [Int], stack: [Function], names: Names) -> Bool {
  sizes.size == stack.size + 1
    and every k in 0..sizes.size { sizes[k] == sizes[0] + spelled(stack[..k], names).size }
}

// Whether a line that's being written has just this stack's frames after its thread.
pub spec fn shows(line: [u8], sizes: [Int], stack: [Function], names: Names) -> Bool {
  opaque

  claim if result { sizes.size == stack.size + 1 }

  measures(sizes, stack, names)
    and 0 <= sizes[0] <= line.size
    and line[sizes[0]..] == spelled(stack, names)
}

pub proof fn outer_frames_come_first(stack: [Function], depth: Int, names: Names) {
  require 0 <= depth <= stack.size
  claim spelled(stack[..depth], names).is_prefix_of(spelled(stack, names))
}

pub proof fn shows_call(
  line: [u8],
  sizes: [Int],
  stack: [Function],
  function: Function,
  names: Names,
) {
  spec longer = line + names.spelling(function)
  claim if shows(line, sizes, stack, names) {
    shows(longer, sizes + [longer.size], stack + [function], names)
  }
}

pub proof fn shows_frame(line: [u8], sizes: [Int], stack: [Function], depth: Int, names: Names) {
  claim if shows(line, sizes, stack, names) and 0 <= depth < sizes.size - 1 {
    sizes.size == stack.size + 1
      and 0 <= sizes[depth] <= sizes[depth + 1] <= line.size
      and line[sizes[depth]..sizes[depth + 1]] == names.spelling(stack[depth])
  }

  if 0 <= depth < stack.size { outer_frames_come_first(stack, depth + 1, names) }
}

pub proof fn shows_outer_frames(
  line: [u8],
  sizes: [Int],
  stack: [Function],
  kept: Int,
  names: Names,
) {
  claim if shows(line, sizes, stack, names) and 0 <= kept < sizes.size {
    sizes.size == stack.size + 1
      and 0 <= sizes[0] <= sizes[kept] <= line.size
      and shows(line[..sizes[kept]], sizes[..kept + 1], stack[..kept], names)
  }
}

pub proof fn lines_have_no_newline(page: Page, threads: Names, functions: Names, count: Int) {
  require page.is_valid(), 0 <= count <= page.times.size
  require threads.has_no_newline(), functions.has_no_newline()
  claim every line in read_page(page, threads, functions, count).lines { not line.has('\n') }

  if count > 0 {
    lines_have_no_newline(page, threads, functions, count - 1)
    before = read_page(page, threads, functions, count - 1)
    left = page.returns[count - 1]
    frames_have_no_newline(
      unfolded(
        kept_frames(page, before, page.positions[count - 1], left),
        moves_at(page.moves, kept_end(before.next_move, left)),
      ),
      functions,
    )
  }
}

proof fn frames_have_no_newline(stack: [Function], names: Names) {
  require names.has_no_newline()
  claim not spelled(stack, names).has('\n')
}

pub proof fn splits_at_newlines(text: [u8], lines: [List<u8>]) {
  require joined(lines).is_prefix_of(text), every line in lines { not line.has('\n') }
  claim starts_with_lines(text, lines)

  if lines.first() is some(line) {
    prove joined(lines) == line + ['\n'] + joined(lines[1..])
    splits_at_newlines(text[line.size + 1..], lines[1..])
  }
}

pub proof fn keeps_all(lines: [List<u8>], chosen: [Bool], count: Int) {
  require 0 <= count <= min(lines.size, chosen.size)
  claim if not chosen.has(false) { chosen_lines(lines, chosen, count) == joined(lines[..count]) }
}
