// Rebuilds the stacks of a page's samples, for those who need their functions and not their text.
import ./page { Page }
import ./run { read_kept, read_move }
import ./stack { Function, enter }

// `latest` has the latest stack of each thread so far, by its position on the page.
pub type PageStacks {
  pub readonly latest: List<List<Function>> = [],
  next_move: Size = 0,
  next_frame: Size = 0,
}

pub fn PageStacks.new() -> PageStacks { PageStacks {} }

// Makes this sample's stack the latest of its thread. Each of the page's has to be read in turn.
pub inline fn PageStacks.read(edit self, page: Page, sample: Size) {
  (position, left) = (page.positions[sample], page.returns[sample])
  is_new = position == @latest.size
  if is_new { @latest.push([]) }
  edit stack = @latest[position]

  // A page leaves out the frames that a thread's first sample returns from.
  if is_new { enter_moves(edit stack, page.frames, edit @next_frame) }
  depth = if is_new { stack.size + left } else { stack.size }
  stack.truncate(read_kept(page.moves, edit @next_move, depth, left))
  enter_moves(edit stack, page.moves, edit @next_move)
}

inline fn enter_moves(edit stack: List<Function>, moves: [u8], edit at: Size) {
  while read_move(moves, edit at) is some(move) { enter(edit stack, move) }
}
