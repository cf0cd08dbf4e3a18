// Rebuilds the stacks of a page's samples, for those who need their functions and not their text.
import ./names { Names }
import ./page { Page, threads_used }
import ./run { moves_at, moves_end, read_kept, read_move }
import ./spelling { Reading, read_page }
import ./stack { Function, Move, enter, unfolded }

// `latest` has the latest stack of each thread so far, by its position on the page.
pub type PageStacks {
  pub readonly latest: List<List<Function>> = [],
  next_move: Size = 0,
  next_frame: Size = 0,
}

pub fn PageStacks.new() -> PageStacks { PageStacks {} }

pub spec fn PageStacks.agrees_with(self, reading: Reading) -> Bool {
  @latest == reading.stacks
    and @next_move == reading.next_move
    and @next_frame == reading.next_frame
}

// Makes this sample's stack the latest of its thread. Each of the page's has to be read in turn.
pub inline fn PageStacks.read(edit self, page: Page, sample: Size) {
  // It gives a sample the same stack as the printer does.
  claim every names: (Names, Names) {
    if page.is_valid()
        and (old @latest).size == threads_used(page.positions[..sample])
        and (old self).agrees_with(read_page(page, names.0, names.1, sample)) {
      @agrees_with(read_page(page, names.0, names.1, sample + 1))
        and @latest.size == threads_used(page.positions[..sample + 1])
    }
  }

  (position, left) = (page.positions[sample], page.returns[sample])
  is_new = position == @latest.size
  if is_new { @latest.push([]) }
  edit stack = @latest[position]

  // A page leaves out the frames that a thread's first sample returns from.
  if is_new { enter_moves(edit stack, page.frames, edit @next_frame) }
  depth = if is_new { stack.size + left } else { stack.size }
  stack.truncate(read_kept(page.moves, edit @next_move, depth, left))
  enter_moves(edit stack, page.moves, edit @next_move)
}

inline fn enter_moves(edit stack: List<Function>, moves: [u8], edit at: Size) {
  claim stack == unfolded(old stack, moves_at(moves, old at)) and at == moves_end(moves, old at)

  spec var done = List<Move>()
  loop {
    invariant stack == unfolded(old stack, done)
      and moves_end(moves, at) == moves_end(moves, old at)
    invariant done + moves_at(moves, at) == moves_at(moves, old at)

    move = read_move(moves, edit at) else return
    enter(edit stack, move)
    spec done += [move]
  }
}
