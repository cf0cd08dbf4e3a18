// Counts each different stack, and prints them as flame graph tools read them.
import ./frame_printing { make_room, put_copy, put_name }
import ./names { Names, Numbering, padding }
import ./stack { Function }
import ./stack_order { StoredStack, frame_bytes, in_order }
import ./tally { Counts, Tally }

// `counts` has an item for each of `stacks`. Those that are waiting aren't yet in either.
pub type StackCounts { stacks: Numbering, counts: List<Counts> = [], waiting: Waiting = Waiting {} }

// Stacks are looked up many at a time, so that the processor can wait for them all at once.
data Waiting {
  bytes: List<u8> = [],
  starts: List<Size> = [],
  ends: List<Size> = [],
  counts: List<Counts> = [],
}

const max_waiting_bytes = 1 << 13

pub StackCounts is Tally {
  fn new(seed: u64) -> StackCounts { StackCounts { stacks: Numbering.new(seed) } }

  fn add(edit self, stack: [Function], counts: Counts) {
    claim @has_added(old self, counts.range, counts.base)

    @add_frames(stack.size, depth => stack[depth], counts)
  }

  fn merge(edit self, take other: StackCounts, renumber: fn(Function) -> Function) {
    claim @has_added(old self, (old other).range_sum(), (old other).base_sum())

    other.look_up()
    for number, counts in other.counts {
      invariant @has_added(
        old self,
        other.counts[..number].sum(item => item.range),
        other.counts[..number].sum(item => item.base),
      )

      frames = other.stacks.names.name(number)
      @add_frames(
        frames.size / frame_bytes,
        depth => renumber(frames.load_le32(frame_bytes * depth)),
        counts,
      )
    }
  }

  fn print<E>(take self, names: Names, has_base: Bool, add: fn([u8]) fails E) {
    @look_up()
    order = in_order(@stacks.names, names)
    var text = List<u8>(), done: Size = 0
    while done < order.size {
      (size, lines) = @put_lines(edit text, order[done..], names, has_base)
      add(text[..size])
      done += lines
    }
  }
}

inline fn StackCounts.add_frames(
  edit self,
  depth: Size,
  function_at: fn(Size) -> Function,
  counts: Counts,
) {
  claim @has_added(old self, counts.range, counts.base)

  start = @waiting.ends.last() else 0
  end = start + frame_bytes * depth
  @waiting.bytes.grow_to(end + padding, 0)
  edit frames = @waiting.bytes[start..end]
  for k in 0..depth { frames.store_le32(frame_bytes * k, function_at(k)) }
  @waiting.starts.push(start)
  @waiting.ends.push(end)
  @waiting.counts.push(counts)
  if end >= max_waiting_bytes { @look_up() }
}

// Counts the stacks that are waiting.
fn StackCounts.look_up(edit self) {
  claim @has_added(old self, 0, 0) and @waiting.counts.is_empty()

  var numbers = List<u32>()
  @stacks.number_all(@waiting.bytes, @waiting.starts, @waiting.ends, edit numbers)
  @counts.grow_to(@stacks.names.count(), Counts {})
  for k, counts in @waiting.counts {
    invariant @counts.sum(item => item.range)
      == (old @counts).sum(item => item.range) + @waiting.counts[..k].sum(item => item.range)
    invariant @counts.sum(item => item.base)
      == (old @counts).sum(item => item.base) + @waiting.counts[..k].sum(item => item.base)

    @counts[numbers[k]].add(counts)
  }

  @waiting.starts.clear()
  @waiting.ends.clear()
  @waiting.counts.clear()
}

// Whether the counts add up to this many more samples than an earlier tally's, in each window.
spec fn StackCounts.has_added(self, before: StackCounts, range: Int, base: Int) -> Bool {
  @range_sum() == before.range_sum() + range and @base_sum() == before.base_sum() + base
}

spec fn StackCounts.range_sum(self) -> Int {
  @counts.sum(item => item.range) + @waiting.counts.sum(item => item.range)
}

spec fn StackCounts.base_sum(self) -> Int {
  @counts.sum(item => item.base) + @waiting.counts.sum(item => item.base)
}

const chunk_bytes = 1 << 18

// A stack is fetched this many lines before it's printed, since they're scattered once sorted.
const lines_ahead = 8

// Spells out about a chunk of the first stacks' lines, and returns how many bytes and lines that
// is. Each starts as a copy of the callers that it shares with the one before.
simd fn StackCounts.put_lines(
  self,
  edit text: List<u8>,
  order: [StoredStack],
  names: Names,
  has_base: Bool,
) -> (Size, Size) {
  stacks = @stacks.names.bytes[..]

  // The latest line is at `start`, and its first k frames take `sizes[k]` bytes.
  var at: Size = 0, start: Size = 0, sizes: List<Size> = [0], ending = List<u8>()
  for line, stack in order {
    if at >= chunk_bytes { return (at, line) }
    if order.get(line + lines_ahead) is some(later) {
      for offset in [0, 64, 128] { stacks.prefetch(later.start + offset) }
      @counts.prefetch(later.number)
    }

    kept = if line == 0 { 0 } else { stack.shared_callers(order[line - 1], stacks) }
    sizes.truncate(kept + 1)
    (start, at) = (at, put_copy(edit text, at, start, sizes[kept]))
    for depth in kept..stack.depth {
      at = put_name(edit text, at, names, stack.frame(stacks, depth))
      sizes.push(at - start)
    }

    text[at - 1] = ' '
    counts = @counts[stack.number]
    ending.clear()
    if has_base {
      ending.extend_number(counts.base, 10)
      ending.push(' ')
    }

    ending.extend_number(counts.range, 10)
    ending.push('\n')
    make_room(edit text, at + ending.size)
    text[at..at + ending.size].copy_from(ending)
    at += ending.size
  }

  (at, order.size)
}
