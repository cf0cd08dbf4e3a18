// Puts stacks in the byte order of their joined frames, without spelling them out.
import parallel
import ./names { Names, first_difference }
import ./stack { Function }

// An hour may have millions of different stacks, so they're kept end to end as names are. Each is
// its functions' numbers, in this many bytes each.
pub const frame_bytes = 4

// The stack with this number, whose frames are at `start` in the bytes of all the stacks.
pub data StoredStack { number: u32, start: Size, depth: u32, key: Int = 0 }

pub inline fn StoredStack.frame(self, stacks: [u8], depth: Size) -> Function {
  stacks.load_le32(@start + frame_bytes * depth)
}

// How many callers two stacks start with alike.
pub inline fn StoredStack.shared_callers(self, other: StoredStack, stacks: [u8]) -> Size {
  most = Int(min(@depth, other.depth)) - 1
  same_bytes = first_difference(stacks[@start..], stacks[other.start..], frame_bytes * most)
  min(same_bytes / frame_bytes, most)
}

pub fn in_order(stacks: Names, functions: Names) -> List<StoredStack> {
  var all = List.filled_by(stacks.count(), k => StoredStack {
    number: u32(k),
    start: stacks.starts[k],
    depth: u32(stacks.name(k).size / frame_bytes),
  })

  Sorter { stacks: stacks.bytes, ranks: piece_ranks(functions) }.sort(edit all, 0)
  all
}

// Joined frames are made of pieces: a name and a semicolon for each caller, and then a bare name.
// No name has a semicolon, so they're in byte order just when their pieces are, one by one. That
// isn't so for the names, since "a.b" comes after "a" but before "a;b".
//
// Returns each piece's place in byte order. Function f's is at 2f, and at 2f + 1 as a caller.
fn piece_ranks(names: Names) -> List<u32> {
  order = List
    .filled_by(2 * names.count(), k => k)
    .sorted_by(k => names.bytes[names.starts[k / 2]..names.starts[k / 2 + 1] - 1 + k % 2])
  var ranks = List.filled(order.size, u32(0))
  for rank, k in order { ranks[k] = u32(rank) }
  ranks
}

type Sorter { stacks: [u8], ranks: List<u32> }

// Stacks are compared in pairs once there are this few, or once they share so many frames that
// going on could use up the call stack.
const few_stacks = 16
const max_key_depth = 256

// Sorts stacks that have the same frames before `depth`. Comparing pairs would mostly wait for
// memory, so it sorts them by a key made of their next few ranks, and then sorts each tie.
fn Sorter.sort(self, edit group: [StoredStack], depth: Size) {
  if group.size <= few_stacks or depth >= max_key_depth {
    return parallel.sort_with(edit group, (a, b) => @is_before(a, b))
  }

  bits = 64 - u64(@ranks.size).leading_zeros()
  end = depth + 63 / bits
  group.parallel_chunks(4096, (_, edit chunk) => {
    for stack in chunk { @stacks.prefetch(stack.start + frame_bytes * depth) }
    for edit stack in chunk {
      var key = 0
      for k in depth..end {
        key = (key << bits) | if k < stack.depth { Int(@rank(stack, k)) } else { 0 }
      }

      stack.key = key
    }
  })

  parallel.sort_by_int(edit group, stack => stack.key)
  var bounds: List<Int> = [0]
  for k in 1..=group.size {
    if k == group.size or group[k].key != group[k - 1].key { bounds.push(k) }
  }

  parallel.parts(edit group, bounds, (_, edit tie) => @sort(edit tie, end))
}

inline fn Sorter.rank(self, stack: StoredStack, depth: Size) -> u32 {
  @ranks[2 * Int(stack.frame(@stacks, depth)) + Int(depth + 1 < stack.depth)]
}

inline fn Sorter.is_before(self, a: StoredStack, b: StoredStack) -> Bool {
  depth = a.shared_callers(b, @stacks)
  @rank(a, depth) < @rank(b, depth)
}
