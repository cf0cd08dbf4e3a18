// Counts each different stack, and prints them as flame graph tools read them.
import parallel
import ./names { Names }
import ./stack { Function }
import ./tally { Counts, Tally }

pub type StackCounts { stacks: Map<List<Function>, Counts> = Map() }

pub StackCounts is Tally {
  fn new() -> StackCounts { StackCounts {} }

  fn add(edit self, stack: [Function], counts: Counts) {
    @stacks.get_or_insert(stack, Counts {}).add(counts)
  }

  fn merge(edit self, take other: StackCounts, renumber: fn(Function) -> Function) {
    var renumbered = List<Function>()
    for stack, counts in other.stacks {
      renumbered.clear()
      for function in stack { renumbered.push(renumber(function)) }
      @add(renumbered, counts)
    }
  }

  fn print<E>(take self, names: Names, has_base: Bool, add: fn([u8]) fails E) {
    pieces = Pieces.of(names)
    var lines = (take @stacks).into_list()
    lines.parallel_each((_, edit line) => pieces.rank(edit line.0))
    parallel.sort_owned(edit lines, (a, b) => a.0 < b.0)
    var text = List<u8>()
    for (ranks, counts) in lines {
      text.clear()
      for rank in ranks { text.extend(pieces.texts.name(rank)) }
      if has_base { text.extend(" {counts.base}") }
      text.extend(" {counts.range}\n")
      add(text)
    }
  }
}

// Joined frames are made of pieces: a name and a semicolon for each caller, and then a bare name.
// No name has a semicolon, so they're in byte order just when their pieces are, one by one. That
// isn't so for the names, since "a.b" comes after "a" but before "a;b".
//
// `texts` is in byte order. `ranks` has where function f is in it at 2f, and as a caller at 2f + 1.
type Pieces { texts: Names, ranks: List<u32> }

fn Pieces.of(names: Names) -> Pieces {
  order = List.filled_by(2 * names.count(), k => k).sorted_by(k => piece(names, k))
  var pieces = Pieces { texts: Names.new(), ranks: List.filled(order.size, 0) }
  for rank, k in order {
    pieces.texts.push(piece(names, k))
    pieces.ranks[k] = u32(rank)
  }

  pieces
}

fn piece(names: Names, k: Int) -> [u8] {
  names.bytes[names.starts[k / 2]..names.starts[k / 2 + 1] - 1 + k % 2]
}

// Replaces each function with its piece's rank.
fn Pieces.rank(self, edit stack: [u32]) {
  last = stack.size - 1
  for depth, edit frame in stack { frame = @ranks[2 * Int(frame) + Int(depth < last)] }
}
