// Spells out a line's frames. Each function writes at an offset in `out`, and returns where it
// ended. It may spoil the padding after that. The line's thread is at `start`, and `sizes` has how
// far each frame ends from there.
import ./names { Names, padding }
import ./run { far_call, move_at, moves_at, moves_end, read_move }
import ./spelling { shows, shows_call, shows_frame }
import ./stack { Cycle, Function, Move, RepeatCount, repeated, unfolded, unfolds_in_turn }

pub inline fn put_moves(
  edit out: List<u8>,
  from: Size,
  start: Size,
  edit sizes: List<Size>,
  moves: [u8],
  edit next: Size,
  names: Names,
) -> Size {
  proved require start <= from <= out.size
  claim from <= result <= out.size and out[..from] == (old out)[..from]
  claim (old sizes).is_prefix_of(sizes) and next == moves_end(moves, old next)

  // It spells out exactly the frames that the moves stand for.
  claim every stack: List<Function> {
    if shows((old out)[start..from], old sizes, stack, names) {
      shows(out[start..result], sizes, unfolded(stack, moves_at(moves, old next)), names)
    }
  }

  var at = from
  spec var done = List<Move>()
  loop {
    invariant from <= at <= out.size and out[..from] == (old out)[..from]
    invariant (old sizes).is_prefix_of(sizes)
      and moves_end(moves, next) == moves_end(moves, old next)
    invariant done + moves_at(moves, next) == moves_at(moves, old next)
    invariant every stack: List<Function> {
      if shows((old out)[start..from], old sizes, stack, names) {
        shows(out[start..at], sizes, unfolded(stack, done), names)
      }
    }

    spec first = next
    (at, next) = put_short_calls(edit out[start..], at - start, edit sizes, moves, next, names)
    at += start
    prove every stack: List<Function> {
      if shows((old out)[start..from], old sizes, stack, names) {
        shows(out[start..at], sizes, unfolded(stack, done + short_calls(moves, first, next)), names)
      }
    } by {
      unfolds_in_turn(stack, done, short_calls(moves, first, next))
    }

    spec done += short_calls(moves, first, next)

    move = read_move(moves, edit next) else return at
    match move {
      :call(function) => at = put_call(edit out, at, start, edit sizes, function, names)
      :repeat(cycle, count) =>
        at = put_repeat(edit out, at, start, edit sizes, cycle, count, proof_only(names))
    }

    spec done += [move]
  }
}

inline fn put_call(
  edit out: List<u8>,
  at: Size,
  start: Size,
  edit sizes: List<Size>,
  function: Function,
  names: Names,
) -> Size {
  proved require start <= at <= out.size
  claim at <= result <= out.size
    and out[..at] == (old out)[..at]
    and (old sizes).is_prefix_of(sizes)
  claim every stack: List<Function> {
    if shows((old out)[start..at], old sizes, stack, names) {
      shows(out[start..result], sizes, stack + [function], names)
    }
  }

  end = put_name(edit out, at, names, function)
  sizes.push(end - start)
  end
}

inline fn put_repeat(
  edit out: List<u8>,
  from: Size,
  start: Size,
  edit sizes: List<Size>,
  cycle: Cycle,
  count: RepeatCount,
  names: ProofOnly<Names>,
) -> Size {
  proved require start <= from <= out.size
  claim from <= result <= out.size
    and out[..from] == (old out)[..from]
    and (old sizes).is_prefix_of(sizes)
  claim every stack: List<Function> {
    if shows((old out)[start..from], old sizes, stack, names) {
      shows(out[start..result], sizes, repeated(stack, cycle, count), names)
    }
  }

  var at = from
  for done in 0..Int(count) {
    invariant every stack: List<Function> {
      if shows((old out)[start..from], old sizes, stack, names) {
        shows(out[start..at], sizes, repeated(stack, cycle, done), names)
      }
    }

    frame = sizes.size - cycle
    spec (line, ends) = (out[start..at], sizes)
    at = put_copy(edit out, at, start + sizes[frame - 1], sizes[frame] - sizes[frame - 1])
    sizes.push(at - start)
    prove every stack: List<Function> {
      if shows(line, ends, stack, names) {
        cycle <= stack.size
          and shows(out[start..at], sizes, stack + [stack[stack.size - cycle]], names)
      }
    } by {
      shows_frame(line, ends, stack, frame - 1, names)
      shows_call(line, ends, stack, stack[stack.size - cycle], names)
    }
  }

  at
}

// The usual case of `put_moves`, in a loop that's small enough to stay in registers. It stops at
// anything else, and returns how far it got in `out` and in `moves`.
inline fn put_short_calls(
  edit out: [u8],
  from: Size,
  edit sizes: List<Size>,
  moves: [u8],
  first: Size,
  names: Names,
) -> (Size, Size) {
  proved require from <= out.size
  claim from <= result.0 <= out.size and out[..from] == (old out)[..from]
  claim (old sizes).is_prefix_of(sizes) and moves_end(moves, result.1) == moves_end(moves, first)
  claim short_calls(moves, first, result.1) + moves_at(moves, result.1) == moves_at(moves, first)
  claim every stack: List<Function> {
    if shows((old out)[..from], old sizes, stack, names) {
      shows(out[..result.0], sizes, unfolded(stack, short_calls(moves, first, result.1)), names)
    }
  }

  (starts, bytes) = (names.starts[..], names.bytes[..])
  var at = from, next = first
  while moves.le16(next) is some(word) and word < far_call and at + padding <= out.size {
    invariant (old sizes).is_prefix_of(sizes) and moves_end(moves, next) == moves_end(moves, first)

    // The line has a frame for each call that's been read.
    invariant every stack: List<Function> {
      if shows((old out)[..from], old sizes, stack, names) {
        shows(out[..at], sizes, unfolded(stack, short_calls(moves, first, next)), names)
      }
    }

    size = starts[Int(word) + 1] - starts[word]
    if not (0 <= size <= padding) { break }
    spec (line, ends) = (out[..at], sizes)
    out[at..at + padding].copy_from(bytes[starts[word]..starts[word] + padding])
    at += size
    sizes.push(at)
    next += 2
    prove out[..at] == line + names.spelling(word)
  }

  (at, next)
}

// The moves from `first` up to `end`, if each takes one word.
spec fn short_calls(moves: [u8], first: Int, end: Int) -> [Move] {
  decreases max(end - first, 0)

  if end > first and move_at(moves, end - 2) is some(move) {
    short_calls(moves, first, end - 2) + [move]
  } else {
    []
  }
}

pub inline fn put_name(edit out: List<u8>, at: Size, names: Names, number: u32) -> Size {
  proved require at <= out.size
  claim at < result <= out.size and out[..result] == (old out)[..at] + names.spelling(number)

  from = names.starts[number]
  size = names.starts[Int(number) + 1] - from
  make_room(edit out, at + size)
  out[at..at + padding].copy_from(names.bytes[from..from + padding])
  if size > padding { out[at..at + size].copy_from(names.bytes[from..from + size]) }
  at + size
}

pub inline fn put_copy(edit out: List<u8>, at: Size, from: Size, size: Size) -> Size {
  proved require at <= out.size
  claim at + size == result <= out.size and out[..at] == (old out)[..at]
  claim if from + size <= at { out[at..result] == (old out)[from..from + size] }

  make_room(edit out, at + size)
  out.copy_items(from, at, size)
  at + size
}

pub inline fn make_room(edit out: List<u8>, size: Size) {
  if size + padding > out.size { out.grow_to(size + size / 16 + 4096, 0) }
}
