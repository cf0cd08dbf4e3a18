// Writes a page's samples as the lines that they were parsed from. Each line starts as a copy of
// its thread's previous one, so only the frames that differ are spelled out.
import ./clockface { Clockface }
import ./filter { Sieve }
import ./frame_printing { make_room, put_copy, put_moves, put_name }
import ./names { Names }
import ./page { Page, threads_used }
import ./page_stacks { PageStacks }
import ./run { kept_at, kept_end, moves_at, moves_end, read_kept }
import ./spelling {
  after_time, but_last, chosen_lines, joined, keeps_all, kept_frames, lines_have_no_newline,
  measures, outer, read_page, shows, shows_outer_frames, splits_at_newlines, starts_with_lines,
}
import ./stack { Function, unfolded }
import ./time_range { TimeRange }

// There's no sieve if every thread and function is wanted.
pub data BlockNames { functions: Names, threads: Names, sieve: Sieve? = none }

// A buffer for one page's text, which is `bytes[..size]`. `lines` has an item for each thread.
pub type Sheet { bytes: List<u8> = [], size: Size = 0, lines: List<Line> = [] }

// A thread's latest line, whose name is at `start`. With k frames, it takes `sizes[k]` bytes from
// there, including a separator at the end.
data Line { start: Size = 0, sizes: List<Size> = [] }

pub fn Sheet.new() -> Sheet { Sheet {} }

pub fn Sheet.text(self) -> [u8] { @bytes[..@size] }

// Replaces the text with the page's lines that are in the range, and that pass any sieve.
pub fn Sheet.print(edit self, page: Page, names: BlockNames, range: TimeRange) {
  spec lines = read_page(page, names.threads, names.functions, page.times.size).lines

  // It prints each chosen sample and no other, with its time, its thread and its frames.
  claim if page.is_valid() and names.threads.has_no_newline() and names.functions.has_no_newline() {
    @size <= @bytes.size and @text() == chosen_lines(lines, choose(page, names, range), lines.size)
  }

  chosen = choose(page, names, range)
  @lines.grow_to(page.threads.size, Line {})
  @size = print_all(edit @bytes, edit @lines, page, names)
  proof if page.is_valid() and names.threads.has_no_newline() and names.functions.has_no_newline() {
    lines_have_no_newline(page, names.threads, names.functions, page.times.size)
    splits_at_newlines(@bytes, lines)
    keeps_all(lines, chosen, lines.size)
  }

  if chosen.has(false) { @keep_lines(chosen) }
}

// Says for each of the page's samples whether to print it.
fn choose(page: Page, names: BlockNames, range: TimeRange) -> List<Bool> {
  claim if page.is_valid() {
    result.size == page.times.size and every sample, time in page.times {
      result[sample] == (range.has(time) and is_wanted(page, names, sample))
    }
  }

  sieve = names.sieve else return page.times.map(time => range.has(time))
  var chosen = List<Bool>(), stacks = PageStacks.new()
  for sample, position in page.positions {
    invariant if page.is_valid() {
      stacks.agrees_with(read_page(page, names.threads, names.functions, sample))
        and stacks.latest.size == threads_used(page.positions[..sample])
        and every done in 0..sample {
          chosen[done] == (range.has(page.times[done]) and is_wanted(page, names, done))
        }
    }

    stacks.read(page, sample)
    passes = sieve.passes(page.threads[position], stacks.latest[position])
    chosen.push(passes and range.has(page.times[sample]))
  }

  chosen
}

// Whether any sieve lets through the thread and the stack that are on a sample's line.
spec fn is_wanted(page: Page, names: BlockNames, sample: Int) -> Bool {
  sieve = names.sieve else return true
  position = page.positions.get(sample) else return false
  thread = page.threads.get(position) else return false
  stacks = read_page(page, names.threads, names.functions, sample + 1).stacks
  stacks.get(position) is some(stack) and sieve.lets_through(thread, stack)
}

fn Sheet.keep_lines(edit self, chosen: [Bool]) {
  // Given a line for each sample, it keeps just the chosen ones, whole and in order.
  claim every lines: List<List<u8>> {
    if lines.size == chosen.size and starts_with_lines(old @bytes, lines) {
      @size <= @bytes.size and @bytes[..@size] == chosen_lines(lines, chosen, chosen.size)
    }
  }

  var from: Size = 0, to: Size = 0
  for done, is_chosen in chosen {
    invariant to <= from and @bytes.size == old @bytes.size
    invariant every lines: List<List<u8>> {
      if lines.size == chosen.size and starts_with_lines(old @bytes, lines) {
        from <= @bytes.size
          and starts_with_lines(@bytes[from..], lines[done..])
          and @bytes[..to] == chosen_lines(lines, chosen, done)
      }
    }

    size = @bytes[from..].find_or_end('\n') + 1
    if is_chosen {
      @bytes.copy_items(from, to, size)
      to += size
    }

    from += size
  }

  @size = to
}

simd fn print_all(edit out: List<u8>, edit lines: [Line], page: Page, names: BlockNames) -> Size {
  claim if page.is_valid() {
    result <= out.size
      and out[..result]
        == joined(read_page(page, names.threads, names.functions, page.times.size).lines)
  }

  var at: Size = 0, next_move: Size = 0, next_frame: Size = 0, opened: Size = 0
  var clock = Clockface.new()
  for sample, position in page.positions {
    spec done = read_page(page, names.threads, names.functions, sample)

    // The text has the lines so far, and each thread's latest is still there to be copied.
    invariant if page.is_valid() {
      out[..at] == joined(done.lines)
        and next_move == done.next_move
        and next_frame == done.next_frame
        and opened == done.stacks.size
        and opened == threads_used(page.positions[..sample])
        and opened <= min(lines.size, page.threads.size)
        and every k in 0..opened {
          lines[k].is_in(
            out[..at],
            names.threads.spelling(page.threads[k]),
            done.stacks[k],
            names.functions,
          )
        }
    }

    spec (text, earlier) = (out[..at], lines)
    spec thread = names.threads.spelling(page.threads.get(position) else 0)
    edit line = lines[position]
    left = page.returns[sample]
    make_room(edit out, at)
    start = at + clock.put(edit out[at..at + 32], page.times[sample])
    spec head = text + signed_decimal(page.times[sample]) + ['\t']
    prove out[..start] == head
    if position == opened {
      at = put_name(edit out, start, names.threads, page.threads[opened])
      at = line.open(
        edit out,
        start,
        at,
        page,
        left,
        edit next_frame,
        edit next_move,
        names.functions,
      )
      opened += 1
    } else {
      kept = read_kept(page.moves, edit next_move, line.sizes.size - 1, left)
      at = line.reopen(edit out, start, kept, proof_only(thread), proof_only(names.functions))
      proof if page.is_valid() {
        stays_in(earlier[position], text, head, thread, done.stacks[position], names.functions)
      }
    }

    spec outer_frames = kept_frames(page, done, position, left)
    spec stack = unfolded(outer_frames, moves_at(page.moves, next_move))

    at = put_moves(
      edit out,
      at,
      start,
      edit line.sizes,
      page.moves,
      edit next_move,
      names.functions,
    )
    prove if page.is_valid() {
      shows(out[start..at], line.sizes, stack, names.functions)
        and is_named(out[start..at], line.sizes, thread)
    }

    line.close(edit out, start, at, proof_only(thread), proof_only(names.functions))
    prove if page.is_valid() {
      out[..at] == head + after_time(thread, stack, names.functions) + ['\n']
        and line.is_in(out[..at], thread, stack, names.functions)
    }

    prove every k in 0..done.stacks.size {
      if page.is_valid() {
        earlier[k].is_in(
          out[..at],
          names.threads.spelling(page.threads[k]),
          done.stacks[k],
          names.functions,
        )
      }
    } by {
      stays_in(
        earlier[k],
        text,
        out[..at],
        names.threads.spelling(page.threads[k]),
        done.stacks[k],
        names.functions,
      )
    }
  }

  at
}

// Whether the text has this line, with this thread and stack.
spec fn Line.is_in(self, text: [u8], thread: [u8], stack: [Function], names: Names) -> Bool {
  opaque

  measures(@sizes, stack, names)
    and @sizes[0] == thread.size > 0
    and @start + @sizes[stack.size] <= text.size
    and text[@start..@start + @sizes[stack.size] - 1] == after_time(thread, stack, names)
}

proof fn stays_in(
  line: Line,
  text: [u8],
  longer: [u8],
  thread: [u8],
  stack: [Function],
  names: Names,
) {
  claim if line.is_in(text, thread, stack, names) and text.is_prefix_of(longer) {
    line.is_in(longer, thread, stack, names)
  }
}

// Whether a line that's being written starts with this thread, and then any one byte.
spec fn is_named(line: [u8], sizes: [Size], thread: [u8]) -> Bool {
  sizes.first() == thread.size
    and 0 < thread.size <= line.size
    and line[..thread.size - 1] == but_last(thread)
}

// Starts a thread's first line on a page, whose name ends at `at`, with the frames that it keeps.
inline fn Line.open(
  edit self,
  edit out: List<u8>,
  start: Size,
  at: Size,
  page: Page,
  left: u8,
  edit next_frame: Size,
  edit next_move: Size,
  names: Names,
) -> Size {
  spec given = unfolded([], moves_at(page.frames, old next_frame))
  proved require start <= at <= out.size
  claim at <= result <= out.size and out[..at] == (old out)[..at] and @sizes.first() == at - start
  claim next_frame == moves_end(page.frames, old next_frame)
    and next_move == kept_end(old next_move, left)
  claim shows(
    out[start..result],
    @sizes,
    outer(given, kept_at(page.moves, old next_move, given.size + left, left)),
    names,
  )

  @sizes.clear()
  @sizes.push(at - start)
  _end = put_moves(edit out, at, start, edit @sizes, page.frames, edit next_frame, names)
  kept = read_kept(page.moves, edit next_move, @sizes.size - 1 + left, left)
  proof shows_outer_frames(out[start.._end], @sizes, given, kept, names)
  @sizes.truncate(kept + 1)
  start + @sizes[kept]
}

// Starts a thread's next line with a copy of its name and the frames that it keeps.
inline fn Line.reopen(
  edit self,
  edit out: List<u8>,
  start: Size,
  kept: Size,
  thread: ProofOnly<List<u8>>,
  names: ProofOnly<Names>,
) -> Size {
  proved require start <= out.size
  claim start <= result <= out.size
  claim every stack: List<Function> {
    if (old self).is_in((old out)[..start], thread, stack, names) {
      out[..start] == (old out)[..start]
        and is_named(out[start..result], @sizes, thread)
        and shows(out[start..result], @sizes, outer(stack, kept), names)
    }
  }

  at = put_copy(edit out, start, @start, @sizes[kept])
  @sizes.truncate(kept + 1)
  out[at - 1] = ';'
  at
}

// Turns the semicolons after the thread and at the end into a tab and a newline.
inline fn Line.close(
  edit self,
  edit out: [u8],
  start: Size,
  end: Size,
  thread: ProofOnly<List<u8>>,
  names: ProofOnly<Names>,
) {
  proved require start <= end <= out.size
  claim every stack: List<Function> {
    if is_named((old out)[start..end], @sizes, thread)
        and shows((old out)[start..end], @sizes, stack, names) {
      out[..end] == (old out)[..start] + after_time(thread, stack, names) + ['\n']
        and @is_in(out[..end], thread, stack, names)
    }
  }

  out[start + @sizes[0] - 1] = '\t'
  out[end - 1] = '\n'
  @start = start
}
