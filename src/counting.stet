// Counts an archive's chosen samples, on all cores. Each block is counted by itself, with its own
// numbers for functions, and then added to the whole in the archive's order.
import cores
import io
import ./archive { Header, open_payload, unpack_version1 }
import ./block { PageSource }
import ./filter { Filter, Sieve, empty_frame }
import ./input { Input }
import ./names { Names, Numbering }
import ./page_stacks { PageStacks }
import ./salvaging { Found, Salvager }
import ./scanning { Damage, Loss, Scanner }
import ./stack { Function }
import ./summary { Thread, Time }
import ./tally { Counts, Tally }
import ./time_range { Windows }
import ./unpack { DamageWasReported }

// No text is made, so a page may as well be a whole segment.
const page_bytes = 1 << 48

pub data Query { windows: Windows, filter: Filter = Filter {}, salvage: Bool = false }

// Saves or prints the counts, once it has them all. After a salvage that met damage, it then fails.
pub fn report<T: Tally>(input: Path?, query: Query, output: Path?) {
  var is_damaged = false
  io.save_or_print(output, add => {
    Counted { tally, functions, has_reported_damage } = take count<T>(Input.open(input), query)
    is_damaged = has_reported_damage
    tally.print(functions, query.windows.base is not none, add)
  })

  if is_damaged { fail DamageWasReported {} }
}

// `functions` has the names of the tally's numbers, which are just those in the chosen samples.
data Counted<T> { tally: T, functions: Names, has_reported_damage: Bool }

// It fails at the first damage, unless it's to salvage. Then it reports each in its turn.
fn count<T: Tally>(take input: Input, query: Query) -> Counted<T> {
  source: Source = if query.salvage {
    :salvager(Salvager.new(input))
  } else {
    :scanner(Scanner.new(input))
  }

  seed = u64(Random.below(Int.max_value()))
  (whole, _) = cores.fold_stream(
    source,
    (edit unread) => unread.next(query.windows),
    :in_order,
    Whole { tally: T.new(seed), functions: Numbering.new(seed) },
    (take found) => count_found<T>(found, query, seed),
    (edit sum, take part) => sum.add(part, query.salvage),
  )

  Whole { tally, functions, has_reported_damage } = take whole
  Counted { tally, functions: functions.names, has_reported_damage }
}

type Source = scanner(Scanner) | salvager(Salvager)

// Returns the next block that overlaps a window, or the next damage that a salvage goes past.
fn Source.next(edit self, windows: Windows) -> Found? {
  // It only passes over blocks that have no time in either window, and never over damage.
  claim if succeeds {
    after Scanner.next_block(_) returned found {
      if found is some(block) {
        windows.misses(block.header.summary)
          or (result is some(:intact(given, _)) and given == block)
      }
    }
  }

  claim if succeeds {
    after Salvager.next(_) returned found {
      result == found or (found is some(:intact(block, _)) and windows.misses(block.header.summary))
    }
  }

  claim if succeeds and result is none {
    last Scanner.next_block returned none or last Salvager.next returned none
  }

  // It gives no other block to be decoded.
  claim if succeeds and result is some(:intact(block, _)) { windows.overlaps(block.header.summary) }

  match edit self {
    :scanner(scanner) => while scanner.next_block() is some(block) {
      if windows.overlaps(block.header.summary) {
        return :intact(block, scanner.read_payload(block))
      }
    }
    :salvager(salvager) => while take salvager.next() is some(found) {
      if found is :intact(block, _) and not windows.overlaps(block.header.summary) { continue }
      return found
    }
  }

  none
}

// What a block adds. A forged one may have both samples and damage, as it does for `unpack`.
type Part<T> { tally: T, functions: Names = Names.new(), damage: Damage? = none }

fn count_found<T: Tally>(take found: Found, query: Query, seed: u64) -> Part<T> {
  var part = Part { tally: T.new(seed) }
  match found {
    :damage(damage) => part.damage = damage
    :intact(block, payload) => part.count_block(block.header, payload, query) catch _ {
      loss = if query.salvage {
        Loss { summary: block.header.summary, is_alone: true }
      } else {
        none
      }

      part.damage = Damage { offset: block.offset, fault: :bad_payload, loss }
    }
  }

  part
}

fn Part.count_block<T: Tally>(edit self, header: Header, bytes: [u8], query: Query) {
  if header.version is :first {
    batch = unpack_version1(header, bytes)
    chooser = @start(Names.of(batch.threads), Names.of(batch.functions), query)
    batch.each_stack(
      (sample, stack) => chooser.offer(edit @tally, sample.time, sample.thread, stack)
    )
    return
  }

  payload = open_payload(header, bytes)
  chooser = @start(payload.threads.unpack(), payload.functions.unpack(), query)
  var source = PageSource.new(payload, query.windows)
  while not source.has_ended() {
    for page in source.next_pages(page_bytes) {
      var stacks = PageStacks.new()
      for sample, position in page.positions {
        stacks.read(page, sample)
        chooser.offer(
          edit @tally,
          page.times[sample],
          page.threads[position],
          stacks.latest[position],
        )
      }
    }
  }
}

// Takes a block's names, and adds one for the empty stack.
fn Part.start(edit self, threads: Names, take functions: Names, query: Query) -> Chooser {
  sieve = query.filter.sieve(threads, functions)
  empty = u32(functions.count())
  @functions = functions
  @functions.push(empty_frame)
  Chooser { windows: query.windows, sieve, empty }
}

type Chooser { windows: Windows, sieve: Sieve, empty: Function }

inline fn Chooser.offer<T: Tally>(
  self,
  edit tally: T,
  time: Time,
  thread: Thread,
  stack: [Function],
) {
  counts = Counts.of_sample(time, @windows)
  if counts == Counts {} or not @sieve.passes(thread, stack) { return }
  if stack.is_empty() { tally.add([@empty], counts) } else { tally.add(stack, counts) }
}

type Whole<T> { tally: T, functions: Numbering, has_reported_damage: Bool = false }

fn Whole.add<T: Tally>(edit self, take part: Part<T>, salvage: Bool) {
  Part { tally, functions, damage } = take part
  if damage is some(found) {
    if not salvage { fail found }
    Log.line("squeeze: {found}")
    @has_reported_damage = true
  }

  var numbers = List<Function?>.filled(functions.count(), none)
  @tally.merge(tally, function => {
    if numbers[function] is some(known) { return known }
    number = @functions.number(
      functions.bytes[functions.starts[function]..],
      functions.name(function).size,
    )
    numbers[function] = number
    number
  })
}
