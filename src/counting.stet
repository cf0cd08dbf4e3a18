// Counts an archive's chosen samples, on all cores. Each block is counted by itself, with its own
// numbers for functions, and then added to the whole in the archive's order.
import cores
import io
import ./archive { Header, open_payload, unpack_version1 }
import ./block { PageSource }
import ./filter { Sieve, empty_frame }
import ./input { Input }
import ./names { Names, Numbering }
import ./page_stacks { PageStacks }
import ./query { DamageLog, Query }
import ./salvaging { Found }
import ./scanning { Damage }
import ./stack { Function }
import ./summary { Thread, Time }
import ./tally { Counts, Tally }
import ./time_range { Windows }

// No text is made, so a page may as well be a whole segment.
const page_bytes = 1 << 48

// Saves or prints the counts, once it has them all. After a salvage that met damage, it then fails.
pub fn report<T: Tally>(input: Path?, query: Query, output: Path?) {
  var log = query.damage_log()
  io.save_or_print(output, add => {
    Counted { tally, functions } = take count<T>(Input.open(input), query, edit log)
    tally.print(functions, query.windows.base is not none, add)
  })

  log.finish()
}

// `functions` has the names of the tally's numbers, which are just those in the chosen samples.
data Counted<T> { tally: T, functions: Names }

fn count<T: Tally>(take input: Input, query: Query, edit log: DamageLog) -> Counted<T> {
  seed = u64(Random.below(Int.max_value()))
  (whole, _) = cores.fold_stream(
    query.finder(input),
    (edit finder) => finder.next(query.windows),
    :in_order,
    Whole { tally: T.new(seed), functions: Numbering.new(seed), log },
    (take found) => count_found<T>(found, query, seed),
    (edit sum, take counted) => sum.add(counted),
  )

  log = whole.log
  Whole { tally, functions, .. } = take whole
  Counted { tally, functions: functions.names }
}

// What a block adds. A forged one may have both samples and damage, as it does for `unpack`.
type BlockCounts<T> { tally: T, functions: Names = Names.new(), damage: Damage? = none }

fn count_found<T: Tally>(take found: Found, query: Query, seed: u64) -> BlockCounts<T> {
  var counted = BlockCounts { tally: T.new(seed) }
  match found {
    :damage(damage) => counted.damage = damage
    :intact(block, payload) => counted.count_block(block.header, payload, query) catch _ {
      counted.damage = query.damage_in(block)
    }
  }

  counted
}

fn BlockCounts.count_block<T: Tally>(edit self, header: Header, bytes: [u8], query: Query) {
  if header.version is :first {
    batch = unpack_version1(header, bytes)
    chooser = @start(Names.of(batch.threads), Names.of(batch.functions), query)
    batch.each_stack(
      (sample, stack) => chooser.offer(edit @tally, sample.time, sample.thread, stack)
    )
    return
  }

  payload = open_payload(header, bytes)
  chooser = @start(payload.threads.unpack(), payload.functions.unpack(), query)
  var source = PageSource.new(payload, query.windows)
  while not source.has_ended() {
    for page in source.next_pages(page_bytes) {
      var stacks = PageStacks.new()
      for sample, position in page.positions {
        stacks.read(page, sample)
        chooser.offer(
          edit @tally,
          page.times[sample],
          page.threads[position],
          stacks.latest[position],
        )
      }
    }
  }
}

// Takes a block's names, and adds one for the empty stack.
fn BlockCounts.start(edit self, threads: Names, take functions: Names, query: Query) -> Chooser {
  sieve = query.filter.sieve(threads, functions)
  empty = u32(functions.count())
  @functions = functions
  @functions.push(empty_frame)
  Chooser { windows: query.windows, sieve, empty }
}

type Chooser { windows: Windows, sieve: Sieve, empty: Function }

inline fn Chooser.offer<T: Tally>(
  self,
  edit tally: T,
  time: Time,
  thread: Thread,
  stack: [Function],
) {
  counts = Counts.of_sample(time, @windows)
  if counts == Counts {} or not @sieve.passes(thread, stack) { return }
  if stack.is_empty() { tally.add([@empty], counts) } else { tally.add(stack, counts) }
}

type Whole<T> { tally: T, functions: Numbering, log: DamageLog }

fn Whole.add<T: Tally>(edit self, take counted: BlockCounts<T>) {
  BlockCounts { tally, functions, damage } = take counted
  if damage is some(found) { @log.report(found) }

  var numbers = List<Function?>.filled(functions.count(), none)
  @tally.merge(tally, function => {
    if numbers[function] is some(known) { return known }
    number = @functions.number(
      functions.bytes[functions.starts[function]..],
      functions.name(function).size,
    )
    numbers[function] = number
    number
  })
}
