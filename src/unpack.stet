// Unpacks the samples in a time range that pass a filter, on all cores.
import cores
import io
import ./archive { open_payload, unpack_version1 }
import ./block { PageSource }
import ./filter { Filter }
import ./input { Input }
import ./printing { BlockNames }
import ./query { DamageWasReported }
import ./salvaging { Salvager }
import ./scanning { Block, Damage, Loss, Scanner }
import ./schedule { Job, Jobs, Output, Part, Schedule, changed, lead }
import ./time_range { TimeRange, Windows }
import ./version1/printing as version1

// A page's text should fit in a core's cache, and still have several lines from each thread.
const page_bytes = 1 << 19

// Saves or prints the text. If it meets damage, it first prints all that came before that.
pub fn unpack(input: Path?, range: TimeRange, filter: Filter, output: Path?) {
  count = cores.count()
  with Jobs = Schedule.new(count) {
    cores.each(count, core => {
      if core == lead {
        io.save_or_print(output, add => run_lead(Input.open(input), range, filter, add))
      } else {
        run_helper(core, range, filter)
      }
    })
  }
}

// Prints the text of every intact block. It reports damage as it goes, and then fails at the end.
pub fn salvage(input: Path?, range: TimeRange, filter: Filter) {
  count = cores.count()
  with Jobs = Schedule.new(count) {
    cores.each(count, core => {
      if core != lead { return run_helper(core, range, filter) }
      var salvager = Salvager.new(Input.open(input)), is_damaged = false
      io.with_stdout(add => {
        take_steps(
          range,
          filter,
          add,
          () => add_salvaged(edit salvager, range),
          damage => {
            Log.line("squeeze: {damage}")
            is_damaged = true
          },
        )
      })

      if is_damaged { fail DamageWasReported {} }
    })
  }
}

fn run_lead(take input: Input, range: TimeRange, filter: Filter, add: fn([u8]) fails io.Error) {
  var scanner = Scanner.new(input), damage: Damage? = none
  take_steps(
    range,
    filter,
    add,
    () => {
      add_block(edit scanner, range) catch Damage(found) {
        damage = found
        Jobs.end_blocks()
      }
    },
    found => fail found,
  )

  if damage is some(found) { fail found }
}

// `load` adds a block to the jobs or ends them, and `report` gets damage in its turn to be written.
fn take_steps<E>(
  range: TimeRange,
  filter: Filter,
  add: fn([u8]) fails io.Error,
  load: fn() fails io.Error,
  report: fn(Damage) fails E,
) {
  loop {
    :ok(step) = changed.wait_for_item(() => Jobs.next_step()) else panic("nothing cancels the lead")
    match take step {
      :add_block => load()
      :write(output) => write(output, add)
      :write_ending(:batch(batch)) => version1.print(batch, range, filter, add)
      :write_ending(:damage(found)) => report(found)
      :work(job) => work(lead, job, range, filter)
      :stop => return
    }
  }
}

type HelperStep = work(Job) | stop

// A helper is canceled if the lead fails.
fn run_helper(core: Size, range: TimeRange, filter: Filter) {
  while changed.wait_for_item(() => next_step(core)) is :ok(:work(job)) {
    work(core, job, range, filter)
  }
}

fn next_step(core: Size) -> HelperStep? {
  if Jobs.next_job(core) is some(job) { return :work(job) }
  if Jobs.is_finished() { :stop } else { none }
}

// Loads the next block that overlaps the range.
fn add_block(edit scanner: Scanner, range: TimeRange) {
  // It only passes over blocks that have no time in the range.
  claim if succeeds {
    after Scanner.next_block(_) returned found {
      if found is some(block) {
        range.misses(block.header.summary) or Jobs.add_block(block.offset) called
      }
    }
  }

  claim before Jobs.end_blocks() { last Scanner.next_block returned none }

  while scanner.next_block() is some(block) {
    if range.overlaps(block.header.summary) {
      Jobs.add_block(block.offset, parts_of(block, scanner.read_payload(block), range), none)
      return
    }
  }

  Jobs.end_blocks()
}

// Loads the next intact block that overlaps the range, or the next damage.
fn add_salvaged(edit salvager: Salvager, range: TimeRange) {
  // It only passes over blocks that have no time in the range, and never over damage.
  claim if succeeds {
    after Salvager.next(_) returned found {
      match found {
        some(:intact(block, _)) => range.misses(block.header.summary)
          or Jobs.add_block(block.offset) called
          or Jobs.add_damage called
        some(:damage(damage)) => Jobs.add_damage(damage) called
        none => Jobs.end_blocks called
      }
    }
  }

  claim before Jobs.end_blocks() { last Salvager.next returned none }

  while take salvager.next() is some(found) {
    match take found {
      :damage(damage) => return Jobs.add_damage(damage)
      :intact(block, payload) => if range.overlaps(block.header.summary) {
        // Only a forged block can have the right checksums and still fail to decode.
        loss = Loss { summary: block.header.summary, is_alone: true }
        parts = parts_of(block, payload, range) catch damage {
          return Jobs.add_damage(Damage { ..damage, loss })
        }

        return Jobs.add_block(block.offset, parts, loss)
      }
    }
  }

  Jobs.end_blocks()
}

fn parts_of(block: Block, take bytes: List<u8>, range: TimeRange) -> List<Part> {
  if block.header.version is :first { return [:version1(block.header, bytes)] }
  payload = open_payload(block.header, bytes) catch fault {
    fail Damage { offset: block.offset, fault }
  }

  names = Part.names(payload.functions, payload.threads)
  [names, :samples(Box.of(PageSource.new(payload, Windows { range })))]
}

fn write(take output: Output, add: fn([u8]) fails io.Error) {
  Output { core, sheet } = take output
  add(sheet.text())
  Jobs.return_sheet(core, sheet)
}

fn work(core: Size, take job: Job, range: TimeRange, filter: Filter) {
  match take job {
    :decode(block, part) => decode(core, block, part, filter) catch _ { Jobs.report_damage(block) }
    :print(turn, page, names, blank) => {
      var sheet = blank
      sheet.print(page, names.value, range)
      Jobs.set_output(turn, Output { core, sheet })
    }
  }
}

fn decode(core: Size, block: Size, take part: Part, filter: Filter) {
  match take part {
    :names(functions, threads) => {
      var names = BlockNames { functions: functions.unpack(), threads: threads.unpack() }
      if not filter.is_empty() { names.sieve = filter.sieve(names.threads, names.functions) }
      Jobs.set_names(block, Frozen.of(names))
    }
    :samples(source) => decode_samples(core, block, source)
    :version1(header, payload) => Jobs.finish(block, :batch(unpack_version1(header, payload)))
  }
}

// The lead stops after one segment, since there may be something to write.
fn decode_samples(core: Size, block: Size, take source: Box<PageSource>) {
  loop {
    Jobs.add_pages(block, source.next_pages(page_bytes))
    if source.has_ended() { return Jobs.finish(block, none) }
    if core == lead { return Jobs.put_back(block, :samples(source)) }
  }
}
