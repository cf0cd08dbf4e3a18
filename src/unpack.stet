// Unpacks the samples in a time range that pass a filter, on all cores.
import cores
import io
import ./archive { open_payload, unpack_version1 }
import ./block { PageSource }
import ./filter { Filter }
import ./input { Input }
import ./printing { BlockNames }
import ./query { BlockFinder, DamageLog, Query }
import ./scanning { Block, Damage }
import ./schedule { Job, Jobs, Output, Part, Schedule, changed, lead }
import ./version1/printing as version1

// A page's text should fit in a core's cache, and still have several lines from each thread.
const page_bytes = 1 << 19

// Saves or prints the text of the query's range. All that comes before any damage is printed first.
pub fn unpack(input: Path?, query: Query, output: Path?) {
  count = cores.count()
  with Jobs = Schedule.new(count) {
    run_cores(count, query, (edit log) => {
      io.save_or_print(output, add => run_lead(Input.open(input), query, edit log, add))
    })
  }
}

// `leading` runs on the lead core, and the others help it with the jobs.
fn run_cores<E: Copy>(count: Size, query: Query, leading: concurrent fn(edit DamageLog) fails E) {
  cores.each(count, core => {
    if core != lead { return run_helper(core, query) }
    var log = query.damage_log()
    leading(edit log)
    log.finish()
  })
}

fn run_lead(take input: Input, query: Query, edit log: DamageLog, add: fn([u8]) fails io.Error) {
  var finder = query.finder(input)
  loop {
    :ok(step) = changed.wait_for_item(() => Jobs.next_step()) else panic("nothing cancels the lead")
    match take step {
      :add_block => add_next(edit finder, query)
      :write(output) => write(output, add)
      :write_ending(:batch(batch)) => version1.print(batch, query.windows.range, query.filter, add)
      :write_ending(:damage(found)) => log.report(found)
      :work(job) => work(lead, job, query)
      :stop => return
    }
  }
}

type HelperStep = work(Job) | stop

// A helper is canceled if the lead fails.
fn run_helper(core: Size, query: Query) {
  while changed.wait_for_item(() => next_step(core)) is :ok(:work(job)) { work(core, job, query) }
}

fn next_step(core: Size) -> HelperStep? {
  if Jobs.next_job(core) is some(job) { return :work(job) }
  if Jobs.is_finished() { :stop } else { none }
}

// Adds the next block or damage to the jobs, or else ends them. Only a salvage reads on after
// damage.
fn add_next(edit finder: BlockFinder, query: Query) {
  // It looks for the query's windows, and drops nothing that's found.
  claim before BlockFinder.next(_, windows) { windows == query.windows }
  claim if succeeds {
    after BlockFinder.next(_, _) returned found {
      match found {
        some(:intact(block, _)) => Jobs.add_block(query.damage_in(block)) called
          or Jobs.add_damage(query.damage_in(block)) called
        some(:damage(damage)) => Jobs.add_damage(damage) called
        none => Jobs.end_blocks called
      }
    }
  }

  claim if succeeds {
    after BlockFinder.next(_, _) failed Damage(damage) { Jobs.add_damage(damage) called }
  }

  claim before Jobs.end_blocks() {
    last BlockFinder.next returned none or (not query.salvage and Jobs.add_damage called)
  }

  {
    match take finder.next(query.windows) {
      some(:intact(block, payload)) =>
        Jobs.add_block(query.damage_in(block), parts_of(block, payload, query))
      some(:damage(damage)) => Jobs.add_damage(damage)
      none => Jobs.end_blocks()
    }
  } catch Damage(damage) {
    Jobs.add_damage(damage)
    if not query.salvage { Jobs.end_blocks() }
  }
}

fn parts_of(block: Block, take bytes: List<u8>, query: Query) -> List<Part> {
  if block.header.version is :first { return [:version1(block.header, bytes)] }
  payload = open_payload(block.header, bytes) catch _ { fail query.damage_in(block) }
  names = Part.names(payload.functions, payload.threads)
  [names, :samples(Box.of(PageSource.new(payload, query.windows)))]
}

fn write(take output: Output, add: fn([u8]) fails io.Error) {
  Output { core, sheet } = take output
  add(sheet.text())
  Jobs.return_sheet(core, sheet)
}

fn work(core: Size, take job: Job, query: Query) {
  match take job {
    :decode(block, part) => decode(core, block, part, query.filter) catch _ {
      Jobs.report_damage(block)
    }
    :print(turn, page, names, blank) => {
      var sheet = blank
      sheet.print(page, names.value, query.windows.range)
      Jobs.set_output(turn, Output { core, sheet })
    }
  }
}

fn decode(core: Size, block: Size, take part: Part, filter: Filter) {
  match take part {
    :names(functions, threads) => {
      var names = BlockNames { functions: functions.unpack(), threads: threads.unpack() }
      if not filter.is_empty() { names.sieve = filter.sieve(names.threads, names.functions) }
      Jobs.set_names(block, Frozen.of(names))
    }
    :samples(source) => decode_samples(core, block, source)
    :version1(header, payload) => Jobs.finish(block, :batch(unpack_version1(header, payload)))
  }
}

// The lead stops after one segment, since there may be something to write.
fn decode_samples(core: Size, block: Size, take source: Box<PageSource>) {
  loop {
    Jobs.add_pages(block, source.next_pages(page_bytes))
    if source.has_ended() { return Jobs.finish(block, none) }
    if core == lead { return Jobs.put_back(block, :samples(source)) }
  }
}
