// Unpacks the samples in a time range, on all cores.
import cores
import io
import ./archive { open_payload, unpack_version1 }
import ./block { PageSource }
import ./input { Input }
import ./printing { BlockNames }
import ./scanning { Block, Damage, Scanner }
import ./schedule { Job, Jobs, Output, Part, Schedule, changed, lead }
import ./time_range { TimeRange }
import ./version1/printing as version1

// A page's text should fit in a core's cache, and still have several lines from each thread.
const page_bytes = 1 << 19

// Saves or prints the text. If it meets damage, it first prints all that came before that.
pub fn unpack(input: Path?, range: TimeRange, output: Path?) {
  count = cores.count()
  with Jobs = Schedule.new(count) {
    cores.each(count, core => {
      if core == lead {
        io.save_or_print(output, add => run_lead(Input.open(input), range, add))
      } else {
        run_helper(core, range)
      }
    })
  }
}

fn run_lead(take input: Input, range: TimeRange, add: fn([u8]) fails io.Error) {
  var scanner = Scanner.new(input), damage: Damage? = none
  loop {
    :ok(step) = changed.wait_for_item(() => Jobs.next_step()) else panic("nothing cancels the lead")
    match take step {
      :add_block => add_block(edit scanner, range) catch Damage(found) {
        damage = found
        Jobs.end_blocks()
      }
      :write(output) => write(output, add)
      :write_ending(:batch(batch)) => version1.print(batch, range, add)
      :write_ending(:damage(found)) => fail found
      :work(job) => work(lead, job, range)
      :stop => break
    }
  }

  if damage is some(found) { fail found }
}

type HelperStep = work(Job) | stop

// A helper is canceled if the lead fails.
fn run_helper(core: Size, range: TimeRange) {
  while changed.wait_for_item(() => next_step(core)) is :ok(:work(job)) { work(core, job, range) }
}

fn next_step(core: Size) -> HelperStep? {
  if Jobs.next_job(core) is some(job) { return :work(job) }
  if Jobs.is_finished() { :stop } else { none }
}

// Loads the next block that overlaps the range.
fn add_block(edit scanner: Scanner, range: TimeRange) {
  // It only passes over blocks that have no time in the range.
  claim if succeeds {
    after Scanner.next_block(_) returned found {
      if found is some(block) {
        range.misses(block.header.summary) or Jobs.add_block(block.offset) called
      }
    }
  }

  claim before Jobs.end_blocks() { last Scanner.next_block returned none }

  while scanner.next_block() is some(block) {
    if range.overlaps(block.header.summary) {
      Jobs.add_block(block.offset, parts_of(block, scanner.read_payload(block), range))
      return
    }
  }

  Jobs.end_blocks()
}

fn parts_of(block: Block, take bytes: List<u8>, range: TimeRange) -> List<Part> {
  if block.header.version is :first { return [:version1(block.header, bytes)] }
  payload = open_payload(block.header, bytes) catch fault {
    fail Damage { offset: block.offset, fault }
  }

  names = Part.names(payload.functions, payload.threads)
  [names, :samples(Box.of(PageSource.new(payload, range)))]
}

fn write(take output: Output, add: fn([u8]) fails io.Error) {
  Output { core, sheet } = take output
  add(sheet.text())
  Jobs.return_sheet(core, sheet)
}

fn work(core: Size, take job: Job, range: TimeRange) {
  match take job {
    :decode(block, part) => decode(core, block, part) catch _ { Jobs.report_damage(block) }
    :print(turn, page, names, blank) => {
      var sheet = blank
      sheet.print(page, names.value, range)
      Jobs.set_output(turn, Output { core, sheet })
    }
  }
}

fn decode(core: Size, block: Size, take part: Part) {
  match take part {
    :names(functions, threads) => {
      names = BlockNames { functions: functions.unpack(), threads: threads.unpack() }
      Jobs.set_names(block, Frozen.of(names))
    }
    :samples(source) => decode_samples(core, block, source)
    :version1(header, payload) => Jobs.finish(block, :batch(unpack_version1(header, payload)))
  }
}

// The lead stops after one segment, since there may be something to write.
fn decode_samples(core: Size, block: Size, take source: Box<PageSource>) {
  loop {
    Jobs.add_pages(block, source.next_pages(page_bytes))
    if source.has_ended() { return Jobs.finish(block, none) }
    if core == lead { return Jobs.put_back(block, :samples(source)) }
  }
}
