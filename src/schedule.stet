// Shares out the work of unpacking, and puts its results back in order.
//
// A block's names and its samples are decoded by separate jobs, and each page is printed by
// another. Core 0, the lead, also does all of the reading and writing.
import tasks
import ./archive { Header }
import ./block { PackedNames, PageSource }
import ./page { Page }
import ./printing { BlockNames, Sheet }
import ./scanning { Damage }
import ./version1/batch { Batch }

// Cores that have nothing to do wait for this.
pub const changed = tasks.Notify.new()

pub const lead = 0

// Each core prints on its own sheets, which stay in its cache.
const sheets_per_core = 2

// What there is to decode in a block.
pub type Part =
  | names(functions: PackedNames, threads: PackedNames)
  | samples(Box<PageSource>)
  | version1(Header, payload: List<u8>)

// Blocks are numbered as they're added, and sheets by their turn to be written.
pub type Job = decode(block: Size, Part) | print(turn: Size, Page, Frozen<BlockNames>, Sheet)

// A page's text, on one of this core's sheets.
pub data Output { core: Size, sheet: Sheet }

// What's written or reported after a block's pages.
pub type Ending = batch(Batch) | damage(Damage)

pub type LeadStep = write(Output) | write_ending(Ending) | add_block | work(Job) | stop

// `parts` haven't been started, and `unfinished` counts those that have too. `damage` is what to
// report if one can't be decoded.
data QueuedBlock {
  damage: Damage,
  parts: List<Part> = [],
  unfinished: Size = 0,
  names: Frozen<BlockNames>? = none,
  pages: Deque<Page> = Deque(),
  ending: Ending? = none,
}

// Whether its jobs have ended, and it has no page to print. If its names are damaged, none can be.
fn QueuedBlock.is_done(self) -> Bool { @unfinished == 0 and (@pages.is_empty() or @names is none) }

// However slow the output is, all that waits for it is in a few blocks or on a few sheets.
pub locked type Schedule {
  blocks: Deque<QueuedBlock> = Deque(),
  first_block: Size = 0,
  outputs: Deque<Output?> = Deque(),
  first_turn: Size = 0,
  spare_sheets: List<List<Sheet>>,
  max_blocks: Size,
  has_all_blocks: Bool = false,
}

pub locked port Jobs = Schedule {
  add_block,
  add_damage,
  end_blocks,
  next_step,
  next_job,
  is_finished,
  set_names,
  add_pages,
  put_back,
  finish,
  report_damage,
  set_output,
  return_sheet,
}

// Printing keeps about one core busy, and decoding further ahead would only take memory.
pub fn Schedule.new(cores: Size) -> Schedule {
  Schedule {
    max_blocks: max(cores - 1, min(cores, 2)),
    spare_sheets: List.filled(cores, List.filled(sheets_per_core, Sheet.new())),
  }
}

// The last part is started first. If one can't be decoded, the block ends with `damage`.
pub fn Schedule.add_block(edit self, damage: Damage, take parts: List<Part>) {
  @blocks.push_back(QueuedBlock { damage, unfinished: parts.size, parts })
  changed.wake_all()
}

// Damage takes a block's place, so that it's reported in its turn.
pub fn Schedule.add_damage(edit self, damage: Damage) {
  @blocks.push_back(QueuedBlock { damage, ending: :damage(damage) })
}

pub fn Schedule.end_blocks(edit self) { @has_all_blocks = true }

pub fn Schedule.is_finished(self) -> Bool {
  @has_all_blocks and @blocks.is_empty() and @outputs.is_empty()
}

// The lead prints rather than decodes, so that it's soon free to write.
pub fn Schedule.next_step(edit self) -> LeadStep? {
  @close_blocks()
  if not @has_all_blocks and @has_room() { return :add_block }
  if edit @outputs.first() is some(first) and first.take() is some(output) {
    @outputs.pop_front()
    @first_turn += 1
    return :write(output)
  }

  if @endings_due() > 0 and @blocks[0].ending.take() is some(ending) {
    return :write_ending(ending)
  }

  if @is_finished() {
    changed.wake_all()
    return :stop
  }

  :work(try (@printing_job(lead) else @decoding_job()))
}

// A few of version 1's blocks may wait to be written while the next ones are decoded.
fn Schedule.has_room(self) -> Bool {
  @blocks.size < @max_blocks + min(@endings_due(), @max_blocks)
}

// How many of the next things to write are the endings of blocks.
fn Schedule.endings_due(self) -> Size {
  if not @outputs.is_empty() { return 0 }
  var count: Size = 0
  while @blocks.get(count) is some(block) and block.is_done() and block.ending is not none {
    count += 1
  }

  count
}

pub fn Schedule.next_job(edit self, core: Size) -> Job? { @decoding_job() else @printing_job(core) }

fn Schedule.decoding_job(edit self) -> Job? {
  for at in 0..@blocks.size {
    if @blocks[at].parts.pop() is some(part) { return :decode(@first_block + at, part) }
  }

  none
}

fn Schedule.printing_job(edit self, core: Size) -> Job? {
  @close_blocks()
  edit block = @blocks.first() else return none
  if @spare_sheets[core].is_empty() { return none }
  names = try block.names
  page = try block.pages.pop_front()
  @outputs.push_back(none)
  :print(@first_turn + @outputs.size - 1, page, names, try @spare_sheets[core].pop())
}

// Drops the first blocks once they have nothing more to print or write.
fn Schedule.close_blocks(edit self) {
  while @blocks.first() is some(block) and block.is_done() and block.ending is none {
    @blocks.pop_front()
    @first_block += 1
    changed.wake_all()
  }
}

pub fn Schedule.set_names(edit self, block: Size, take names: Frozen<BlockNames>) {
  @blocks[block - @first_block].names = names
  @finish(block, none)
}

pub fn Schedule.add_pages(edit self, block: Size, take pages: List<Page>) {
  if pages.is_empty() { return }
  for page in take pages { @blocks[block - @first_block].pages.push_back(page) }
  if block == @first_block { changed.wake_all() }
}

// Leaves the rest of a part for any core.
pub fn Schedule.put_back(edit self, block: Size, take part: Part) {
  @blocks[block - @first_block].parts.insert(0, part)
  changed.wake_all()
}

pub fn Schedule.finish(edit self, block: Size, take ending: Ending?) {
  edit queued = @blocks[block - @first_block]
  queued.unfinished -= 1
  if ending is not none { queued.ending = ending }
  changed.wake_all()
}

pub fn Schedule.report_damage(edit self, block: Size) {
  @finish(block, :damage(@blocks[block - @first_block].damage))
}

pub fn Schedule.set_output(edit self, turn: Size, take output: Output) {
  @outputs[turn - @first_turn] = output
  if turn == @first_turn { changed.wake_all() }
}

pub fn Schedule.return_sheet(edit self, core: Size, take sheet: Sheet) {
  @spare_sheets[core].push(sheet)
  if core != lead and @spare_sheets[core].size == 1 { changed.wake_all() }
}
