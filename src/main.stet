// The command line of squeeze.
import cli
import cores
import io
import system { Disk }
import ./counting
import ./destination { CannotAppend, Destination }
import ./filter { Filter }
import ./function_counts { FunctionCounts }
import ./packer { SampleLimit }
import ./info
import ./input { Input }
import ./pack { Sizes, usual_block_samples }
import ./parsing { BadLine }
import ./query { DamageWasReported, Query }
import ./recording { Recording }
import ./scanning { Damage }
import ./stack_counts { StackCounts }
import ./tally { Tally }
import ./time_range { Bound, TimeRange, Windows }
import ./unpack
import ./updating { Moved, Place }

// A file is only ever written by the calls that replace it completely or not at all.
claim never uses files except [files.read, Disk.open_to_change, io.save_or_print, Place.update]

// Each core holds a block in memory, and more would only wait for the input or the output.
const max_cores = 8

// Compresses profiler recordings. Each line of a recording is a sample: a time, a thread and the
// frames, with tabs between them. Frames are outermost first, as in main;serve;read.
type Command =
  | pack(PackOptions)                   // compress a recording
  | unpack(SampleOptions)               // print an archive's samples
  | stacks(SampleOptions, BaseOptions)  // count each different stack, for a flame graph
  | top(SampleOptions, BaseOptions)     // rank the functions by their samples
  | info(InfoOptions)                   // print an archive's size and the times that it covers

data PackOptions {
  recording: cli.FileOrDash?,
  out: cli.FileOrDash,  // write the archive here
  // more packs smaller, and fewer unpacks a range sooner
  block_samples: SampleLimit = usual_block_samples,
  append: Bool,  // add to the archive that's there, or else start one
} where not append or out.file() is not none, "--append needs a file to add to"

data SampleOptions {
  archive: cli.FileOrDash?,
  from: Bound?,                 // leave out the samples before this time
  to: Bound?,                   // leave out the samples at or after this time
  thread: List<cli.AnyText>,    // keep just the samples of these threads
  function: List<cli.AnyText>,  // keep just the samples that have one of these functions
  out: cli.FileOrDash?,         // write the output here
  salvage: Bool,                // go on past damage, and use every intact block
}
  where are_in_order(from, to), "--from is later than --to",
    not salvage or out?.file() is none,
    "--salvage only prints, since a run that fails never replaces a file"

data BaseOptions {
  base_from: Bound?,  // compare with the samples from this time on
  base_to: Bound?,    // compare with the samples before this time
} where are_in_order(base_from, base_to), "--base-from is later than --base-to"

fn are_in_order(from: Bound?, to: Bound?) -> Bool {
  if from is some(start) and to is some(end) { start.time <= end.time } else { true }
}

data InfoOptions { archive: cli.FileOrDash? }

Command is cli.Cli
BaseOptions is cli.Cli { base_from as "--base-from TIME", base_to as "--base-to TIME" }
InfoOptions is cli.Cli { archive as "ARCHIVE" }
PackOptions is cli.Cli { recording as "RECORDING", out as "-o --out" }

SampleOptions is cli.Cli {
  archive as "ARCHIVE",
  from as "--from TIME",
  to as "--to TIME",
  thread as "--thread NAME",
  function as "--function NAME",
  out as "-o --out"
}

type OutputIsInput {}

fn run(command: Command) {
  match command {
    :pack(options) => run_pack(options)
    :unpack(options) => run_unpack(options)
    :stacks(options, base) => run_count<StackCounts>(options, base)
    :top(options, base) => run_count<FunctionCounts>(options, base)
    :info(options) => run_info(options)
  }
}

fn run_pack(options: PackOptions) {
  input = options.recording?.path()
  output = options.out.path()
  refuse_same_file(input, output)
  sizes = Sizes { block_samples: options.block_samples }
  recording = Recording.open(input)
  destination: Destination = if options.append and output is some(path) {
    Destination.end_of(path)
  } else {
    :replace(output)
  }

  pack.pack(recording, sizes, destination)
}

fn run_unpack(options: SampleOptions) {
  input = options.archive?.path()
  output = options.out?.path()
  refuse_same_file(input, output)
  unpack.unpack(input, options.query(base: none), output)
}

fn run_count<T: Tally>(options: SampleOptions, base: BaseOptions) {
  input = options.archive?.path()
  output = options.out?.path()
  refuse_same_file(input, output)
  counting.report<T>(input, options.query(base.range()), output)
}

fn range_of(from: Bound?, to: Bound?) -> TimeRange {
  TimeRange { from: from?.time else 0, to: to?.time }
}

fn BaseOptions.range(self) -> TimeRange? {
  if @base_from is none and @base_to is none { none } else { range_of(@base_from, @base_to) }
}

fn SampleOptions.query(self, base: TimeRange?) -> Query {
  Query {
    windows: Windows { range: range_of(@from, @to), base },
    filter: Filter { threads: names_of(@thread), functions: names_of(@function) },
    salvage: @salvage,
  }
}

// A name is the bytes that were typed, even if they aren't UTF-8.
fn names_of(arguments: [cli.AnyText]) -> Set<List<u8>> {
  Set.of(arguments.map(argument => system.raw_name_bytes(argument.text())))
}

fn run_info(options: InfoOptions) {
  input = options.archive?.path()
  refuse_same_file(input, none)
  description = info.describe(Input.open(input))
  io.with_stdout(add => add("{description}\n"))
}

// None stands for a standard stream, which the shell may have led to a file. A terminal or a socket
// can be both, since what's written to one doesn't change what's read.
fn refuse_same_file(input: Path?, output: Path?) {
  from = io.stat(input else "/dev/stdin") else return
  to = io.stat(output else "/dev/stdout") else return
  if from.is_same_file(to) and from.kind is not :char_device | :socket { fail OutputIsInput {} }
}

// If `cli` printed this itself, a failure to write it would look like a crash.
fn print_help(lines: [LogLine]) -> u8 {
  io.with_stdout(add => for line in lines { add("{line.text()}\n") }) catch e {
    return io.report(2, "squeeze: {e}")
  }

  0
}

fn main() -> u8 {
  cores.at_most(max_cores)
  command = cli.read<Command>("squeeze", prints_help: false) catch e {
    return if e.reason is :help { print_help(e.help) } else { cli.report(e) }
  }

  run(command) catch failure {
    return match failure {
      BadLine(bad) => io.report(1, "squeeze: {bad}")
      Damage(damage) => io.report(1, "squeeze: {damage}")
      CannotAppend(refused) =>
        io.report(1, "squeeze: can't add to {refused.name}: {refused.damage}")
      Moved(moved) =>
        io.report(2, "squeeze: can't add to {moved.name}: it no longer leads to the same archive")
      DamageWasReported(_) => 1
      OutputIsInput(_) => io.report(2, "squeeze: the output would replace the input")
      io.Error(e) => io.report(2, "squeeze: {e}")
    }
  }

  0
}
