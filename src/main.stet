// The command line of squeeze.
import cli
import cores
import io
import ./batching { SampleLimit }
import ./pack { Sizes }
import ./parsing { BadLine }

// Each core holds a block in memory, and more would only wait for the input or the output.
const max_cores = 8

// Compresses profiler recordings. Each line of a recording is a sample: a time, a thread and the
// frames, with tabs between them. Frames are outermost first, as in main;serve;read.
type Command =
  | pack(PackOptions)  // compress a recording

data PackOptions {
  recording: cli.FileOrDash?,
  out: cli.FileOrDash,                   // write the archive here, or to standard output for -
  block_samples: SampleLimit = 262_144,  // more packs smaller, and fewer unpacks a range sooner
}

Command is cli.Cli
PackOptions is cli.Cli { recording as "RECORDING", out as "-o --out" }

type OutputIsInput {}

fn run(command: Command) {
  match command {
    :pack(options) => run_pack(options)
  }
}

fn run_pack(options: PackOptions) {
  input = options.recording?.path()
  output = options.out.path()
  refuse_same_file(input, output)
  sizes = Sizes { block_samples: options.block_samples }
  io.save_or_print(output, add => pack.pack(io.reader_or_stdin(input), sizes, add))
}

fn refuse_same_file(input: Path?, output: Path?) {
  if input is some(from) and output is some(to) and io.is_same_file(from, to) {
    fail OutputIsInput {}
  }
}

fn main() -> u8 {
  cores.at_most(max_cores)
  command = cli.read<Command>("squeeze") catch e { return cli.report(e) }
  run(command) catch failure {
    return match failure {
      BadLine(bad) => io.report(1, "squeeze: {bad}")
      OutputIsInput(_) => io.report(2, "squeeze: the output would replace the input")
      io.Error(e) => io.report(2, "squeeze: {e}")
    }
  }

  0
}
