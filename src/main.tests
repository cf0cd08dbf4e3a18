// These tests run the real main on a simulated machine.
import sim
import server/scenarios {
  CommandResult, HostProcess, remove_file, start_command, wait, check_all_or_nothing,
  check_concurrent, main_host, read_file, read_file_bytes, run_command, write_file,
}
import ./scenes/fixtures {
  Hours, SmallTime, check_outage, max_operations, new_lines, old_line, save_hours, walks,
}

pub const recording = "10\ta\tmain;read\n20\tb\tidle\n30\ta\tmain;write\n25\tb\n50\ta\tmain\n"

pub fn first_lines(count: Int) -> Text {
  recording.lines().first_items(count).map(line => "{line}\n").join("")
}

pub fn with_tool(scene: fn()) {
  scenarios.run(main, autostart: false, files: [("in", recording), ("old", "keep me")], scene)
}

pub fn refusal(exit_code: Int, message: Str, stdout: Str = "") -> CommandResult {
  CommandResult { exit_code, stdout, stderr: "squeeze: {message}\n" }
}

pub fn printed(lines: [Text]) -> CommandResult {
  CommandResult { stdout: lines.map(line => "{line}\n").join("") }
}

// Packs the text as the file a, and returns that file.
pub fn packed(text: Str, block_samples: Int = 2) -> List<u8> {
  expect run_command("pack -o a --block-samples {block_samples}", input: text) == CommandResult {}
  read_file_bytes("a") else panic("pack wrote no file")
}

test "mistakes on the command line" with scenarios {
  with_tool(() => {
    expect run_command("pack x -o a") == refusal(2, `"x": no such file or folder`)
    expect run_command("pack in -o ./in") == refusal(2, "the output would replace the input")
    expect run_command("pack in").exit_code == 2
    expect run_command("pack in -o a --block-samples 0").exit_code == 2
    expect run_command("unpack in --from 2 --to 1").exit_code == 2
    expect run_command("unpack in --from noon").exit_code == 2
    expect run_command("unpack in -o in") == refusal(2, "the output would replace the input")
    expect read_file("in") == recording
  })
}

test "help is printed as it's worded" with scenarios {
  help = """
    usage: squeeze pack [options] [RECORDING]
    compress a recording
      -o, --out FILE     write the archive here (- for standard input or output) (required)
      --block-samples N  more packs smaller, and fewer unpacks a range sooner (at least 1) (131072 by default)
      --append           add to the archive that's there, or else start one
      -h, --help

    """
  with_tool(() => {
    expect run_command("pack --help") == CommandResult { stdout: help }
  })
}

// This is more than `pack` reads at first, so it comes back for the rest.
fn long_hour(letter: Str, lines: Size = 5, width: Size = 80_000) -> Text {
  "7\tweb\t{letter.repeat(width)}\n".repeat(lines)
}

// What another job may do to the file `hour`. The last three leave an open file as it was.
table Rewrite | is_harmless: Bool = false {
  same_size
  more_lines
  other_width
  grow
  shrink
  empty
  rename      | true
  replace     | true
  remove      | true
}

fn Rewrite.make(self) {
  wait(1s)
  main_host().run_function(() => {
    file = io.open_to_write("hour")
    match self {
      :same_size => file.write_at(0, long_hour("b"))
      :more_lines => file.write_at(0, long_hour("b", 6))
      :other_width => file.write_at(0, long_hour("b", 6, 70_001))
      :grow => file.add(new_lines)
      :shrink => file.resize(long_hour("a", 1).size)
      :empty => file.resize(0)
      :rename => io.rename("hour", "hour.old")
      :replace => io.save("hour", new_lines)
      :remove => io.remove("hour")
    }
  })
}

// Stands for `pack hour -o a` on a recording that's long enough for each core to read a span.
fn pack_by_spans(_program: Str) -> u8 {
  sizes = Sizes { block_samples: 2, span_bytes: 150_000 }
  pack.pack(Recording.open("hour"), sizes, :replace("a")) catch failure {
    return if failure is io.Error(e) { io.report(2, "squeeze: {e}") } else { 1 }
  }

  0
}

type Stored = as_rewritten | refused | as_opened

// Returns none if the command ends before that file operation.
fn stored_if_rewritten(program: Str, options: Str, rewrite: Rewrite, operation: Int) -> Stored? {
  before = packed(old_line)
  write_file("hour", long_hour("a"))
  (ran, made) = sim.pause_at_file_operation(
    operation,
    1m,
    () => run_command("pack hour -o a {options}", program: program),
    _ => rewrite.make(),
  )

  try made
  rewritten = read_file("hour")
  if ran == refusal(2, `"hour": no such file or folder`) and rewritten is none {
    return :as_rewritten
  }

  if ran != CommandResult {} {
    expect ran == refusal(2, `"hour": it has changed since it was read`)
    expect read_file_bytes("a") == before
    return :refused
  }

  stored = run_command("unpack a").stdout
  earlier = if options == "--append" { old_line } else { "" }
  if stored == "{earlier}{long_hour("a")}" { return :as_opened }
  expect stored == "{earlier}{rewritten else ""}"
  :as_rewritten
}

test "whenever its recording is rewritten, pack stores what it opened or changes nothing"
    with scenarios {
  set_time_limit(120s)
  (program, options) = each(("main", ""), ("main", "--append"), ("by_spans", ""))
  rewrite = each(Rewrite.all)
  scenarios.run(main, autostart: false, other_programs: pack_by_spans, () => {
    var stages = List<Stored>(), operation = 1
    while stored_if_rewritten(program, options, rewrite, operation) is some(stored) {
      stages.push(stored)
      operation += 1
    }

    // The change comes before the opening, or during the reading, or after it.
    stages.dedup()
    expect stages
      == if rewrite.is_harmless {
        [:as_rewritten, :as_opened]
      } else {
        [:as_rewritten, :refused, :as_opened]
      }
  })
}
