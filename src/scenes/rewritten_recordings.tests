// What `pack` stores if another job changes its recording meanwhile.
import io
import sim
import server/scenarios {
  CommandResult, main_host, read_file, read_file_bytes, run_command, wait, write_file,
}
import ../main { packed, refusal, with_tool_and }
import ../pack { Sizes }
import ../recording { Recording }
import ./fixtures { new_lines, old_line }

// This is more than `pack` reads at first, so it comes back for the rest.
fn long_hour(letter: Str, lines: Size = 5, width: Size = 80_000) -> Text {
  "7\tweb\t{letter.repeat(width)}\n".repeat(lines)
}

// What another job may do to the file `hour`. The last three leave an open file as it was.
table Rewrite | is_harmless: Bool = false {
  same_size
  more_lines
  other_width
  grow
  shrink
  empty
  rename      | true
  replace     | true
  remove      | true
}

fn Rewrite.make(self) {
  wait(1s)
  main_host().run_function(() => {
    file = io.open_to_write("hour")
    match self {
      :same_size => file.write_at(0, long_hour("b"))
      :more_lines => file.write_at(0, long_hour("b", 6))
      :other_width => file.write_at(0, long_hour("b", 6, 70_001))
      :grow => file.add(new_lines)
      :shrink => file.resize(long_hour("a", 1).size)
      :empty => file.resize(0)
      :rename => io.rename("hour", "hour.old")
      :replace => io.save("hour", new_lines)
      :remove => io.remove("hour")
    }
  })
}

// Stands for `pack hour -o a` on a recording that's long enough for each core to read a span.
fn pack_by_spans(_program: Str) -> u8 {
  sizes = Sizes { block_samples: 2, span_bytes: 150_000 }
  pack.pack(Recording.open("hour"), sizes, :replace("a")) catch failure {
    return if failure is io.Error(e) { io.report(2, "squeeze: {e}") } else { 1 }
  }

  0
}

type Stored = as_rewritten | refused | as_opened

// Returns none if the command ends before that file operation.
fn stored_if_rewritten(program: Str, options: Str, rewrite: Rewrite, operation: Int) -> Stored? {
  before = packed(old_line)
  write_file("hour", long_hour("a"))
  (ran, made) = sim.pause_at_file_operation(
    operation,
    1m,
    () => run_command("pack hour -o a {options}", program: program),
    _ => rewrite.make(),
  )

  try made
  rewritten = read_file("hour")
  if ran == refusal(2, `"hour": no such file or folder`) and rewritten is none {
    return :as_rewritten
  }

  if ran != CommandResult {} {
    expect ran == refusal(2, `"hour": it has changed since it was read`)
    expect read_file_bytes("a") == before
    return :refused
  }

  stored = run_command("unpack a").stdout
  earlier = if options == "--append" { old_line } else { "" }
  if stored == "{earlier}{long_hour("a")}" { return :as_opened }
  expect stored == "{earlier}{rewritten else ""}"
  :as_rewritten
}

test "whenever its recording is rewritten, pack stores what it opened or changes nothing"
    with scenarios {
  set_time_limit(120s)
  (program, options) = each(("main", ""), ("main", "--append"), ("by_spans", ""))
  rewrite = each(Rewrite.all)
  with_tool_and(pack_by_spans, () => {
    var stages = List<Stored>(), operation = 1
    while stored_if_rewritten(program, options, rewrite, operation) is some(stored) {
      stages.push(stored)
      operation += 1
    }

    // The change comes before the opening, or during the reading, or after it.
    stages.dedup()
    expect stages
      == if rewrite.is_harmless {
        [:as_rewritten, :as_opened]
      } else {
        [:as_rewritten, :refused, :as_opened]
      }
  })
}
