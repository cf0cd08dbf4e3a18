// What `stacks` and `top` print, from sound archives and from damaged ones.
import server/scenarios { CommandResult, check_all_or_nothing, read_file, run_command, write_file }
import ../archive { header_size, read_header }
import ../block { Payload }
import ../building { block_holding }
import ../harming { Harms, forged_week, harmed, known_week }
import ../main { packed, five_lines, refusal, with_tool }
import ../plain { Asked, PlainSample }
import ../reports { plain_stacks, plain_top }
import ../segment { segment_samples }
import ./fixtures { Hours, SmallTime, check_outage, save_hours, walks }

test "stacks gives each different stack a line, in byte order" with scenarios {
  check_outage("stacks a", [
    "[empty] 2",
    "main.init;operator new(unsigned long) 1",
    "main;serve 1",
    "main;serve;lock 4",
    "main;serve;read 2",
    "main;serve;write 1",
    "main;walk 1",
    "main;{walks(13)} 2",
    "main;{walks(14)} 1",
    "main;walker;lock 1",
  ])
}

test "stacks gives the base's count and then the range's" with scenarios {
  check_outage("stacks a --from 100 --to 200 --base-to 100 --thread web --thread gc", [
    "[empty] 1 1",
    "main;serve 0 1",
    "main;serve;lock 0 2",
    "main;serve;read 1 1",
    "main;serve;write 1 0",
  ])
}

test "stacks are ordered by their joined frames, and not by their names or their lines"
    with scenarios {
  stacks = ["", ";", ";a", "a", "a\t", "a !", "a.;b", "a;", "a;b", "a;b;c", "a<", "ab", "é"]
  with_tool(() => {
    _ = packed(stacks.reversed().map(stack => "1\tt\t{stack}\n").join(""))
    expect run_command("stacks a").stdout == stacks.map(stack => "{stack} 1\n").join("")
  })
}

test "top ranks the functions, and counts a recursion once" with scenarios {
  check_outage("top a", [
    "samples\t16",
    "self\tself%\ttotal\ttotal%\tfunction",
    "5\t31.3\t5\t31.3\tlock",
    "3\t18.8\t4\t25.0\twalk",
    "2\t12.5\t2\t12.5\t[empty]",
    "2\t12.5\t2\t12.5\tread",
    "1\t6.3\t8\t50.0\tserve",
    "1\t6.3\t3\t18.8\teval",
    "1\t6.3\t1\t6.3\toperator new(unsigned long)",
    "1\t6.3\t1\t6.3\twrite",
    "0\t0.0\t13\t81.3\tmain",
    "0\t0.0\t1\t6.3\tmain.init",
    "0\t0.0\t1\t6.3\twalker",
  ])
}

const compared_headings = "self\tself%\ttotal\ttotal%\tself+\ttotal+\tfunction"

test "top ranks by the change from a base, which may overlap the range" with scenarios {
  check_outage("top a --from 100 --base-from 10 --base-to 101", [
    "samples\t12\tbase\t5",
    compared_headings,
    "5\t41.7\t5\t41.7\t+21.7\t+21.7\tlock",
    "1\t8.3\t3\t25.0\t+8.3\t+25.0\teval",
    "1\t8.3\t1\t8.3\t+8.3\t+8.3\toperator new(unsigned long)",
    "1\t8.3\t6\t50.0\t+8.3\t-10.0\tserve",
    "0\t0.0\t1\t8.3\t+0.0\t+8.3\tmain.init",
    "0\t0.0\t1\t8.3\t+0.0\t+8.3\twalker",
    "0\t0.0\t10\t83.3\t+0.0\t+3.3\tmain",
    "2\t16.7\t3\t25.0\t-3.3\t+5.0\twalk",
    "1\t8.3\t1\t8.3\t-11.7\t-11.7\t[empty]",
    "1\t8.3\t1\t8.3\t-11.7\t-11.7\tread",
    "0\t0.0\t0\t0.0\t-20.0\t-20.0\twrite",
  ])
}

test "a range with no samples is compared as shares of zero" with scenarios {
  check_outage("top a --salvage --function write --from 100 --base-to 100", [
    "samples\t0\tbase\t1",
    compared_headings,
    "0\t0.0\t0\t0.0\t+0.0\t-100.0\tmain",
    "0\t0.0\t0\t0.0\t+0.0\t-100.0\tserve",
    "0\t0.0\t0\t0.0\t-100.0\t-100.0\twrite",
  ])
}

test "changes that are shown alike are still ranked by their exact values" with scenarios {
  with_tool(() => {
    _ = packed("1\tt\ta\n2\tt\tb\n" + "1\tt\tc\n2\tt\tc\n".repeat(2500), 10_000)
    expect run_command("top a --from 2 --base-to 2").stdout.lines()[2..] == [
      "1\t0.0\t1\t0.0\t+0.0\t+0.0\tb",
      "2500\t100.0\t2500\t100.0\t+0.0\t+0.0\tc",
      "0\t0.0\t0\t0.0\t+0.0\t+0.0\ta",
    ]
  })
}

test "top prints not even its headings for what isn't an archive" with scenarios {
  with_tool(() => {
    expect run_command(
      "top",
      input: "This is not an archive, and it is longer than any header that an archive could begin with.\n",
    ) == refusal(1, "at byte 0: this isn't an archive that this version can read")
  })
}

// Either end may be left out.
data Ends { from: SmallTime?, to: SmallTime? }

fn Ends.options(self, prefix: Str) -> Text {
  (@from.map(time => " --{prefix}from {time}") else "")
    + (@to.map(time => " --{prefix}to {time}") else "")
}

fn Ends.in_order(self) -> Ends {
  if @from is some(from) and @to is some(to) and from > to {
    Ends { from: to, to: from }
  } else {
    self
  }
}

test "any samples, windows and names are counted as a plain model counts them" (
  hours: Hours,
  asked: Asked,
  ends: (Ends, Ends),
) with scenarios {
  (range, base) = (ends.0.in_order(), ends.1.in_order())
  with_tool(() => {
    samples = save_hours(hours)
    for names in [Asked {}, asked] {
      options = "{range.options("")}{base.options("base-")}{names.options()}"
      chosen = names.chosen(samples, range.from else 0, range.to else 16)
      quiet = if base.options("").is_empty() {
        none
      } else {
        some(names.chosen(samples, base.from else 0, base.to else 16))
      }

      expect run_command("stacks a {options}")
        == CommandResult { stdout: plain_stacks(chosen, quiet) }
      expect run_command("top a {options}") == CommandResult { stdout: plain_top(chosen, quiet) }
    }
  })
}

// The samples of lines that have frames.
fn samples_in(text: Str) -> List<PlainSample> {
  text.lines().map(line => {
    [time, thread, frames] = line.split('\t').list() else panic("a line has three parts")
    PlainSample {
      time: time.to_int() else panic("a time is a number"),
      thread,
      frames: frames.split(';').map(frame => "{frame}"),
    }
  })
}

// The counts have to be those of unpack's lines, with its reports and its exit code.
fn check_counts(bytes: [u8], range: (Int, Int), base: (Int, Int)) {
  write_file("a", bytes)
  windows = "--from {range.0} --to {range.1} --base-from {base.0} --base-to {base.1}"
  for salvage in ["", "--salvage"] {
    first = run_command("unpack a {salvage} --from {range.0} --to {range.1}")
    second = run_command("unpack a {salvage} --from {base.0} --to {base.1}")
    (chosen, quiet) = (samples_in(first.stdout), samples_in(second.stdout))
    exit_code = max(first.exit_code, second.exit_code)
    for (command, report) in [
      ("stacks", plain_stacks(chosen, quiet)),
      ("top", plain_top(chosen, quiet)),
    ] {
      counted = run_command("{command} a {salvage} {windows}")
      expect run_command("{command} {salvage} {windows}", input: bytes) == counted
      expect counted.exit_code == exit_code
      expect counted.stdout == if exit_code == 0 or salvage != "" { report } else { "" }
      expect [first, second].any(run => run.exit_code == exit_code and run.stderr == counted.stderr)
    }
  }
}

test "whatever is changed, lost or inserted, counting fails or salvages as unpack does" (
  harms: Harms,
  starts: (u8, u8),
) with scenarios {
  (from, base_from) = (Int(starts.0 % 100), Int(starts.1 % 100))
  bytes = harmed(known_week(), harms)
  with_tool(() => check_counts(bytes, (from, from + 30), (base_from, base_from + 10)))
}

test "a forged block of either version is met by counting just where unpack meets it"
    with scenarios {
  bytes = forged_week()
  with_tool(() => {
    for (range, base) in [((0, 100), (0, 1)), ((0, 1), (30, 70)), ((0, 30), (70, 100))] {
      check_counts(bytes, range, base)
    }
  })
}

test "the segments before a forged one are counted just where unpack prints them" with scenarios {
  times = List.filled_by(segment_samples + 2, k => k / segment_samples)
  with_tool(() => {
    bytes = packed(times.map(time => "{time}\tt\tf{time}\n").join(""), times.size)
    header = read_header(bytes)
    end = header_size + header.payload_size
    var payload = Payload.read(bytes[header_size..end], header.summary)
    payload.segments[1].summary.digest ^= 1
    forged = block_holding(0, payload) + bytes[end..]
    check_counts(forged, each((0, 1), (1, 2)), (0, 1))
    expect run_command("stacks a --salvage").stdout == "f0 {segment_samples}\n"
  })
}

test "counts replace a file only if they're whole" with scenarios {
  command = each("stacks", "top")
  with_tool(() => {
    bytes = packed(five_lines)
    expect run_command("{command} -o old", input: bytes[..bytes.size - 1]).exit_code == 1
    expect run_command("{command} a -o old --salvage").exit_code == 2
    expect read_file("old") == "keep me"
    expect run_command("{command} a -o a") == refusal(2, "the output would replace the input")
    expect run_command("{command} a -o new") == CommandResult {}
    expect read_file("new") == run_command("{command} a").stdout
    check_all_or_nothing("{command} a -o old")
  })
}

test "a base has its ends in order, and is only for counting" with scenarios {
  with_tool(() => {
    _ = packed(five_lines)
    expect run_command("stacks a --base-from 2 --base-to 1")
      == refusal(2, "--base-from is later than --base-to (see --help)")
    expect run_command("top a --from 2 --to 1").exit_code == 2
    expect run_command("unpack a --base-to 1").exit_code == 2
  })
}
