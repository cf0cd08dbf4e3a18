// What `pack --append` adds and refuses, also when it fails or has company.
import file_details
import sim
import server/scenarios {
  CommandResult, check_all_or_nothing, check_concurrent, main_host, read_file, read_file_bytes,
  run_command, write_file,
}
import ../harming { Harms, harmed, known_week }
import ../main { packed, five_lines, refusal, with_tool }
import ../plain { Drawn, samples_of, text_of }
import ./fixtures { Hours, max_operations, old_line, save_hours }

const first_hour = "10\tweb\tmain;serve;read\n20\tgc\n30\tweb\tmain;serve;read\n"

test "hours are added from a file or a pipe, unsorted, empty or twice" with scenarios {
  second_hour =
    "110\tweb\tmain;serve;lock\n15\tdb\tmain;walk;walk;walk\n120\tweb\tmain;serve;read\n"
  with_tool(() => {
    write_file("first.txt", first_hour)
    expect run_command("pack first.txt -o week.sqz --append") == CommandResult {}
    expect run_command("pack -o week.sqz --append --block-samples 1", input: second_hour)
      == CommandResult {}
    expect run_command("pack --append -o week.sqz") == CommandResult {}
    expect run_command("pack first.txt --append -o week.sqz") == CommandResult {}
    expect run_command("unpack week.sqz")
      == CommandResult { stdout: "{first_hour}{second_hour}{first_hour}" }
    expect run_command("stacks week.sqz --from 100 --base-to 100") == CommandResult {
      stdout: "[empty] 2 0\nmain;serve;lock 0 1\nmain;serve;read 4 1\nmain;walk;walk;walk 1 0\n",
    }
  })
}

test "appending to archives of any versions, or to none, gives what cat would" (
  hours: Hours?,
  drawn: List<Drawn>,
  block_samples: u8,
) with scenarios {
  (text, limit) = (text_of(samples_of(drawn)), Int(block_samples % 20) + 1)
  with_tool(() => {
    earlier = if hours is some(some_hours) { text_of(save_hours(some_hours)) } else { "" }
    before = read_file_bytes("a") else []
    expect run_command("pack -o a --append --block-samples {limit}", input: text)
      == CommandResult {}
    expect run_command("unpack a") == CommandResult { stdout: earlier + text }
    after = read_file_bytes("a")
    expect after == before + packed(text, limit)
  })
}

test "an append needs a file that's an archive, and isn't the recording" with scenarios {
  unknown = "at byte 0: this isn't an archive that this version can read"
  with_tool(() => {
    expect run_command("pack -o - --append", input: first_hour)
      == refusal(2, "--append needs a file to add to (see --help)")
    expect run_command("pack in -o in --append") == refusal(2, "the output would replace the input")
    expect run_command("pack in -o . --append") == refusal(1, "can't add to .: {unknown}")
    for (contents, problem) in [
      ("Review the outage on Tuesday.\n", unknown),
      ("", "at byte 0: the archive is cut short"),
    ] {
      write_file("notes.txt", contents)
      expect run_command("pack -o notes.txt --append", input: first_hour)
        == refusal(1, "can't add to notes.txt: {problem}")
      expect read_file("notes.txt") == contents
    }
  })
}

test "whatever is changed, lost or inserted, an append is refused just where unpack fails" (
  harms: Harms,
) with scenarios {
  bytes = harmed(known_week(), harms)
  with_tool(() => {
    write_file("week", bytes)
    before = run_command("unpack week")
    appended = run_command("pack in -o week --append")
    expect appended == CommandResult {
      exit_code: before.exit_code,
      stderr: before.stderr.replace("squeeze: ", "squeeze: can't add to week: "),
    }

    if appended.exit_code == 0 {
      expect run_command("unpack week") == CommandResult { stdout: before.stdout + five_lines }
    } else {
      expect read_file_bytes("week") == bytes
    }
  })
}

test "a bad line adds nothing to an archive, and starts none" with scenarios {
  with_tool(() => {
    bytes = packed(first_hour)
    expect run_command("pack -o {each("a", "new")} --append", input: "{five_lines}oops\n")
      == refusal(1, "line 6: expected a time, a tab and a thread")
    expect read_file_bytes("a") == bytes and read_file("new") is none
  })
}

test "whatever fails, an append adds the whole recording or nothing" with scenarios {
  name = each("a", "new")
  with_tool(() => {
    _ = packed(first_hour)
    check_all_or_nothing("pack in -o {name} --append")
  })
}

test "two appends at once both count, even if there's no archive yet" with scenarios {
  name = each("a", "new")
  with_tool(() => {
    _ = packed(first_hour)
    check_concurrent(
      "pack in -o {name} --append",
      "pack -o {name} --append",
      second_input: "5\tc\n",
    )
  })
}

test "a plain pack during an append is refused, or else one of them comes first" with scenarios {
  with_tool(() => {
    _ = packed(first_hour)
    check_concurrent("pack in -o a --append", "pack -o a", busy: ["busy"], second_input: "5\tc\n")
  })
}

data Access { mode: Int, user: Int, group: Int }

const usual_access = Access { mode: 0o644, user: 0, group: 0 }

fn set_access(access: Access) {
  main_host().run_function(() => {
    file_details.chown("a", access.user, access.group)
    file_details.chmod("a", access.mode)
  })
}

fn current_access() -> Access {
  found = main_host().run_function(() => file_details.metadata("a", follow: false))
    else panic("the archive is there")
  Access { mode: found.mode, user: found.user, group: found.group }
}

test "whenever an archive's mode, owner or group is set, it lasts, but for the last instant"
    with scenarios {
  access = each(
    Access { ..usual_access, mode: 0o600 },
    Access { ..usual_access, mode: 0o666 },
    Access { ..usual_access, user: 7 },
    Access { ..usual_access, group: 7 },
  )

  with_tool(() => {
    var exit_codes = List<Int>(), losses = 0
    for operation in 1..=max_operations {
      before = packed(old_line)
      set_access(usual_access)
      (appended, made) = sim.pause_at_file_operation(
        operation,
        1m,
        () => run_command("pack in -o a --append"),
        _ => set_access(access),
      )

      if made is none { break }
      expect operation < max_operations
      exit_codes.push(appended.exit_code)
      if current_access() != access { losses += 1 }
      if appended.exit_code == 0 {
        expect run_command("unpack a").stdout == "{old_line}{five_lines}"
      } else {
        expect read_file_bytes("a") == before and current_access() == access
      }
    }

    // The change comes before the turn, or during it, or after it. No look can see one that comes
    // just before the rename.
    expect losses <= 1
    exit_codes.dedup()
    expect exit_codes == [0, 2, 0]
  })
}
