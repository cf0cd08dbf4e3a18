// What `pack` accepts and refuses, and that `unpack` gives it back.
import server/scenarios {
  CommandResult, check_all_or_nothing, read_file, read_file_bytes, run_command, write_file,
}
import ../main { packed, five_lines, refusal, with_tool }

test "a file and standard input give the same archive" with scenarios {
  with_tool(() => {
    expect run_command("pack in -o b --block-samples 2") == CommandResult {}
    expect read_file_bytes("b") == packed(five_lines)
  })
}

test "a bad line is reported by its number, and the old output stays" with scenarios {
  with_tool(() => {
    expect run_command("pack -o old", input: "{five_lines}oops\n")
      == refusal(1, "line 6: expected a time, a tab and a thread")
    expect read_file("old") == "keep me"
  })
}

test "a half-written last line is a bad line" with scenarios {
  (text, number) = each(("1000\tweb\tmain;serve;read\n2000\tweb\tmain;ser", 2), ("5\tweb", 1))
  refused = refusal(1, "line {number}: there's no newline at its end, so it may be cut short")
  with_tool(() => {
    write_file("cut", text)
    expect run_command("pack -o old", input: text) == refused
    expect run_command("pack cut -o old") == refused
    expect read_file("old") == "keep me"
  })
}

test "whatever fails, pack leaves the old file or the whole archive" with scenarios {
  with_tool(() => check_all_or_nothing("pack in -o old"))
}

test "whatever fails, unpack leaves the old file or the whole recording" with scenarios {
  with_tool(() => {
    _ = packed(five_lines)
    check_all_or_nothing("unpack a -o old")
  })
}

test "an empty recording, and bytes that aren't UTF-8" with scenarios {
  with_tool(() => {
    expect run_command("unpack", input: packed("")) == CommandResult {}
    odd: List<u8> = ['1', '\t', 255, '\t', 0, '\t', 200, '\r', '\n']
    expect run_command("pack -o a", input: odd) == CommandResult {}
    expect run_command("unpack a -o back") == CommandResult {}
    expect read_file_bytes("back") == odd
  })
}

test "archives that are joined read as one" with scenarios {
  with_tool(() => {
    joined = packed(five_lines) + packed("") + packed("5\tc\tmain\n")
    expect run_command("unpack", input: joined)
      == CommandResult { stdout: "{five_lines}5\tc\tmain\n" }
  })
}

const version1: [u8] = embed "../../test/golden/version1.sqz"

test "archives of both versions can be joined" with scenarios {
  with_tool(() => {
    joined = concat([packed(five_lines), version1, packed("5\tc\n")])
    expect run_command("unpack --to 1000", input: joined)
      == CommandResult { stdout: "{five_lines}0\tt0\tmain;route;page0\n5\tc\n" }
  })
}
