// These tests run the real main on a simulated machine.
import server/scenarios {
  CommandResult, check_all_or_nothing, read_file, read_file_bytes, run_command, write_file,
}

const recording = "10\ta\tmain;read\n20\tb\tidle\n30\ta\tmain;write\n25\tb\n50\ta\tmain\n"

fn with_tool(scene: fn()) {
  scenarios.run(main, autostart: false, files: [("in", recording), ("old", "keep me")], scene)
}

fn refusal(exit_code: Int, message: Str, stdout: Str = "") -> CommandResult {
  CommandResult { exit_code, stdout, stderr: "squeeze: {message}\n" }
}

// Packs the text as the file a, and returns that file.
fn packed(text: Str, block_samples: Int = 2) -> List<u8> {
  expect run_command("pack -o a --block-samples {block_samples}", input: text) == CommandResult {}
  read_file_bytes("a") else panic("pack wrote no file")
}

test "a file and standard input give the same archive" with scenarios {
  with_tool(() => {
    expect run_command("pack in -o b --block-samples 2") == CommandResult {}
    expect read_file_bytes("b") == packed(recording)
  })
}

test "a bad line is reported by its number, and the old output stays" with scenarios {
  with_tool(() => {
    expect run_command("pack -o old", input: "{recording}oops\n")
      == refusal(1, "line 6: expected a time, a tab and a thread")
    expect read_file("old") == "keep me"
  })
}

test "mistakes on the command line" with scenarios {
  with_tool(() => {
    expect run_command("pack x -o a") == refusal(2, `"x": no such file or folder`)
    expect run_command("pack in -o ./in") == refusal(2, "the output would replace the input")
    expect run_command("pack in").exit_code == 2
    expect run_command("pack in -o a --block-samples 0").exit_code == 2
    expect read_file("in") == recording
  })
}

test "whatever fails, pack leaves the old file or the whole archive" with scenarios {
  with_tool(() => check_all_or_nothing("pack in -o old"))
}
