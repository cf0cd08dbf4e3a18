// Runs the real main on a simulated machine. The tests here are of the command line, and scenes/
// has a file for each feature, which uses these helpers.
import server/scenarios { CommandResult, read_file, read_file_bytes, run_command }

pub const five_lines = "10\ta\tmain;read\n20\tb\tidle\n30\ta\tmain;write\n25\tb\n50\ta\tmain\n"

pub fn first_lines(count: Int) -> Text {
  five_lines.lines().first_items(count).map(line => "{line}\n").join("")
}

// The disk starts with the five lines as the file `in`, and an earlier output as `old`.
pub fn with_tool(scene: fn()) {
  scenarios.run(main, autostart: false, files: [("in", five_lines), ("old", "keep me")], scene)
}

// The disk starts empty, and `other` runs for any program but main.
pub fn with_tool_and(other: concurrent fn(Str) -> u8, scene: fn()) {
  scenarios.run(main, autostart: false, other_programs: other, scene)
}

pub fn refusal(exit_code: Int, message: Str, stdout: Str = "") -> CommandResult {
  CommandResult { exit_code, stdout, stderr: "squeeze: {message}\n" }
}

pub fn printed(lines: [Text]) -> CommandResult {
  CommandResult { stdout: lines.map(line => "{line}\n").join("") }
}

// Packs the text as the file a, and returns that file.
pub fn packed(text: Str, block_samples: Int = 2) -> List<u8> {
  expect run_command("pack -o a --block-samples {block_samples}", input: text) == CommandResult {}
  read_file_bytes("a") else panic("pack wrote no file")
}

test "mistakes on the command line" with scenarios {
  with_tool(() => {
    expect run_command("pack x -o a") == refusal(2, `"x": no such file or folder`)
    expect run_command("pack in -o ./in") == refusal(2, "the output would replace the input")
    expect run_command("pack in").exit_code == 2
    expect run_command("pack in -o a --block-samples 0").exit_code == 2
    expect run_command("unpack in --from 2 --to 1").exit_code == 2
    expect run_command("unpack in --from noon").exit_code == 2
    expect run_command("unpack in -o in") == refusal(2, "the output would replace the input")
    expect read_file("in") == five_lines
  })
}

test "help is printed as it's worded" with scenarios {
  help = """
    usage: squeeze pack [options] [RECORDING]
    compress a recording
      -o, --out FILE     write the archive here (- for standard input or output) (required)
      --block-samples N  more packs smaller, and fewer unpacks a range sooner (at least 1) (131072 by default)
      --append           add to the archive that's there, or else start one
      -h, --help

    """
  with_tool(() => {
    expect run_command("pack --help") == CommandResult { stdout: help }
  })
}
