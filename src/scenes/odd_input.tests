// One archive of odd names and times, through every command.
import server/scenarios { CommandResult, run_command, write_file }
import ../main { printed, refusal, with_tool }

// The times are around 2027-01-08T05:00:00Z, but for the last, which is the largest there can be.
const odd_lines: List<Text> = [
  "1799384399999999999\tweb\tmain;early\n",
  "1799384400000000000\tweb\tmain;;read\n",
  "1799384400000000001\t--to\t-[View draw]\n",
  "1799384400500000000\tgc\n",
  "1799384400000000002\tgc\t\n",
  "1799384400000000003\tgc\t[empty]\n",
  "1799384401000000000\tweb\tmain;late\n",
  "1799384400999999999\tdb\ta\tb;c\r\n",
  "9223372036854775807\t--to\tdraw\n",
]

test "each command takes odd names and times, and a refusal leaves their archive" with scenarios {
  with_tool(() => {
    write_file("r.txt", odd_lines.join(""))
    expect run_command("pack r.txt -o a.sqz --block-samples 4") == CommandResult {}
    expect run_command("unpack a.sqz --from 2027-01-08T06:00:00+01:00 --to 2027-01-08T05:00:01Z")
      == CommandResult { stdout: odd_lines[1..6].join("") + odd_lines[7] }
    expect run_command("unpack a.sqz --thread --to --function '-[View draw]'")
      == CommandResult { stdout: odd_lines[2] }
    expect run_command("stacks a.sqz --function ''")
      == CommandResult { stdout: " 1\nmain;;read 1\n" }
    expect run_command("top a.sqz --thread gc") == printed([
      "samples\t3",
      "self\tself%\ttotal\ttotal%\tfunction",
      "2\t66.7\t2\t66.7\t[empty]",
      "1\t33.3\t1\t33.3\t",
    ])

    expect run_command("unpack a.sqz -o ./a.sqz")
      == refusal(2, "the output would replace the input")
    expect run_command("pack -o a.sqz", input: "1\tweb\tmain\n02\tweb\tmain\n") == refusal(
      1,
      "line 2: the time must be a whole number below 2^63, with no sign or leading zero",
    )
    expect run_command("info a.sqz") == printed([
      "samples   9",
      "blocks    3",
      "bytes     726 (80.67 a sample)",
      "earliest  1799384399999999999 (2027-01-08T04:59:59.999999999Z)",
      "latest    9223372036854775807 (2262-04-11T23:47:16.854775807Z)",
    ])
  })
}
