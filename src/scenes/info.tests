// What `info` says of an archive.
import server/scenarios { run_command }
import ../main { packed, five_lines, refusal, with_tool }

test "info adds up the blocks" with scenarios {
  with_tool(() => {
    size = packed(five_lines).size
    expect run_command("info a").stdout.lines() == [
      "samples   5",
      "blocks    3",
      "bytes     {size} ({size / 5}.{size % 5 * 2}0 a sample)",
      "earliest  10 (1970-01-01T00:00:00.000000010Z)",
      "latest    50 (1970-01-01T00:00:00.000000050Z)",
    ]

    expect run_command("info", input: packed("")).stdout
      == "samples   0\nblocks    0\nbytes     76\n"
    expect run_command("info") == refusal(1, "at byte 0: the archive is cut short")
  })
}
