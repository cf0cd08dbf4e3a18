// How `unpack` stops at damage, without `--salvage`.
import server/scenarios { CommandResult, read_file, run_command, write_file }
import ../archive { header_size }
import ../building { forge_block }
import ../harming { offsets }
import ../main { first_lines, packed, five_lines, refusal, with_tool }

test "an archive that's cut short gives its whole blocks, and then fails" with scenarios {
  with_tool(() => {
    bytes = packed(five_lines)
    for blocks, start in offsets(bytes) {
      for size in [start, start + 1, start + 75, start + 76, start + 80] {
        if size >= bytes.size { continue }
        message = "at byte {size}: the archive is cut short"
        write_file("cut", bytes[..size])
        expect run_command("unpack cut") == refusal(1, message, first_lines(2 * blocks))
        expect run_command("unpack cut --from 99") == refusal(1, message)
        expect run_command("unpack --from 99", input: bytes[..size]) == refusal(1, message)
      }
    }
  })
}

test "damaged samples are never printed, and don't stop a range that's elsewhere" with scenarios {
  with_tool(() => {
    var bytes = packed(five_lines)
    second = offsets(bytes)[1]
    bytes[second + header_size + 3] ^= 1
    write_file("a", bytes)
    message = "at byte {second}: a block's samples are damaged"
    expect run_command("unpack a") == refusal(1, message, first_lines(2))
    expect run_command("unpack a --from 40") == CommandResult { stdout: "50\ta\tmain\n" }
    expect run_command("unpack a -o old") == refusal(1, message)
    expect read_file("old") == "keep me"
  })
}

test "forged names or samples are found after the blocks before them are printed" with scenarios {
  with_tool(() => {
    var bytes = packed(five_lines)
    [_, second, third, _] = offsets(bytes) else panic("three blocks and an end")
    edit block = bytes[second..third]
    block[each(header_size + 16, block.size - 1)] ^= 1
    forge_block(edit block)
    expect run_command("unpack", input: bytes)
      == refusal(1, "at byte {second}: a block's samples are damaged", first_lines(2))
  })
}

test "a missing block, a repeated block and other bytes are reported" with scenarios {
  with_tool(() => {
    bytes = packed(five_lines)
    starts = offsets(bytes)
    out_of_order =
      refusal(1, "at byte {starts[1]}: a block is missing or out of order", first_lines(2))
    for resume in [0, starts[2], starts[3]] {
      expect run_command("unpack", input: bytes[..starts[1]] + bytes[resume..]) == out_of_order
    }

    unknown = "this isn't an archive that this version can read"
    expect run_command("unpack in") == refusal(1, "at byte 0: {unknown}")
    expect run_command("unpack", input: bytes + [0])
      == refusal(1, "at byte {bytes.size}: {unknown}", five_lines)
  })
}
