// Choosing samples with `--thread` and `--function`.
import server/scenarios { CommandResult, run_command }
import ../main { packed, with_tool }
import ../plain { Asked, text_of }
import ./fixtures { Hours, SmallTime, check_outage, save_hours, walks }

test "unpack prints just the samples with the threads and functions that are asked for" (
  hours: Hours,
  asked: Asked,
  from: SmallTime,
) with scenarios {
  with_tool(() => {
    samples = save_hours(hours)
    expect run_command("unpack a {asked.options()}")
      == CommandResult { stdout: text_of(asked.chosen(samples, 0, 16)) }
    expect run_command("unpack a --salvage --from {from} {asked.options()}")
      == CommandResult { stdout: text_of(asked.chosen(samples, from, 16)) }
  })
}

test "names match whole, and an empty stack is chosen as [empty] but printed as it was"
    with scenarios {
  check_outage(
    "unpack a --function walk --function '[empty]' --thread db --thread gc --from 30 --to 140",
    ["30\tgc", "110\tdb\tmain;{walks(13)}", "99\tdb\tmain;walk"],
  )
}

test "matching nothing is no error" with scenarios {
  check_outage("unpack a {each("--thread we", "--function 'main;serve'", "--function ''")}", [])
}

test "a name may start with a dash" with scenarios {
  with_tool(() => {
    _ = packed("1\t--to\t-[View draw]\n2\t--to\tdraw\n3\tt\t-[View draw]\n")
    expect run_command("unpack a --thread --to --function '-[View draw]'")
      == CommandResult { stdout: "1\t--to\t-[View draw]\n" }
  })
}
