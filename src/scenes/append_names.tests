// Which file an append changes, however its `-o` is spelled, linked or moved.
import file_details
import io
import sim
import system
import server/scenarios {
  CommandResult, HostProcess, main_host, read_file, remove_file, run_command, start_command, wait,
  write_file,
}
import ../main { packed, five_lines, refusal, with_tool }
import ./fixtures { max_operations, new_lines, old_line }

// Like `ln -sfn`, this replaces any link that has the name.
fn make_link(name: Str, target: Str) {
  main_host().run_function(() => {
    file_details.make_symlink(system.any_path(target), "./{name}.new")
    io.rename("./{name}.new", "./{name}")
  })
}

test "an append to a file's name with a slash after it changes nothing" with scenarios {
  with_tool(() => {
    write_file("first.txt", old_line)
    write_file("hour.txt", new_lines)
    make_link("current", "week.sqz/")
    expect run_command("pack first.txt -o week.sqz") == CommandResult {}
    for name in ["week.sqz/", "hour.txt/", "next.sqz/", "current"] {
      expect run_command("pack hour.txt -o {name} --append")
        == refusal(2, "\"{name}\": the path or the operation is invalid")
    }

    expect run_command("unpack week.sqz") == CommandResult { stdout: old_line }
    expect read_file("next.sqz") is none
    expect run_command("pack hour.txt -o week.sqz --append") == CommandResult {}
    expect run_command("unpack week.sqz") == CommandResult { stdout: "{old_line}{new_lines}" }
  })
}

// Includes hidden files, and each of a file's hard links.
fn all_files() -> Map<Text, List<u8>> {
  main_host().run_function(() => {
    files = io.walk(".", _ => true).filter(entry => entry.stat.kind is :file)
    Map.of(files, file => (file.name, io.read(file.path)))
  })
}

table Named | exit_code: Int {
  week      | 0
  missing   | 0
  notes     | 1
  folder    | 1
  hour      | 2
}

table Prefix | text: Str {
  bare       | ""
  here       | "./"
  absolute   | "/here/"
  detour     | "folder/../"
}

// Only a folder's name can have one of these.
table Suffix | text: Str {
  slash      | "/"
  slashes    | "//"
  dot        | "/."
  dot_slash  | "/./"
}

// Each of these spells a link's target, until the last spells the argument.
type Spellings = List<(Prefix, Suffix?)> where 1 <= it.size <= 3

test "however -o is spelled or linked, an append lengthens that archive or changes nothing" (
  named: Named,
  spellings: Spellings,
) with scenarios {
  with_tool(() => {
    main_host().run_function(() => io.make_folders("folder"))
    write_file("week", packed(old_line))
    write_file("notes", "Review the outage on Tuesday.\n")
    write_file("hour", new_lines)
    added = packed(new_lines)

    var name: Text = named.name, spelled = ""
    for k, (prefix, suffix) in spellings {
      spelled = "{prefix.text}{name}{suffix?.text else ""}"
      name = "link{k}"
      make_link(name, spelled)
    }

    is_refused = named is not :folder and spellings.any(((_, suffix)) => suffix is not none)
    exit_code = if is_refused { 2 } else { named.exit_code }
    var expected = all_files()
    if exit_code == 0 { expected.get_or_insert(named.name, []).extend(added) }
    expect run_command("pack hour -o {spelled} --append --block-samples 2").exit_code == exit_code
    expect all_files() == expected
  })
}

// The archive's name is `current`, which leads to `latest/week`, which leads to `weeks/week`.
fn set_up_weeks() {
  main_host().run_function(() => for folder in ["weeks", "next"] { io.make_folders("./{folder}") })
  write_file("weeks/week", packed(old_line))
  write_file("weeks/other", packed("5\tdb\tother\n"))
  main_host().run_function(() => file_details.make_hard_link("weeks/week", "weeks/twin"))
  make_link("latest", "weeks")
  make_link("current", "latest/week")
}

// The ways for `current` to lead elsewhere.
type Move =
  | link_to_nothing
  | link_to_archive
  | link_to_hard_link
  | link_with_slash
  | unlink
  | link_to_folder
  | rename_folder
  | remake_folder
  | rename_archive

fn Move.make(self) {
  main_host().run_function(() => match self {
    :link_to_nothing => make_link("current", "weeks/new")
    :link_to_archive => make_link("current", "weeks/other")
    :link_to_hard_link => make_link("current", "weeks/twin")
    :link_with_slash => make_link("current", "weeks/week/")
    :unlink => io.remove("current")
    :link_to_folder => make_link("latest", "next")
    :rename_folder => io.rename("weeks", "last")
    :remake_folder => {
      io.rename("weeks", "last")
      io.make_folders("weeks")
    }
    :rename_archive => io.rename("weeks/week", "weeks/last")
  })
}

// Leaves out the hidden copy that an append is writing.
fn visible_files() -> Map<Text, List<u8>> {
  var files = all_files()
  files.retain((name, _) => not name.contains("/."))
  files
}

// An append only asks for its turn once it has read this much, or all of its input.
const long_recording = "7\tweb\t{"f".repeat(1 << 18)}\n"

// Returns one append that has its turn, one that waits for it, and one that has yet to ask.
fn start_three_appends() -> List<HostProcess> {
  [long_recording, long_recording, new_lines].map(text => {
    append = start_command("pack -o current --append")
    append.type_text(text)
    wait(1s)
    append
  })
}

fn finish(append: HostProcess) -> CommandResult {
  append.close_input()
  exit_code = append.wait_for_exit(1m) else panic("an append is stuck")
  CommandResult { exit_code, stdout: append.stdout(), stderr: append.stderr() }
}

test "an append whose name has come to lead elsewhere changes nothing, however far it has got"
    with scenarios {
  move = each(Move.all)
  with_tool(() => {
    set_up_weeks()
    appends = start_three_appends()
    move.make()
    moved = visible_files()
    for append in appends {
      expect finish(append)
        == refusal(2, "can't add to current: it no longer leads to the same archive")
    }

    expect all_files() == moved
  })
}

test "appends that wait all land, even if their link is made again" with scenarios {
  with_tool(() => {
    set_up_weeks()
    appends = start_three_appends()
    make_link("current", each("latest/week", "/here/weeks/week"))
    for append in appends { expect finish(append) == CommandResult {} }
    expect run_command("unpack weeks/week").stdout
      == "{old_line}{long_recording}{long_recording}{new_lines}"
  })
}

test "whenever its name is moved, an append lengthens one archive or changes nothing"
    with scenarios {
  (move, operation) = (each(Move.all), each(1..=max_operations))
  with_tool(() => {
    set_up_weeks()
    added = packed(five_lines)
    remove_file("a")
    (appended, snapshot) = sim.pause_at_file_operation(
      operation,
      1m,
      () => run_command("pack in -o current --append --block-samples 2"),
      _ => {
        move.make()
        visible_files()
      },
    )

    moved = snapshot else return
    expect operation < max_operations
    files = all_files()
    for name, bytes in moved { expect files[name].starts_with(bytes) }
    expect appended.exit_code is 0 | 2
    if appended.exit_code == 2 { expect files == moved }
    expect files.count((_, bytes) => bytes.ends_with(added)) == Int(appended.exit_code == 0)
    expect files.all((name, bytes) => bytes.ends_with(added) or moved.get(name) == bytes)
  })
}
