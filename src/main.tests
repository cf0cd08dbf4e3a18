// These tests run the real main on a simulated machine.
import file_details
import sim
import server/scenarios {
  CommandResult, HostProcess, remove_file, start_command, wait, check_all_or_nothing,
  check_concurrent, main_host, read_file, read_file_bytes, run_command, write_file,
}
import ./harming {
  Harms, KnownBlock, forged_week, harmed, known_block, known_week, offsets, remains_of,
}
import ./plain { AnyTime, Asked, Drawn, PlainSample, samples_of, server_samples, text_of }
import ./scenes/fixtures {
  Hours, SmallTime, check_outage, max_operations, new_lines, old_line, save_hours, walks,
}

pub const recording = "10\ta\tmain;read\n20\tb\tidle\n30\ta\tmain;write\n25\tb\n50\ta\tmain\n"

pub fn first_lines(count: Int) -> Text {
  recording.lines().first_items(count).map(line => "{line}\n").join("")
}

pub fn with_tool(scene: fn()) {
  scenarios.run(main, autostart: false, files: [("in", recording), ("old", "keep me")], scene)
}

pub fn refusal(exit_code: Int, message: Str, stdout: Str = "") -> CommandResult {
  CommandResult { exit_code, stdout, stderr: "squeeze: {message}\n" }
}

pub fn printed(lines: [Text]) -> CommandResult {
  CommandResult { stdout: lines.map(line => "{line}\n").join("") }
}

// Packs the text as the file a, and returns that file.
pub fn packed(text: Str, block_samples: Int = 2) -> List<u8> {
  expect run_command("pack -o a --block-samples {block_samples}", input: text) == CommandResult {}
  read_file_bytes("a") else panic("pack wrote no file")
}

test "mistakes on the command line" with scenarios {
  with_tool(() => {
    expect run_command("pack x -o a") == refusal(2, `"x": no such file or folder`)
    expect run_command("pack in -o ./in") == refusal(2, "the output would replace the input")
    expect run_command("pack in").exit_code == 2
    expect run_command("pack in -o a --block-samples 0").exit_code == 2
    expect run_command("unpack in --from 2 --to 1").exit_code == 2
    expect run_command("unpack in --from noon").exit_code == 2
    expect run_command("unpack in -o in") == refusal(2, "the output would replace the input")
    expect read_file("in") == recording
  })
}

test "help is printed as it's worded" with scenarios {
  help = """
    usage: squeeze pack [options] [RECORDING]
    compress a recording
      -o, --out FILE     write the archive here (- for standard input or output) (required)
      --block-samples N  more packs smaller, and fewer unpacks a range sooner (at least 1) (131072 by default)
      --append           add to the archive that's there, or else start one
      -h, --help

    """
  with_tool(() => {
    expect run_command("pack --help") == CommandResult { stdout: help }
  })
}

const first_hour = "10\tweb\tmain;serve;read\n20\tgc\n30\tweb\tmain;serve;read\n"

test "hours are added from a file or a pipe, unsorted, empty or twice" with scenarios {
  second_hour =
    "110\tweb\tmain;serve;lock\n15\tdb\tmain;walk;walk;walk\n120\tweb\tmain;serve;read\n"
  with_tool(() => {
    write_file("first.txt", first_hour)
    expect run_command("pack first.txt -o week.sqz --append") == CommandResult {}
    expect run_command("pack -o week.sqz --append --block-samples 1", input: second_hour)
      == CommandResult {}
    expect run_command("pack --append -o week.sqz") == CommandResult {}
    expect run_command("pack first.txt --append -o week.sqz") == CommandResult {}
    expect run_command("unpack week.sqz")
      == CommandResult { stdout: "{first_hour}{second_hour}{first_hour}" }
    expect run_command("stacks week.sqz --from 100 --base-to 100") == CommandResult {
      stdout: "[empty] 2 0\nmain;serve;lock 0 1\nmain;serve;read 4 1\nmain;walk;walk;walk 1 0\n",
    }
  })
}

test "appending to archives of any versions, or to none, gives what cat would" (
  hours: Hours?,
  drawn: List<Drawn>,
  block_samples: u8,
) with scenarios {
  (text, limit) = (text_of(samples_of(drawn)), Int(block_samples % 20) + 1)
  with_tool(() => {
    earlier = if hours is some(some_hours) { text_of(save_hours(some_hours)) } else { "" }
    before = read_file_bytes("a") else []
    expect run_command("pack -o a --append --block-samples {limit}", input: text)
      == CommandResult {}
    expect run_command("unpack a") == CommandResult { stdout: earlier + text }
    after = read_file_bytes("a")
    expect after == before + packed(text, limit)
  })
}

test "an append needs a file that's an archive, and isn't the recording" with scenarios {
  unknown = "at byte 0: this isn't an archive that this version can read"
  with_tool(() => {
    expect run_command("pack -o - --append", input: first_hour)
      == refusal(2, "--append needs a file to add to (see --help)")
    expect run_command("pack in -o in --append") == refusal(2, "the output would replace the input")
    expect run_command("pack in -o . --append") == refusal(1, "can't add to .: {unknown}")
    for (contents, problem) in [
      ("Review the outage on Tuesday.\n", unknown),
      ("", "at byte 0: the archive is cut short"),
    ] {
      write_file("notes.txt", contents)
      expect run_command("pack -o notes.txt --append", input: first_hour)
        == refusal(1, "can't add to notes.txt: {problem}")
      expect read_file("notes.txt") == contents
    }
  })
}

test "whatever is changed, lost or inserted, an append is refused just where unpack fails" (
  harms: Harms,
) with scenarios {
  bytes = harmed(known_week(), harms)
  with_tool(() => {
    write_file("week", bytes)
    before = run_command("unpack week")
    appended = run_command("pack in -o week --append")
    expect appended == CommandResult {
      exit_code: before.exit_code,
      stderr: before.stderr.replace("squeeze: ", "squeeze: can't add to week: "),
    }

    if appended.exit_code == 0 {
      expect run_command("unpack week") == CommandResult { stdout: before.stdout + recording }
    } else {
      expect read_file_bytes("week") == bytes
    }
  })
}

test "a bad line adds nothing to an archive, and starts none" with scenarios {
  with_tool(() => {
    bytes = packed(first_hour)
    expect run_command("pack -o {each("a", "new")} --append", input: "{recording}oops\n")
      == refusal(1, "line 6: expected a time, a tab and a thread")
    expect read_file_bytes("a") == bytes and read_file("new") is none
  })
}

test "whatever fails, an append adds the whole recording or nothing" with scenarios {
  name = each("a", "new")
  with_tool(() => {
    _ = packed(first_hour)
    check_all_or_nothing("pack in -o {name} --append")
  })
}

test "two appends at once both count, even if there's no archive yet" with scenarios {
  name = each("a", "new")
  with_tool(() => {
    _ = packed(first_hour)
    check_concurrent(
      "pack in -o {name} --append",
      "pack -o {name} --append",
      second_input: "5\tc\n",
    )
  })
}

test "a plain pack during an append is refused, or else one of them comes first" with scenarios {
  with_tool(() => {
    _ = packed(first_hour)
    check_concurrent("pack in -o a --append", "pack -o a", busy: ["busy"], second_input: "5\tc\n")
  })
}

// Like `ln -sfn`, this replaces any link that has the name.
fn make_link(name: Str, target: Str) {
  main_host().run_function(() => {
    file_details.make_symlink(system.any_path(target), "./{name}.new")
    io.rename("./{name}.new", "./{name}")
  })
}

test "an append to a file's name with a slash after it changes nothing" with scenarios {
  with_tool(() => {
    write_file("first.txt", old_line)
    write_file("hour.txt", new_lines)
    make_link("current", "week.sqz/")
    expect run_command("pack first.txt -o week.sqz") == CommandResult {}
    for name in ["week.sqz/", "hour.txt/", "next.sqz/", "current"] {
      expect run_command("pack hour.txt -o {name} --append")
        == refusal(2, "\"{name}\": the path or the operation is invalid")
    }

    expect run_command("unpack week.sqz") == CommandResult { stdout: old_line }
    expect read_file("next.sqz") is none
    expect run_command("pack hour.txt -o week.sqz --append") == CommandResult {}
    expect run_command("unpack week.sqz") == CommandResult { stdout: "{old_line}{new_lines}" }
  })
}

// Includes hidden files, and each of a file's hard links.
fn all_files() -> Map<Text, List<u8>> {
  main_host().run_function(() => {
    files = io.walk(".", _ => true).filter(entry => entry.stat.kind is :file)
    Map.of(files, file => (file.name, io.read(file.path)))
  })
}

table Named | exit_code: Int {
  week      | 0
  missing   | 0
  notes     | 1
  folder    | 1
  hour      | 2
}

table Prefix | text: Str {
  bare       | ""
  here       | "./"
  absolute   | "/here/"
  detour     | "folder/../"
}

// Only a folder's name can have one of these.
table Suffix | text: Str {
  slash      | "/"
  slashes    | "//"
  dot        | "/."
  dot_slash  | "/./"
}

// Each of these spells a link's target, until the last spells the argument.
type Spellings = List<(Prefix, Suffix?)> where 1 <= it.size <= 3

test "however -o is spelled or linked, an append lengthens that archive or changes nothing" (
  named: Named,
  spellings: Spellings,
) with scenarios {
  with_tool(() => {
    main_host().run_function(() => io.make_folders("folder"))
    write_file("week", packed(old_line))
    write_file("notes", "Review the outage on Tuesday.\n")
    write_file("hour", new_lines)
    added = packed(new_lines)

    var name: Text = named.name, spelled = ""
    for k, (prefix, suffix) in spellings {
      spelled = "{prefix.text}{name}{suffix?.text else ""}"
      name = "link{k}"
      make_link(name, spelled)
    }

    is_refused = named is not :folder and spellings.any(((_, suffix)) => suffix is not none)
    exit_code = if is_refused { 2 } else { named.exit_code }
    var expected = all_files()
    if exit_code == 0 { expected.get_or_insert(named.name, []).extend(added) }
    expect run_command("pack hour -o {spelled} --append --block-samples 2").exit_code == exit_code
    expect all_files() == expected
  })
}

// The archive's name is `current`, which leads to `latest/week`, which leads to `weeks/week`.
fn set_up_weeks() {
  main_host().run_function(() => for folder in ["weeks", "next"] { io.make_folders("./{folder}") })
  write_file("weeks/week", packed(old_line))
  write_file("weeks/other", packed("5\tdb\tother\n"))
  main_host().run_function(() => file_details.make_hard_link("weeks/week", "weeks/twin"))
  make_link("latest", "weeks")
  make_link("current", "latest/week")
}

// The ways for `current` to lead elsewhere.
type Move =
  | link_to_nothing
  | link_to_archive
  | link_to_hard_link
  | link_with_slash
  | unlink
  | link_to_folder
  | rename_folder
  | remake_folder
  | rename_archive

fn Move.make(self) {
  main_host().run_function(() => match self {
    :link_to_nothing => make_link("current", "weeks/new")
    :link_to_archive => make_link("current", "weeks/other")
    :link_to_hard_link => make_link("current", "weeks/twin")
    :link_with_slash => make_link("current", "weeks/week/")
    :unlink => io.remove("current")
    :link_to_folder => make_link("latest", "next")
    :rename_folder => io.rename("weeks", "last")
    :remake_folder => {
      io.rename("weeks", "last")
      io.make_folders("weeks")
    }
    :rename_archive => io.rename("weeks/week", "weeks/last")
  })
}

// Leaves out the hidden copy that an append is writing.
fn visible_files() -> Map<Text, List<u8>> {
  var files = all_files()
  files.retain((name, _) => not name.contains("/."))
  files
}

// An append only asks for its turn once it has read this much, or all of its input.
const long_recording = "7\tweb\t{"f".repeat(1 << 18)}\n"

// Returns one append that has its turn, one that waits for it, and one that has yet to ask.
fn start_three_appends() -> List<HostProcess> {
  [long_recording, long_recording, new_lines].map(text => {
    append = start_command("pack -o current --append")
    append.type_text(text)
    wait(1s)
    append
  })
}

fn finish(append: HostProcess) -> CommandResult {
  append.close_input()
  exit_code = append.wait_for_exit(1m) else panic("an append is stuck")
  CommandResult { exit_code, stdout: append.stdout(), stderr: append.stderr() }
}

test "an append whose name has come to lead elsewhere changes nothing, however far it has got"
    with scenarios {
  move = each(Move.all)
  with_tool(() => {
    set_up_weeks()
    appends = start_three_appends()
    move.make()
    moved = visible_files()
    for append in appends {
      expect finish(append)
        == refusal(2, "can't add to current: it no longer leads to the same archive")
    }

    expect all_files() == moved
  })
}

test "appends that wait all land, even if their link is made again" with scenarios {
  with_tool(() => {
    set_up_weeks()
    appends = start_three_appends()
    make_link("current", each("latest/week", "/here/weeks/week"))
    for append in appends { expect finish(append) == CommandResult {} }
    expect run_command("unpack weeks/week").stdout
      == "{old_line}{long_recording}{long_recording}{new_lines}"
  })
}

test "whenever its name is moved, an append lengthens one archive or changes nothing"
    with scenarios {
  (move, operation) = (each(Move.all), each(1..=max_operations))
  with_tool(() => {
    set_up_weeks()
    added = packed(recording)
    remove_file("a")
    (appended, snapshot) = sim.pause_at_file_operation(
      operation,
      1m,
      () => run_command("pack in -o current --append --block-samples 2"),
      _ => {
        move.make()
        visible_files()
      },
    )

    moved = snapshot else return
    expect operation < max_operations
    files = all_files()
    for name, bytes in moved { expect files[name].starts_with(bytes) }
    expect appended.exit_code is 0 | 2
    if appended.exit_code == 2 { expect files == moved }
    expect files.count((_, bytes) => bytes.ends_with(added)) == Int(appended.exit_code == 0)
    expect files.all((name, bytes) => bytes.ends_with(added) or moved.get(name) == bytes)
  })
}

// This is more than `pack` reads at first, so it comes back for the rest.
fn long_hour(letter: Str, lines: Size = 5, width: Size = 80_000) -> Text {
  "7\tweb\t{letter.repeat(width)}\n".repeat(lines)
}

// What another job may do to the file `hour`. The last three leave an open file as it was.
table Rewrite | is_harmless: Bool = false {
  same_size
  more_lines
  other_width
  grow
  shrink
  empty
  rename      | true
  replace     | true
  remove      | true
}

fn Rewrite.make(self) {
  wait(1s)
  main_host().run_function(() => {
    file = io.open_to_write("hour")
    match self {
      :same_size => file.write_at(0, long_hour("b"))
      :more_lines => file.write_at(0, long_hour("b", 6))
      :other_width => file.write_at(0, long_hour("b", 6, 70_001))
      :grow => file.add(new_lines)
      :shrink => file.resize(long_hour("a", 1).size)
      :empty => file.resize(0)
      :rename => io.rename("hour", "hour.old")
      :replace => io.save("hour", new_lines)
      :remove => io.remove("hour")
    }
  })
}

// Stands for `pack hour -o a` on a recording that's long enough for each core to read a span.
fn pack_by_spans(_program: Str) -> u8 {
  sizes = Sizes { block_samples: 2, span_bytes: 150_000 }
  pack.pack(Recording.open("hour"), sizes, :replace("a")) catch failure {
    return if failure is io.Error(e) { io.report(2, "squeeze: {e}") } else { 1 }
  }

  0
}

type Stored = as_rewritten | refused | as_opened

// Returns none if the command ends before that file operation.
fn stored_if_rewritten(program: Str, options: Str, rewrite: Rewrite, operation: Int) -> Stored? {
  before = packed(old_line)
  write_file("hour", long_hour("a"))
  (ran, made) = sim.pause_at_file_operation(
    operation,
    1m,
    () => run_command("pack hour -o a {options}", program: program),
    _ => rewrite.make(),
  )

  try made
  rewritten = read_file("hour")
  if ran == refusal(2, `"hour": no such file or folder`) and rewritten is none {
    return :as_rewritten
  }

  if ran != CommandResult {} {
    expect ran == refusal(2, `"hour": it has changed since it was read`)
    expect read_file_bytes("a") == before
    return :refused
  }

  stored = run_command("unpack a").stdout
  earlier = if options == "--append" { old_line } else { "" }
  if stored == "{earlier}{long_hour("a")}" { return :as_opened }
  expect stored == "{earlier}{rewritten else ""}"
  :as_rewritten
}

test "whenever its recording is rewritten, pack stores what it opened or changes nothing"
    with scenarios {
  set_time_limit(120s)
  (program, options) = each(("main", ""), ("main", "--append"), ("by_spans", ""))
  rewrite = each(Rewrite.all)
  scenarios.run(main, autostart: false, other_programs: pack_by_spans, () => {
    var stages = List<Stored>(), operation = 1
    while stored_if_rewritten(program, options, rewrite, operation) is some(stored) {
      stages.push(stored)
      operation += 1
    }

    // The change comes before the opening, or during the reading, or after it.
    stages.dedup()
    expect stages
      == if rewrite.is_harmless {
        [:as_rewritten, :as_opened]
      } else {
        [:as_rewritten, :refused, :as_opened]
      }
  })
}

data Access { mode: Int, user: Int, group: Int }

const usual_access = Access { mode: 0o644, user: 0, group: 0 }

fn set_access(access: Access) {
  main_host().run_function(() => {
    file_details.chown("a", access.user, access.group)
    file_details.chmod("a", access.mode)
  })
}

fn current_access() -> Access {
  found = main_host().run_function(() => file_details.metadata("a", follow: false))
    else panic("the archive is there")
  Access { mode: found.mode, user: found.user, group: found.group }
}

test "whenever an archive's mode, owner or group is set, it lasts, but for the last instant"
    with scenarios {
  access = each(
    Access { ..usual_access, mode: 0o600 },
    Access { ..usual_access, mode: 0o666 },
    Access { ..usual_access, user: 7 },
    Access { ..usual_access, group: 7 },
  )

  with_tool(() => {
    var exit_codes = List<Int>(), losses = 0
    for operation in 1..=max_operations {
      before = packed(old_line)
      set_access(usual_access)
      (appended, made) = sim.pause_at_file_operation(
        operation,
        1m,
        () => run_command("pack in -o a --append"),
        _ => set_access(access),
      )

      if made is none { break }
      expect operation < max_operations
      exit_codes.push(appended.exit_code)
      if current_access() != access { losses += 1 }
      if appended.exit_code == 0 {
        expect run_command("unpack a").stdout == "{old_line}{recording}"
      } else {
        expect read_file_bytes("a") == before and current_access() == access
      }
    }

    // The change comes before the turn, or during it, or after it. No look can see one that comes
    // just before the rename.
    expect losses <= 1
    exit_codes.dedup()
    expect exit_codes == [0, 2, 0]
  })
}
