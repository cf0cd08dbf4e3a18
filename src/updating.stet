// Replaces a file with one that depends on what it held, completely or not at all, while other runs
// wait. These are the steps of `io.update`, which would hold the whole file in memory.
import file_changes
import io
import system { Disk, OpenFile }
import tasks

// A new file gets this, less the umask, as from any other save.
const usual_mode = 0o666

// `fill` may read the file, and adds all of its new contents.
pub fn update_with<E>(path: Path, fill: fn(fn([u8]) fails io.Error) fails E | io.Error) {
  // The file is only replaced once all of the draft has been written, and then synced.
  claim before Disk.publish(_, _, _) { write_draft returned _ }

  // The package's limits still allow no file but the one that the path leads to.
  target = if Disk.save_target(path) is :other(linked) { system.any_path(linked) } else { path }

  // Only a folder's name can end with a slash, but a draft would ignore it and replace the file.
  if target.display().ends_with("/") { fail io.error(path, :invalid) }
  folder = match Disk.open_to_change(:path(target)) {
    :ok(opened) => opened
    :failed(reason) => fail io.error(path, reason)
  }

  draft = wait_for_draft(folder, target)
  write_draft(draft, path, fill) catch failure {
    _ = Disk.unlink(draft.into_handle())  // If this fails too, the next run removes it.
    fail failure
  }

  match Disk.publish(draft.into_handle(), even_if_canceled: false, stays_open: false) {
    :done => io.sync_parent(target)
    :failed(reason) => fail io.error(path, reason)
    else => fail io.error(path, :other)
  }
}

// A draft is the hidden file that will replace the target, and only one run at a time can have it.
// A lock on the target wouldn't do, since there may be none yet.
fn wait_for_draft(folder: OpenFile, target: Path) -> io.File {
  name = target.name() else fail io.error(target, :invalid)
  loop {
    match Disk.draft_in_turn(folder, name.bytes, :writable, usual_mode) {
      :ok(draft) => return io.File.of(draft, target.display())
      :failed(:busy) => if tasks.sleep(50ms) is not :woke { fail io.error(target, :canceled) }
      :failed(reason) => fail io.error(target, reason)
    }
  }
}

// Other programs don't wait for a turn, so this fails rather than undo what one did meanwhile.
fn write_draft<E>(
  draft: io.File,
  path: Path,
  fill: fn(fn([u8]) fails io.Error) fails E | io.Error,
) {
  claim if succeeds { file_changes.write_from returned _ }
  claim if succeeds {
    after file_changes.write_from(_, _, _) returned _ { io.File.sync returned _ }
  }

  original = io.stat(path)
  file_changes.write_from(draft, 0, writer => fill(bytes => writer.add(bytes)))
  draft.sync()
  if io.stat(path) != original { fail io.error(path, :changed) }
}
