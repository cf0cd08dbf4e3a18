// Replaces a file with one that depends on what it held, completely or not at all, while other runs
// wait. These are the steps of `io.update`, which would hold the whole file in memory.
import file_changes
import io
import system { At, Disk }
import tasks
import unix { FileInfo }

// A new file gets this, less the umask, as from any other save.
const usual_mode = 0o666

// Where a path led when it was found, which is a name in an open folder. The file is only read and
// replaced by way of that folder, so it's the same file, whatever becomes of the path.
pub type Place { pub readonly path: Path, target: Path, folder: io.File, had_file: Bool }

// The path no longer leads to its place, or the file has gone from there.
pub data Moved { name: Text }

pub fn Place.find(path: Path) -> Place {
  // The package's limits still allow no file but the one that the path leads to.
  target = if Disk.save_target(path) is :other(linked) { system.any_path(linked) } else { path }

  // Only a folder's name can end with a slash, but a draft would ignore it and replace the file.
  if target.display().ends_with("/") { fail io.error(path, :invalid) }
  folder = match Disk.open_to_change(:path(target)) {
    :ok(opened) => io.File.of(opened, path.display())
    :failed(reason) => fail io.error(path, reason)
  }

  Place { path, target, folder, had_file: io.exists(target) }
}

fn Place.check_unmoved(self) {
  moved = Moved { name: @path.display() }
  now = Place.find(@path) catch io.Error { reason: :missing | :not_folder | :invalid, .. } {
    fail moved
  }

  is_same_name =
    now.folder.stat().is_same_file(@folder.stat()) and now.target.name() == @target.name()
  if not is_same_name or (@had_file and not now.had_file) { fail moved }
}

// `fill` is given the old file, if there is one, and adds all of its new contents.
pub fn Place.update<E>(self, fill: fn(read io.File?, fn([u8]) fails io.Error) fails E | io.Error) {
  // The file is only replaced once all of the draft has been written, and then synced.
  claim before Disk.publish(_, _, _) { Place.write_draft returned _ }

  draft = @wait_for_draft()
  @write_draft(draft, fill) catch failure {
    _ = Disk.unlink(draft.into_handle())  // If this fails too, the next run removes it.
    fail failure
  }

  match Disk.publish(draft.into_handle(), even_if_canceled: false, stays_open: false) {
    :done => {}
    :failed(reason) => fail io.error(@path, reason)
    else => fail io.error(@path, :other)
  }

  // Some disks can't sync a folder, and nor can a user who may not read it.
  @folder.sync() catch io.Error { reason: :invalid | :unsupported, .. } {}
}

// A draft is the hidden file that will replace the target, and only one run at a time can have it.
// A lock on the target wouldn't do, since there may be none yet.
fn Place.wait_for_draft(self) -> io.File {
  name = @target.name() else fail io.error(@target, :invalid)
  loop {
    @check_unmoved()
    match Disk.draft_in_turn(@folder.handle, name.bytes, :writable, usual_mode) {
      :ok(draft) => return io.File.of(draft, @target.display())
      :failed(:busy) => if tasks.sleep(50ms) is not :woke { fail io.error(@target, :canceled) }
      :failed(reason) => fail io.error(@target, reason)
    }
  }
}

// Other programs don't wait for a turn, so this fails rather than undo what one did meanwhile.
fn Place.write_draft<E>(
  self,
  draft: io.File,
  fill: fn(read io.File?, fn([u8]) fails io.Error) fails E | io.Error,
) {
  claim if succeeds { file_changes.write_from returned _ }
  claim if succeeds {
    after file_changes.write_from(_, _, _) returned _ {
      io.File.sync returned _ and Place.check_unmoved returned _
    }
  }

  file = @open()
  original = stat_of(file)
  file_changes.write_from(draft, 0, writer => fill(file, bytes => writer.add(bytes)))
  draft.sync()
  @check_unmoved()
  if stat_of(@open()) != original { fail io.error(@path, :changed) }
}

fn Place.open(self) -> io.File? {
  match Disk.open(:in_parent(@folder.handle.id(), @target), :read, :default) {
    :ok(opened) => io.File.of(opened, @path.display())
    :failed(:missing) => none
    :failed(reason) => fail io.error(@path, reason)
  }
}

fn stat_of(file: read io.File?) -> io.Stat? { (try file).stat() }
