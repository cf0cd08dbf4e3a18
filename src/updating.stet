// Replaces a file with one that depends on what it held, completely or not at all, while other runs
// wait. These are the steps of `io.update`, which would hold the whole file in memory.
import file_changes
import file_details
import io
import system { Disk }
import tasks
import unix { FileInfo, Metadata }

// A new file gets this, less the umask, as from any other save.
const usual_mode = 0o666

// Where a path led when it was found, which is a name in an open folder. The file is only read and
// replaced by way of that folder, so it's the same file, whatever becomes of the path.
pub type Place { pub readonly path: Path, target: Path, folder: io.File, had_file: Bool }

// The path no longer leads to its place, or the file has gone from there.
pub data Moved { name: Text }

pub fn Place.find(path: Path) -> Place {
  // The package's limits still allow no file but the one that the path leads to.
  target = if Disk.save_target(path) is :other(linked) { system.any_path(linked) } else { path }

  // Only a folder's name can end with a slash, but a draft would ignore it and replace the file.
  if target.display().ends_with("/") { fail io.error(path, :invalid) }
  folder = match Disk.open_to_change(:path(target)) {
    :ok(opened) => io.File.of(opened, path.display())
    :failed(reason) => fail io.error(path, reason)
  }

  Place { path, target, folder, had_file: io.exists(target) }
}

fn Place.check_unmoved(self) {
  moved = Moved { name: @path.display() }
  now = Place.find(@path) catch io.Error { reason: :missing | :not_folder | :invalid, .. } {
    fail moved
  }

  is_same_name =
    now.folder.stat().is_same_file(@folder.stat()) and now.target.name() == @target.name()
  if not is_same_name or (@had_file and not now.had_file) { fail moved }
}

// `fill` is given the old file, if there is one, and adds all of its new contents.
pub fn Place.update<E>(self, fill: fn(read io.File?, fn([u8]) fails io.Error) fails E | io.Error) {
  // The file is only replaced once all of the draft has been written, and then synced.
  claim before Disk.publish(_, _, _) { Place.write_draft returned _ }

  turn = @wait_for_turn()
  @write_draft(turn, fill) catch failure {
    discard(turn.draft)
    fail failure
  }

  match Disk.publish(turn.draft.into_handle(), even_if_canceled: false, stays_open: false) {
    :done => {}
    :failed(reason) => fail io.error(@path, reason)
    else => fail io.error(@path, :other)
  }

  // Some disks can't sync a folder, and nor can a user who may not read it.
  @folder.sync() catch io.Error { reason: :invalid | :unsupported, .. } {}
}

// A draft is the hidden file that will replace the target, and only one run at a time can have it.
// A lock on the target wouldn't do, since there may be none yet.
type Turn { draft: io.File, old_file: io.File?, original: FileState? }

fn Place.wait_for_turn(self) -> Turn {
  loop {
    @check_unmoved()
    if take @try_turn() is some(turn) { return turn }
    if tasks.sleep(50ms) is not :woke { fail io.error(@target, :canceled) }
  }
}

// A draft gets the file's permissions as it's made, so the file has to be the same on both sides of
// that. It may not be, if another run's turn has only just ended.
fn Place.try_turn(self) -> Turn? {
  name = @target.name() else fail io.error(@target, :invalid)
  old_file = @open()
  original = old_file.map(file => FileState.of(file_details.metadata_of(file)))
  draft = match Disk.draft_in_turn(@folder.handle, name.bytes, :writable, usual_mode) {
    :ok(opened) => io.File.of(opened, @target.display())
    :failed(:busy) => return none
    :failed(reason) => fail io.error(@target, reason)
  }

  state = @state() catch failure {
    discard(draft)
    fail failure
  }

  if state == original { return Turn { draft, old_file, original } }
  discard(draft)
  none
}

// If this fails, the next run removes the draft.
fn discard(take draft: io.File) { _ = Disk.unlink(draft.into_handle()) }

// Other programs don't wait for a turn, so this fails rather than undo what one did meanwhile.
fn Place.write_draft<E>(
  self,
  turn: Turn,
  fill: fn(read io.File?, fn([u8]) fails io.Error) fails E | io.Error,
) {
  claim if succeeds { file_changes.write_from returned _ }
  claim if succeeds {
    after file_changes.write_from(_, _, _) returned _ {
      io.File.sync returned _
        and Place.check_unmoved returned _
        and Place.state returned turn.original
    }
  }

  file_changes.write_from(turn.draft, 0, writer => fill(turn.old_file, bytes => writer.add(bytes)))
  turn.draft.sync()
  @check_unmoved()
  if @state() != turn.original { fail io.error(@path, :changed) }
}

fn Place.open(self) -> io.File? {
  match Disk.open(:in_parent(@folder.handle.id(), @target), :read, :default) {
    :ok(opened) => io.File.of(opened, @path.display())
    :failed(:missing) => none
    :failed(reason) => fail io.error(@path, reason)
  }
}

fn Place.state(self) -> FileState? {
  match FileInfo.stat(:in_parent(@folder.handle.id(), @target), follow: false) {
    :ok(found) => FileState.of(found)
    :failed(:missing) => none
    :failed(reason) => fail io.error(@path, reason)
  }
}

// What replacing a file would undo. Its time of change is left out, as a new hard link moves that.
data FileState { stat: io.Stat, mode: Int, user: Int, group: Int }

fn FileState.of(found: Metadata) -> FileState {
  Metadata { kind, size, modified, device, inode, mode, user, group, .. } = found
  FileState { stat: io.Stat { kind, size, modified, device, inode }, mode, user, group }
}
