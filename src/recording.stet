// The text that `pack` reads. If it's a file, each read is followed by a look at its size and time,
// so no bytes that were written after it was opened can be packed, or blamed as a bad line.
import io
import system { FsError }
import ./input { Input, open_file }

// `opened` describes a regular file as it was at first, and is none for a stream.
pub type Recording { input: Input, opened: io.Stat?, has_ended: Bool = false }

// Opens standard input if there's no path.
pub fn Recording.open(path: Path?) -> Recording {
  file = open_file(path)
  opened = regular_stat(file)  // This comes first, as a reader settles where its file ends.
  Recording { input: Input.of(file), opened }
}

// Standard input has no file to open if it's partly read or open for writing, but may still be one.
fn regular_stat(file: read io.File?) -> io.Stat? {
  stat = if file is some(opened) { opened.stat() } else { try io.stat("/dev/stdin") }
  if stat.kind is :file { stat } else { none }
}

fn Recording.check_unchanged(self) {
  opened = @opened else return
  now = regular_stat(@input.file)
  if now?.size != opened.size or now?.modified != opened.modified { fail @error(:changed) }
}

pub fn Recording.error(self, reason: FsError) -> io.Error {
  io.Error { path: @input.reader.name, reason }
}

// Returns none unless the recording can be read at any offset.
pub fn Recording.size(self) -> Size? {
  if @input.file is none { none } else { @input.reader.size() }
}

// Reads from a recording that has a size.
pub fn Recording.read_exactly(self, at: Size, edit bytes: [u8]) {
  claim if succeeds {
    after io.File.read_at(_, _, _) returned _ { Recording.check_unchanged returned _ }
  }

  file = @input.file else panic("only a file has a size")
  size = file.read_at(at, edit bytes)
  @check_unchanged()

  // A file can end early and still look unchanged, if it was cut and then put back with its old
  // time. The rest of `bytes` is left from an earlier read, and mustn't be packed.
  if size < bytes.size { fail @error(:busy) }
}

// This and the next two are a Reader's. Once its end has been found, the file is free to change.
pub fn Recording.fill(edit self, wanted: Size) -> Size {
  claim if succeeds {
    after io.Reader.fill(_, _) returned _ { Recording.check_unchanged returned _ }
  }

  if not @has_ended {
    filled = @input.reader.fill(wanted) catch failure {
      @check_unchanged()  // A file that has become shorter ends up here.
      fail failure
    }

    @check_unchanged()
    @has_ended = filled < wanted
  }

  @buffered().size
}

pub fn Recording.buffered(self) -> [u8] { @input.reader.buffered() }
pub fn Recording.skip(edit self, size: Size) { @input.reader.skip(size) }
