// A command's input, which may be a file or a pipe.
import io

// A regular file can also be read at any offset, up to the size that it had at first.
pub data Input { file: io.File?, reader: io.Reader }

// Opens standard input if there's no path.
pub fn Input.open(path: Path?) -> Input { Input.of(open_file(path)) }

// Returns none if standard input has to be read in order.
pub fn open_file(path: Path?) -> io.File? {
  if path is some(named) { io.open(named) } else { io.open_stdin() }
}

pub fn Input.of(take file: io.File?) -> Input {
  reader = if file is some(opened) { opened.reader() } else { io.stdin() }
  Input { file, reader }
}

// Reads just these bytes, where the reader would fill its buffer. Returns none unless the input is
// a regular file that has them all.
pub fn Input.read_exact(self, at: Size, size: Size) -> List<u8>? {
  if @file is some(file) and @reader.size() is some(end) and at + size <= end {
    return file.read_exact(at, size)
  }

  none
}
