// Where a packed recording goes: in place of a file, or after the archive that's there.
//
// An append saves a longer copy. Writing in place would be quicker, but a kill would leave the
// archive cut short, and `unpack` would never get past that to the hours that came later.
import io
import ./archive { Fault, check_payload }
import ./input { Input }
import ./scanning { Damage, Scanner }
import ./updating { Place }

// With no path to replace, the archive is printed.
pub type Destination = replace(Path?) | append(Place)

pub data CannotAppend { name: Text, damage: Damage }

// Call this before anything that may wait, since it settles which archive is meant.
pub fn Destination.end_of(path: Path) -> Destination {
  if io.stat(path) is some(found) and found.kind is not :file {
    fail CannotAppend { name: path.display(), damage: Damage { offset: 0, fault: :not_an_archive } }
  }

  :append(Place.find(path))
}

// `fill` adds the recording's own archive.
pub fn Destination.write<E>(self, fill: fn(fn([u8]) fails io.Error) fails E | io.Error) {
  match self {
    :replace(path) => io.save_or_print(path, fill)
    :append(place) => append(place, fill) catch Damage(damage) {
      fail CannotAppend { name: place.path.display(), damage }
    }
  }
}

fn append<E>(place: Place, fill: fn(fn([u8]) fails io.Error) fails E | io.Error) {
  // The old archive is only copied once it has been checked.
  claim before io.File.read_with(_, _, _, _) { check_intact returned _ }

  place.update((old_file, add) => {
    if old_file is some(file) {
      check_intact(Input { file: none, reader: file.reader() })
      file.read_with(add)
    }

    fill(add)
  })
}

// Fails for any damage that shows without decoding, since `unpack` would stop there.
fn check_intact(take input: Input) {
  claim if succeeds { last Scanner.next_block returned none }
  claim if succeeds {
    after Scanner.next_block(_) returned found {
      if found is some(block) { check_payload(block.header) returned _ }
    }
  }

  var scanner = Scanner.new(input)
  while scanner.next_block() is some(block) {
    check_payload(block.header, scanner.read_payload(block)) catch Fault(fault) {
      fail Damage { offset: block.offset, fault }
    }
  }
}
