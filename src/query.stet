// What `unpack`, `stacks` and `top` share as they read an archive: which blocks they decode, and
// what they do about damage. That's why they fail at the same places, and with the same reports.
import ./filter { Filter }
import ./input { Input }
import ./salvaging { Found, Salvager }
import ./scanning { Block, Damage, Loss, Scanner }
import ./time_range { TimeRange, Windows }

pub data Query {
  windows: Windows = Windows { range: TimeRange {} },
  filter: Filter = Filter {},
  salvage: Bool = false,
}

pub type BlockFinder = scanner(Scanner) | salvager(Salvager)

pub fn Query.finder(self, take input: Input) -> BlockFinder {
  if @salvage { :salvager(Salvager.new(input)) } else { :scanner(Scanner.new(input)) }
}

// Returns the next block that overlaps a window, or the next damage that a salvage goes past.
// Without a salvage, it fails for damage, and leaves the payload's checksum to whoever decodes it.
pub fn BlockFinder.next(edit self, windows: Windows) -> Found? {
  // It only passes over blocks that have no time in either window, and never over damage.
  claim if succeeds {
    after Scanner.next_block(_) returned found {
      if found is some(block) {
        windows.misses(block.header.summary)
          or (result is some(:intact(given, _)) and given == block)
      }
    }
  }

  claim if succeeds {
    after Salvager.next(_) returned found {
      result == found or (found is some(:intact(block, _)) and windows.misses(block.header.summary))
    }
  }

  claim if succeeds and result is none {
    last Scanner.next_block returned none or last Salvager.next returned none
  }

  // It gives no other block to be decoded.
  claim if succeeds and result is some(:intact(block, _)) { windows.overlaps(block.header.summary) }

  match edit self {
    :scanner(scanner) => while scanner.next_block() is some(block) {
      if windows.overlaps(block.header.summary) {
        return :intact(block, scanner.read_payload(block))
      }
    }
    :salvager(salvager) => while take salvager.next() is some(found) {
      if found is :intact(block, _) and not windows.overlaps(block.header.summary) { continue }
      return found
    }
  }

  none
}

// The damage in a block that was found but doesn't decode. A salvage only finds blocks that have
// the right checksums, so there it's a forged one.
pub fn Query.damage_in(self, block: Block) -> Damage {
  loss = if @salvage { Loss { summary: block.header.summary, is_alone: true } } else { none }
  Damage { offset: block.offset, fault: :bad_payload, loss }
}

// Takes each damage in its turn, once all that comes before it in the archive has been used.
pub type DamageLog { salvage: Bool, has_reported: Bool = false }

pub data DamageWasReported {}

pub fn Query.damage_log(self) -> DamageLog { DamageLog { salvage: @salvage } }

// A salvage reports the damage and goes on. Any other run fails with it.
pub fn DamageLog.report(edit self, damage: Damage) {
  claim succeeds == old @salvage and @salvage == old @salvage
  claim if succeeds { @has_reported }

  if not @salvage { fail damage }
  Log.line("squeeze: {damage}")
  @has_reported = true
}

// Call this once all of the output has been written.
pub fn DamageLog.finish(self) {
  claim fails == @has_reported

  if @has_reported { fail DamageWasReported {} }
}
