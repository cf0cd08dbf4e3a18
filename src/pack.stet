// Packs a recording of any length in bounded memory, on several cores.
import cores
import io
import parallel
import ./archive
import ./version1/batch { Batch }
import ./version1/block
import ./version1/batching { Batcher, SampleLimit }
import ./parsing as lines { BadLine }
import ./version1/parsing { Piece }

// A round parses this many pieces, and then the batches that it finished are compressed.
const pieces_per_round = 64

pub data Sizes { block_samples: SampleLimit, piece_bytes: Size = 1 << 20 }

// Passes the archive to `add`. It's the same on any number of cores.
pub fn pack(take input: io.Reader, sizes: Sizes, add: fn([u8]) fails io.Error) {
  var source = Source { input, piece_bytes: sizes.piece_bytes }, blocks: Size = 0
  var progress = Progress { batcher: Batcher.new(sizes.block_samples), lines: 0 }
  while not source.has_ended {
    source.pieces_left = pieces_per_round
    (progress, source) =
      cores.fold_stream(source, Source.next, :in_order, progress, text => parse(text), Progress.add)

    if source.has_ended { progress.batcher.end_batch() }
    if source.has_ended or progress.batcher.finished_count() >= cores.count() {
      batches = progress.batcher.take_finished()
      for bytes in parallel.filled_by(batches.size, i => pack_block(blocks + i, batches[i])) {
        add(bytes)
      }

      blocks += batches.size
    }
  }

  add(archive.end_block(blocks))
}

type Source { input: io.Reader, piece_bytes: Size, pieces_left: Size = 0, has_ended: Bool = false }

// Returns some whole lines, or none at the end of the round or of the input.
fn Source.next(edit self) -> List<u8>? {
  if @pieces_left == 0 { return none }
  @pieces_left -= 1

  var wanted = @piece_bytes
  while @input.fill(wanted) >= wanted {
    if @input.buffered()[..wanted].find_last('\n') is some(last) { return @take_bytes(last + 1) }
    wanted *= 2
  }

  @has_ended = true
  @pieces_left = 0
  @take_bytes(@input.buffered().size)
}

fn Source.take_bytes(edit self, size: Size) -> List<u8> {
  bytes = copy @input.buffered()[..size]
  @input.skip(size)
  bytes
}

// A bad line is passed on as a value, since only the fold knows how many lines came before it.
type Parsed = piece(Piece) | bad(BadLine)

fn parse(text: [u8]) -> Parsed {
  :piece(parsing.parse(text) catch bad { return :bad(bad) })
}

type Progress { batcher: Batcher, lines: Size }

fn Progress.add(edit self, take parsed: Parsed) {
  match parsed {
    :bad(bad) => fail BadLine { ..bad, number: @lines + bad.number }
    :piece(piece) => {
      @batcher.add(piece)
      @lines += piece.lines.size
    }
  }
}

fn pack_block(number: Size, take batch: Batch) -> List<u8> {
  batch.sort_names()
  summary = batch.summary()
  archive.with_header(:first, number, summary, block.encode(batch, summary))
}
