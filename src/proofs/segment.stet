// A segment's round trips, through the real coders and their bytes. Nothing calls these functions,
// whose claims say that they return true for every input.
part of segment

// Every sample comes back with its thread, its time and its returns, in order, and the unpacker's
// model ends just as the packer's does.
pub fn samples_come_back(model: SampleModel, cadence: Cadence, run: Run) -> Bool {
  proved require run.is_valid() and model.can_encode(cadence, run.times)
  claim succeeds and result

  var packer = copy model, unpacker = copy model, decoded = Run {}
  streams = encode_samples(edit packer, cadence, run)
  var coders = Coders {
    threads: Decoder.new(streams.threads),
    shapes: Decoder.new(streams.shapes),
    digits: Decoder.new(streams.digits),
  }

  prove Coding.of(unpacker, coders, streams).after_run(cadence, run, run.times.size).is_valid()
  decode_samples(edit unpacker, edit coders, cadence, run.times.size, edit decoded)
  coders.threads.finish()
  coders.shapes.finish()
  coders.digits.finish()
  decoded == Run { ..run, moves: [] } and unpacker == packer
}

// Every stack comes back with its moves. The unpacker's tables end just as the packer's do, so the
// two have discarded exactly the same entries.
pub fn stacks_come_back(model: StackModel, run: Run, calls: Size) -> Bool {
  proved require run.is_valid() and run.has_moves()
  claim succeeds and result

  var packer = copy model, unpacker = copy model, moves = List<u8>()
  stream = encode_stacks(edit packer, run, calls)
  var coder = Decoder.new(stream)
  _ = decode_stacks(edit unpacker, edit coder, Run { ..run, moves: [] }, calls, edit moves)
  coder.finish()
  moves == run.moves and unpacker == packer
}
