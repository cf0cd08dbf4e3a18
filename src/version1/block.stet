// Compresses one batch. The models start afresh, so a block can be decoded without the others.
//
// The stream has the functions' names, the threads' names and the cadence, and then each sample's
// thread, time and stack.
import ./batch { Batch, Sample }
import ./name_model { NameModel }
import ./predictor { Context, Predictor }
import ../range_coder { Coder, Corrupt, Decoder, Encoder }
import ../stack { Function }
import ./stack_model { StackModel }
import ./time_model { Cadence, TimeModel }
import ../summary { Summary }

// Which threads are running changes often, so their tables forget quickly.
const thread_ceiling = 16

pub fn encode(batch: Batch, summary: Summary) -> List<u8> {
  var encoder = Encoder.new()
  _ = code(edit encoder, batch, summary)
  encoder.finish()
}

pub fn decode(payload: [u8], summary: Summary) -> Batch fails Corrupt {
  claim if succeeds { result.summary() == summary }

  var decoder = Decoder.new(payload)
  batch = code(edit decoder, Batch {}, summary)
  decoder.finish()

  // The summary has a digest, so this also catches models that have drifted from the packer's.
  if batch.summary() != summary { fail Corrupt {} }
  batch
}

const unknown_sample = Sample { time: 0, thread: 0, returns: 0, move_count: 0 }

// Encodes `batch`, or else ignores it and returns the one that it decodes.
fn code<C: Coder>(edit coder: C, batch: Batch, summary: Summary) -> Batch {
  var names = NameModel.new(summary.name_bytes), coded = Batch {}
  coded.functions = names.code(edit coder, batch.functions)
  coded.threads = names.code(edit coder, batch.threads)
  cadence = Cadence.of(batch).code(edit coder)

  var threads = Predictor.new(u32(coded.threads.size), thread_ceiling), recent_threads = Context {}
  var times = TimeModel.new(cadence, summary, coded.threads.size)
  var stack_model = StackModel.new(u32(coded.functions.size), summary.calls)
  var stacks = List<List<Function>>.filled(coded.threads.size, [])
  var moves_done = 0
  for at in 0..summary.samples {
    sample = if C.is_encoder { batch.samples[at] } else { unknown_sample }
    thread = threads.code(edit coder, recent_threads, sample.thread)
    recent_threads = recent_threads.then(thread)
    time = times.code(edit coder, thread, sample.time)

    first_move = moves_done
    moves = if C.is_encoder { batch.moves[first_move..first_move + sample.move_count] } else { [] }
    returns = stack_model.code(edit coder, edit stacks[thread], sample.returns, moves, move => {
      moves_done += 1
      if not C.is_encoder { coded.moves.push(move) }
    })

    if not C.is_encoder {
      coded.samples.push(Sample { time, thread, returns, move_count: moves_done - first_move })
    }
  }

  coded
}
