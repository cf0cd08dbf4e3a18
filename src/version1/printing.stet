// Writes a batch's samples as the lines that they were parsed from.
import ./batch { Batch, Name }
import ../filter { Filter }
import ../names { Names }
import ../stack { Function }
import ../time_range { TimeRange }

const chunk_bytes = 1 << 16

// Threads share this many StackTexts, so that a great many short-lived ones take little memory.
const stack_texts = 256

// Passes the text to `add`, in chunks of whole lines.
pub fn print<E>(batch: Batch, range: TimeRange, filter: Filter, add: fn([u8]) fails E) {
  sieve = filter.sieve(Names.of(batch.threads), Names.of(batch.functions))
  var texts = List.filled(stack_texts, StackText {}), chunk = List<u8>()
  batch.each_stack((sample, stack) => {
    if not (range.has(sample.time) and sieve.passes(sample.thread, stack)) { return }

    edit stack_text = texts[sample.thread % stack_texts]
    stack_text.change_to(stack, batch.functions)
    chunk.extend_number(sample.time, 10)
    chunk.push('\t')
    chunk.extend(batch.threads[sample.thread])
    chunk.extend(stack_text.text)
    chunk.push('\n')
    if chunk.size >= chunk_bytes {
      add(chunk)
      chunk.clear()
    }
  })

  add(chunk)
}

// A stack as it's printed after its thread, with the offset at which each frame's text starts.
type StackText { stack: List<Function> = [], starts: List<Size> = [], text: List<u8> = [] }

// Spells out only the frames that differ.
fn StackText.change_to(edit self, stack: [Function], names: [Name]) {
  kept = stack.common_prefix(@stack).size
  if @starts.get(kept) is some(start) { @text.truncate(start) }
  @starts.truncate(kept)
  @stack.truncate(kept)
  for function in stack[kept..] {
    @starts.push(@text.size)
    @text.push(if @stack.is_empty() { '\t' } else { ';' })
    @text.extend(names[function])
    @stack.push(function)
  }
}
