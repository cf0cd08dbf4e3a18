// Codes a list of names in sorted order, each as its number, a prefix of the one before it, and
// then its own bytes and a newline.
import ./distribution { Distribution }
import ./names { Names }
import ./numbers { NumberModel }
import ./range_coder { Coder, Corrupt, Decoder, Encoder, Odds, even_odds, guessed_odds }

pub simd fn encode_names(names: Names) -> List<u8> {
  var coder = Encoder.new(), model = NameModel {}, previous: [u8] = []
  width = names.count().bit_width()
  for number in List.filled_by(names.count(), at => u32(at)).sorted_by(at => names.name(at)) {
    name = names.name(number)
    _ = coder.raw(width, number)
    prefix = model.code_prefix(edit coder, name.common_prefix(previous).size)
    var context = context_after(name[..prefix])
    for at in prefix..=name.size {
      _ = model.code_byte(edit coder, edit context, name.get(at) else '\n')
    }

    previous = name
  }

  coder.finish()
}

// `max_bytes` counts a byte for the end of each name.
pub simd fn decode_names(input: [u8], count: u32, max_bytes: Size) -> Names fails Corrupt {
  claim if succeeds { result.has_no_newline() and result.count() == count }

  var coder = Decoder.new(input), model = NameModel {}
  var text = List<u8>(), spans = List<Span>(), previous = Span { number: 0, start: 0, end: 0 }
  for done in 0..count {
    invariant spans.size == done and not text.has('\n')

    number = coder.raw(count.bit_width(), 0)
    prefix = model.code_prefix(edit coder, 0)
    coder.ensure(prefix <= previous.end - previous.start)
    start = text.size
    text.grow_by(prefix, 0)
    text.copy_items(previous.start, start, prefix)
    var context = context_after(text[start..])
    loop {
      invariant not text.has('\n')

      coder.ensure(text.size + spans.size < max_bytes)
      byte = model.code_byte(edit coder, edit context, 0)
      if byte == '\n' { break }
      text.push(byte)
    }

    previous = Span { number, start, end: text.size }
    spans.push(previous)
  }

  coder.finish()
  spans.sort_by_int(span => span.number)
  var names = Names.new()
  names.reserve(spans.size, text.size)
  for number, span in spans {
    invariant names.has_no_newline() and names.starts.size == number + 1

    if span.number != number { fail Corrupt {} }
    names.push(text[span.start..span.end])
  }

  names
}

data Span { number: u32, start: Size, end: Size }

// A context is the last three bytes.
inline fn context_then(context: u32, byte: u8) -> u32 { ((context & 0xFFFF) << 8) | u32(byte) }

inline fn context_after(bytes: [u8]) -> u32 {
  var context: u32 = 0
  for byte in bytes.last_items(3) { context = context_then(context, byte) }
  context
}

// The byte that's expected after a context. Contexts that collide share one, which only costs bits.
data Guess { byte: u8 = 0, odds: Odds = guessed_odds(40) }

const guess_bits = 13
const long_prefix = 63

// A byte that wasn't guessed is coded in halves, the first of them by the byte before it.
type NameModel {
  guesses: [Guess; 1 << guess_bits] = [Guess {}; 1 << guess_bits],
  high_halves: [Distribution<16>; 256] = [Distribution<16>.new(); 256],
  low_halves: [Distribution<16>; 16] = [Distribution<16>.new(); 16],
  prefixes: Distribution<64> = Distribution<64>.new(),
  long_prefixes: NumberModel = NumberModel.new(),
}

inline fn NameModel.code_prefix<C: Coder>(edit self, edit coder: C, size: Size) -> Int {
  short = @prefixes.code(edit coder, u8(min(size, long_prefix)))
  if short < long_prefix { short } else { @long_prefixes.code(edit coder, size) }
}

inline fn NameModel.code_byte<C: Coder>(
  edit self,
  edit coder: C,
  edit context: u32,
  byte: u8,
) -> u8 {
  edit guess = @guesses[(context *% 0x9E37_79B1) >> (32 - guess_bits)]
  var coded = guess.byte
  if not coder.fork(edit guess.odds, byte == coded) {
    high = @high_halves[context & 0xFF].code(edit coder, byte / 16)
    coded = high * 16 + @low_halves[high].code(edit coder, byte % 16)
    guess.byte = if guess.odds.chance < even_odds.chance { coded } else { guess.byte }
  }

  context = context_then(context, coded)
  coded
}
