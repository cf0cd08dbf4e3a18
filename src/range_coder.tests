import random

type Step = bit(Bool) | raw(RawWidth, u32) | pick(u8)

// The weights include the smallest, the largest and one that can't be picked.
const weights: [u16; 5] = [1, 65_535, 300, 0, 2]
const pickable = [0, 1, 2, 4]

fn code<C: Coder>(edit coder: C, steps: [Step]) -> List<Int> {
  var odds = even_odds
  steps.map(step => match step {
    :bit(bit) => Int(coder.bit(edit odds, bit and C.is_encoder))
    :raw(width, _) => Int(coder.raw(width, if C.is_encoder { u32(value_of(step)) } else { 0 }))
    :pick(_) => coder.pick(weights, 65_838, if C.is_encoder { value_of(step) } else { 0 })
  })
}

fn value_of(step: Step) -> Size {
  match step {
    :bit(bit) => Int(bit)
    :raw(width, value) => Int(value) % (1 << width)
    :pick(choice) => pickable[choice % 4]
  }
}

fn encoded(steps: [Step]) -> List<u8> {
  var encoder = Encoder.new()
  _ = code(edit encoder, steps)
  encoder.finish()
}

fn decoded(input: [u8], steps: [Step]) -> List<Int> {
  var decoder = Decoder.new(input)
  values = code(edit decoder, steps)
  decoder.finish()
  values
}

test "decoding undoes encoding" (steps: List<Step>) {
  expect decoded(encoded(steps), steps) == steps.map(value_of)
}

test "a long run, with many carries, decodes" (seed: u32) {
  var rng = random.new(seed)
  steps = List.filled_by(3000, _ => match rng.below(3) {
    0 => Step.bit(rng.below(50) == 0)
    1 => Step.raw(rng.below(33), u32.max_value() - u32(rng.below(2)))
    else => Step.pick(u8(rng.below(4)))
  })

  expect decoded(encoded(steps), steps) == steps.map(value_of)
}

test "a carry runs back through bytes that are all ones" {
  var encoder = Encoder {
    output: [0, 7, 255, 255, 255, 255, 255, 255],
    low: u64.max_value(),
    range: 1 << 40,
  }

  encoder.narrow(1, 1 << 39)
  expect encoder.finish() == [u8(0), 8] + List.filled(14, u8(0))
}

test "a predictable bit costs almost nothing, and a surprise still decodes" {
  usual = each(true, false)
  steps = List.filled(20_000, Step.bit(usual)) + [Step.bit(not usual)]
  expect encoded(steps).size <= 20
  expect decoded(encoded(steps), steps) == steps.map(value_of)
}

test "input that's too short or too long is corrupt" {
  steps = List.filled(9, Step.raw(20, 12_345))
  input = encoded(steps)
  for size in 0..input.size { expect decoded(input[..size], steps) fails Corrupt {} }
  expect decoded(input + [0], steps) fails Corrupt {}
}

test "a number in the sliver that rounding leaves unused is corrupt" {
  input = (u64.max_value() - 1).be_bytes()
  expect decoded(input, [each(Step.pick(0), Step.raw(8, 0))]) fails Corrupt {}
}
