// Describes an archive from its headers, without unpacking it.
import ./input { Input }
import ./scanning { Scanner }
import ./summary { Time, both_ways }

pub fn describe(take input: Input) -> Text {
  var scanner = Scanner.new(input), blocks = 0, samples = i128(0)
  var earliest: Time = Int.max_value(), latest: Time = 0
  while scanner.next_block() is some(block) {
    summary = block.header.summary
    blocks += 1
    samples += summary.samples
    earliest = min(earliest, summary.earliest)
    latest = max(latest, summary.latest)
  }

  bytes = scanner.next_offset
  var text = "samples   {samples}\nblocks    {blocks}\nbytes     {bytes}"
  if samples > 0 {
    text.add(" ({(F64(bytes) / F64(samples)).to_fixed(2)} a sample)")
    text.add("\nearliest  {both_ways(earliest)}\nlatest    {both_ways(latest)}")
  }

  text
}
