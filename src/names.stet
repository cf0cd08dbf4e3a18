// Lists of names, and the table that numbers them as a recording is parsed.
import masks

// Text is read and copied this many bytes at a time, so each buffer has that many to spare.
pub const padding = 64

// In `bytes`, each name is followed by a semicolon. `starts` has one more item than there are
// names.
pub type Names { pub readonly bytes: List<u8>, pub readonly starts: List<Size> }
  claim @starts.last() == @bytes.size - padding
  claim every k in 1..@starts.size {
    @starts[k - 1] < @starts[k] <= @bytes.size - padding and @bytes[@starts[k] - 1] == ';'
  }

pub fn Names.new() -> Names { Names { bytes: List.filled(padding, 0), starts: [0] } }

pub fn Names.of(list: [List<u8>]) -> Names {
  var names = Names.new()
  for name in list { names.push(name) }
  names
}

pub fn Names.count(self) -> Size { @starts.size - 1 }

// This includes a byte for the end of each name.
pub fn Names.total_bytes(self) -> Size { @bytes.size - padding }

pub fn Names.name(self, number: Size) -> [u8] { @bytes[@starts[number]..@starts[number + 1] - 1] }

// A name and its semicolon.
pub spec fn Names.spelling(self, number: Int) -> [u8] {
  claim result.size == 0 or result.last() == ';'

  if 0 <= number < @starts.size - 1 { @bytes[@starts[number]..@starts[number + 1]] } else { [] }
}

// Whether the name with this number is `text[start..end]`.
pub spec fn Names.has_at(self, number: u32, text: [u8], start: Size, end: Size) -> Bool {
  start <= end <= text.size and @spelling(number) == text[start..end] + [';']
}

// Whether the names in an earlier list still have their numbers.
pub spec fn Names.extends(self, before: Names) -> Bool {
  every number in 0..before.starts.size - 1 { @spelling(number) == before.spelling(number) }
}

// This holds of any names that were parts of lines.
pub spec fn Names.has_no_newline(self) -> Bool { not @bytes.has('\n') }

pub inline fn Names.prefetch(self, number: u32) {
  @bytes.prefetch(@starts[number])
  @bytes.prefetch(@starts[number] + padding - 1)
}

// Makes room for this many more names, whose sizes add up to `bytes`.
pub fn Names.reserve(edit self, count: Size, bytes: Size) {
  @starts.reserve_exact(count)
  @bytes.reserve_exact(count + bytes)
}

pub fn Names.push(edit self, name: [u8]) {
  claim @starts.size == old @starts.size + 1 and @spelling(old @starts.size - 1) == name + [';']
  claim @extends(old self)
  claim if (old self).has_no_newline() and not name.has('\n') { @has_no_newline() }

  @bytes.truncate(@total_bytes())
  @bytes.extend(name)
  @bytes.push(';')
  @starts.push(@bytes.size)
  @bytes.extend([u8(0); padding])
}

// The table is kept this sparse, so that a lookup seldom meets another name.
const slots_per_name = 4

// Numbers names in order of first use. A slot holds a name's number plus 1, or else 0.
pub type Numbering { pub readonly names: Names, slots: List<u32>, keys: [u64; 8] }

// The numbers don't depend on the seed, which only keeps a recording from choosing its collisions.
pub fn Numbering.new(seed: u64) -> Numbering {
  var keys = [u64(0); 8]
  for k in 0..8 {
    key = (seed +% u64(k + 1)) *% 0x9E37_79B9_7F4A_7C15
    keys[k] = folded_product(key, key ^ 0xE703_7ED1_A0B4_28DB)
  }

  Numbering { names: Names.new(), slots: List.filled(1024, 0), keys }
}

// Returns the number of the name `text[..size]`.
pub inline fn Numbering.number(edit self, text: [u8], size: Size) -> u32 {
  require size + padding <= text.size
  claim @names.has_at(result, text, 0, size) and @names.extends(old @names)

  var slot = @first_slot(text, size)
  loop {
    entry = @slots[slot]
    if entry == 0 { return @add(text[..size], slot) }
    if @names.is_at(entry - 1, text, size) { return entry - 1 }
    slot = (slot + 1) & (@slots.size - 1)
  }
}

// Replaces `numbers` with those of the names at these places in a padded text. Taking them all
// through one step at a time lets the processor wait for many cache misses at once.
pub simd fn Numbering.number_all(
  edit self,
  text: [u8],
  starts: [Size],
  ends: [Size],
  edit numbers: List<u32>,
) {
  require starts.size == ends.size

  // Each number stands for its own name, whatever the hashes are.
  claim numbers.size == starts.size and @names.extends(old @names)
  claim every k in 0..starts.size { @names.has_at(numbers[k], text, starts[k], ends[k]) }

  numbers.clear()
  numbers.grow_to(starts.size, 0)
  for at, start in starts {
    numbers[at] = u32(@first_slot(text[start..], ends[at] - start))
    @slots.prefetch(numbers[at])
  }

  for edit number in numbers {
    number = max(@slots[number], 1) - 1
    @names.prefetch(number)
  }

  var at = @names.first_doubt(text, starts, ends, numbers, 0)
  while at < starts.size {
    invariant every k in 0..at { @names.has_at(numbers[k], text, starts[k], ends[k]) }

    numbers[at] = @number(text[starts[at]..], ends[at] - starts[at])
    at = @names.first_doubt(text, starts, ends, numbers, at + 1)
  }
}

// Passes over the names from `first` on whose numbers were guessed right.
inline fn Names.first_doubt(
  self,
  text: [u8],
  starts: [Size],
  ends: [Size],
  guesses: [u32],
  first: Size,
) -> Size {
  require starts.size == guesses.size, ends.size == guesses.size
  claim result <= guesses.size
    and every k in first..result { @has_at(guesses[k], text, starts[k], ends[k]) }

  (known_starts, known_bytes) = (@starts[..], @bytes[..])
  for at in first..guesses.size {
    next_start = known_starts.get(Int(guesses[at]) + 1) else return at
    (start, size) = (known_starts[guesses[at]], ends[at] - starts[at])
    (known, name) = (known_bytes[start..start + padding], text[starts[at]..starts[at] + padding])
    same = masks.bitmask_x64(k => known[k] != name[k]).trailing_zeros()
    if next_start - start != size + 1 { return at }
    if same < size and not @is_at(guesses[at], text[starts[at]..], size) { return at }
  }

  guesses.size
}

// Whether the name with this number is `text[..size]`.
pub inline fn Names.is_at(self, number: u32, text: [u8], size: Size) -> Bool {
  claim if result { @has_at(number, text, 0, size) }

  start = @starts[number]
  @starts[Int(number) + 1] - start == size + 1
    and first_difference(@bytes[start..], text, size) >= size
}

// Returns where two padded texts first differ, or at least `limit` if that isn't before it.
pub inline fn first_difference(a: [u8], b: [u8], limit: Size) -> Size {
  claim result <= min(a.size, b.size) and a[..result] == b[..result]

  var at: Size = 0
  loop {
    invariant at <= min(a.size, b.size) and a[..at] == b[..at]

    (left, right) = (a[at..at + padding], b[at..at + padding])
    differences = masks.bitmask_x64(k => left[k] != right[k])
    if differences != 0 { return at + differences.trailing_zeros() }
    at += padding
    if at >= limit { return at }
  }
}

fn Numbering.add(edit self, name: [u8], slot: Size) -> u32 {
  @names.push(name)
  @slots[slot] = u32(@names.count())
  if @names.count() * slots_per_name > @slots.size { @grow() }
  u32(@names.count() - 1)
}

fn Numbering.grow(edit self) {
  @slots = List.filled(2 * @slots.size, 0)
  for number in 0..@names.count() {
    var slot = @first_slot(@names.bytes[@names.starts[number]..], @names.name(number).size)
    while @slots[slot] != 0 { slot = (slot + 1) & (@slots.size - 1) }
    @slots[slot] = u32(number + 1)
  }
}

inline fn Numbering.first_slot(self, text: [u8], size: Size) -> Size {
  var hash = u64(size), at: Size = 0
  while size - at > padding {
    hash = @mix(hash, text[at..at + padding], padding)
    at += padding
  }

  Size(@mix(hash, text[at..at + padding], size - at) & u64(@slots.size - 1))
}

const ones_then_zeros: List<u8> = List.filled(padding, u8(255)) + List.filled(padding, u8(0))

// Hashes the first `size` bytes. Masking off the rest is quicker than branching on the size.
inline fn Numbering.mix(self, before: u64, bytes: [u8], size: Size) -> u64 {
  require bytes.size == padding, size <= padding

  mask = ones_then_zeros[padding - size..2 * padding - size]
  var words = [u64(0); 8], sum = before
  for k in 0..8 {
    words[k] = (bytes.load_le64(8 * k) & mask.load_le64(8 * k)) ^ @keys[k]
  }

  for k in 0..8 { sum = sum +% (words[k] & 0xFFFF_FFFF) * (words[k] >> 32) }
  folded_product(sum, 0x9E37_79B9_7F4A_7C15)
}

inline fn folded_product(a: u64, b: u64) -> u64 { (a *% b) ^ a.mul_high(b) }
