// What has followed one context, such as the functions that one caller has called, and how often.

pub const capacity = 31

// A function, or anything else that can come next.
pub type Symbol = u32

// A table is aged before any weight would go past its ceiling. A lower one forgets sooner.
pub type Ceiling = u16 where 2 <= it <= 1024

// The commonest symbol is first. Of two that are as common, it's the one that was seen last.
pub type Table {
  pub readonly size: u16,
  pub readonly weights: [u16; capacity],
  pub readonly symbols: [Symbol; capacity],
} where size <= capacity
  // A symbol with no weight couldn't be coded.
  claim every i in 0..@size { @weights[i] >= 1 }
  claim every i in 0..@size {
    every j in i..@size { @weights[i] >= @weights[j] }
  }

pub fn Table.new() -> Table {
  Table { size: 0, weights: [0; capacity], symbols: [0; capacity] }
}

pub spec fn Table.has(self, symbol: Symbol) -> Bool {
  any i in 0..@size { @symbols[i] == symbol }
}

pub fn Table.find(self, symbol: Symbol) -> Size? {
  claim if result is some(at) { at < @size and @symbols[at] == symbol } else { not @has(symbol) }

  @symbols[..@size].find(symbol)
}

// Adds a symbol that isn't in the table. If the table is full, it replaces the last.
pub fn Table.add(edit self, symbol: Symbol) {
  claim @has(symbol) and @size == min(old @size + 1, capacity)

  // Only a full table discards anything, and then only its rarest symbol.
  claim every i in 0..min(old @size, capacity - 1) { @has((old @symbols)[i]) }

  last = min(@size, capacity - 1)
  place(edit @symbols, edit @weights, last, symbol, 1)
  @size = last + 1
}

// Counts another sighting of the symbol at this position.
pub fn Table.count(edit self, at: Size, ceiling: Ceiling) {
  require at < @size
  claim @size == old @size
  claim every i in 0..@size { @has((old @symbols)[i]) }

  if @weights[at] >= ceiling { @age() }
  symbol = @symbols[at]
  weight = @weights[at] + 1
  place(edit @symbols, edit @weights, at, symbol, weight)
}

fn Table.age(edit self) {
  claim @size == old @size and @symbols == old @symbols

  for i in 0..capacity { @weights[i] -= @weights[i] / 2 }
}

// Puts an entry ahead of those before `from` that weigh no more than it. They move back by one,
// over the entry at `from`. Returns where it went.
inline fn place(
  edit symbols: [Symbol; capacity],
  edit weights: [u16; capacity],
  from: Size,
  symbol: Symbol,
  weight: u16,
) -> ignorable Size {
  require from < capacity
  claim result <= from and symbols[result] == symbol and weights[result] == weight
  claim result == 0 or weights[result - 1] > weight
  claim every i in result..from { (old weights)[i] <= weight }
  claim is_shifted(old symbols, symbols, result, from)
  claim is_shifted(old weights, weights, result, from)

  var at = from
  while at > 0 and weights[at - 1] <= weight {
    symbols[at] = symbols[at - 1]
    weights[at] = weights[at - 1]
    at -= 1
  }

  symbols[at] = symbol
  weights[at] = weight
  at
}

// Whether `before[gap..end]` has moved back by one, and nothing else but the gap has changed.
spec fn is_shifted<T: Exact>(before: [T], after: [T], gap: Int, end: Int) -> Bool {
  after.size == before.size and every i in 0..after.size {
    if i < gap or i > end {
      after[i] == before[i]
    } else {
      i == gap or (i > 0 and after[i] == before[i - 1])
    }
  }
}
