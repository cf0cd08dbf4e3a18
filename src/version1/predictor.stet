// Codes each symbol by what has followed its context before.
//
// It tries the table for the last three symbols, then the table for the last one, and then all
// symbols. The tables change only in `code`, by the symbol that was coded, and that one function is
// both the encoder and the decoder. So the two always hold, and discard, the same entries.
part proofs/predictor

import ./callee_table { Ceiling, Symbol, Table, capacity }
import ../numbers { IndexModel }
import ../range_coder { Coder, Cursor, Decoder, Encoder, Odds, even_odds, is_coded, lost }

// Stands in for a symbol where there's none. It's never below a predictor's count of symbols.
pub const no_symbol: Symbol = u32.max_value()

// The three symbols before the one that's being coded.
pub data Context { last: Symbol = no_symbol, second: Symbol = no_symbol, third: Symbol = no_symbol }

pub fn Context.then(self, symbol: Symbol) -> Context {
  Context { last: symbol, second: @last, third: @second }
}

pub fn Context.after(symbols: [Symbol]) -> Context {
  var context = Context {}
  for symbol in symbols.last_items(3) { context = context.then(symbol) }
  context
}

type Order = long | short

// Contexts whose keys collide share a table, which only costs bits.
inline fn Context.key(self, order: Order) -> u64 {
  match order {
    :short => u64(@last)
    :long => (((u64(@last) << 32) | u64(@second)) *% 0x9E37_79B9_7F4A_7C15) ^ ~u64(@third)
  }
}

// Whether a table has the symbol is predicted from tables that looked like it: by the bit widths of
// its number of candidates and of their total weight.
const count_widths = 6
const total_widths = 16

// `ruled_out_on` has, for each symbol, the last turn on which it was known not to be the answer.
pub type Predictor {
  tables: Map<u64, Table>,
  max_tables: Size,
  ceiling: Ceiling,
  hit_odds: [[[Odds; total_widths]; count_widths]; 2],
  all_symbols: IndexModel,
  ruled_out_on: List<Int>,
  turn: Int,
}

pub fn Predictor.new(symbols: u32, ceiling: Ceiling, max_tables: Size = 1 << 17) -> Predictor {
  Predictor {
    tables: Map(),
    max_tables,
    ceiling,
    hit_odds: [[[even_odds; total_widths]; count_widths]; 2],
    all_symbols: IndexModel.new(symbols),
    ruled_out_on: List.filled(symbols, 0),
    turn: 0,
  }
}

// `ruled_out` is a symbol that both sides know this one isn't.
pub fn Predictor.code<C: Coder>(
  edit self,
  edit coder: C,
  context: Context,
  symbol: Symbol,
  ruled_out: Symbol? = none,
) -> Symbol {
  // A decoder reads what the encoder wrote, and learns and discards the same.
  claim @all_symbols.limit == old @all_symbols.limit
  claim every stream: List<u8> {
    every wanted: Symbol {
      (next, answer) =
        Coding.of(old self, old coder, stream).after_symbol(context, ruled_out, wanted)
      if is_coded<C>(
        wanted == symbol and symbol < (old self).all_symbols.limit,
        next.cursor.is_valid(),
      ) {
        succeeds and result == answer and identical(Coding.of(self, coder, stream), next)
      }
    }
  }

  @start_turn(ruled_out)
  long = @table_at(context.key(:long))
  if @code_in_table(edit coder, :long, long, symbol) is some(coded) { return coded }

  short = @table_at(context.key(:short))
  coded =
    @code_in_table(edit coder, :short, short, symbol) else @code_new(edit coder, short, symbol)
  @add(long, coded)
  coded
}

inline fn Predictor.start_turn(edit self, ruled_out: Symbol?) {
  if @tables.size >= @max_tables { @tables.clear() }
  @turn += 1
  if ruled_out is some(other) { @ruled_out_on[other] = @turn }
}

fn Predictor.add(edit self, position: Int, symbol: Symbol) {
  @tables.value_at(position).add(symbol)
}

inline fn Predictor.table_at(edit self, key: u64) -> Int {
  @tables.position(key) else @tables.position_or_insert(key, Table.new())
}

// Codes whether a table has the symbol, and if so which it is. Otherwise rules out all that it has.
inline fn Predictor.code_in_table<C: Coder>(
  edit self,
  edit coder: C,
  order: Order,
  position: Int,
  symbol: Symbol,
) -> Symbol? {
  claim @all_symbols.limit == old @all_symbols.limit
  claim every stream: List<u8> {
    every wanted: Symbol {
      (next, answer) = Coding.of(old self, old coder, stream).after_table(order, position, wanted)
      if is_coded<C>(wanted == symbol, next.cursor.is_valid()) {
        succeeds and result == answer and identical(Coding.of(self, coder, stream), next)
      }
    }
  }

  var weights = [u16(0); capacity]
  (total, count) = @weigh(position, edit weights)
  if total == 0 { return none }

  found = if C.is_encoder { @find(position, symbol) } else { none }
  edit odds = @hit_odds[Int(order)][count.bit_width()][total.bit_width()]
  if not coder.bit(edit odds, found is not none) {
    @rule_out(position)
    return none
  }

  // Most functions have just one callee, which takes no bits, and so needs no division.
  at = if weights[0] == total { 0 } else { coder.pick(weights, total, found else 0) }
  @count(position, at)
}

// Sets the weights of a table's symbols that aren't ruled out, and returns their total and count.
inline fn Predictor.weigh(self, position: Int, edit weights: [u16; capacity]) -> (u32, u32) {
  callees = @tables.value_at(position)
  var total: u32 = 0, count: u32 = 0
  for at in 0..Int(callees.size) {
    is_candidate = u16(@ruled_out_on[callees.symbols[at]] != @turn)
    weights[at] = callees.weights[at] * is_candidate
    total += weights[at]
    count += is_candidate
  }

  (total, count)
}

inline fn Predictor.find(self, position: Int, symbol: Symbol) -> Size? {
  @tables.value_at(position).find(symbol)
}

inline fn Predictor.rule_out(edit self, position: Int) {
  callees = @tables.value_at(position)
  for other in callees.symbols[..callees.size] { @ruled_out_on[other] = @turn }
}

// Counts another sighting of a table's symbol, and returns it.
fn Predictor.count(edit self, position: Int, at: Size) -> Symbol {
  edit callees = @tables.value_at(position)
  symbol = callees.symbols[at]
  callees.count(at, @ceiling)
  symbol
}

// Codes a symbol that neither table has, and adds it to the one at this position.
fn Predictor.code_new<C: Coder>(edit self, edit coder: C, position: Int, symbol: Symbol) -> Symbol {
  claim @all_symbols.limit == old @all_symbols.limit
  claim every stream: List<u8> {
    every wanted: Symbol {
      (next, answer) = Coding.of(old self, old coder, stream).after_new(position, wanted)
      if is_coded<C>(
        wanted == symbol and symbol < (old self).all_symbols.limit,
        next.cursor.is_valid(),
      ) {
        succeeds and result == answer and identical(Coding.of(self, coder, stream), next)
      }
    }
  }

  coded = @all_symbols.code(edit coder, symbol)
  coder.ensure(@ruled_out_on[coded] != @turn)
  @add(position, coded)
  coded
}
