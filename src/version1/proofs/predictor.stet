// What coding a symbol does on either side: how it advances the cursor, and what's learned.
part of predictor

// If the two sides start alike, they code the same symbol and end alike, so they've discarded the
// same entries and tables. `stream` is any that the encoder may go on to finish.
pub fn sides_agree(
  edit packer: Predictor,
  edit unpacker: Predictor,
  context: Context,
  symbol: Symbol,
  ruled_out: Symbol?,
  edit encoder: Encoder,
  edit decoder: Decoder,
) -> Bool {
  proved require symbol < packer.all_symbols.limit
  claim every stream: List<u8> {
    if identical(old packer, old unpacker)
        and (old decoder).cursor(stream) == (old encoder).cursor(stream)
        and encoder.cursor(stream).is_valid() {
      succeeds
        and result
        and identical(packer, unpacker)
        and decoder.cursor(stream) == encoder.cursor(stream)
    }
  }

  written = packer.code(edit encoder, context, symbol, ruled_out)
  prove every stream: List<u8> {
    if identical(old packer, unpacker)
        and decoder.cursor(stream) == (old encoder).cursor(stream)
        and encoder.cursor(stream).is_valid() {
      Coding.of(unpacker, decoder, stream)
        .after_symbol(context, ruled_out, symbol).0.cursor
        .is_valid()
    }
  }

  unpacker.code(edit decoder, context, 0, ruled_out) == written
}

spec data Coding { model: Predictor, cursor: Cursor }

spec fn Coding.of<C: Coder>(model: Predictor, coder: C, stream: [u8]) -> Coding {
  Coding { model, cursor: coder.cursor(stream) }
}

// This stands for a symbol that can't be encoded.
spec fn Coding.spoiled(self) -> Coding { Coding { ..self, cursor: lost() } }

// These three also return what the code does.
spec fn Coding.after_symbol(
  self,
  context: Context,
  ruled_out: Symbol?,
  symbol: Symbol,
) -> (Coding, Symbol) {
  opaque

  claim if result.0.cursor.is_valid() { @cursor.is_valid() }

  (at_long, long) = @learn(:start_turn(ruled_out)).0.learn(:table_at(context.key(:long)))
  (tried_long, in_long) = at_long.after_table(:long, long, symbol)
  if in_long is some(coded) { return (tried_long, coded) }

  (at_short, short) = tried_long.learn(:table_at(context.key(:short)))
  (tried_short, in_short) = at_short.after_table(:short, short, symbol)
  (last, answer) = if in_short is some(coded) {
    (tried_short, coded)
  } else {
    tried_short.after_new(short, symbol)
  }

  (last.learn(:add(long, answer)).0, answer)
}

spec fn Coding.after_table(self, order: Order, position: Int, symbol: Symbol) -> (Coding, Symbol?) {
  opaque

  claim if result.0.cursor.is_valid() { @cursor.is_valid() }

  if 0 <= position < @model.tables.size and @model.candidates(position) returns candidates {
    if candidates.total == 0 { return (self, none) }
    (row, column) = (candidates.count.bit_width(), candidates.total.bit_width())
    if row >= count_widths or column >= total_widths { return (@spoiled(), none) }

    var next = self
    found = @model.find(position, symbol)
    odds = @model.hit_odds[Int(order)][row][column]
    next.cursor = @cursor.after_bit(odds, found is not none)
    next.model.hit_odds[Int(order)][row][column] = odds.after(found is not none)
    at = found else return (next.learn(:rule_out(position)).0, none)
    is_alone = candidates.weights[0] == candidates.total
    if not is_alone {
      next.cursor = next.cursor.after_pick(candidates.weights, candidates.total, at)
    }

    (counted, answer) = next.learn(:count(position, if is_alone { 0 } else { at }))
    return (counted, answer)
  }

  (@spoiled(), none)
}

data Candidates { weights: [u16; capacity], total: u32, count: u32 }

fn Predictor.candidates(self, position: Int) -> Candidates {
  var weights = [u16(0); capacity]
  (total, count) = @weigh(position, edit weights)
  Candidates { weights, total, count }
}

spec fn Coding.after_new(self, position: Int, symbol: Symbol) -> (Coding, Symbol) {
  opaque

  claim if result.0.cursor.is_valid() { @cursor.is_valid() }

  var next = self
  if not (0 <= position < @model.tables.size) or @model.ruled_out_on.get(symbol) == @model.turn {
    return (@spoiled(), symbol)
  }

  next.cursor = @model.all_symbols.advance(@cursor, symbol)
  next.model.all_symbols = @model.all_symbols.after(symbol)
  (next.learn(:add(position, symbol)).0, symbol)
}

// A call that changes the tables, and that neither side has its own copy of.
type Lesson =
  | start_turn(Symbol?)
  | table_at(u64)
  | add(position: Int, Symbol)
  | rule_out(position: Int)
  | count(position: Int, at: Size)

spec fn Coding.learn(self, lesson: Lesson) -> (Coding, u32) {
  if @model.taught(lesson) returns (model, answer) { return (Coding { ..self, model }, answer) }
  (@spoiled(), 0)
}

// Lets a claim make that call. The number is the call's result, if it has one.
fn Predictor.taught(take self, lesson: Lesson) -> (Predictor, u32) {
  var model = take self, answer: u32 = 0
  match lesson {
    :start_turn(ruled_out) => model.start_turn(ruled_out)
    :table_at(key) => answer = u32(model.table_at(key))
    :add(position, symbol) => model.add(position, symbol)
    :rule_out(position) => model.rule_out(position)
    :count(position, at) => answer = model.count(position, at)
  }

  (model, answer)
}
