// Codes a stack as returns and moves from the same thread's previous stack.
import ./callee_table { Symbol }
import ../numbers { NumberModel }
import ./predictor { Context, Predictor, no_symbol }
import ../range_coder { Coder, Odds, likely_odds }
import ../stack { Function, Move, enter, max_cycle, max_repeat, min_repeat }

// Returns are coded one at a time up to here, and the rest as a count.
const max_single_returns = 48

const return_odds_bits = 16
const callee_ceiling = 1000

// The symbols are the functions, then one for the end of a stack, and then one for each cycle.
pub type StackModel {
  end_symbol: Symbol,
  callees: Predictor,
  return_odds: List<Odds>,
  deep_returns: NumberModel,
  repeats: NumberModel,
  calls_left: Size,
}

// `calls` is how many frames may be entered in all.
pub fn StackModel.new(functions: u32, calls: Size) -> StackModel {
  StackModel {
    end_symbol: functions,
    callees: Predictor.new(functions + 1 + max_cycle, callee_ceiling),
    return_odds: List.filled(1 << return_odds_bits, likely_odds),
    deep_returns: NumberModel.new(),
    repeats: NumberModel.new(),
    calls_left: calls,
  }
}

// Codes how many frames are left and then the moves, and takes the stack through both. Returns the
// first, and passes each move to `on_move`. As with a Coder, decoding ignores `returns` and
// `moves`.
//
// There must be as few returns as possible, so that the last frame to be left isn't the first to
// be entered.
pub fn StackModel.code<C: Coder, E>(
  edit self,
  edit coder: C,
  edit stack: List<Function>,
  returns: Size,
  moves: [Move],
  on_move: fn(Move) fails E,
) -> Size {
  coded_returns = @code_returns(edit coder, stack, returns)
  kept = stack.size - coded_returns
  var ruled_out: Function? = stack.get(kept), done = 0
  stack.truncate(kept)
  while @code_move(edit coder, stack, ruled_out, moves.get(done)) is some(move) {
    coder.ensure(move.depth() <= @calls_left)
    @calls_left -= move.depth()
    on_move(move)
    enter(edit stack, move)
    ruled_out = none
    done += 1
  }

  coded_returns
}

// Asks of each frame, innermost first, whether it was left. The odds are those of that function
// while it's calling the same callee, so a main loop is expected to stay and a helper to return.
inline fn StackModel.code_returns<C: Coder>(
  edit self,
  edit coder: C,
  stack: [Function],
  returns: Size,
) -> Size {
  var callee = no_symbol
  for done in 0..min(stack.size, max_single_returns) {
    function = stack[stack.size - 1 - done]
    if not coder.bit(edit @return_odds[return_slot(function, callee)], done < returns) {
      return done
    }

    callee = function
  }

  if stack.size <= max_single_returns { return stack.size }

  // What's kept varies less than what's left, when a thread comes out of a deep recursion.
  kept = @deep_returns.code(edit coder, stack.size - returns)
  coder.ensure(kept <= stack.size - max_single_returns)
  stack.size - kept
}

fn return_slot(function: Function, callee: Function) -> u64 {
  (((u64(function) << 32) | u64(callee)) *% 0x9E37_79B9_7F4A_7C15) >> (64 - return_odds_bits)
}

// None stands for the end of the stack.
inline fn StackModel.code_move<C: Coder>(
  edit self,
  edit coder: C,
  stack: [Function],
  ruled_out: Function?,
  move: Move?,
) -> Move? {
  (symbol, extra_repeats) = match move {
    none => (@end_symbol, 0)
    some(:call(function)) => (function, 0)
    some(:repeat(cycle, count)) => (@end_symbol + cycle, Int(count) - min_repeat)
  }

  coded = @callees.code(edit coder, Context.after(stack), symbol, ruled_out)
  if coded < @end_symbol { return :call(coded) }
  if coded == @end_symbol { return none }

  cycle = coded - @end_symbol
  extra = @repeats.code(edit coder, extra_repeats)
  coder.ensure(cycle <= stack.size and extra <= max_repeat - min_repeat)
  :repeat(u8(cycle), u16(min_repeat + extra))
}
