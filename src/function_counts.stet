// Counts the samples that each function is in, and prints the functions in order of rank.
import ./names { Names }
import ./shares { change, change_text, share_text }
import ./stack { Function }
import ./tally { Counts, Tally }

// `rows` has an item for each function, up to the last that was counted. `stacks` is how many have
// been added.
pub type FunctionCounts { samples: Counts = Counts {}, rows: List<Row> = [], stacks: Size = 0 }
  // The self column adds up to the number of samples, in each window.
  claim @rows.sum(row => row.own.range) == @samples.range
  claim @rows.sum(row => row.own.base) == @samples.base
  claim every row in @rows { row.last_stack <= @stacks }

// `own` is the self column. `last_stack` is the number of the latest stack that has this function,
// from 1, so that a recursion is only counted once.
data Row { own: Counts = Counts {}, total: Counts = Counts {}, last_stack: Size = 0 }

pub FunctionCounts is Tally {
  fn new(_seed: u64) -> FunctionCounts { FunctionCounts {} }

  fn add(edit self, stack: [Function], counts: Counts) {
    claim @samples.is_sum(old @samples, counts)

    // A function's total has the sample once, however often it recurs, and only the innermost
    // frame has it as its own.
    claim every function: Function {
      before = row_at(old @rows, function)
      row_at(@rows, function).total
          .is_sum(before.total, if stack.has(function) { counts } else { Counts {} })
        and row_at(@rows, function).own
          .is_sum(before.own, if stack.last() == function { counts } else { Counts {} })
    }

    @stacks += 1
    for depth, function in stack {
      invariant every other: Function {
        (before, now, is_met) =
          (row_at(old @rows, other), row_at(@rows, other), stack[..depth].has(other))
        now.own == before.own
          and (now.last_stack == @stacks) == is_met
          and now.total.is_sum(before.total, if is_met { counts } else { Counts {} })
      }

      edit row = row_of(edit @rows, function)
      if replace(edit row.last_stack, @stacks) != @stacks { row.total.add(counts) }
    }

    @rows[stack[stack.size - 1]].own.add(counts)
    @samples.add(counts)
  }

  fn merge(edit self, take other: FunctionCounts, renumber: fn(Function) -> Function) {
    claim @samples.is_sum(old @samples, other.samples)

    for function, more in other.rows {
      invariant @rows.sum(row => row.own.range)
        == @samples.range + other.rows[..function].sum(row => row.own.range)
      invariant @rows.sum(row => row.own.base)
        == @samples.base + other.rows[..function].sum(row => row.own.base)
      invariant every row in @rows { row.last_stack <= @stacks }

      if more == Row {} { continue }
      edit row = row_of(edit @rows, renumber(u32(function)))
      row.own.add(more.own)
      row.total.add(more.total)
    }

    @samples.add(other.samples)
  }

  fn print<E>(take self, names: Names, has_base: Bool, add: fn([u8]) fails E) {
    add("samples\t{@samples.range}")
    if has_base { add("\tbase\t{@samples.base}") }
    add("\nself\tself%\ttotal\ttotal%\t")
    if has_base { add("self+\ttotal+\t") }
    add("function\n")
    for function in @ranking(names) {
      Row { own, total, .. } = @rows[function]
      for counts in [own, total] { add("{counts.range}\t{share_text(counts, @samples)}\t") }
      if has_base {
        add("{change_text(own, @samples)}\t{change_text(total, @samples)}\t")
      }

      add(names.name(function))
      add("\n")
    }
  }
}

inline fn row_of(edit rows: List<Row>, function: Function) -> edit Row {
  if function >= rows.size { rows.grow_to(Int(function) + 1, Row {}) }
  rows[function]
}

spec fn row_at(rows: [Row], function: Function) -> Row { rows.get(function) else Row {} }

// Without a base, the changes are the range's shares, and so they rank as its counts do.
fn FunctionCounts.ranking(self, names: Names) -> List<Size> {
  List.filled_by(@rows.size, function => Size(function)).sorted_by(function => {
    row = @rows[function]
    (-change(row.own, @samples), -change(row.total, @samples), names.name(function))
  })
}
