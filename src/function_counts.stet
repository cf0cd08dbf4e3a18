// Counts the samples that each function is in, and prints the functions in order of rank.
import ./names { Names }
import ./shares { change, change_text, share_text }
import ./stack { Function }
import ./tally { Counts, Tally }

// `rows` has an item for each function, up to the last that was counted. `stacks` is how many have
// been added.
pub type FunctionCounts { samples: Counts = Counts {}, rows: List<Row> = [], stacks: Size = 0 }

// `own` is the self column. `last_stack` is the number of the latest stack that has this function,
// from 1, so that a recursion is only counted once.
data Row { own: Counts = Counts {}, total: Counts = Counts {}, last_stack: Size = 0 }

pub FunctionCounts is Tally {
  fn new(_seed: u64) -> FunctionCounts { FunctionCounts {} }

  fn add(edit self, stack: [Function], counts: Counts) {
    @stacks += 1
    for function in stack {
      edit row = row_of(edit @rows, function)
      if replace(edit row.last_stack, @stacks) != @stacks { row.total.add(counts) }
    }

    @rows[stack[stack.size - 1]].own.add(counts)
    @samples.add(counts)
  }

  fn merge(edit self, take other: FunctionCounts, renumber: fn(Function) -> Function) {
    for function, more in other.rows {
      if more == Row {} { continue }
      edit row = row_of(edit @rows, renumber(u32(function)))
      row.own.add(more.own)
      row.total.add(more.total)
    }

    @samples.add(other.samples)
  }

  fn print<E>(take self, names: Names, has_base: Bool, add: fn([u8]) fails E) {
    add("samples\t{@samples.range}")
    if has_base { add("\tbase\t{@samples.base}") }
    add("\nself\tself%\ttotal\ttotal%\t")
    if has_base { add("self+\ttotal+\t") }
    add("function\n")
    for function in @ranking(names) {
      Row { own, total, .. } = @rows[function]
      for counts in [own, total] { add("{counts.range}\t{share_text(counts, @samples)}\t") }
      if has_base {
        add("{change_text(own, @samples)}\t{change_text(total, @samples)}\t")
      }

      add(names.name(function))
      add("\n")
    }
  }
}

inline fn row_of(edit rows: List<Row>, function: Function) -> edit Row {
  if function >= rows.size { rows.grow_to(Int(function) + 1, Row {}) }
  rows[function]
}

// Without a base, the changes are the range's shares, and so they rank as its counts do.
fn FunctionCounts.ranking(self, names: Names) -> List<Size> {
  List.filled_by(@rows.size, function => Size(function)).sorted_by(function => {
    row = @rows[function]
    (-change(row.own, @samples), -change(row.total, @samples), names.name(function))
  })
}
