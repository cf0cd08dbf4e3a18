// What `stacks` and `top` have in common: each adds up stacks, in both windows at once.
import ./names { Names }
import ./stack { Function }
import ./summary { Time }
import ./time_range { Windows }

// A number of samples in each window. Without a base, that one has none.
pub data Counts { range: Size = 0, base: Size = 0 }

// A sample counts once in each window that has its time.
pub fn Counts.of_sample(time: Time, windows: Windows) -> Counts {
  Counts {
    range: Int(windows.range.has(time)),
    base: Int(windows.base is some(base) and base.has(time)),
  }
}

pub fn Counts.add(edit self, more: Counts) {
  @range += more.range
  @base += more.base
}

pub spec fn Counts.is_sum(self, first: Counts, second: Counts) -> Bool {
  @range == first.range + second.range and @base == first.base + second.base
}

pub trait Tally: Copy + Owned {
  // The seed is for hashing, and doesn't change what's printed.
  new(seed: u64) -> Self

  // The stack isn't empty.
  add(edit self, stack: [Function], counts: Counts)

  // Adds a tally whose functions have other numbers. It only renumbers those that were counted.
  merge(edit self, take other: Self, renumber: fn(Function) -> Function)

  // Passes the command's output to `add`.
  print<E>(take self, names: Names, has_base: Bool, add: fn([u8]) fails E) fails E
}
