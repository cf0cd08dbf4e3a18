// What `stacks` and `top` should print, worked out plainly from the samples of each window.
import ./plain { PlainSample }

pub fn plain_stacks(range: [PlainSample], base: List<PlainSample>?) -> Text {
  all = range + (base else [])
  var text = ""
  for stack in Set.of(all.map(joined_frames)).keys().sorted() {
    text.add(stack)
    if base is some(quiet) {
      text.add(" {quiet.count(sample => joined_frames(sample) == stack)}")
    }

    text.add(" {range.count(sample => joined_frames(sample) == stack)}\n")
  }

  text
}

fn joined_frames(sample: PlainSample) -> Text { sample.counted_frames().join(";") }

// The changes are in parts of `unit`, which both windows' sizes divide.
data PlainRow { name: Text, own: Int, total: Int, own_change: Int, total_change: Int }

pub fn plain_top(range: [PlainSample], base: List<PlainSample>?) -> Text {
  quiet = base else []
  unit = (range.size + Int(range.is_empty())) * (quiet.size + Int(quiet.is_empty()))
  names = Set.of((range + quiet).flat_map(sample => sample.counted_frames())).keys()
  rows = names.map(name => {
    (own, total) = own_and_total(range, name)
    (base_own, base_total) = own_and_total(quiet, name)
    PlainRow {
      name,
      own,
      total,
      own_change: parts(own, range.size, unit) - parts(base_own, quiet.size, unit),
      total_change: parts(total, range.size, unit) - parts(base_total, quiet.size, unit),
    }
  })

  if base is none {
    return "samples\t{range.size}\nself\tself%\ttotal\ttotal%\tfunction\n"
      + rows
        .sorted_by(row => (-row.own, -row.total, row.name[..]))
        .map(row => "{row.shares(range.size)}\t{row.name}\n")
        .join("")
  }

  "samples\t{range.size}\tbase\t{quiet.size}\nself\tself%\ttotal\ttotal%\tself+\ttotal+\tfunction\n"
    + rows
      .sorted_by(row => (-row.own_change, -row.total_change, row.name[..]))
      .map(row => "{row.shares(range.size)}\t{row.changes(unit)}\t{row.name}\n")
      .join("")
}

fn own_and_total(samples: [PlainSample], name: Text) -> (Int, Int) {
  stacks = samples.map(sample => sample.counted_frames())
  (stacks.count(frames => frames.last() == name), stacks.count(frames => frames.has(name)))
}

fn parts(count: Int, samples: Int, unit: Int) -> Int { count.mul_div(unit, samples, :down) else 0 }

fn PlainRow.shares(self, samples: Int) -> Text {
  "{@own}\t{percent(@own, samples)}\t{@total}\t{percent(@total, samples)}"
}

fn PlainRow.changes(self, unit: Int) -> Text {
  [@own_change, @total_change]
    .map(change => percent(change, unit))
    .map(text => if text.starts_with("-") { text } else { "+{text}" })
    .join("\t")
}

fn percent(part: Int, whole: Int) -> Text {
  (F64(part.mul_div(1000, whole, :half_up) else 0) / 10.0).to_fixed(1)
}
