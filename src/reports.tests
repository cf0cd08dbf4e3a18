// What `stacks` and `top` should print, worked out plainly from the samples of each window.
import ./plain { PlainSample }

pub fn plain_stacks(range: [PlainSample], base: List<PlainSample>?) -> Text {
  all = range + (base else [])
  var text = ""
  for stack in Set.of(all.map(joined_frames)).keys().sorted() {
    text.add(stack)
    if base is some(quiet) {
      text.add(" {quiet.count(sample => joined_frames(sample) == stack)}")
    }

    text.add(" {range.count(sample => joined_frames(sample) == stack)}\n")
  }

  text
}

fn joined_frames(sample: PlainSample) -> Text { sample.counted_frames().join(";") }
