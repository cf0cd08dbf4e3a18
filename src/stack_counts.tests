import random
import ./plain { Word }

// Counts the stacks in two tallies, merges them and prints them. The names are numbered backwards
// in the second.
fn printed(stacks: [List<Function>], names: [Text]) -> Text {
  last = u32(names.size - 1)
  var first = StackCounts.new(1), second = StackCounts.new(2), text = List<u8>()
  for k, stack in stacks {
    if k % 2 == 0 {
      first.add(stack, Counts { range: 1 })
    } else {
      second.add(stack.map(function => last - function), Counts { range: 1 })
    }
  }

  first.merge(second, function => last - function)
  first.print(Names.of(names.map(name => copy name.bytes)), false, bytes => text.extend(bytes))
  text.into_text_lossy()
}

fn plainly_printed(stacks: [List<Function>], names: [Text]) -> Text {
  var counts = Map<Text, Int>()
  for stack in stacks {
    counts.increment(stack.map(function => names[function]).join(";"))
  }

  counts.keys().sorted().map(joined => "{joined} {counts[joined]}\n").join("")
}

// Each is a part of an earlier one, and then a few more frames.
fn related_stacks(
  count: Size,
  first: [Function],
  functions: Size,
  seed: u32,
) -> List<List<Function>> {
  var rng = random.new(seed), stacks = [copy first].list()
  while stacks.size < count {
    var stack = copy stacks[rng.below(stacks.size)]
    stack.truncate(max(stack.size - rng.below(4), 1))
    for _ in 0..rng.below(5) { stack.push(u32(rng.below(functions))) }
    stacks.push(stack)
  }

  stacks
}

test "stacks that share any number of frames are counted, and put in byte order" (
  seed: u32,
  depth: u8,
) {
  names = Word.all.map(word => "{word.text}")
  stacks = related_stacks(60, List.filled(depth % 40 + 1, 0), names.size, seed)
  expect printed(stacks, names) == plainly_printed(stacks, names)
}

test "so are deep stacks of many functions, over several chunks" {
  names = List.filled_by(3000, k => "function {k}")
  stacks = related_stacks(
    150,
    List.filled(each(max_waiting_bytes / 32, max_waiting_bytes / 4), 7),
    3000,
    1,
  )
  text = printed(stacks, names)
  expect text.size > chunk_bytes and text == plainly_printed(stacks, names)
}

test "no stacks print nothing" { expect printed([], ["f"]) == "" }
