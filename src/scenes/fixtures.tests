// The recordings and archives that the scenes of several features use.
import server/scenarios { run_command, write_file }
import ../archive { Version }
import ../harming { KnownBlock, known_block }
import ../main { packed, printed, with_tool }
import ../plain { Drawn, PlainSample, samples_of }

// Each group of samples is an archive of one block, in the version that it's paired with.
pub type Hours = List<(Version, List<Drawn>)> where 1 <= it.size <= 3

// Joins them as the file a, and returns their samples. The times are made small, so that some meet.
pub fn save_hours(hours: Hours) -> List<PlainSample> {
  var blocks = List<KnownBlock>()
  for (version, drawn) in hours {
    samples = samples_of(drawn).map(sample => PlainSample { ..sample, time: sample.time % 16 })
    blocks.push(known_block(version, 0, samples))
    if not samples.is_empty() { blocks.push(known_block(version, 1, [])) }
  }

  write_file("a", harming.joined(blocks))
  blocks.flat_map(block => block.samples)
}

pub type SmallTime = Int where 0 <= it <= 16

pub fn walks(depth: Size) -> Text {
  List.filled_by(depth, k => ["walk", "eval"][k % 2]).join(";")
}

fn outage() -> Text {
  """
    10\tweb\tmain;serve;read
    20\tweb\tmain;serve;write
    30\tgc
    100\tweb\tmain;serve;lock
    110\tdb\tmain;{walks(13)}
    120\tweb\tmain;serve;lock
    99\tdb\tmain;walk
    130\tweb2\tmain.init;operator new(unsigned long)
    140\tgc
    150\tweb\tmain;serve;read
    160\tweb2\tmain;serve;lock
    170\tdb\tmain;{walks(13)}
    180\tdb\tmain;{walks(14)}
    190\tweb\tmain;serve
    200\tweb\tmain;serve;lock
    105\tdb\tmain;walker;lock

    """
}

// Runs a command on the outage, which is packed as the file a.
pub fn check_outage(command: Str, lines: [Text]) {
  with_tool(() => {
    _ = packed(outage(), 3)
    expect run_command(command) == printed(lines)
  })
}

pub const old_line = "1\tweb\tmain;old\n"
pub const new_lines = "2\tweb\tmain;new\n3\tgc\n"

// No run in these tests makes this many file operations.
pub const max_operations = 60
