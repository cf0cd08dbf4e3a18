// Codes each sample's thread, time and number of returns.
//
// A profiler that has a timer for each thread samples it about a period after its previous sample.
// One that sweeps over all threads samples each just after the one before. So a time has two
// predictions, and is coded by how far it is from the nearer.
import ./distribution { Distribution }
import ./range_coder { Coder, Odds, even_odds }
import ./run { Run }
import ./summary { Thread, Time }

// A block's times so far are all a whole number of ticks apart, so a coarse clock's trailing zeros
// cost nothing. `period` is the usual time between one thread's samples.
pub data Cadence { tick: Time = 0, period: Time = 0 }

// The period is the median of up to this many gaps.
const measured_gaps = 31

// Returns the cadence for a run that follows this one's. `origin` is any earlier time in the block.
pub fn Cadence.then(self, run: Run, origin: Time) -> Cadence {
  var tick = Int(@tick), gaps = List<Int>()
  for time in run.times {
    if tick == 1 { break }
    if tick == 0 or (time - origin) % tick != 0 { tick = tick.gcd(time - origin) }
  }

  for probe in 1..=measured_gaps {
    at = (run.times.size - 1) * probe / measured_gaps
    if run.threads[..at].find_last(run.threads[at]) is some(before) {
      gaps.push((run.times[at] - run.times[before]).abs())
    }
  }

  gaps.sort()
  Cadence { tick, period: gaps.get(gaps.size / 2) else @period }
}

// `follower` is the thread that was sampled after this one last time.
data ThreadHistory { last_time: Time, follower: Thread }

// A thread is coded by its number modulo this, and then by whether it's the latest such thread.
const thread_groups = 64

// `threads` has an item for each thread so far, and one for the next.
pub type SampleModel {
  threads: List<ThreadHistory>,
  last_thread: Thread = 0,
  last_time: Time,
  follower_odds: Odds = even_odds,
  groups: Distribution<64> = Distribution<64>.new(),
  latest_in_group: [Thread; thread_groups] = [0; thread_groups],
  latest_odds: Odds = even_odds,
  returns: Distribution<64> = Distribution<64>.new(),
  shapes: Distribution<64> = Distribution<64>.new(),
  first_digits: [Distribution<16>; 64] = [Distribution<16>.new(); 64],
}

pub fn SampleModel.new(origin: Time) -> SampleModel {
  SampleModel { threads: [ThreadHistory { last_time: origin, follower: 0 }], last_time: origin }
}

pub fn SampleModel.thread_count(self) -> Size { @threads.size - 1 }

// Each step of a decoder waits for its last one. With three, the processor overlaps them.
pub data Coders<C> { threads: C, shapes: C, digits: C }

// Codes `count` samples. An encoder gets them from `given`, and a decoder adds them to `decoded`.
pub inline fn SampleModel.code<C: Coder>(
  edit self,
  edit coders: Coders<C>,
  cadence: Cadence,
  count: Size,
  given: Run,
  edit decoded: Run,
) {
  for at in 0..count {
    thread = @code_thread(edit coders.threads, if C.is_encoder { given.threads[at] } else { 0 })
    time = @code_time(edit coders, cadence, thread, if C.is_encoder { given.times[at] } else { 0 })
    returns = @returns.code(edit coders.threads, if C.is_encoder { given.returns[at] } else { 0 })
    if not C.is_encoder {
      decoded.threads.push(thread)
      decoded.times.push(time)
      decoded.returns.push(returns)
    }
  }
}

// Threads have to be numbered in order of first use.
inline fn SampleModel.code_thread<C: Coder>(edit self, edit coder: C, thread: Thread) -> Thread {
  known = u32(@thread_count())
  var coded = @threads[@last_thread].follower
  if not coder.fork(edit @follower_odds, thread == coded) {
    group = @groups.code(edit coder, u8(thread % thread_groups))
    edit latest = @latest_in_group[group]
    if known < thread_groups {
      latest = group
    } else if not coder.fork(edit @latest_odds, thread == latest) {
      high = coder.raw((known / thread_groups).bit_width(), thread / thread_groups)
      latest = high * thread_groups + group
    }

    coded = latest
    coder.ensure(coded <= known)
    @threads[@last_thread].follower = coded
  }

  if coded == known {
    @threads[coded].follower = known + 1
    @threads.push(ThreadHistory { last_time: @last_time, follower: 0 })
  }

  @last_thread = coded
  coded
}

// An error's shape is which prediction it's from, its sign, and how many hex digits it has. The
// first of those is learned, and the rest are taken to be noise.
const from_due: u8 = 32
const early: u8 = 16

inline fn SampleModel.code_time<C: Coder>(
  edit self,
  edit coders: Coders<C>,
  cadence: Cadence,
  thread: Thread,
  time: Time,
) -> Time {
  edit history = @threads[thread]
  (previous, due) = (u64(@last_time), u64(history.last_time) + u64(cadence.period))
  (shape, ticks) = if C.is_encoder {
    error_of(u64(time), previous, due, u64(cadence.tick))
  } else {
    (0, 0)
  }

  coded_shape = @shapes.code(edit coders.shapes, shape)
  noise_bits = 4 * Int(coded_shape % 16)
  first_digit = @first_digits[coded_shape].code(edit coders.digits, u8(ticks >> noise_bits))
  noise = code_low_bits(edit coders.digits, noise_bits, ticks)

  var coded = time
  if not C.is_encoder {
    coded_ticks = (u64(first_digit) << noise_bits) | noise
    coders.digits.ensure(coded_ticks.mul_high(u64(cadence.tick)) == 0)
    distance = coded_ticks * u64(cadence.tick)

    // This sum is modulo 2^64. Only a corrupt one wraps, and the digest catches that.
    predicted = if coded_shape & from_due != 0 { due } else { previous }
    sum = predicted +% (if coded_shape & early != 0 { 0 -% distance } else { distance })
    coders.digits.ensure(sum <= u64(Int.max_value()))
    coded = Time(sum)
  }

  history.last_time = coded
  @last_time = coded
  coded
}

// Returns the shape of the smaller error, and its size in ticks.
inline fn error_of(time: u64, previous: u64, due: u64, tick: u64) -> (u8, u64) {
  is_due = distance(time, due) < distance(time, previous)
  predicted = if is_due { due } else { previous }
  var ticks = distance(time, predicted)
  if tick > 1 { ticks /= tick }
  more_digits = u8(((ticks | 1).bit_width() - 1) / 4)
  (u8(is_due) * from_due + u8(time < predicted) * early + more_digits, ticks)
}

inline fn distance(a: u64, b: u64) -> u64 { max(a, b) - min(a, b) }

inline fn code_low_bits<C: Coder>(edit coder: C, width: Size, value: u64) -> u64 {
  low_bits = value & ((u64(1) << width) - 1)
  var high: u64 = 0
  if width > 32 { high = coder.raw(width - 32, u32(low_bits >> 32)) }
  (high << 32) | u64(coder.raw(min(width, 32), u32.wrap(low_bits)))
}
