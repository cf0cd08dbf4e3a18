// Codes each sample's thread, time and number of returns.
//
// A profiler that has a timer for each thread samples it about a period after its previous sample.
// One that sweeps over all threads samples each just after the one before. So a time has two
// predictions, and is coded by how far it is from the nearer.
part proofs/sample_model

import ./distribution { Distribution }
import ./range_coder { Coder, Cursor, Decoder, Encoder, Odds, even_odds, is_coded }
import ./run { Run }
import ./summary { Thread, Time }

// A block's times so far are all a whole number of ticks apart, so a coarse clock's trailing zeros
// cost nothing. `period` is the usual time between one thread's samples.
pub data Cadence { tick: Time = 0, period: Time = 0 }

// The period is the median of up to this many gaps.
const measured_gaps = 31

// Returns the cadence for a run that follows this one's. `origin` is any earlier time in the block.
pub fn Cadence.then(self, run: Run, origin: Time) -> Cadence {
  // Counting in ticks loses nothing of these times, of the earlier ones or of the period.
  claim every time in run.times { is_multiple(time - origin, result.tick) }
  claim is_multiple(@tick, result.tick)
  claim if is_multiple(@period, @tick) { is_multiple(result.period, result.tick) }

  var tick = Int(@tick), gaps = List<Int>()
  for done, time in run.times {
    invariant tick >= 0 and is_multiple(@tick, tick)
    invariant every earlier in run.times[..done] { is_multiple(earlier - origin, tick) }

    if tick == 1 { break }
    if tick == 0 or (time - origin) % tick != 0 { tick = tick.gcd(time - origin) }
  }

  for probe in 1..=measured_gaps {
    invariant every gap in gaps { is_multiple(gap, tick) }

    at = (run.times.size - 1) * probe / measured_gaps
    if run.threads[..at].find_last(run.threads[at]) is some(before) {
      proof subtracts(run.times[at] - origin, run.times[before] - origin, tick)
      gaps.push((run.times[at] - run.times[before]).abs())
    }
  }

  gaps.sort()
  Cadence { tick, period: gaps.get(gaps.size / 2) else @period }
}

// `follower` is the thread that was sampled after this one last time.
data ThreadHistory { last_time: Time, follower: Thread }

// A thread is coded by its number modulo this, and then by whether it's the latest such thread.
const thread_groups = 64

// `threads` has an item for each thread so far, and one for the next.
pub type SampleModel {
  threads: List<ThreadHistory>,
  last_thread: Thread = 0,
  last_time: Time,
  follower_odds: Odds = even_odds,
  groups: Distribution<64> = Distribution<64>.new(),
  latest_in_group: [Thread; thread_groups] = [0; thread_groups],
  latest_odds: Odds = even_odds,
  returns: Distribution<64> = Distribution<64>.new(),
  shapes: Distribution<64> = Distribution<64>.new(),
  first_digits: [Distribution<16>; 64] = [Distribution<16>.new(); 64],
}

pub fn SampleModel.new(origin: Time) -> SampleModel {
  SampleModel { threads: [ThreadHistory { last_time: origin, follower: 0 }], last_time: origin }
}

pub fn SampleModel.thread_count(self) -> Size { @threads.size - 1 }

// Whether no remainder is lost when these times' errors are counted in ticks.
pub spec fn SampleModel.can_encode(self, cadence: Cadence, times: [Time]) -> Bool {
  is_multiple(cadence.period, cadence.tick) and every time in times { @is_on_tick(cadence, time) }
}

// Whether a time is a whole number of ticks from each one that it may be predicted by.
pub spec fn SampleModel.is_on_tick(self, cadence: Cadence, time: Int) -> Bool {
  is_multiple(time - @last_time, cadence.tick)
    and every history in @threads { is_multiple(time - history.last_time, cadence.tick) }
}

pub spec fn is_multiple(number: Int, tick: Int) -> Bool {
  opaque

  if tick == 0 { number == 0 } else { number % tick == 0 }
}

// Each step of a decoder waits for its last one. With three, the processor overlaps them.
pub data Coders<C> { threads: C, shapes: C, digits: C }

// Codes `count` samples. An encoder gets them from `given`, and a decoder adds them to `decoded`.
pub inline fn SampleModel.code<C: Coder>(
  edit self,
  edit coders: Coders<C>,
  cadence: Cadence,
  count: Size,
  given: Run,
  edit decoded: Run,
) {
  proved require not C.is_encoder or @can_encode(cadence, given.times)
  claim every time: Time {
    if C.is_encoder and (old self).is_on_tick(cadence, time) { @is_on_tick(cadence, time) }
  }

  for at in 0..count {
    invariant every time: Time {
      if C.is_encoder and (old self).is_on_tick(cadence, time) { @is_on_tick(cadence, time) }
    }

    sample = if C.is_encoder {
      Sample { thread: given.threads[at], time: given.times[at], returns: given.returns[at] }
    } else {
      Sample {}
    }

    coded = @code_sample(edit coders, cadence, sample)
    if not C.is_encoder {
      decoded.threads.push(coded.thread)
      decoded.times.push(coded.time)
      decoded.returns.push(coded.returns)
    }
  }
}

pub data Sample { thread: Thread = 0, time: Time = 0, returns: u8 = 0 }

inline fn SampleModel.code_sample<C: Coder>(
  edit self,
  edit coders: Coders<C>,
  cadence: Cadence,
  sample: Sample,
) -> Sample {
  proved require not C.is_encoder or @can_encode(cadence, [sample.time])
  claim every other: Time {
    if C.is_encoder and (old self).is_on_tick(cadence, other) { @is_on_tick(cadence, other) }
  } by {
    subtracts(other - old @last_time, sample.time - old @last_time, cadence.tick)
  }

  thread = @code_thread(edit coders.threads, sample.thread)
  time = @code_time(edit coders, cadence, thread, sample.time)
  Sample { thread, time, returns: @returns.code(edit coders.threads, sample.returns) }
}

// Threads have to be numbered in order of first use.
inline fn SampleModel.code_thread<C: Coder>(edit self, edit coder: C, thread: Thread) -> Thread {
  known = u32(@thread_count())
  var coded = @threads[@last_thread].follower
  if not coder.fork(edit @follower_odds, thread == coded) {
    group = @groups.code(edit coder, u8(thread % thread_groups))
    edit latest = @latest_in_group[group]
    if known < thread_groups {
      latest = group
    } else if not coder.fork(edit @latest_odds, thread == latest) {
      high = coder.raw((known / thread_groups).bit_width(), thread / thread_groups)
      latest = high * thread_groups + group
    }

    coded = latest
    coder.ensure(coded <= known)
    @threads[@last_thread].follower = coded
  }

  if coded == known {
    @threads[coded].follower = known + 1
    @threads.push(ThreadHistory { last_time: @last_time, follower: 0 })
  }

  @last_thread = coded
  coded
}

// An error's shape is which prediction it's from, its sign, and how many hex digits it has. The
// first of those is learned, and the rest are taken to be noise.
const from_due: u8 = 32
const early: u8 = 16

inline fn SampleModel.code_time<C: Coder>(
  edit self,
  edit coders: Coders<C>,
  cadence: Cadence,
  thread: Thread,
  time: Time,
) -> Time {
  edit history = @threads[thread]
  (previous, due) = (u64(@last_time), u64(history.last_time) + u64(cadence.period))
  (shape, ticks) = if C.is_encoder {
    error_of(u64(time), previous, due, u64(cadence.tick))
  } else {
    (0, 0)
  }

  coded_shape = @shapes.code(edit coders.shapes, shape)
  noise_bits = 4 * Int(coded_shape % 16)
  first_digit = @first_digits[coded_shape].code(edit coders.digits, u8(ticks >> noise_bits))
  noise = code_low_bits(edit coders.digits, noise_bits, ticks)

  var coded = time
  if not C.is_encoder {
    coded_ticks = (u64(first_digit) << noise_bits) | noise
    coders.digits.ensure(coded_ticks.mul_high(u64(cadence.tick)) == 0)
    distance = coded_ticks * u64(cadence.tick)

    // This sum is modulo 2^64. Only a corrupt one wraps, and the digest catches that.
    predicted = if coded_shape & from_due != 0 { due } else { previous }
    sum = predicted +% (if coded_shape & early != 0 { 0 -% distance } else { distance })
    coders.digits.ensure(sum <= u64(Int.max_value()))
    coded = Time(sum)
  }

  history.last_time = coded
  @last_time = coded
  coded
}

// Returns the shape of the smaller error, and its size in ticks.
inline fn error_of(time: u64, previous: u64, due: u64, tick: u64) -> (u8, u64) {
  is_due = distance(time, due) < distance(time, previous)
  predicted = if is_due { due } else { previous }
  var ticks = distance(time, predicted)
  if tick > 1 { ticks /= tick }
  more_digits = u8(((ticks | 1).bit_width() - 1) / 4)
  (u8(is_due) * from_due + u8(time < predicted) * early + more_digits, ticks)
}

inline fn distance(a: u64, b: u64) -> u64 { max(a, b) - min(a, b) }

inline fn code_low_bits<C: Coder>(edit coder: C, width: Size, value: u64) -> u64 {
  low_bits = value & ((u64(1) << width) - 1)
  var high: u64 = 0
  if width > 32 { high = coder.raw(width - 32, u32(low_bits >> 32)) }
  (high << 32) | u64(coder.raw(min(width, 32), u32.wrap(low_bits)))
}
