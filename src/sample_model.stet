// Codes each sample's thread, time and number of returns.
//
// A profiler that has a timer for each thread samples it about a period after its previous sample.
// One that sweeps over all threads samples each just after the one before. So a time has two
// predictions, and is coded by how far it is from the nearer.
part proofs/sample_model

import ./distribution { Distribution }
import ./range_coder { Coder, Cursor, Odds, even_odds, is_coded, lost }
import ./run { Run }
import ./summary { Thread, Time }

// A block's times so far are all a whole number of ticks apart, so a coarse clock's trailing zeros
// cost nothing. `period` is the usual time between one thread's samples.
pub data Cadence { tick: Time = 0, period: Time = 0 }

// The period is the median of up to this many gaps.
const measured_gaps = 31

// Returns the cadence for a run that follows this one's. `origin` is any earlier time in the block.
pub fn Cadence.then(self, run: Run, origin: Time) -> Cadence {
  // Counting in ticks loses nothing of these times, of the earlier ones or of the period.
  claim every time in run.times { is_multiple(time - origin, result.tick) }
  claim is_multiple(@tick, result.tick)
  claim if is_multiple(@period, @tick) { is_multiple(result.period, result.tick) }

  var tick = Int(@tick), gaps = List<Int>()
  for done, time in run.times {
    invariant every earlier in run.times[..done] { is_multiple(earlier - origin, tick) }

    if tick == 1 { break }
    if tick == 0 or (time - origin) % tick != 0 { tick = tick.gcd(time - origin) }
  }

  for probe in 1..=measured_gaps {
    invariant every gap in gaps { is_multiple(gap, tick) }

    at = (run.times.size - 1) * probe / measured_gaps
    if run.threads[..at].find_last(run.threads[at]) is some(before) {
      gaps.push((run.times[at] - run.times[before]).abs())
    }
  }

  gaps.sort()
  Cadence { tick, period: gaps.get(gaps.size / 2) else @period }
}

// `follower` is the thread that was sampled after this one last time.
data ThreadHistory { last_time: Time, follower: Thread }

// A thread is coded by its number modulo this, and then by whether it's the latest such thread.
const thread_groups = 64

// `threads` has an item for each thread so far, and one for the next.
pub type SampleModel {
  threads: List<ThreadHistory>,
  last_thread: Thread = 0,
  last_time: Time,
  follower_odds: Odds = even_odds,
  groups: Distribution<64> = Distribution<64>.new(),
  latest_in_group: [Thread; thread_groups] = [0; thread_groups],
  latest_odds: Odds = even_odds,
  returns: Distribution<64> = Distribution<64>.new(),
  shapes: Distribution<64> = Distribution<64>.new(),
  first_digits: [Distribution<16>; 64] = [Distribution<16>.new(); 64],
}

pub fn SampleModel.new(origin: Time) -> SampleModel {
  SampleModel { threads: [ThreadHistory { last_time: origin, follower: 0 }], last_time: origin }
}

pub fn SampleModel.thread_count(self) -> Size { @threads.size - 1 }

// Whether no remainder is lost when these times' errors are counted in ticks.
pub spec fn SampleModel.can_encode(self, cadence: Cadence, times: [Time]) -> Bool {
  is_multiple(cadence.period, cadence.tick) and every time in times { @is_on_tick(cadence, time) }
}

// Whether a time is a whole number of ticks from each one that it may be predicted by.
pub spec fn SampleModel.is_on_tick(self, cadence: Cadence, time: Int) -> Bool {
  is_multiple(time - @last_time, cadence.tick)
    and every history in @threads { is_multiple(time - history.last_time, cadence.tick) }
}

pub spec fn is_multiple(number: Int, tick: Int) -> Bool {
  opaque

  if tick == 0 { number == 0 } else { number % tick == 0 }
}

// Each step of a decoder waits for its last one. With three, the processor overlaps them.
pub data Coders<C> { threads: C, shapes: C, digits: C }

// Codes `count` samples. An encoder gets them from `given`, and a decoder adds them to `decoded`.
pub inline fn SampleModel.code<C: Coder>(
  edit self,
  edit coders: Coders<C>,
  cadence: Cadence,
  count: Size,
  given: Run,
  edit decoded: Run,
) {
  proved require not C.is_encoder or @can_encode(cadence, given.times)
  claim every time: Time {
    if C.is_encoder and (old self).is_on_tick(cadence, time) { @is_on_tick(cadence, time) }
  }

  // A decoder reads the samples that the encoder wrote, and learns the same from them.
  claim every streams: Coders<List<u8>> {
    every run: Run {
      next = Coding.of(old self, old coders, streams).after_run(cadence, run, count)
      if is_coded<C>(run == given, next.is_valid()) {
        succeeds
          and Coding.of(self, coders, streams) == next
          and (C.is_encoder or has_added(old decoded, run, count, decoded))
      }
    }
  }

  for at in 0..count {
    invariant every streams: Coders<List<u8>> {
      every run: Run {
        start = Coding.of(old self, old coders, streams)
        if is_coded<C>(run == given, start.after_run(cadence, run, count).is_valid()) {
          Coding.of(self, coders, streams) == start.after_run(cadence, run, at)
            and (C.is_encoder or has_added(old decoded, run, at, decoded))
        }
      }
    }

    prove every streams: Coders<List<u8>> {
      every run: Run {
        start = Coding.of(old self, old coders, streams)
        if start.after_run(cadence, run, count).is_valid() {
          start.after_run(cadence, run, at + 1).is_valid()
        }
      }
    } by {
      reads_earlier_samples(Coding.of(old self, old coders, streams), cadence, run, at + 1, count)
    }

    sample = if C.is_encoder {
      Sample { thread: given.threads[at], time: given.times[at], returns: given.returns[at] }
    } else {
      Sample {}
    }

    coded = @code_sample(edit coders, cadence, sample)
    if not C.is_encoder {
      decoded.threads.push(coded.thread)
      decoded.times.push(coded.time)
      decoded.returns.push(coded.returns)
    }
  }
}

// Whether `after` has the samples of `before`, and then the first `count` of the run's.
pub spec fn has_added(before: Run, run: Run, count: Int, after: Run) -> Bool {
  0 <= count <= min(run.threads.size, min(run.times.size, run.returns.size))
    and after.threads == before.threads + run.threads[..count]
    and after.times == before.times + run.times[..count]
    and after.returns == before.returns + run.returns[..count]
}

pub data Sample { thread: Thread = 0, time: Time = 0, returns: u8 = 0 }

inline fn SampleModel.code_sample<C: Coder>(
  edit self,
  edit coders: Coders<C>,
  cadence: Cadence,
  sample: Sample,
) -> Sample {
  proved require not C.is_encoder or @can_encode(cadence, [sample.time])
  claim every other: Time {
    if C.is_encoder and (old self).is_on_tick(cadence, other) { @is_on_tick(cadence, other) }
  } by {
    subtracts(other - old @last_time, sample.time - old @last_time, cadence.tick)
  }

  claim every streams: Coders<List<u8>> {
    every wanted: Sample {
      next = Coding.of(old self, old coders, streams).after_sample(cadence, wanted)
      if is_coded<C>(wanted == sample, next.is_valid()) {
        succeeds and result == wanted and Coding.of(self, coders, streams) == next
      }
    }
  }

  thread = @code_thread(edit coders, sample.thread)
  time = @code_time(edit coders, cadence, thread, sample.time)
  Sample { thread, time, returns: @returns.code(edit coders.threads, sample.returns) }
}

// Threads have to be numbered in order of first use.
inline fn SampleModel.code_thread<C: Coder>(
  edit self,
  edit coders: Coders<C>,
  thread: Thread,
) -> Thread {
  claim every streams: Coders<List<u8>> {
    every wanted: Thread {
      next = Coding.of(old self, old coders, streams).after_thread(wanted)
      if is_coded<C>(wanted == thread, next.is_valid()) {
        succeeds and result == wanted and Coding.of(self, coders, streams) == next
      }
    }
  }

  edit coder = coders.threads
  known = u32(@thread_count())
  var coded = @threads[@last_thread].follower
  if not coder.fork(edit @follower_odds, thread == coded) {
    group = @groups.code(edit coder, u8(thread % thread_groups))
    edit latest = @latest_in_group[group]
    if known < thread_groups {
      latest = group
    } else if not coder.fork(edit @latest_odds, thread == latest) {
      high = coder.raw((known / thread_groups).bit_width(), thread / thread_groups)
      latest = high * thread_groups + group
    }

    coded = latest
    coder.ensure(coded <= known and (not C.is_encoder or coded == thread))
    @threads[@last_thread].follower = coded
  }

  if coded == known {
    @threads[coded].follower = known + 1
    @threads.push(ThreadHistory { last_time: @last_time, follower: 0 })
  }

  @last_thread = coded
  coded
}

// An error's shape is which prediction it's from, its sign, and how many hex digits it has. The
// first of those is learned, and the rest are taken to be noise.
const from_due: u8 = 32
const early: u8 = 16

inline fn SampleModel.code_time<C: Coder>(
  edit self,
  edit coders: Coders<C>,
  cadence: Cadence,
  thread: Thread,
  time: Time,
) -> Time {
  proved require not C.is_encoder or @can_encode(cadence, [time])
  claim every streams: Coders<List<u8>> {
    every wanted: Time {
      next = Coding.of(old self, old coders, streams).after_time(cadence, thread, wanted)
      if is_coded<C>(wanted == time, next.is_valid()) {
        succeeds and result == wanted and Coding.of(self, coders, streams) == next
      }
    }
  }

  prove every wanted: Time {
    if thread < @threads.size and @can_encode(cadence, [wanted]) {
      is_multiple(wanted - (@threads[thread].last_time + cadence.period), cadence.tick)
    }
  }

  edit history = @threads[thread]
  (previous, due) = (u64(@last_time), u64(history.last_time) + u64(cadence.period))
  (shape, ticks) = if C.is_encoder {
    error_of(u64(time), previous, due, u64(cadence.tick))
  } else {
    (0, 0)
  }

  coded_shape = @shapes.code(edit coders.shapes, shape)
  noise_bits = 4 * Int(coded_shape % 16)
  first_digit = @first_digits[coded_shape].code(edit coders.digits, u8(ticks >> noise_bits))
  noise = code_low_bits(edit coders.digits, noise_bits, ticks)

  var coded = time
  if not C.is_encoder {
    coded_ticks = (u64(first_digit) << noise_bits) | noise
    coders.digits.ensure(coded_ticks.mul_high(u64(cadence.tick)) == 0)
    distance = coded_ticks * u64(cadence.tick)

    // This sum is modulo 2^64. Only a corrupt one wraps, and the digest catches that.
    predicted = if coded_shape & from_due != 0 { due } else { previous }
    sum = predicted +% (if coded_shape & early != 0 { 0 -% distance } else { distance })
    coders.digits.ensure(sum <= u64(Int.max_value()))
    coded = Time(sum)
  }

  history.last_time = coded
  @last_time = coded
  coded
}

// Returns the shape of the smaller error, and its size in ticks.
inline fn error_of(time: u64, previous: u64, due: u64, tick: u64) -> (u8, u64) {
  claim never panics
  claim result.0 < 64 and result.1 >> (4 * Int(result.0 % 16)) < 16
  claim if is_multiple(Int(time) - Int(previous), Int(tick))
      and is_multiple(Int(time) - Int(due), Int(tick)) {
    from = if result.0 & from_due != 0 { Int(due) } else { Int(previous) }
    error = Int(result.1) * Int(tick)
    time == if result.0 & early != 0 { from - error } else { from + error }
  }

  is_due = distance(time, due) < distance(time, previous)
  predicted = if is_due { due } else { previous }
  var ticks = distance(time, predicted)
  if tick > 1 { ticks /= tick }
  more_digits = u8(((ticks | 1).bit_width() - 1) / 4)
  (u8(is_due) * from_due + u8(time < predicted) * early + more_digits, ticks)
}

inline fn distance(a: u64, b: u64) -> u64 { max(a, b) - min(a, b) }

inline fn code_low_bits<C: Coder>(edit coder: C, width: Size, value: u64) -> u64 {
  proved require width <= 60
  claim every stream: List<u8> {
    every wanted: u64 {
      next = after_low_bits((old coder).cursor(stream), width, wanted)
      if is_coded<C>(wanted == value, next.is_valid()) {
        succeeds
          and ((wanted >> width) <<% width) | result == wanted
          and coder.cursor(stream) == next
      }
    }
  }

  low_bits = value & ((u64(1) << width) - 1)
  prove every wanted: u64 {
    bits = wanted & ((u64(1) <<% width) -% 1)
    ((wanted >> width) <<% width) | bits == wanted
      and (width > 32 or bits >> 32 == 0)
      and ((bits >> 32) <<% 32) | u64(u32.wrap(bits)) == bits
  } by {
    splits_word(wanted, width)
  }

  var high: u64 = 0
  if width > 32 { high = coder.raw(width - 32, u32(low_bits >> 32)) }
  (high << 32) | u64(coder.raw(min(width, 32), u32.wrap(low_bits)))
}
