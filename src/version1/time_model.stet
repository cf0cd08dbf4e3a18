// Codes each sample's time by how far it is from a prediction.
//
// A profiler that has a timer for each thread samples it about a period after its previous sample.
// One that sweeps over all threads samples each just after the one before. So there are two
// predictions, and each sample says which one it's nearer to.
import ./batch { Batch }
import ../numbers { NumberModel }
import ../range_coder { Coder, Odds, even_odds }
import ../summary { Summary, Thread, Time }

// A batch's times are all a whole number of ticks after the earliest, so a coarse clock's trailing
// zeros cost nothing. `period` is the usual number of ticks between one thread's samples.
pub data Cadence { tick: Int = 1, period: Int = 0 } where tick >= 1 and period >= 0

// The period is the median of about this many gaps.
const measured_gaps = 4096

pub fn Cadence.of(batch: Batch) -> Cadence {
  var tick = 0
  var gaps = List<Int>()
  var last_times = List<Time?>.filled(batch.threads.size, none)
  stride = batch.samples.size / measured_gaps + 1
  for at, sample in batch.samples {
    offset = sample.time - batch.samples[0].time
    if tick == 0 or (tick > 1 and offset % tick != 0) { tick = tick.gcd(offset) }
    if at % stride == 0 and last_times[sample.thread] is some(last) {
      gaps.push((sample.time - last).abs())
    }

    last_times[sample.thread] = sample.time
  }

  if tick == 0 { return Cadence {} }
  if gaps.is_empty() { return Cadence { tick } }
  gaps.sort()
  Cadence { tick, period: gaps[gaps.size / 2] / tick }
}

pub fn Cadence.code<C: Coder>(self, edit coder: C) -> Cadence {
  var numbers = NumberModel.new()
  tick = numbers.code(edit coder, @tick)
  coder.ensure(tick >= 1)
  Cadence { tick, period: numbers.code(edit coder, @period) }
}

// Apart from `earliest`, its times are in ticks, from 0 to `span`.
pub type TimeModel {
  cadence: Cadence,
  earliest: Time,
  span: Int,
  previous: Int,
  due_by_thread: List<Int>,
  was_due_odds: [Odds; 3],
  errors: [ErrorModel; 2],
}

pub fn TimeModel.new(cadence: Cadence, summary: Summary, threads: Size) -> TimeModel {
  TimeModel {
    cadence,
    earliest: summary.earliest,
    span: (summary.latest - summary.earliest) / cadence.tick,
    previous: 0,
    due_by_thread: List.filled(threads, 0),
    was_due_odds: [even_odds; 3],
    errors: [ErrorModel { sizes: NumberModel.new(), late_odds: even_odds }; 2],
  }
}

pub fn TimeModel.code<C: Coder>(edit self, edit coder: C, thread: Thread, time: Time) -> Time {
  ticks = if C.is_encoder { (time - @earliest) / @cadence.tick } else { 0 }
  due = @due_by_thread[thread]

  // A thread that's long overdue has been asleep, and its period says nothing.
  lateness = Int(@previous >= due) + Int(@previous - due > @cadence.period / 8)
  was_due = coder.bit(edit @was_due_odds[lateness], (ticks - due).abs() < (ticks - @previous).abs())
  predicted = if was_due { due } else { @previous }
  coded = @errors[Int(was_due)].code(edit coder, predicted, @span, ticks)

  @previous = coded
  @due_by_thread[thread] = coded + min(@cadence.period, @span - coded)
  @earliest + coded * @cadence.tick
}

type ErrorModel { sizes: NumberModel, late_odds: Odds }

fn ErrorModel.code<C: Coder>(
  edit self,
  edit coder: C,
  predicted: Int,
  span: Int,
  ticks: Int,
) -> Int {
  size = @sizes.code(edit coder, (ticks - predicted).abs())
  is_late = size > 0 and coder.bit(edit @late_odds, ticks > predicted)
  coder.ensure(size <= if is_late { span - predicted } else { predicted })
  if is_late { predicted + size } else { predicted - size }
}
