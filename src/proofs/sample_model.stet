// What coding a sample does on either side: how it advances the cursors, and what the model learns.
part of sample_model

pub spec data Coding { model: SampleModel, threads: Cursor, shapes: Cursor, digits: Cursor }

pub spec fn Coding.of<C: Coder>(
  model: SampleModel,
  coders: Coders<C>,
  streams: Coders<List<u8>>,
) -> Coding {
  Coding {
    model,
    threads: coders.threads.cursor(streams.threads),
    shapes: coders.shapes.cursor(streams.shapes),
    digits: coders.digits.cursor(streams.digits),
  }
}

pub spec fn Coding.is_valid(self) -> Bool {
  @threads.is_valid() and @shapes.is_valid() and @digits.is_valid()
}

spec fn Coding.spoiled(self) -> Coding { Coding { ..self, threads: lost() } }

pub spec fn Coding.after_run(self, cadence: Cadence, run: Run, count: Int) -> Coding {
  claim if result.is_valid() { @is_valid() }

  if count <= 0 { return self }
  if count > min(run.threads.size, min(run.times.size, run.returns.size)) { return @spoiled() }
  last = Sample {
    thread: run.threads[count - 1],
    time: run.times[count - 1],
    returns: run.returns[count - 1],
  }

  @after_run(cadence, run, count - 1).after_sample(cadence, last)
}

proof fn reads_earlier_samples(
  start: Coding,
  cadence: Cadence,
  run: Run,
  earlier: Int,
  count: Int,
) {
  require 0 <= earlier <= count
  claim if start.after_run(cadence, run, count).is_valid() {
    start.after_run(cadence, run, earlier).is_valid()
  }
}

spec fn Coding.after_sample(self, cadence: Cadence, sample: Sample) -> Coding {
  opaque

  claim if result.is_valid() { @is_valid() }

  var next = @after_thread(sample.thread).after_time(cadence, sample.thread, sample.time)
  next.threads = next.model.returns.advance(next.threads, sample.returns)
  next.model.returns = next.model.returns.after(sample.returns)
  next
}

spec fn Coding.after_thread(self, thread: Thread) -> Coding {
  opaque

  claim if result.is_valid() { @is_valid() }

  var model = @model
  known = model.threads.size - 1
  if model.last_thread > known or (thread == known and known == u32.max_value()) {
    return @spoiled()
  }

  is_follower = thread == model.threads[model.last_thread].follower
  var cursor = @threads.after_bit(model.follower_odds, is_follower)
  model.follower_odds = model.follower_odds.after(is_follower)
  if not is_follower {
    if thread > known or known > u32.max_value() { return @spoiled() }
    group = u8(thread % thread_groups)
    cursor = model.groups.advance(cursor, group)
    model.groups = model.groups.after(group)
    if known >= thread_groups {
      is_latest = thread == model.latest_in_group[group]
      cursor = cursor.after_bit(model.latest_odds, is_latest)
      model.latest_odds = model.latest_odds.after(is_latest)
      if not is_latest {
        cursor = cursor.after_raw(u32(known / thread_groups).bit_width(), thread / thread_groups)
      }
    }

    model.latest_in_group[group] = thread
    model.threads[model.last_thread].follower = thread
  }

  if thread == known {
    model.threads[thread].follower = u32(known + 1)
    model.threads += [ThreadHistory { last_time: model.last_time, follower: 0 }]
  }

  model.last_thread = thread
  Coding { ..self, model, threads: cursor }
}

spec fn Coding.after_time(self, cadence: Cadence, thread: Thread, time: Time) -> Coding {
  opaque

  claim if result.is_valid() { @is_valid() }

  var model = @model
  if thread >= model.threads.size or not model.can_encode(cadence, [time]) { return @spoiled() }
  (shape, ticks) = model.error_for(cadence, thread, time)
  noise_bits = 4 * Int(shape % 16)
  digit = u8(ticks >> noise_bits)
  shapes = model.shapes.advance(@shapes, shape)
  digits = after_low_bits(model.first_digits[shape].advance(@digits, digit), noise_bits, ticks)
  model.shapes = model.shapes.after(shape)
  model.first_digits[shape] = model.first_digits[shape].after(digit)
  model.threads[thread].last_time = time
  model.last_time = time
  Coding { ..self, model, shapes, digits }
}

spec fn SampleModel.error_for(self, cadence: Cadence, thread: Thread, time: Time) -> (u8, u64) {
  require thread < @threads.size

  error_of(
    u64(time),
    u64(@last_time),
    u64(@threads[thread].last_time + cadence.period),
    u64(cadence.tick),
  )
}

spec fn after_low_bits(cursor: Cursor, width: Int, value: u64) -> Cursor {
  opaque

  require 0 <= width <= 60
  claim if result.is_valid() { cursor.is_valid() }

  bits = value & ((u64(1) <<% width) -% 1)
  after_high = if width > 32 { cursor.after_raw(width - 32, u32(bits >> 32)) } else { cursor }
  after_high.after_raw(min(width, 32), u32.wrap(bits))
}

proof fn splits_word(word: u64, width: Int) {
  require 0 <= width <= 60

  spec bits = word & ((u64(1) <<% width) -% 1)
  claim ((word >> width) <<% width) | bits == word
  claim width > 32 or bits >> 32 == 0
  claim ((bits >> 32) <<% 32) | u64(u32.wrap(bits)) == bits
}

proof fn subtracts(a: Int, b: Int, tick: Int) {
  require tick >= 0
  claim if is_multiple(a, tick) and is_multiple(b, tick) {
    is_multiple(a - b, tick) and is_multiple(b - a, tick)
  }
}

proof fn divides_in_turn(number: Int, coarse: Int, fine: Int) {
  require coarse >= 0, fine >= 0

  about is_multiple(number, coarse), is_multiple(coarse, fine)
  claim if is_multiple(number, coarse) and is_multiple(coarse, fine) { is_multiple(number, fine) }
}

pub proof fn finer_tick_fits(
  model: SampleModel,
  coarse: Cadence,
  fine: Cadence,
  origin: Time,
  time: Time,
) {
  require model.is_on_tick(coarse, origin), is_multiple(coarse.tick, fine.tick)
  require time == origin or is_multiple(time - origin, fine.tick)
  claim model.is_on_tick(fine, time)
}
