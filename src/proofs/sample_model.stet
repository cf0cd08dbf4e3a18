// Why a sample is read back as it was written.
part of sample_model

proof fn subtracts(a: Int, b: Int, tick: Int) {
  require tick >= 0
  claim if is_multiple(a, tick) and is_multiple(b, tick) {
    is_multiple(a - b, tick) and is_multiple(b - a, tick)
  }

  if tick > 0 and a % tick == 0 and b % tick == 0 {
    prove a - b == (a / tick - b / tick) * tick
    prove b - a == (b / tick - a / tick) * tick
  }
}

proof fn divides_in_turn(number: Int, coarse: Int, fine: Int) {
  require coarse >= 0, fine >= 0

  about is_multiple(number, coarse), is_multiple(coarse, fine)
  claim if is_multiple(number, coarse) and is_multiple(coarse, fine) { is_multiple(number, fine) }

  if coarse > 0 and fine > 0 and number % coarse == 0 and coarse % fine == 0 {
    prove number == number / coarse * (coarse / fine) * fine
  }
}

pub proof fn finer_tick_fits(
  model: SampleModel,
  coarse: Cadence,
  fine: Cadence,
  origin: Time,
  time: Time,
) {
  require model.is_on_tick(coarse, origin), is_multiple(coarse.tick, fine.tick)
  require time == origin or is_multiple(time - origin, fine.tick)
  claim model.is_on_tick(fine, time)

  prove is_multiple(0, fine.tick)

  subtracts(0, time - origin, fine.tick)
  subtracts(origin - model.last_time, origin - time, fine.tick)
  prove every history in model.threads { is_multiple(time - history.last_time, fine.tick) } by {
    subtracts(origin - history.last_time, origin - time, fine.tick)
  }
}
