// Why no plan with a longer default beats the best case. The two are compared drain by drain.
part of schedule

spec fn is_plan(backends: [Backend], drains: [Drain], settings: Settings) -> Bool {
  every turn in 0..drains.size {
    starts_on_time(backends, drains, turn, settings)
      and drains[turn].follows(settings)
      and begins_with_its_load(backends, drains, turn)
  }
}

// The settings differ only in that `longer` has the longer default.
spec fn is_shorter(settings: Settings, longer: Settings) -> Bool {
  settings.default_timeout is some(short)
    and longer.default_timeout is some(long)
    and short <= long
    and settings.step == longer.step
    and settings.maintenance == longer.maintenance
    and settings.cutoff == longer.cutoff
    and settings.min_drain == longer.min_drain
    and settings.max_out == longer.max_out
}

// The same backend, at no later times and with no more sessions.
spec fn is_ahead(best: Drain, real: Drain) -> Bool {
  best.backend == real.backend
    and best.start <= real.start
    and best.drained <= real.drained
    and best.back <= real.back
    and best.curve.sessions <= real.curve.sessions
    and best.curve.half_life == real.curve.half_life
    and best.curve.step == real.curve.step
}

// The two are the same drain, unless the default cuts the best case's short.
spec fn is_level(best: Drain, real: Drain, settings: Settings) -> Bool {
  best.start == real.start
    and best.curve == real.curve
    and (is_cut_short(best, settings) or (best.drained == real.drained and best.back == real.back))
}

// Each of the best case's drains is ahead of the plan's, and level with it if it isn't in doubt.
spec fn keeps_pace(best: [Drain], real: [Drain], turn: Int, settings: Settings) -> Bool {
  require 0 <= turn < best.size, turn < real.size

  is_ahead(best[turn], real[turn])
    and (is_in_doubt_spec(best[..turn], best[turn].start, settings)
      or is_level(best[turn], real[turn], settings))
}

proof fn never_beaten(
  backends: [Backend],
  best: [Drain],
  real: [Drain],
  settings: Settings,
  longer: Settings,
  count: Int,
) {
  require is_shorter(settings, longer),
    is_best_case(backends, best, settings),
    is_plan(backends, real, longer)
  require best.map(drain => drain.backend) == real.map(drain => drain.backend)
  require 0 <= count <= best.size

  decreases count

  claim every turn in 0..count { keeps_pace(best, real, turn, settings) }
  claim every turn in 0..count {
    best[turn].start < next_turn(best[..count]) and real[turn].start < next_turn(real[..count])
  }

  if count > 0 {
    turn = count - 1
    never_beaten(backends, best, real, settings, longer, turn)
    starts_no_later(
      backends,
      best[..turn],
      real[..turn],
      best[turn].backend,
      best[turn].start,
      real[turn].start,
      settings,
      longer,
    )
    if not is_in_doubt_spec(best[..turn], best[turn].start, settings) {
      starts_level(
        backends,
        best[..turn],
        real[..turn],
        best[turn].backend,
        best[turn].start,
        real[turn].start,
        settings,
        longer,
      )
    }

    ends_no_later(best[turn], real[turn], settings, longer)
  }
}

proof fn starts_no_later(
  backends: [Backend],
  best: [Drain],
  real: [Drain],
  next: Backend,
  best_start: Size,
  real_start: Size,
  settings: Settings,
  longer: Settings,
) {
  require settings.max_out == longer.max_out, best.size == real.size
  require every turn in 0..best.size {
    is_ahead(best[turn], real[turn]) and real[turn].start < next_turn(real)
  }

  require is_first_chance(backends, best, next, best_start, settings)
  require is_first_chance(backends, real, next, real_start, longer)

  claim best_start <= real_start

  less_is_out(best, real, real_start)

  // The best case could start when the plan does, and it takes its first chance.
  prove next_turn(best) <= real_start and may_start_spec(backends, best, next, real_start, settings)
}

proof fn less_is_out(best: [Drain], real: [Drain], at: Size) {
  require best.size == real.size
  require every turn in 0..best.size { is_ahead(best[turn], real[turn]) and real[turn].start <= at }

  decreases best.size

  claim lingering_total_spec(best, at) <= lingering_total_spec(real, at)
  claim capacity_out(best, at) <= capacity_out(real, at)
  claim number_out_spec(best, at) <= number_out_spec(real, at)

  if best.size > 0 {
    last = best.size - 1
    less_is_out(best[..last], real[..last], at)
    decay.fewer_stay_fewer(best[last].curve, real[last].curve, at - real[last].start)
    decay.count_never_rises(best[last].curve, at - real[last].start, at - best[last].start)
  }
}

proof fn starts_level(
  backends: [Backend],
  best: [Drain],
  real: [Drain],
  next: Backend,
  best_start: Size,
  real_start: Size,
  settings: Settings,
  longer: Settings,
) {
  require settings.max_out == longer.max_out, best.size == real.size, best_start <= real_start
  require every turn in 0..best.size {
    is_ahead(best[turn], real[turn]) and is_level(best[turn], real[turn], settings)
  }

  require not is_in_doubt_spec(best, best_start, settings)
  require is_first_chance(backends, best, next, best_start, settings)
  require is_first_chance(backends, real, next, real_start, longer)

  claim best_start == real_start
  claim load_at_start_spec(backends, best, next, best_start)
    == load_at_start_spec(backends, real, next, real_start)

  same_is_out(backends, best, real, best_start, settings)
  same_is_out(backends, best, real, max(best_start - 1, 0), settings)

  // So far the two are alike, so the plan could start when the best case does.
  prove next_turn(real) <= best_start and may_start_spec(backends, real, next, best_start, longer)
}

proof fn same_is_out(
  backends: [Backend],
  best: [Drain],
  real: [Drain],
  at: Size,
  settings: Settings,
) {
  require best.size == real.size, not is_in_doubt_spec(best, at, settings)
  require every turn in 0..best.size {
    is_ahead(best[turn], real[turn]) and is_level(best[turn], real[turn], settings)
  }

  decreases best.size

  claim lingering_total_spec(best, at) == lingering_total_spec(real, at)
  claim capacity_out(best, at) == capacity_out(real, at)
  claim number_out_spec(best, at) == number_out_spec(real, at)
  claim load.moved_load_spec(best, at) == load.moved_load_spec(real, at)
  claim load.spare_in_service(backends, best, at) == load.spare_in_service(backends, real, at)

  if best.size > 0 {
    last = best.size - 1
    same_is_out(backends, best[..last], real[..last], at, settings)
    prove best[last].is_out_spec(at) == real[last].is_out_spec(at)
  }
}

proof fn ends_no_later(best: Drain, real: Drain, settings: Settings, longer: Settings) {
  require is_shorter(settings, longer), best.follows(settings), real.follows(longer)
  require best.backend == real.backend,
    best.start <= real.start,
    best.curve.sessions <= real.curve.sessions

  claim is_ahead(best, real)
  claim if best.start == real.start and best.curve.sessions == real.curve.sessions {
    is_level(best, real, settings)
  }

  best_length = best.drained - best.start
  real_length = real.drained - real.start
  decay.fewer_stay_fewer(best.curve, real.curve, real_length)
  if real_length < best_length {
    decay.count_never_rises(best.curve, real_length, best_length - 1)
  }

  if best_length < real_length {
    decay.count_never_rises(real.curve, best_length, real_length - 1)
  }

  prove best.back - best.drained == real.back - real.drained
}
