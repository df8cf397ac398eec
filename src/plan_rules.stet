// The terms in which `plan` is claimed. None of this runs.
part of schedule

// ## Capacity

spec fn can_spare(backends: [Backend], backend: Backend) -> Bool {
  backends.size > 1 and demand(backends) <= full_capacity(backends) - backend.capacity
}

spec fn always_has_capacity(backends: [Backend], drains: [Drain]) -> Bool {
  every at: Size {
    demand(backends) <= full_capacity(backends) - capacity_out(drains, at)
  }
}

// A backend that the file gives as over its capacity gets no more than it had.
spec fn overloads_nobody(backends: [Backend], drains: [Drain]) -> Bool {
  every at: Size {
    every backend in backends {
      load.held(backends, drains, backend, at) <= max(backend.capacity, backend.sessions)
    }
  }
}

// ## Outages

spec fn stays_within_limit(backends: [Backend], drains: [Drain], settings: Settings) -> Bool {
  every at: Size { may_be_out(number_out_spec(drains, at), backends, settings) }
}

spec fn may_be_out(count: Int, backends: [Backend], settings: Settings) -> Bool {
  count < backends.size and if settings.max_out is some(most) { count <= most } else { true }
}

spec fn always_has_one_in_service(drains: [Drain]) -> Bool {
  every at: Size {
    any drain in drains { not drain.is_out_spec(at) }
  }
}

// ## Timeouts and the minimum

// This spells the timeouts out again, so that it doesn't share a slip with `is_overdue`.
spec fn none_outlasts_its_timeout(drains: [Drain], settings: Settings) -> Bool {
  every drain in drains {
    match drain.backend.timeout {
      :after(own) => drain.drained <= drain.start + own
      :default => if settings.default_timeout is some(steps) {
        drain.drained <= drain.start + steps
      } else {
        true
      }
      :unlimited => true
    }
  }
}

spec fn obeys_never(drains: [Drain], settings: Settings) -> Bool {
  every drain in drains {
    if drain.backend.timeout is :unlimited { drain.closed_spec() <= settings.cutoff }
  }
}

spec fn only_timeouts_cut_the_minimum(drains: [Drain], settings: Settings) -> Bool {
  every drain in drains {
    (drain.drained - drain.start) * settings.step.micros() >= settings.min_drain.micros()
      or settings.is_overdue(drain.backend, drain.drained - drain.start)
  }
}

// ## The order

// No backend waits behind one that it should go before, and ties keep the file's order.
spec fn is_in_drain_order(order: [Backend], backends: [Backend]) -> Bool {
  order.sorted((a, b) => goes_before(a, b))
    and keeps_ties(order, backends, (a, b) => goes_before(a, b))
}

spec fn goes_before(a: Backend, b: Backend) -> Bool {
  a.half_life > b.half_life or (a.half_life == b.half_life and a.sessions < b.sessions)
}

// ## Each drain

// A drain starts at the first step after the previous start at which it fits, and one more backend
// may be out.
spec fn starts_on_time(
  backends: [Backend],
  drains: [Drain],
  turn: Int,
  settings: Settings,
) -> Bool {
  require 0 <= turn < drains.size

  is_first_chance(backends, drains[..turn], drains[turn].backend, drains[turn].start, settings)
}

spec fn is_first_chance(
  backends: [Backend],
  earlier: [Drain],
  next: Backend,
  start: Size,
  settings: Settings,
) -> Bool {
  next_turn(earlier) <= start
    and may_start_spec(backends, earlier, next, start, settings)
    and every at: Size {
      if next_turn(earlier) <= at < start {
        not may_start_spec(backends, earlier, next, at, settings)
      }
    }
}

spec fn may_start_spec(
  backends: [Backend],
  earlier: [Drain],
  next: Backend,
  at: Size,
  settings: Settings,
) -> Bool {
  fits(backends, earlier, next, at)
    and may_be_out(number_out_spec(earlier, at) + 1, backends, settings)
}

spec fn next_turn(earlier: [Drain]) -> Int {
  if earlier.last() is some(previous) { previous.start + 1 } else { 0 }
}

// A drain begins with what its backend held a step earlier, or the file's count if it's the first.
spec fn begins_with_its_load(backends: [Backend], drains: [Drain], turn: Int) -> Bool {
  require 0 <= turn < drains.size

  drain = drains[turn]
  drain.curve.sessions == load_at_start_spec(backends, drains[..turn], drain.backend, drain.start)
}

spec fn load_at_start_spec(
  backends: [Backend],
  earlier: [Drain],
  next: Backend,
  start: Size,
) -> Int {
  load.held(backends, earlier, next, max(start - 1, 0))
}
