// A bound on the job's length, which lets the search for a default timeout rule out many at once.
//
// A shorter default can make a longer job, but in just one way: a drain that starts at another step
// may begin with more moved load. The best case leaves that load out wherever it's in doubt.
part of schedule

// If this is true, the job is late with a default of `shortest`, and with any that's longer.
pub fn is_late_from(
  backends: [Backend],
  settings: Settings,
  shortest: Timeout,
  window: Size,
) -> Bool {
  claim fails == any backend in backends { not can_spare(backends, backend) }
  claim if succeeds and result {
    every steps: Timeout {
      if steps >= shortest { is_late_with(steps, backends, settings, window) }
    }
  }

  shortened = settings.with_default(shortest)
  best = best_case(backends, shortened)
  prove every longer: Settings {
    every real: List<Drain> {
      if is_shorter(shortened, longer)
          and is_plan(backends, real, longer)
          and real.map(drain => drain.backend) == best.map(drain => drain.backend) {
        finish(best) <= finish(real)
      }
    }
  } by {
    if is_shorter(shortened, longer)
        and is_plan(backends, real, longer)
        and real.map(drain => drain.backend) == best.map(drain => drain.backend) {
      never_beaten(backends, best, real, shortened, longer, best.size)
    }
  }

  finish(best) > window
}

// Until the default cuts a drain short, a longer default changes nothing, so this is the plan
// itself. From then on, each drain begins with only the sessions that the file gives.
//
// This takes the same steps as `plan`, but has its own loop. It breaks `plan`'s claim that each
// drain begins with its load, and that claim should have no exception for a job that can't be run.
fn best_case(backends: [Backend], settings: Settings) -> List<Drain> {
  claim fails == any backend in backends { not can_spare(backends, backend) }
  claim if succeeds { result.map(drain => drain.backend) == drain_order(backends) }
  claim if succeeds { is_best_case(backends, result, settings) }

  require_spare_backend(backends)

  order = drain_order(backends)
  var drains = List<Drain>()
  for next in order {
    start = earliest_start(backends, drains, next, settings)
    sessions = if is_in_doubt(drains, start, settings) {
      next.sessions
    } else {
      load_at_start(backends, drains, next, start)
    }

    planned = Drain(next, sessions, start, settings)
    proof start_keeps_capacity(backends, drains, planned)
    drains.push(planned)
  }

  drains
}

fn is_in_doubt(drains: [Drain], at: Size, settings: Settings) -> Bool {
  claim result == is_in_doubt_spec(drains, at, settings)

  for drain in drains {
    if drain.drained <= at
        and drain.backend.timeout is :default
        and not drain.is_complete(settings) {
      return true
    }
  }

  false
}

// By this step the default has cut some drain short, so a longer one gives another plan.
spec fn is_in_doubt_spec(drains: [Drain], at: Size, settings: Settings) -> Bool {
  any drain in drains { drain.drained <= at and is_cut_short(drain, settings) }
}

// The default ended this drain above the cutoff, or before the minimum.
spec fn is_cut_short(drain: Drain, settings: Settings) -> Bool {
  drain.backend.timeout is :default
    and not settings.is_done(drain.curve, drain.drained - drain.start)
}

spec fn begins_at_best(
  backends: [Backend],
  drains: [Drain],
  turn: Int,
  settings: Settings,
) -> Bool {
  require 0 <= turn < drains.size

  if is_in_doubt_spec(drains[..turn], drains[turn].start, settings) {
    drains[turn].curve.sessions == drains[turn].backend.sessions
  } else {
    begins_with_its_load(backends, drains, turn)
  }
}

spec fn is_best_case(backends: [Backend], drains: [Drain], settings: Settings) -> Bool {
  every turn in 0..drains.size {
    starts_on_time(backends, drains, turn, settings)
      and drains[turn].follows(settings)
      and begins_at_best(backends, drains, turn, settings)
  }
}
