// The default timeout that makes the job fit a maintenance window. Times are counted in steps.
import parallel
import ./drain { Timing }
import ./pool { Backend }
import ./schedule { job_steps }
import ./timeout { Timeout }
import ./units { Count, StepLength, year }

const max_steps = 10_000

// The most steps that a job may take. Returns none unless `length` is above 0, and at most both
// 365d and 10,000 steps.
pub fn in_steps(length: Duration, step: StepLength) -> Size? {
  claim (result is not none) == (0s < length <= year and length.micros() <= 10_000 * step.micros())
  claim if result is some(steps) {
    steps * step.micros() <= length.micros() < (steps + 1) * step.micros()
  }

  if length <= 0s or length > year or length > step * max_steps { return none }
  length.micros() / step.micros()
}

// No default is in time. With the shortest that lasts the minimum, the job takes `steps`.
pub data TooLate { steps: Size }

// Returns `timing` if the job is in time with it, and otherwise with the longest default that is.
// It never chooses one that's shorter than the minimum.
pub fn fit(backends: [Backend], timing: Timing, window: Size) -> Timing {
  // The harm: the job runs past the window.
  claim if succeeds { job_steps(backends, result) <= window }

  // The harm: to save time, a backend is worked on while it's still in rotation.
  claim if succeeds and result != timing {
    result.default_timeout is some(chosen)
      and chosen * timing.step.micros() >= timing.min_drain.micros()
  }

  // A job that's in time is left alone, and a pool that can't spare a backend is refused for that.
  claim if job_steps(backends, timing) returns as_given {
    if as_given <= window {
      succeeds and result == timing
    } else {
      succeeds or fails TooLate { .. }
    }
  } else {
    fails schedule.CannotSpare(_)
  }

  // A default that's chosen is all that changes, and any longer one is late.
  claim if succeeds and result != timing {
    result.default_timeout is some(chosen)
      and result == timing.with_default(chosen)
      and is_allowed(chosen, timing)
      and every steps: Timeout {
        if steps > chosen and is_allowed(steps, timing) {
          if job_steps(backends, timing.with_default(steps)) returns length { length > window }
        }
      }
  }

  // The harm: I'm refused for time, though some default would have done.
  claim if fails TooLate { steps: reported } {
    reported == job_steps(backends, timing.with_default(timing.shortest_drain()))
      and every steps: Timeout {
        if is_allowed(steps, timing) {
          if job_steps(backends, timing.with_default(steps)) returns length { length > window }
        }
      }
  }

  if job_steps(backends, timing) <= window { return timing }

  longest = longest_worth_trying(backends, timing, window)
  chosen = longest_in_time(backends, timing, window, longest)
    else fail TooLate { steps: job_steps(backends, timing.with_default(timing.shortest_drain())) }
  timing.with_default(chosen)
}

// A shorter default can make a longer job, so this has to try each one, from `longest` down.
fn longest_in_time(backends: [Backend], timing: Timing, window: Size, longest: Count) -> Timeout? {
  claim if job_steps(backends, timing) succeeds { succeeds }
  claim if succeeds and result is some(chosen) {
    timing.lasts_minimum(chosen)
      and chosen <= longest
      and job_steps(backends, timing.with_default(chosen)) <= window
  }

  claim if succeeds {
    every steps: Timeout {
      if timing.lasts_minimum(steps) and (result else 0) < steps <= longest {
        if job_steps(backends, timing.with_default(steps)) returns length { length > window }
      }
    }
  }

  shortest = timing.shortest_drain()
  if longest < shortest { return none }

  defaults: List<Timeout> = List.filled_by(longest - shortest + 1, index => longest - index)
  prove every steps: Timeout {
    if shortest <= steps <= longest { defaults[longest - steps] == steps }
  }

  found = parallel.find_where(
    defaults,
    steps => job_steps(backends, timing.with_default(steps)) <= window,
  )

  defaults[try found]
}

spec fn is_allowed(steps: Timeout, timing: Timing) -> Bool {
  timing.lasts_minimum(steps) and is_short_enough(steps, timing)
}

// A default is never more than the one that was given, or than 365d if none was.
spec fn is_short_enough(steps: Timeout, timing: Timing) -> Bool {
  if timing.default_timeout is some(given) {
    steps <= given
  } else {
    steps * timing.step.micros() <= year.micros()
  }
}

// Any longer default is late. This can bisect, since a best case that's late rules out its own
// default and all longer ones.
fn longest_worth_trying(backends: [Backend], timing: Timing, window: Size) -> Size {
  claim if job_steps(backends, timing) succeeds { succeeds }
  claim if succeeds { result <= longest_allowed(timing) }
  claim if succeeds {
    every steps: Timeout {
      if result < steps <= longest_allowed(timing) {
        if job_steps(backends, timing.with_default(steps)) returns length { length > window }
      }
    }
  }

  var possible: Size = 0, late: Size = longest_allowed(timing) + 1
  while late - possible > 1 {
    invariant possible < late <= longest_allowed(timing) + 1

    // Nothing is known of `possible`, but from `late` on, every default is late.
    invariant every steps: Timeout {
      if late <= steps <= longest_allowed(timing) {
        if job_steps(backends, timing.with_default(steps)) returns length { length > window }
      }
    }

    // Short defaults are much quicker to plan, so this goes up by doubling.
    middle = min((possible + late) / 2, 2 * possible + 1)
    if schedule.is_late_from(backends, timing, middle, window) {
      late = middle
    } else {
      possible = middle
    }
  }

  possible
}

fn longest_allowed(timing: Timing) -> Timeout {
  claim every steps: Timeout { (steps <= result) == is_short_enough(steps, timing) }

  timing.default_timeout else year.micros() / timing.step.micros()
}
