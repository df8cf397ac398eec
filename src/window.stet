// The default timeout that makes the job fit a maintenance window. Times are counted in steps.
import parallel
import ./decay { StepLength }
import ./drain { Timing }
import ./pool { Backend, year }
import ./schedule { job_steps }
import ./timeout { Timeout }

const max_steps = 10_000

// The most steps that a job may take. Returns none unless `length` is above 0, and at most both
// 365d and 10,000 steps.
pub fn in_steps(length: Duration, step: StepLength) -> Size? {
  claim (result is not none) == (0s < length <= year and length.micros() <= 10_000 * step.micros())
  claim if result is some(steps) {
    steps * step.micros() <= length.micros() < (steps + 1) * step.micros()
  }

  if length <= 0s or length > year or length > step * max_steps { return none }
  length.micros() / step.micros()
}

// No default is in time. With a default of one step, the job takes `steps`.
pub data TooLate { steps: Size }

// Returns `timing` if the job is in time with it, and otherwise with the longest default that is.
pub fn fit(backends: [Backend], timing: Timing, window: Size) -> Timing {
  if job_steps(backends, timing) <= window { return timing }

  // A shorter default can make a longer job, so each that's left has to be tried.
  longest = longest_worth_trying(backends, timing, window)
  defaults: List<Timeout> = List.filled_by(longest, index => longest - index)
  found = parallel.find_where(
    defaults,
    steps => job_steps(backends, timing.with_default(steps)) <= window,
  ) else fail TooLate { steps: job_steps(backends, timing.with_default(1)) }
  timing.with_default(defaults[found])
}

// Any longer default is late. This can bisect, since a best case that's late rules out its own
// default and all longer ones.
fn longest_worth_trying(backends: [Backend], timing: Timing, window: Size) -> Size {
  var possible: Size = 0, late: Size = longest_allowed(timing) + 1
  while late - possible > 1 {
    // Short defaults are much quicker to plan, so this goes up by doubling.
    middle = min((possible + late) / 2, 2 * possible + 1)
    if schedule.best_finish(backends, timing, middle) <= window {
      possible = middle
    } else {
      late = middle
    }
  }

  possible
}

fn longest_allowed(timing: Timing) -> Timeout {
  timing.default_timeout else year.micros() / timing.step.micros()
}
