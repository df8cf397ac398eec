// The default timeout that makes the job fit a maintenance window. Times are counted in steps.
import ./decay { StepLength }
import ./drain { Timing }
import ./pool { Backend, year }
import ./schedule
import ./timeout { Timeout }

const max_steps = 10_000

// The most steps that a job may take. Returns none unless `length` is above 0, and at most both
// 365d and 10,000 steps.
pub fn in_steps(length: Duration, step: StepLength) -> Size? {
  claim (result is not none) == (0s < length <= year and length.micros() <= 10_000 * step.micros())
  claim if result is some(steps) {
    steps * step.micros() <= length.micros() < (steps + 1) * step.micros()
  }

  if length <= 0s or length > year or length > step * max_steps { return none }
  length.micros() / step.micros()
}

// No default is in time. With a default of one step, the job takes `steps`.
pub data TooLate { steps: Size }

// Returns `timing` if the job is in time with it, and otherwise with the longest default that is.
pub fn fit(backends: [Backend], timing: Timing, window: Size) -> Timing {
  if job_steps(backends, timing) <= window { return timing }

  // A default that's longer than the window either changes nothing, or makes the job late.
  longest = min(longest_allowed(timing), window)

  // A shorter default can make a longer job, so each has to be tried.
  for steps in reverse 1..longest + 1 {
    shortened = with_default(timing, steps)
    if job_steps(backends, shortened) <= window { return shortened }
  }

  fail TooLate { steps: job_steps(backends, with_default(timing, 1)) }
}

fn longest_allowed(timing: Timing) -> Timeout {
  timing.default_timeout else year.micros() / timing.step.micros()
}

fn with_default(timing: Timing, steps: Timeout) -> Timing {
  Timing { ..timing, default_timeout: steps }
}

fn job_steps(backends: [Backend], timing: Timing) -> Size {
  schedule.finish(schedule.plan(backends, timing))
}
