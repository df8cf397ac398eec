// The default timeout that makes the job fit a maintenance window. Times are counted in steps.
//
// The search has two stages. `longest_worth_trying` rules out the long defaults cheaply, by their
// best cases, and `longest_in_time` then plans the job with each of the rest, longest first.
import parallel
import ./drain { Settings }
import ./pool { Backend }
import ./schedule { is_late_with, job_steps }
import ./timeout { Timeout }
import ./units { Count, StepLength, year }

const max_steps = 10_000

// The most steps that a job may take. Returns none unless `length` is above 0, and at most both
// 365d and 10,000 steps.
pub fn to_window(length: Duration, step: StepLength) -> Size? {
  claim (result is not none) == (0s < length <= year and length.micros() <= 10_000 * step.micros())
  claim if result is some(steps) { units.is_rounded_down(steps, length, step) }

  if length <= 0s or length > year or length > step * max_steps { return none }
  units.steps_within(length, step)
}

// No default is in time. With the shortest that lasts the minimum, the job takes `steps`.
pub data TooLate { steps: Size }

// Returns `settings` if the job is in time with it, and otherwise with the longest default that is.
// It never chooses one that's shorter than the minimum.
pub fn fit(backends: [Backend], settings: Settings, window: Size) -> Settings {
  // The harm: the job runs past the window.
  claim if succeeds { job_steps(backends, result) <= window }

  // The harm: to save time, a backend is worked on while it's still in rotation.
  claim if succeeds and result != settings {
    result.default_timeout is some(chosen)
      and chosen * settings.step.micros() >= settings.min_drain.micros()
  }

  // A job that's in time is left alone, and a pool that can't spare a backend is refused for that.
  claim if job_steps(backends, settings) returns as_given {
    if as_given <= window {
      succeeds and result == settings
    } else {
      succeeds or fails TooLate { .. }
    }
  } else {
    fails schedule.CannotSpare(_)
  }

  // A default that's chosen is all that changes, and any longer one is late.
  claim if succeeds and result != settings {
    result.default_timeout is some(chosen)
      and result == settings.with_default(chosen)
      and is_allowed(chosen, settings)
      and every steps: Timeout {
        if steps > chosen and is_allowed(steps, settings) {
          is_late_with(steps, backends, settings, window)
        }
      }
  }

  // The harm: I'm refused for time, though some default would have done.
  claim if fails TooLate { steps: reported } {
    reported == job_steps(backends, settings.with_default(settings.shortest_drain()))
      and every steps: Timeout {
        if is_allowed(steps, settings) { is_late_with(steps, backends, settings, window) }
      }
  }

  if job_steps(backends, settings) <= window { return settings }

  longest = longest_worth_trying(backends, settings, window)
  chosen = longest_in_time(backends, settings, window, longest) else fail TooLate {
    steps: job_steps(backends, settings.with_default(settings.shortest_drain())),
  }

  settings.with_default(chosen)
}

// Any longer default is late. This can bisect, since a best case that's late rules out its own
// default and all longer ones.
fn longest_worth_trying(backends: [Backend], settings: Settings, window: Size) -> Size {
  claim if job_steps(backends, settings) succeeds { succeeds }
  claim if succeeds { result <= longest_allowed(settings) }
  claim if succeeds {
    all_late(result + 1, longest_allowed(settings), backends, settings, window)
  }

  var possible: Size = 0, late: Size = longest_allowed(settings) + 1
  while late - possible > 1 {
    invariant possible < late <= longest_allowed(settings) + 1

    // Nothing is known of `possible`, but from `late` on, every default is late.
    invariant all_late(late, longest_allowed(settings), backends, settings, window)

    // Short defaults are much quicker to plan, so this goes up by doubling.
    middle = min((possible + late) / 2, 2 * possible + 1)
    if schedule.is_late_from(backends, settings, middle, window) {
      late = middle
    } else {
      possible = middle
    }
  }

  possible
}

// A shorter default can make a longer job, so this has to try each one, from `longest` down.
fn longest_in_time(
  backends: [Backend],
  settings: Settings,
  window: Size,
  longest: Count,
) -> Timeout? {
  claim if job_steps(backends, settings) succeeds { succeeds }
  claim if succeeds and result is some(chosen) {
    settings.lasts_minimum(chosen)
      and chosen <= longest
      and job_steps(backends, settings.with_default(chosen)) <= window
  }

  claim if succeeds {
    all_late(
      max(settings.shortest_drain(), (result else 0) + 1),
      longest,
      backends,
      settings,
      window,
    )
  }

  shortest = settings.shortest_drain()
  if longest < shortest { return none }

  defaults: List<Timeout> = List.filled_by(longest - shortest + 1, index => longest - index)
  prove every steps: Timeout {
    if shortest <= steps <= longest { defaults[longest - steps] == steps }
  }

  found = parallel.find_where(
    defaults,
    steps => job_steps(backends, settings.with_default(steps)) <= window,
  )

  defaults[try found]
}

fn longest_allowed(settings: Settings) -> Timeout {
  claim every steps: Timeout {
    is_allowed(steps, settings) == (settings.shortest_drain() <= steps <= result)
  }

  // That says little if the minimum leaves no default, but the limit is exact then too.
  claim every steps: Timeout { (steps <= result) == is_short_enough(steps, settings) }

  settings.default_timeout else units.steps_within(year, settings.step)
}

// The job is late with each default from `first` to `last` steps.
spec fn all_late(
  first: Int,
  last: Int,
  backends: [Backend],
  settings: Settings,
  window: Size,
) -> Bool {
  every steps: Timeout {
    if first <= steps <= last { is_late_with(steps, backends, settings, window) }
  }
}

// The defaults that may be chosen.
spec fn is_allowed(steps: Timeout, settings: Settings) -> Bool {
  settings.lasts_minimum(steps) and is_short_enough(steps, settings)
}

// A default is never more than the one that was given, or than 365d if none was.
spec fn is_short_enough(steps: Timeout, settings: Settings) -> Bool {
  if settings.default_timeout is some(given) {
    steps <= given
  } else {
    steps * settings.step.micros() <= year.micros()
  }
}
