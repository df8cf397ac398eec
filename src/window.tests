import ./model
import ./samples { Samples, Scale, Small, backends_from }

// Some of these defaults are longer than any drain below, which ends within 32 steps.
const longest_tried = 40

fn simulated_steps(backends: [Backend], settings: Settings) -> Int? {
  (try model.simulate_job(backends, settings)).map(server => server.times()[2]).max()
}

// Compares the choice with a simulation of every default, for each window at which it could change.
fn expect_longest_in_time(backends: [Backend], settings: Settings) {
  as_given = simulated_steps(backends, settings) else {
    expect fit(backends, settings, 1) fails schedule.CannotSpare.too_little_capacity(_, _, _)
    return
  }

  shortest = model.shortest_timeout(settings)
  longest = settings.default_timeout else longest_tried
  lengths = List.filled_by(max(shortest, longest), index => {
    simulated_steps(backends, Settings { ..settings, default_timeout: index + 1 })
      else panic("a timeout doesn't make a job stick")
  })

  for window in Set.of(lengths.flat_map(length => [length - 1, length])) {
    if as_given <= window {
      expect fit(backends, settings, window) == settings
    } else if lengths[..longest].find_last_where(length => length <= window) is some(index)
        and index + 1 >= shortest {
      expect fit(backends, settings, window) == Settings { ..settings, default_timeout: index + 1 }
    } else {
      expect fit(backends, settings, window) fails TooLate { steps }
        and steps == lengths[shortest - 1]
    }
  }
}

test "the default is the longest with which the simulated job is in time" (
  samples: Samples<2, 7, 8>,
  maintenance: Small,
  cutoff: Small,
  max_out: Small?,
  given: Small?,
  min_drain: Small?,
) {
  backends =
    backends_from(samples, half_life: number => number * 30s, sessions: Scale { least: 0, gap: 12 })
  expect_longest_in_time(backends, Settings {
    step: 1m,
    maintenance: (maintenance - 1) * 1m,
    cutoff,
    max_out,
    default_timeout: given.map(steps => steps * 3),
    min_drain: (min_drain else 0) * 150s,
  })
}

test "the longest default is found even though a shorter one is late" {
  backends = [
    Backend { name: "a", capacity: 100, sessions: 50, half_life: 4m },
    Backend { name: "b", capacity: 100, sessions: 20, half_life: 2m },
    Backend { name: "c", capacity: 100, sessions: 55, half_life: 3m },
    Backend { name: "d", capacity: 100, sessions: 60, half_life: 3m },
    Backend { name: "e", capacity: 100, sessions: 35, half_life: 2m },
  ]
  settings = Settings { step: 1m, maintenance: 5m, cutoff: 1 }
  expect job_steps(backends, settings.with_default(19)) > 60
  expect fit(backends, settings, 60).default_timeout == 20
  expect_longest_in_time(backends, settings)
}

// A default of 3 steps cuts b's drain short of the minimum, though it's down to the cutoff by then.
test "a late default that cuts only extra time doesn't rule out the longer ones" {
  backends = [
    Backend { name: "a", capacity: 100, sessions: 20, half_life: 4m, timeout: :unlimited },
    Backend { name: "b", capacity: 100, sessions: 10, half_life: 3m },
    Backend { name: "c", capacity: 100, sessions: 40, half_life: 3m },
    Backend { name: "d", capacity: 100, sessions: 0, half_life: 2m, timeout: :unlimited },
  ]
  settings = Settings { step: 1m, maintenance: 0s, cutoff: 10, min_drain: 4m }
  expect job_steps(backends, settings.with_default(3)) > 9
  expect fit(backends, settings, 9).default_timeout == 7
  expect_longest_in_time(backends, settings)
}

test "a default may be as long as the window" {
  backends = [
    Backend { name: "slow", capacity: 100, sessions: 50, half_life: 1h },
    Backend { name: "b", capacity: 100, sessions: 0, half_life: 1s },
    Backend { name: "c", capacity: 100, sessions: 0, half_life: 1s },
  ]
  expect fit(backends, Settings { step: 1m, maintenance: 0s, cutoff: 1 }, 9).default_timeout == 9
}
