// Jobs whose schedule and picture are read back, and compared with the slow model's.
import server/scenarios { read_file, run_command }
import ../drain { Settings }
import ../main { with_tool }
import ../model
import ../pool { Backend }
import ../samples { Samples, Small, backends_from, example }
import ./comparison { expect_simulated_job, short_timeout }

test "the schedule and the saved picture show the simulated job" (
  samples: Samples<2, 6, 8>,
  step: Small,
  maintenance: Small,
  cutoff: Small,
  max_out: Small?,
  default_timeout: Small?,
  min_drain: Small?,
) with scenarios {
  backends = backends_from(samples, half_life: number => number * 12.5s)
  settings = Settings {
    step: step * 7s,
    maintenance: (maintenance - 1) * 10s,
    cutoff,
    max_out,
    default_timeout,
    min_drain: (min_drain else 0) * 25s,
  }

  expect_simulated_job(backends, settings)

  // Many of those are refused for a timeout below the minimum, so try them with it raised.
  if short_timeout(backends, settings) is none { return }
  shortest = model.shortest_timeout(settings)
  raised = backends.map(backend => {
    :after(steps) = backend.timeout else return backend
    Backend { ..backend, timeout: :after(max(steps, shortest)) }
  })

  expect_simulated_job(raised, Settings {
    ..settings,
    default_timeout: settings.default_timeout.map(steps => max(steps, shortest)),
  })
}

// The drains take 7 or 8 steps and never overlap, so these jobs have 899 to 902 steps, and so on.
test "around 900 steps, a column goes from showing one step to the peak of several" with scenarios {
  backends = [
    Backend { name: "a", capacity: 16, sessions: 8, half_life: 1s },
    Backend { name: "b", capacity: 16, sessions: 8, half_life: each(1s, 1.25s) },
  ]
  maintenance = each(446s, 447s, 896s, 897s, 1400s)
  expect_simulated_job(backends, Settings { step: 1s, maintenance, cutoff: 1 })
}

test "in a long job with overlapping drains, each column shows its peak" with scenarios {
  backends = [
    Backend { name: "slow", capacity: 900, sessions: 700, half_life: 2m },
    Backend { name: "spike", capacity: 400, sessions: 10, half_life: 300ms },
    Backend { name: "over", capacity: 100, sessions: 130, half_life: 20s },
    Backend { name: "idle", capacity: 700, sessions: 0, half_life: 1m },
    Backend { name: "middling", capacity: 800, sessions: 300, half_life: 45s },
  ]
  expect_simulated_job(backends, Settings {
    step: 1s,
    maintenance: each(0s, 1s, 500s),
    cutoff: 2,
    default_timeout: each(none, 100),
  })
}

test "in a long job, the strips and the bars cover the extra time" with scenarios {
  backends = [
    Backend { name: "slow", capacity: 900, sessions: 700, half_life: 3m },
    Backend { name: "quick", capacity: 400, sessions: 300, half_life: 40s },
    Backend { name: "cut", capacity: 500, sessions: 90, half_life: 1m, timeout: :after(300) },
    Backend { name: "idle", capacity: 700, sessions: 0, half_life: 1m },
  ]
  expect_simulated_job(backends, Settings { step: 1s, maintenance: 2m, cutoff: 100, min_drain: 5m })
}

test "a long job's picture says that it shows peaks, and over how long" with scenarios {
  (options, length) = each(("--step 1s", "10s"), ("--step 45s --maintenance 6h", "1m 30s"))
  with_tool(() => {
    expect run_command("- {options}", input: example).exit_code == 0
    saved = read_file("drain.svg") else panic("there's no picture")
    expect saved.contains(">Each column shows the highest load in {length}.<")
  })
}
