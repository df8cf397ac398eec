import ./drain { Settings }
import ./samples { Sample, Samples, Scale, UpTo, backends_from }

test "a strip cools as it drains, is idle in maintenance, and heats up while another is out" {
  backends = ["a", "b"].map(name => Backend { name, capacity: 16, sessions: 8, half_life: 1m })
  drains = schedule.plan(backends, Settings { step: 1m, maintenance: 1m, cutoff: 1 })
  expect levels(backends, drains, 1)
    == [[50, 25, 13, 0, 100, 100, 100, 100, 100], [100, 100, 100, 100, 100, 50, 25, 13, 0]]
  expect levels(backends, drains, 2) == [[50, 13, 100, 100, 100], [100, 100, 100, 25, 0]]
}

// Adds one idle backend and one overloaded one, and enough capacity to spare any of them.
fn pool_of(samples: [Sample<9>]) -> List<Backend> {
  drawn = backends_from(
    samples,
    half_life: number => number * 1m,
    capacity: Scale { least: 100, gap: 10 },
    sessions: Scale { least: 11, gap: 11 },
  )

  drawn.map(backend => Backend { ..backend, timeout: :default }) + [
    Backend { name: "idle", capacity: 200, sessions: 0, half_life: 1m },
    Backend { name: "over", capacity: 50, sessions: 60, half_life: 2m },
    Backend { name: "spare", capacity: 220, sessions: 5, half_life: 3m },
  ]
}

test "a wide column is the peak of its steps" (
  samples: Samples<0, 8, 9>,
  width: UpTo<9>,
  maintenance: UpTo<9>,
) {
  backends = pool_of(samples)
  drains = schedule.plan(backends, Settings { step: 1m, maintenance: maintenance * 1m, cutoff: 1 })
  peaks = levels(backends, drains, 1)
    .map(row => row.chunks(width).map(steps => steps.max() else panic("a chunk has steps")))
  expect levels(backends, drains, width) == peaks
}

test "no strip overheats unless it began that way, or warms while it's out" (
  samples: Samples<0, 8, 9>,
) {
  backends = pool_of(samples)
  drains = schedule.plan(backends, Settings { step: 1m, maintenance: 2m, cutoff: 1 })
  for index, row in levels(backends, drains, 1) {
    drain = drains[index]
    expect drain.backend.name == "over" or not row.has(heat.overloaded)
    for at in max(drain.start, 1)..drain.back { expect row[at] <= row[at - 1] }
  }
}
