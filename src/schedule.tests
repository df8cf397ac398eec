import ./units { Count, HalfLife, PositiveCount }

const each_minute = Settings { step: 1m, maintenance: 0s, cutoff: 1 }

fn backend(name: Str, capacity: PositiveCount, sessions: Count, half_life: HalfLife) -> Backend {
  Backend { name, capacity, sessions, half_life }
}

// Each drain as "name sessions start-drained-back".
fn outline(drains: [Drain]) -> List<Text> {
  drains.map(d => "{d.backend.name} {d.curve.sessions} {d.start}-{d.drained}-{d.back}")
}

test "a drain waits for lingering sessions to fit, or for a backend to return" {
  backends = ["a", "b", "c"].map(name => backend(name, 100, 30, 1m))

  // With two backends out, 10 lingering sessions fit, and a is down to 8 after two minutes.
  expect outline(plan(backends, each_minute)) == ["a 30 0-5-5", "b 45 2-8-8", "c 90 5-12-12"]
}

test "a pool that can only just spare a backend drains one after another" {
  backends = [backend("a", 16, 8, 1m), backend("b", 16, 8, 1m)]
  drains = plan(backends, Settings { ..each_minute, maintenance: 10m })
  expect outline(drains) == ["a 8 0-3-13", "b 16 13-17-27"]
  expect finish(drains) == 27
}

test "even in an idle pool, only one drain starts at each step" {
  expect outline(plan([backend("a", 5, 0, 1m), backend("b", 5, 0, 1h)], each_minute))
    == ["b 0 0-1-1", "a 0 1-2-2"]
}

test "at the limit, a drain starts at the very step at which another backend is back" {
  backends = ["a", "b", "c"].map(name => backend(name, 100, 8, 1m))
  expect outline(plan(backends, Settings { ..each_minute, maintenance: 30m, max_out: 1 }))
    == ["a 8 0-3-33", "b 12 33-37-67", "c 12 67-71-101"]
}

test "a pool is refused if it can't spare its largest backend" {
  expect plan(
    [backend("small", 16, 8, 1m), backend("big", 99, 9, 1m)],
    each_minute,
  ) fails CannotSpare.too_little_capacity("big", 17, 16)
  expect plan([backend("only", 100, 1, 1m)], each_minute) fails CannotSpare.only_backend("only")
}

test "a job of decades is planned by the second without visiting each step" {
  backends = ["a", "b"].map(name => backend(name, 1_000_000_000, 500_000_000, 365 * 24h))
  expect finish(plan(backends, Settings { ..each_minute, step: 1s })) == 911_306_920 + 942_842_920
}
