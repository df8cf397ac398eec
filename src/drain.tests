import ./units { year }

const web = Backend { name: "web", capacity: 100, sessions: 8, half_life: 1m }

fn lingering_from_start(drain: Drain, steps: Size) -> List<Int> {
  List.filled_by(steps, age => Int(drain.lingering(drain.start + age)))
}

test "a drain ends at the cutoff, where the last sessions are closed" {
  to_one = Drain(web, 8, 10, Settings { step: 1m, maintenance: 0s, cutoff: 1 })
  expect lingering_from_start(to_one, 5) == [8, 4, 2, 0, 0]
  expect (to_one.drained, to_one.back) == (13, 13)
  expect to_one.closed() == 1

  to_three = Drain(web, 8, 10, Settings { step: 1m, maintenance: 0s, cutoff: 3 })
  expect lingering_from_start(to_three, 5) == [8, 4, 0, 0, 0]
  expect to_three.closed() == 2
}

test "maintenance is rounded up to whole steps, and the backend is out until it ends" {
  drain = Drain(web, 8, 10, Settings { step: 1m, maintenance: 61s, cutoff: 1 })
  expect (drain.drained, drain.back) == (13, 15)
  expect [9, 10, 14, 15].map(at => drain.is_out(at)) == [false, true, true, false]
}

test "an idle backend takes one step" {
  drain = Drain(web, each(0, 1), 0, Settings { step: 1m, maintenance: 0s, cutoff: 1 })
  expect drain.back == 1
}

test "a drain ends at the cutoff or its timeout, and has timed out only if it closes more" {
  (steps, counts, closed, has_timed_out) = each(
    (1, [8, 0, 0, 0], 4, true),
    (2, [8, 4, 0, 0], 2, true),
    (3, [8, 4, 2, 0], 1, false),
    (4, [8, 4, 2, 0], 1, false),
  )

  settings = Settings { step: 1m, maintenance: 2m, cutoff: 1, default_timeout: steps }
  drain = Drain(web, 8, 10, settings)
  expect lingering_from_start(drain, 4) == counts
  expect (drain.closed(), drain.has_timed_out(settings)) == (closed, has_timed_out)
  expect drain.back == 10 + min(steps, 3) + 2
}

test "a drain carries on to the minimum, rounded up, and its count goes on falling" {
  (min_drain, counts, drained, closed) = each(
    (0s, [64, 32, 0, 0, 0, 0], 12, 16),
    (2m, [64, 32, 0, 0, 0, 0], 12, 16),
    (2m + 1us, [64, 32, 16, 0, 0, 0], 13, 8),
    (5m, [64, 32, 16, 8, 4, 0], 15, 2),
    (year, [64, 32, 16, 8, 4, 2], 525_610, 1),
  )

  drain = Drain(web, 64, 10, Settings { step: 1m, maintenance: 2m, cutoff: 20, min_drain })
  expect lingering_from_start(drain, 6) == counts
  expect (drain.drained, drain.back, drain.closed()) == (drained, drained + 2, closed)
}

test "a timeout ends a drain even before the minimum" {
  (rule, drained, closed, has_timed_out) = each<(timeout.TimeoutRule, Int, Int, Bool)>(
    (:after(1), 1, 32, true),
    (:default, 3, 8, false),
    (:after(5), 5, 2, false),
    (:after(6), 5, 2, false),
    (:unlimited, 5, 2, false),
  )

  settings = Settings { step: 1m, maintenance: 0s, cutoff: 20, default_timeout: 3, min_drain: 5m }
  drain = Drain(Backend { ..web, timeout: rule }, 64, 0, settings)
  expect (drain.drained, drain.closed(), drain.has_timed_out(settings))
    == (drained, closed, has_timed_out)
}
