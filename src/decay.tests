import big { Nat }
import ./units { year }

test "a count halves with each half-life, and is rounded up" {
  curve = Curve { sessions: 100, half_life: 2m, step: 1m }
  expect List.filled_by(16, age => Int(curve.count_after(age)))
    == [100, 71, 50, 36, 25, 18, 13, 9, 7, 5, 4, 3, 2, 2, 1, 1]
  expect curve.steps_until(1) == 14
  expect curve.steps_until(25) == 4
  expect curve.steps_until(100) == 0
}

test "an exact half isn't rounded up any further" {
  halvings = each(0..=27)
  curve = Curve { sessions: 7 << 27, half_life: each(7s, 365 * 24h), step: 1s }
  expect curve.count_after(halvings * curve.half_life.seconds()) == 7 << (27 - halvings)
}

// Each p / q is closer to the square root of 2 than the last, and on the other side of it. So after
// half a half-life, p sessions fall to just under, or just over, q.
test "a projection that's a hair from a whole number is rounded up, and no further" {
  var p = 1, q = 1, is_below = true
  while p <= 500_000_000 {
    expect Curve { sessions: p, half_life: 2m, step: 1m }.count_after(1)
      == if is_below { q } else { q + 1 }
    doubled = Curve { sessions: 2 * p, half_life: 2m, step: 1m }
    expect doubled.count_after(3) == if is_below { q } else { q + 1 }
    if q > 1 {
      expect doubled.steps_until(q) == if is_below { 3 } else { 4 }
    }

    next_q = p + q
    p += 2 * q
    q = next_q
    is_below = not is_below
  }
}

test "46,611,179.000000001 sessions are 46,611,180" {
  curve = Curve { sessions: 131_836_323, half_life: 2m, step: 1m }
  expect curve.count_after(3) == 46_611_180
  expect (curve.steps_until(46_611_180), curve.steps_until(46_611_179)) == (3, 4)
}

test "a microsecond of a year's half-life decides the rounding" {
  year_long = Curve { sessions: 2, half_life: year - 1s, step: year - 1s }
  expect year_long.count_after(1) == 1
  expect Curve { ..year_long, half_life: year - 1s + 1us }.count_after(1) == 2
  expect Curve { ..year_long, half_life: year - 1s + 1us }.steps_until(1) == 2
}

test "a backend with no sessions stays at zero" {
  expect Curve { sessions: 0, half_life: 1m, step: 1m }.count_after(each(0, 1, 1000)) == 0
}

test "a count stays at 1, however long it's left" (curve: Curve) {
  expect curve.count_after(each(1_000_000_000, Int.max_value())) == min(curve.sessions, 1)
}

test "the extremes of each range" {
  slowest = Curve { sessions: 1_000_000_000, half_life: 365 * 24h, step: 1s }
  expect slowest.count_after(1) == 999_999_979
  expect slowest.steps_until(1) == 942_842_920
  expect Curve { sessions: 1_000_000_000, half_life: 1us, step: 1h }.count_after(1) == 1
}

// Whether count >= sessions * 2^(-age / half_life), in exact whole numbers.
fn covers(count: Int, sessions: Int, half_life: Size, age: Size) -> Bool {
  left = Nat.from_u64(u64(count)).pow(half_life).shl(age)
  left.compare(Nat.from_u64(u64(sessions)).pow(half_life)) >= 0
}

type ShortTime = Int where 1 <= it <= 60

test "a count is the exact projection, rounded up" (
  sessions: PositiveCount,
  half_life: ShortTime,
  step: ShortTime,
) {
  curve = Curve { sessions, half_life: half_life * 1s, step: step * 1s }
  for age in 0..40 {
    count = curve.count_after(age)
    expect covers(count, sessions, half_life, age * step)
    expect not covers(count - 1, sessions, half_life, age * step)
  }
}

test "a count is first reached at the step that steps_until gives" (
  curve: Curve,
  count: PositiveCount,
) {
  age = curve.steps_until(count)
  expect curve.count_after(age) <= count
  if age > 0 { expect curve.count_after(age - 1) > count }
}
