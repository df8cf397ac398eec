// How a draining backend's session count falls, step by step.
import ./pool { Count, HalfLife, PositiveCount, year }

pub type StepLength = Duration
  where 1s <= it <= year and it.round_down(1s) == it, "has to be whole seconds, from 1s to 365d"

// After a time t, `sessions * 2^(-t / half_life)` sessions are left.
pub data Curve { sessions: Count, half_life: HalfLife, step: StepLength }

// The first whole step at which the curve is down to `count`. All the floating point is here.
fn Curve.age_at(self, count: PositiveCount) -> Int? {
  halvings = (F64(@sessions) / F64(count)).log2()
  (halvings * F64(@half_life.micros()) / F64(@step.micros())).ceil().to_int()
}

// The number of steps until at most `count` sessions are left.
pub fn Curve.steps_until(self, count: PositiveCount) -> Size {
  if count >= @sessions { return 0 }
  @age_at(count) else panic("a billion sessions halve to one within 30 years")
}

fn Curve.has_reached(self, count: PositiveCount, age: Int) -> Bool {
  @age_at(count) is some(needed) and needed <= age
}

// The sessions left after `age` steps, rounded up: the least whole count that the curve has fallen
// to. Searching by `age_at` means that a count agrees with `steps_until`, and that no rounding
// error can make it rise.
pub fn Curve.count_after(self, age: Int) -> Count {
  claim min(1, @sessions) <= result <= @sessions
  claim if age <= 0 { result == @sessions }

  if @sessions == 0 or age <= 0 { return @sessions }
  @least_reached(age, 1, @sessions)
}

fn Curve.least_reached(self, age: Int, low: PositiveCount, high: PositiveCount) -> PositiveCount {
  require low <= high
  decreases high - low

  claim low <= result <= high
  claim result == least_in(self, age, low, high)

  if low == high { return low }
  middle = (low + high) / 2
  if @has_reached(middle, age) {
    @least_reached(age, low, middle)
  } else {
    @least_reached(age, middle + 1, high)
  }
}

// The same search, for the proof that a count never rises.
spec fn least_in(curve: Curve, age: Int, low: PositiveCount, high: PositiveCount) -> Int {
  decreases high - low
  claim if low <= high { low <= result <= high }

  if low >= high { return low }
  middle = (low + high) / 2
  if curve.has_reached(middle, age) {
    least_in(curve, age, low, middle)
  } else {
    least_in(curve, age, middle + 1, high)
  }
}

proof fn least_falls(curve: Curve, age: Int, later: Int, low: PositiveCount, high: PositiveCount) {
  require age <= later, low <= high
  decreases high - low
  claim least_in(curve, later, low, high) <= least_in(curve, age, low, high)

  if low < high {
    least_falls(curve, age, later, low, (low + high) / 2)
    least_falls(curve, age, later, (low + high) / 2 + 1, high)
  }
}

pub proof fn count_never_rises(curve: Curve, age: Int, later: Int) {
  require age <= later

  claim curve.count_after(later) <= curve.count_after(age)

  if curve.sessions > 0 { least_falls(curve, age, later, 1, curve.sessions) }
}
