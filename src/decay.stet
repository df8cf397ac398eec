// How a draining backend's session count falls, step by step.
import ./powers
import ./scaling { scaled }
import ./units { Count, HalfLife, PositiveCount, StepLength }

const max_halvings = 30  // 2^30 is more than any count.

// After a time t, `sessions * 2^(-t / half_life)` sessions are left.
pub data Curve { sessions: Count, half_life: HalfLife, step: StepLength }

// Whether that's at most `count` after `age` steps. Raising both sides to the power `half_life`
// leaves only whole numbers: sessions^half_life <= count^half_life * 2^t.
pub spec fn Curve.is_down_to(self, count: Int, age: Int) -> Bool {
  half_life = @half_life.micros()
  Int(@sessions).power(half_life) <= scaled(count.power(half_life), age * @step.micros())
}

// What's left after `age` steps, rounded up: the least whole count that the curve is down to.
pub spec fn Curve.count_after_spec(self, age: Int) -> Int {
  claim 0 <= result <= @sessions

  @least_from(0, age)
}

spec fn Curve.least_from(self, count: Int, age: Int) -> Int {
  decreases @sessions - count
  claim if count <= @sessions { count <= result <= @sessions }
  claim result >= @sessions or @is_down_to(result, age)
  claim every less in count..result { not @is_down_to(less, age) }

  if count >= @sessions or @is_down_to(count, age) { count } else { @least_from(count + 1, age) }
}

// The sessions left after `age` steps, rounded up.
pub fn Curve.count_after(self, age: Int) -> Count {
  claim result == @count_after_spec(age)
  claim min(1, @sessions) <= result <= @sessions
  claim if age <= 0 { result == @sessions }

  proof starts_full(self, age)
  if @sessions == 0 or age <= 0 { return @sessions }

  // After this many half-lives any count is down to 1, so the time below can't overflow.
  if age > max_halvings * @half_life.micros() / @step.micros() {
    proof runs_out(self, age)
    return 1
  }

  // Floats only make a first guess, which can be off by one either way.
  halvings = F64(age) * F64(@step.micros()) / F64(@half_life.micros())
  var count: PositiveCount =
    (F64(@sessions) * (-halvings).exp2()).ceil().to_int_clamped(1, @sessions)
  while not @has_reached(count, age) { count += 1 }
  while count > 1 and @has_reached(count - 1, age) { count -= 1 }

  count
}

// The number of steps until at most `count` sessions are left.
pub fn Curve.steps_until(self, count: PositiveCount) -> Size {
  claim @count_after_spec(result) <= count
  claim result == 0 or @count_after_spec(result - 1) > count
  claim every age: Size { (@count_after_spec(age) <= count) == (age >= result) } by {
    if age >= result {
      count_never_rises(self, result, age)
    } else {
      count_never_rises(self, age, result - 1)
    }
  }

  if count >= @sessions { return 0 }

  halvings = (F64(@sessions) / F64(count)).log2()
  guess = (halvings * F64(@half_life.micros()) / F64(@step.micros())).ceil()
  var age: Size = guess.to_int() else panic("a billion sessions halve to one within 30 years")
  while not @has_reached(count, age) { age += 1 }
  while age > 0 and @has_reached(count, age - 1) { age -= 1 }
  age
}

fn Curve.has_reached(self, count: Count, age: Size) -> Bool {
  claim result == (@count_after_spec(age) <= count)

  proof rounds_up(self, count, age)
  powers.is_at_most(@sessions, count, @half_life.micros(), age * @step.micros())
}

// A whole number covers the rounded count exactly when it covers the unrounded one.
pub proof fn rounds_up(curve: Curve, count: Int, age: Int) {
  claim if count >= 0 {
    (curve.count_after_spec(age) <= count) == curve.is_down_to(count, age)
  }

  if count >= 0 {
    least = curve.count_after_spec(age)
    half_life = curve.half_life.micros()
    if least <= count { power_grows_with_base(least, count, half_life) }
  }
}

proof fn starts_full(curve: Curve, age: Int) {
  claim curve.count_after_spec(age) >= min(1, curve.sessions)
  claim if age <= 0 { curve.count_after_spec(age) == curve.sessions }

  powers.powers_keep_order(curve.sessions, curve.count_after_spec(age), curve.half_life.micros())
}

proof fn runs_out(curve: Curve, age: Int) {
  require age * curve.step.micros() >= max_halvings * curve.half_life.micros()

  claim curve.count_after_spec(age) <= 1

  half_life = curve.half_life.micros()
  power_grows_with_base(curve.sessions, Int(2).power(max_halvings), half_life)
  power_of_power(2, max_halvings, half_life)
  power_grows_with_exponent(2, max_halvings * half_life, age * curve.step.micros())
}

pub proof fn count_never_rises(curve: Curve, age: Int, later: Int) {
  require age <= later

  claim curve.count_after_spec(later) <= curve.count_after_spec(age)

  power_grows_with_exponent(2, max(age * curve.step.micros(), 0), later * curve.step.micros())
}

pub proof fn fewer_stay_fewer(fewer: Curve, more: Curve, age: Int) {
  require fewer.sessions <= more.sessions,
    fewer.half_life == more.half_life,
    fewer.step == more.step

  claim fewer.count_after_spec(age) <= more.count_after_spec(age)

  power_grows_with_base(fewer.sessions, more.sessions, more.half_life.micros())
}
