// The counts and the lengths of time that every part of the program uses.

// Limits on counts and times, which keep a decay curve's numbers within what a float holds exactly.
const max_count = 1_000_000_000
pub const year = 365 * 24h

pub type Count = Int where 0 <= it <= max_count, "has to be from 0 to 1,000,000,000"
pub type PositiveCount = Int where 1 <= it <= max_count, "has to be from 1 to 1,000,000,000"
pub type HalfLife = Duration where 0s < it <= year

// A time that may be zero, as maintenance and the minimum drain may.
pub type Period = Duration where 0s <= it <= year, "has to be from 0s to 365d"

pub type StepLength = Duration
  where 1s <= it <= year and it.round_down(1s) == it, "has to be whole seconds, from 1s to 365d"

// The most whole steps that fit in `length`.
pub fn steps_within(length: Period, step: StepLength) -> Size {
  claim is_rounded_down(result, length, step)

  length.micros() / step.micros()
}

// The fewest whole steps that are at least as long as `length`.
pub fn steps_covering(length: Period, step: StepLength) -> Size {
  length.micros().ceil_div(step.micros())
}

pub spec fn is_rounded_down(steps: Int, length: Duration, step: StepLength) -> Bool {
  steps * step.micros() <= length.micros() < (steps + 1) * step.micros()
}

const time_units: List<(Int, Text)> = [(86_400, "d"), (3600, "h"), (60, "m"), (1, "s")]

// A length of time such as "1h 5m", without the units that are zero.
pub fn span(seconds: Size) -> Text {
  if seconds == 0 { return "0s" }

  var parts = List<Text>(), left = seconds
  for (length, symbol) in time_units {
    if left >= length { parts.push("{left / length}{symbol}") }
    left %= length
  }

  parts.join(" ")
}

expect [0, 59, 60, 3900, 90_061].map(seconds => span(seconds))
  == ["0s", "59s", "1m", "1h 5m", "1d 1h 1m 1s"]
