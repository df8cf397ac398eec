// How long a drain may last before the load balancer closes what's left.
import time
import ./units { PositiveCount, StepLength, year }

// A length in steps.
pub type Timeout = PositiveCount

// A backend's cell in the column drain_timeout: blank, `never` or a time.
pub type TimeoutRule = default | unlimited | after(Timeout)

// A timeout of `steps` would end a drain before the minimum, which is `shortest`.
pub data Shortfall { steps: Timeout, shortest: Timeout, step: StepLength }

// This follows the name of the place where the timeout was written.
pub Shortfall is Shown {
  fn text(self) -> Text {
    length = units.span(@steps * @step.seconds())
    minimum = units.span(@shortest * @step.seconds())
    "is shorter than --min-drain: "
      + "in whole steps, the timeout is {length} and the minimum is {minimum}"
  }
}

pub fn parse_rule(cell: Str, step: StepLength) -> TimeoutRule? {
  if cell.is_empty() { return :default }
  if cell.equals_no_case_ascii("never") { return :unlimited }
  :after(try to_timeout(try time.parse_duration(cell), step))
}

// Rounds down to whole steps. Returns none unless `length` is from one step to 365d.
pub fn to_timeout(length: Duration, step: StepLength) -> Timeout? {
  claim (result is not none) == (step <= length <= year)
  claim if result is some(steps) { units.is_rounded_down(steps, length, step) }

  if length < step or length > year { return none }
  units.steps_within(length, step)
}
