// One backend's time out of service. Times are counted in steps from the start of the job.
import ./decay { Curve, StepLength }
import ./pool { Backend, Count, PositiveCount, year }

pub type Downtime = Duration where 0s <= it <= year, "has to be from 0s to 365d"

// A drain ends when at most `cutoff` sessions are left, and the backend's maintenance follows.
pub data Timing { step: StepLength, maintenance: Downtime, cutoff: PositiveCount }

// The backend drains from `start`, is in maintenance from `drained`, and serves again from `back`.
pub data Drain { backend: Backend, curve: Curve, start: Size, drained: Size, back: Size }
  where start < drained <= back

// Drains a backend that holds `sessions` at `start`. Even an idle one takes a step.
pub fn Drain.new(backend: Backend, sessions: Count, start: Size, timing: Timing) -> Drain {
  claim result.backend == backend and result.start == start

  curve = Curve { sessions, half_life: backend.half_life, step: timing.step }
  drained = start + max(1, curve.steps_until(timing.cutoff))
  back = drained + timing.maintenance.micros().ceil_div(timing.step.micros())
  Drain { backend, curve, start, drained, back }
}

pub fn Drain.is_out(self, at: Size) -> Bool { @start <= at < @back }

// The sessions that are still on the backend while it drains, and 0 at any other time.
pub spec fn Drain.sessions_left(self, at: Size) -> Int {
  claim result >= 0

  if @start <= at < @drained { @curve.rounded_up(at - @start) } else { 0 }
}

pub fn Drain.lingering(self, at: Size) -> Count {
  claim result == @sessions_left(at)

  if @start <= at < @drained { @curve.count_after(at - @start) } else { 0 }
}

pub proof fn lingering_never_rises(drain: Drain, at: Size, later: Size) {
  require drain.start <= at <= later

  claim 0 <= drain.sessions_left(later) <= drain.sessions_left(at)

  decay.count_never_rises(drain.curve, at - drain.start, later - drain.start)
}
