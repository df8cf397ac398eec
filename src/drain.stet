// One backend's time out of service. Times are counted in steps from the start of the job.
import ./decay { Curve }
import ./pool { Backend }
import ./timeout { Timeout }
import ./units { Count, Period, PositiveCount, StepLength }

// What the engineer chose for the whole job. A drain ends when at most `cutoff` sessions are left
// and it has lasted `min_drain`, or at its timeout if that comes first, and maintenance follows.
pub data Settings {
  step: StepLength,
  maintenance: Period,
  cutoff: PositiveCount,
  max_out: PositiveCount? = none,  // the most backends that may be out at once
  default_timeout: Timeout? = none,
  min_drain: Period = 0s,
}

pub fn Settings.with_default(self, steps: Timeout) -> Settings {
  Settings { ..self, default_timeout: steps }
}

pub fn Settings.maintenance_steps(self) -> Size { units.steps_covering(@maintenance, @step) }

// The minimum as the running code knows it: rounded up to whole steps, and at least one.
pub fn Settings.shortest_drain(self) -> Timeout {
  claim every steps: Timeout { (steps >= result) == @lasts_minimum(steps) }

  max(1, units.steps_covering(@min_drain, @step))
}

pub spec fn Settings.lasts_minimum(self, steps: Int) -> Bool {
  steps * @step.micros() >= @min_drain.micros()
}

pub spec fn Settings.has_no_short_timeout(self, backends: [Backend]) -> Bool {
  (if @default_timeout is some(steps) { @lasts_minimum(steps) } else { true })
    and every backend in backends {
      if backend.timeout is :after(own) { @lasts_minimum(own) }
    }
}

fn Settings.timeout_for(self, backend: Backend) -> Timeout? {
  match backend.timeout {
    :default => @default_timeout
    :unlimited => none
    :after(steps) => steps
  }
}

// The backend drains from `start`, is in maintenance from `drained`, and serves again from `back`.
pub data Drain { backend: Backend, curve: Curve, start: Size, drained: Size, back: Size }
  where start < drained <= back

// Drains a backend that holds `sessions` at `start`. Even an idle one takes a step.
pub fn Drain.new(backend: Backend, sessions: Count, start: Size, settings: Settings) -> Drain {
  claim result.backend == backend and result.start == start
  claim result.curve.sessions == sessions and result.follows(settings)

  curve = Curve { sessions, half_life: backend.half_life, step: settings.step }
  var length = max(settings.shortest_drain(), curve.steps_until(settings.cutoff))

  // A timeout wins even over the minimum. That happens only while window.longest_worth_trying rules
  // out long defaults, by trying best cases with defaults from one step up. Those are just bounds,
  // and are never shown. A timeout that's written below the minimum is refused, and window.fit
  // never chooses one, so main.run proves that every drain that it shows lasts the minimum.
  if settings.timeout_for(backend) is some(steps) { length = min(length, steps) }

  drained = start + length
  back = drained + settings.maintenance_steps()
  Drain { backend, curve, start, drained, back }
}

// The drain decays by its own backend's half-life. It ends at the first step after its start at
// which it's done or has reached its timeout, and its maintenance is the fewest whole steps that
// are long enough.
pub spec fn Drain.follows(self, settings: Settings) -> Bool {
  length = @drained - @start
  maintenance = (@back - @drained) * settings.step.micros()
  @curve.half_life == @backend.half_life
    and @curve.step == settings.step
    and (settings.is_done(@curve, length) or settings.is_overdue(@backend, length))
    and not settings.is_overdue(@backend, length - 1)
    and (length == 1 or not settings.is_done(@curve, length - 1))
    and maintenance - settings.step.micros() < settings.maintenance.micros() <= maintenance
}

// At this age, a drain is down to the cutoff and has lasted the minimum.
pub spec fn Settings.is_done(self, curve: Curve, age: Int) -> Bool {
  curve.count_after_spec(age) <= @cutoff and @lasts_minimum(age)
}

// At this age, the backend's drain has reached its timeout.
pub spec fn Settings.is_overdue(self, backend: Backend, age: Int) -> Bool {
  (backend.timeout is :after(own) and age >= own)
    or (backend.timeout is :default and @default_timeout is some(steps) and age >= steps)
}

// A backend is out of service from the start of its drain to the end of its maintenance.
pub spec fn Drain.is_out_spec(self, at: Size) -> Bool { @start <= at < @back }

pub fn Drain.is_out(self, at: Size) -> Bool {
  claim result == @is_out_spec(at)

  @start <= at < @back
}

// The sessions that are still on the backend while it drains, and 0 at any other time.
pub spec fn Drain.lingering_spec(self, at: Size) -> Int {
  claim result >= 0

  if @start <= at < @drained { @curve.count_after_spec(at - @start) } else { 0 }
}

pub fn Drain.lingering(self, at: Size) -> Count {
  claim result == @lingering_spec(at)

  if @start <= at < @drained { @curve.count_after(at - @start) } else { 0 }
}

// The sessions that are left when the drain ends, which the load balancer closes.
pub spec fn Drain.closed_spec(self) -> Int { @curve.count_after_spec(@drained - @start) }

pub fn Drain.closed(self) -> Count {
  claim result == @closed_spec()

  @curve.count_after(@drained - @start)
}

pub fn Drain.has_timed_out(self, settings: Settings) -> Bool {
  claim result == (@closed_spec() > settings.cutoff)

  @closed() > settings.cutoff
}

// Whether the drain would have ended here even with no timeout.
pub fn Drain.is_complete(self, settings: Settings) -> Bool {
  claim result == settings.is_done(@curve, @drained - @start)

  @closed() <= settings.cutoff and @drained - @start >= settings.shortest_drain()
}

pub proof fn lingering_never_rises(drain: Drain, at: Size, later: Size) {
  require drain.start <= at <= later

  claim 0 <= drain.lingering_spec(later) <= drain.lingering_spec(at)

  decay.count_never_rises(drain.curve, at - drain.start, later - drain.start)
}

// The harm: before its timeout, a backend's sessions stop counting, or it's worked on, while more
// than the cutoff are left.
pub proof fn no_session_is_forgotten(drain: Drain, settings: Settings, at: Size) {
  require drain.follows(settings), drain.start <= at

  spec projected = drain.curve.count_after_spec(at - drain.start)
  claim if projected > settings.cutoff
      and not settings.is_overdue(drain.backend, at - drain.start) {
    at < drain.drained and drain.lingering_spec(at) == projected
  }

  if at >= drain.drained {
    decay.count_never_rises(drain.curve, drain.drained - drain.start, at - drain.start)
  }
}

// The harm: before its timeout, a backend is worked on, or its last few sessions stop counting,
// while the load balancer may still be taking it out of rotation.
pub proof fn no_drain_is_hurried(drain: Drain, settings: Settings, at: Size) {
  require drain.follows(settings), drain.start <= at

  spec age = at - drain.start
  claim if age * settings.step.micros() < settings.min_drain.micros()
      and not settings.is_overdue(drain.backend, age) {
    at < drain.drained
      and drain.is_out_spec(at)
      and drain.lingering_spec(at) == drain.curve.count_after_spec(age)
  }
}

// The harm: sessions vanish without being counted. Whatever hasn't left by itself either lingers,
// or is among those closed.
pub proof fn closed_sessions_are_counted(drain: Drain, at: Size) {
  require drain.start <= at

  spec projected = drain.curve.count_after_spec(at - drain.start)
  claim projected <= if at < drain.drained { drain.lingering_spec(at) } else { drain.closed_spec() }
  claim if at >= drain.drained { drain.lingering_spec(at) == 0 }

  if at >= drain.drained {
    decay.count_never_rises(drain.curve, drain.drained - drain.start, at - drain.start)
  }
}
