// The order of the drains, and when each one starts.
part plan_rules, best_case, best_case_proof

import ./decay
import ./drain { Drain, Settings }
import ./load {
  Gate, Spread, always_has_room, capacity_out, demand, fits, full_capacity, lingering_total_spec,
  number_out_spec,
}
import ./pool { Backend }
import ./timeout { Timeout }
import ./units { Count }

// Why a backend can't be taken out, even with every other one in service.
pub type CannotSpare =
  | only_backend(name: Text)
  | too_little_capacity(name: Text, sessions: Int, others_capacity: Int)

// Returns the drains in the order that they start. The claims go by topic. Those on capacity,
// timeouts and the minimum come first, since they say what harm a plan never does.
pub fn plan(backends: [Backend], settings: Settings) -> List<Drain> {
  // Capacity: a pool is refused only if it can't spare a backend. At every step, what's in service
  // can hold the sessions, and moved load has somewhere to go without overloading a survivor.
  claim fails == any backend in backends { not can_spare(backends, backend) }
  claim if succeeds and backends.size > 0 { always_has_capacity(backends, result) }
  claim if succeeds { always_has_room(backends, result) }
  claim if succeeds { overloads_nobody(backends, result) }

  // Outages: enough capacity doesn't rule one out, since a pool may have no sessions.
  claim if succeeds and backends.size > 0 { stays_within_limit(backends, result, settings) }
  claim if succeeds and backends.size > 0 { always_has_one_in_service(result) }

  // Timeouts: none is outlasted, and a backend marked `never` is drained to the cutoff.
  claim if succeeds { none_outlasts_its_timeout(result, settings) }
  claim if succeeds { obeys_never(result, settings) }

  // The minimum: no backend is worked on too soon, unless a timeout that's shorter forces it.
  claim if succeeds { only_timeouts_cut_the_minimum(result, settings) }
  claim if succeeds and settings.has_no_short_timeout(backends) {
    every drain in result { settings.lasts_minimum(drain.drained - drain.start) }
  }

  // The order: every backend is drained once, in its turn. The last claim is for the best case,
  // whose proof needs the two orders to be the very same.
  claim if succeeds { is_permutation(result.map(drain => drain.backend), backends) }
  claim if succeeds {
    is_in_drain_order(result.map(drain => drain.backend), backends)
  }

  claim if succeeds { result.map(drain => drain.backend) == drain_order(backends) }

  // Each drain: when it starts, how it runs and what it begins with.
  claim if succeeds {
    every turn in 0..result.size { starts_on_time(backends, result, turn, settings) }
  }

  claim if succeeds {
    every drain in result { drain.follows(settings) }
  }

  claim if succeeds {
    every turn in 0..result.size { begins_with_its_load(backends, result, turn) }
  }

  // If a drain began with fewer sessions than the file gives, too few would count as lingering.
  claim if succeeds {
    every drain in result { drain.curve.sessions >= drain.backend.sessions }
  }

  require_spare_backend(backends)

  order = drain_order(backends)
  var drains = List<Drain>()
  for turn, next in order {
    invariant drains.map(drain => drain.backend) == order[..turn]

    // A drain's start depends only on the drains before it, so a later one can't spoil it.
    invariant every done in 0..drains.size { starts_on_time(backends, drains, done, settings) }

    // This is what gives the moved load somewhere to go, in `load_at_start`.
    invariant if backends.size > 0 { always_has_capacity(backends, drains) }

    // Each drain starts below the limit, and from then on the earlier ones only come back.
    invariant if backends.size > 0 { stays_within_limit(backends, drains, settings) }

    start = earliest_start(backends, drains, next, settings)
    sessions = load_at_start(backends, drains, next, start)
    planned = Drain(next, sessions, start, settings)

    // Without this step, the invariant about capacity takes a long search.
    proof start_keeps_capacity(backends, drains, planned)
    drains.push(planned)
  }

  prove every at: Size { load.has_room(backends, drains, at) } by {
    load.capacity_gives_room(backends, order, drains, at)
  }

  drains
}

// The step at which the last backend is back in service.
pub fn finish(drains: [Drain]) -> Size {
  claim every drain in drains { drain.back <= result }
  claim if drains.is_empty() {
    result == 0
  } else {
    any drain in drains { drain.back == result }
  }

  drains.map(drain => drain.back).max() else 0
}

// How long the planned job takes.
pub fn job_steps(backends: [Backend], settings: Settings) -> Size {
  claim fails == any backend in backends { not can_spare(backends, backend) }

  finish(plan(backends, settings))
}

// With a default timeout of `steps`, the job takes longer than the window.
pub spec fn is_late_with(
  steps: Timeout,
  backends: [Backend],
  settings: Settings,
  window: Size,
) -> Bool {
  if job_steps(backends, settings.with_default(steps)) returns length { length > window }
}

// The most backends that are out at any step.
pub fn most_out(drains: [Drain]) -> Size {
  claim every at: Size { number_out_spec(drains, at) <= result } by {
    peak_is_at_a_start(drains, at, result)
  }

  claim any at: Size { number_out_spec(drains, at) == result }

  drains.map(drain => load.number_out(drains, drain.start)).max() else 0
}

// All the sessions that the job closes, at the cutoff or at a timeout.
pub fn total_closed(drains: [Drain]) -> Int {
  claim result == drains.sum(drain => drain.closed_spec())

  var total = 0
  for drain in drains { total += drain.closed() }

  total
}

fn require_spare_backend(backends: [Backend]) {
  claim fails == any backend in backends { not can_spare(backends, backend) }

  largest = backends.max_by(backend => backend.capacity) else return
  if backends.size == 1 { fail CannotSpare.only_backend(largest.name) }

  sessions = backends.sum(backend => Int(backend.sessions))
  others_capacity = backends.sum(backend => Int(backend.capacity)) - largest.capacity
  if sessions > others_capacity {
    fail CannotSpare.too_little_capacity(largest.name, sessions, others_capacity)
  }
}

// The longest half-life goes first, so that quicker drains can overlap its long tail. How long the
// file's count takes to drain is no guide, since even an idle backend takes on moved load.
fn drain_order(backends: [Backend]) -> List<Backend> {
  claim is_permutation(result, backends)
  claim is_in_drain_order(result, backends)

  backends.sorted_by(backend => (-backend.half_life.micros(), backend.sessions))
}

// A drain that may start still may later, and it may once every backend is back, so this can
// bisect.
fn earliest_start(
  backends: [Backend],
  earlier: [Drain],
  next: Backend,
  settings: Settings,
) -> Size {
  proved require can_spare(backends, next)
  proved require every drain in earlier { drain.start < next_turn(earlier) }

  claim is_first_chance(backends, earlier, next, result, settings)

  first: Size = if earlier.last() is some(previous) { previous.start + 1 } else { 0 }
  if may_start(backends, earlier, next, first, settings) { return first }

  var closed: Size = first, open: Size = finish(earlier)

  // Once every backend is back, nothing lingers and nothing is out, so `open` allows a start.
  prove lingering_total_spec(earlier, open) == 0 and capacity_out(earlier, open) == 0
  while open - closed > 1 {
    invariant first <= closed < open
    invariant may_start_spec(backends, earlier, next, open, settings)
    invariant not may_start_spec(backends, earlier, next, closed, settings)

    middle = (closed + open) / 2
    if may_start(backends, earlier, next, middle, settings) {
      open = middle
    } else {
      closed = middle
    }
  }

  prove every at: Size {
    if first <= at <= closed { not may_start_spec(backends, earlier, next, at, settings) }
  } by {
    if first <= at <= closed { waiting_only_helps(earlier, at, closed) }
  }

  open
}

fn may_start(
  backends: [Backend],
  earlier: [Drain],
  next: Backend,
  at: Size,
  settings: Settings,
) -> Bool {
  claim result == may_start_spec(backends, earlier, next, at, settings)

  load.number_out(earlier, at) < allowed_out(backends, settings)
    and Gate(backends, earlier, next, at).is_open()
}

// A drain begins with all that its backend held a step earlier, including its share of moved load.
fn load_at_start(backends: [Backend], earlier: [Drain], next: Backend, start: Size) -> Count {
  proved require earlier.size <= backends.size, always_has_capacity(backends, earlier)
  proved require earlier.map(drain => drain.backend) == drain_order(backends)[..earlier.size]

  claim result == load_at_start_spec(backends, earlier, next, start)

  // Only the first drain starts at step 0, and nothing has moved by then.
  step_before = max(start - 1, 0)
  proof load.capacity_gives_room(backends, drain_order(backends), earlier, step_before)
  Spread(backends, earlier, step_before).sessions_on(next)
}

// The most backends that may be out at once. One always stays in service.
pub fn allowed_out(backends: [Backend], settings: Settings) -> Int {
  claim may_be_out(result, backends, settings) and not may_be_out(result + 1, backends, settings)

  all_but_one = backends.size - 1
  if settings.max_out is some(most) { min(most, all_but_one) } else { all_but_one }
}

// What's out only comes back after a start, so capacity that's enough then is enough later.
proof fn start_keeps_capacity(backends: [Backend], earlier: [Drain], next: Drain) {
  require always_has_capacity(backends, earlier), fits(backends, earlier, next.backend, next.start)
  require every drain in earlier { drain.start <= next.start }

  claim always_has_capacity(backends, earlier + [next])

  // Before the start nothing has changed, and after it waiting only helps.
  prove every at: Size {
    demand(backends) <= full_capacity(backends) - capacity_out(earlier + [next], at)
  }
}

proof fn waiting_only_helps(drains: [Drain], at: Size, later: Size) {
  require at <= later, every drain in drains { drain.start <= at }

  claim 0 <= lingering_total_spec(drains, later) <= lingering_total_spec(drains, at)
  claim capacity_out(drains, later) <= capacity_out(drains, at)
  claim number_out_spec(drains, later) <= number_out_spec(drains, at)

  prove every each in drains { each.lingering_spec(later) <= each.lingering_spec(at) } by {
    drain.lingering_never_rises(each, at, later)
  }
}

// The number that are out only rises when a drain starts.
proof fn peak_is_at_a_start(drains: [Drain], at: Size, most: Size) {
  require every drain in drains { number_out_spec(drains, drain.start) <= most }

  decreases at

  claim number_out_spec(drains, at) <= most

  if at > 0 and every drain in drains { drain.start != at } {
    peak_is_at_a_start(drains, at - 1, most)
  }
}
