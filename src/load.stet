// Where the pool's load goes while backends are out of service.
//
// The pool's demand is steady. A backend's own sessions stand for its traffic, all of which moves
// to the survivors for as long as it's out. Sessions that linger on it are counted on top of that.
import ./drain { Drain }
import ./pool { Backend, Count }

// What decides whether a drain may start.
pub data Gate {
  lingering: Int,  // the sessions still on backends that were drained earlier
  moved: Int,      // the traffic of the backends that are out, including this one
  room: Int,       // the survivors' capacity, less their own sessions
}

// The gate for starting to drain `next` at a step, after the `earlier` drains have started.
pub fn Gate.new(backends: [Backend], earlier: [Drain], next: Backend, at: Size) -> Gate {
  claim result.is_open() == fits(backends, earlier, next, at)

  moved = moved_load(earlier, at) + next.sessions
  lost = earlier.sum(drain => if drain.is_out(at) { Int(drain.backend.capacity) } else { 0 })
  capacity = backends.sum(backend => Int(backend.capacity)) - lost - next.capacity
  own = backends.sum(backend => Int(backend.sessions)) - moved
  Gate { lingering: earlier.sum(drain => Int(drain.lingering(at))), moved, room: capacity - own }
}

pub fn Gate.is_open(self) -> Bool { @lingering + @moved <= @room }

// The rule for a start: the survivors can hold the whole pool's sessions, and all that linger.
pub spec fn fits(backends: [Backend], earlier: [Drain], next: Backend, at: Size) -> Bool {
  lingering_total(earlier, at) + demand(backends)
    <= full_capacity(backends) - capacity_out(earlier, at) - next.capacity
}

pub spec fn demand(backends: [Backend]) -> Int { backends.sum(backend => Int(backend.sessions)) }

pub spec fn full_capacity(backends: [Backend]) -> Int {
  backends.sum(backend => Int(backend.capacity))
}

pub spec fn lingering_total(drains: [Drain], at: Size) -> Int {
  drains.sum(drain => drain.sessions_left(at))
}

pub spec fn capacity_out(drains: [Drain], at: Size) -> Int {
  drains.sum(drain => if drain.is_out(at) { Int(drain.backend.capacity) } else { 0 })
}

fn moved_load(drains: [Drain], at: Size) -> Int {
  drains.sum(drain => if drain.is_out(at) { Int(drain.backend.sessions) } else { 0 })
}

// The load that has moved at one step, and the survivors' spare capacity that it's spread over.
pub data Spread { moved: Int, spare: Int } where 0 <= moved <= spare

// Every one of `drains` has to have started through an open gate, so that the load fits.
pub fn Spread.new(backends: [Backend], drains: [Drain], at: Size) -> Spread {
  lost = drains.sum(drain => if drain.is_out(at) { spare_of(drain.backend) } else { 0 })
  Spread { moved: moved_load(drains, at), spare: backends.sum(backend => spare_of(backend)) - lost }
}

// A survivor holds its own sessions, and a share of the moved load in proportion to its spare
// capacity, rounded up.
pub fn Spread.sessions_on(self, survivor: Backend) -> Count {
  claim survivor.sessions <= result <= max(survivor.capacity, survivor.sessions)

  if @moved == 0 { return survivor.sessions }
  survivor.sessions + (spare_of(survivor).mul_div(@moved, @spare, :ceiling) else never)
}

fn spare_of(backend: Backend) -> Int { max(backend.capacity - backend.sessions, 0) }
