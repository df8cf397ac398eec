// Where the pool's load goes while backends are out of service.
//
// The pool's demand is steady. A backend's own sessions stand for its traffic, all of which moves
// to the survivors for as long as it's out. Sessions that linger on it are counted on top of that.
import ./drain { Drain }
import ./pool { Backend }
import ./units { Count }

// What decides whether a drain may start.
pub data Gate {
  lingering: Int,  // the sessions still on backends that were drained earlier
  moved: Int,      // the traffic of the backends that are out, including this one
  room: Int,       // the survivors' capacity, less their own sessions
}

// The gate for starting to drain `next` at a step, after the `earlier` drains have started.
pub fn Gate.new(backends: [Backend], earlier: [Drain], next: Backend, at: Size) -> Gate {
  claim result.is_open() == fits(backends, earlier, next, at)
  claim result.lingering == lingering_total_spec(earlier, at)
  claim result.moved == moved_load_spec(earlier, at) + next.sessions
  claim result.room + demand(backends) - result.moved
    == full_capacity(backends) - capacity_out(earlier, at) - next.capacity

  moved = moved_load(earlier, at) + next.sessions
  lost = earlier.sum(drain => if drain.is_out(at) { Int(drain.backend.capacity) } else { 0 })
  capacity = backends.sum(backend => Int(backend.capacity)) - lost - next.capacity
  own = backends.sum(backend => Int(backend.sessions)) - moved
  Gate { lingering: lingering_total(earlier, at), moved, room: capacity - own }
}

pub fn Gate.is_open(self) -> Bool { @lingering + @moved <= @room }

// The rule for a start: the survivors can hold the whole pool's sessions, and all that linger.
pub spec fn fits(backends: [Backend], earlier: [Drain], next: Backend, at: Size) -> Bool {
  lingering_total_spec(earlier, at) + demand(backends)
    <= full_capacity(backends) - capacity_out(earlier, at) - next.capacity
}

pub spec fn demand(backends: [Backend]) -> Int { backends.sum(backend => Int(backend.sessions)) }

pub spec fn full_capacity(backends: [Backend]) -> Int {
  backends.sum(backend => Int(backend.capacity))
}

pub spec fn lingering_total_spec(drains: [Drain], at: Size) -> Int {
  drains.sum(drain => drain.lingering_spec(at))
}

pub spec fn number_out_spec(drains: [Drain], at: Size) -> Int {
  drains.count(drain => drain.is_out_spec(at))
}

pub spec fn capacity_out(drains: [Drain], at: Size) -> Int {
  drains.sum(drain => if drain.is_out_spec(at) { Int(drain.backend.capacity) } else { 0 })
}

pub spec fn moved_load_spec(drains: [Drain], at: Size) -> Int {
  drains.sum(drain => if drain.is_out_spec(at) { Int(drain.backend.sessions) } else { 0 })
}

// What the backends in service could hold, beyond their own sessions.
pub spec fn spare_in_service(backends: [Backend], drains: [Drain], at: Size) -> Int {
  backends.sum(backend => spare_of_spec(backend))
    - drains.sum(drain => if drain.is_out_spec(at) { spare_of_spec(drain.backend) } else { 0 })
}

spec fn spare_of_spec(backend: Backend) -> Int { max(backend.capacity - backend.sessions, 0) }

// The load that has moved is within the survivors' spare capacity.
pub spec fn has_room(backends: [Backend], drains: [Drain], at: Size) -> Bool {
  moved_load_spec(drains, at) <= spare_in_service(backends, drains, at)
}

pub spec fn always_has_room(backends: [Backend], drains: [Drain]) -> Bool {
  every at: Size { has_room(backends, drains, at) }
}

// What a backend that's in service holds at a step.
pub spec fn held(backends: [Backend], drains: [Drain], survivor: Backend, at: Size) -> Int {
  claim result >= survivor.sessions

  prove moved_load_spec(drains, at) >= 0

  with_share(survivor, moved_load_spec(drains, at), spare_in_service(backends, drains, at))
}

spec fn with_share(survivor: Backend, moved: Int, spare: Int) -> Int {
  if spare <= 0 { return survivor.sessions }
  survivor.sessions + (spare_of_spec(survivor) * moved + spare - 1) / spare
}

// This is a loop because a proof can't assume that `lingering` returns inside a `sum`.
fn lingering_total(drains: [Drain], at: Size) -> Int {
  claim result == lingering_total_spec(drains, at)

  var total = 0
  for drain in drains { total += drain.lingering(at) }

  total
}

pub fn number_out(drains: [Drain], at: Size) -> Size {
  claim result == number_out_spec(drains, at)

  drains.count(drain => drain.is_out(at))
}

fn moved_load(drains: [Drain], at: Size) -> Int {
  claim result == moved_load_spec(drains, at)

  drains.sum(drain => if drain.is_out(at) { Int(drain.backend.sessions) } else { 0 })
}

// The load that has moved at one step, and the survivors' spare capacity that it's spread over.
pub data Spread { moved: Int, spare: Int } where 0 <= moved <= spare

pub fn Spread.new(backends: [Backend], drains: [Drain], at: Size) -> Spread {
  proved require has_room(backends, drains, at)

  claim result.moved == moved_load_spec(drains, at)
  claim result.spare == spare_in_service(backends, drains, at)

  lost = drains.sum(drain => if drain.is_out(at) { spare_of(drain.backend) } else { 0 })
  moved = moved_load(drains, at)
  spare = backends.sum(backend => spare_of(backend)) - lost

  // So the `where` of Spread never fails.
  prove 0 <= moved <= spare
  Spread { moved, spare }
}

// A survivor holds its own sessions, and a share of the moved load in proportion to its spare
// capacity, rounded up.
pub fn Spread.sessions_on(self, survivor: Backend) -> Count {
  claim survivor.sessions <= result <= max(survivor.capacity, survivor.sessions)
  claim result == with_share(survivor, @moved, @spare)

  if @moved == 0 { return survivor.sessions }
  survivor.sessions + (spare_of(survivor).mul_div(@moved, @spare, :ceiling) else never)
}

fn spare_of(backend: Backend) -> Int {
  claim result == spare_of_spec(backend)

  max(backend.capacity - backend.sessions, 0)
}

// Enough capacity in service means enough spare capacity, as long as no backend is out twice over.
// `order` is the pool, beginning with the backends of `drains`.
pub proof fn capacity_gives_room(backends: [Backend], order: [Backend], drains: [Drain], at: Size) {
  require is_permutation(order, backends), drains.size <= order.size
  require drains.map(drain => drain.backend) == order[..drains.size]
  require drains.is_empty()
    or demand(backends) <= full_capacity(backends) - capacity_out(drains, at)

  claim has_room(backends, drains, at)

  // Spare capacity is capacity less sessions, plus the excess of backends that are over capacity.
  excess_out = drains.sum(drain => if drain.is_out_spec(at) { excess(drain.backend) } else { 0 })
  prove spare_in_service(backends, drains, at) - moved_load_spec(drains, at)
    == full_capacity(backends)
      - demand(backends)
      - capacity_out(drains, at)
      + backends.sum(backend => excess(backend))
      - excess_out
  prove excess_out <= drains.sum(drain => excess(drain.backend))
  prove drains.sum(drain => excess(drain.backend))
    == order[..drains.size].sum(backend => excess(backend))
  prove order[..drains.size].sum(backend => excess(backend))
    <= order.sum(backend => excess(backend))
  permutation_sum(order, backends, backend => excess(backend))
}

spec fn excess(backend: Backend) -> Int { max(backend.sessions - backend.capacity, 0) }
