// A slow, plain simulation of the job, step by step, which shares no logic with the planner.
import ./drain { Settings }
import ./pool { Backend }
import ./samples { Samples, Small, backends_from }
import ./schedule
import ./timeout { Timeout }
import ./units { StepLength, year }

pub data Server {
  backend: Backend,
  held: Int,
  start: Int? = none,
  at_start: Int = 0,
  drained: Int? = none,
  closed: Int = 0,
  back: Int? = none,
  is_out: Bool = false,
  gate: List<Int> = [],     // the lingering sessions, moved load and room as its drain starts
  history: List<Int> = [],  // what it holds at each step
}

fn projected(sessions: Int, half_life: Duration, elapsed: Duration) -> Int {
  exact = F64(sessions) * F64(0.5).pow(F64(elapsed.micros()) / F64(half_life.micros()))
  exact.ceil().to_int() else panic("it's a small number")
}

// Of the backends with the longest half-life, this picks the first that has the fewest sessions.
fn queue(backends: [Backend]) -> List<Backend> {
  var waiting = copy backends, order = List<Backend>()
  while waiting.map(backend => backend.half_life).max() is some(longest) {
    fewest = waiting.filter(b => b.half_life == longest).map(b => b.sessions).min()
    next = waiting.find_where(b => b.half_life == longest and b.sessions == fewest)
    order.push(waiting.remove(next else panic("one has the fewest")))
  }

  order
}

fn spare(server: Server) -> Int { max(0, server.backend.capacity - server.backend.sessions) }

fn timeout_of(server: Server, settings: Settings) -> Int? {
  if server.backend.timeout is :after(steps) { return steps }
  if server.backend.timeout is :unlimited { return none }
  settings.default_timeout.map(steps => Int(steps))
}

// The shortest timeout, in steps, that isn't shorter than the minimum.
pub fn shortest_timeout(settings: Settings) -> Timeout {
  var steps = 1
  while settings.step * steps < settings.min_drain { steps += 1 }
  steps
}

// Returns the servers in the order that they drain, or none if the job gets stuck.
pub fn simulate_job(backends: [Backend], settings: Settings) -> List<Server>? {
  var servers = queue(backends).map(backend => Server { backend, held: backend.sessions })
  var turn = 0, now = 0
  demand = backends.sum(backend => Int(backend.sessions))

  while turn < servers.size or servers.any(server => server.is_out) {
    for edit server in servers {
      if server.is_out and server.start is some(start) {
        if server.drained is none {
          server.held =
            projected(server.at_start, server.backend.half_life, settings.step * (now - start))
          has_lasted = settings.step * (now - start) >= settings.min_drain
          if (server.held <= settings.cutoff and has_lasted)
              or timeout_of(server, settings) == now - start {
            server.closed = server.held
            server.held = 0
            server.drained = now
          }
        }

        if server.drained is some(drained)
            and settings.step * (now - drained) >= settings.maintenance {
          server.is_out = false
          server.back = now
        }
      }
    }

    if turn < servers.size {
      next = servers[turn].backend.name
      survivors = servers.filter(server => not server.is_out and server.backend.name != next)
      lingering = servers.filter(server => server.is_out).sum(server => server.held)
      fits = lingering + demand <= survivors.sum(server => Int(server.backend.capacity))
      is_at_limit =
        settings.max_out is some(most) and servers.count(server => server.is_out) >= most
      if fits and not survivors.is_empty() and not is_at_limit {
        own = survivors.sum(server => Int(server.backend.sessions))
        room = survivors.sum(server => server.backend.capacity - server.backend.sessions)
        servers[turn] = Server {
          ..servers[turn],
          start: now,
          at_start: servers[turn].held,
          is_out: true,
          gate: [lingering, demand - own, room],
        }

        turn += 1
      } else if not servers.any(server => server.is_out) {
        return none
      }
    }

    moved = servers.filter(server => server.is_out).sum(server => Int(server.backend.sessions))
    all_spare = servers.filter(server => not server.is_out).sum(server => spare(server))
    for edit server in servers {
      if server.is_out { continue }
      share = if moved == 0 { 0 } else { (moved * spare(server)).ceil_div(all_spare) }
      server.held = server.backend.sessions + share
    }

    for edit server in servers { server.history.push(server.held) }
    now += 1
  }

  servers
}

// The steps at which its drain starts, its drain ends, and it's back.
pub fn Server.times(self) -> List<Int> {
  [@start, @drained, @back].map(step => step else panic("the job is over"))
}

test "the plan matches a minute-by-minute simulation" (
  samples: Samples<2, 9, 8>,
  maintenance: Small,
  cutoff: Small,
  max_out: Small?,
  default_timeout: Small?,
  min_drain: Small?,
) {
  backends = backends_from(samples, half_life: number => number * 1m)
  expect_same_plan(backends, Settings {
    step: 1m,
    maintenance: (maintenance - 1) * 1m,
    cutoff,
    max_out,
    default_timeout: default_timeout.map(steps => steps * 5),
    min_drain: (min_drain else 0) * 4m,
  })
}

// Half-lives run from a fraction of a step to several steps, and aren't whole seconds.
test "the plan matches the simulation at any step, with times that aren't whole steps" (
  samples: Samples<2, 9, 8>,
  step: StepLength,
  maintenance: Small,
  cutoff: Small,
  max_out: Small?,
  default_timeout: Small?,
  min_drain: Small?,
) {
  backends = backends_from(samples, half_life: number => min(step * number / 3, year))
  downtime = min(step * (maintenance - 1) / 3, year)
  expect_same_plan(backends, Settings {
    step,
    maintenance: downtime,
    cutoff,
    max_out,
    default_timeout,
    min_drain: min(step * (min_drain else 0) * 4 / 3, year),
  })
}

fn expect_same_plan(backends: [Backend], settings: Settings) {
  expected = simulate_job(backends, settings) else {
    expect schedule.plan(backends, settings) fails :too_little_capacity(_, _, _)
    return
  }

  drains = schedule.plan(backends, settings)
  expect drains.map(d => "{d.backend.name} {d.curve.sessions} {[d.start, d.drained, d.back]}")
    == expected.map(server => "{server.backend.name} {server.at_start} {server.times()}")
  expect drains.map(drain => Int(drain.closed())) == expected.map(server => server.closed)
}
