// A slow, plain simulation of the job, minute by minute, which shares no logic with the planner.
import ./drain { Timing }
import ./pool { Backend }
import ./schedule

type Small = Int where 1 <= it <= 8
data Sample { capacity: Small, sessions: Small, half_life: Small }
type Samples = List<Sample> where 2 <= it.size <= 9

data Server {
  backend: Backend,
  held: Int,
  start: Int? = none,
  at_start: Int = 0,
  drained: Int? = none,
  is_out: Bool = false,
}

fn projected(sessions: Int, half_life: Duration, minutes: Int) -> Int {
  exact = F64(sessions) * F64(0.5).pow(F64(minutes) / F64(half_life / 1m))
  exact.ceil().to_int() else panic("it's a small number")
}

fn minutes_to_drain(backend: Backend, cutoff: Int) -> Int {
  var minutes = 0
  while projected(backend.sessions, backend.half_life, minutes) > cutoff { minutes += 1 }
  minutes
}

fn spare(server: Server) -> Int { max(0, server.backend.capacity - server.backend.sessions) }

// Returns a line for each drain in order, or none if the job gets stuck.
fn simulate_job(backends: [Backend], maintenance: Int, cutoff: Int) -> List<Text>? {
  var servers = backends
    .sorted_by(backend => -minutes_to_drain(backend, cutoff))
    .map(backend => Server { backend, held: backend.sessions })
  var lines: List<Text> = List.filled(servers.size, ""), turn = 0, now = 0
  demand = backends.sum(backend => Int(backend.sessions))

  while turn < servers.size or servers.any(server => server.is_out) {
    for index, edit server in servers {
      if server.is_out and server.start is some(start) {
        if server.drained is none {
          server.held = projected(server.at_start, server.backend.half_life, now - start)
          if server.held <= cutoff {
            server.held = 0
            server.drained = now
          }
        }

        if server.drained is some(drained) and now == drained + maintenance {
          server.is_out = false
          lines[index] = "{server.backend.name} {server.at_start} {start}-{drained}-{now}"
        }
      }
    }

    if turn < servers.size {
      next = servers[turn].backend.name
      survivors = servers.filter(server => not server.is_out and server.backend.name != next)
      lingering = servers.filter(server => server.is_out).sum(server => server.held)
      if lingering + demand <= survivors.sum(server => Int(server.backend.capacity)) {
        servers[turn] = Server {
          ..servers[turn],
          start: now,
          at_start: servers[turn].held,
          is_out: true,
        }

        turn += 1
      } else if not servers.any(server => server.is_out) {
        return none
      }
    }

    moved = servers.filter(server => server.is_out).sum(server => Int(server.backend.sessions))
    all_spare = servers.filter(server => not server.is_out).sum(server => spare(server))
    for edit server in servers {
      if server.is_out { continue }
      share = if moved == 0 { 0 } else { (moved * spare(server)).ceil_div(all_spare) }
      server.held = server.backend.sessions + share
    }

    now += 1
  }

  lines
}

test "the plan matches a minute-by-minute simulation" (
  samples: Samples,
  maintenance: Small,
  cutoff: Small,
) {
  backends = List.filled_by(samples.size, index => Backend {
    name: "web-{index}",
    capacity: 60 + samples[index].capacity * 20,
    sessions: (samples[index].sessions - 1) * 16,
    half_life: samples[index].half_life * 1m,
  })

  timing = Timing { step: 1m, maintenance: (maintenance - 1) * 1m, cutoff }

  expected = simulate_job(backends, maintenance - 1, cutoff) else {
    expect schedule.plan(backends, timing) fails schedule.CannotSpare { .. }
    return
  }

  drains = schedule.plan(backends, timing)
  expect drains.map(d => "{d.backend.name} {d.curve.sessions} {d.start}-{d.drained}-{d.back}")
    == expected
}
