// A bound on the job's length, which lets the search for a default timeout rule out many at once.
//
// A shorter default can make a longer job, but in just one way: a drain that starts at another step
// may begin with more moved load. The best case leaves that load out wherever it's in doubt.
part of schedule

// No plan ends sooner than this, if its default is `shortest` or longer.
pub fn best_finish(backends: [Backend], timing: Timing, shortest: Timeout) -> Size {
  finish(best_case(backends, timing.with_default(shortest)))
}

// Until a drain times out by the default, a longer default changes nothing, so this is the plan
// itself. From then on, each drain begins with only the sessions that the file gives.
fn best_case(backends: [Backend], timing: Timing) -> List<Drain> {
  require_spare_backend(backends)

  var drains = List<Drain>()
  for next in drain_order(backends) {
    start = earliest_start(backends, drains, next, timing)
    sessions = if drains.any(drain => drain.drained <= start and is_cut_short(drain, timing)) {
      next.sessions
    } else {
      Spread(backends, drains, max(start - 1, 0)).sessions_on(next)
    }

    drains.push(Drain(next, sessions, start, timing))
  }

  drains
}

fn is_cut_short(drain: Drain, timing: Timing) -> Bool {
  drain.backend.timeout is :default and drain.has_timed_out(timing)
}
