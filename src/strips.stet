// Each backend's heat over the course of the job, in columns of one or more steps.
import ./drain { Drain }
import ./heat { Level }
import ./load { Spread }
import ./pool { Backend, Count }
import ./schedule

// Returns a row of columns for each drain. A column has the peak of its steps, so that a short
// spike in a long job isn't lost.
pub fn levels(backends: [Backend], drains: [Drain], column_steps: Size) -> List<List<Level>> {
  require column_steps > 0
  proved require load.always_has_room(backends, drains)

  finish = schedule.finish(drains)
  columns = finish.ceil_div(column_steps)
  var rows: List<List<Level>> = List.filled(drains.size, List.filled(columns, 0))

  // A load rises only when a backend leaves or returns, so a column's peak is at one of those steps
  // or at its first.
  var steps = Set.of(List.filled_by(columns, column => column * column_steps))
  for drain in drains {
    steps.add(drain.start)
    if drain.back < finish { steps.add(drain.back) }
  }

  for at in steps {
    spread = Spread(backends, drains, at)
    for row, drain in drains {
      edit peak = rows[row][at / column_steps]
      peak = max(peak, heat.level(sessions_at(drain, spread, at), drain.backend.capacity))
    }
  }

  rows
}

fn sessions_at(drain: Drain, spread: Spread, at: Size) -> Count {
  if drain.is_out(at) { drain.lingering(at) } else { spread.sessions_on(drain.backend) }
}
