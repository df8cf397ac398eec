// Each backend's heat over the course of the job, in columns of one or more steps.
import ./drain { Drain, lingering_never_rises }
import ./heat { Level }
import ./load { Spread }
import ./pool { Backend }
import ./schedule
import ./units { Count }

// What a drain's backend holds at a step, whether it's in service or not.
pub spec fn sessions_on(backends: [Backend], drains: [Drain], drain: Drain, at: Size) -> Int {
  claim result >= 0

  if drain.is_out_spec(at) {
    drain.lingering_spec(at)
  } else {
    load.held(backends, drains, drain.backend, at)
  }
}

pub spec fn heat_at(backends: [Backend], drains: [Drain], drain: Drain, at: Size) -> Int {
  heat.level_spec(sessions_on(backends, drains, drain, at), drain.backend.capacity)
}

// The greatest heat at the steps `from..to`.
spec fn peak(backends: [Backend], drains: [Drain], drain: Drain, from: Int, to: Size) -> Int {
  decreases to - from
  claim result >= 0
  claim every at: Size {
    if from <= at < to { heat_at(backends, drains, drain, at) <= result }
  }

  claim result == 0 or any at: Size {
    from <= at < to and heat_at(backends, drains, drain, at) == result
  }

  if to <= from or to == 0 { return 0 }
  max(peak(backends, drains, drain, from, to - 1), heat_at(backends, drains, drain, to - 1))
}

// The greatest heat in one column of a job that has `finish` steps.
pub spec fn column_peak(
  backends: [Backend],
  drains: [Drain],
  drain: Drain,
  column: Size,
  column_steps: Size,
  finish: Size,
) -> Int {
  peak(backends, drains, drain, column * column_steps, min((column + 1) * column_steps, finish))
}

// Returns a row of columns for each drain. A column has the peak of its steps, so that a short
// spike in a long job isn't lost.
pub fn levels(backends: [Backend], drains: [Drain], column_steps: Size) -> List<List<Level>> {
  require column_steps > 0
  proved require load.always_has_room(backends, drains)

  claim result.size == drains.size
  claim every row in result { row.size == schedule.finish(drains).ceil_div(column_steps) }
  claim every row, drain in drains {
    every column, level in result[row] {
      level == column_peak(backends, drains, drain, column, column_steps, schedule.finish(drains))
    }
  }

  finish = schedule.finish(drains)
  columns = finish.ceil_div(column_steps)
  var rows: List<List<Level>> = List.filled(drains.size, List.filled(columns, 0))

  steps = possible_peaks(drains, column_steps, finish)
  for done, at in steps {
    invariant rows.size == drains.size and every row in rows { row.size == columns }
    invariant every row, drain in drains {
      every column, level in rows[row] {
        level <= column_peak(backends, drains, drain, column, column_steps, finish)
      }
    }

    invariant every row, drain in drains {
      every seen in steps[..done] {
        heat_at(backends, drains, drain, seen) <= rows[row][seen / column_steps]
      }
    }

    raise_column(edit rows, at / column_steps, levels_at(backends, drains, at))
  }

  prove every row, drain in drains {
    every column, level in rows[row] {
      level >= column_peak(backends, drains, drain, column, column_steps, finish)
    }
  } by {
    prove every at: Size {
      if column * column_steps <= at < min((column + 1) * column_steps, finish) {
        at / column_steps == column
      }
    }

    peak_is_at_a_change(
      backends,
      drains,
      drain,
      column * column_steps,
      min((column + 1) * column_steps, finish),
      level,
    )
  }

  rows
}

spec fn changes_at(drains: [Drain], at: Int) -> Bool {
  any drain in drains { drain.start == at or drain.back == at }
}

// A load rises only when a backend leaves or returns, so a column's peak is at one of those steps
// or at its first.
fn possible_peaks(drains: [Drain], column_steps: Size, finish: Size) -> List<Size> {
  require column_steps > 0

  claim every at in result { at < finish }
  claim every at: Size {
    if at < finish and (at % column_steps == 0 or changes_at(drains, at)) { result.has(at) }
  }

  firsts: List<Size> =
    List.filled_by(finish.ceil_div(column_steps), column => column * column_steps)
  prove every at: Size {
    if at < finish and at % column_steps == 0 { firsts[at / column_steps] == at }
  }

  var steps = Set.of(firsts)
  for drain in drains {
    if drain.start < finish { steps.add(drain.start) }
    if drain.back < finish { steps.add(drain.back) }
  }

  steps.keys()
}

// Each backend's heat at one step.
fn levels_at(backends: [Backend], drains: [Drain], at: Size) -> List<Level> {
  proved require load.has_room(backends, drains, at)

  claim result.size == drains.size
  claim every row, drain in drains { result[row] == heat_at(backends, drains, drain, at) }

  spread = Spread(backends, drains, at)
  drains.map(drain => heat.level(sessions_at(drain, spread, at), drain.backend.capacity))
}

fn sessions_at(drain: Drain, spread: Spread, at: Size) -> Count {
  if drain.is_out(at) { drain.lingering(at) } else { spread.sessions_on(drain.backend) }
}

fn raise_column(edit rows: List<List<Level>>, column: Size, heats: [Level]) {
  proved require heats.size == rows.size, every row in rows { column < row.size }

  claim rows.size == (old rows).size
  claim every row, before in old rows {
    rows[row] == before.with_item_at(column, max(before[column], heats[row]))
  }

  for row, level in heats { rows[row][column] = max(rows[row][column], level) }
}

proof fn peak_is_at_a_change(
  backends: [Backend],
  drains: [Drain],
  drain: Drain,
  from: Int,
  to: Size,
  level: Int,
) {
  require drains.has(drain), level >= 0, 0 <= from
  require every at: Size {
    if from <= at < to and (at == from or changes_at(drains, at)) {
      heat_at(backends, drains, drain, at) <= level
    }
  }

  decreases to - from

  claim peak(backends, drains, drain, from, to) <= level

  if from < to {
    peak_is_at_a_change(backends, drains, drain, from, to - 1, level)
    if from < to - 1 and not changes_at(drains, to - 1) {
      cools_between_changes(backends, drains, drain, to - 2, to - 1)
    }
  }
}

proof fn cools_between_changes(
  backends: [Backend],
  drains: [Drain],
  drain: Drain,
  before: Size,
  at: Size,
) {
  require drains.has(drain), at == before + 1, not changes_at(drains, at)

  claim heat_at(backends, drains, drain, at) <= heat_at(backends, drains, drain, before)

  prove every each in drains { each.is_out_spec(at) == each.is_out_spec(before) }

  if drain.is_out_spec(at) { lingering_never_rises(drain, before, at) }
}
