// The schedule in words, for a terminal.
import printf
import unicode
import ./drain { Drain, Settings }
import ./load { Gate }
import ./pool { Backend }
import ./schedule
import ./units { span }
import ./window

const key = """
  Times are from the start of the job. A drain starts once lingering + moved <= room:
    sessions   what the backend holds as it starts, including its share of moved load
    closed     sessions that are left when the drain ends, at the cutoff or its timeout
    lingering  sessions that are still on backends drained earlier
    moved      load of the backends that are out, including this one
    room       the survivors' capacity, less their own sessions
  A drain also waits until one more backend may be out.
  """

pub fn schedule_text(backends: [Backend], drains: [Drain], settings: Settings) -> Text {
  var rows: List<List<Text>> = [
    [
      "#", "backend", "start", "drained", "back", "sessions", "closed", "lingering", "moved",
      "room",
    ],
  ]
  for turn, drain in drains {
    gate = Gate(backends, drains[..turn], drain.backend, drain.start)
    times = [drain.start, drain.drained, drain.back].map(at => elapsed(at, settings))
    counts = [drain.curve.sessions, drain.closed(), gate.lingering, gate.moved, gate.room].map(
      n => n.with_commas()
    )
    rows.push(["{turn + 1}", drain.backend.name] + times + counts)
  }

  alignments =
    List.filled_by(rows[0].size, column => if column == 1 { unicode.Align.left } else { :right })
  """
    {headline(drains, settings)}
    {assumptions(settings)}
    {overlap(backends, drains, settings)}
    {closures(drains, settings)}

    {unicode.format_table(rows, alignments)}
    {key}

    """
}

pub fn headline(drains: [Drain], settings: Settings) -> Text {
  total = elapsed(schedule.finish(drains), settings)
  "Draining {drains.size.with_noun("backend", "backends")} takes {total}"
}

pub fn assumptions(settings: Settings) -> Text {
  cutoff = settings.cutoff.with_noun("session", "sessions")
  maintenance = if settings.maintenance == 0s {
    "No time is allowed for maintenance."
  } else {
    "Maintenance takes {elapsed(settings.maintenance_steps(), settings)} each."
  }

  minimum = if settings.min_drain == 0s {
    ""
  } else {
    " Minimum drain: {elapsed(settings.shortest_drain(), settings)}."
  }

  "Steps of {span(settings.step.seconds())}. A drain ends at {cutoff} left. {maintenance}{minimum}"
}

pub fn overlap(backends: [Backend], drains: [Drain], settings: Settings) -> Text {
  most = schedule.most_out(drains)
  allowed = schedule.allowed_out(backends, settings)
  "At most {most.with_commas()} out at once, of {allowed.with_commas()} allowed."
}

pub fn closures(drains: [Drain], settings: Settings) -> Text {
  length = settings.default_timeout.map(steps => elapsed(steps, settings)) else "none"
  timed_out = drains.count(drain => drain.has_timed_out(settings))
  "Default timeout: {length}. "
    + "Timed out: {timed_out.with_commas()} of {drains.size.with_commas()}. "
    + "Sessions closed: {schedule.total_closed(drains).with_commas()}."
}

pub fn refusal(problem: schedule.CannotSpare) -> Text {
  (name, reason) = match problem {
    :only_backend(name) => (name, "nothing would be left in service")
    :too_little_capacity(name, sessions, others_capacity) => (
      name,
      "the pool has {sessions.with_noun("session", "sessions")}, "
        + "and the other backends can hold only {others_capacity.with_commas()}",
    )
  }

  "{printf.replace_control_chars(name)} can't be drained: {reason}"
}

pub fn lateness(problem: window.TooLate, settings: Settings) -> Text {
  shortest = if settings.min_drain == 0s {
    "one step"
  } else {
    "the minimum of {elapsed(settings.shortest_drain(), settings)}"
  }

  "no default timeout fits the window: "
    + "with {shortest}, the job takes {elapsed(problem.steps, settings)}"
}

fn elapsed(steps: Size, settings: Settings) -> Text { span(steps * settings.step.seconds()) }
