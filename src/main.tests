// These tests run the real main on a simulated machine.
import sim
import server/scenarios { CommandResult, main_host, read_file, run_command, write_file }
import ./model { Server }
import ./reader { Drawing }
import ./samples {
  Samples, Small, backends_from, example, four, header, mixed, noted_header, three, timed_header,
}

pub fn with_tool(scene: fn()) {
  scenarios.run(main, autostart: false, files: [("pool.csv", three)], scene)
}

pub fn complaint(exit_code: u8, message: Str) -> CommandResult {
  CommandResult { exit_code, stderr: "drain-curves: {message}\n" }
}

// The refusal of a timeout that's below the minimum.
pub fn too_short(culprit: Str, length: Str, minimum: Str) -> CommandResult {
  complaint(
    2,
    "{culprit} is shorter than --min-drain: "
      + "in whole steps, the timeout is {length} and the minimum is {minimum}",
  )
}

const key = """

  Times are from the start of the job. A drain starts once lingering + moved <= room:
    sessions   what the backend holds as it starts, including its share of moved load
    closed     sessions that are left when the drain ends, at the cutoff or its timeout
    lingering  sessions that are still on backends drained earlier
    moved      load of the backends that are out, including this one
    room       the survivors' capacity, less their own sessions
  A drain also waits until one more backend may be out.

  """

pub const schedule_of_three = """
  Draining 3 backends takes 12m
  Steps of 1m. A drain ends at 1 session left. No time is allowed for maintenance.
  At most 2 out at once, of 2 allowed.
  Default timeout: none. Timed out: 0 of 3. Sessions closed: 3.

  #  backend  start  drained  back  sessions  closed  lingering  moved  room
  1  c           0s       5m    5m        20       1          0     20   130
  2  b           1m       7m    7m        41       1         10     50    60
  3  a           5m      12m   12m        90       1          3     70    80

  """
  + key

// The command prints exactly these lines, and then the key.
pub fn expect_schedule(input: Str, options: Str, lines: Str) {
  with_tool(() => {
    expect run_command("- {options}", input: input) == CommandResult { stdout: "{lines}\n{key}" }
  })
}

test "it prints the schedule for a file, or for standard input" with scenarios {
  with_tool(() => {
    expect run_command("pool.csv") == CommandResult { stdout: schedule_of_three }
    expect run_command("-", input: three) == CommandResult { stdout: schedule_of_three }
  })
}

test "the options change the plan" with scenarios {
  with_tool(() => {
    lines = run_command("pool.csv --step 30s --maintenance 9m50s --cutoff 10").stdout
      .lines()
      .map(line => copy line)
    expect lines[0] == "Draining 3 backends takes 24m 30s"
    expect lines[1] == "Steps of 30s. A drain ends at 10 sessions left. Maintenance takes 10m each."
  })
}

test "bad input exits with 2" with scenarios {
  with_tool(() => {
    expect run_command("x") == complaint(2, "\"x\": no such file or folder")
    expect run_command("-", input: header) == complaint(2, "there are no backends")
    expect run_command("-", input: header + "a,1,1,1m\na,1,1,1m\n")
      == complaint(2, "line 3: the name is already on line 2")
    for option in ["--step 0s", "--step 1.5s", "--step 366d", "--maintenance=-1s", "--cutoff 0"] {
      expect run_command("pool.csv {option}").exit_code == 2
    }
  })
}

test "the schedule and the saved picture show the simulated job" (
  samples: Samples<2, 6, 8>,
  step: Small,
  maintenance: Small,
  cutoff: Small,
  max_out: Small?,
  default_timeout: Small?,
  min_drain: Small?,
) with scenarios {
  backends = backends_from(samples, half_life: number => number * 12.5s)
  timing = Timing {
    step: step * 7s,
    maintenance: (maintenance - 1) * 10s,
    cutoff,
    max_out,
    default_timeout,
    min_drain: (min_drain else 0) * 25s,
  }

  expect_simulated_job(backends, timing)

  // Many of those are refused for a timeout below the minimum, so try them with it raised.
  if short_timeout(backends, timing) is none { return }
  shortest = model.shortest_timeout(timing)
  raised = backends.map(backend => {
    :after(steps) = backend.timeout else return backend
    Backend { ..backend, timeout: :after(max(steps, shortest)) }
  })

  expect_simulated_job(raised, Timing {
    ..timing,
    default_timeout: timing.default_timeout.map(steps => max(steps, shortest)),
  })
}

// The drains take 7 or 8 steps and never overlap, so these jobs have 899 to 902 steps, and so on.
test "around 900 steps, a column goes from showing one step to the peak of several" with scenarios {
  backends = [
    Backend { name: "a", capacity: 16, sessions: 8, half_life: 1s },
    Backend { name: "b", capacity: 16, sessions: 8, half_life: each(1s, 1.25s) },
  ]
  maintenance = each(446s, 447s, 896s, 897s, 1400s)
  expect_simulated_job(backends, Timing { step: 1s, maintenance, cutoff: 1 })
}

test "in a long job with overlapping drains, each column shows its peak" with scenarios {
  backends = [
    Backend { name: "slow", capacity: 900, sessions: 700, half_life: 2m },
    Backend { name: "spike", capacity: 400, sessions: 10, half_life: 300ms },
    Backend { name: "over", capacity: 100, sessions: 130, half_life: 20s },
    Backend { name: "idle", capacity: 700, sessions: 0, half_life: 1m },
    Backend { name: "middling", capacity: 800, sessions: 300, half_life: 45s },
  ]
  expect_simulated_job(backends, Timing {
    step: 1s,
    maintenance: each(0s, 1s, 500s),
    cutoff: 2,
    default_timeout: each(none, 100),
  })
}

test "in a long job, the strips and the bars cover the extra time" with scenarios {
  backends = [
    Backend { name: "slow", capacity: 900, sessions: 700, half_life: 3m },
    Backend { name: "quick", capacity: 400, sessions: 300, half_life: 40s },
    Backend { name: "cut", capacity: 500, sessions: 90, half_life: 1m, timeout: :after(300) },
    Backend { name: "idle", capacity: 700, sessions: 0, half_life: 1m },
  ]
  expect_simulated_job(backends, Timing { step: 1s, maintenance: 2m, cutoff: 100, min_drain: 5m })
}

test "a long job's picture says that it shows peaks, and over how long" with scenarios {
  (options, length) = each(("--step 1s", "10s"), ("--step 45s --maintenance 6h", "1m 30s"))
  with_tool(() => {
    expect run_command("- {options}", input: example).exit_code == 0
    saved = read_file("drain.svg") else panic("there's no picture")
    expect saved.contains(">Each column shows the highest load in {length}.<")
  })
}

fn csv_row(backend: Backend, step: Duration) -> Text {
  cell: Text = match backend.timeout {
    :default => ""
    :unlimited => "never"
    :after(steps) => "{step * steps}"
  }

  "{backend.name},{backend.capacity},{backend.sessions},{backend.half_life},{cell}\n"
}

// The refusal, if a timeout is below the minimum.
fn short_timeout(backends: [Backend], timing: Timing) -> CommandResult? {
  shortest = model.shortest_timeout(timing)
  minimum = elapsed(shortest, timing)
  if timing.default_timeout is some(steps) and steps < shortest {
    return too_short("--timeout", elapsed(steps, timing), minimum)
  }

  for row, backend in backends {
    if backend.timeout is :after(steps) and steps < shortest {
      return too_short("line {row + 2}: drain_timeout", elapsed(steps, timing), minimum)
    }
  }

  none
}

fn expect_simulated_job(backends: [Backend], timing: Timing) {
  rows = backends.map(backend => csv_row(backend, timing.step)).join("")
  var options = "--step {timing.step} --maintenance {timing.maintenance} --cutoff {timing.cutoff}"
  if timing.min_drain > 0s { options += " --min-drain {timing.min_drain}" }
  if timing.max_out is some(most) { options += " --max-out {most}" }
  if timing.default_timeout is some(steps) { options += " --timeout {timing.step * steps}" }
  with_tool(() => {
    outcome = run_command("- {options}", input: timed_header + rows)
    if short_timeout(backends, timing) is some(refusal) {
      expect outcome == refusal
      return
    }

    servers = model.simulate_job(backends, timing) else {
      expect outcome.exit_code == 1
      return
    }

    finish = servers.map(server => server.times()[2]).max() else panic("there are servers")
    lines = outcome.stdout.lines()
    expect outcome.exit_code == 0
    expect lines[0] == "Draining {servers.size} backends takes {elapsed(finish, timing)}"
    expect lines[6 + servers.size] == ""

    drawing = reader.read(read_file("drain.svg") else panic("there's no picture"))
    expect_overlap(servers, timing, lines, drawing)
    expect_closures(servers, timing, lines, drawing)
    expect_peak_note(drawing, finish, timing)
    for turn, server in servers {
      times = server.times().map(step => elapsed(step, timing))
      counts = ([server.at_start, server.closed] + server.gate).map(count => count.with_commas())
      expect lines[6 + turn].words().list().join(" ")
        == (["{turn + 1}", server.backend.name] + times + counts).join(" ")
      expect_strip(drawing, server, finish)
      expect_bars(drawing, server, finish)
      expect_mark(drawing, server, finish, timing)
    }
  })
}

// The third line counts the servers that are out, and the picture has it under its settings.
fn expect_overlap(servers: [Server], timing: Timing, lines: [Str], drawing: Drawing) {
  counts = List.filled_by(servers[0].history.size, step => {
    servers.count(server => server.times()[0] <= step < server.times()[2])
  })

  most = counts.max() else panic("a job has steps")
  allowed = min(servers.size - 1, timing.max_out else servers.size)
  expect lines[2] == "At most {most} out at once, of {allowed} allowed."

  (settings, overlap) = (drawing.label(lines[1]), drawing.label(lines[2]))
  expect overlap.x == settings.x
  expect settings.y + 13 < overlap.y < drawing.label("0s").y - 13
}

// The fourth line adds up what the servers close, and the picture has it under the third.
fn expect_closures(servers: [Server], timing: Timing, lines: [Str], drawing: Drawing) {
  length = timing.default_timeout.map(steps => elapsed(steps, timing)) else "none"
  timed_out = servers.count(server => server.closed > timing.cutoff)
  expect lines[3]
    == "Default timeout: {length}. Timed out: {timed_out} of {servers.size}. "
      + "Sessions closed: {servers.sum(server => server.closed).with_commas()}."

  (overlap, closures) = (drawing.label(lines[2]), drawing.label(lines[3]))
  expect closures.x == overlap.x
  expect overlap.y + 13 < closures.y < drawing.label("0s").y - 13
}

// Just if a column covers several steps, a note below the legend says how long a full one is.
fn expect_peak_note(drawing: Drawing, finish: Int, timing: Timing) {
  notes = drawing.labels.filter(label => label.text.contains("column"))
  if finish <= 900 {
    expect notes.is_empty()
    return
  }

  length = elapsed(finish.ceil_div(900), timing)
  expect notes.map(note => note.text) == ["Each column shows the highest load in {length}."]
  expect 12 < notes[0].y - drawing.label("0%").y < 30 and notes[0].y + 12 < drawing.height
}

fn elapsed(steps: Int, timing: Timing) -> Text { report.span(steps * timing.step.seconds()) }

// Beside the server's name, each pixel has the legend's color for the peak load in its column.
fn expect_strip(drawing: Drawing, server: Server, finish: Int) {
  legend = drawing.legend()
  capacity = server.backend.capacity
  var expected = List<Text>(), steps_done = 0
  for column in server.history[..finish].chunks(finish.ceil_div(900)) {
    peak = column.max() else panic("a column has steps")
    steps_done += column.size
    expect steps_done * 900 / finish > expected.size
    expected.grow_to(steps_done * 900 / finish, legend[min((peak * 100).ceil_div(capacity), 101)])
  }

  left = drawing.label("0s").x
  name = drawing.label(server.backend.name)
  expect drawing.scan(name.y)[left..left + 900] == expected
}

// Below the server's strip, a bar covers its whole drain and another any maintenance, in the
// legend's colors. Each has at least a pixel.
fn expect_bars(drawing: Drawing, server: Server, finish: Int) {
  edges = server.times().map(step => drawing.label("0s").x + step * 900 / finish)
  bar_top = drawing.label(server.backend.name).y + 10
  for phase, name in ["draining", "in maintenance"] {
    entry = drawing.label(name)
    color = drawing.scan(entry.y - 4)[entry.x - 12]
    bars = drawing.rectangles.filter(shape => shape.fill == color and shape.y == bar_top)
    expect bars.size == if server.times()[phase] < server.times()[phase + 1] { 1 } else { 0 }
    for bar in bars {
      expect (bar.x, bar.width) == (edges[phase], max(edges[phase + 1] - edges[phase], 1))
    }
  }
}

// Just if the server timed out, its row has the legend's mark, at the end of its draining bar and
// between its strip and the next.
fn expect_mark(drawing: Drawing, server: Server, finish: Int, timing: Timing) {
  entry = drawing.label("timed out")
  color = drawing.scan(entry.y - 4)[entry.x - 20]
  strip_top = drawing.label(server.backend.name).y - 18
  marks = drawing.rectangles.filter(
    shape => shape.fill == color and strip_top <= shape.y < strip_top + 40
  )
  expect marks.size == if server.closed > timing.cutoff { 1 } else { 0 }
  for mark in marks {
    expect mark.x + mark.width / 2 == drawing.label("0s").x + server.times()[1] * 900 / finish
    expect strip_top + 26 < mark.y and mark.y + mark.height < strip_top + 40
  }
}
