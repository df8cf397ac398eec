// Runs the command on a job, and compares what it prints and draws with the slow model.
import server/scenarios { CommandResult, read_file, run_command }
import ../drain { Settings }
import ../main { too_short, with_tool }
import ../model { Server }
import ../pool { Backend }
import ../reader { Drawing }
import ../samples { timed_header }
import ../units

pub fn expect_simulated_job(backends: [Backend], settings: Settings) {
  rows = backends.map(backend => csv_row(backend, settings.step)).join("")
  var options =
    "--step {settings.step} --maintenance {settings.maintenance} --cutoff {settings.cutoff}"
  if settings.min_drain > 0s { options += " --min-drain {settings.min_drain}" }
  if settings.max_out is some(most) { options += " --max-out {most}" }
  if settings.default_timeout is some(steps) { options += " --timeout {settings.step * steps}" }
  with_tool(() => {
    outcome = run_command("- {options}", input: timed_header + rows)
    if short_timeout(backends, settings) is some(refusal) {
      expect outcome == refusal
      return
    }

    servers = model.simulate_job(backends, settings) else {
      expect outcome.exit_code == 1
      return
    }

    finish = servers.map(server => server.times()[2]).max() else panic("there are servers")
    lines = outcome.stdout.lines()
    expect outcome.exit_code == 0
    expect lines[0] == "Draining {servers.size} backends takes {elapsed(finish, settings)}"
    expect lines[6 + servers.size] == ""

    drawing = reader.read(read_file("drain.svg") else panic("there's no picture"))
    expect_overlap(servers, settings, lines, drawing)
    expect_closures(servers, settings, lines, drawing)
    expect_peak_note(drawing, finish, settings)
    for turn, server in servers {
      times = server.times().map(step => elapsed(step, settings))
      counts = ([server.at_start, server.closed] + server.gate).map(count => count.with_commas())
      expect lines[6 + turn].words().list().join(" ")
        == (["{turn + 1}", server.backend.name] + times + counts).join(" ")
      expect_strip(drawing, server, finish)
      expect_bars(drawing, server, finish)
      expect_mark(drawing, server, finish, settings)
    }
  })
}

fn csv_row(backend: Backend, step: Duration) -> Text {
  cell: Text = match backend.timeout {
    :default => ""
    :unlimited => "never"
    :after(steps) => "{step * steps}"
  }

  "{backend.name},{backend.capacity},{backend.sessions},{backend.half_life},{cell}\n"
}

// The refusal, if a timeout is below the minimum.
pub fn short_timeout(backends: [Backend], settings: Settings) -> CommandResult? {
  shortest = model.shortest_timeout(settings)
  minimum = elapsed(shortest, settings)
  if settings.default_timeout is some(steps) and steps < shortest {
    return too_short("--timeout", elapsed(steps, settings), minimum)
  }

  for row, backend in backends {
    if backend.timeout is :after(steps) and steps < shortest {
      return too_short("line {row + 2}: drain_timeout", elapsed(steps, settings), minimum)
    }
  }

  none
}

fn elapsed(steps: Int, settings: Settings) -> Text { units.span(steps * settings.step.seconds()) }

// The third line counts the servers that are out, and the picture has it under its settings.
fn expect_overlap(servers: [Server], settings: Settings, lines: [Str], drawing: Drawing) {
  counts = List.filled_by(servers[0].history.size, step => {
    servers.count(server => server.times()[0] <= step < server.times()[2])
  })

  most = counts.max() else panic("a job has steps")
  allowed = min(servers.size - 1, settings.max_out else servers.size)
  expect lines[2] == "At most {most} out at once, of {allowed} allowed."

  (second_line, overlap) = (drawing.label(lines[1]), drawing.label(lines[2]))
  expect overlap.x == second_line.x
  expect second_line.y + 13 < overlap.y < drawing.label("0s").y - 13
}

// The fourth line adds up what the servers close, and the picture has it under the third.
fn expect_closures(servers: [Server], settings: Settings, lines: [Str], drawing: Drawing) {
  length = settings.default_timeout.map(steps => elapsed(steps, settings)) else "none"
  timed_out = servers.count(server => server.closed > settings.cutoff)
  expect lines[3]
    == "Default timeout: {length}. Timed out: {timed_out} of {servers.size}. "
      + "Sessions closed: {servers.sum(server => server.closed).with_commas()}."

  (overlap, closures) = (drawing.label(lines[2]), drawing.label(lines[3]))
  expect closures.x == overlap.x
  expect overlap.y + 13 < closures.y < drawing.label("0s").y - 13
}

// Just if a column covers several steps, a note below the legend says how long a full one is.
fn expect_peak_note(drawing: Drawing, finish: Int, settings: Settings) {
  notes = drawing.labels.filter(label => label.text.contains("column"))
  if finish <= 900 {
    expect notes.is_empty()
    return
  }

  length = elapsed(finish.ceil_div(900), settings)
  expect notes.map(note => note.text) == ["Each column shows the highest load in {length}."]
  expect 12 < notes[0].y - drawing.label("0%").y < 30 and notes[0].y + 12 < drawing.height
}

// Beside the server's name, each pixel has the legend's color for the peak load in its column.
fn expect_strip(drawing: Drawing, server: Server, finish: Int) {
  legend = drawing.legend()
  capacity = server.backend.capacity
  var expected = List<Text>(), steps_done = 0
  for column in server.history[..finish].chunks(finish.ceil_div(900)) {
    peak = column.max() else panic("a column has steps")
    steps_done += column.size
    expect steps_done * 900 / finish > expected.size
    expected.grow_to(steps_done * 900 / finish, legend[min((peak * 100).ceil_div(capacity), 101)])
  }

  left = drawing.label("0s").x
  name = drawing.label(server.backend.name)
  expect drawing.scan(name.y)[left..left + 900] == expected
}

// Below the server's strip, a bar covers its whole drain and another any maintenance, in the
// legend's colors. Each has at least a pixel.
fn expect_bars(drawing: Drawing, server: Server, finish: Int) {
  edges = server.times().map(step => drawing.label("0s").x + step * 900 / finish)
  bar_top = drawing.label(server.backend.name).y + 10
  for phase, name in ["draining", "in maintenance"] {
    entry = drawing.label(name)
    color = drawing.scan(entry.y - 4)[entry.x - 12]
    bars = drawing.rectangles.filter(shape => shape.fill == color and shape.y == bar_top)
    expect bars.size == if server.times()[phase] < server.times()[phase + 1] { 1 } else { 0 }
    for bar in bars {
      expect (bar.x, bar.width) == (edges[phase], max(edges[phase + 1] - edges[phase], 1))
    }
  }
}

// Just if the server timed out, its row has the legend's mark, at the end of its draining bar and
// between its strip and the next.
fn expect_mark(drawing: Drawing, server: Server, finish: Int, settings: Settings) {
  entry = drawing.label("timed out")
  color = drawing.scan(entry.y - 4)[entry.x - 20]
  strip_top = drawing.label(server.backend.name).y - 18
  marks = drawing.rectangles.filter(
    shape => shape.fill == color and strip_top <= shape.y < strip_top + 40
  )
  expect marks.size == if server.closed > settings.cutoff { 1 } else { 0 }
  for mark in marks {
    expect mark.x + mark.width / 2 == drawing.label("0s").x + server.times()[1] * 900 / finish
    expect strip_top + 26 < mark.y and mark.y + mark.height < strip_top + 40
  }
}
