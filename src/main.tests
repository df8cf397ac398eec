// These tests run the real main on a simulated machine.
import server/scenarios { CommandResult, main_host, read_file, run_command, write_file }
import ./model { Server }
import ./reader { Drawing }

const header = "name,capacity,sessions,half_life\n"
const three = header + "c,100,20,1m\nb,100,30,1m\na,100,40,1m\n"

const example: Str = embed "../examples/pool.csv"

fn with_tool(scene: fn()) {
  scenarios.run(main, autostart: false, files: [("pool.csv", three)], scene)
}

fn complaint(exit_code: u8, message: Str) -> CommandResult {
  CommandResult { exit_code, stderr: "drain-curves: {message}\n" }
}

const schedule_of_three = """
  Draining 3 backends takes 12m
  Steps of 1m. A drain ends at 1 session left. No time is allowed for maintenance.

  #  backend  start  drained  back  sessions  lingering  moved  room
  1  c           0s       5m    5m        20          0     20   130
  2  b           1m       7m    7m        41         10     50    60
  3  a           5m      12m   12m        90          3     70    80

  Times are from the start of the job. A drain starts once lingering + moved <= room:
    sessions   what the backend holds as it starts, including its share of moved load
    lingering  sessions that are still on backends drained earlier
    moved      load of the backends that are out, including this one
    room       the survivors' capacity, less their own sessions

  """

test "it prints the schedule for a file, or for standard input" with scenarios {
  with_tool(() => {
    expect run_command("pool.csv") == CommandResult { stdout: schedule_of_three }
    expect run_command("-", input: three) == CommandResult { stdout: schedule_of_three }
  })
}

test "the options change the plan" with scenarios {
  with_tool(() => {
    lines = run_command("pool.csv --step 30s --maintenance 9m50s --cutoff 10").stdout
      .lines()
      .map(line => copy line)
    expect lines[0] == "Draining 3 backends takes 24m 30s"
    expect lines[1] == "Steps of 30s. A drain ends at 10 sessions left. Maintenance takes 10m each."
  })
}

test "a spare goes first, and doesn't hold up the end of the job" with scenarios {
  with_tool(() => {
    printed = run_command("- --maintenance 10m", input: example + "spare,4000,0,12m\n").stdout
    expect printed.lines()[0] == "Draining 11 backends takes 2h 22m"
    expect printed.contains(" 1  spare ")
  })
}

test "equal half-lives go by sessions and then by the file, however they're written"
    with scenarios {
  (one, same) = each(("1m", "60s"), ("1.1h", "66m"), ("261s", "4.35m"), ("1m 30s", "1.5m"))
  with_tool(() => {
    rows = "a,1000,64,{one}\nz,1000,32,{same}\nc,1000,32,{one}\nd,1000,99,2h\n"
    lines = run_command("-", input: header + rows).stdout.lines().map(line => copy line)
    expect lines[4..8].filter_map(line => line.words().get(1)) == ["d", "z", "c", "a"]
  })
}

test "a count that's a hair over a whole number is printed rounded up" with scenarios {
  with_tool(() => {
    idle = ["b", "c", "d"].map(name => "{name},1000000000,0,1s\n").join("")
    printed = run_command("-", input: header + "a,1000000000,131836323,2m\n" + idle).stdout
    expect printed.lines()[7].words().list().join(" ")
      == "4 d 3m 4m 4m 65,918,162 46,611,180 131,836,323 2,000,000,000"
  })
}

test "a pool that can't spare a backend exits with 1" with scenarios {
  with_tool(() => {
    expect run_command("-", input: header + "a,100,60,1m\nb,90,50,1m\n") == complaint(
      1,
      "a can't be drained: the pool has 110 sessions, and the other backends can hold only 90",
    )
  })
}

test "a pool with no sessions doesn't go out altogether" with scenarios {
  with_tool(() => {
    idle = header + "a,10,0,1m\nb,10,0,1m\nc,10,0,1m\n"
    printed = run_command("- --maintenance 10m", input: idle).stdout
    expect printed.contains("3  c          11m      12m   22m ")
  })
}

test "a pool of one backend exits with 1, even if it has no sessions" with scenarios {
  sessions = each(0, 5)
  with_tool(() => {
    expect run_command("-", input: header + "solo,10,{sessions},1m\n")
      == complaint(1, "solo can't be drained: nothing would be left in service")
  })
}

test "bad input exits with 2" with scenarios {
  with_tool(() => {
    expect run_command("x") == complaint(2, "\"x\": no such file or folder")
    expect run_command("-", input: header) == complaint(2, "there are no backends")
    expect run_command("-", input: header + "a,1,1,1m\na,1,1,1m\n")
      == complaint(2, "line 3: the name is already on line 2")
    for option in ["--step 0s", "--step 1.5s", "--step 366d", "--maintenance=-1s", "--cutoff 0"] {
      expect run_command("pool.csv {option}").exit_code == 2
    }
  })
}

test "--max-out is a whole number from 1 to a billion, or the command exits with 2" with scenarios {
  with_tool(() => {
    expect run_command("pool.csv --max-out 1000000000") == run_command("pool.csv")
    for value in ["0", "-1", "1.5", "1,000", "two", "1000000001", "9".repeat(30), ""] {
      outcome = run_command("pool.csv --max-out {value}")
      expect (outcome.exit_code, outcome.stdout) == (2, "")
      expect outcome.stderr.contains("--max-out")
    }
  })
}

test "the picture is saved as drain.svg, or where --out says" with scenarios {
  with_tool(() => {
    expect run_command("pool.csv --out team.svg").exit_code == 0
    expect read_file("drain.svg") is none
    expect run_command("pool.csv").exit_code == 0

    saved = read_file("drain.svg") else panic("there's no picture")
    expect saved.contains("<title>Draining 3 backends takes 12m</title>")
    expect read_file("team.svg") == saved
  })
}

test "the picture never replaces the pool, and a refused pool saves nothing" with scenarios {
  with_tool(() => {
    expect run_command("pool.csv -o ./pool.csv")
      == complaint(2, "the picture would overwrite the pool")
    expect read_file("pool.csv") == three
    expect run_command("-", input: header + "a,100,60,1m\n").exit_code == 1
    expect read_file("drain.svg") is none
  })
}

test "the picture doesn't replace a pool that came by standard input" with scenarios {
  with_tool(() => {
    exit_code = run_command("- -o pool.csv", input: three).exit_code
    expect (exit_code, read_file("pool.csv")) == (2, three)
  })
}

test "a picture that can't be saved exits with 3" with scenarios {
  with_tool(() => {
    expect run_command("pool.csv -o nowhere/a.svg")
      == complaint(3, "the picture wasn't saved: \"nowhere/a.svg\": no such file or folder")
  })
}

test "a file that can't be checked for a pool is kept, and the command exits with 3"
    with scenarios {
  with_tool(() => {
    main_host().edit_disk(disk => { disk.denied = ["pool.csv"] })
    expect run_command("- -o pool.csv", input: three)
      == complaint(3, "the picture wasn't saved: \"pool.csv\": access is denied")
  })
}

type Small = Int where 1 <= it <= 8
data Sample { capacity: Small, sessions: Small, half_life: Small }
type Samples = List<Sample> where 2 <= it.size <= 6

test "the schedule and the saved picture show the simulated job" (
  samples: Samples,
  step: Small,
  maintenance: Small,
  cutoff: Small,
  max_out: Small?,
) with scenarios {
  backends = List.filled_by(samples.size, index => Backend {
    name: "web-{index}",
    capacity: 60 + samples[index].capacity * 20,
    sessions: (samples[index].sessions - 1) * 16,
    half_life: samples[index].half_life * 12.5s,
  })

  expect_simulated_job(backends, Timing {
    step: step * 7s,
    maintenance: (maintenance - 1) * 10s,
    cutoff,
    max_out,
  })
}

test "a saved pool is never replaced, whatever is planned and however it's read" (
  samples: Samples,
  is_from_spreadsheet: Bool,
) with scenarios {
  rows = List.filled_by(samples.size, index => {
    sample = samples[index]
    "web-{index},{60 + sample.capacity},{sample.sessions},{sample.half_life}m\n"
  })

  plain = header + rows.join("")
  saved = if is_from_spreadsheet {
    "\u{feff}{plain.replace("name", "Name").replace("\n", "\r\n")}"
  } else {
    plain
  }

  (path, option) = each(("saved.csv", "-o saved.csv"), ("drain.svg", ""))
  (source, input) = each(
    ("./{path}", ""),
    ("pool.csv", ""),
    ("-", saved),
    ("-", header + rows[1..].join("") + "spare,100,0,1m\n"),
  )

  with_tool(() => {
    write_file(path, saved)
    outcome = run_command("{source} {option}", input: input)
    expect read_file(path) == saved
    expect (outcome.exit_code, outcome.stdout) == (2, "")
  })
}

test "the picture replaces an earlier one, or any other file that isn't a pool" (other: List<u8>)
    with scenarios {
  with_tool(() => {
    expect run_command("pool.csv -o expected.svg").exit_code == 0
    expect run_command("pool.csv --maintenance 1h").exit_code == 0
    write_file("other", other)
    for path in ["drain.svg", "other"] {
      expect run_command("- -o {path}", input: three) == CommandResult { stdout: schedule_of_three }
      expect read_file(path) == read_file("expected.svg")
    }
  })
}

// The drains take 7 or 8 steps and never overlap, so these jobs have 899 to 902 steps, and so on.
test "around 900 steps, a column goes from showing one step to the peak of several" with scenarios {
  backends = [
    Backend { name: "a", capacity: 16, sessions: 8, half_life: 1s },
    Backend { name: "b", capacity: 16, sessions: 8, half_life: each(1s, 1.25s) },
  ]
  maintenance = each(446s, 447s, 896s, 897s, 1400s)
  expect_simulated_job(backends, Timing { step: 1s, maintenance, cutoff: 1 })
}

test "in a long job with overlapping drains, each column shows its peak" with scenarios {
  backends = [
    Backend { name: "slow", capacity: 900, sessions: 700, half_life: 2m },
    Backend { name: "spike", capacity: 400, sessions: 10, half_life: 300ms },
    Backend { name: "over", capacity: 100, sessions: 130, half_life: 20s },
    Backend { name: "idle", capacity: 700, sessions: 0, half_life: 1m },
    Backend { name: "middling", capacity: 800, sessions: 300, half_life: 45s },
  ]
  expect_simulated_job(backends, Timing { step: 1s, maintenance: each(0s, 1s, 500s), cutoff: 2 })
}

fn expect_simulated_job(backends: [Backend], timing: Timing) {
  rows = backends.map(b => "{b.name},{b.capacity},{b.sessions},{b.half_life}\n").join("")
  var options = "--step {timing.step} --maintenance {timing.maintenance} --cutoff {timing.cutoff}"
  if timing.max_out is some(most) { options += " --max-out {most}" }
  with_tool(() => {
    outcome = run_command("- {options}", input: header + rows)
    servers = model.simulate_job(backends, timing) else {
      expect outcome.exit_code == 1
      return
    }

    finish = servers.map(server => server.times()[2]).max() else panic("there are servers")
    lines = outcome.stdout.lines()
    expect outcome.exit_code == 0
    expect lines[0] == "Draining {servers.size} backends takes {elapsed(finish, timing)}"
    expect lines[4 + servers.size] == ""

    drawing = reader.read(read_file("drain.svg") else panic("there's no picture"))
    for turn, server in servers {
      times = server.times().map(step => elapsed(step, timing))
      counts = ([server.at_start] + server.gate).map(count => count.with_commas())
      expect lines[4 + turn].words().list().join(" ")
        == (["{turn + 1}", server.backend.name] + times + counts).join(" ")
      expect_strip(drawing, server, finish)
    }
  })
}

fn elapsed(steps: Int, timing: Timing) -> Text { report.span(steps * timing.step.seconds()) }

// Beside the server's name, each pixel has the legend's color for the peak load in its column.
fn expect_strip(drawing: Drawing, server: Server, finish: Int) {
  legend = drawing.legend()
  capacity = server.backend.capacity
  var expected = List<Text>(), steps_done = 0
  for column in server.history[..finish].chunks(finish.ceil_div(900)) {
    peak = column.max() else panic("a column has steps")
    steps_done += column.size
    expect steps_done * 900 / finish > expected.size
    expected.grow_to(steps_done * 900 / finish, legend[min((peak * 100).ceil_div(capacity), 101)])
  }

  left = drawing.label("0s").x
  name = drawing.label(server.backend.name)
  expect drawing.scan(name.y)[left..left + 900] == expected
}
