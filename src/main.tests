// These tests run the real main on a simulated machine.
import server/scenarios { CommandResult, read_file, run_command }

const header = "name,capacity,sessions,half_life\n"
const three = header + "c,100,20,1m\nb,100,30,1m\na,100,40,1m\n"

fn with_tool(scene: fn()) {
  scenarios.run(main, autostart: false, files: [("pool.csv", three)], scene)
}

fn complaint(exit_code: u8, message: Str) -> CommandResult {
  CommandResult { exit_code, stderr: "drain-curves: {message}\n" }
}

const schedule_of_three = """
  Draining 3 backends takes 13m
  Steps of 1m. A drain ends at 1 session left. No time is allowed for maintenance.

  #  backend  start  drained  back  sessions  lingering  moved  room
  1  a           0s       6m    6m        40          0     40   150
  2  c           2m       8m    8m        42         10     60    70
  3  b           6m      13m   13m        90          3     50    60

  Times are from the start of the job. A drain starts once lingering + moved <= room:
    sessions   what the backend holds as it starts, including its share of moved load
    lingering  sessions that are still on backends drained earlier
    moved      load of the backends that are out, including this one
    room       the survivors' capacity, less their own sessions

  """

test "it prints the schedule for a file, or for standard input" with scenarios {
  with_tool(() => {
    expect run_command("pool.csv") == CommandResult { stdout: schedule_of_three }
    expect run_command("-", input: three) == CommandResult { stdout: schedule_of_three }
  })
}

test "the options change the plan" with scenarios {
  with_tool(() => {
    lines = run_command("pool.csv --step 30s --maintenance 9m50s --cutoff 10").stdout
      .lines()
      .map(line => copy line)
    expect lines[0] == "Draining 3 backends takes 25m 30s"
    expect lines[1] == "Steps of 30s. A drain ends at 10 sessions left. Maintenance takes 10m each."
  })
}

test "a count that's a hair over a whole number is printed rounded up" with scenarios {
  with_tool(() => {
    idle = ["b", "c", "d"].map(name => "{name},1000000000,0,1s\n").join("")
    printed = run_command("-", input: header + "a,1000000000,131836323,2m\n" + idle).stdout
    expect printed.lines()[7].words().list().join(" ")
      == "4 d 3m 4m 4m 65,918,162 46,611,180 131,836,323 2,000,000,000"
  })
}

test "a pool that can't spare a backend exits with 1" with scenarios {
  with_tool(() => {
    expect run_command("-", input: header + "a,100,60,1m\nb,90,50,1m\n") == complaint(
      1,
      "a can't be drained: the pool has 110 sessions, and the other backends can hold only 90",
    )
  })
}

test "bad input exits with 2" with scenarios {
  with_tool(() => {
    expect run_command("x") == complaint(2, "\"x\": no such file or folder")
    expect run_command("-", input: header) == complaint(2, "there are no backends")
    expect run_command("-", input: header + "a,1,1,1m\na,1,1,1m\n")
      == complaint(2, "line 3: the name is already on line 2")
    for option in ["--step 0s", "--step 1.5s", "--step 366d", "--maintenance=-1s", "--cutoff 0"] {
      expect run_command("pool.csv {option}").exit_code == 2
    }
  })
}

test "the picture is saved as drain.svg, or where --out says" with scenarios {
  with_tool(() => {
    expect run_command("pool.csv --out team.svg").exit_code == 0
    expect read_file("drain.svg") is none
    expect run_command("pool.csv").exit_code == 0

    saved = read_file("drain.svg") else panic("there's no picture")
    expect saved.contains("<title>Draining 3 backends takes 13m</title>")
    expect read_file("team.svg") == saved
  })
}

test "the picture never replaces the pool, and a refused pool saves nothing" with scenarios {
  with_tool(() => {
    expect run_command("pool.csv -o ./pool.csv")
      == complaint(2, "the picture would overwrite the pool")
    expect read_file("pool.csv") == three
    expect run_command("-", input: header + "a,100,60,1m\n").exit_code == 1
    expect read_file("drain.svg") is none
  })
}

test "a picture that can't be saved exits with 3" with scenarios {
  with_tool(() => {
    expect run_command("pool.csv -o nowhere/a.svg")
      == complaint(3, "the picture wasn't saved: \"nowhere/a.svg\": no such file or folder")
  })
}
