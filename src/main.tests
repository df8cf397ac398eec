// Runs the real main on a simulated machine. The tests in command/ share these helpers, and have a
// file for each topic.
import server/scenarios { CommandResult, main_host, read_file, run_command, write_file }
import ./samples { header, three }

pub fn with_tool(scene: fn()) {
  scenarios.run(main, autostart: false, files: [("pool.csv", three)], scene)
}

pub fn complaint(exit_code: u8, message: Str) -> CommandResult {
  CommandResult { exit_code, stderr: "drain-curves: {message}\n" }
}

// The refusal of a timeout that's below the minimum.
pub fn too_short(culprit: Str, length: Str, minimum: Str) -> CommandResult {
  complaint(
    2,
    "{culprit} is shorter than --min-drain: "
      + "in whole steps, the timeout is {length} and the minimum is {minimum}",
  )
}

const key = """

  Times are from the start of the job. A drain starts once lingering + moved <= room:
    sessions   what the backend holds as it starts, including its share of moved load
    closed     sessions that are left when the drain ends, at the cutoff or its timeout
    lingering  sessions that are still on backends drained earlier
    moved      load of the backends that are out, including this one
    room       the survivors' capacity, less their own sessions
  A drain also waits until one more backend may be out.

  """

pub const schedule_of_three = """
  Draining 3 backends takes 12m
  Steps of 1m. A drain ends at 1 session left. No time is allowed for maintenance.
  At most 2 out at once, of 2 allowed.
  Default timeout: none. Timed out: 0 of 3. Sessions closed: 3.

  #  backend  start  drained  back  sessions  closed  lingering  moved  room
  1  c           0s       5m    5m        20       1          0     20   130
  2  b           1m       7m    7m        41       1         10     50    60
  3  a           5m      12m   12m        90       1          3     70    80

  """
  + key

// The command prints exactly these lines, and then the key.
pub fn expect_schedule(input: Str, options: Str, lines: Str) {
  with_tool(() => {
    expect run_command("- {options}", input: input) == CommandResult { stdout: "{lines}\n{key}" }
  })
}

pub fn file_names() -> List<Text> {
  var names = List<Text>()
  main_host().edit_disk(disk => { names = disk.files.keys() })
  names.sorted()
}

// With these files on the disk, the command ends as expected, and neither changes nor adds any.
pub fn expect_refusal(files: [(Text, Text)], arguments: Str, expected: CommandResult) {
  with_tool(() => {
    for (path, contents) in files { write_file(path, contents) }
    at_start = file_names()
    expect run_command(arguments) == expected
    expect file_names() == at_start
    for (path, contents) in files { expect read_file(path) == contents }
  })
}

test "it prints the schedule for a file, or for standard input" with scenarios {
  with_tool(() => {
    expect run_command("pool.csv") == CommandResult { stdout: schedule_of_three }
    expect run_command("-", input: three) == CommandResult { stdout: schedule_of_three }
  })
}

test "the options change the plan" with scenarios {
  with_tool(() => {
    lines = run_command("pool.csv --step 30s --maintenance 9m50s --cutoff 10").stdout
      .lines()
      .map(line => copy line)
    expect lines[0] == "Draining 3 backends takes 24m 30s"
    expect lines[1] == "Steps of 30s. A drain ends at 10 sessions left. Maintenance takes 10m each."
  })
}

test "bad input exits with 2" with scenarios {
  with_tool(() => {
    expect run_command("x") == complaint(2, "\"x\": no such file or folder")
    expect run_command("-", input: header) == complaint(2, "there are no backends")
    expect run_command("-", input: header + "a,1,1,1m\na,1,1,1m\n")
      == complaint(2, "line 3: the name is already on line 2")
    for option in ["--step 0s", "--step 1.5s", "--step 366d", "--maintenance=-1s", "--cutoff 0"] {
      expect run_command("pool.csv {option}").exit_code == 2
    }
  })
}
