// The default timeout, and each backend's own.
import server/scenarios { run_command }
import ../main { complaint, expect_schedule, with_tool }
import ../samples { four, mixed, timed_header }

test "a timeout is rounded down, and what a drain closes there stops lingering" with scenarios {
  expect_schedule(
    four,
    "--maintenance 10m --timeout 210s --cutoff 7",
    """
      Draining 4 backends takes 28m
      Steps of 1m. A drain ends at 7 sessions left. Maintenance takes 10m each.
      At most 2 out at once, of 3 allowed.
      Default timeout: 3m. Timed out: 2 of 4. Sessions closed: 64.

      #  backend  start  drained  back  sessions  closed  lingering  moved  room
      1  a           0s       3m   13m        64      39          0     64   180
      2  b           3m       6m   16m        55       7          0     94   110
      3  c          13m      16m   26m        90      12          0     60    76
      4  d          16m      18m   28m        92       6          0     90   106
      """,
  )
}

test "a backend keeps its own timeout, or never, whatever the default" with scenarios {
  expect_schedule(
    mixed,
    "--max-out 1 --timeout 4m",
    """
      Draining 4 backends takes 28m
      Steps of 1m. A drain ends at 1 session left. No time is allowed for maintenance.
      At most 1 out at once, of 1 allowed.
      Default timeout: 4m. Timed out: 3 of 4. Sessions closed: 52.

      #  backend  start  drained  back  sessions  closed  lingering  moved   room
      1  pay         0s      12m   12m        64       1          0     64  2,360
      2  chat       12m      20m   20m       277      18          0    256  2,552
      3  web        20m      24m   24m       216      14          0    128  2,424
      4  api        24m      28m   28m       296      19          0    256  2,552
      """,
  )
}

test "a backend's timeout of less than a step exits with 2, naming its line" with scenarios {
  with_tool(() => {
    input = timed_header + "a,100,8,1m,5m\nb,100,8,1m,30s\n"
    expect run_command("-", input: input) == complaint(
      2,
      "line 3: drain_timeout has to be blank, never, or a time from one step to 365d",
    )
    expect run_command("- --step 30s", input: input).exit_code == 0
  })
}

test "--timeout is a time from one step to 365d, or the command exits with 2" with scenarios {
  with_tool(() => {
    for (value, shown) in [("1m", "1m"), ("119.9s", "1m"), ("365d", "365d")] {
      expect run_command("pool.csv --timeout {value}").stdout.contains("Default timeout: {shown}.")
    }

    for value in ["59.9s", "0s", "-1m", "365d1s", "90", "never", "none", "1m --step 61s", ""] {
      outcome = run_command("pool.csv --timeout {value}")
      expect (outcome.exit_code, outcome.stdout) == (2, "")
      expect outcome.stderr.contains("--timeout")
    }
  })
}
