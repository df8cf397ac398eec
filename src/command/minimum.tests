// The minimum drain time, and how it limits timeouts and the window.
import server/scenarios { CommandResult, read_file, run_command }
import ../main { complaint, expect_refusal, expect_schedule, too_short, with_tool }
import ../samples { example, header, timed_header }

const quiet = header + "a,1000,1,1m\nb,1000,1,1m\nc,1000,1,1m\n"

// ## Schedules

test "a minimum lengthens only the drains that would end sooner" with scenarios {
  expect_schedule(
    example,
    "--maintenance 10m --max-out 1 --min-drain 20m",
    """
      Draining 10 backends takes 11h 2m
      Steps of 1m. A drain ends at 1 session left. Maintenance takes 10m each. Minimum drain: 20m.
      At most 1 out at once, of 1 allowed.
      Default timeout: none. Timed out: 0 of 10. Sessions closed: 10.

       #  backend     start  drained     back  sessions  closed  lingering  moved    room
       1  chat-01        0s   2h 11m   2h 21m     1,900       1          0  1,900  14,120
       2  chat-02    2h 21m   3h 58m    4h 8m     1,702       1          0  1,500  13,720
       3  video-01    4h 8m   5h 22m   5h 32m     1,511       1          0  1,450  14,670
       4  video-02   5h 32m   6h 31m   6h 41m       829       1          0    700  13,920
       5  web-02     6h 41m   7h 37m   7h 47m     2,196       1          0  2,100  13,320
       6  web-01     7h 47m   8h 33m   8h 43m     2,569       1          0  2,300  13,520
       7  web-03     8h 43m   9h 18m   9h 28m     2,880       1          0  2,650  13,870
       8  api-02     9h 28m   9h 52m   10h 2m     3,493       1          0  2,900  12,120
       9  api-01     10h 2m  10h 22m  10h 32m     4,023       1          0  3,400  12,620
      10  legacy    10h 32m  10h 52m   11h 2m       913       1          0    880  15,100
      """,
  )
}

test "an idle backend drains for the minimum" with scenarios {
  expect_schedule(
    header + "a,100,0,1m\nb,100,0,1m\nc,100,0,1m\n",
    "--maintenance 10m --max-out 1 --min-drain 5m",
    """
      Draining 3 backends takes 45m
      Steps of 1m. A drain ends at 1 session left. Maintenance takes 10m each. Minimum drain: 5m.
      At most 1 out at once, of 1 allowed.
      Default timeout: none. Timed out: 0 of 3. Sessions closed: 0.

      #  backend  start  drained  back  sessions  closed  lingering  moved  room
      1  a           0s       5m   15m         0       0          0      0   200
      2  b          15m      20m   30m         0       0          0      0   200
      3  c          30m      35m   45m         0       0          0      0   200
      """,
  )
}

test "a minimum is rounded up, and a drain closes what's left at its new end" with scenarios {
  expect_schedule(
    header + "a,100,64,2m\nb,100,64,1m\nc,100,40,30s\n",
    "--cutoff 20 --min-drain 150s --max-out 1",
    """
      Draining 3 backends takes 10m
      Steps of 1m. A drain ends at 20 sessions left. No time is allowed for maintenance. Minimum drain: 3m.
      At most 1 out at once, of 1 allowed.
      Default timeout: none. Timed out: 0 of 3. Sessions closed: 29.

      #  backend  start  drained  back  sessions  closed  lingering  moved  room
      1  a           0s       4m    4m        64      16          0     64    96
      2  b           4m       7m    7m        88      11          0     64    96
      3  c           7m      10m   10m        80       2          0     40    72
      """,
  )
}

test "sessions below the cutoff linger during the extra time" with scenarios {
  expect_schedule(
    header + "a,100,64,1m\nb,100,64,1m\nc,100,64,1m\nd,200,100,1m\n",
    "--cutoff 50 --maintenance 10m --min-drain 4m",
    """
      Draining 4 backends takes 42m
      Steps of 1m. A drain ends at 50 sessions left. Maintenance takes 10m each. Minimum drain: 4m.
      At most 2 out at once, of 3 allowed.
      Default timeout: none. Timed out: 0 of 4. Sessions closed: 25.

      #  backend  start  drained  back  sessions  closed  lingering  moved  room
      1  a           0s       4m   14m        64       4          0     64   172
      2  b           3m       7m   17m        78       5          8    128   136
      3  c          14m      18m   28m        98       7          0    128   136
      4  d          28m      32m   42m       138       9          0    100   108
      """,
  )
}

test "a minimum of less than a step is shown as one step" with scenarios {
  expect_schedule(
    header + "a,100,8,1m\nb,100,8,1m\n",
    "--step 5m --min-drain 1s",
    """
      Draining 2 backends takes 10m
      Steps of 5m. A drain ends at 1 session left. No time is allowed for maintenance. Minimum drain: 5m.
      At most 1 out at once, of 1 allowed.
      Default timeout: none. Timed out: 0 of 2. Sessions closed: 2.

      #  backend  start  drained  back  sessions  closed  lingering  moved  room
      1  a           0s       5m    5m         8       1          0      8    92
      2  b           5m      10m   10m        16       1          0      8    92
      """,
  )
}

test "a minimum of 0s isn't mentioned" with scenarios {
  expect_schedule(
    header + "a,100,8,1m\nb,100,8,1m\n",
    "--min-drain 0s",
    """
      Draining 2 backends takes 7m
      Steps of 1m. A drain ends at 1 session left. No time is allowed for maintenance.
      At most 1 out at once, of 1 allowed.
      Default timeout: none. Timed out: 0 of 2. Sessions closed: 2.

      #  backend  start  drained  back  sessions  closed  lingering  moved  room
      1  a           0s       3m    3m         8       1          0      8    92
      2  b           3m       7m    7m        16       1          0      8    92
      """,
  )
}

test "a minimum of 0s gives the schedule and the picture of none" with scenarios {
  with_tool(() => {
    expect run_command("pool.csv --min-drain 0s") == run_command("pool.csv -o expected.svg")
    expect read_file("drain.svg") == read_file("expected.svg")
  })
}

test "--min-drain is a time from 0s to 365d, or the command exits with 2" with scenarios {
  with_tool(() => {
    for (value, shown) in [("1us", "1m"), ("1.5h", "1h 30m"), ("365d --step 2d", "366d")] {
      expect run_command("pool.csv --min-drain {value}").stdout
        .contains(" Minimum drain: {shown}.\n")
    }

    for value in ["366d", "365d1us", "-1s", "5", "never", "9".repeat(30) + "d", ""] {
      outcome = run_command("pool.csv --min-drain {value}")
      expect (outcome.exit_code, outcome.stdout) == (2, "")
      expect outcome.stderr.contains("--min-drain")
    }

    expect run_command("--help").stdout.contains("--min-drain TIME")
  })
}

// ## With timeouts

test "a --timeout below the minimum exits with 2, even if no backend would use it" with scenarios {
  input = each(quiet, timed_header + "a,100,8,1m,never\nb,100,8,1m,never\n")
  (options, length, minimum) = each(
    ("--min-drain 5m --timeout 2m", "2m", "5m"),
    ("--min-drain 5m --timeout 2m --within 1m", "2m", "5m"),
    ("--min-drain 90s --timeout 90s", "1m", "2m"),
    ("--min-drain 365d --timeout 365d --step 2d", "364d", "366d"),
  )

  with_tool(() => {
    expect run_command("- {options}", input: input) == too_short("--timeout", length, minimum)
    expect read_file("drain.svg") is none
  })
}

test "a backend's timeout below the minimum exits with 2, naming the first such line"
    with scenarios {
  (rows, minimum, expected) = each(
    ("a,100,8,1m,5m\nb,100,8,1m,2m\n", "5m", too_short("line 3: drain_timeout", "2m", "5m")),
    (
      "a,100,8,1m,never\n\nb,100,8,1m,150s\nc,100,8,1h,1m\n",
      "130s",
      too_short("line 4: drain_timeout", "2m", "3m"),
    ),
  )

  with_tool(() => {
    expect run_command("- --min-drain {minimum}", input: timed_header + rows) == expected
    expect read_file("drain.svg") is none
  })
}

test "if a backend's timeout is below the minimum too, the refusal names --timeout" with scenarios {
  expect_refusal(
    [("pool.csv", timed_header + "a,100,8,1m,3m\nb,100,8,1m,\n")],
    "pool.csv --min-drain 5m --timeout 2m",
    too_short("--timeout", "2m", "5m"),
  )
}

test "a timeout may equal the minimum once both are rounded, or be never" with scenarios {
  expect_schedule(
    """
      name,capacity,sessions,half_life,idle_timeout,drain_timeout,notes
      a,1000,64,2m,30s,never,"rack 4, top"
      b,1000,64,1m,30s,130s,{"\"".repeat(4)}
      c,1000,1,1m,30s,,
      """,
    "--max-out 1 --min-drain 90s --timeout 2m -o v1.2.SVG",
    """
      Draining 3 backends takes 16m
      Steps of 1m. A drain ends at 1 session left. No time is allowed for maintenance. Minimum drain: 2m.
      At most 1 out at once, of 1 allowed.
      Default timeout: 2m. Timed out: 2 of 3. Sessions closed: 27.

      #  backend  start  drained  back  sessions  closed  lingering  moved   room
      1  a           0s      12m   12m        64       1          0     64  1,935
      2  c          12m      14m   14m        35       9          0      1  1,872
      3  b          14m      16m   16m        65      17          0     64  1,935
      """,
  )
}

// ## With a window

test "the extra time counts against the window" with scenarios {
  expect_schedule(
    header + "a,1000,256,4m\nb,1000,8,30s\nc,1000,8,30s\n",
    "--max-out 1 --min-drain 6m --within 24m",
    """
      Draining 3 backends takes 24m
      Steps of 1m. A drain ends at 1 session left. No time is allowed for maintenance. Minimum drain: 6m.
      At most 1 out at once, of 1 allowed.
      Default timeout: 12m. Timed out: 1 of 3. Sessions closed: 34.

      #  backend  start  drained  back  sessions  closed  lingering  moved   room
      1  a           0s      12m   12m       256      32          0    256  1,984
      2  b          12m      18m   18m       136       1          0      8  1,736
      3  c          18m      24m   24m        13       1          0      8  1,736
      """,
  )
}

test "a window may choose a default that's equal to the minimum" with scenarios {
  expect_schedule(
    example,
    "--maintenance 10m --max-out 1 --min-drain 270s --within 150m",
    """
      Draining 10 backends takes 2h 30m
      Steps of 1m. A drain ends at 1 session left. Maintenance takes 10m each. Minimum drain: 5m.
      At most 1 out at once, of 1 allowed.
      Default timeout: 5m. Timed out: 10 of 10. Sessions closed: 8,084.

       #  backend    start  drained    back  sessions  closed  lingering  moved    room
       1  chat-01       0s       5m     15m     1,900   1,424          0  1,900  14,120
       2  chat-02      15m      20m     30m     1,702   1,159          0  1,500  13,720
       3  video-01     30m      35m     45m     1,511     921          0  1,450  14,670
       4  video-02     45m      50m      1h       829     466          0    700  13,920
       5  web-02        1h    1h 5m  1h 15m     2,196   1,098          0  2,100  13,320
       6  web-01    1h 15m   1h 20m  1h 30m     2,569   1,081          0  2,300  13,520
       7  web-03    1h 30m   1h 35m  1h 45m     2,880     908          0  2,650  13,870
       8  api-02    1h 45m   1h 50m      2h     3,493     618          0  2,900  12,120
       9  api-01        2h    2h 5m  2h 15m     4,023     400          0  3,400  12,620
      10  legacy    2h 15m   2h 20m  2h 30m       913       9          0    880  15,100
      """,
  )
}

test "the longest default is chosen, though one below the minimum is late" with scenarios {
  expect_schedule(
    timed_header + "a,100,20,4m,never\nb,100,10,3m,\nc,100,40,3m,\nd,100,0,2m,never\n",
    "--cutoff 10 --min-drain 4m --within 9m",
    """
      Draining 4 backends takes 9m
      Steps of 1m. A drain ends at 10 sessions left. No time is allowed for maintenance. Minimum drain: 4m.
      At most 3 out at once, of 3 allowed.
      Default timeout: 7m. Timed out: 1 of 4. Sessions closed: 36.

      #  backend  start  drained  back  sessions  closed  lingering  moved  room
      1  a           0s       4m    4m        20      10          0     20   250
      2  b           1m       5m    5m        18       8         17     30   160
      3  c           2m       9m    9m        52      11         30     70   100
      4  d           5m       9m    9m        28       7         26     40   170
      """,
  )
}

test "a job is refused for time if extra time that no default cuts makes it late" with scenarios {
  with_tool(() => {
    input = timed_header + "a,100,0,1m,never\nb,100,0,1m,\n"
    expect run_command("- --min-drain 5m --within 5m", input: input) == complaint(
      1,
      "no default timeout fits the window: with the minimum of 5m, the job takes 10m",
    )
  })
}

test "a window that only a default below the minimum would meet exits with 1" with scenarios {
  (options, figures) = each(
    ("--min-drain 5m --within 14m", "5m, the job takes 15m"),
    ("--min-drain 241s --timeout 9m --within 14m", "5m, the job takes 15m"),
    ("--min-drain 1s --within 2m", "1m, the job takes 3m"),
    ("--min-drain 365d --step 2d --within 365d", "366d, the job takes 1098d"),
  )

  with_tool(() => {
    expect run_command("- --max-out 1 {options}", input: quiet)
      == complaint(1, "no default timeout fits the window: with the minimum of {figures}")
    expect read_file("drain.svg") is none
  })
}
