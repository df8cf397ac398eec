// The default timeout that --within chooses, and its refusals.
import server/scenarios { read_file, run_command }
import ../main { complaint, expect_refusal, expect_schedule, with_tool }
import ../samples { example, four, header, mixed, timed_header }

test "the example pool fits four hours with a default of 14m" with scenarios {
  expect_schedule(
    example,
    "--maintenance 10m --max-out 1 --within 4h",
    """
      Draining 10 backends takes 3h 54m
      Steps of 1m. A drain ends at 1 session left. Maintenance takes 10m each.
      At most 1 out at once, of 1 allowed.
      Default timeout: 14m. Timed out: 9 of 10. Sessions closed: 2,664.

       #  backend    start  drained    back  sessions  closed  lingering  moved    room
       1  chat-01       0s      14m     24m     1,900     847          0  1,900  14,120
       2  chat-02      24m      38m     48m     1,702     580          0  1,500  13,720
       3  video-01     48m    1h 2m  1h 12m     1,511     378          0  1,450  14,670
       4  video-02  1h 12m   1h 26m  1h 36m       829     165          0    700  13,920
       5  web-02    1h 36m   1h 50m      2h     2,196     316          0  2,100  13,320
       6  web-01        2h   2h 14m  2h 24m     2,569     228          0  2,300  13,520
       7  web-03    2h 24m   2h 38m  2h 48m     2,880     114          0  2,650  13,870
       8  api-02    2h 48m    3h 2m  3h 12m     3,493      28          0  2,900  12,120
       9  api-01    3h 12m   3h 26m  3h 36m     4,023       7          0  3,400  12,620
      10  legacy    3h 36m   3h 44m  3h 54m       913       1          0    880  15,100
      """,
  )
}

test "a job that takes exactly the window is in time" with scenarios {
  expect_schedule(
    header + "a,100,50,4m\nb,100,20,2m\nc,100,55,3m\nd,100,60,3m\ne,100,35,2m\n",
    "--maintenance 5m --within 1h",
    """
      Draining 5 backends takes 1h
      Steps of 1m. A drain ends at 1 session left. Maintenance takes 5m each.
      At most 2 out at once, of 4 allowed.
      Default timeout: 20m. Timed out: 1 of 5. Sessions closed: 6.

      #  backend  start  drained  back  sessions  closed  lingering  moved  room
      1  a           0s      20m   25m        50       2          0     50   230
      2  c           1m      20m   25m        65       1         43    105   185
      3  d          25m      45m   50m        83       1          0     60   240
      4  b          26m      37m   42m        40       1         66     80   160
      5  e          42m      55m    1h        68       1          2     95   175
      """,
  )
}

test "a job that's in time with no default gets none" with scenarios {
  expect_schedule(
    timed_header + "a,100,8,1m,\nb,100,8,1m,90s\nc,100,0,1m,\n",
    "--max-out 1 --within 6m",
    """
      Draining 3 backends takes 5m
      Steps of 1m. A drain ends at 1 session left. No time is allowed for maintenance.
      At most 1 out at once, of 1 allowed.
      Default timeout: none. Timed out: 1 of 3. Sessions closed: 7.

      #  backend  start  drained  back  sessions  closed  lingering  moved  room
      1  c           0s       1m    1m         0       0          0      0   184
      2  a           1m       4m    4m         8       1          0      8   192
      3  b           4m       5m    5m        12       6          0      8   192
      """,
  )
}

test "a window gives just the schedule and the picture of the default that it chose"
    with scenarios {
  (input, options, asked, chosen) = each(
    (mixed, "--max-out 1", "--timeout 6m --within 29m", "4m"),
    (mixed, "--max-out 1", "--within 27m59.9s", "3m"),
    (mixed, "--max-out 1", "--within 22m", "1m"),
    (four, "--maintenance 10m --cutoff 7", "--timeout 210s --within 2h", "3m"),
  )

  with_tool(() => {
    expected = run_command("- {options} --timeout {chosen} -o expected.svg", input: input)
    expect expected.exit_code == 0
    expect run_command("- {options} {asked}", input: input) == expected
    expect read_file("drain.svg") == read_file("expected.svg")
  })
}

test "if no default is in time, it exits with 1 and saves nothing" with scenarios {
  with_tool(() => {
    expect run_command("- --max-out 1 --within {each("21m", "21m59.9s", "1us")}", input: mixed)
      == complaint(1, "no default timeout fits the window: with one step, the job takes 22m")
    expect read_file("drain.svg") is none
  })
}

test "a pool that can't spare a backend is refused for that, whatever the window" with scenarios {
  input = header + each("solo,10,5,1m\n", "a,100,60,1m\nb,90,50,1m\n")
  with_tool(() => {
    expect run_command("- --within 1s", input: input) == run_command("-", input: input)
  })
}

test "with a window, a refusal for capacity leaves every file as it was" with scenarios {
  expect_refusal(
    [("pool.csv", header + "a,100,60,1m\nb,90,50,1m\n")],
    "pool.csv --within 1m",
    complaint(
      1,
      "a can't be drained: the pool has 110 sessions, and the other backends can hold only 90",
    ),
  )
}

test "--within is above 0 and at most 365d and 10,000 steps, or the command exits with 2"
    with scenarios {
  with_tool(() => {
    for value in ["10000s --step 1s", "10000m", "365d --step 1d"] {
      expect run_command("pool.csv --within {value}").exit_code == 0
    }

    for value in [
      "10001s --step 1s", "10000m1us", "365d1s --step 1d", "0s", "-1h", "4", "never", "",
    ] {
      outcome = run_command("pool.csv --within {value}")
      expect (outcome.exit_code, outcome.stdout) == (2, "")
      expect outcome.stderr.contains("--within")
    }
  })
}
