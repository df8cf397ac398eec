// Worked schedules for the order, the fit and --max-out, and pools that can't be drained.
import server/scenarios { run_command }
import ../main { complaint, expect_schedule, with_tool }
import ../samples { example, header }

// ## The order and the counts

test "a spare goes first, and doesn't hold up the end of the job" with scenarios {
  input = example + "spare,4000,0,12m\n"
  expect_schedule(
    input,
    "--maintenance 10m",
    """
      Draining 11 backends takes 2h 22m
      Steps of 1m. A drain ends at 1 session left. Maintenance takes 10m each.
      At most 6 out at once, of 10 allowed.
      Default timeout: none. Timed out: 0 of 11. Sessions closed: 10.

       #  backend    start  drained    back  sessions  closed  lingering   moved    room
       1  spare         0s       1m     11m         0       0          0       0  15,220
       2  chat-01       1m   2h 12m  2h 22m     1,900       1          0   1,900  14,120
       3  chat-02       2m   1h 39m  1h 49m     1,702       1      1,794   3,400  12,620
       4  video-01      3m   1h 18m  1h 28m     1,599       1      3,269   4,850  12,070
       5  video-02      4m    1h 6m  1h 16m     1,223       1      4,507   5,550  10,770
       6  web-02       11m    1h 9m  1h 19m     3,080       1      3,188   7,650  12,870
       7  web-01       28m   1h 15m  1h 25m     3,311       1      1,134   9,950  11,170
       8  web-03    1h 19m   1h 55m   2h 5m     3,652       1         26   9,800  13,020
       9  api-02    1h 25m   1h 50m      2h     5,234       1        931  10,400  11,620
      10  api-01    1h 49m    2h 8m  2h 18m     5,313       1         10  10,850  11,070
      11  legacy        2h    2h 8m  2h 18m       998       1         35   8,830  14,050
      """,
  )
}

test "a half-life that's a second longer goes first" with scenarios {
  input = header + "a,1000,64,1m\nz,1000,32,60s\nc,1000,32,1m\nd,1000,2,61s\n"
  expect_schedule(
    input,
    "",
    """
      Draining 4 backends takes 10m
      Steps of 1m. A drain ends at 1 session left. No time is allowed for maintenance.
      At most 3 out at once, of 3 allowed.
      Default timeout: none. Timed out: 0 of 4. Sessions closed: 4.

      #  backend  start  drained  back  sessions  closed  lingering  moved   room
      1  d           0s       2m    2m         2       1          0      2  2,872
      2  z           1m       7m    7m        33       1          2     34  1,904
      3  c           2m       8m    8m        50       1         17     64  1,934
      4  a           3m      10m   10m        95       1         34    128    998
      """,
  )
}

test "equal half-lives go by sessions and then by the file, however they're written"
    with scenarios {
  (one, same) = each(("1m", "60s"), ("1.1h", "66m"), ("261s", "4.35m"), ("1m 30s", "1.5m"))
  with_tool(() => {
    rows = "a,1000,64,{one}\nz,1000,32,{same}\nc,1000,32,{one}\nd,1000,99,2h\n"
    lines = run_command("-", input: header + rows).stdout.lines().map(line => copy line)
    expect lines[6..10].filter_map(line => line.words().get(1)) == ["d", "z", "c", "a"]
  })
}

test "a count that's a hair over a whole number is printed rounded up" with scenarios {
  with_tool(() => {
    idle = ["b", "c", "d"].map(name => "{name},1000000000,0,1s\n").join("")
    printed = run_command("-", input: header + "a,1000000000,131836323,2m\n" + idle).stdout
    expect printed.lines()[9].words().list().join(" ")
      == "4 d 3m 4m 4m 65,918,162 1 46,611,180 131,836,323 2,000,000,000"
  })
}

test "a backend that's over its capacity takes no moved load" with scenarios {
  expect_schedule(
    header + "a,100,40,2m\nover,100,120,1m\nc,100,20,1m\nd,200,10,30s\n",
    "--maintenance 2m",
    """
      Draining 4 backends takes 19m
      Steps of 1m. A drain ends at 1 session left. Maintenance takes 2m each.
      At most 3 out at once, of 3 allowed.
      Default timeout: none. Timed out: 0 of 4. Sessions closed: 4.

      #  backend  start  drained  back  sessions  closed  lingering  moved  room
      1  a           0s      11m   13m        40       1          0     40   250
      2  c           1m       6m    8m        32       1         29     60   170
      3  over        5m      12m   14m       120       1         10    180   190
      4  d          13m      17m   19m       123       1          0    130   140
      """,
  )
}

// ## The limit on how many are out

test "with --max-out 1, backends go one at a time" with scenarios {
  input = header + "a,100,8,1m\nb,100,8,1m\nc,100,8,1m\n"
  expect_schedule(
    input,
    "--maintenance 30m --max-out 1",
    """
      Draining 3 backends takes 1h 41m
      Steps of 1m. A drain ends at 1 session left. Maintenance takes 30m each.
      At most 1 out at once, of 1 allowed.
      Default timeout: none. Timed out: 0 of 3. Sessions closed: 3.

      #  backend  start  drained    back  sessions  closed  lingering  moved  room
      1  a           0s       3m     33m         8       1          0      8   184
      2  b          33m      37m   1h 7m        12       1          0      8   184
      3  c        1h 7m   1h 11m  1h 41m        12       1          0      8   184
      """,
  )
}

test "a drain waits for both the fit and the limit" with scenarios {
  input =
    header + "a,100,32,2m\nb,100,32,2m\nc,100,32,70s\nd,200,128,1m\ne,200,128,1m\nf,60,16,30s\n"
  expect_schedule(
    input,
    "--maintenance 5m --max-out 2",
    """
      Draining 6 backends takes 43m
      Steps of 1m. A drain ends at 1 session left. Maintenance takes 5m each.
      At most 2 out at once, of 2 allowed.
      Default timeout: none. Timed out: 0 of 6. Sessions closed: 6.

      #  backend  start  drained  back  sessions  closed  lingering  moved  room
      1  a           0s      10m   15m        32       1          0     32   324
      2  b           1m      12m   17m        39       1         23     64   256
      3  c          15m      22m   27m        49       1          0     64   256
      4  d          17m      25m   30m       146       1         15    160   252
      5  e          30m      38m   43m       157       1          0    128   320
      6  f          31m      34m   39m        34       1         79    144   276
      """,
  )
}

test "a pool with no sessions doesn't go out altogether" with scenarios {
  input = header + "a,10,0,1m\nb,10,0,1m\nc,10,0,1m\n"
  expect_schedule(
    input,
    "--maintenance 10m {each("", "--max-out 5")}",
    """
      Draining 3 backends takes 22m
      Steps of 1m. A drain ends at 1 session left. Maintenance takes 10m each.
      At most 2 out at once, of 2 allowed.
      Default timeout: none. Timed out: 0 of 3. Sessions closed: 0.

      #  backend  start  drained  back  sessions  closed  lingering  moved  room
      1  a           0s       1m   11m         0       0          0      0    20
      2  b           1m       2m   12m         0       0          0      0    10
      3  c          11m      12m   22m         0       0          0      0    10
      """,
  )
}

test "--max-out is a whole number from 1 to a billion, or the command exits with 2" with scenarios {
  with_tool(() => {
    expect run_command("pool.csv --max-out 1000000000") == run_command("pool.csv")
    for value in ["0", "-1", "1.5", "1,000", "two", "1000000001", "9".repeat(30), ""] {
      outcome = run_command("pool.csv --max-out {value}")
      expect (outcome.exit_code, outcome.stdout) == (2, "")
      expect outcome.stderr.contains("--max-out")
    }
  })
}

// ## Pools that can't spare a backend

test "a pool that can't spare a backend exits with 1" with scenarios {
  with_tool(() => {
    expect run_command("-", input: header + "a,100,60,1m\nb,90,50,1m\n") == complaint(
      1,
      "a can't be drained: the pool has 110 sessions, and the other backends can hold only 90",
    )
  })
}

test "a pool of one backend exits with 1, even if it has no sessions" with scenarios {
  sessions = each(0, 5)
  with_tool(() => {
    expect run_command("-", input: header + "solo,10,{sessions},1m\n")
      == complaint(1, "solo can't be drained: nothing would be left in service")
  })
}
