# Connection Drain Curves

This command plans how to take a pool of load-balancer backends out for maintenance in turn. You give
it each backend's capacity, its sessions and their half-life. It prints the order of the drains, when
each one starts and how long the whole job takes, and it saves a picture to show your team.

## Planning a job

Write the pool as a CSV file, with a line for each backend. This is how examples/pool.csv begins:

    name,capacity,sessions,half_life
    web-01,4000,2300,4m
    web-02,4000,2100,5m

`capacity` is how many sessions a backend can hold, and `sessions` is how many it has now. The
half-life is the time in which half of them leave once it starts to drain. A time has a unit, as in
`90s`, `12m` or `1.5h`. The columns may be in any order or case, and other columns are ignored.

Build the command, and plan that pool with ten minutes of maintenance for each backend:

    stet build
    tmp/main examples/pool.csv --maintenance 10m

It saves the picture as drain.svg, and prints this schedule, followed by a short key:

    Draining 10 backends takes 2h 55m
    Steps of 1m. A drain ends at 1 session left. Maintenance takes 10m each.
    At most 5 out at once, of 9 allowed.
    Default timeout: none. Timed out: 0 of 10. Sessions closed: 10.

     #  backend    start  drained    back  sessions  closed  lingering  moved    room
     1  chat-01       0s   2h 11m  2h 21m     1,900       1          0  1,900  14,120
     2  chat-02       1m   1h 38m  1h 48m     1,702       1      1,794  3,400  12,620
     3  video-01      2m   1h 17m  1h 27m     1,599       1      3,269  4,850  12,070
     4  video-02      3m    1h 5m  1h 15m     1,223       1      4,507  5,550  10,770
     5  web-02       23m   1h 21m  1h 31m     3,080       1      1,139  7,650   8,870
     6  web-01    1h 27m   2h 15m  2h 25m     3,462       1         16  7,800   9,020
     7  web-03    1h 34m   2h 10m  2h 20m     3,355       1      1,041  8,350   9,570
     8  api-02    2h 20m   2h 45m  2h 55m     4,819       1          0  7,100   9,320
     9  api-01    2h 25m   2h 44m  2h 54m     4,698       1        852  6,300   9,520
    10  legacy    2h 28m   2h 36m  2h 46m       960       1      1,477  7,180   9,400

Each row is one backend, and its times are counted from the start of the job.

| Column | Meaning |
|-|-|
| `start` | The backend stops taking new sessions at this time. |
| `drained` | Its drain ends, and its maintenance can begin. |
| `back` | It's in service again. |
| `sessions` | It holds this many as its drain starts, including its share of moved load. |
| `closed` | This many are left when its drain ends, and are closed. |
| `lingering` | As it starts, this many sessions are still on backends that began to drain earlier. |
| `moved` | This is the load of all the backends that are then out, including this one. |
| `room` | This is the capacity of the backends still in service, the survivors, less their own sessions. |

A drain starts as soon as `lingering + moved <= room`, and one more backend may be out. That's why
web-02 waits until 23m, when 1,139 + 7,650 fits in 8,870. Drains can overlap unless you give
`--max-out 1`, but one backend always stays in service. The longest half-life goes first, which isn't
always the shortest possible job. NOTES.md has the model's details.

The picture has a heat strip for each backend. Time runs across, a brighter color is a heavier load
against capacity, and any load above capacity is white. In a job of more than 900 steps, each column
shows the peak of several, and the picture says so.

## Options

The pool may be `-`, which reads it from standard input.

| Option | Default | Meaning |
|-|-|-|
| `-o`, `--out FILE` | drain.svg | where to save the picture: a name that ends in `.svg`, or has no dot |
| `--step TIME` | 1m | the time from one step of the plan to the next, in whole seconds |
| `--maintenance TIME` | 0s | how long each backend stays out after it has drained |
| `--cutoff N` | 1 | end a drain when N sessions are left, and close them |
| `--max-out N` | all but one | the most backends that may be out at once |
| `--timeout TIME` | none | the default timeout, at which a drain's sessions are closed |
| `--min-drain TIME` | 0s | the shortest that a drain lasts |
| `--within TIME` | none | the longest that the whole job may take |

Counts go up to a billion, and times up to 365d.

The command exits with 1 if the pool has only one backend or can't spare one, or if no default
timeout fits the window. It exits with 2 for bad input or options, and with 3 if the picture or the
schedule couldn't be written.

### Timeouts

A timeout ends a drain even if it isn't down to the cutoff yet, and the sessions that are left are
closed. `--timeout` sets the default. The pool may also have a `drain_timeout` column. A blank cell
there means the default, a time is the backend's own timeout, and `never` means that it has none.
A timeout is from one step to 365d, and is rounded down to whole steps. In the picture, a pink mark at
the end of a draining bar shows a drain that timed out.

### A minimum drain time

With `--min-drain 5m`, a drain that reaches the cutoff sooner carries on until it has lasted five
minutes. Meanwhile its count goes on falling and still counts as lingering, and what's left at the end
is closed. The minimum is from 0s to 365d, and is rounded up to whole steps. If it's above 0, the
schedule's second line ends with it, as in `Minimum drain: 5m.`

No timeout may be shorter than the minimum, once both are rounded. Such a `--timeout` exits with 2,
even if no backend would use it, and so does such a cell in `drain_timeout`. Equal times are fine, and
so is `never`. The two are rounded in opposite directions, so with steps of 1m,
`--min-drain 90s --timeout 90s` is refused: the minimum is 2m, and the timeout is 1m.

### Fitting a maintenance window

`--within` chooses the default timeout for you, so that the whole job fits a window of time.

    tmp/main examples/pool.csv --maintenance 10m --max-out 1 --within 4h

That job takes 10h 48m with no timeout. With the window it takes 3h 54m, and the fourth line is
`Default timeout: 14m. Timed out: 9 of 10. Sessions closed: 2,664.`

If the job is in time as you gave it, that's the plan. Otherwise it gets the longest default that's
in time, never more than `--timeout` and never less than the minimum. If there's none, the command
exits with 1, and gives the job's length with a default of the minimum, or of one step if there's no
minimum. The time that a minimum adds counts against the window. A window is above 0, and at most
both 365d and 10,000 steps.

## Slips in the files

For each of these slips, the command exits with 2, prints no schedule and saves no picture:
- Two backends have the same name, even if it's in another case of the letters A to Z.
- A cell or a heading holds a line break, in any column. Two stray quotes, such as ditto marks, would
  otherwise swallow the backends between them. So a note of several lines is refused too.
- There's no `drain_timeout` column, and another heading contains `timeout`, in any case of A to Z.
  To keep a column such as `idle_timeout`, add a `drain_timeout` column, which may be blank.
- `--out` names a file that holds a pool, or that has come to hold one by the time that the picture
  is about to be saved.
- The name after `--out` has a dot, and doesn't end in `.svg` in any case. Dots in folders don't count.

Three slips aren't caught:
- Other misspelled headings are ignored. Under `drain_time_out`, a `never` has no effect.
- An invisible character, such as a zero-width space, makes two names differ, so one host can count twice.
- A last cell that's cut short can go unnoticed. A file that's cut just before a final `never` gives
  that backend the default timeout.

## How long planning takes

A pool of 1,000 backends takes 2 to 5 seconds, and one of 5,000 takes a few minutes.

A shorter timeout can make a longer job, so `--within` plans the job for each default that it can't
rule out, on all cores. On four cores that took:

| Pool | Window | Time |
|-|-|-|
| 1,000 backends, half-lives up to 12m, `--max-out 10` | 5,760 steps of 1m | under a second |
| 1,000 backends, half-lives up to 12m | 2,160 steps of 5s | 18 seconds |
| 100 backends, half-lives up to 12h | 10,000 steps of 1m | 2 seconds |
| 1,000 backends, half-lives up to 12h | 9,000 or 10,000 steps of 1m | 1.5 to 3 minutes |

At worst it plans the job once for each step of the window, which for that last pool would be an
hour or two. That can happen if moved load alone keeps the job late, whatever the default. A longer
step or a lower `--timeout` leaves fewer defaults to try.

## What's proved

A rule that's proved holds for every input, and one that's tested holds for the inputs that were
tried. The proofs cover the numbers that are worked out from the pool and the options. Reading those
in, printing the answers and saving the picture are only tested. So is that a run ends, and doesn't
crash. Sums and indexes are checked at run time.

### Counts
- A draining backend's count is exactly the half-life's projection, rounded up. It never rises from
  one step to the next, and never goes below zero.
- A row's `closed` is its count at the step at which its drain ends, and the total is their sum.
  A drain counts as timed out if it closes more than the cutoff, and not otherwise.

### Order and starts
- Every backend is drained exactly once: the longest half-life first, then the fewest sessions in
  the file, and then the file's order.
- Each drain starts as soon as it may: at the first step after the previous start at which one more
  backend may be out, and the survivors have room for the moved load and for the sessions that
  linger from earlier drains.

### Each drain
- It begins with what its backend held a step earlier, and decays by that backend's half-life. Its
  sessions count as lingering until it ends, even below the cutoff.
- It takes at least one step. It ends as soon as it's down to the cutoff and has lasted the minimum,
  or at its timeout if that comes first.
- In any plan that the command prints or draws, it lasts at least `--min-drain`, whatever the
  timeouts and the window are.
- It never outlasts its timeout. A backend marked `never` always drains to the cutoff. Reading
  that mark from the file is only tested.
- The backend returns after its maintenance, rounded up to whole steps. The job ends when the last
  one is back.

### At every step
- No more backends are out than `--max-out` allows, and at least one is in service. Both numbers in
  `At most 6 out at once, of 10 allowed.` are exact.
- The backends in service have the capacity for the pool's sessions. Apart from the window, the
  planner refuses a pool only if it has just one backend, or taking one out would leave too little.
- Moved load never takes a survivor over its capacity. One that's already over it gets no more.

### The window
- A timeout or a window passes the check of its range if it's in range, and not otherwise. It's
  rounded down to whole steps.
- If the job is in time as you gave it, nothing is changed. Otherwise the default timeout chosen is
  the longest that's in time, from the minimum up to `--timeout`, or to 365d without it. No other
  setting changes. That the command then plans with that default is only tested.
- You're refused for time only if all of those defaults are late. The refusal gives the job's length
  with a default of the minimum, or of one step if there's no minimum. A pool that can't spare a
  backend is refused for that instead.

### The strips
- A strip spans the plot with no gap or overlap, and every column has at least a pixel.
- A column is one step, unless the job has more than 900. Its heat is the backend's peak load in
  that column, in whole percents rounded up. All loads above capacity have the same heat.
- In a job of up to 900 steps, a heavier relative load is never darker than a lighter one, on any
  strip. In a longer job that holds for the columns' peaks, so a brief dip in load can be drawn
  hotter than a heavier load elsewhere. That the colors never darken as the heat rises is checked
  when the program is built.

## What's only tested

- **Reading the input.** Tests check that the file and the options are read rightly, and that a name
  which is there twice is refused. They check that every backend's line gets its own row or the pool
  is refused, and that a heading with `timeout` in it is refused unless there's a `drain_timeout`.
- **Timeouts against the minimum.** Tests check that a timeout which equals the minimum is accepted,
  and how the refusal of a shorter one is worded. They also check that `--min-drain 0s` prints and
  saves the same as leaving it out.
- **Using the default that a window chose.** Tests check that the schedule and the picture are those
  that `--timeout` gives with that default, and that a refusal prints and saves neither.
- **Keeping your files.** Tests check that the picture isn't saved over a valid pool, or one with a
  fault in `drain_timeout`, even if it's put there while the job is planned. They also check that it
  isn't saved under a name with another ending.
- **The printed schedule.** Every row is read back and compared with a slow, step-by-step simulation.
  So are the lines on how many backends are out, how many drains timed out and what's closed. The
  second line, which gives the settings, is compared with worked examples.
- **The saved picture.** Every pixel along each strip is read back from beside its name, and compared
  with the same simulation, even where a column covers several steps. So are the bars for draining and
  maintenance, the marks for timeouts and the note about peaks. The legend's colors and the places of
  the time labels are read back and checked too.

`stet prove` checks the proofs, and `stet test --scripts` runs the tests. slow/window.sh runs the
longest window on 1,000 backends, and has to be run by hand.
