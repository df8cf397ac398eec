# Connection Drain Curves

Plans how to take a pool of load-balancer backends out for maintenance in turn. It prints the drain
order, the start times and how long the whole job takes, and saves an SVG picture with a heat strip
for each backend: time runs across, and a brighter color is a heavier load against capacity.
In a job of more than 900 steps, each column shows the peak of several, and the picture says so.
A pink mark at the end of a draining bar shows a drain that timed out.

## Running it

    stet build
    tmp/main examples/pool.csv --maintenance 10m

That prints a schedule which begins `Draining 10 backends takes 2h 55m`, and saves drain.svg. The
pool is a CSV file, or `-` for standard input. A half-life has a unit, as in `90s`, `12m` or `1.5h`.

    name,capacity,sessions,half_life
    web-01,4000,2300,4m
    web-02,6000,1100,90s

| Option | Default | Meaning |
|-|-|-|
| `-o`, `--out FILE` | drain.svg | where to save the picture: a name that ends in `.svg`, or has no dot |
| `--step TIME` | 1m | the time from one step of the plan to the next |
| `--maintenance TIME` | 0s | how long each backend stays out after it has drained |
| `--cutoff N` | 1 | end a drain when N sessions are left, and close them |
| `--max-out N` | all but one | the most backends that may be out at once |
| `--min-drain TIME` | 0s | the shortest that a drain lasts |
| `--timeout TIME` | none | the default timeout, at which a drain's sessions are closed |
| `--within TIME` | none | the longest that the whole job may take |

Each backend drains, has its maintenance, and returns to service. The next drain starts as soon as
the survivors can hold the whole pool's sessions plus those that still linger, and one more backend
may be out. So drains can overlap, unless you give `--max-out 1`, but one backend always stays in
service. The longest half-life goes first, which isn't always the shortest possible job. NOTES.md
has the model's details. A pool of 1,000 backends takes 2 to 5 seconds, and one of 5,000 a few
minutes.

It exits with 1 if the pool has only one backend or can't spare one, or no default timeout fits the
window, 2 for bad input or options, and 3 if the picture or the schedule couldn't be written.

## Slips in the files

These exit with 2, print no schedule and save no picture:
- A cell or a heading holds a line break, in any column. Two stray quotes, such as ditto marks, would
  otherwise swallow the backends between them. So a note of several lines is refused too.
- There's no `drain_timeout` column, and another heading contains `timeout`, in any case of A to Z.
  To keep a column such as `idle_timeout`, add a `drain_timeout` column, which may be blank.
- `--out` names a file that holds a pool, or that has come to hold one by the time that the picture
  is about to be saved.
- The name after `--out` has a dot, and doesn't end in `.svg` in any case. Dots in folders don't count.

Three slips aren't caught:
- Other misspelled headings are ignored. Under `drain_time_out`, a `never` has no effect.
- An invisible character, such as a zero-width space, makes two names differ, so one host can count twice.
- A last cell that's cut short can go unnoticed. A file that's cut just before a final `never` gives
  that backend the default timeout.

## A minimum drain time

With `--min-drain 5m`, a drain that reaches the cutoff sooner carries on until it has lasted five
minutes. Meanwhile its count goes on falling and still counts as lingering, and what's left at the end
is closed. The minimum is from 0s to 365d, and is rounded up to whole steps. If it's above 0, the
second line ends with it, as in `Minimum drain: 5m.` The extra time counts against `--within`.

No timeout may be shorter than the minimum, once both are rounded. Such a `--timeout` exits with 2,
even if no backend would use it, and so does such a cell in `drain_timeout`. Equal times are fine, and
so is `never`. The two are rounded in opposite directions, so with steps of 1m,
`--min-drain 90s --timeout 90s` is refused: the minimum is 2m, and the timeout is 1m.

## Timeouts and the window

A drain ends once it's down to the cutoff and has lasted any minimum, or at its timeout if that comes
first, and what's left is closed. The pool may have a `drain_timeout` column. A blank cell there means
the default, a time is the backend's own timeout, and `never` means that it has none. A timeout is
from one step to 365d, and is rounded down to whole steps.

    tmp/main examples/pool.csv --maintenance 10m --max-out 1 --within 4h

That job takes 10h 48m with no timeout. With the window it takes 3h 54m, and the fourth line is
`Default timeout: 14m. Timed out: 9 of 10. Sessions closed: 2,664.`

If the job is in time as you gave it, that's the plan. Otherwise it gets the longest default that's
in time, never more than `--timeout` and never less than the minimum. If there's none, it exits with 1,
and gives the job's length with a default of the minimum, or of one step if there's no minimum.
A window is at most 365d and 10,000 steps.

A shorter timeout can make a longer job, so `--within` plans the job for each default that it can't
rule out, on all cores. On four cores that took:

| Pool | Window | Time |
|-|-|-|
| 1,000 backends, half-lives up to 12m, `--max-out 10` | 5,760 steps of 1m | under a second |
| 1,000 backends, half-lives up to 12m | 2,160 steps of 5s | 18 seconds |
| 100 backends, half-lives up to 12h | 10,000 steps of 1m | 2 seconds |
| 1,000 backends, half-lives up to 12h | 9,000 or 10,000 steps of 1m | 1.5 to 3 minutes |

At worst it plans the job once for each step of the window, which for that last pool would be an
hour or two. That can happen if moved load alone keeps the job late, whatever the default. A longer
step or a lower `--timeout` leaves fewer defaults to try.

## What's proved

The proofs cover the numbers that are worked out from the pool and the options. Reading those in,
printing the answers and saving the picture are only tested. So is that a run ends, and doesn't
crash. Sums and indexes are checked at run time.

Counts
- A draining backend's count is exactly the half-life's projection, rounded up. It never rises from
  one step to the next, and never goes below zero.
- A row's `closed` is its count at the step at which its drain ends, and the total is their sum.
  A drain counts as timed out if it closes more than the cutoff, and not otherwise.

Order and starts
- Every backend is drained exactly once: the longest half-life first, then the fewest sessions in
  the file, and then the file's order.
- Each drain starts as soon as it may: at the first step after the previous start at which one more
  backend may be out, and the survivors have room for the moved load and for the sessions that
  linger from earlier drains.

Each drain
- It begins with what its backend held a step earlier, and decays by that backend's half-life. Its
  sessions count as lingering until it ends, even below the cutoff.
- It takes at least one step. It ends as soon as it's down to the cutoff and has lasted the minimum,
  or at its timeout if that comes first.
- In any plan that the command prints or draws, it lasts at least `--min-drain`, whatever the
  timeouts and the window are.
- It never outlasts its timeout. A backend marked `never` always drains to the cutoff. Reading
  that mark from the file is only tested.
- The backend returns after its maintenance, rounded up to whole steps. The job ends when the last
  one is back.

At every step
- No more backends are out than `--max-out` allows, and at least one is in service. Both numbers in
  `At most 6 out at once, of 10 allowed.` are exact.
- The backends in service have the capacity for the pool's sessions. Apart from the window, the
  planner refuses a pool only if it has just one backend, or taking one out would leave too little.
- Moved load never takes a survivor over its capacity. One that's already over it gets no more.

The window
- A timeout or a window passes the check of its range if it's in range, and not otherwise. It's
  rounded down to whole steps.
- If the job is in time as you gave it, nothing is changed. Otherwise the default timeout chosen is
  the longest that's in time, from the minimum up to `--timeout`, or to 365d without it. No other
  setting changes. That the command then plans with that default is only tested.
- You're refused for time only if all of those defaults are late. The refusal gives the job's length
  with a default of the minimum, or of one step if there's no minimum. A pool that can't spare a
  backend is refused for that instead.

The strips
- A strip spans the plot with no gap or overlap, and every column has at least a pixel.
- A column is one step, unless the job has more than 900. Its heat is the backend's peak load in
  that column, in whole percents rounded up. All loads above capacity have the same heat.
- In a job of up to 900 steps, a heavier relative load is never darker than a lighter one, on any
  strip. In a longer job that holds for the columns' peaks, so a brief dip in load can be drawn
  hotter than a heavier load elsewhere. That the colors never darken as the heat rises is checked
  when the program is built.

## What's only tested

- Reading the file and the options, including that no name is there twice in any case of A to Z.
- That every backend's line gets its own row or the pool is refused, and that a heading with `timeout`
  in it isn't ignored unless there's a `drain_timeout`.
- That a timeout which equals the minimum is accepted, and the wording of the refusal of a shorter one.
- That the command plans with the default that was chosen, so that the schedule and the picture are
  those of `--timeout`, and that a refusal prints and saves neither.
- That the picture isn't saved over a valid pool, or one with a fault in `drain_timeout`, even if it's
  put there while the job is planned, and that it isn't saved under a name with another ending.
- Printing the schedule, and writing the rectangles as SVG beside the right names. Every printed
  row, and every pixel along each saved strip, is read back and compared with a step-by-step
  simulation, including for jobs whose columns cover several steps.
- Wording the lines about how many are out and what's closed, counting the drains that timed out,
  their marks, and the picture's note about peaks. All are read back and compared with the same
  simulation.
- The second line's wording, including the minimum, and that `--min-drain 0s` prints and saves the
  same as leaving it out.
- The legend's colors and the places of the time labels, which are read back from the picture, and
  the bars for draining and maintenance, which are compared with the simulation.

slow/window.sh runs the longest window on 1,000 backends, and isn't part of `stet test --scripts`.
