# Connection Drain Curves

Plans how to take a pool of load-balancer backends out for maintenance in turn. It prints the drain
order, the start times and how long the whole job takes, and saves an SVG picture with a heat strip
for each backend: time runs across, and a brighter color is a heavier load against capacity.
In a job of more than 900 steps, each column shows the peak of several, and the picture says so.

## Running it

    stet build
    tmp/main examples/pool.csv --maintenance 10m

That prints a schedule which begins `Draining 10 backends takes 2h 55m`, and saves drain.svg. The
pool is a CSV file, or `-` for standard input. A half-life has a unit, as in `90s`, `12m` or `1.5h`.

    name,capacity,sessions,half_life
    web-01,4000,2300,4m
    web-02,6000,1100,90s

| Option | Default | Meaning |
|-|-|-|
| `-o`, `--out FILE` | drain.svg | where to save the picture |
| `--step TIME` | 1m | the time from one step of the plan to the next |
| `--maintenance TIME` | 0s | how long each backend stays out after it has drained |
| `--cutoff N` | 1 | end a drain when N sessions are left, and close them |
| `--max-out N` | all but one | the most backends that may be out at once |

Each backend drains, has its maintenance, and returns to service. The next drain starts as soon as
the survivors can hold the whole pool's sessions plus those that still linger, and one more backend
may be out. So drains can overlap, unless you give `--max-out 1`, but one backend always stays in
service. The longest half-life goes first, which isn't always the shortest possible job. NOTES.md
has the model's details. A pool of 1,000 backends takes 2 to 5 seconds, and one of 5,000 a few
minutes.

It exits with 1 if the pool has only one backend or can't spare one, 2 for bad input or options, and
3 if the picture or the schedule couldn't be written.

## What's proved

The proofs start from the pool as it was read, and cover every run that reaches an answer. They
don't rule out a crash or a run that never ends, which is only tested. Sums and indexes are checked
at run time.

Counts
- A draining backend's count is exactly the half-life's projection rounded up, however close that
  is to a whole number. It never rises from one step to the next, and never goes below zero.

The plan
- It has every backend exactly once: the longest half-life first, then the fewest sessions in the
  file, and then the file's order.
- Each drain starts at the first step after the previous start at which the lingering sessions and
  the moved load fit within the survivors' capacity, and one more backend may be out.
- Each drain begins with what its backend held a step earlier, and decays by that backend's
  half-life. It ends at the first step after its start at which it's down to the cutoff, and until
  then its sessions count as lingering. The backend returns after the fewest whole steps that cover
  its maintenance, and the job ends when the last one is back.
- At no step are more backends out than `--max-out` allows. The two numbers that are worked out for
  `At most 6 out at once, of 10 allowed.` are the most that are out at any step, and that limit or
  all but one, whichever is smaller.
- At every step, at least one backend is in service, and those in service have the capacity for the
  pool's sessions. The planner refuses a pool only if it has just one backend, or lacks that
  capacity without some one backend.
- At every step, the moved load is within the survivors' spare capacity, and no survivor's share
  takes it over its own. One that the file gives as over its capacity gets no more.

The strips, as far as each rectangle's edges and heat level
- A strip's rectangles span the plot with no gap or overlap, and every column has at least a pixel.
- A rectangle's level is its backend's peak load in each column that it covers. A column is one
  step, unless the job has more than 900.
- In a job of up to 900 steps, a heavier relative load never gets a darker color than a lighter one,
  on any strip. In a longer job that holds for the columns' peaks, so a brief dip in load can be
  drawn hotter than a heavier load elsewhere. That each level's color is no darker than the last is
  checked when the program is built.

## What's only tested

- Reading the file and the options, including that no name is there twice in any case of A to Z.
- That the picture is never saved over a valid pool.
- Printing the schedule, and writing the rectangles as SVG beside the right names. Every printed
  row, and every pixel along each saved strip, is read back and compared with a step-by-step
  simulation, including for jobs whose columns cover several steps.
- Wording the line about how many are out, and the picture's note about peaks, which are read back
  and compared with the same simulation.
- The legend's colors and the places of the time labels, which are read back from the picture, and
  the bars for draining and maintenance, which are checked for one job.
