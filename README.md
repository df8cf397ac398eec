# Connection Drain Curves

Plans how to take a pool of load-balancer backends out for maintenance in turn. It prints the drain
order, the start times and how long the whole job takes, and saves an SVG picture with a heat strip
for each backend: time runs across, and a brighter color is a heavier load against capacity.

## Running it

    stet build
    tmp/main examples/pool.csv --maintenance 10m

That prints a schedule which begins `Draining 10 backends takes 2h 55m`, and saves drain.svg. The
pool is a CSV file, or `-` for standard input. A half-life has a unit, as in `90s`, `12m` or `1.5h`.

    name,capacity,sessions,half_life
    web-01,4000,2300,4m
    web-02,6000,1100,90s

| Option | Default | Meaning |
|-|-|-|
| `-o`, `--out FILE` | drain.svg | where to save the picture |
| `--step TIME` | 1m | the time from one step of the plan to the next |
| `--maintenance TIME` | 0s | how long each backend stays out after it has drained |
| `--cutoff N` | 1 | end a drain when N sessions are left, and close them |

Each backend drains, has its maintenance, and returns to service. The next drain starts as soon as
the survivors can hold the whole pool's sessions plus those that still linger, so drains can
overlap. The slowest goes first, which isn't always the shortest possible job. NOTES.md has the
model's details. A pool of 1,000 backends takes about 5 seconds, and one of 5,000 a few minutes.

It exits with 1 if the pool can't spare one of its backends, 2 for bad input or options, and 3 if
the picture or the schedule couldn't be written.

## What's proved

- The plan has every backend exactly once.
- Each drain starts at the first step after the previous start at which the lingering sessions and
  the moved load fit within the survivors' capacity.
- At every step, the backends in service have the capacity for the pool's sessions, and the planner
  refuses a pool only if it lacks that capacity without some one backend.
- A draining backend's count never rises from one step to the next, and never goes below zero.
- A survivor's share of moved load never takes it over its capacity. That the moved load is within
  the survivors' spare capacity, which this relies on, is checked on every call.
- A heavier relative load never gets a darker color than a lighter one.

## What's only tested

- That a count is the half-life's projection rounded up, against exact arithmetic. The projection
  uses floats, so a count within about a millionth of a whole number could round the other way.
- The order, each drain's starting count, and when it ends and its backend returns, against a
  minute-by-minute simulation. The proofs about the plan take those as given.
- Reading the file, printing the schedule, and putting each color in its place in the picture.
