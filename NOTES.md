# Notes

## Open questions about the spec
None.

## Rules that must always hold
1. A drain starts only when the lingering sessions and the load that moves fit on the survivors.
2. The job never leaves too little capacity in service, and never pushes a survivor over its own.
   At no step are more backends out than I allowed, and at least one is always in service.
3. Every backend in my file is drained exactly once. The longest half-life goes first. Among equal
   half-lives, the one with the fewest sessions in the file does, and then the file's order.
4. A draining backend's count is rounded up to a whole session, never rises from one step to the
   next, and never goes below zero.
5. A drain never waits longer than the fit and that limit require, and valid input is refused
   only if my pool can't spare a backend, or for time as in rule 8.
6. A heavier relative load is never drawn cooler than a lighter one. Where a column covers several
   steps, its load is their peak.
7. No drain outlasts its timeout, and none ends above the cutoff before it. A backend marked `never`
   always drains to the cutoff.
8. A plan never runs past my window. It uses the longest default timeout that's in time, from my
   minimum up to the default that I gave, and I'm refused for time only if there's none. No other
   rule is bent to meet it.
9. Every session that the plan closes is counted, in its row and in the total.
10. No drain in any plan is shorter than my minimum, so a timeout that I wrote below it is refused.
    Sessions that are still on the backend during the extra time count as lingering, even if they're
    below the cutoff.
11. With no minimum, or one of 0s, no schedule or picture shows any sign of it, and planning is no
    slower for it.
12. Every backend's line in my file gets its own row in the schedule, or I'm refused. So no cell or
    heading may hold a line break.

## Other rules that a user would notice
- Each backend returns after its drain and its maintenance, and is a survivor again.
- A drain ends when its count is down to the cutoff and it has lasted the minimum, or at its timeout
  if that comes first. Its count at that step is closed, and from that step none of it lingers.
- A drain has timed out only if it closes more than the cutoff.
- If both `--timeout` and a backend's own are below the minimum, the refusal names `--timeout`.
- The minimum is from 0s to 365 days as it's written, and is then rounded up to whole steps. During
  the extra time the backend is out, and its count goes on falling. That time is part of the job.
- A timeout is from one step to 365 days as it's written, and is then rounded down to whole steps.
  Only the column takes `never`. To have no default, leave out `--timeout`.
- A window is above 0, and at most both 365 days and 10,000 steps as it's written. It needn't be
  whole steps, and a job that's exactly as long is in time.
- The fit is cautious. All of a backend's traffic moves as its drain starts, and stays until it's
  back. The survivors have to hold that on top of their own sessions, and also all that still
  lingers from earlier drains.
- Only one drain starts at each step, but drains and maintenance may overlap within the limit.
- A backend is out from the step at which its drain starts. At the step at which it's back it's no
  longer out, so another may start then.
- A later backend never jumps the queue, even if it would fit.
- Moved load is shared among the survivors in proportion to their spare capacity, each share rounded
  up. It goes back at once when its backend returns.
- A drain begins with what the backend held a step earlier, including its share of moved load, so it
  can begin with more sessions than the file gives.
- A backend may already be over its capacity. It takes no moved load, and its excess counts against
  the survivors' room.
- Every drain takes at least one step, and maintenance is rounded up to whole steps.
- Load is drawn in whole percents, rounded up, and any load above capacity is white.
- Names can't be blank, and have to differ by more than the case of the letters A to Z. They're
  shown as written.
- Columns may be in any order or case, and others are ignored. But without `drain_timeout`, a heading
  that contains `timeout` is refused, and the first such is quoted.
- A CR outside quotes that doesn't end a CRLF is refused as a bad line ending, since no quote caused it.
- Counts go up to a billion and times up to 365 days, so that the arithmetic holds. A step is a whole
  number of seconds.
- The name after `--out` has to end in `.svg`, in any case, or have no dot. A link goes by its own
  name, and a leading dot counts. Any other name is refused with 2, even if its file can't be read.
- The picture replaces any earlier file, unless that holds a valid pool, or can't be read to find out.
  A pool whose only fault is names that differ just in case is kept too. So is any file that has a
  pool's headings and `drain_timeout`, since a slip in that column can spoil its whole row.
- That file is looked at before planning, and again just before the picture is written. A pool that's
  put there while the picture is being written and synced is still replaced.
- If the picture and the schedule are sent to one place, they may mix, or one may replace the other.
