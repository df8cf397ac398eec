# Notes

## Rules that must always hold
1. A drain starts only when the lingering sessions and the load that moves fit on the survivors. So
   the job never leaves too little capacity in service, and never pushes a survivor over its own.
2. At no step are more backends out than I allowed, and at least one is always in service.
3. A drain never waits longer than those two rules require, and valid input is refused only if my
   pool can't spare a backend, or for time as in rule 8.
4. Every backend's line in my file gets its own row in the schedule and is drained exactly once, or
   I'm refused. The longest half-life goes first. Among equal half-lives, the one with the fewest
   sessions in the file does, and then the file's order.
5. A draining backend's count is rounded up to a whole session, never rises from one step to the
   next, and never goes below zero.
6. No drain in any plan is shorter than my minimum or outlasts its timeout, so a timeout that I wrote
   below the minimum is refused. No drain ends above the cutoff before its timeout, and a backend
   marked `never` always drains to the cutoff.
7. Sessions count as lingering until their drain ends, even if they're below the cutoff. Every
   session that the plan then closes is counted, in its row and in the total.
8. A plan never runs past my window. It uses the longest default timeout that's in time, from my
   minimum up to the default that I gave, and I'm refused for time only if there's none. No other
   rule is bent to meet it.
9. A heavier relative load is never drawn cooler than a lighter one. Where a column covers several
   steps, its load is their peak.

## Other rules that a user would notice

The plan
- All of a backend's traffic moves as its drain starts, and goes back at once when it returns. The
  survivors share it in proportion to their spare capacity, and each share is rounded up.
- If a backend is already over its capacity, its excess counts against the survivors' room.
- A backend is out from the step at which its drain starts. At the step at which it's back it's no
  longer out, so another may start then.
- From the step at which a drain ends, none of its sessions linger.
- A later backend never jumps the queue, even if it would fit.

The options
- The ranges of the minimum, a timeout and the window apply to the time as it's written, before it's
  rounded. A window needn't be whole steps, and a job that's exactly as long is in time.
- Only the column takes `never`. To have no default, leave out `--timeout`.
- If both `--timeout` and a backend's own are below the minimum, the refusal names `--timeout`.

The pool's file
- Names can't be blank, and are shown as written.
- If several headings look like a misspelled `drain_timeout`, the first is quoted.
- A CR outside quotes that doesn't end a CRLF is refused as a bad line ending, since no quote caused it.

The picture's file
- For the rule about its name, a link goes by its own name, and a leading dot counts. A bad name is
  refused with 2, even if its file can't be read.
- The picture replaces any earlier file, unless that holds a valid pool, or can't be read to find out.
  A pool is also kept if its only faults are names that differ just in case, a line break in a cell,
  or a misspelled `drain_timeout`. So is any file that has a pool's headings and `drain_timeout`,
  since a slip in that column can spoil its whole row.
- A pool that's put there while the picture is being written and synced is still replaced.
- If the picture and the schedule are sent to one place, they may mix, or one may replace the other.
