# Reviews

## 2027-01-07, after `--min-drain`

I found no answer that SPEC.md, README.md or NOTES.md rules out, and no crash. But the first case
below gives a plan that the owner has said she can't follow, so it needs her decision most.

### What I tried
- 4,000 random pools against a step-by-step model written for this review, mixing minimums,
  timeouts, `never`, windows, cutoffs, `--max-out` and overloaded backends. About half got a plan,
  773 of them with a default chosen by `--within`. Every refusal, row, total and strip column agreed.
- Files with a byte-order mark, CRLF, blank lines, repeated headings, markup and control characters
  in names, a row cut short, the same pool twice, and the program's own output.
- Many ways to write a time, the largest counts and times, and pools of 1,000 and 5,000 backends.
- Saving over the pool by name, by a link and with the pool on standard input, and to a full disk.
- Two pictures in a browser, one with long and non-Latin names.

### For the owner to decide, worst first
Cases 1 and 2 use this pool:

    name,capacity,sessions,half_life
    a,1000,1,1m
    b,1000,1,1m
    c,1000,1,1m

1. **`--within` can cancel the minimum, with no warning** (NOTES.md's open question 2).
   With `--max-out 1 --min-drain 5m` the job takes 15m. Add `--within 14m`, and it exits with 0 and
   prints `takes 12m`, `Minimum drain: 5m.` and `Default timeout: 4m. Timed out: 0 of 3.` Every
   drain lasts 4m, though no timeout was given. Someone who waits the five minutes overruns the
   window, and someone who follows the plan works on a backend that's still in rotation.
   The example pool does it too: `--maintenance 10m --max-out 1 --min-drain 5m --within 2h` gives ten
   drains of 2m. I'd refuse these with exit 1, since the request calls the minimum "the shortest that
   a drain lasts" and says that its extra time counts against the window. That would change rule 8.
2. **A timeout that you give cancels the minimum too** (open question 1). `--min-drain 5m --timeout 2m`
   starts maintenance after 2m, under `Minimum drain: 5m.` and `Timed out: 0 of 3.` The timeout
   needn't even be shorter as it's written, since the two are rounded in opposite directions:
   `--min-drain 90s --timeout 90s` prints `Minimum drain: 2m.`, and every drain lasts 1m. Should such
   options be refused, should maintenance wait for the minimum, or would a warning do?
3. **A misspelled `drain_timeout` heading silently drops `never`**, since other columns are ignored.
   With `--timeout 1m`, this pool's plan closes 47 of the 50 sessions on payments, and exits with 0.
   So does the heading `timeout` or `drain timeout`, or the right one followed by a no-break space.
   Should a near miss be refused, or the ignored columns be named?

       name,capacity,sessions,half_life,drain-timeout
       payments,100,50,10m,never
       web,100,10,1m,

4. **A pool with a slip in it can be lost to the picture.** If `--out` names another pool in which one
   half-life is `5`, with no unit, and which has no `drain_timeout` column, the picture replaces it.
   NOTES.md allows that. Should any file with a pool's headings be kept?
5. **`--within` can be slow and silent on a large pool**, as README.md says. The 1,000 backends of
   slow/window.sh, plus an idle one marked `never` with a half-life of 3h, took 73 seconds with
   `--within 6d`, where one plan takes about a second. I didn't reach README.md's hour or two.
