# Reviews

## 2027-01-07, after `--min-drain`

I found no answer that SPEC.md, README.md or NOTES.md rules out, and no crash. But the first case
below gives a plan that the owner has said she can't follow, so it needs her decision most.

### What I tried
- 4,000 random pools against a step-by-step model written for this review, mixing minimums,
  timeouts, `never`, windows, cutoffs, `--max-out` and overloaded backends. About half got a plan,
  773 of them with a default chosen by `--within`. Every refusal, row, total and strip column agreed.
- Files with a byte-order mark, CRLF, blank lines, repeated headings, markup and control characters
  in names, a row cut short, the same pool twice, and the program's own output.
- Many ways to write a time, the largest counts and times, and pools of 1,000 and 5,000 backends.
- Saving over the pool by name, by a link and with the pool on standard input, and to a full disk.
- Two pictures in a browser, one with long and non-Latin names.

### For the owner to decide, worst first
Cases 1 and 2 use this pool:

    name,capacity,sessions,half_life
    a,1000,1,1m
    b,1000,1,1m
    c,1000,1,1m

1. **`--within` can cancel the minimum, with no warning** (NOTES.md's open question 2).
   With `--max-out 1 --min-drain 5m` the job takes 15m. Add `--within 14m`, and it exits with 0 and
   prints `takes 12m`, `Minimum drain: 5m.` and `Default timeout: 4m. Timed out: 0 of 3.` Every
   drain lasts 4m, though no timeout was given. Someone who waits the five minutes overruns the
   window, and someone who follows the plan works on a backend that's still in rotation.
   The example pool does it too: `--maintenance 10m --max-out 1 --min-drain 5m --within 2h` gives ten
   drains of 2m. I'd refuse these with exit 1, since the request calls the minimum "the shortest that
   a drain lasts" and says that its extra time counts against the window. That would change rule 8.
2. **A timeout that you give cancels the minimum too** (open question 1). `--min-drain 5m --timeout 2m`
   starts maintenance after 2m, under `Minimum drain: 5m.` and `Timed out: 0 of 3.` The timeout
   needn't even be shorter as it's written, since the two are rounded in opposite directions:
   `--min-drain 90s --timeout 90s` prints `Minimum drain: 2m.`, and every drain lasts 1m. Should such
   options be refused, should maintenance wait for the minimum, or would a warning do?
3. **A misspelled `drain_timeout` heading silently drops `never`**, since other columns are ignored.
   With `--timeout 1m`, this pool's plan closes 47 of the 50 sessions on payments, and exits with 0.
   So does the heading `timeout` or `drain timeout`, or the right one followed by a no-break space.
   Should a near miss be refused, or the ignored columns be named?

       name,capacity,sessions,half_life,drain-timeout
       payments,100,50,10m,never
       web,100,10,1m,

4. **A pool with a slip in it can be lost to the picture.** If `--out` names another pool in which one
   half-life is `5`, with no unit, and which has no `drain_timeout` column, the picture replaces it.
   NOTES.md allows that. Should any file with a pool's headings be kept?
5. **`--within` can be slow and silent on a large pool**, as README.md says. The 1,000 backends of
   slow/window.sh, plus an idle one marked `never` with a half-life of 3h, took 73 seconds with
   `--within 6d`, where one plan takes about a second. I didn't reach README.md's hour or two.

## 2027-01-07, a second look

I found one small bug, which takes unlucky timing, and no wrong plan or crash. The five cases above
are still open, and the first of them matters more than anything here.

### What I tried
- 2,500 random pools with steps from 1s to 365d, half-lives and options down to the microsecond,
  counts up to a billion and shuffled columns. None crashed. In the 747 that got a plan, every `closed`
  and `lingering` agreed with 80-digit arithmetic, every start fitted and every window was met. Each
  chosen default gave the same schedule and picture as `--timeout`. The 24 given cases pass too.
- Counts as spreadsheets write them, stray quotes, cells and headings of several lines, other
  separators and encodings, invisible characters in names, and repeated or empty options.
- Saving to a folder, a dangling or looping link, `/dev/stdin`, `/dev/fd/3` and other spellings of the
  pool's path. Closed streams, twenty runs saving one picture at once, and a file replaced during a run.
- Three pictures in a browser: the longest second line, an overloaded backend, and a step of 7m.
- Slow inputs. With half-lives up to 12h and most backends out at once, 1,000 backends took 7 to 10
  seconds, where README.md says 2 to 5. Saving over 1 GB of zeros took 9 seconds and 7 GB of memory.

### Bug
The bug and case 4 use this pool, big.csv:

    awk 'BEGIN {
      print "name,capacity,sessions,half_life,drain_timeout"
      for (i = 0; i < 1000; i++) printf "web-%d,50000,15000,12h,\n", i
      print "standby,50000,0,10h,never"
    }' > big.csv

**A valid pool is lost if it's saved under the picture's name during a run.**

    tmp/main big.csv --step 1s -o next.csv > schedule &
    sleep 1; cp examples/pool.csv next.csv; wait $!

The pool should be kept, with exit 2, as it is when it's copied there first: README.md says that the
picture is never saved over a valid pool. The program exits with 0, and next.csv holds the picture.
It takes a mistaken `--out` as well, so it's unlikely, but a run can last minutes.

### For the owner to decide, worst first
1. **Two stray quotes in an ignored column drop backends, with no warning.** With ditto marks as
   below, it exits with 0 and prints `Draining 3 backends`, and c is never drained. That's right by
   CSV's rules, since the quotes make c's row part of b's note. Any rows between the quotes go the same
   way. Should a cell with a line break be refused, or warned about?

       name,capacity,sessions,half_life,notes
       a,100,10,1m,rack 4
       b,100,10,1m,"
       c,100,10,1m,"
       d,100,10,1m,rack 5

2. **An invisible character lets one host count twice.** Take `web-01,100,60,1m` and
   `web-02,100,60,1m`, which are rightly refused for capacity. Repeat the first row with a zero-width
   space (U+200B) after its name, as can happen in pasted text. That gets a plan, with two rows that
   both read `web-01`, on capacity that isn't there. U+FEFF gets past the check too, and a name that's
   only U+200B isn't counted as blank. NOTES.md allows the repeat. Should such names be refused?
3. **A file that's cut short in its last cell can lose `never`.** If `payments,100,50,10m,never` is cut
   after its last comma, `--timeout 1m` closes 47 of its 50 sessions, and exits with 0. The only sign
   is that the file doesn't end in a line break, which good files may not either. Is that worth a warning?
4. **`--within` can take minutes just to refuse.** This adds to case 5 above. big.csv with
   `--maintenance 20m --within 4d` was silent for 3m 33s on four cores, and then exited with 1. One plan
   takes under 2 seconds. That's longer than any row of README.md's table, with only 5,760 steps, though
   well within its worst case. All it took was one idle standby marked `never`.
