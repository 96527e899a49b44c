# Reviews

## 2027-01-08, at 33ce4de
Two bugs were found, and neither is in `skip_markers`.

Tried on the built program, with no fault found:
- 3,000 drawn libraries with known culprits, marked and broken revisions, newer benchmarks, a growing
  list, and one turn that was noisy or failed. The verdicts, skipped counts and notices were right.
- Odd titles and markers, the largest numbers, and 99,997 marked revisions in a row.
- Hung commands that trap SIGTERM, leave their session or print without end, and SIGTERM and SIGKILL
  during a turn.
- Turns and ledgers cut short, a linked state folder, titles reworded under `watch`, failing notices,
  and 30 `accept` commands at once beside a running sentry.

### Bug 1. A gradual slowdown often raises no alert, even on a very quiet machine
Each of 100 revisions is 0.1% slower than the last, and runs vary by at most 0.2%. c.json is:

    {"revisions": "seq 100", "notify": "cat >> notices",
     "machines": [{"name": "m", "build": "true", "measure": "sh run.sh $1"}]}

run.sh is:

    n=$((($(cat n) * 1103515245 + 12345) % 2147483648)); echo $n > n
    echo sort $((100000 + $1 * 100 + n / 65536 % 200))

Run `echo 2 > n`, then `once`, and then `alerts`.

**The right answer** is a `narrowest range`, a notice, and exit code 3 from `alerts`. Every run of r100
was over 9.6% slower than every run of r1, in turns that went slow, fast and slow again. Nothing failed
or was noisy, and the threshold is 25 times the jitter, where README.md asks for five. Rule 5 in
NOTES.md has a lasting slowdown tracked to its narrowest range, and README.md says that of gradual ones
too.

**The program** sent no notice, and `alerts` printed `no alerts` and `unconfirmed: 1`, and exited
with 0. A second `once` took no turn. The report said:

    m: measured 30 of 100 revisions, up to r100
      sort: 5.1% slower (100190 -> 105323)
        not reproduced, perhaps because the machine slowed down or failed: after r1, up to r52 (51 revisions)

Of the seeds 1 to 40 in `n`, 16 gave no alert. With the same rise over 1,000 revisions it was 32, and
with no jitter it was none. Later revisions usually bring the alert in the end. Eight of the 16 were
given 99 more, one at a time and as slow as r100. Seven alerted within 19, and seed 14 never did.

### Bug 2. Notices of many wide ranges take minutes
This needs a library of the size that README.md gives: 100,000 revisions and 300 benchmarks. Four
machines build with `true`, and measure with `awk -v r=$1 -f lib.awk`. Each benchmark rises twice by 3%:

    BEGIN { for (i = 0; i < 300; i++) print "b" i, 1000 + 30 * (r >= 1000 * (i % 17 + 20)) + 30 * (r >= 1000 * (int(i / 17) + 60)) }

Run `once` to its end. Then add `"notify": "cat >> notices"` to the config, and run `once` again.

**The right answer** is 300 notices within seconds, since no turn is due, and `alerts` prints the same
300 in 1.8 s.

**The program** sent them in 314 s, and left an announced.json of 291 MB. With one machine, it took 85 s.

### For the owner to decide
README.md, NOTES.md or the ticket allows each of these, and each was seen. In the first seven, a
benchmark that was 20% slower got `no slowdowns`, with no warning.
1. **The oldest revision is marked.** With `1 [docs] x`, `2 slow` and `3 y`, r2 is the baseline, so its
   own slowdown isn't seen. README.md's row for `revisions` still says that slowdowns are tracked back
   to the oldest one listed.
2. **The newest revision changes code, and has a marker too,** as in `3 Rewrite sort, update [docs]`.
   Nothing is seen until an unmarked one follows.
3. **The baseline's only turn is slowed evenly.** With ten revisions and a slowdown at r5, `once` ends
   after two turns, and a second `once` takes none. Rule 8's exception reads as if it were only about
   a speedup after the baseline.
4. **The newest revision's only turn leaves the benchmark out** by a fluke.
5. **A benchmark comes and goes.** It's in r10 to r39 and from r80 on, and slows down at r20.
6. **A stray large number is listed once, and builds.** After `2027 stray`, r4 to r9 were never
   measured, and no command forgets a number.
7. **A culprit's next measured revision is fast.** r10 was named, and left the report when r50 was
   measured, though r10 to r49 were all slow.
8. **A slowdown at r30 is mended at r60, and brought back at r80.** Only r30 is named, as if it were
   still the cause.
9. **`notify` sends in the background.** The sender is killed, and the alert counts as announced for
   good.
10. **revisions.txt loses whole lines.** Nothing is called damaged, and `culprit: r5` becomes
    `narrowest range: after r4, up to r5 (1 revision)` until they're listed again.
11. **The two open questions in NOTES.md.** Skipped revisions are built as a last resort, at two turns
    each if they're broken: 200 broken ones before a slowdown cost 400 turns. And with `3 [docs]`
    measured before the marker was added, r2 is never measured, though it's the newest unmarked one.
