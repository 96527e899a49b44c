# Reviews
Bugs 1 to 4 and point 12 have since been fixed, and point 11's questions are settled as the program has
them. The owner keeps the other points as limits.

## 2027-01-08, at 33ce4de
Two bugs were found, and neither is in `skip_markers`.

Tried on the built program, with no fault found:
- 3,000 drawn libraries with known culprits, marked and broken revisions, newer benchmarks, a growing
  list, and one turn that was noisy or failed. The verdicts, skipped counts and notices were right.
- Odd titles and markers, the largest numbers, and 99,997 marked revisions in a row.
- Hung commands that trap SIGTERM, leave their session or print without end, and SIGTERM and SIGKILL
  during a turn.
- Turns and ledgers cut short, a linked state folder, titles reworded under `watch`, failing notices,
  and 30 `accept` commands at once beside a running sentry.

### Bug 1. A gradual slowdown often raises no alert, even on a very quiet machine
Each of 100 revisions is 0.1% slower than the last, and runs vary by at most 0.2%. c.json is:

    {"revisions": "seq 100", "notify": "cat >> notices",
     "machines": [{"name": "m", "build": "true", "measure": "sh run.sh $1"}]}

run.sh is:

    n=$((($(cat n) * 1103515245 + 12345) % 2147483648)); echo $n > n
    echo sort $((100000 + $1 * 100 + n / 65536 % 200))

Run `echo 2 > n`, then `once`, and then `alerts`.

**The right answer** is a `narrowest range`, a notice, and exit code 3 from `alerts`. Every run of r100
was over 9.6% slower than every run of r1, in turns that went slow, fast and slow again. Nothing failed
or was noisy, and the threshold is 25 times the jitter, where README.md asks for five. Rule 5 in
NOTES.md has a lasting slowdown tracked to its narrowest range, and README.md says that of gradual ones
too.

**The program** sent no notice, and `alerts` printed `no alerts` and `unconfirmed: 1`, and exited
with 0. A second `once` took no turn. The report said:

    m: measured 30 of 100 revisions, up to r100
      sort: 5.1% slower (100190 -> 105323)
        not reproduced, perhaps because the machine slowed down or failed: after r1, up to r52 (51 revisions)

Of the seeds 1 to 40 in `n`, 16 gave no alert. With the same rise over 1,000 revisions it was 32, and
with no jitter it was none. Later revisions usually bring the alert in the end. Eight of the 16 were
given 99 more, one at a time and as slow as r100. Seven alerted within 19, and seed 14 never did.

### Bug 2. Notices of many wide ranges take minutes
This needs a library of the size that README.md gives: 100,000 revisions and 300 benchmarks. Four
machines build with `true`, and measure with `awk -v r=$1 -f lib.awk`. Each benchmark rises twice by 3%:

    BEGIN { for (i = 0; i < 300; i++) print "b" i, 1000 + 30 * (r >= 1000 * (i % 17 + 20)) + 30 * (r >= 1000 * (int(i / 17) + 60)) }

Run `once` to its end. Then add `"notify": "cat >> notices"` to the config, and run `once` again.

**The right answer** is 300 notices within seconds, since no turn is due, and `alerts` prints the same
300 in 1.8 s.

**The program** sent them in 314 s, and left an announced.json of 291 MB. With one machine, it took 85 s.

### For the owner to decide
README.md, NOTES.md or the ticket allows each of these, and each was seen. In the first seven, a
benchmark that was 20% slower got `no slowdowns`, with no warning.
1. **The oldest revision is marked.** With `1 [docs] x`, `2 slow` and `3 y`, r2 is the baseline, so its
   own slowdown isn't seen. README.md's row for `revisions` still says that slowdowns are tracked back
   to the oldest one listed.
2. **The newest revision changes code, and has a marker too,** as in `3 Rewrite sort, update [docs]`.
   Nothing is seen until an unmarked one follows.
3. **The baseline's only turn is slowed evenly.** With ten revisions and a slowdown at r5, `once` ends
   after two turns, and a second `once` takes none. Rule 8's exception reads as if it were only about
   a speedup after the baseline.
4. **The newest revision's only turn leaves the benchmark out** by a fluke.
5. **A benchmark comes and goes.** It's in r10 to r39 and from r80 on, and slows down at r20.
6. **A stray large number is listed once, and builds.** After `2027 stray`, r4 to r9 were never
   measured, and no command forgets a number.
7. **A culprit's next measured revision is fast.** r10 was named, and left the report when r50 was
   measured, though r10 to r49 were all slow.
8. **A slowdown at r30 is mended at r60, and brought back at r80.** Only r30 is named, as if it were
   still the cause.
9. **`notify` sends in the background.** The sender is killed, and the alert counts as announced for
   good.
10. **revisions.txt loses whole lines.** Nothing is called damaged, and `culprit: r5` becomes
    `narrowest range: after r4, up to r5 (1 revision)` until they're listed again.
11. **The two open questions in NOTES.md.** Skipped revisions are built as a last resort, at two turns
    each if they're broken: 200 broken ones before a slowdown cost 400 turns. And with `3 [docs]`
    measured before the marker was added, r2 is never measured, though it's the newest unmarked one.

## 2027-01-08, at e484937
A second review of the same code, which looked where the first didn't. It found two more bugs, numbered
on from the first review's. README.md's proved section wasn't checked again.

Tried on the built program, with no fault found:
- 400 drawn libraries with slowdowns of 10% or 20%, and with jitter within and between turns, or with a
  slow spell of up to eight turns. Every culprit was named. Nobody innocent was blamed in those, or in
  300 more whose slowdowns were near the noise or the threshold.
- 300 culprits, and 300 benchmarks that were each added by a different revision, among 100,000
  revisions. Each took about 3,400 turns, at a tenth of a second or less for a turn.
- 200,000 benchmarks in one run, odd benchmark names, CRLF, and the largest time limits, `max_runs` and
  `max_wait_turns`.
- Commands that print 400 MB of errors, read their input, stop themselves or signal their own group, and
  a `notify` that reads only the start of a large notice.
- `nohup`, SIGTERM to the sentry and its commands together, and one machine's leftovers being killed
  while another's helper runs.
- A minute of `watch` with `poll_seconds` at 0.01 and a growing list. Each of eight slowdowns got one
  notice, and no file stayed open.

### Bug 3. A gradual slowdown in a slightly noisy benchmark has its whole range built three times
Among 1,000 revisions, `read` and `write` rise by 4.5% at r200 and again at r800, and their runs vary by
2.5%. `sort` is steady, and takes twice as long from r900 on. c.json is:

    {"revisions": "seq 1000", "machines": [{"name": "m", "build": "true", "measure": "sh run.sh $1"}]}

run.sh is:

    n=$((1 - $(cat n))); echo $n > n
    t=$((1000 + 45 * ($1 >= 200) + 45 * ($1 >= 800) + 25 * n))
    echo read $t; echo write $t; echo sort $((1000 + 1000 * ($1 >= 900)))

Run `echo 0 > n`, and then `once`.

**The right answer** is `narrowest range: after r199, up to r800` for the first two, and `culprit: r900`
for `sort`, in about a hundred turns at most. SPEC.md has the sentry halve the interval, and README.md says
that of gradual slowdowns too. With `10 * n` for `25 * n`, the same verdicts take 34 turns and 0.6 s.
Three turns for each noisy revision would only triple that.

**The program** took 1,828 turns and 100 s. It built each of the 600 revisions inside the range three
times, and ended with the same range and 1,200 `is too noisy to tell` lines. At ten minutes a turn,
that's 12 days of a machine's time. Meanwhile `sort` was queued, and got no turn of its own until the
1,820th. After 375 turns, `alerts` printed `no alerts` and `unconfirmed: 3`, and exited with 0.

One such benchmark is enough for the cost, which grows with the range: alone, it took 199 turns for a
range of 61 revisions, and 1,826 for 601. Random noise costs less. With five rises of 4%, and runs with a
standard deviation of 4%, three seeds took 196, 309 and 610 turns, against 43 on a quiet machine.
README.md's proved rule under Ranges asks for a try of every revision that isn't between two steady ones,
so it conflicts with halving here.

### Bug 4. One slightly slow turn of the predecessor costs the culprit for good
r3 is 8% slower than r1 and r2. The machine is 4% slow during r2's first turn, and exact in every other
turn. c.json is:

    {"revisions": "seq 3", "machines": [{"name": "m", "build": "echo $1 >> built", "measure": "sh run.sh $1"}]}

run.sh is:

    t=$((1000 + 80 * ($1 >= 3)))
    [ $1 = 2 ] && [ $(grep -cx 2 built) = 1 ] && t=1040
    echo sort $t

Run `once`.

**The right answer** is `culprit: r3`. Rule 8 in NOTES.md says that one noisy turn is never why a range
stays wide or a culprit goes unnamed. The disturbance only slows runs down, and the rule's exception
doesn't apply, since r2 is no faster than r1 and isn't the benchmark's first timing.

**The program** measured r2 once, and gave a final verdict with no line about noise:

    m: measured 3 of 3 revisions, up to r3
      sort: 8.0% slower (1000 -> 1080)
        narrowest range: after r1, up to r3 (2 revisions)

After 100 more revisions, one at a time, the verdict was the same, and r2 still had one turn. It's the
same with 1029 or 1050 for 1040, but 1028, 1051 and 1300 all give `culprit: r3`.

### For the owner to decide
README.md or NOTES.md allows each of these, and each was seen. They're numbered on from the list above.

12. **A slowdown so bad that runs hang raises no alert.** With r11 to r30 all outlasting the time limit,
    each was tried twice, with no halving. The report said `no slowdowns`, and that r30 hung, and never
    named r11. `alerts` printed `no alerts` and exited with 0, as it does if no revision builds at all.
13. **The machine gets 20% faster under the same name,** as a new compiler might make it. A 20% slowdown
    at r5 that was never mended was `since recovered` from r131 to r244. Then it came back as
    `50.0% slower (800 -> 1200)`, which compares timings from before and after the change.
14. **The earlier of two slowdowns is reverted.** r3 and r5 each add 200, and r8 undoes r3. Then r5 is
    `since recovered`, and the only alert blames r3, whose change is gone.
15. **Noise can pass for a recovery.** With runs that have a standard deviation of 2.5%, the true culprit
    of a 10% slowdown was marked `since recovered`, though nothing was mended.
16. **A revision makes every second run twice as slow.** The newest revision is then noisy, and gets no
    second turn. The report says `no slowdowns`, and nothing about noise.
17. **`revisions` lists only the last 20, and 50 arrive between polls.** The listing is ignored, and so is
    any later one of the last 20. `once` fails, but `report` and `alerts` give no sign of it.
18. **Raising `min_runs` takes a named culprit out of the alerts.** `alerts` exits with 0 until the next
    turns confirm it again.
