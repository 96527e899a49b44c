# Notes

## Rules that must always hold
1. Timings from different machines are never compared.
2. A single revision is blamed only when it and its immediate predecessor have both been measured
   enough times. Nobody is blamed on one lucky turn of the predecessor, or against a turn of their
   own that wasn't slower.
3. A spell in which a machine is slow doesn't get an innocent revision blamed.
4. Neither new revisions nor open investigations wait more than the configured number of turns. A
   machine keeps at most `(max_wait_turns + 1) / 2` investigations open. The others queue, oldest
   first, until one closes, and the report marks them as queued.
5. A lasting slowdown is tracked to its culprit by halving, or to the narrowest range that the
   revisions which won't build, lack its benchmark or stay noisy allow. That goes for a benchmark of
   any age, from the revision that added it onward. A gradual one's range is as narrow as can be
   confirmed.
6. A hung run is killed with all that it started, and holds up no other machine.
7. A finished turn survives a crash or a power cut.
8. One noisy turn, whenever it falls, is never why a range stays wide, a culprit goes unnamed or a
   slowdown since the baseline is missed. This covers disturbances that only slow runs down, evenly
   or not. Not every such turn is repeated, so it has one exception. If a disturbance slows nearly
   every run of the only turn of a baseline, or of a revision that's faster than those before it,
   nothing hints at its true speed, and a slowdown after it is missed. The same goes for the first
   timings of a benchmark that has no baseline, because both the oldest and the newest measured
   revision lack it.
9. However noisy a machine is, `once` comes to an end.
10. Once a mend has lasted, a later change that slows the benchmark doesn't take the "since recovered"
    mark away.
11. A slowdown is never marked unless a later revision was back, in that benchmark and on that
    machine.
12. `alerts` shows each outstanding slowdown exactly once. An acceptance never hides one on another
    machine, in another benchmark, or with a suspect that wasn't accepted.
13. A slowdown never counts as announced unless a notice that covers it succeeded.
14. Once `accept` or `reopen` has succeeded, no crash, running sentry or simultaneous command loses
    it.
15. A marked revision is never fresh work, and never keeps the newest unmarked one from being
    measured. One that a machine has measured is an ordinary revision there.
16. With no `skip_markers`, no title has any effect on which turns are taken.
17. `alerts` never exits with 0 while a machine is stuck.
18. A lasting gradual slowdown that's well beyond the threshold and the noise ends in an alert, while a
    machine that merely turns slow raises none. The one exception is a step that looks recovered, which
    is in no alert even if a smaller rise came before it.

## Other rules
- A turn is one machine building one revision and running its benchmarks until they're steady, or
  until `max_runs`.
- A slowdown is lasting if the next measured revision is slow too. If there's none yet, the slow
  revision has to be slow again in a second turn. A rise that's spread over several measured
  revisions counts only while every later one is slow.
- A revision's predecessor is the one before it in the list, marked or not. Numbers may skip, and
  lines may come in any order. A revision that has been listed once is never forgotten.
- A listing is logged and ignored if it has a bad line or no revisions. So is one that begins more
  than one number after the newest known revision, or ends more than one before the oldest, since
  some may then be missing.
- Fresh work is the newest revision that isn't skipped, or if that fails, the next newest, and so on.
  Revisions that were passed over are measured only if an investigation needs them.
- The spaces around a title are no part of it. Those around a marker are, and have to match.
- In a range, or before a benchmark's start, skipped revisions come after all the other tries and
  repeats. The first is the predecessor of the slow end or the start, unless that end is marked
  itself. The rest are halved.
- A marked revision that has only failed still counts as skipped. Under a range, it's listed like any
  other that has failed.
- The oldest revision that isn't skipped and builds is the baseline. It takes an investigation's place
  in line, and is measured again whenever the machine's number of turns has doubled.
- A newer benchmark's own baseline is measured again in the same way, once it has been found. All
  the baselines share that one place: first the machine's, and then the benchmarks', in the order
  that the machine first timed them.
- In the search for a benchmark's start, the untried revisions come first. Then the last revision
  that lacks it, and the failed ones after that, get a second try.
- In finding slowdowns, and in the report's figures, a revision counts by its fastest turn, since
  interference only slows a machine down.
- "Too noisy to tell" is the verdict as soon as a turn shows it, even if other evidence is missing.
  Turns that are taken for other reasons still count, so a faster one of the predecessor reopens it.
  A turn with fewer than `min_runs` runs isn't the predecessor's fastest for this.
- Under that verdict, a predecessor with just one full turn gets two attempts at a second at once.
  If both fail, it's tried again after pauses that double.
- The attempts at a predecessor's second fast turn come after the other evidence, and include failed
  turns. They begin anew if the slow revision has a turn whose faster runs beat all its earlier ones.
- A benchmark is noisy at a revision if it's noisy in that fastest turn. A noisy revision inside a
  range is measured again, until that benchmark is steady there or the revision has had three turns
  in all, failed ones included. That comes after the untried revisions, and before second tries.
- The same repeats, which are all an investigation's work, go to:
  - the baseline, if any of its benchmarks is noisy
  - a range's noisy good end, if anything inside the range has been measured
  - a noisy revision that makes a slowdown look lasting, though its faster runs don't
  - a noisy revision whose faster runs would make a later, steady one a slowdown. The report says
    nothing of that slowdown until it shows.
- The second turn for a revision just inside a range is given until it has timed the benchmark twice,
  or has had three turns in all. So is one for a revision that's part of the way up to the next, if
  that would otherwise be a lasting step from the one before. The report says nothing of that one.
- Under any range, finished or not, the report lists the revisions between its ends that have failed
  or are noisy in that benchmark, oldest first. The ends themselves aren't listed.
- The "may be slower" line counts the baseline's failed turns among its three. While a baseline is
  still being sought, it goes by the oldest revision that has timed the benchmark so far. A benchmark
  that both the oldest and the newest measured revision lack has no baseline, and gets no such line.
- A revision that won't build, fails or hangs is stepped around. It gets a second try if it's newer
  or older than all the measured ones and isn't skipped, or if nothing else can narrow a range. A turn
  that an outage cuts short counts as a try, even with `reachable`.
- A slowdown that doesn't show again when its ends are remeasured is reported as not reproduced,
  and is tried again after pauses that double, counted in turns.
- A widened range contains the narrow one, lasts as a gradual rise has to, and takes in no other
  slowdown whole unless that has failed to show again too. It begins earlier only if at least half of
  the narrow one's rise showed again. A step inside it is still tried again, and may yet be blamed.
- A slowdown that came in one step stays in the report after it's mended, as "since recovered", if
  the next measured revision was slow too.
- That mark isn't saved, and goes by all the timings so far. So it can change if the slowdown's ends
  or the two revisions that show the mend get a faster turn, or if a revision between those two is
  measured and doesn't show it. A fastest turn counts for this even if `min_runs` has since been
  raised above its runs.
- A benchmark that fewer than `min_runs` of a turn's runs print is left out of that turn. Inside a
  range, a revision that lacks the benchmark gets a second try, as if it had failed.
- A hung command gets SIGTERM, and SIGKILL two seconds later. A listing or a run that prints over
  256 MiB is stopped and fails.
- Whatever a command leaves running is killed, so a build can't start a server for the runs. After a
  listing or a run, it first gets two seconds to finish printing, within the command's time limit.
  If it's killed then, that's logged, and the output is used unless it ends in the middle of a line.
- Stopping the sentry drops the turns in progress, which count against no revision.
- A slowdown isn't marked as queued if an open investigation wants the same revision measured.
- A slowdown holds one place in line. If two open ranges merge, the longer wait carries on and the
  other place is freed. If one splits, its older part keeps the place, and the other part queues.
- Waits carry on through a restart, unless `max_wait_turns` has changed.
- An acceptance or an announcement keeps the suspects that were listed when it was made. A number
  that the list skipped isn't one, even if it's listed later. So `reopen` doesn't match it, and a
  slowdown that has it as a suspect isn't covered.
- Acceptances and announcements in an earlier release's format still count. They're saved again in
  today's, which that release refuses, when they next change or a sentry with `notify` first looks.
- One acceptance or announcement has to cover a slowdown alone. If several acceptances do, the report
  gives the latest reason.
- `accept --after` matches only a `narrowest range`, and without `--after` only a culprit matches.
  A slowdown that's accepted is in no alert, so to change its reason, reopen it first.
- `reopen` counts the slowdowns as they were accepted, even if they've since split or recovered, or
  their machine has left the config.
- A skipped revision that hung makes a machine stuck like any other. `--retry-failed` clears a hang
  only by giving that revision another turn, or by measuring a newer one.
- `unconfirmed` doesn't count "may be slower" lines. In an alert, benchmark names go by their bytes.
- `watch` first looks for notices right after its first poll, and `poll_seconds` is the pause after
  each look's last notice. Each notice leaves out what was accepted or recovered before it began.
- Notices go by all the saved turns, as `alerts` does, even with `--retry-failed` or while a machine
  is down. A `once` that gets no list sends none.
