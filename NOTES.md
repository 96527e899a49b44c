# Notes

## Rules that must always hold
- **Machines.** Timings from different machines are never compared.
- **Blame.** A single revision is blamed only when it and its immediate predecessor have both been
  measured enough times. Nobody is blamed on one lucky turn of the predecessor, or against a turn of
  their own that wasn't slower, and a spell in which a machine is slow gets no innocent revision blamed.
- **Waits.** Neither new revisions nor open investigations wait more than the configured number of
  turns. A machine keeps at most `(max_wait_turns + 1) / 2` investigations open. The others queue,
  oldest first, until one closes, and the report marks them as queued.
- **Tracking.** A lasting slowdown is tracked to its culprit by halving, or to the narrowest range that
  the revisions which won't build, lack its benchmark or stay noisy allow. That goes for a benchmark of
  any age, from the revision that added it onward.
- **Gradual slowdowns.** A lasting one's range is as narrow as can be confirmed. One that's well beyond
  the threshold and the noise ends in an alert, while a machine that merely turns slow raises none. The
  one exception is a step that looks recovered, which is in no alert even if a smaller rise came before
  it.
- **One noisy turn,** whenever it falls, is never why a range stays wide, a culprit goes unnamed or a
  slowdown since the baseline is missed. This covers disturbances that only slow runs down, evenly
  or not. Not every such turn is repeated, so it has one exception. If a disturbance slows nearly
  every run of the only turn of a baseline, or of a revision that's faster than those before it,
  nothing hints at its true speed, and a slowdown after it is missed. The same goes for the first
  timings of a benchmark that has no baseline, because both the oldest and the newest measured
  revision lack it.
- **Ending.** However noisy a machine is, `once` comes to an end.
- **Hangs.** A hung run is killed with all that it started, and holds up no other machine. `alerts`
  never exits with 0 while a machine is stuck.
- **Crashes.** A finished turn survives a crash or a power cut. Once `accept` or `reopen` has succeeded,
  no crash, running sentry or simultaneous command loses it.
- **Recovery.** A slowdown is never marked `since recovered` unless a later revision was back, in that
  benchmark and on that machine. Once a mend has lasted, a later change that slows the benchmark doesn't
  take the mark away.
- **Alerts.** `alerts` shows each outstanding slowdown exactly once. An acceptance never hides one on
  another machine, in another benchmark, or with a suspect that wasn't accepted.
- **Notices.** A slowdown never counts as announced unless a notice that covers it succeeded.
- **Marks.** A title affects which turns are taken only by containing a marker. A marked revision is
  never fresh work, and never keeps the newest unmarked one from being measured. One that a machine has
  measured is an ordinary revision there.

## Other rules
These are the ones that neither SPEC.md nor README.md gives.

### Turns
- A benchmark that fewer than `min_runs` of a turn's runs print is left out of that turn.
- In finding slowdowns, in telling whether a benchmark is noisy at a revision, and in the report's
  figures, a revision counts by its fastest turn, since interference only slows a machine down.
- A hung command gets SIGTERM, and SIGKILL two seconds later. A listing or a run that prints over
  256 MiB is stopped and fails.
- If a process that a listing or a run left behind has to be killed, that's logged, and the output is
  used unless it ends in the middle of a line.
- Stopping the sentry drops the turns in progress, which count against no revision.

### Tries and repeats
- Failed turns count towards every limit on tries, attempts and turns.
- A revision that won't build, fails or hangs gets a second try if it's newer or older than all the
  measured ones and isn't skipped, or if nothing else can narrow a range. Inside a range, so does one
  that lacks the benchmark.
- Inside a range, the untried revisions come first, then the noisy ones, and then second tries. In the
  search for a benchmark's start, the untried ones come first too. Then the last revision that lacks it,
  and the failed ones after that, get a second try.
- In both, skipped revisions come after all the rest. The first is the predecessor of the slow end or
  the start, unless that end is marked itself.
- The repeats for noise are an investigation's work. Besides the baselines and the revisions inside a
  range, they go to:
  - a range's noisy fast end, if anything inside the range has been measured
  - a noisy revision that makes a slowdown look lasting, though its faster runs don't
  - a noisy revision whose faster runs would make a later, steady one a slowdown. The report says
    nothing of that slowdown until it shows.
- The second turn for a revision just inside a range is given until it has timed the benchmark twice,
  or has had three turns in all. So is one for a revision that's part of the way up to the next, if
  that would otherwise be a lasting step from the one before. The report says nothing of that one.
- A benchmark's own baseline, once it has been found, is measured again when the machine's number of
  turns has doubled, as the machine's is.

### The line
- The machine's baseline has the baselines' place first, and then the benchmarks' have it, in the order
  that the machine first timed them.
- A slowdown holds one place. If two open ranges merge, the longer wait carries on and the other place
  is freed. If one splits, its older part keeps the place, and the other part queues.
- A slowdown isn't marked as queued if an open investigation wants the same revision measured.
- After a restart with a new `max_wait_turns`, the waits begin again.

### Verdicts
- A slowdown that doesn't show again when its ends are remeasured is `not reproduced`, and is tried
  again after pauses that double, counted in turns.
- `too noisy to tell` is the verdict as soon as a turn shows it, even if other evidence is missing.
  Turns that are taken for other reasons still count, so a faster one of the predecessor reopens it.
  A turn with fewer than `min_runs` runs isn't the predecessor's fastest for this. A predecessor with
  just one turn that counts gets two attempts at a second at once, and more after pauses that double.
- The attempts at a predecessor's second fast turn come after the other evidence. They begin anew if
  the slow revision has a turn whose faster runs beat all its earlier ones.
- A widened range contains the narrow one, lasts as a gradual rise has to, and takes in no other
  slowdown whole unless that has failed to show again too. It begins earlier only if at least half of
  the narrow one's rise showed again. A step inside it is still tried again, and may yet be blamed.

### Marks and the report
- The spaces around a title are no part of it. Those around a marker are, and have to match.
- A marked revision that has only failed still counts as skipped. Like any other, it's listed under a
  range, and it makes a machine stuck if it hung.
- The failed and noisy revisions are listed under any range, finished or not, oldest first. The ends
  themselves aren't listed.
- While a baseline is still being sought, the `may be slower` line goes by the oldest revision that has
  timed the benchmark so far. A benchmark that has no baseline gets no such line.
- A slowdown that came in one step stays in the report after it's mended, if the next measured revision
  was slow too.
- The mark `since recovered` isn't saved, and goes by all the timings so far. So it can change if the
  slowdown's ends or the two revisions that show the mend get a faster turn, or if a revision between
  those two is measured and doesn't show it. A fastest turn counts for this even if `min_runs` has since
  been raised above its runs.

### Alerts, acceptances and notices
- `unconfirmed` doesn't count `may be slower` lines. In an alert, benchmark names go by their bytes.
- `--retry-failed` clears a hang only by giving that revision another turn, or by measuring a newer one.
- An acceptance or an announcement keeps the suspects that were listed when it was made. A number
  that the list skipped isn't one, even if it's listed later. So `reopen` doesn't match it, and a
  slowdown that has it as a suspect isn't covered.
- One acceptance or announcement has to cover a slowdown alone. If several acceptances do, the report
  gives the latest reason.
- Acceptances and announcements in an earlier release's format are read, and are saved again in
  today's, which that release refuses, when they next change or a sentry with `notify` first looks.
- `accept --after` matches only a `narrowest range`, and without `--after` only a culprit matches.
  A slowdown that's accepted is in no alert, so to change its reason, reopen it first.
- `reopen` counts the slowdowns as they were accepted, even if they've since split or recovered, or
  their machine has left the config.
- `watch` first looks for notices right after its first poll, and `poll_seconds` is the pause after
  each look's last notice. Each notice leaves out what was accepted or recovered before it began.
- Notices go by all the saved turns, as `alerts` does, even with `--retry-failed` or while a machine
  is down. A `once` that gets no list sends none.
