# Continuous Benchmark Sentry

Keeps benchmark machines busy on a library's newest revisions, and uses their spare time to track
each slowdown to the change that caused it.

    stet build -o tmp/sentry
    tmp/sentry once --config demo/sentry.json --state tmp/demo

That takes five seconds on a made-up library. It logs each turn, and prints a report that begins:

    arm: measured 19 of 100 revisions, up to r100
      sort: 20.0% slower (3000 -> 3600)
        culprit: r37 Check bounds twice
      hash: 10.0% slower (1200 -> 1320)
        narrowest range: after r59, up to r62 (3 revisions)
        r60 won't build: exit code 2: hash.c: unknown type
        r61 won't build: exit code 2: hash.c: unknown type

## Commands
Each takes `--config FILE` and `--state FOLDER`.

| Command | What it does |
|-|-|
| `watch` | Polls for revisions and keeps every machine working, until it's stopped |
| `once` | Polls once, works until every machine is idle, sends any notices, and prints the report |
| `report` | Prints what has been found so far, even while another sentry is running |
| `alerts` | Prints the outstanding slowdowns and the stuck machines, and exits with 3 if there are any |
| `accept --revision N --reason TEXT` | Accepts the slowdowns in the alert whose culprit is N |
| `reopen --revision N` | Withdraws every acceptance whose suspects included N |

If revisions failed through no fault of their own, as with a mistake in a build command, mend the
cause and start `watch` or `once` with `--retry-failed`.

The exit code is 2 for a bad option or config. It's 1 if the state is in use, damaged or can't be
saved, if `sh` won't start, if `once` gets no list, finds a machine down or has a notice fail, or if
`accept` or `reopen` matches nothing. Slowdowns and hangs change it only for `alerts`. A listing
that's empty or has a bad line is logged and ignored, so `once` exits with 1, and `watch` carries on.

Don't edit the state folder by hand. It isn't guarded against that, so a revisions.txt that has lost
whole lines, say, isn't seen as damaged.

## The config file
It's JSON, like demo/sentry.json. Commands run under `sh` in the sentry's working folder, and fail
by a nonzero exit code. They can reach a machine by `ssh`, but the sentry only kills local
processes, so give the remote command its own `timeout`.

A command may leave a process running, which is then killed. After a listing or a run, that process
first gets two seconds to finish printing, and the command's time limit includes them.

A number that has been listed is never forgotten, so make `build` fail for a revision that doesn't
exist. If a stray large number builds, no real revision below it is fresh work.

| Field | Default | Meaning |
|-|-|-|
| `revisions` | | Prints a line such as `1042 Inline the comparator` for each revision. The title is optional. Slowdowns are tracked back to the oldest one listed |
| `skip_markers` | `[]` | Texts such as `"[docs]"` that mark a revision by its title. None can be blank. See Skipping revisions |
| `notify` | none | Sends the notice on its standard input, as by mail or chat. See Notices |
| `poll_seconds` | 60 | The pause between polls, between looks for notices to send, and between checks on a machine that's down |
| `poll_timeout_seconds` | 60 | The time limit for `revisions`, `notify` and `reachable` |
| `machines[].name` | | Letters, digits, `-` and `_`. Timings go by this name, so give new hardware a new one |
| `machines[].build` | | Builds revision `$1` on machine `$2` |
| `machines[].measure` | | Runs revision `$1` once on machine `$2`, and prints a line such as `sort/small 1250` for each benchmark. Times are whole numbers above 0, in any unit |
| `machines[].reachable` | none | Succeeds if machine `$1` is up. With it, an outage fails only the turn that it cuts short, which counts as one of that revision's two tries. Without it, an outage looks like broken revisions |
| `machines[].build_timeout_seconds` | 3600 | When a build counts as hung |
| `machines[].run_timeout_seconds` | 600 | When one run of `measure` counts as hung |
| `policy.min_runs` | 3 | The fewest runs in a turn. A turn is one build and its runs |
| `policy.max_runs` | 10 | The most runs in a turn, if they stay noisy |
| `policy.noise_percent` | 2 | Runs are noisy if their middle half spreads by more than this |
| `policy.slowdown_percent` | 5 | A slowdown is more than this. Keep it at five times the usual difference between turns or more, or spare turns go to chasing noise |
| `policy.max_wait_turns` | 4 | The most turns in a row that fresh work or an open investigation waits. A machine keeps half this many investigations open, rounded up, and queues the rest |

## Skipping revisions
A revision is marked if its title, as last listed, contains any of `skip_markers`. The match is exact,
and may be anywhere in the title. Case matters, no character is special, and the revision's number is
no part of its title.

A machine skips the marked revisions that it hasn't measured:
- Fresh work is the newest revision that isn't skipped, or if that fails, the next newest, and so on.
- The baseline is the oldest revision that isn't skipped and builds.
- Halving takes the middle of the revisions that aren't skipped.

A title is no evidence, though, so a skipped revision is measured as a last resort:
- When nothing else can narrow a slowdown's range. That's usually just the culprit's predecessor,
  which the rule under Blame needs. If that's slow too, the other skipped ones are halved, so a marked
  revision can be the culprit.
- When it comes right before the first revision that has a newer benchmark, and so may have added it.

A marked revision that a machine has measured keeps its timings, and is an ordinary revision there.
Removing a marker or rewording a title makes a revision ordinary again. `watch` follows the titles as
it polls, and reads the markers when it starts.

A machine's first line in the report ends with how many revisions it skips, if any:

    m: measured 4 of 12 revisions, up to r11, 8 skipped

The line `the newest revision failed` goes by the newest that isn't skipped.

## Alerts
A slowdown's suspects are the listed revisions after its fast end, up to its slow end. It's
outstanding if its verdict is `culprit` or `narrowest range`, and it's neither `since recovered` nor
accepted. An alert is all the outstanding slowdowns with one verdict, on any configured machine.
`alerts` prints them:

    culprit: r37 Check bounds twice
      arm sort: 20.0% slower (3000 -> 3600)
      x86 sort: 20.0% slower (1000 -> 1200)
    narrowest range: after r59, up to r62 (3 revisions)
      arm hash: 10.0% slower (1200 -> 1320)

Alerts go by slow end, oldest first, and then by fewest suspects. Their lines go by the config's
order of machines, and then by benchmark name. With none, it prints `no alerts`. A last line such as
`unconfirmed: 2` counts any slowdowns with other verdicts that are neither recovered nor accepted.
Those don't change the exit code.

A machine is stuck if some revision that's newer than all it has measured hung in its latest turn, in
the build or a run. With nothing measured, any revision counts. After the alerts and before
`unconfirmed`, each stuck machine gets a line, in the config's order, with the oldest such revision:

    m is stuck: r11 hung: a run was killed after 500ms

With one, `no alerts` isn't printed, and the exit code is 3. That has limits. A stuck machine sends no
notice and can't be accepted. Other failures give no such line, so `alerts` exits with 0 even if no new
revision builds.

`accept` takes the slowdowns that are now in one alert. For a range, give both ends, as in
`--after 59 --revision 62`. `--machine NAME` and `--benchmark NAME` each limit it to those that
match. The reason can't be blank or have a control character.

An acceptance covers any slowdown of that machine and benchmark whose suspects all lie within the
accepted one's, so it survives a range narrowing or splitting. The report prints `accepted: TEXT`
under each covered slowdown's verdict. `alerts`, `accept` and `reopen` work beside a running sentry.

## Notices
`notify` is run for each alert that has unannounced slowdowns, one at a time and in order. Its
standard input is the verdict and just those slowdowns' lines, and its standard output is dropped.
`once` does this when the machines are idle, and `watch` every `poll_seconds`, even during a turn. A
range is left out while it's due a turn that may narrow it.

If the command succeeds, those slowdowns are announced for good, even through a restart or `reopen`.
An announcement covers slowdowns as an acceptance does. If it fails or outlasts
`poll_timeout_seconds`, that's logged, the other alerts are still tried, and it's due again next
time. A stop or a crash during a notice may repeat it.

Have the command hand the notice over before it exits. Whatever it leaves running is killed at once,
so a mailer that sends in the background would count as a success and deliver nothing.

## Blame
One turn is slower than another if the middle half of its runs is more than `slowdown_percent` above
all of the other's middle half. Every turn with `min_runs` runs of the benchmark counts, noisy or
not. A revision is named as the culprit only if both of these hold:
- It was slow, then its predecessor was fast, and then it was slow again.
- Its predecessor has two turns that every turn of the revision is slower than.

If some turn of the revision isn't slower than even the predecessor's fastest, the verdict is
`too noisy to tell: after r1, up to r2 (1 revision)`, and the revision gets no more turns for that.
But a predecessor with just one turn that counts gets a second, which may change the verdict.

Without that verdict, a predecessor that's short of its two fast turns is measured again, beyond
three turns if need be. Two attempts come at once. Then the slowdown is `not reproduced`, and is
tried again after pauses that double. Culprits in an older state folder face the same rule. A wider
range needs only the first kind of evidence, from its two ends.

The rule has limits. Chance can still pass it, as when an innocent revision's predecessor is lucky
twice. And a slowdown that's near a benchmark's jitter may get no culprit.

Only measured revisions are compared. So if a slowdown is mended and then brought back between two
measured revisions, only one of the two changes may be named. And a culprit whose next measured
revision is fast didn't last, and leaves the report.

Under a range, the report lists the revisions inside it that failed or are noisy. A range that's wide
because a revision lacks the benchmark gets no extra line.

## Gradual slowdowns
A rise that's spread over several revisions gets a range, which is narrowed from its ends. An untried
revision inside it is plainly part of the way up, and isn't built, if it lies between two others inside
it that are too close for a step. Those are the nearest timed ones, or two steady ones. The top of the
later one's middle half, less the benchmark's own noise, has to be at most `slowdown_percent` above the
bottom of the earlier one's. That noise is the spread of the middle half at the range's quieter end.

The narrowest range of a rise is only just a slowdown, so with any jitter its ends may never be slow,
fast and slow again. After two attempts, it's widened until it has as much to spare as those fell short
by, and the wider range needs the same evidence. So a range may overlap its neighbor. A single revision
that's `not reproduced` or `too noisy to tell` is widened too, if the rise goes on before or after it.
With no wider range to confirm, as on a machine that has turned slow, the narrow one keeps its verdict.

A turn that was slowed evenly looks like part of the way up too. So once a range is confirmed, the
first and the last revision timed inside it each get a second turn, which may narrow it or name a
culprit. The range is an alert meanwhile, but its notice waits for those turns.

## Recovery
Here each revision counts by its fastest turn, and those that haven't timed the benchmark are passed
over. A revision is back if its median is at most `slowdown_percent` above the top of the middle half
of the slowdown's fast end. A slowdown in the report, whatever its verdict, is marked
`since recovered` if either of these holds:
- The newest revision is back.
- After its slow end, two revisions in a row are back, and the slow end is slower than each, by the
  comparison under Blame. That mend has lasted, and keeps the mark whatever comes after it.

So a mend that only one revision shows, or that gains too little, keeps the mark only while the
newest revision is back. Noise can pass for that, above all after a culprit that's right at the
threshold, and then it's in no alert even if a smaller rise came before it.

## Baselines
Slowdowns are tracked back to the baseline, which is the oldest revision that isn't skipped and builds.
The search for it doesn't halve, and each older revision that fails costs two turns, so list only
revisions that are worth tracking.

A benchmark that the newest measured revision has, and the baseline lacks, gets a baseline of its
own: the oldest revision that has it. That's found by halving, and benchmarks that were added
together share those turns. Adding a benchmark is no slowdown. All the baselines share one
investigation's place in line, which is the only place if `max_wait_turns` is below 3.

The halving takes it that a benchmark stays once it's added. One that comes and goes may get a later
start, and a slowdown before that start is missed. It isn't traced back at all while the newest
measured revision lacks it.

A newest revision that lacks a benchmark gets no second try, since that looks like the benchmark's
removal. So if its one turn leaves a benchmark out by a fluke, the report can say `no slowdowns`
without having compared it, until a newer revision is measured.

## Noise
If a revision's timings are still noisy after `max_runs`, and that keeps a slowdown's range wide or
may be hiding one, the revision is measured again. That goes on until the benchmark is steady there,
or the revision has had three turns in all. The baseline gets the same if any of its benchmarks is
noisy, and a benchmark's own baseline does if that benchmark is.

A revision inside a range that's still noisy gets a line such as `r2 is too noisy to tell`.

A baseline that stays noisy can hide a slowdown. So a benchmark gets a line such as
`sort: may be slower, but r1 is too noisy to tell` if all of these hold, with each revision counted
by its fastest turn:
- It's still noisy at its baseline, which has had three turns or more.
- No reported slowdown of it begins there.
- Later revisions have timed it, and the middle half of every one is more than `slowdown_percent`
  above the low end of the baseline's.

These lines follow the slowdowns, in order of name, and bring no more turns. With one, `no slowdowns`
isn't printed. Any other noisy revision that's faster than those before it can hide a slowdown too,
and the report doesn't mention that.

NOTES.md has the finer rules.

## What's proved, and what isn't
Proved:
- **Machines.** A turn runs its machine's own commands, and is recorded once, under that machine's
  name and the revision that was built. A machine's jobs, and its part of the report, use no other
  machine's timings. That the commands reach the right hardware is up to the config.
- **Records.** A turn's samples are the times that its runs printed, at most one from each run. Every
  turn counts once for each benchmark that it timed, by its true middle half, and nothing else counts.
- **The list.** A new listing adds all of its revisions and drops no known one. It's never joined to
  the known ones across a gap. That each listing is complete is up to the `revisions` command.
- **Skipping.** A revision is marked just when its title contains a marker, so with no markers none
  is. A marked revision is never fresh work, and a skipped one is never picked as a machine's baseline.
  While nothing inside a range has timed the benchmark, narrowing tries each of its other revisions
  twice before it tries a skipped one. That the config's markers and the latest titles are the ones
  used, the rest of the order of tries, and the report's count are only tested.
- **Blame.** The report has a `culprit:` line, under the right benchmark, for each revision that's
  blamed. That machine's turns then meet the whole rule under Blame, against the revision before it in
  the list. No title or error message can forge such a line. A benchmark's name could, but only if a
  saved turn was edited to begin it with spaces.
- **Naming.** A lasting slowdown from one measured revision to the next is always found, by itself or
  within a widened range. Its culprit is named once the turns meet the rule, unless the next measured
  revision is noisy and has turns left.
  The verdict is never `too noisy to tell` if every turn of the revision was slower than some turn of
  its predecessor. Under that verdict, a predecessor with just one turn that counts is due again, until
  it has a second or has been tried twice more.
- **Ranges.** A range is called the narrowest only if all of these hold:
  - Its ends were slow, fast and slow again.
  - Each revision inside that has timed the benchmark is steady in its fastest turn, or has had three.
  - Each other revision inside has had two turns, or is plainly part of the way up, by the rule under
    Gradual slowdowns.
- **Recovery.** A slowdown is marked `since recovered` just when the rule under Recovery holds, and so
  never unless a later revision was back, in that benchmark and on that machine. Once a mend has
  lasted, no timings of later revisions take the mark away. That the marked line gets into the report,
  and that a mended slowdown stays there, are only tested.
- **Alerts.** Each confirmed slowdown that's gathered from the machines is in just one alert, or in
  none if an acceptance covers it. An acceptance covers a slowdown just when it has the same machine,
  the same benchmark and every one of its suspects. An acceptance or an announcement has just the
  suspects that it was made with, whatever is added after it. `accept` picks no slowdown that its
  options don't match, and `reopen` picks just the acceptances with that suspect. Gathering each
  outstanding slowdown once and with its right verdict, leaving out the recovered ones, printing the
  alerts and the exit code are only tested.
- **Hangs.** A machine's turns give a line for `alerts` just when they show it to be stuck, and the
  revision that's picked is the oldest such. The line's words, that it's printed, and the exit code are
  only tested.
- **Notices.** An alert's slowdowns are recorded as announced only after a command has succeeded with
  their notice as its input. That the command is `notify`, what counts as its success, the notice's
  words, and that each one that's due is sent just once, are only tested.
- **Waits.** Fresh work waits at most one turn, and an open investigation at most `max_wait_turns`,
  even as its range narrows. A machine is given no job only if no fresh work, baseline or slowdown is
  due a turn. The newest revision that isn't skipped is always the fresh work if it's untried, and
  those that it passes over may never be measured. This is proved of each choice of a job. That waits
  carry on between choices and through a restart, that each choice sees the latest list, and that an
  idle machine wakes when the list changes, are only tested.
- **Baselines.** The search goes on until every unmarked revision before the oldest measured one has
  failed twice. If the newest measured revision has a newer benchmark, the search for its start goes
  on until each revision before its first timings has had two turns, back to one that was measured
  without it. That includes marked ones. That the search halves and ends, and when a baseline is
  repeated, are only tested.
- **The queue.** A slowdown queues only if every place is taken, each by something different. The
  queue opens oldest first, though that's only tested for the newer part of a range that has just
  split. A queued slowdown has no limit on its wait.
- **Runs.** A turn builds once and has at most `max_runs` runs, and it's saved before the next is
  planned. Output that may have been cut short isn't used without a line in the log, and not at all if
  it ends in half a line.

These proofs share three gaps:
- They don't promise that an investigation ends in a culprit or a narrowest range. That a gradual
  slowdown is found at all, and that any slowdown gets the turns that confirm it, are only tested.
- Reading a listing or a run's output is only tested. So is getting the same list, turns, acceptances
  and announcements back from the state folder.
- They're about calls that return, so they don't rule out a panic.

Checked at run time, whenever it's read: the config, and each saved turn's machine, times and waits.

Only tested:
- Slowdowns, gradual ones too, are halved all the way down to their culprit or the narrowest range
  that builds, in a benchmark of any age.
- A lasting gradual slowdown that's well beyond the threshold and the noise ends in an alert, and a
  machine that merely turns slow raises none.
- An empty listing is logged and ignored.
- The rest of the report: its figures, titles, other verdicts, `queued` marks and `may be slower`
  lines.
- A gradual slowdown is halved even if all its runs are noisy, and a culprit is found between revisions
  that are too noisy to tell.
- Noisy runs are repeated, one slow spell gets nobody blamed, and one turn that fails by bad luck
  changes no verdict.
- A revision that can't be blamed gets the verdict and the further turns that are described above.
- One turn whose runs were only slowed down, evenly or not, leaves no range wide, costs no culprit, and
  hides no slowdown since the baseline. Rule 8 in NOTES.md has the one exception. However noisy a
  machine is, `once` comes to an end.
- Each command is held to its time limit. Hung runs are killed with all that they started, and hold up
  no other machine.
- A finished turn survives a crash or a power cut, on a simulated disk.
- So does an `accept` or a `reopen` that has succeeded, and no running sentry or simultaneous command
  loses it.
- A slow notice holds up no machine and no poll.

A history of 5,000 turns with 300 benchmarks, over 100,000 revisions, loads in about a second. A
sentry that's working on it takes about 400 MB. Notices of 300 ranges that are each some 40,000
revisions wide, on four machines, take about eight seconds and add under a megabyte to the state folder.
