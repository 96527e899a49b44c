# Continuous Benchmark Sentry

The sentry is for a library whose changes arrive faster than its benchmarks can run. It keeps your
benchmark machines busy on the newest revisions, and uses their spare time to track each slowdown to
the change that caused it. You give it shell commands that list, build and measure revisions, and it
tells you the culprit, or the narrowest range of revisions that it could establish.

## Try it
Run these from the top of the project:

    stet build -o tmp/sentry
    tmp/sentry once --config demo/sentry.json --state tmp/demo

That takes five seconds on a made-up library. It logs its progress, and prints a report that begins:

    arm: measured 19 of 100 revisions, up to r100
      sort: 20.0% slower (3000 -> 3600)
        culprit: r37 Check bounds twice
      hash: 10.0% slower (1200 -> 1320)
        narrowest range: after r59, up to r62 (3 revisions)
        r60 won't build: exit code 2: hash.c: unknown type
        r61 won't build: exit code 2: hash.c: unknown type

On the machine `arm`, revision 37 made the benchmark `sort` slower. One of three revisions slowed
`hash`, and the sentry can't tell which, since two of them won't build.

## Watch a library
The sentry's main job is `watch`, which keeps going as new revisions arrive. It needs a config such as
this one, which is in demo/small.json:

    {
      "revisions": "sh demo/library.sh list",
      "machines": [
        {
          "name": "x86",
          "build": "sh demo/library.sh build $1",
          "measure": "sh demo/library.sh measure $1 $2"
        }
      ]
    }

For your own library, replace the three commands. `revisions` prints a line such as
`1042 Inline the comparator` for each revision. `build` builds the revision whose number is `$1`, and
`measure` runs its benchmarks once and prints a line such as `sort/small 1250` for each.

    tmp/sentry watch --config demo/small.json --state tmp/watched

That runs until you stop it with Ctrl-C. It keeps what it measures in the state folder, and carries on
from there when you start it again. Meanwhile, you can ask what it has found from another terminal:

    tmp/sentry report --config demo/small.json --state tmp/watched

Read [Limits](#limits) before you rely on it, and [What's proved](#whats-proved) and
[What's only tested](#whats-only-tested) to see how far it has been checked.

## How it works
Each machine works by itself, and its timings are never compared with another's.

- A **turn** is one machine building one revision and then running `measure` several times. The runs go
  on until every benchmark is steady, or until `max_runs`. A benchmark is **noisy** if the middle half
  of its times spreads by more than `noise_percent`, and **steady** otherwise.
- **Fresh work** is a turn on the newest revision, or if that fails, on the next newest, and so on. The
  revisions that it passes over are measured only if an investigation needs them.
- The **baseline** is the oldest revision that builds and isn't skipped (see Skipping revisions). It's
  what the first fresh work is compared with, so slowdowns are tracked back to there. It's measured
  again whenever the machine's number of turns has doubled.
- A **slowdown** is a lasting rise of more than `slowdown_percent` from one revision, its fast end, to a
  later one, its slow end. It's lasting if the next measured revision is slow too. If there's none yet,
  the slow end has to be slow again in a second turn.
- An **investigation** halves a slowdown's range, in turns between those of fresh work, and steps around
  the revisions that fail. Open investigations wait in line for their turns, and measuring the baseline
  takes a place in that line too.
- A revision's **predecessor** is the one before it in the list. When the range is down to one revision
  and its predecessor, both are measured again, and the revision may be named as the **culprit**.

## Commands
Each command takes `--config FILE` and `--state FOLDER`.

| Command | What it does |
|-|-|
| `watch` | Polls for revisions and keeps every machine working, until it's stopped |
| `once` | Polls once, works until every machine is idle, sends any notices, and prints the report |
| `report` | Prints what has been found so far, even while another sentry is running |
| `alerts` | Prints the outstanding slowdowns and the stuck machines, and exits with 3 if there are any |
| `accept --revision N --reason TEXT` | Accepts the slowdowns in the alert whose culprit is N |
| `reopen --revision N` | Withdraws every acceptance whose suspects included N |

If revisions failed through no fault of their own, as with a mistake in a build command, mend the
cause and start `watch` or `once` with `--retry-failed`.

The exit code is 2 for a bad option or config. It's 1 if the state is in use, damaged or can't be
saved, if `sh` won't start, if `once` gets no list, finds a machine down or has a notice fail, or if
`accept` or `reopen` matches nothing. Slowdowns and hangs change it only for `alerts`.

## The config file
The config is JSON, and demo/sentry.json shows one with two machines. Its commands run under `sh` in the
sentry's working folder, and fail by a nonzero exit code. They can reach a machine by `ssh`.

Whatever a command leaves running is killed, so a build can't start a server for the runs. After a
listing or a run, that process first gets two seconds to finish printing, and the command's time limit
includes them.

A listing's numbers may skip, its lines may come in any order, and it may leave out revisions that were
listed before. It's logged and ignored if it's empty or has a bad line. So is one that begins more than
one number after the newest known revision, or ends more than one before the oldest, since some may
then be missing. `once` then exits with 1, and `watch` carries on.

| Field | Default | Meaning |
|-|-|-|
| `revisions` | | Prints a line such as `1042 Inline the comparator` for each revision. The title is optional. Slowdowns are tracked back to the oldest one that builds and isn't skipped |
| `skip_markers` | `[]` | Texts such as `"[docs]"` that mark a revision by its title. None can be blank. See Skipping revisions |
| `notify` | none | Sends the notice on its standard input, as by mail or chat. See Notices |
| `poll_seconds` | 60 | The pause between polls, between looks for notices to send, and between checks on a machine that's down |
| `poll_timeout_seconds` | 60 | The time limit for `revisions`, `notify` and `reachable` |
| `machines[].name` | | Letters, digits, `-` and `_`. Timings go by this name, so give new hardware a new one |
| `machines[].build` | | Builds revision `$1` on machine `$2` |
| `machines[].measure` | | Runs revision `$1` once on machine `$2`, and prints a line such as `sort/small 1250` for each benchmark. Times are whole numbers above 0, in any unit |
| `machines[].reachable` | none | Succeeds if machine `$1` is up. With it, an outage fails only the turn that it cuts short, which counts as one of that revision's two tries. Without it, an outage looks like broken revisions |
| `machines[].build_timeout_seconds` | 3600 | When a build counts as hung |
| `machines[].run_timeout_seconds` | 600 | When one run of `measure` counts as hung |
| `policy.min_runs` | 3 | The fewest runs in a turn |
| `policy.max_runs` | 10 | The most runs in a turn, if they stay noisy |
| `policy.noise_percent` | 2 | Runs are noisy if their middle half spreads by more than this |
| `policy.slowdown_percent` | 5 | A slowdown is more than this. Keep it at five times the usual difference between turns or more, or spare turns go to chasing noise |
| `policy.max_wait_turns` | 4 | The most turns in a row that fresh work or an open investigation waits. A machine keeps half this many investigations open, rounded up, and queues the rest |

## Skipping revisions
A revision is marked if its title, as last listed, contains any of `skip_markers`. The match is exact,
and may be anywhere in the title. Case matters, no character is special, and the revision's number is
no part of its title.

A machine skips the marked revisions that it hasn't measured. They're never its fresh work or its
baseline, and halving takes the middle of the other revisions.

A title is no evidence, though, so a skipped revision is measured as a last resort:
- When nothing else can narrow a slowdown's range. That's usually just the culprit's predecessor,
  which the rule under Blame needs. If that's slow too, the other skipped ones are halved, so a marked
  revision can be the culprit.
- When it comes right before the first revision that has a newer benchmark, and so may have added it.

A marked revision that a machine has measured keeps its timings, and is an ordinary revision there.
Removing a marker or rewording a title makes a revision ordinary again. `watch` follows the titles as
it polls, and reads the markers when it starts.

A machine's first line in the report ends with how many revisions it skips, if any:

    m: measured 4 of 12 revisions, up to r11, 8 skipped

The line `the newest revision failed` goes by the newest that isn't skipped.

## Alerts
A slowdown's suspects are the listed revisions after its fast end, up to its slow end. It's
outstanding if its verdict is `culprit` or `narrowest range`, and it's neither `since recovered` nor
accepted. An alert is all the outstanding slowdowns with one verdict, on any configured machine.
`alerts` prints them:

    culprit: r37 Check bounds twice
      arm sort: 20.0% slower (3000 -> 3600)
      x86 sort: 20.0% slower (1000 -> 1200)
    narrowest range: after r59, up to r62 (3 revisions)
      arm hash: 10.0% slower (1200 -> 1320)

Alerts go by slow end, oldest first, and then by fewest suspects. Their lines go by the config's
order of machines, and then by benchmark name. With none, it prints `no alerts`. A last line such as
`unconfirmed: 2` counts any slowdowns with other verdicts that are neither recovered nor accepted.
Those don't change the exit code.

A machine is stuck if some revision that's newer than all it has measured hung in its latest turn, in
the build or a run. With nothing measured, any revision counts. After the alerts and before
`unconfirmed`, each stuck machine gets a line, in the config's order, with the oldest such revision:

    m is stuck: r11 hung: a run was killed after 500ms

With one, `no alerts` isn't printed, and the exit code is 3.

`accept` takes the slowdowns that are now in one alert. For a range, give both ends, as in
`--after 59 --revision 62`. `--machine NAME` and `--benchmark NAME` each limit it to those that
match. The reason can't be blank or have a control character.

An acceptance covers any slowdown of that machine and benchmark whose suspects all lie within the
accepted one's, so it survives a range narrowing or splitting. The report prints `accepted: TEXT`
under each covered slowdown's verdict. `alerts`, `accept` and `reopen` work beside a running sentry.

## Notices
`notify` is run for each alert that has unannounced slowdowns, one at a time and in order. Its
standard input is the verdict and just those slowdowns' lines, and its standard output is dropped.
`once` does this when the machines are idle, and `watch` every `poll_seconds`, even during a turn. A
range is left out while it's due a turn that may narrow it.

If the command succeeds, those slowdowns are announced for good, even through a restart or `reopen`.
An announcement covers slowdowns as an acceptance does. If it fails or outlasts
`poll_timeout_seconds`, that's logged, the other alerts are still tried, and it's due again next
time. A stop or a crash during a notice may repeat it.

## Blame
One turn is slower than another if the middle half of its runs is more than `slowdown_percent` above
all of the other's middle half. Every turn with `min_runs` runs of the benchmark counts, noisy or
not. A revision is named as the culprit only if both of these hold:
- It was slow, then its predecessor was fast, and then it was slow again.
- Its predecessor has two turns that every turn of the revision is slower than.

If some turn of the revision isn't slower than even the predecessor's fastest, the verdict is
`too noisy to tell: after r1, up to r2 (1 revision)`, and the revision gets no more turns for that.
But a predecessor with just one turn that counts gets a second, which may change the verdict.

Without that verdict, a predecessor that's short of its two fast turns is measured again, beyond
three turns if need be. Two attempts come at once. Then the slowdown is `not reproduced`, and is
tried again after pauses that double. Culprits in an older state folder face the same rule. A wider
range needs only the first kind of evidence, from its two ends.

Under a range, the report lists the revisions inside it that failed or are noisy.

## Gradual slowdowns
A rise that's spread over several measured revisions is lasting only while every later one is slow. It
gets a range, which is narrowed from its ends.

An untried revision inside the range is plainly part of the way up, and isn't built, if it lies between
two others inside it that are too close for a step. Those are the nearest timed ones, or two steady
ones. The top of the later one's middle half, less the benchmark's own noise, has to be at most
`slowdown_percent` above the bottom of the earlier one's. That noise is the spread of the middle half
at the range's quieter end.

The narrowest range of a rise is only just a slowdown, so with any jitter its ends may never be slow,
fast and slow again. After two attempts, it's widened until it has as much to spare as those fell short
by, and the wider range needs the same evidence. So a range may overlap its neighbor. A single revision
that's `not reproduced` or `too noisy to tell` is widened too, if the rise goes on before or after it.
With no wider range to confirm, as on a machine that has turned slow, the narrow one keeps its verdict.

A turn that was slowed evenly looks like part of the way up too. So once a range is confirmed, the
first and the last revision timed inside it each get a second turn, which may narrow it or name a
culprit. The range is an alert meanwhile, but its notice waits for those turns.

## Recovery
Here each revision counts by its fastest turn, and those that haven't timed the benchmark are passed
over. A revision is back if its median is at most `slowdown_percent` above the top of the middle half
of the slowdown's fast end. A slowdown in the report, whatever its verdict, is marked
`since recovered` if either of these holds:
- The newest revision is back.
- After its slow end, two revisions in a row are back, and the slow end is slower than each, by the
  comparison under Blame. That mend has lasted, and keeps the mark whatever comes after it.

So a mend that only one revision shows, or that gains too little, keeps the mark only while the
newest revision is back.

## Newer benchmarks
A benchmark that the newest measured revision has, and the baseline lacks, gets a baseline of its
own: the oldest revision that has it. That's found by halving, and benchmarks that were added
together share those turns. Adding a benchmark is no slowdown. All the baselines share one
investigation's place in line, which is the only place if `max_wait_turns` is below 3.

## Noise
If a revision's timings are still noisy after `max_runs`, and that keeps a slowdown's range wide or
may be hiding one, the revision is measured again. That goes on until the benchmark is steady there,
or the revision has had three turns in all. The baseline gets the same if any of its benchmarks is
noisy, and a benchmark's own baseline does if that benchmark is.

A revision inside a range that's still noisy gets a line such as `r2 is too noisy to tell`.

A baseline that stays noisy can hide a slowdown. So a benchmark gets a line such as
`sort: may be slower, but r1 is too noisy to tell` if all of these hold, with each revision counted
by its fastest turn:
- It's still noisy at its baseline, which has had three turns or more.
- No reported slowdown of it begins there.
- Later revisions have timed it, and the middle half of every one is more than `slowdown_percent`
  above the low end of the baseline's.

These lines follow the slowdowns, in order of name, and bring no more turns. With one, `no slowdowns`
isn't printed.

NOTES.md has the finer rules.

## Limits
### Slowdowns that can be missed
In each of these, the report can say `no slowdowns` and give no warning.
- **The oldest revision is marked.** The next one is then the baseline, so a slowdown that it brought
  isn't seen.
- **The newest revision changes code and has a marker too,** as in `Rewrite sort, update [docs]`. Nothing
  is seen until an unmarked revision follows.
- **The baseline's only turn is slowed evenly.** Nothing hints at its true speed, so a later slowdown is
  missed until the baseline is measured again, which waits for the machine's turns to double. Any
  revision that's faster than those before it can hide a slowdown in the same way, or by staying noisy.
- **The newest revision's only turn leaves a benchmark out** by a fluke. That looks like the benchmark's
  removal and gets no second try, so the benchmark isn't compared until a newer revision is measured.
- **The newest revision slows only some runs,** such as every second one. It's then noisy and gets no
  second turn, and the report says nothing about the noise.
- **A benchmark comes and goes.** The search for its start takes it that a benchmark stays once it's
  added, so it may find a later start and miss a slowdown before that. A benchmark isn't traced back at
  all while the newest measured revision lacks it.
- **A stray large number is listed, and builds.** No real revision below it is then fresh work, and no
  command forgets a number. So make `build` fail for a revision that doesn't exist.
- **A culprit's next measured revision is fast.** The slowdown then didn't last, and leaves the report,
  even if many unmeasured revisions between the two were slow.

### Verdicts that can mislead
- **A slowdown is mended and brought back** between two measured revisions. Only one of the two changes
  may be named, even if it's no longer the cause.
- **The earlier of two slowdowns is reverted.** Recovery goes by timings alone, so the later one can be
  marked `since recovered`, while the alert blames the change that's gone.
- **Noise can pass for a recovery,** above all after a culprit that's right at the threshold. The slowdown
  is then in no alert, even if a smaller rise came before it.
- **A machine gets faster under the same name,** as with a new compiler. A slowdown that was never mended
  can then be `since recovered` for a while, and come back with figures that compare timings from before
  and after. So give such a machine a new name.
- **Chance can pass the rule on blame,** as when an innocent revision's predecessor is lucky twice. And a
  slowdown that's near a benchmark's jitter may get no culprit.
- **A range is wide because a revision lacks the benchmark.** No line in the report says so.

### Alerts and notices that can be missed
- **`notify` sends in the background.** Whatever it leaves running is killed at once, so the alert counts
  as announced for good and nothing is delivered. Have it hand the notice over before it exits.
- **`revisions` lists only the latest few,** and more than that arrive between polls. That listing and
  the later ones are ignored until one reaches back to the known revisions. That's logged and `once`
  fails, but `report` and `alerts` give no sign of it.
- **`min_runs` is raised.** Earlier turns then have too few runs to count, so a named culprit leaves the
  alerts, and `alerts` can exit with 0 until new turns confirm it again.
- **Only hangs make a machine stuck,** so `alerts` exits with 0 even if no new revision builds. A stuck
  machine sends no notice, and can't be accepted.

### Running it
- **The state folder isn't guarded against edits by hand.** If revisions.txt loses whole lines, say, it
  isn't seen as damaged, and a culprit can become a range until they're listed again.
- **Only local processes are killed,** so give a command that runs over `ssh` its own `timeout`.
- **The search for the baseline doesn't halve.** Each older revision that fails costs two turns, so list
  only revisions that are worth tracking.
- **A queued slowdown has no limit on its wait.** `max_wait_turns` is for the open investigations.
- **A long history takes memory.** One of 5,000 turns with 300 benchmarks, over 100,000 revisions, loads
  in about a second, and a sentry that's working on it takes about 400 MB. Notices of 300 ranges that are
  each some 40,000 revisions wide, on four machines, take about eight seconds and 1.7 GB, and add under a
  megabyte to the state folder.

## What's proved
`stet prove --thorough` proves these for every input. The proofs are about calls that return, so they
don't rule out a panic, and they don't promise that an investigation ends in a culprit or a narrowest
range. They take the config on trust: that its commands reach the right hardware, and that each listing
is complete.

- **Machines.** A turn runs its machine's own commands, and is recorded once, under that machine's
  name and the revision that was built. A machine's jobs, and its part of the report, use no other
  machine's timings.
- **Runs.** A turn builds once and has at most `max_runs` runs, and it's saved before the next is
  planned. Output that may have been cut short isn't used without a line in the log, and not at all if
  it ends in half a line.
- **Records.** A turn's samples are the times that its runs printed, at most one from each run. Every
  turn counts once for each benchmark that it timed, by its true middle half, and nothing else counts.
- **The list.** A new listing adds all of its revisions and drops no known one. It's never joined to
  the known ones across a gap.
- **Skipping.** A revision is marked just when its title contains a marker, so with no markers none
  is. A marked revision is never fresh work, and a skipped one is never picked as a machine's baseline.
  While nothing inside a range has timed the benchmark, narrowing tries each of its other revisions
  twice before it tries a skipped one.
- **Waits.** In each choice of a job, fresh work waits at most one turn, and an open investigation at
  most `max_wait_turns`, even as its range narrows. A machine is given no job only if no fresh work,
  baseline or slowdown is due a turn. The newest revision that isn't skipped is always the fresh work if
  it's untried.
- **The queue.** A slowdown queues only if every place is taken, each by something different. The
  queue opens oldest first, leaving aside the newer part of a range that has just split.
- **Baselines.** The search goes on until every unmarked revision before the oldest measured one has
  failed twice. If the newest measured revision has a newer benchmark, the search for its start goes
  on until each revision before its first timings has had two turns, back to one that was measured
  without it. That includes marked ones.
- **Blame.** The report has a `culprit:` line, under the right benchmark, for each revision that's
  blamed. That machine's turns then meet the whole rule under Blame, against the revision before it in
  the list. No title or error message can forge such a line. A benchmark's name could, but only if a
  saved turn was edited to begin it with spaces.
- **Naming.** A lasting slowdown from one measured revision to the next is always found, by itself or
  within a widened range. Its culprit is named once the turns meet the rule, unless the next measured
  revision is noisy and has turns left. The verdict is never `too noisy to tell` if every turn of the
  revision was slower than some turn of its predecessor. Under that verdict, a predecessor with just one
  turn that counts is due again, until it has a second or has been tried twice more.
- **Ranges.** A range is called the narrowest only if all of these hold:
  - Its ends were slow, fast and slow again.
  - Each revision inside that has timed the benchmark is steady in its fastest turn, or has had three.
  - Each other revision inside has had two turns, or is plainly part of the way up, by the rule under
    Gradual slowdowns.
- **Recovery.** A slowdown is marked `since recovered` just when the rule under Recovery holds, and so
  never unless a later revision was back, in that benchmark and on that machine. Once a mend has
  lasted, no timings of later revisions take the mark away.
- **Alerts.** Each confirmed slowdown that's gathered from the machines is in just one alert, or in
  none if an acceptance covers it. An acceptance covers a slowdown just when it has the same machine,
  the same benchmark and every one of its suspects. `accept` picks no slowdown that its options don't
  match, and `reopen` picks just the acceptances with that suspect.
- **Stuck machines.** A machine's turns give a line for `alerts` just when they show it to be stuck, and
  the revision that's picked is the oldest such.
- **Notices.** An alert's slowdowns are recorded as announced only after a command has succeeded with
  their notice as its input.
- **Acceptances and announcements.** Each has just the suspects that it was made with, whatever is added
  after it. When their files are saved again in today's format, each gets just what was read from it.

The config is checked at run time whenever it's read, and so are each saved turn's machine, times and
waits.

## What's only tested
`stet test --thorough --scripts` tries these on examples, drawn libraries and simulated faults.

- **Reading.** A listing and a run's output are read rightly, and an empty listing is logged and ignored.
  The state folder gives back the same list, turns, acceptances and announcements, in either format.
- **Crashes.** A finished turn survives a crash or a power cut, on a simulated disk. So does an `accept`
  or a `reopen` that has succeeded, and no running sentry or simultaneous command loses it.
- **Time limits.** Each command is held to its limit. Hung runs are killed with all that they started,
  and hold up no other machine.
- **Skipping.** The config's markers and the latest titles are the ones used, the other tries come in
  the order that's described, and the report's count is right.
- **Waits and the queue.** Waits carry on between choices and through a restart, each choice sees the
  latest list, and an idle machine wakes when the list changes. The newer part of a range that has just
  split takes its proper place in the queue.
- **Baselines.** The search for a benchmark's start halves and ends, and a baseline is repeated when
  it's due.
- **Investigations.** Slowdowns are halved all the way down to their culprit or the narrowest range that
  builds, in a benchmark of any age, and get the turns that confirm them. A revision that can't be
  blamed gets the verdict and the further turns that are described above.
- **Gradual slowdowns.** They're found and halved, even if all their runs are noisy. A lasting one that's
  well beyond the threshold and the noise ends in an alert, unless its step looks recovered. A machine
  that merely turns slow raises none.
- **Noise.** Noisy runs are repeated, a culprit is found between revisions that are too noisy to tell,
  and however noisy a machine is, `once` comes to an end.
- **Bad luck.** One slow spell gets nobody blamed, and one turn that fails by chance changes no verdict.
  One turn whose runs were only slowed down, evenly or not, leaves no range wide, costs no culprit, and
  hides no slowdown since the baseline. The exception is an only turn that's slowed evenly, under Limits.
- **The report.** A mended slowdown stays in it, with its mark. Its figures, titles, other verdicts,
  `queued` marks and `may be slower` lines are right.
- **Alerts.** Each outstanding slowdown is gathered once and with its right verdict, and the recovered
  ones are left out. The alerts and the stuck machines' lines are printed in the right words, and the
  exit code is right.
- **Notices.** The command that's run is `notify`, its success is judged rightly, and a notice has the
  right words. Each one that's due is sent just once, and a slow one holds up no machine and no poll.

## The code
src/main.stet has the commands. For each machine, `worker` asks `planner` for a job, has `bench` take the
turn, and saves it by `store`. Everything else is worked out from those turns, which `history` holds.

| To see how the sentry | Read, in src/ |
|-|-|
| finds slowdowns, and those that noise may be hiding | `slowdowns`, `hunches` and `doubts` |
| reaches a verdict | `findings`, `evidence` and `retries`, with the claims' terms in `blame` |
| picks a revision, and shares out the turns | probes/ and `schedule` |
| reports, alerts and notifies | `report`, `regressions`, `alerts`, `triage`, `notifier` and `ledger` |

A module's tests are beside it. Those in src/lab/ play the planner against made-up libraries, those in
src/scenes/ run the whole program on a simulated machine, and the scripts in test/ run the built one.
