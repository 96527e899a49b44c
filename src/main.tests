// These tests run the real main on a simulated machine.
import exec { Script }
import server/scenarios {
  CommandResult, run_command, set_disk_fault, start_command, wait, write_file,
}
import unix { SignalKind }
import ./helpers { listing_of, numbers, titled_listing }

with scenarios

const two_machines = """
  \{"revisions": "list", "machines": [
    \{"name": "arm", "build": "build", "measure": "measure", "reachable": "ping"},
    \{"name": "x86", "build": "build", "measure": "measure"}]}
  """

fn with_sentry(scene: fn()) {
  scenarios.run(main, autostart: false, files: [("sentry.json", two_machines)], scene)
}

fn sentry(command: Str) -> CommandResult {
  run_command("{command} --config sentry.json --state state")
}

// `outcome` is its JSON. This is spelled out, so that a change to the saved format is noticed.
fn write_outcome(file: Str, machine: Str, revision: Int, outcome: Str) {
  write_file(
    "state/machines/{file}",
    "\{\"machine\":\"{machine}\",\"revision\":{revision},\"outcome\":{outcome}}",
  )
}

// Each benchmark has three runs of the same time.
fn write_timings(file: Str, machine: Str, revision: Int, times: [(Text, Int)]) {
  timings = times.map(((name, time)) => "\"{name}\":[{time},{time},{time}]")
  write_outcome(file, machine, revision, "\{\"measured\":\{{timings.join(",")}}}")
}

fn write_turn(file: Str, machine: Str, revision: Int, time: Int) {
  write_timings(file, machine, revision, [("sort", time)])
}

test "the report is made from the saved turns, in the order of their numbers" {
  with_sentry(() => {
    write_file("state/revisions.txt", "1 First\n2 Second\n")
    write_turn("arm/9.json", "arm", 2, 150)
    write_turn("arm/10.json", "arm", 1, 100)
    write_turn("arm/11.json", "arm", 1, 100)
    write_turn("arm/12.json", "arm", 2, 150)
    write_file("state/machines/arm/13.json.saving~", "\{")
    expect sentry("report") == CommandResult {
      stdout: """
        arm: measured 2 of 2 revisions, up to r2
          sort: 50.0% slower (100 -> 150)
            culprit: r2 Second

        x86: nothing measured yet

        """,
    }
  })
}

test "state that's missing, damaged or from another machine is refused" {
  with_sentry(() => {
    expect sentry("report")
      == CommandResult { exit_code: 1, stderr: "sentry: there's no folder state\n" }
    write_turn("arm/1.json", "x86", 1, 100)
    expect sentry("report") == CommandResult {
      exit_code: 1,
      stderr: "sentry: \"state/machines/arm/1.json\": it was measured on another machine, x86\n",
    }

    write_turn("arm/1.json", "arm", 1, 0)
    damaged = sentry("report")
    expect damaged.exit_code == 1 and damaged.stderr.contains("arm/1.json")
  })
}

test "no command works from another machine's timings" {
  command = each("once", "once --retry-failed", "watch")
  with_sentry(() => {
    script_library()
    write_turn("arm/1.json", "x86", 1, 100)
    refusal = sentry(command)
    expect refusal.exit_code == 1 and refusal.stderr.contains("measured on another machine, x86")
    expect Exec.calls.is_empty()
  })
}

test "a bad config is refused with its reason" {
  with_sentry(() => {
    for (from, to, reason) in [
      (`"x86"`, `"ARM"`, "different names"),
      (`"x86"`, `"../x86"`, "letters, digits"),
      (`"list"`, `" "`, "must be a shell command"),
      (`"list"`, `"list", "poll_seconds": 0`, "must be above 0"),
      (`"list"`, `"list", "pol_seconds": 1`, "pol_seconds"),
      (`"list"`, `"list", "policy": {"min_runs": 11}`, "min_runs is above max_runs"),
      (`"list"`, `"list", "policy": {"max_wait_turns": 0}`, "max_wait_turns"),
      (`"list"`, `"list", "skip_markers": ["[docs]", " "]`, "skip_markers"),
      (`"list"`, `"list", "skip_markers": [""]`, "can't be blank"),
      (`"list"`, `"list", "skip_markers": "[docs]"`, "skip_markers"),
    ] {
      write_file("sentry.json", two_machines.replace(from, to))
      refusal = sentry("report")
      expect refusal.exit_code == 2 and refusal.stderr.contains(reason)
    }
  })
}

// Makes the commands that have all of these arguments print `output`, after `delay`.
fn script(arguments: [Text], output: Str, delay: Duration = 1s) {
  Exec.register("sh", Script { steps: [:sleep(delay), :stdout(output)] }, arguments)
}

fn list_up_to(newest: Int) {
  script(["list"], titled_listing(numbers(1, newest), number => "Change {number}"))
}

// Revision 6 slows sort down on arm alone, and x86 is ten times slower throughout.
fn script_library() {
  list_up_to(8)
  script(["ping"], "")
  script(["build"], "")
  script(["measure", "x86"], "sort 1000\nhash 500\n")
  script(["measure", "arm"], "sort 120\nhash 50\n")
  for revision in 1..6 {
    script(["measure", "arm", "{revision}"], "sort 100\nhash 50\n")
  }
}

const final_report = """
  arm: measured 5 of 8 revisions, up to r8
    sort: 20.0% slower (100 -> 120)
      culprit: r6 Change 6

  x86: measured 2 of 8 revisions, up to r8
    no slowdowns

  """

fn start_sentry(command: Str) -> scenarios.HostProcess {
  start_command("{command} --config sentry.json --state state")
}

fn builds_on(machine: Str) -> List<Text> {
  Exec.calls.filter(call => call[2] == "build" and call[5] == machine).map(call => copy call[4])
}

test "each machine is judged by its own timings, and nothing is measured twice over" {
  with_sentry(() => {
    script_library()
    first = sentry("once")
    expect first.exit_code == 0 and first.stdout == final_report
    expect first.stderr.contains("arm: r5 measured (sort is slower in r8 than in r1)\n")
    expect builds_on("x86") == ["8", "1"]
    expect sentry("once") == CommandResult { stdout: final_report }
  })
}

test "whatever one machine measures, the other does the same work and reports the same" {
  (before, after) = each((10, 10), (100, 120), (120, 100), (10, 5000))
  first_after = each(2, 6, 8)
  with_sentry(() => {
    script_library()
    for revision in 1..=8 {
      time = if revision < first_after { before } else { after }
      script(["measure", "x86", "{revision}"], "sort {time}\nhash {time}\n")
    }

    write_file("alone.json", one_machine.replace(`"m"`, `"arm"`))
    alone = run_command("once --config alone.json --state alone")
    builds_alone = builds_on("arm")
    expect alone.stdout.contains("culprit: r6")
    expect sentry("once").stdout.starts_with(alone.stdout + "\nx86: ")
    expect builds_on("arm") == builds_alone + builds_alone
  })
}

test "a hung machine holds up no other, and its revision is stepped around" {
  with_sentry(() => {
    script_library()
    script(["measure", "x86", "8"], "", delay: 24h)
    process = start_sentry("once")
    wait(5m)
    expect sentry("report").stdout.contains("culprit: r6")
    expect process.wait_for_exit(16m) == 0
    expect builds_on("x86").first_items(3) == ["8", "7", "8"]
    expect process.stdout().contains("r8 hung: a run was killed after 600s")
  })
}

test "a second sentry is kept out, and SIGTERM counts against no revision" {
  with_sentry(() => {
    script_library()
    script(["build"], "", delay: 10m)
    process = start_sentry("once")
    wait(1m)
    expect sentry("once")
      == CommandResult { exit_code: 1, stderr: "sentry: another sentry is using state\n" }
    process.signal(:term)
    expect process.wait_for_exit(5s) == 143 and process.stderr() == ""
    script(["build"], "")
    expect sentry("once").stdout == final_report
  })
}

test "each signal that stops the sentry gives its commands SIGTERM first" {
  (signal, exit_code) = each((SignalKind.hup, 129), (SignalKind.int, 130), (SignalKind.term, 143))
  with_sentry(() => {
    script_library()
    script(["build"], "", delay: 10m)
    process = start_sentry("watch")
    wait(30s)
    process.signal(signal)
    expect process.wait_for_exit(5s) == exit_code
    expect Exec.signals.count(sent => sent == :term) == 2
  })
}

test "once fails without a list, or if it can't save" {
  with_sentry(() => {
    script(["list"], "oops")
    refusal = sentry("once")
    expect refusal.exit_code == 1 and refusal.stderr.contains("line 1 doesn't begin")

    script_library()
    process = start_sentry("once")
    wait(3s)
    set_disk_fault(:full)
    expect process.wait_for_exit(1m) == 1 and process.stdout() == ""
    set_disk_fault(:ok)
    expect sentry("once").stdout == final_report
  })
}

test "whatever fails, a turn that was logged is kept, and the next run finishes" {
  with_sentry(() => {
    script_library()
    var log = ""
    simulate(() => { log = sentry("once").stderr })
    for machine in ["arm", "x86"] {
      for number in 1..=log.count("{machine}: r") {
        expect scenarios.read_file("state/machines/{machine}/{number.zero_pad(8)}.json") is not none
      }
    }

    so_far = sentry("report").stdout
    expect so_far.count("culprit") == so_far.count("culprit: r6")

    // A build that a fault keeps failing looks just like a broken revision.
    last = sentry("once --retry-failed")
    expect last.exit_code == 0 and last.stdout.contains("culprit: r6 Change 6\n\nx86")
    expect last.stdout.count("slower") == 1
  })
}

test "a revision that failed twice by bad luck can be tried again" {
  with_sentry(() => {
    script_library()
    for _ in 0..2 {
      Exec.register_once("sh", Script { code: 137 }, ["build", "arm", "5"])
    }

    unlucky = sentry("once")
    expect unlucky.stdout.contains("r5 won't build: exit code 137")
    expect sentry("once") == CommandResult { stdout: unlucky.stdout }
    expect sentry("once --retry-failed").stdout.contains("culprit: r6")
  })
}

test "retrying writes over no saved turn, even if the last ones failed" {
  with_sentry(() => {
    script_culprit(2, newest: 1)
    Exec.register("sh", Script { code: 2 }, ["build"])
    expect sentry("once").stdout.contains("r1 won't build")
    script(["build"], "")
    expect sentry("once --retry-failed").stdout == "m: measured 1 of 1 revision, up to r1\n"
    for at, outcome in ["failed", "failed", "measured"] {
      expect scenarios.read_file("state/machines/m/0000000{at + 1}.json") is some(saved)
        and saved.contains(outcome)
    }
  })
}

test "a damaged list of revisions is refused, and left as it is" {
  with_sentry(() => {
    script_library()
    write_file("state/revisions.txt", "1\noops\n")
    for command in ["report", "once", "watch"] {
      expect sentry(command) == CommandResult {
        exit_code: 1,
        stderr: "sentry: \"state/revisions.txt\": line 2 doesn't begin with a revision's number\n",
      }
    }

    expect scenarios.read_file("state/revisions.txt") == "1\noops\n"
  })
}

test "watch keeps a second sentry out too" {
  with_sentry(() => {
    script_library()
    process = start_sentry("watch")
    wait(5m)
    for command in ["once", "watch"] {
      expect sentry(command)
        == CommandResult { exit_code: 1, stderr: "sentry: another sentry is using state\n" }
    }

    process.signal(:kill)
  })
}

test "watch wakes its idle machines when a revision arrives" {
  with_sentry(() => {
    script_library()
    list_up_to(3)
    process = start_sentry("watch")
    wait(5m)
    expect builds_on("arm") == ["3", "1"] and builds_on("x86") == ["3", "1"]
    list_up_to(8)
    wait(5m)
    expect builds_on("arm")[2] == "8" and builds_on("x86") == ["3", "1", "8"]
    expect sentry("report").stdout.contains("culprit: r6")
    process.signal(:int)
    expect process.wait_for_exit(5s) == 130
  })
}

test "polling goes on during a turn, and the next turn takes the newest revision" {
  with_sentry(() => {
    script_library()
    script(["build"], "", delay: 5m)
    list_up_to(2)
    process = start_sentry("watch")
    for newest in 3..=5 {
      wait(70s)
      list_up_to(newest)
    }

    wait(3m)
    expect builds_on("arm") == ["2", "5"] and builds_on("x86") == ["2", "5"]
    process.signal(:kill)
  })
}

test "watch outlasts a listing that hangs or is damaged, but stops if it can't save one" {
  with_sentry(() => {
    script_library()
    script(["list"], "", delay: 24h)
    process = start_sentry("watch")
    wait(90s)
    script(["list"], "1\noops")
    wait(1m)
    expect process.stderr() == """
      couldn't list the revisions: killed after 60s
      ignored the list of revisions: line 2 doesn't begin with a revision's number

      """

    list_up_to(8)
    wait(5m)
    expect sentry("report").stdout == final_report
    set_disk_fault(:full)
    list_up_to(9)
    expect process.wait_for_exit(2m) == 1 and not builds_on("arm").has("9")
  })
}

test "a machine that's down fails no revision, holds up no other, and resumes when it's back" {
  with_sentry(() => {
    script_library()
    Exec.register("sh", Script { code: 255, steps: [:stderr("no route")] }, ["ping"])
    partial = sentry("once")
    expect partial.exit_code == 1
    expect partial.stdout.starts_with("arm: nothing measured yet\n\nx86: measured 2")

    process = start_sentry("watch")
    wait(5m)
    expect process.stderr() == "arm: unreachable: exit code 255: no route\n"
    expect builds_on("arm").is_empty()
    script(["ping"], "")
    wait(5m)
    expect process.stderr().count("arm: reachable again\n") == 1
    expect sentry("report").stdout == final_report
    process.signal(:kill)
  })
}

test "a machine that goes down in the middle of its work loses just that turn" {
  with_sentry(() => {
    script_library()
    script(["build"], "", delay: 1m)
    process = start_sentry("once")
    wait(90s)
    for command in ["ping", "build"] { Exec.register("sh", Script { code: 255 }, [command, "arm"]) }
    Exec.register("sh", Script { code: 255 }, ["measure", "arm", "1"])
    expect process.wait_for_exit(5m) == 1
    expect builds_on("arm") == ["8", "1"]
  })
}

test "an outage during the oldest revision's turn hides no slowdown" {
  with_sentry(() => {
    script_library()
    for revision in 2..6 { script(["measure", "arm", "{revision}"], "sort 120\n") }
    Exec.register_once("sh", Script { code: 255, steps: [:sleep(1m)] }, ["build", "arm", "1"])
    process = start_sentry("once")
    wait(30s)
    Exec.register("sh", Script { code: 255 }, ["ping"])
    expect process.wait_for_exit(5m) == 1
    script(["ping"], "")
    expect sentry("once").stdout.contains("culprit: r2 Change 2")
  })
}

test "an investigation's wait goes on through restarts" {
  with_sentry(() => {
    script_library()
    script(["build"], "", delay: 1m)
    var log = ""

    // Each run has a new revision, and time to finish just one turn.
    for newest in 2..=6 {
      list_up_to(newest)
      process = start_sentry("watch")
      wait(90s)
      process.signal(:kill)
      _ = process.wait_for_exit(1s)
      log.add(process.stderr())
    }

    expect log.lines().filter(line => line.starts_with("x86")).last_items(2)
      == ["x86: r5 measured (fresh)", "x86: r1 measured (baseline)"]
  })
}

test "a new limit on waiting replaces the saved one" {
  with_sentry(() => {
    script_library()
    list_up_to(3)
    expect sentry("once").exit_code == 0
    write_file(
      "sentry.json",
      two_machines.replace(`"list"`, `"list", "policy": {"max_wait_turns": 1}`),
    )
    list_up_to(4)
    expect sentry("once").exit_code == 0
    expect scenarios.read_file("state/machines/x86/00000003.json") is some(saved)
      and saved.contains(`"max_wait":1`)
  })
}

const one_machine =
  `{"revisions": "list", "machines": [{"name": "m", "build": "build", "measure": "measure"}]}`

// sort takes 1000 before the culprit and 1200 from it on.
fn script_culprit(culprit: Int, newest: Int) {
  write_file("sentry.json", one_machine)
  script(["list"], listing_of(numbers(1, newest)))
  script(["build"], "")
  script(["measure"], "sort 1200\n")
  for revision in 1..culprit { script(["measure", "{revision}"], "sort 1000\n") }
}

// In the revision's next turns, the runs print `usual` and `delayed` by turns.
fn disturb(revision: Int, turns: Int, usual: Str = "sort 1000", delayed: Str = "sort 1300") {
  for run in 0..turns * 10 {
    output = if run % 2 == 0 { usual } else { delayed }
    Exec.register_once("sh", Script { steps: [:stdout(output)] }, ["measure", "{revision}"])
  }
}

const r3_is_blamed = """
  m: measured 3 of 3 revisions, up to r3
    sort: 20.0% slower (1000 -> 1200)
      culprit: r3

  """

test "a listing from a mirror that's far behind gets no innocent revision blamed" {
  with_sentry(() => {
    script_culprit(5, newest: 9)
    script(["list"], "8\n9\n")
    expect sentry("once").exit_code == 0
    script(["list"], "1\n2\n")
    refusal = sentry("once")
    expect not sentry("report").stdout.contains("culprit")
    expect refusal.exit_code == 1 and refusal.stderr.contains("may be missing")
  })
}

test "a noisy revision inside a range is measured again until it's steady" {
  noisy_turns = each(1, 2)
  with_sentry(() => {
    script_culprit(3, newest: 3)
    disturb(2, noisy_turns)
    expect sentry("once").stdout == r3_is_blamed
  })
}

test "a range that noise left wide in an earlier run is narrowed" {
  with_sentry(() => {
    script_culprit(3, newest: 3)
    write_file("state/revisions.txt", "1 \n2 \n3 \n")
    for at, (revision, time) in [(3, 1200), (1, 1000), (3, 1200)] {
      write_turn("m/0000000{at + 1}.json", "m", revision, time)
    }

    write_file(
      "state/machines/m/00000004.json",
      `{"machine":"m","revision":2,"outcome":{"measured":{"sort":[1000,1300,1000,1300,1000,1300,1000,1300,1000,1300]}},"line":{"max_wait":4,"open":[{"lead":{"subject":{"slowdown":["sort",1,3]},"revision":2},"waited":0}],"fresh_waited":0}}`,
    )
    expect sentry("once").stdout == r3_is_blamed
  })
}

test "a line that an earlier run saved with one slowdown in both places still loads" {
  with_sentry(() => {
    script_culprit(3, newest: 3)
    lead = `"lead":{"subject":{"slowdown":["sort",1,3]},"revision":2}`
    line = "\"max_wait\":4,\"open\":[\{{lead},\"waited\":2},\{{lead},\"waited\":0}]"
    write_file(
      "state/machines/m/00000001.json",
      `{"machine":"m","revision":3,"outcome":{"measured":{"sort":[1200,1200,1200]}},"line":{`
        + line
        + `}}`,
    )
    expect sentry("once").stdout == r3_is_blamed
  })
}

test "a noisy first turn on the baseline hides no slowdown" {
  (newest, culprit) = each((2, 2), (100, 37))
  with_sentry(() => {
    script_culprit(culprit, newest)
    disturb(1, turns: 1)
    expect sentry("once").stdout.lines()[1..]
      == ["  sort: 20.0% slower (1000 -> 1200)", "    culprit: r{culprit}"]
  })
}

test "a revision that's noisy in three turns is given as the reason for a range" {
  with_sentry(() => {
    script_culprit(3, newest: 3)
    disturb(2, turns: 3)
    expect sentry("once").stdout == """
      m: measured 3 of 3 revisions, up to r3
        sort: 20.0% slower (1000 -> 1200)
          narrowest range: after r1, up to r3 (2 revisions)
          r2 is too noisy to tell

      """
    expect builds_on("m").count(revision => revision == "2") == 3
  })
}

test "once and report both list a noisy revision beside a broken one" {
  with_sentry(() => {
    script_culprit(4, newest: 4)
    disturb(2, turns: 9)
    Exec.register("sh", Script { code: 2 }, ["build", "3"])
    for command in ["once", "report"] {
      expect sentry(command).stdout == """
        m: measured 3 of 4 revisions, up to r4
          sort: 20.0% slower (1000 -> 1200)
            narrowest range: after r1, up to r4 (3 revisions)
            r2 is too noisy to tell
            r3 won't build: exit code 2

        """
    }
  })
}

test "a benchmark that's always noisy doesn't hold up the verdict on another" {
  with_sentry(() => {
    script_culprit(3, newest: 3)
    for (revision, time) in [(1, 1000), (2, 1000), (3, 1200)] {
      disturb(revision, 9, "sort {time}\nhash 400", "sort {time}\nhash 520")
    }

    expect sentry("once").stdout == r3_is_blamed
  })
}

test "a baseline that stays noisy gets three turns, and no line if nothing later is slower" {
  with_sentry(() => {
    script_culprit(3, newest: 2)
    for revision in [1, 2] { disturb(revision, turns: 9) }
    expect sentry("once").stdout == "m: measured 2 of 2 revisions, up to r2\n  no slowdowns\n"
    expect builds_on("m") == ["2", "1", "1", "1"]
  })
}

// The library has two revisions. A run of r1 prints `before`, and a run of r2 prints `after`.
fn script_pair(before: Str, after: Str) {
  script_culprit(2, newest: 2)
  script(["measure", "1"], before)
  script(["measure", "2"], after)
}

// The revision's next turn is steady, so it has three runs.
fn steady_turn(revision: Int, output: Str) {
  for _ in 0..3 {
    Exec.register_once("sh", Script { steps: [:stdout(output)] }, ["measure", "{revision}"])
  }
}

test "one turn that leaves a benchmark out doesn't cost the culprit" {
  with_sentry(() => {
    script_culprit(3, newest: 3)
    steady_turn(2, "hash 400")
    expect sentry("once").stdout == r3_is_blamed
  })
}

test "a revision isn't blamed against a turn of its own that wasn't slower" {
  with_sentry(() => {
    script_pair("sort 1000", "sort 1100")
    steady_turn(2, "sort 1100")
    disturb(2, turns: 1)
    expect sentry("once").stdout == """
      m: measured 2 of 2 revisions, up to r2
        sort: 10.0% slower (1000 -> 1100)
          too noisy to tell: after r1, up to r2 (1 revision)

      """
    expect builds_on("m") == ["2", "1", "2", "1"]
  })
}

test "each benchmark's noisy turn has to be slower by more than the threshold" {
  with_sentry(() => {
    script_pair("hash 1000\nsort 1000", "hash 1200\nsort 1200")
    steady_turn(2, "hash 1200\nsort 1200")
    disturb(2, 1, "hash 1051\nsort 1050", "hash 1400\nsort 1400")
    for command in ["once", "report"] {
      expect sentry(command).stdout == """
        m: measured 2 of 2 revisions, up to r2
          hash: 20.0% slower (1000 -> 1200)
            culprit: r2
          sort: 20.0% slower (1000 -> 1200)
            too noisy to tell: after r1, up to r2 (1 revision)

        """
    }
  })
}

const not_reproduced = "not reproduced, perhaps because the machine slowed down or failed: after r1, up to r2 (1 revision)"

test "a revision isn't blamed on one lucky turn of its predecessor" {
  with_sentry(() => {
    script_pair("sort 1000", "sort 1000")
    steady_turn(1, "sort 930")
    expect sentry("once").stdout == """
      m: measured 2 of 2 revisions, up to r2
        sort: 7.5% slower (930 -> 1000)
          {not_reproduced}

      """
    expect builds_on("m") == ["2", "1", "2", "1", "1"]
  })
}

test "the predecessor's second turn has to beat the revision's noisy turn too" {
  with_sentry(() => {
    script_pair("sort 1050", "sort 1200")
    steady_turn(1, "sort 1000")
    steady_turn(2, "sort 1200")
    disturb(2, 1, "sort 1100", "sort 1400")
    expect sentry("once").stdout == """
      m: measured 2 of 2 revisions, up to r2
        sort: 20.0% slower (1000 -> 1200)
          {not_reproduced}

      """
  })
}

test "a true slowdown is still blamed after a lucky turn of the predecessor" {
  with_sentry(() => {
    script_pair("sort 1000", "sort 1200")
    steady_turn(1, "sort 930")
    expect sentry("once").stdout == """
      m: measured 2 of 2 revisions, up to r2
        sort: 29.0% slower (930 -> 1200)
          culprit: r2

      """
  })
}

test "a disturbed second turn of the predecessor doesn't cost the culprit" {
  with_sentry(() => {
    script_culprit(3, newest: 3)
    steady_turn(2, "sort 1000")
    disturb(2, turns: 1)
    expect sentry("once").stdout == r3_is_blamed
  })
}

test "a disturbed turn of the culprit doesn't clear it" {
  with_sentry(() => {
    script_culprit(2, newest: 2)
    steady_turn(2, "sort 1200")
    disturb(2, 1, "sort 1200", "sort 1560")
    expect sentry("once").stdout == """
      m: measured 2 of 2 revisions, up to r2
        sort: 20.0% slower (1000 -> 1200)
          culprit: r2

      """
  })
}

test "a culprit that an earlier run named on one fast turn faces the same rule" {
  (time, verdict) = each((930, "culprit: r2"), (1000, not_reproduced))
  with_sentry(() => {
    script_pair("sort {time}", "sort 1000")
    write_file("state/revisions.txt", "1 \n2 \n")
    write_turn("m/00000001.json", "m", 2, 1000)
    write_turn("m/00000002.json", "m", 1, 930)
    write_turn("m/00000003.json", "m", 2, 1000)
    expect sentry("report").stdout.lines()[2]
      == "    still confirming: after r1, up to r2 (1 revision)"
    expect sentry("once").stdout.lines()[2] == "    {verdict}"
  })
}

// sort always takes 1000. hash takes 500 from the revision that adds it, and 1000 from the culprit.
fn script_added_hash(added: Int, culprit: Int, newest: Int) {
  script_culprit(newest + 1, newest)
  for revision in added..=newest {
    time = if revision < culprit { 500 } else { 1000 }
    script(["measure", "{revision}"], "sort 1000\nhash {time}\n")
  }
}

fn hash_blamed_on(culprit: Int) -> Text {
  "  hash: 100.0% slower (500 -> 1000)\n    culprit: r{culprit}\n"
}

test "a slowdown is found in a benchmark that's newer than the baseline" {
  (added, culprit, newest) = each((2, 3, 3), (20, 60, 100), (20, 21, 100))
  with_sentry(() => {
    script_added_hash(added, culprit, newest)
    first = sentry("once")
    expect first.exit_code == 0 and first.stdout.cut('\n').1 == hash_blamed_on(culprit)
    expect sentry("once") == CommandResult { stdout: first.stdout }
  })
}

test "the search for a benchmark's start steps around a failure, and adding one is no slowdown" {
  with_sentry(() => {
    script_added_hash(4, culprit: 5, newest: 5)
    Exec.register("sh", Script { code: 2 }, ["build", "3"])
    script(["measure", "5"], "hash 1000\nsort 1000\nzip 9000\n")
    expect sentry("once").stdout == """
      m: measured 4 of 5 revisions, up to r5
        hash: 100.0% slower (500 -> 1000)
          culprit: r5

      """
  })
}

test "one turn that leaves a benchmark out doesn't move its start" {
  added = each(1, 2)
  with_sentry(() => {
    script_added_hash(added, culprit: added + 1, newest: added + 1)
    steady_turn(added, "sort 1000")
    expect sentry("once").stdout.cut('\n').1 == hash_blamed_on(added + 1)
  })
}

test "a newest revision that lacks a benchmark gets no second try until a newer one is slow" {
  with_sentry(() => {
    script_added_hash(1, culprit: 2, newest: 2)
    steady_turn(2, "sort 1000")
    expect sentry("once").stdout == "m: measured 2 of 2 revisions, up to r2\n  no slowdowns\n"
    expect builds_on("m") == ["2", "1"]

    script_added_hash(1, culprit: 2, newest: 3)
    expect sentry("once").stdout.cut('\n').1 == hash_blamed_on(2)
  })
}

test "a benchmark that an earlier run never traced back gets its baseline" {
  with_sentry(() => {
    script_added_hash(20, culprit: 60, newest: 100)
    write_file("state/revisions.txt", listing_of(numbers(1, 100)).replace("\n", " \n"))
    write_file(
      "state/machines/m/00000001.json",
      `{"machine":"m","revision":100,"outcome":{"measured":{"sort":[1000,1000,1000],"hash":[1000,1000,1000]}}}`,
    )
    write_file(
      "state/machines/m/00000002.json",
      `{"machine":"m","revision":1,"outcome":{"measured":{"sort":[1000,1000,1000]}},"line":{"max_wait":4,"open":[{"lead":{"subject":"baseline","revision":1},"waited":0}],"fresh_waited":0}}`,
    )
    expect sentry("once").stdout.cut('\n').1 == hash_blamed_on(60)
  })
}

test "a baseline that stays noisy is reported if it may be hiding a slowdown" {
  with_sentry(() => {
    script_culprit(2, newest: 2)
    disturb(1, turns: 9)
    expect sentry("once").stdout
      == "m: measured 2 of 2 revisions, up to r2\n  sort: may be slower, but r1 is too noisy to tell\n"
    expect builds_on("m") == ["2", "1", "1", "1"]
  })
}

test "each benchmark is judged by its own noisy baseline, and the lines are in order of name" {
  with_sentry(() => {
    script_culprit(2, newest: 3)
    disturb(1, 9, "hash 1000\nsort 1000", "hash 1300\nsort 1300")
    disturb(2, 9, "zip 1000\nhash 1050\nsort 1200", "zip 1300\nhash 1050\nsort 1200")
    script(["measure", "3"], "zip 1051\nhash 1050\nsort 1200")
    expect sentry("once").stdout == """
      m: measured 3 of 3 revisions, up to r3
        sort: may be slower, but r1 is too noisy to tell
        zip: may be slower, but r2 is too noisy to tell

      """
  })
}

test "a noisy baseline's line follows the slowdowns, and isn't given for one that begins there" {
  with_sentry(() => {
    script_culprit(2, newest: 2)
    disturb(1, 9, "hash 1000\nsort 1000", "hash 1300\nsort 1300")
    script(["measure", "2"], "hash 1200\nsort 1500")
    for command in ["once", "report"] {
      expect sentry(command).stdout == """
        m: measured 2 of 2 revisions, up to r2
          sort: 50.0% slower (1000 -> 1500)
            culprit: r2
          hash: may be slower, but r1 is too noisy to tell

        """
    }
  })
}

test "a predecessor's only turn doesn't cost the culprit, even if it looks undisturbed" {
  with_sentry(() => {
    script_pair("sort 1000", "sort 1100")
    steady_turn(1, "sort 1045")
    steady_turn(2, "sort 1100")
    disturb(2, 9, "sort 1085", "sort 1105")
    expect sentry("once").stdout == """
      m: measured 2 of 2 revisions, up to r2
        sort: 10.0% slower (1000 -> 1100)
          culprit: r2

      """
  })
}

test "an empty listing is logged and ignored, so once fails and watch carries on" {
  with_sentry(() => {
    script_culprit(3, newest: 3)
    script(["list"], "\n")
    ignored = "ignored the list of revisions: it's empty\n"
    expect sentry("once") == CommandResult {
      exit_code: 1,
      stderr: "{ignored}sentry: there's no list of revisions to work on\n",
    }

    process = start_sentry("watch")
    wait(30s)
    expect process.stderr() == ignored
    script(["list"], "1\n2\n3\n")
    wait(5m)
    expect sentry("report").stdout == r3_is_blamed
    process.signal(:kill)
  })
}

table ListingLine | printed: Str {
  empty           | ""
  spaces          | " \t"
  breaks          | "\u{c}\r"
  revision        | " 2 Second"
  complaint       | "fatal: not a git repository"
  vertical_tab    | "\u{b}"
}

type Listing = List<ListingLine> where it.size <= 3

test "once succeeds just if its listing has a revision and no bad line, whatever it knew before" (
  listing: Listing,
  has_run_before: Bool,
) {
  with_sentry(() => {
    script_culprit(2, newest: 1)
    if has_run_before { expect sentry("once").exit_code == 0 }
    known = scenarios.read_file("state/revisions.txt")
    script(["list"], listing.map(line => line.printed).join("\n"))
    outcome = sentry("once")
    if listing.has(:revision) and not listing.any(line => line is :complaint | :vertical_tab) {
      expect outcome.exit_code == 0 and outcome.stdout.contains("up to r2")
    } else {
      expect outcome.exit_code == 1 and outcome.stdout == ""
      expect outcome.stderr.starts_with("ignored the list of revisions: ")
      expect scenarios.read_file("state/revisions.txt") == known
    }
  })
}

// Returns the report. A line of `times` is a benchmark, and then its time at r1, r2 and so on.
fn once_up_to(newest: Int, times: Str) -> Text {
  script_culprit(newest + 1, newest)
  rows = times.lines().map(line => line.words().list())
  for revision in 1..=newest {
    script(["measure", "{revision}"], rows.map(row => "{row[0]} {row[revision]}\n").join(""))
  }

  outcome = sentry("once")
  expect outcome.exit_code == 0
  outcome.stdout
}

test "a mended slowdown keeps its mark when a later change slows the same benchmark" {
  times = "sort 1000 1200 1200 1000 1000 1300"
  with_sentry(() => {
    expect once_up_to(3, times) == """
      m: measured 3 of 3 revisions, up to r3
        sort: 20.0% slower (1000 -> 1200)
          culprit: r2

      """
    expect once_up_to(4, times) == """
      m: measured 4 of 4 revisions, up to r4
        sort: 20.0% slower (1000 -> 1200), since recovered
          culprit: r2

      """
    slowed_again = """
      m: measured 6 of 6 revisions, up to r6
        sort: 20.0% slower (1000 -> 1200), since recovered
          culprit: r2
        sort: 30.0% slower (1000 -> 1300)
          culprit: r6

      """
    expect once_up_to(6, times) == slowed_again
    expect sentry("report") == CommandResult { stdout: slowed_again }
  })
}

test "a mend lasts only if two revisions in a row are back, and the slow end is slower than each" {
  times = """
    brief 1000 1200 1200 1200 1000 1300
    drift 1000 1200 1200 1030 1030 1060
    edge  1000 1200 1200 1050 1050 1260
    near  1000 1092 1092 1040 1040 1060
    over  1000 1200 1200 1050 1051 1060
    past  1000 1093 1093 1040 1040 1060
    """
  with_sentry(() => {
    expect once_up_to(3, times) == """
      m: measured 3 of 3 revisions, up to r3
        brief: 20.0% slower (1000 -> 1200)
          culprit: r2
        drift: 20.0% slower (1000 -> 1200)
          culprit: r2
        edge: 20.0% slower (1000 -> 1200)
          culprit: r2
        near: 9.2% slower (1000 -> 1092)
          culprit: r2
        over: 20.0% slower (1000 -> 1200)
          culprit: r2
        past: 9.3% slower (1000 -> 1093)
          culprit: r2

      """
    expect once_up_to(4, times) == """
      m: measured 4 of 4 revisions, up to r4
        brief: 20.0% slower (1000 -> 1200)
          culprit: r2
        drift: 20.0% slower (1000 -> 1200), since recovered
          culprit: r2
        edge: 20.0% slower (1000 -> 1200), since recovered
          culprit: r2
        near: 9.2% slower (1000 -> 1092), since recovered
          culprit: r2
        over: 20.0% slower (1000 -> 1200), since recovered
          culprit: r2
        past: 9.3% slower (1000 -> 1093), since recovered
          culprit: r2

      """
    expect once_up_to(6, times) == """
      m: measured 6 of 6 revisions, up to r6
        brief: 20.0% slower (1000 -> 1200)
          culprit: r2
        drift: 20.0% slower (1000 -> 1200), since recovered
          culprit: r2
        edge: 20.0% slower (1000 -> 1200), since recovered
          culprit: r2
        near: 9.2% slower (1000 -> 1092)
          culprit: r2
        over: 20.0% slower (1000 -> 1200)
          culprit: r2
        past: 9.3% slower (1000 -> 1093), since recovered
          culprit: r2
        brief: 30.0% slower (1000 -> 1300)
          culprit: r6
        edge: 20.0% slower (1050 -> 1260)
          culprit: r6

      """
  })
}

// Saves the turns that confirm each step up in `times`, which has a line for each benchmark: its
// name, and then its time at r1, r2 and so on. A revision with "-" lacks that benchmark.
fn write_history(machine: Str, times: Str) {
  rows = times.lines().map(line => line.words().list())
  newest = rows[0].size - 1
  write_file("state/revisions.txt", listing_of(numbers(1, newest)))
  for turn in 0..2 * newest {
    revision = newest - turn % newest
    timings = rows.filter_map(row => (Text(row[0]), try row[revision].to_int()))
    write_timings("{machine}/{turn + 1}.json", machine, revision, timings)
  }
}

test "alerts go by slow end and then by fewest suspects, and lines by machine and then by name" {
  with_sentry(() => {
    write_file("sentry.json", two_machines.replace("arm", "z80"))
    write_history("z80", "wide 100 - - 110\nsort 100 120 120 120\ncopy 100 200 200 300")
    write_history("x86", "hash 100 100 - 150\nadd 10 11 11 11")
    write_history("retired", "sort 100 100 500 500")
    expect sentry("alerts") == CommandResult {
      exit_code: 3,
      stdout: """
        culprit: r2
          z80 copy: 100.0% slower (100 -> 200)
          z80 sort: 20.0% slower (100 -> 120)
          x86 add: 10.0% slower (10 -> 11)
        culprit: r4
          z80 copy: 50.0% slower (200 -> 300)
        narrowest range: after r2, up to r4 (2 revisions)
          x86 hash: 50.0% slower (100 -> 150)
        narrowest range: after r1, up to r4 (3 revisions)
          z80 wide: 10.0% slower (100 -> 110)

        """,
    }
  })
}

test "alerts leaves out what has recovered, and counts what's unconfirmed" {
  with_sentry(() => {
    write_history("arm", "sort 100 120 120 100")
    expect sentry("alerts") == CommandResult { stdout: "no alerts\n" }
    write_turn("x86/1.json", "x86", 1, 100)
    write_turn("x86/2.json", "x86", 2, 150)
    write_turn("x86/3.json", "x86", 3, 150)
    expect sentry("alerts") == CommandResult { stdout: "no alerts\nunconfirmed: 1\n" }

    write_history("arm", "sort 100 120 120 120")
    alert = "culprit: r2\n  arm sort: 20.0% slower (100 -> 120)\n"
    expect sentry("alerts") == CommandResult { exit_code: 3, stdout: "{alert}unconfirmed: 1\n" }
    write_turn("x86/4.json", "x86", 4, 100)
    expect sentry("alerts") == CommandResult { exit_code: 3, stdout: alert }
  })
}

test "a title can't add a line to an alert" {
  with_sentry(() => {
    write_history("arm", "sort 100 120")
    write_file("state/revisions.txt", "1\n2 Tidy\rno alerts\n")
    expect sentry("alerts").stdout
      == "culprit: r2 Tidy\u{fffd}no alerts\n  arm sort: 20.0% slower (100 -> 120)\n"
  })
}

test "the commands for alerts fail as report does" {
  command = each("alerts", "accept --revision 2 --reason why", "reopen --revision 2")
  with_sentry(() => {
    expect sentry(command).exit_code == 1 and sentry(command) == sentry("report")
    for (file, exit_code) in [
      ("state/machines/arm/1.json", 1),
      ("state/revisions.txt", 1),
      ("sentry.json", 2),
    ] {
      write_history("arm", "sort 100 120")
      write_file(file, "oops")
      expect sentry(command).exit_code == exit_code and sentry(command) == sentry("report")
    }
  })
}

// Both machines have a culprit at r2, and a range after r3, up to r5.
fn write_two_alerts() {
  write_history("arm", "sort 100 120 120 120 120\nhash 50 50 50 - 60\ncopy 10 20 20 20 20")
  write_history("x86", "sort 200 240 240 240 240\nhash 80 80 80 - 96")
}

test "accept takes the slowdowns that match out of one alert, and the report gives the reason" {
  with_sentry(() => {
    write_two_alerts()
    expect sentry("accept --after 3 --revision 5 --reason 'A stronger hash'")
      == CommandResult { stdout: "accepted 2 slowdowns\n" }
    expect sentry("accept --revision 2 --machine arm --benchmark sort --reason 'Safety first'")
      == CommandResult { stdout: "accepted 1 slowdown\n" }
    expect sentry("alerts").stdout == """
      culprit: r2
        arm copy: 100.0% slower (10 -> 20)
        x86 sort: 20.0% slower (200 -> 240)

      """
    expect sentry("accept --revision 2 --reason 'The rest'").stdout == "accepted 2 slowdowns\n"
    expect sentry("alerts") == CommandResult { stdout: "no alerts\n" }
    expect sentry("report").stdout == """
      arm: measured 5 of 5 revisions, up to r5
        sort: 20.0% slower (100 -> 120)
          culprit: r2
          accepted: Safety first
        copy: 100.0% slower (10 -> 20)
          culprit: r2
          accepted: The rest
        hash: 20.0% slower (50 -> 60)
          narrowest range: after r3, up to r5 (2 revisions)
          accepted: A stronger hash

      x86: measured 5 of 5 revisions, up to r5
        sort: 20.0% slower (200 -> 240)
          culprit: r2
          accepted: The rest
        hash: 20.0% slower (80 -> 96)
          narrowest range: after r3, up to r5 (2 revisions)
          accepted: A stronger hash

      """
    expect sentry("accept --revision 2 --reason again").exit_code == 1
  })
}

test "accept saves nothing if nothing matches, or if an option is bad" {
  with_sentry(() => {
    write_two_alerts()
    for options in [
      "--revision 3",
      "--revision 5",
      "--after 1 --revision 2",
      "--after 2 --revision 5",
      "--after 3 --revision 4",
      "--revision 2 --machine z80",
      "--revision 2 --machine x86 --benchmark copy",
    ] {
      expect sentry("accept {options} --reason why")
        == CommandResult { exit_code: 1, stderr: "sentry: no outstanding slowdown matches\n" }
    }

    for reason in ["", " ", "\u{a0}", "a\nb", "a\tb", "a\u{7f}", "a\u{85}"] {
      refusal = sentry("accept --revision 2 --reason '{reason}'")
      expect refusal.exit_code == 2 and refusal.stderr.contains("--reason")
    }

    for options in ["--revision 2", "--reason why", "--revision r2 --reason why"] {
      expect sentry("accept {options}").exit_code == 2
    }

    expect scenarios.read_file("state/accepted.json") is none
  })
}

test "an acceptance survives its range splitting, and shows whatever the verdict or mark" {
  with_sentry(() => {
    write_history("arm", "sort 100 - 150")
    expect sentry("accept --after 1 --revision 3 --reason why").exit_code == 0
    write_turn("arm/7.json", "arm", 2, 120)
    expect sentry("alerts") == CommandResult { stdout: "no alerts\n" }
    write_file("state/revisions.txt", "1\n2\n3\n4\n5\n")
    write_turn("arm/8.json", "arm", 4, 150)
    write_turn("arm/9.json", "arm", 5, 120)
    expect sentry("report").stdout.lines()[1..7] == [
      "  sort: 20.0% slower (100 -> 120)",
      "    still confirming: after r1, up to r2 (1 revision)",
      "    accepted: why",
      "  sort: 25.0% slower (120 -> 150), since recovered",
      "    still confirming: after r2, up to r3 (1 revision)",
      "    accepted: why",
    ]
  })
}

test "an acceptance doesn't hide a revision that's listed inside its range later" {
  with_sentry(() => {
    script_culprit(2, newest: 3)
    script(["list"], "1\n3\n")
    expect sentry("once").stdout.contains("culprit: r3")
    expect sentry("accept --revision 3 --reason why").exit_code == 0
    script(["list"], "1\n2\n3\n")
    expect not sentry("once").stdout.contains("accepted")
    expect sentry("alerts").stdout == "culprit: r2\n  m sort: 20.0% slower (1000 -> 1200)\n"
    expect sentry("reopen --revision 2").exit_code == 1
  })
}

test "damaged acceptances are refused, and left as they are" {
  with_sentry(() => {
    write_two_alerts()
    write_file("state/accepted.json", "oops")
    for command in ["report", "alerts", "accept --revision 2 --reason why", "reopen --revision 2"] {
      refusal = sentry(command)
      expect refusal.exit_code == 1 and refusal.stderr.contains("accepted.json")
    }

    expect scenarios.read_file("state/accepted.json") == "oops"
  })
}

const paths = "--config sentry.json --state state"

test "simultaneous commands lose nothing that was accepted or reopened" {
  (first, second) = each(
    ("accept --revision 2 --reason why", "accept --revision 2 --reason same"),
    ("accept --revision 2 --reason why", "accept --revision 3 --reason other"),
    ("accept --revision 2 --reason why", "reopen --revision 4"),
    ("reopen --revision 4", "accept --revision 2 --reason why"),
  )
  with_sentry(() => {
    write_history("arm", "sort 100 120 150 200")
    expect sentry("accept --revision 4 --reason earlier").exit_code == 0
    scenarios.check_concurrent("{first} {paths}", "{second} {paths}", reads: ["report {paths}"])
  })
}

test "no crash loses what was accepted or reopened" {
  command = each("accept --revision 3 --reason why", "reopen --revision 2")
  with_sentry(() => {
    write_history("arm", "sort 100 120 150")
    expect sentry("accept --revision 2 --reason earlier").exit_code == 0
    scenarios.check_all_or_nothing("{command} {paths}", reads: ["report {paths}"])
  })
}

test "reopen withdraws just the acceptances that have the revision as a suspect" {
  suspect = each(4, 5)
  with_sentry(() => {
    write_two_alerts()
    before = sentry("alerts")
    expect sentry("accept --after 3 --revision 5 --reason why").exit_code == 0
    expect sentry("accept --revision 2 --benchmark copy --reason why").exit_code == 0
    expect sentry("reopen --revision 3")
      == CommandResult { exit_code: 1, stderr: "sentry: no acceptance has r3 as a suspect\n" }
    expect sentry("reopen --revision {suspect}")
      == CommandResult { stdout: "reopened 2 slowdowns\n" }
    expect sentry("reopen --revision {suspect}").exit_code == 1
    expect sentry("reopen --revision 2") == CommandResult { stdout: "reopened 1 slowdown\n" }
    expect sentry("alerts") == before
  })
}

// Only the revisions in the saved histories are listed, and further turns change no finding.
fn script_notices(newest: Int) {
  write_file("sentry.json", two_machines.replace(`"list"`, `"list", "notify": "notify"`))
  script(["list"], listing_of(numbers(1, newest)))
  script(["ping"], "")
  script(["build"], "")
  script(["measure"], "other 1\n")
  Exec.register("sh", notice_taking(1s), ["notify"])
}

fn notice_taking(delay: Duration, code: Int = 0) -> Script {
  Script { code, steps: [:read_to_end, :sleep(delay), :stdout("sent\n")] }
}

// Returns the input of every notice that has been started.
fn notices() -> List<Text> {
  var inputs = List<Text>()
  for number, call in Exec.calls {
    if call[2] == "notify" { inputs.push(Exec.stdin_of(number)) }
  }

  inputs
}

const culprit_notice = """
  culprit: r2
    arm copy: 100.0% slower (10 -> 20)
    arm sort: 20.0% slower (100 -> 120)
    x86 sort: 20.0% slower (200 -> 240)

  """

const range_notice = """
  narrowest range: after r3, up to r5 (2 revisions)
    arm hash: 20.0% slower (50 -> 60)
    x86 hash: 20.0% slower (80 -> 96)

  """

test "once announces each alert for good, and keeps what the command prints out of the report" {
  with_sentry(() => {
    write_two_alerts()
    script_notices(5)
    first = sentry("once")
    expect first.exit_code == 0 and first.stdout == sentry("report").stdout
    expect notices() == [culprit_notice, range_notice]
    for command in ["accept --revision 2 --reason why", "once", "reopen --revision 2", "once"] {
      expect sentry(command).exit_code == 0
    }

    expect notices() == [culprit_notice, range_notice]
    expect sentry("alerts").stdout == culprit_notice + range_notice
  })
}

test "a notice has just the slowdowns that are neither accepted nor announced" {
  with_sentry(() => {
    write_two_alerts()
    script_notices(5)
    accept = "accept --revision 2 --benchmark sort --reason why"
    for command in [accept, "once", "reopen --revision 2", "once"] {
      expect sentry(command).exit_code == 0
    }

    copy_line = "  arm copy: 100.0% slower (10 -> 20)\n"
    expect notices()
      == ["culprit: r2\n{copy_line}", range_notice, culprit_notice.replace(copy_line, "")]
  })
}

test "a notice that fails or hangs is logged and due again, and the others are still tried" {
  (delay, code, detail) = each((1s, 7, "exit code 7"), (24h, 0, "killed after 60s"))
  with_sentry(() => {
    write_two_alerts()
    script_notices(5)
    Exec.register_once("sh", notice_taking(delay, code), ["notify"])
    first = sentry("once")
    expect first.exit_code == 1 and first.stdout == sentry("report").stdout
    expect first.stderr.lines().last_items(2)
      == ["couldn't notify of \"culprit: r2\": {detail}", "sentry: a notice failed"]
    expect sentry("once").exit_code == 0
    expect notices() == [culprit_notice, range_notice, culprit_notice]
  })
}

test "a notice that a stop or a crash cuts short is repeated, and an earlier one isn't" {
  signal = each(SignalKind.term, SignalKind.kill)
  with_sentry(() => {
    write_two_alerts()
    script_notices(5)
    Exec.register("sh", notice_taking(50s), ["notify"])
    process = start_sentry("once")
    wait(90s)
    process.signal(signal)
    expect process.wait_for_exit(5s) is not none
    expect sentry("once").exit_code == 0
    expect notices() == [culprit_notice, range_notice, range_notice]
  })
}

test "a machine that's down still has its slowdowns announced" {
  with_sentry(() => {
    write_two_alerts()
    script_notices(5)
    Exec.register("sh", Script { code: 255 }, ["ping"])
    expect sentry("once").exit_code == 1 and notices() == [culprit_notice, range_notice]
  })
}

test "whatever else fails, a notice that failed is due again" {
  with_sentry(() => {
    write_history("arm", "sort 100 120")
    script_notices(2)
    Exec.register("sh", notice_taking(1s, code: 1), ["notify"])
    simulate(() => { _ = sentry("once") })
    tried = notices().size
    Exec.register("sh", notice_taking(1s), ["notify"])
    expect sentry("once").exit_code == 0
    expect notices()[tried..] == ["culprit: r2\n  arm sort: 20.0% slower (100 -> 120)\n"]
  })
}

test "watch announces a slowdown that it finds, just once" {
  with_sentry(() => {
    script_notices(8)
    script_library()
    process = start_sentry("watch")
    wait(10m)
    expect notices() == ["culprit: r6 Change 6\n  arm sort: 20.0% slower (100 -> 120)\n"]
    process.signal(:term)
    expect process.wait_for_exit(5s) == 143 and process.stdout() == ""
  })
}

test "during a long turn, watch retries a notice and heeds what's accepted or reopened" {
  with_sentry(() => {
    write_two_alerts()
    script_notices(6)
    script(["build"], "", delay: 30m)
    Exec.register("sh", notice_taking(1s, code: 1), ["notify"])
    process = start_sentry("watch")
    wait(30s)
    expect notices() == [culprit_notice, range_notice]
    expect sentry("accept --revision 2 --reason why").exit_code == 0
    Exec.register("sh", notice_taking(1s), ["notify"])
    wait(3m)
    expect notices()[2..] == [range_notice] and sentry("alerts").stdout == range_notice
    expect sentry("reopen --revision 2").exit_code == 0
    wait(1m)
    expect notices()[3..] == [culprit_notice]
    expect builds_on("arm") == ["6"] and builds_on("x86") == ["6"]
    process.signal(:kill)
  })
}

test "a slow notice holds up no machine and no poll, and the next heeds what happened meanwhile" {
  with_sentry(() => {
    write_two_alerts()
    script_notices(5)
    patient = `"list", "notify": "notify", "poll_timeout_seconds": 3600`
    write_file("sentry.json", two_machines.replace(`"list"`, patient))
    Exec.register_once("sh", notice_taking(10m), ["notify"])
    process = start_sentry("watch")
    wait(30s)
    expect sentry("accept --after 3 --revision 5 --machine arm --reason why").exit_code == 0
    script(["measure", "x86", "6"], "sort 240\nhash 80\n")
    script(["list"], "5\n6\n")
    wait(5m)
    expect builds_on("arm").has("6") and builds_on("x86").has("6")
    wait(10m)
    expect notices() == [culprit_notice] and sentry("alerts").stdout == culprit_notice
    process.signal(:kill)
  })
}

test "during a long turn, a notice blames nobody whose predecessor has just been listed" {
  with_sentry(() => {
    script_notices(1)
    for at, (revision, time) in [(3, 120), (1, 100), (3, 120), (1, 100)] {
      write_turn("arm/{at + 1}.json", "arm", revision, time)
    }

    script(["list"], "1\n3\n4\n")
    script(["build"], "", delay: 30m)
    Exec.register("sh", notice_taking(1s, code: 1), ["notify"])
    process = start_sentry("watch")
    wait(30s)
    expect notices() == ["culprit: r3\n  arm sort: 20.0% slower (100 -> 120)\n"]
    script(["list"], "1\n2\n3\n4\n", delay: 0s)
    wait(5m)
    expect notices().size == 1
    process.signal(:kill)
  })
}

test "damaged announcements are refused, and nothing is sent again" {
  with_sentry(() => {
    write_two_alerts()
    script_notices(5)
    write_file("state/announced.json", "oops")
    for command in ["once", "watch"] {
      refusal = sentry(command)
      expect refusal.exit_code == 1 and refusal.stderr.contains("announced.json")
    }

    expect notices().is_empty() and scenarios.read_file("state/announced.json") == "oops"
  })
}

// A benchmark's times from r1 to r4, and the ends of its slowdowns that haven't recovered.
table Course | times: Str    | unmended: List<(Int, Int)> {
  early      | "10 20 20 20" | [(1, 2)]
  twice      | "10 20 40 40" | [(1, 2), (2, 3)]
  hidden     | "10 - 20 20"  | [(1, 3)]
  mixed      | "10 20 - 40"  | [(1, 2), (2, 4)]
  mended     | "10 20 20 10" | []
}

type Hardware = arm | x86
type Benchmark = hash | sort
data Known { machine: Hardware, benchmark: Benchmark, ends: (Int, Int), change: Text }

// `like` picks the slowdown whose verdict is given.
type Decision = accept(like: u8, machine: Hardware?, benchmark: Benchmark?) | reopen(Listed)
type Listed = Int where 1 <= it <= 4

fn expected_alerts(outstanding: [Known]) -> CommandResult {
  if outstanding.is_empty() { return CommandResult { stdout: "no alerts\n" } }
  var stdout = ""
  for (ends, verdict) in [
    ((1, 2), "culprit: r2"),
    ((2, 3), "culprit: r3"),
    ((1, 3), "narrowest range: after r1, up to r3 (2 revisions)"),
    ((2, 4), "narrowest range: after r2, up to r4 (2 revisions)"),
  ] {
    for at, known in outstanding.filter(one => one.ends == ends) {
      if at == 0 { stdout.add("{verdict}\n") }
      stdout.add("  {known.machine.name} {known.benchmark.name}: {known.change}\n")
    }
  }

  CommandResult { exit_code: 3, stdout }
}

fn write_courses(courses: [[Course; 2]; 2]) -> List<Known> {
  var written = List<Known>()
  for machine in Hardware.all {
    [hash, sort] = courses[Int(machine)]
    write_history(machine.name, "sort {sort.times}\nhash {hash.times}")
    for (benchmark, course) in [(Benchmark.hash, hash), (Benchmark.sort, sort)] {
      times = course.times.words().list()
      for ends in course.unmended {
        change = "100.0% slower ({times[ends.0 - 1]} -> {times[ends.1 - 1]})"
        written.push(Known { machine, benchmark, ends, change })
      }
    }
  }

  written
}

fn expect_count(command: Str, verb: Str, count: Int) {
  outcome = sentry(command)
  expect outcome.exit_code == if count == 0 { 1 } else { 0 }
  expect outcome.stdout
    == if count == 0 { "" } else { "{verb} {count.with_noun("slowdown", "slowdowns")}\n" }
}

test "alerts agrees with a plain model, whatever is accepted and reopened" (
  courses: [[Course; 2]; 2],
  decisions: [Decision; 5],
) {
  with_sentry(() => {
    all = write_courses(courses)
    var accepted = List<Known>()
    for decision in decisions {
      match decision {
        :accept(like, machine, benchmark) => {
          (good, bad) = if all.is_empty() { (1, 2) } else { all[Int(like) % all.size].ends }
          var command = "accept --reason why --revision {bad}"
          if bad - good > 1 { command.add(" --after {good}") }
          if machine is some(only) { command.add(" --machine {only.name}") }
          if benchmark is some(only) { command.add(" --benchmark {only.name}") }
          chosen = all.filter(known => {
            known.ends == (good, bad)
              and (machine is none or machine == known.machine)
              and (benchmark is none or benchmark == known.benchmark)
              and not accepted.has(known)
          })

          expect_count(command, "accepted", chosen.size)
          accepted.append(chosen)
        }
        :reopen(revision) => {
          kept = accepted.filter(known => not (known.ends.0 < revision <= known.ends.1))
          expect_count("reopen --revision {revision}", "reopened", accepted.size - kept.size)
          accepted = kept
        }
      }

      expect sentry("alerts") == expected_alerts(all.filter(known => not accepted.has(known)))
    }
  })
}

// `markers` is the inside of a JSON list.
fn set_markers(markers: Str, setup: Str = one_machine) {
  write_file("sentry.json", setup.replace(`"list"`, `"list", "skip_markers": ` + "[{markers}]"))
}

const ends_in_docs = """
  1 Start
  2 Inline the comparator
  3 Reuse the buffer
  4 [docs] Fix a typo
  5 Reword the guide [docs]
  """

test "marks follow the current titles and config" {
  with_sentry(() => {
    script_culprit(6, newest: 5)
    set_markers(`"[docs]"`)
    script(["list"], ends_in_docs)
    expect sentry("once").stdout
      == "m: measured 2 of 5 revisions, up to r3, 2 skipped\n  no slowdowns\n"

    script(["list"], ends_in_docs.replace("[docs] Fix", "Fix"))
    expect sentry("once").stdout
      == "m: measured 3 of 5 revisions, up to r4, 1 skipped\n  no slowdowns\n"

    set_markers("")
    expect sentry("once").stdout == "m: measured 4 of 5 revisions, up to r5\n  no slowdowns\n"

    set_markers(`"[docs]", "Inline"`)
    expect sentry("report").stdout
      == "m: measured 4 of 5 revisions, up to r5, 1 skipped\n  no slowdowns\n"
  })
}

test "a listing whose revisions are all marked is no error" {
  with_sentry(() => {
    set_markers(`"[docs]"`)
    script(["list"], "1 [docs] Begin the guide\n2 [docs] Fix a typo\n")
    expect sentry("once") == CommandResult { stdout: "m: nothing measured yet, 2 skipped\n" }
  })
}

test "each machine skips just what it hasn't measured, and watch wakes for a reworded title" {
  with_sentry(() => {
    script_library()
    set_markers(`"[docs]"`, two_machines)
    script(["list"], ends_in_docs)
    write_turn("arm/1.json", "arm", 4, 100)
    process = start_sentry("watch")
    wait(5m)
    expect builds_on("arm") == ["1"] and builds_on("x86") == ["3", "1"]
    expect sentry("report").stdout.lines().filter(line => line.contains("skipped")) == [
      "arm: measured 2 of 5 revisions, up to r4, 1 skipped",
      "x86: measured 2 of 5 revisions, up to r3, 2 skipped",
    ]

    script(["list"], ends_in_docs.replace("[docs] Fix", "Fix"))
    wait(5m)
    expect builds_on("arm") == ["1"] and builds_on("x86") == ["3", "1", "4"]
    process.signal(:kill)
  })
}

// Lists the revisions up to `newest`, and marks some of them.
fn mark_docs(marked: [Int], newest: Int) {
  set_markers(`"[docs]"`)
  script(["list"], listing_of(numbers(1, newest), marked))
}

test "a slowdown is tracked to its culprit without building a skipped revision" {
  with_sentry(() => {
    script_culprit(4, newest: 12)
    mark_docs([1, 5, 6, 7, 8, 9, 10, 12], newest: 12)
    expect sentry("once").stdout == """
      m: measured 4 of 12 revisions, up to r11, 8 skipped
        sort: 20.0% slower (1000 -> 1200)
          culprit: r4

      """
  })
}

test "a culprit's marked predecessor is measured, and no other skipped revision" {
  with_sentry(() => {
    script_culprit(6, newest: 7)
    mark_docs([2, 3, 4, 5, 7], newest: 7)
    expect sentry("once").stdout == """
      m: measured 3 of 7 revisions, up to r6, 4 skipped
        sort: 20.0% slower (1000 -> 1200)
          culprit: r6

      """
  })
}

test "a marked revision that slows a benchmark is blamed, and not the unmarked one after it" {
  with_sentry(() => {
    script_culprit(3, newest: 7)
    mark_docs([2, 3, 4, 5, 7], newest: 7)
    expect sentry("once").exit_code == 0
    expect sentry("alerts") == CommandResult {
      exit_code: 3,
      stdout: "culprit: r3 [docs]\n  m sort: 20.0% slower (1000 -> 1200)\n",
    }
  })
}

test "a slowdown is found right after a marked revision added its benchmark" {
  with_sentry(() => {
    script_added_hash(3, culprit: 4, newest: 5)
    mark_docs([3], newest: 5)
    expect sentry("once").stdout.ends_with(hash_blamed_on(4))
  })
}

test "alerts names a machine whose newest revisions hang, until it measures a newer one" {
  with_sentry(() => {
    script_culprit(9, newest: 4)
    for revision in [3, 4] { script(["measure", "{revision}"], "", delay: 24h) }
    expect sentry("once").stdout == """
      m: measured 2 of 4 revisions, up to r2
        no slowdowns
        the newest revision failed: r4 hung: a run was killed after 600s

      """
    expect sentry("alerts") == CommandResult {
      exit_code: 3,
      stdout: "m is stuck: r3 hung: a run was killed after 600s\n",
    }

    list_up_to(5)
    expect sentry("once").stdout == "m: measured 3 of 5 revisions, up to r5\n  no slowdowns\n"
    expect sentry("alerts") == CommandResult { stdout: "no alerts\n" }
  })
}

// How a turn ends, as it's saved, and in the report's words if it hung.
table Ending  | outcome: Str                                         | hang: Str? {
  timed       | `{"measured":{"sort":[100,100,100]}}`                | none
  broken      | `{"failed":{"kind":"build","detail":"exit code 2"}}` | none
  crashed     | `{"failed":{"kind":"measure","detail":"exit code 1"}}` | none
  build_hangs | `{"failed":{"kind":"hang","detail":"the build was killed"}}` | "hung: the build was killed"
  run_hangs   | `{"failed":{"kind":"hang","detail":"a run was killed"}}` | "hung: a run was killed"
}

data Try { machine: Hardware, revision: Listed, ending: Ending }

fn write_try(number: Int, tried: Try) {
  name = tried.machine.name
  write_outcome("{name}/{number}.json", name, tried.revision, tried.ending.outcome)
}

// Goes by README.md's words.
fn stuck_line(machine: Hardware, tries: [Try]) -> Text? {
  own = tries.filter(tried => tried.machine == machine)
  for revision in 1..=4 {
    if own.any(tried => tried.revision >= revision and tried.ending is :timed) { continue }
    latest = own.last_where(tried => tried.revision == revision) else continue
    if latest.ending.hang is some(words) { return "{machine.name} is stuck: r{revision} {words}\n" }
  }

  none
}

test "alerts gives the all-clear just when no machine is stuck, however the turns end" (
  tries: [Try; 8],
  marked: Listed?,
) {
  with_sentry(() => {
    set_markers(`"[docs]"`, two_machines)
    write_file("state/revisions.txt", listing_of(numbers(1, 4), [marked else 0]))
    for at, tried in tries {
      write_try(at + 1, tried)
      stuck = Hardware.all.filter_map(machine => stuck_line(machine, tries[..=at])).join("")
      expect sentry("alerts")
        == if stuck.is_empty() {
          CommandResult { stdout: "no alerts\n" }
        } else {
          CommandResult { exit_code: 3, stdout: stuck }
        }
    }
  })
}

test "a stuck machine comes between the alerts and the count, with no notice or acceptance" {
  with_sentry(() => {
    write_history("arm", "sort 100 120")
    script_notices(4)
    write_file("state/revisions.txt", "1\n2\n3\n4\n")
    write_turn("x86/1.json", "x86", 1, 100)
    write_turn("x86/2.json", "x86", 2, 150)
    write_try(5, Try { machine: :arm, revision: 4, ending: :run_hangs })
    write_try(3, Try { machine: :x86, revision: 3, ending: :build_hangs })
    alert = "culprit: r2\n  arm sort: 20.0% slower (100 -> 120)\n"
    rest = """
      arm is stuck: r4 hung: a run was killed
      x86 is stuck: r3 hung: the build was killed
      unconfirmed: 1

      """
    expect sentry("alerts") == CommandResult { exit_code: 3, stdout: alert + rest }

    script(["build"], "", delay: 24h)
    expect sentry("once").exit_code == 0 and notices() == [alert]
    expect sentry("accept --revision 3 --reason why").exit_code == 1
    expect sentry("accept --revision 2 --reason why").exit_code == 0
    still_stuck = sentry("alerts")
    expect still_stuck.exit_code == 3 and still_stuck.stdout.starts_with("arm is stuck: r3 hung")
  })
}

test "a range is an alert during its second look, but the notice waits and names the culprit" {
  with_sentry(() => {
    script_notices(3)
    write_file("sentry.json", one_machine.replace(`"list"`, `"list", "notify": "notify"`))
    for at, (revision, time) in [(3, 1080), (1, 1000), (3, 1080), (2, 1040), (1, 1000)] {
      write_turn("m/{at + 1}.json", "m", revision, time)
    }

    script(["build"], "", delay: 10m)
    script(["measure"], "sort 1000\n")
    script(["measure", "3"], "sort 1080\n")
    process = start_sentry("watch")
    wait(5m)
    change = "  m sort: 8.0% slower (1000 -> 1080)\n"
    expect sentry("alerts").stdout == "narrowest range: after r1, up to r3 (2 revisions)\n{change}"
    wait(1h)
    expect notices() == ["culprit: r3\n{change}"]
    process.signal(:kill)
  })
}

type Gap = Int where 1 <= it <= 5
type Width = Int where 4 <= it <= 400
type Crowd = Int where 1 <= it <= 12

// Saves turns that confirm a gradual rise of each benchmark, from the first revision to the last.
fn write_wide_range(listed: [Int], benchmarks: Crowd) {
  write_file("state/revisions.txt", listing_of(listed))
  last = listed.size - 1
  for turn in 0..8 {
    (place, time) = [(last, 106), (last - 1, 103), (1, 103), (0, 100)][turn % 4]
    timings = List.filled_by(benchmarks, at => ("b{at}", time))
    write_timings("arm/{turn + 1}.json", "arm", listed[place], timings)
  }
}

test "a ledger takes no more room than the list and a line for each slowdown, however wide" (
  gaps: [Gap; 7],
  width: Width,
  benchmarks: Crowd,
) {
  var listed: List<Int> = [1]
  for at in 1..width { listed.push(listed[at - 1] + gaps[at % 7]) }
  listing = listing_of(listed)
  with_sentry(() => {
    script_notices(1)
    script(["list"], listing)
    write_wide_range(listed, benchmarks)
    expect sentry("once").exit_code == 0 and notices().size == 1
    expect sentry("accept --after 1 --revision {listed[width - 1]} --reason why").exit_code == 0
    for file in ["announced", "accepted"] {
      expect scenarios.read_file("state/{file}.json") is some(saved)
        and saved.size <= listing.size + 200 * benchmarks
    }
  })
}

test "the ledgers of an earlier release cover just the suspects that they list" {
  with_sentry(() => {
    script_notices(5)
    write_history("arm", "sort 100 100 120 120 150\nhash 50 50 50 60 60")
    sort = `{"scope":{"machine":"arm","benchmark":"sort","suspects":[2,4,5]},"note":"why"}`
    hash = `{"scope":{"machine":"arm","benchmark":"hash","suspects":[3,4]},"note":"culprit"}`
    write_file("state/accepted.json", "\{\"entries\":[{sort}]}")
    write_file("state/announced.json", "\{\"entries\":[{hash}]}")
    unheard = "culprit: r3\n  arm sort: 20.0% slower (100 -> 120)\n"
    for _ in 0..2 {
      expect sentry("once").exit_code == 0 and notices() == [unheard]
    }

    expect sentry("alerts").stdout == "{unheard}culprit: r4\n  arm hash: 20.0% slower (50 -> 60)\n"
    expect sentry("reopen --revision 3").exit_code == 1
    expect sentry("reopen --revision 4").stdout == "reopened 1 slowdown\n"
  })
}
