// What the state folder keeps through restarts and faults, and what's refused in it.
import exec { Script }
import server/scenarios { CommandResult, set_disk_fault, wait, write_file }
import ../main { sentry, start_sentry, two_machines, with_sentry }
import ./fake_library {
  final_report, list_up_to, r3_is_blamed, script, script_culprit, script_library,
}
import ./saved_turns { write_turn }

with scenarios

test "the report is made from the saved turns, in the order of their numbers" {
  with_sentry(() => {
    write_file("state/revisions.txt", "1 First\n2 Second\n")
    write_turn("arm/9.json", "arm", 2, 150)
    write_turn("arm/10.json", "arm", 1, 100)
    write_turn("arm/11.json", "arm", 1, 100)
    write_turn("arm/12.json", "arm", 2, 150)
    write_file("state/machines/arm/13.json.saving~", "\{")
    expect sentry("report") == CommandResult {
      stdout: """
        arm: measured 2 of 2 revisions, up to r2
          sort: 50.0% slower (100 -> 150)
            culprit: r2 Second

        x86: nothing measured yet

        """,
    }
  })
}

test "state that's missing, damaged or from another machine is refused" {
  with_sentry(() => {
    expect sentry("report")
      == CommandResult { exit_code: 1, stderr: "sentry: there's no folder state\n" }
    write_turn("arm/1.json", "x86", 1, 100)
    expect sentry("report") == CommandResult {
      exit_code: 1,
      stderr: "sentry: \"state/machines/arm/1.json\": it was measured on another machine, x86\n",
    }

    write_turn("arm/1.json", "arm", 1, 0)
    damaged = sentry("report")
    expect damaged.exit_code == 1 and damaged.stderr.contains("arm/1.json")
  })
}

test "no command works from another machine's timings" {
  command = each("once", "once --retry-failed", "watch")
  with_sentry(() => {
    script_library()
    write_turn("arm/1.json", "x86", 1, 100)
    refusal = sentry(command)
    expect refusal.exit_code == 1 and refusal.stderr.contains("measured on another machine, x86")
    expect Exec.calls.is_empty()
  })
}

test "a damaged list of revisions is refused, and left as it is" {
  with_sentry(() => {
    script_library()
    write_file("state/revisions.txt", "1\noops\n")
    for command in ["report", "once", "watch"] {
      expect sentry(command) == CommandResult {
        exit_code: 1,
        stderr: "sentry: \"state/revisions.txt\": line 2 doesn't begin with a revision's number\n",
      }
    }

    expect scenarios.read_file("state/revisions.txt") == "1\noops\n"
  })
}

test "once fails without a list, or if it can't save" {
  with_sentry(() => {
    script(["list"], "oops")
    refusal = sentry("once")
    expect refusal.exit_code == 1 and refusal.stderr.contains("line 1 doesn't begin")

    script_library()
    process = start_sentry("once")
    wait(3s)
    set_disk_fault(:full)
    expect process.wait_for_exit(1m) == 1 and process.stdout() == ""
    set_disk_fault(:ok)
    expect sentry("once").stdout == final_report
  })
}

test "whatever fails, a turn that was logged is kept, and the next run finishes" {
  with_sentry(() => {
    script_library()
    var log = ""
    simulate(() => { log = sentry("once").stderr })
    for machine in ["arm", "x86"] {
      for number in 1..=log.count("{machine}: r") {
        expect scenarios.read_file("state/machines/{machine}/{number.zero_pad(8)}.json") is not none
      }
    }

    so_far = sentry("report").stdout
    expect so_far.count("culprit") == so_far.count("culprit: r6")

    // A build that a fault keeps failing looks just like a broken revision.
    last = sentry("once --retry-failed")
    expect last.exit_code == 0 and last.stdout.contains("culprit: r6 Change 6\n\nx86")
    expect last.stdout.count("slower") == 1
  })
}

test "a revision that failed twice by bad luck can be tried again" {
  with_sentry(() => {
    script_library()
    for _ in 0..2 {
      Exec.register_once("sh", Script { code: 137 }, ["build", "arm", "5"])
    }

    unlucky = sentry("once")
    expect unlucky.stdout.contains("r5 won't build: exit code 137")
    expect sentry("once") == CommandResult { stdout: unlucky.stdout }
    expect sentry("once --retry-failed").stdout.contains("culprit: r6")
  })
}

test "retrying writes over no saved turn, even if the last ones failed" {
  with_sentry(() => {
    script_culprit(2, newest: 1)
    Exec.register("sh", Script { code: 2 }, ["build"])
    expect sentry("once").stdout.contains("r1 won't build")
    script(["build"], "")
    expect sentry("once --retry-failed").stdout == "m: measured 1 of 1 revision, up to r1\n"
    for at, outcome in ["failed", "failed", "measured"] {
      expect scenarios.read_file("state/machines/m/0000000{at + 1}.json") is some(saved)
        and saved.contains(outcome)
    }
  })
}

test "an investigation's wait goes on through restarts" {
  with_sentry(() => {
    script_library()
    script(["build"], "", delay: 1m)
    var log = ""

    // Each run has a new revision, and time to finish just one turn.
    for newest in 2..=6 {
      list_up_to(newest)
      process = start_sentry("watch")
      wait(90s)
      process.signal(:kill)
      _ = process.wait_for_exit(1s)
      log.add(process.stderr())
    }

    expect log.lines().filter(line => line.starts_with("x86")).last_items(2)
      == ["x86: r5 measured (fresh)", "x86: r1 measured (baseline)"]
  })
}

test "a new limit on waiting replaces the saved one" {
  with_sentry(() => {
    script_library()
    list_up_to(3)
    expect sentry("once").exit_code == 0
    write_file(
      "sentry.json",
      two_machines.replace(`"list"`, `"list", "policy": {"max_wait_turns": 1}`),
    )
    list_up_to(4)
    expect sentry("once").exit_code == 0
    expect scenarios.read_file("state/machines/x86/00000003.json") is some(saved)
      and saved.contains(`"max_wait":1`)
  })
}

test "a line that an earlier run saved with one slowdown in both places still loads" {
  with_sentry(() => {
    script_culprit(3, newest: 3)
    lead = `"lead":{"subject":{"slowdown":["sort",1,3]},"revision":2}`
    line = "\"max_wait\":4,\"open\":[\{{lead},\"waited\":2},\{{lead},\"waited\":0}]"
    write_file(
      "state/machines/m/00000001.json",
      `{"machine":"m","revision":3,"outcome":{"measured":{"sort":[1200,1200,1200]}},"line":{`
        + line
        + `}}`,
    )
    expect sentry("once").stdout == r3_is_blamed
  })
}
