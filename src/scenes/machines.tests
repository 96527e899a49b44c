// Machines work apart, whether another is slow, hung or down.
import exec { Script }
import server/scenarios { CommandResult, run_command, wait, write_file }
import ../main { one_machine, sentry, start_sentry, with_sentry }
import ./fake_library { builds_on, final_report, list_up_to, script, script_library }

with scenarios

test "each machine is judged by its own timings, and nothing is measured twice over" {
  with_sentry(() => {
    script_library()
    first = sentry("once")
    expect first.exit_code == 0 and first.stdout == final_report
    expect first.stderr.contains("arm: r5 measured (sort is slower in r8 than in r1)\n")
    expect builds_on("x86") == ["8", "1"]
    expect sentry("once") == CommandResult { stdout: final_report }
  })
}

test "whatever one machine measures, the other does the same work and reports the same" {
  (before, after) = each((10, 10), (100, 120), (120, 100), (10, 5000))
  first_after = each(2, 6, 8)
  with_sentry(() => {
    script_library()
    for revision in 1..=8 {
      time = if revision < first_after { before } else { after }
      script(["measure", "x86", "{revision}"], "sort {time}\nhash {time}\n")
    }

    write_file("alone.json", one_machine.replace(`"m"`, `"arm"`))
    alone = run_command("once --config alone.json --state alone")
    builds_alone = builds_on("arm")
    expect alone.stdout.contains("culprit: r6")
    expect sentry("once").stdout.starts_with(alone.stdout + "\nx86: ")
    expect builds_on("arm") == builds_alone + builds_alone
  })
}

test "a hung machine holds up no other, and its revision is stepped around" {
  with_sentry(() => {
    script_library()
    script(["measure", "x86", "8"], "", delay: 24h)
    process = start_sentry("once")
    wait(5m)
    expect sentry("report").stdout.contains("culprit: r6")
    expect process.wait_for_exit(16m) == 0
    expect builds_on("x86").first_items(3) == ["8", "7", "8"]
    expect process.stdout().contains("r8 hung: a run was killed after 600s")
  })
}

test "a machine that's down fails no revision, holds up no other, and resumes when it's back" {
  with_sentry(() => {
    script_library()
    Exec.register("sh", Script { code: 255, steps: [:stderr("no route")] }, ["ping"])
    partial = sentry("once")
    expect partial.exit_code == 1
    expect partial.stdout.starts_with("arm: nothing measured yet\n\nx86: measured 2")

    process = start_sentry("watch")
    wait(5m)
    expect process.stderr() == "arm: unreachable: exit code 255: no route\n"
    expect builds_on("arm").is_empty()
    script(["ping"], "")
    wait(5m)
    expect process.stderr().count("arm: reachable again\n") == 1
    expect sentry("report").stdout == final_report
    process.signal(:kill)
  })
}

test "a machine that goes down in the middle of its work loses just that turn" {
  with_sentry(() => {
    script_library()
    script(["build"], "", delay: 1m)
    process = start_sentry("once")
    wait(90s)
    for command in ["ping", "build"] { Exec.register("sh", Script { code: 255 }, [command, "arm"]) }
    Exec.register("sh", Script { code: 255 }, ["measure", "arm", "1"])
    expect process.wait_for_exit(5m) == 1
    expect builds_on("arm") == ["8", "1"]
  })
}

test "an outage during the oldest revision's turn hides no slowdown" {
  with_sentry(() => {
    script_library()
    for revision in 2..6 { script(["measure", "arm", "{revision}"], "sort 120\n") }
    Exec.register_once("sh", Script { code: 255, steps: [:sleep(1m)] }, ["build", "arm", "1"])
    process = start_sentry("once")
    wait(30s)
    Exec.register("sh", Script { code: 255 }, ["ping"])
    expect process.wait_for_exit(5m) == 1
    script(["ping"], "")
    expect sentry("once").stdout.contains("culprit: r2 Change 2")
  })
}

test "once reports on a machine that's down beside one whose newest revision prints a bad time" {
  with_sentry(() => {
    script_library()
    list_up_to(3)
    Exec.register("sh", Script { code: 1 }, ["ping"])
    script(["measure", "x86"], "sort 12\n")
    script(["measure", "x86", "3"], "sort 12.5\n")
    partial = sentry("once")
    expect partial.exit_code == 1 and partial.stderr.contains("unreachable")
    expect partial.stdout == """
      arm: nothing measured yet

      x86: measured 2 of 3 revisions, up to r2
        no slowdowns
        the newest revision failed: r3 couldn't be measured: line 1 isn't a name and a whole number above 0

      """
  })
}
