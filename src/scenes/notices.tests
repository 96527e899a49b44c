// When `notify` is run, and what it's given.
import exec { Script }
import unix { SignalKind }
import server/scenarios { wait, write_file }
import ../main { one_machine, sentry, start_sentry, two_machines, with_sentry }
import ./fake_library { builds_on, notice_taking, notices, script, script_library, script_notices }
import ./saved_turns { write_history, write_turn, write_two_alerts }

with scenarios

const culprit_notice = """
  culprit: r2
    arm copy: 100.0% slower (10 -> 20)
    arm sort: 20.0% slower (100 -> 120)
    x86 sort: 20.0% slower (200 -> 240)

  """

const range_notice = """
  narrowest range: after r3, up to r5 (2 revisions)
    arm hash: 20.0% slower (50 -> 60)
    x86 hash: 20.0% slower (80 -> 96)

  """

test "once announces each alert for good, and keeps what the command prints out of the report" {
  with_sentry(() => {
    write_two_alerts()
    script_notices(5)
    first = sentry("once")
    expect first.exit_code == 0 and first.stdout == sentry("report").stdout
    expect notices() == [culprit_notice, range_notice]
    for command in ["accept --revision 2 --reason why", "once", "reopen --revision 2", "once"] {
      expect sentry(command).exit_code == 0
    }

    expect notices() == [culprit_notice, range_notice]
    expect sentry("alerts").stdout == culprit_notice + range_notice
  })
}

test "a notice has just the slowdowns that are neither accepted nor announced" {
  with_sentry(() => {
    write_two_alerts()
    script_notices(5)
    accept = "accept --revision 2 --benchmark sort --reason why"
    for command in [accept, "once", "reopen --revision 2", "once"] {
      expect sentry(command).exit_code == 0
    }

    copy_line = "  arm copy: 100.0% slower (10 -> 20)\n"
    expect notices()
      == ["culprit: r2\n{copy_line}", range_notice, culprit_notice.replace(copy_line, "")]
  })
}

test "a notice that fails or hangs is logged and due again, and the others are still tried" {
  (delay, code, detail) = each((1s, 7, "exit code 7"), (24h, 0, "killed after 60s"))
  with_sentry(() => {
    write_two_alerts()
    script_notices(5)
    Exec.register_once("sh", notice_taking(delay, code), ["notify"])
    first = sentry("once")
    expect first.exit_code == 1 and first.stdout == sentry("report").stdout
    expect first.stderr.lines().last_items(2)
      == ["couldn't notify of \"culprit: r2\": {detail}", "sentry: a notice failed"]
    expect sentry("once").exit_code == 0
    expect notices() == [culprit_notice, range_notice, culprit_notice]
  })
}

test "a notice that a stop or a crash cuts short is repeated, and an earlier one isn't" {
  signal = each(SignalKind.term, SignalKind.kill)
  with_sentry(() => {
    write_two_alerts()
    script_notices(5)
    Exec.register("sh", notice_taking(50s), ["notify"])
    process = start_sentry("once")
    wait(90s)
    process.signal(signal)
    expect process.wait_for_exit(5s) is not none
    expect sentry("once").exit_code == 0
    expect notices() == [culprit_notice, range_notice, range_notice]
  })
}

test "a machine that's down still has its slowdowns announced" {
  with_sentry(() => {
    write_two_alerts()
    script_notices(5)
    Exec.register("sh", Script { code: 255 }, ["ping"])
    expect sentry("once").exit_code == 1 and notices() == [culprit_notice, range_notice]
  })
}

test "whatever else fails, a notice that failed is due again" {
  with_sentry(() => {
    write_history("arm", "sort 100 120")
    script_notices(2)
    Exec.register("sh", notice_taking(1s, code: 1), ["notify"])
    simulate(() => { _ = sentry("once") })
    tried = notices().size
    Exec.register("sh", notice_taking(1s), ["notify"])
    expect sentry("once").exit_code == 0
    expect notices()[tried..] == ["culprit: r2\n  arm sort: 20.0% slower (100 -> 120)\n"]
  })
}

test "watch announces a slowdown that it finds, just once" {
  with_sentry(() => {
    script_notices(8)
    script_library()
    process = start_sentry("watch")
    wait(10m)
    expect notices() == ["culprit: r6 Change 6\n  arm sort: 20.0% slower (100 -> 120)\n"]
    process.signal(:term)
    expect process.wait_for_exit(5s) == 143 and process.stdout() == ""
  })
}

test "during a long turn, watch retries a notice and heeds what's accepted or reopened" {
  with_sentry(() => {
    write_two_alerts()
    script_notices(6)
    script(["build"], "", delay: 30m)
    Exec.register("sh", notice_taking(1s, code: 1), ["notify"])
    process = start_sentry("watch")
    wait(30s)
    expect notices() == [culprit_notice, range_notice]
    expect sentry("accept --revision 2 --reason why").exit_code == 0
    Exec.register("sh", notice_taking(1s), ["notify"])
    wait(3m)
    expect notices()[2..] == [range_notice] and sentry("alerts").stdout == range_notice
    expect sentry("reopen --revision 2").exit_code == 0
    wait(1m)
    expect notices()[3..] == [culprit_notice]
    expect builds_on("arm") == ["6"] and builds_on("x86") == ["6"]
    process.signal(:kill)
  })
}

test "a slow notice holds up no machine and no poll, and the next heeds what happened meanwhile" {
  with_sentry(() => {
    write_two_alerts()
    script_notices(5)
    patient = `"list", "notify": "notify", "poll_timeout_seconds": 3600`
    write_file("sentry.json", two_machines.replace(`"list"`, patient))
    Exec.register_once("sh", notice_taking(10m), ["notify"])
    process = start_sentry("watch")
    wait(30s)
    expect sentry("accept --after 3 --revision 5 --machine arm --reason why").exit_code == 0
    script(["measure", "x86", "6"], "sort 240\nhash 80\n")
    script(["list"], "5\n6\n")
    wait(5m)
    expect builds_on("arm").has("6") and builds_on("x86").has("6")
    wait(10m)
    expect notices() == [culprit_notice] and sentry("alerts").stdout == culprit_notice
    process.signal(:kill)
  })
}

test "during a long turn, a notice blames nobody whose predecessor has just been listed" {
  with_sentry(() => {
    script_notices(1)
    for at, (revision, time) in [(3, 120), (1, 100), (3, 120), (1, 100)] {
      write_turn("arm/{at + 1}.json", "arm", revision, time)
    }

    script(["list"], "1\n3\n4\n")
    script(["build"], "", delay: 30m)
    Exec.register("sh", notice_taking(1s, code: 1), ["notify"])
    process = start_sentry("watch")
    wait(30s)
    expect notices() == ["culprit: r3\n  arm sort: 20.0% slower (100 -> 120)\n"]
    script(["list"], "1\n2\n3\n4\n", delay: 0s)
    wait(5m)
    expect notices().size == 1
    process.signal(:kill)
  })
}

test "a range is an alert during its second look, but the notice waits and names the culprit" {
  with_sentry(() => {
    script_notices(3)
    write_file("sentry.json", one_machine.replace(`"list"`, `"list", "notify": "notify"`))
    for at, (revision, time) in [(3, 1080), (1, 1000), (3, 1080), (2, 1040), (1, 1000)] {
      write_turn("m/{at + 1}.json", "m", revision, time)
    }

    script(["build"], "", delay: 10m)
    script(["measure"], "sort 1000\n")
    script(["measure", "3"], "sort 1080\n")
    process = start_sentry("watch")
    wait(5m)
    change = "  m sort: 8.0% slower (1000 -> 1080)\n"
    expect sentry("alerts").stdout == "narrowest range: after r1, up to r3 (2 revisions)\n{change}"
    wait(1h)
    expect notices() == ["culprit: r3\n{change}"]
    process.signal(:kill)
  })
}
