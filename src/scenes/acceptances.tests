// The commands `accept` and `reopen`.
import server/scenarios { CommandResult, write_file }
import ../main { sentry, with_sentry }
import ./fake_library { script, script_culprit }
import ./saved_turns { write_history, write_turn, write_two_alerts }

with scenarios

const paths = "--config sentry.json --state state"

test "accept takes the slowdowns that match out of one alert, and the report gives the reason" {
  with_sentry(() => {
    write_two_alerts()
    expect sentry("accept --after 3 --revision 5 --reason 'A stronger hash'")
      == CommandResult { stdout: "accepted 2 slowdowns\n" }
    expect sentry("accept --revision 2 --machine arm --benchmark sort --reason 'Safety first'")
      == CommandResult { stdout: "accepted 1 slowdown\n" }
    expect sentry("alerts").stdout == """
      culprit: r2
        arm copy: 100.0% slower (10 -> 20)
        x86 sort: 20.0% slower (200 -> 240)

      """
    expect sentry("accept --revision 2 --reason 'The rest'").stdout == "accepted 2 slowdowns\n"
    expect sentry("alerts") == CommandResult { stdout: "no alerts\n" }
    expect sentry("report").stdout == """
      arm: measured 5 of 5 revisions, up to r5
        sort: 20.0% slower (100 -> 120)
          culprit: r2
          accepted: Safety first
        copy: 100.0% slower (10 -> 20)
          culprit: r2
          accepted: The rest
        hash: 20.0% slower (50 -> 60)
          narrowest range: after r3, up to r5 (2 revisions)
          accepted: A stronger hash

      x86: measured 5 of 5 revisions, up to r5
        sort: 20.0% slower (200 -> 240)
          culprit: r2
          accepted: The rest
        hash: 20.0% slower (80 -> 96)
          narrowest range: after r3, up to r5 (2 revisions)
          accepted: A stronger hash

      """
    expect sentry("accept --revision 2 --reason again").exit_code == 1
  })
}

test "accept saves nothing if nothing matches, or if an option is bad" {
  with_sentry(() => {
    write_two_alerts()
    for options in [
      "--revision 3",
      "--revision 5",
      "--after 1 --revision 2",
      "--after 2 --revision 5",
      "--after 3 --revision 4",
      "--revision 2 --machine z80",
      "--revision 2 --machine x86 --benchmark copy",
    ] {
      expect sentry("accept {options} --reason why")
        == CommandResult { exit_code: 1, stderr: "sentry: no outstanding slowdown matches\n" }
    }

    for reason in ["", " ", "\u{a0}", "a\nb", "a\tb", "a\u{7f}", "a\u{85}"] {
      refusal = sentry("accept --revision 2 --reason '{reason}'")
      expect refusal.exit_code == 2 and refusal.stderr.contains("--reason")
    }

    for options in ["--revision 2", "--reason why", "--revision r2 --reason why"] {
      expect sentry("accept {options}").exit_code == 2
    }

    expect scenarios.read_file("state/accepted.json") is none
  })
}

test "an acceptance survives its range splitting, and shows whatever the verdict or mark" {
  with_sentry(() => {
    write_history("arm", "sort 100 - 150")
    expect sentry("accept --after 1 --revision 3 --reason why").exit_code == 0
    write_turn("arm/7.json", "arm", 2, 120)
    expect sentry("alerts") == CommandResult { stdout: "no alerts\n" }
    write_file("state/revisions.txt", "1\n2\n3\n4\n5\n")
    write_turn("arm/8.json", "arm", 4, 150)
    write_turn("arm/9.json", "arm", 5, 120)
    expect sentry("report").stdout.lines()[1..7] == [
      "  sort: 20.0% slower (100 -> 120)",
      "    still confirming: after r1, up to r2 (1 revision)",
      "    accepted: why",
      "  sort: 25.0% slower (120 -> 150), since recovered",
      "    still confirming: after r2, up to r3 (1 revision)",
      "    accepted: why",
    ]
  })
}

test "an acceptance doesn't hide a revision that's listed inside its range later" {
  with_sentry(() => {
    script_culprit(2, newest: 3)
    script(["list"], "1\n3\n")
    expect sentry("once").stdout.contains("culprit: r3")
    expect sentry("accept --revision 3 --reason why").exit_code == 0
    script(["list"], "1\n2\n3\n")
    expect not sentry("once").stdout.contains("accepted")
    expect sentry("alerts").stdout == "culprit: r2\n  m sort: 20.0% slower (1000 -> 1200)\n"
    expect sentry("reopen --revision 2").exit_code == 1
  })
}

test "reopen withdraws just the acceptances that have the revision as a suspect" {
  suspect = each(4, 5)
  with_sentry(() => {
    write_two_alerts()
    before = sentry("alerts")
    expect sentry("accept --after 3 --revision 5 --reason why").exit_code == 0
    expect sentry("accept --revision 2 --benchmark copy --reason why").exit_code == 0
    expect sentry("reopen --revision 3")
      == CommandResult { exit_code: 1, stderr: "sentry: no acceptance has r3 as a suspect\n" }
    expect sentry("reopen --revision {suspect}")
      == CommandResult { stdout: "reopened 2 slowdowns\n" }
    expect sentry("reopen --revision {suspect}").exit_code == 1
    expect sentry("reopen --revision 2") == CommandResult { stdout: "reopened 1 slowdown\n" }
    expect sentry("alerts") == before
  })
}

test "simultaneous commands lose nothing that was accepted or reopened" {
  (first, second) = each(
    ("accept --revision 2 --reason why", "accept --revision 2 --reason same"),
    ("accept --revision 2 --reason why", "accept --revision 3 --reason other"),
    ("accept --revision 2 --reason why", "reopen --revision 4"),
    ("reopen --revision 4", "accept --revision 2 --reason why"),
  )
  with_sentry(() => {
    write_history("arm", "sort 100 120 150 200")
    expect sentry("accept --revision 4 --reason earlier").exit_code == 0
    scenarios.check_concurrent("{first} {paths}", "{second} {paths}", reads: ["report {paths}"])
  })
}

test "no crash loses what was accepted or reopened" {
  command = each("accept --revision 3 --reason why", "reopen --revision 2")
  with_sentry(() => {
    write_history("arm", "sort 100 120 150")
    expect sentry("accept --revision 2 --reason earlier").exit_code == 0
    scenarios.check_all_or_nothing("{command} {paths}", reads: ["report {paths}"])
  })
}
