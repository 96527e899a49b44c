// What `alerts` prints of the slowdowns.
import server/scenarios { CommandResult, write_file }
import ../helpers { listing_of, numbers }
import ../main { one_machine, sentry, two_machines, with_sentry }
import ./saved_turns { Hardware, Listed, write_history, write_turn }

with scenarios

// A benchmark's times from r1 to r4, and the ends of its slowdowns that haven't recovered.
table Course | times: Str    | unmended: List<(Int, Int)> {
  early      | "10 20 20 20" | [(1, 2)]
  twice      | "10 20 40 40" | [(1, 2), (2, 3)]
  hidden     | "10 - 20 20"  | [(1, 3)]
  mixed      | "10 20 - 40"  | [(1, 2), (2, 4)]
  mended     | "10 20 20 10" | []
}

type Benchmark = hash | sort
data Known { machine: Hardware, benchmark: Benchmark, ends: (Int, Int), change: Text }

// `like` picks the slowdown whose verdict is given.
type Decision = accept(like: u8, machine: Hardware?, benchmark: Benchmark?) | reopen(Listed)

fn expected_alerts(outstanding: [Known]) -> CommandResult {
  if outstanding.is_empty() { return CommandResult { stdout: "no alerts\n" } }
  var stdout = ""
  for (ends, verdict) in [
    ((1, 2), "culprit: r2"),
    ((2, 3), "culprit: r3"),
    ((1, 3), "narrowest range: after r1, up to r3 (2 revisions)"),
    ((2, 4), "narrowest range: after r2, up to r4 (2 revisions)"),
  ] {
    for at, known in outstanding.filter(one => one.ends == ends) {
      if at == 0 { stdout.add("{verdict}\n") }
      stdout.add("  {known.machine.name} {known.benchmark.name}: {known.change}\n")
    }
  }

  CommandResult { exit_code: 3, stdout }
}

fn write_courses(courses: [[Course; 2]; 2]) -> List<Known> {
  var written = List<Known>()
  for machine in Hardware.all {
    [hash, sort] = courses[Int(machine)]
    write_history(machine.name, "sort {sort.times}\nhash {hash.times}")
    for (benchmark, course) in [(Benchmark.hash, hash), (Benchmark.sort, sort)] {
      times = course.times.words().list()
      for ends in course.unmended {
        change = "100.0% slower ({times[ends.0 - 1]} -> {times[ends.1 - 1]})"
        written.push(Known { machine, benchmark, ends, change })
      }
    }
  }

  written
}

fn expect_count(command: Str, verb: Str, count: Int) {
  outcome = sentry(command)
  expect outcome.exit_code == if count == 0 { 1 } else { 0 }
  expect outcome.stdout
    == if count == 0 { "" } else { "{verb} {count.with_noun("slowdown", "slowdowns")}\n" }
}

test "alerts go by slow end and then by fewest suspects, and lines by machine and then by name" {
  with_sentry(() => {
    write_file("sentry.json", two_machines.replace("arm", "z80"))
    write_history("z80", "wide 100 - - 110\nsort 100 120 120 120\ncopy 100 200 200 300")
    write_history("x86", "hash 100 100 - 150\nadd 10 11 11 11")
    write_history("retired", "sort 100 100 500 500")
    expect sentry("alerts") == CommandResult {
      exit_code: 3,
      stdout: """
        culprit: r2
          z80 copy: 100.0% slower (100 -> 200)
          z80 sort: 20.0% slower (100 -> 120)
          x86 add: 10.0% slower (10 -> 11)
        culprit: r4
          z80 copy: 50.0% slower (200 -> 300)
        narrowest range: after r2, up to r4 (2 revisions)
          x86 hash: 50.0% slower (100 -> 150)
        narrowest range: after r1, up to r4 (3 revisions)
          z80 wide: 10.0% slower (100 -> 110)

        """,
    }
  })
}

test "alerts leaves out what has recovered, and counts what's unconfirmed" {
  with_sentry(() => {
    write_history("arm", "sort 100 120 120 100")
    expect sentry("alerts") == CommandResult { stdout: "no alerts\n" }
    write_turn("x86/1.json", "x86", 1, 100)
    write_turn("x86/2.json", "x86", 2, 150)
    write_turn("x86/3.json", "x86", 3, 150)
    expect sentry("alerts") == CommandResult { stdout: "no alerts\nunconfirmed: 1\n" }

    write_history("arm", "sort 100 120 120 120")
    alert = "culprit: r2\n  arm sort: 20.0% slower (100 -> 120)\n"
    expect sentry("alerts") == CommandResult { exit_code: 3, stdout: "{alert}unconfirmed: 1\n" }
    write_turn("x86/4.json", "x86", 4, 100)
    expect sentry("alerts") == CommandResult { exit_code: 3, stdout: alert }
  })
}

test "a title can't add a line to an alert" {
  with_sentry(() => {
    write_history("arm", "sort 100 120")
    write_file("state/revisions.txt", "1\n2 Tidy\rno alerts\n")
    expect sentry("alerts").stdout
      == "culprit: r2 Tidy\u{fffd}no alerts\n  arm sort: 20.0% slower (100 -> 120)\n"
  })
}

test "the commands for alerts fail as report does" {
  command = each("alerts", "accept --revision 2 --reason why", "reopen --revision 2")
  with_sentry(() => {
    expect sentry(command).exit_code == 1 and sentry(command) == sentry("report")
    for (file, exit_code) in [
      ("state/machines/arm/1.json", 1),
      ("state/revisions.txt", 1),
      ("sentry.json", 2),
    ] {
      write_history("arm", "sort 100 120")
      write_file(file, "oops")
      expect sentry(command).exit_code == exit_code and sentry(command) == sentry("report")
    }
  })
}

test "alerts agrees with a plain model, whatever is accepted and reopened" (
  courses: [[Course; 2]; 2],
  decisions: [Decision; 5],
) {
  with_sentry(() => {
    all = write_courses(courses)
    var accepted = List<Known>()
    for decision in decisions {
      match decision {
        :accept(like, machine, benchmark) => {
          (good, bad) = if all.is_empty() { (1, 2) } else { all[Int(like) % all.size].ends }
          var command = "accept --reason why --revision {bad}"
          if bad - good > 1 { command.add(" --after {good}") }
          if machine is some(only) { command.add(" --machine {only.name}") }
          if benchmark is some(only) { command.add(" --benchmark {only.name}") }
          chosen = all.filter(known => {
            known.ends == (good, bad)
              and (machine is none or machine == known.machine)
              and (benchmark is none or benchmark == known.benchmark)
              and not accepted.has(known)
          })

          expect_count(command, "accepted", chosen.size)
          accepted.append(chosen)
        }
        :reopen(revision) => {
          kept = accepted.filter(known => not (known.ends.0 < revision <= known.ends.1))
          expect_count("reopen --revision {revision}", "reopened", accepted.size - kept.size)
          accepted = kept
        }
      }

      expect sentry("alerts") == expected_alerts(all.filter(known => not accepted.has(known)))
    }
  })
}

test "slowdowns that are still being narrowed or are queued are counted, and raise no alert" {
  with_sentry(() => {
    write_file("sentry.json", one_machine)
    write_file("state/revisions.txt", listing_of(numbers(1, 10)))
    for at, (revision, time) in [(4, 1200), (7, 1500), (10, 1800), (1, 1000)] {
      write_turn("m/{at + 1}.json", "m", revision, time)
    }

    expect sentry("report") == CommandResult {
      stdout: """
        m: measured 4 of 10 revisions, up to r10
          sort: 20.0% slower (1000 -> 1200)
            still narrowing: after r1, up to r4 (3 revisions)
          sort: 25.0% slower (1200 -> 1500)
            still narrowing: after r4, up to r7 (3 revisions)
          sort: 20.0% slower (1500 -> 1800)
            seen only once: after r7, up to r10 (3 revisions), queued

        """,
    }

    expect sentry("alerts") == CommandResult { stdout: "no alerts\nunconfirmed: 3\n" }
  })
}
