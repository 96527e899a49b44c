// What `alerts` prints of a machine whose newest revisions hang.
import server/scenarios { CommandResult, write_file }
import ../helpers { listing_of, numbers }
import ../main { sentry, two_machines, with_sentry }
import ./fake_library { list_up_to, notices, script, script_culprit, script_notices, set_markers }
import ./saved_turns { Hardware, Listed, write_history, write_outcome, write_turn }

with scenarios

// How a turn ends, as it's saved, and in the report's words if it hung.
table Ending  | outcome: Str                                         | hang: Str? {
  timed       | `{"measured":{"sort":[100,100,100]}}`                | none
  broken      | `{"failed":{"kind":"build","detail":"exit code 2"}}` | none
  crashed     | `{"failed":{"kind":"measure","detail":"exit code 1"}}` | none
  build_hangs | `{"failed":{"kind":"hang","detail":"the build was killed"}}` | "hung: the build was killed"
  run_hangs   | `{"failed":{"kind":"hang","detail":"a run was killed"}}` | "hung: a run was killed"
}

data Try { machine: Hardware, revision: Listed, ending: Ending }

fn write_try(number: Int, tried: Try) {
  name = tried.machine.name
  write_outcome("{name}/{number}.json", name, tried.revision, tried.ending.outcome)
}

// Goes by README.md's words.
fn stuck_line(machine: Hardware, tries: [Try]) -> Text? {
  own = tries.filter(tried => tried.machine == machine)
  for revision in 1..=4 {
    if own.any(tried => tried.revision >= revision and tried.ending is :timed) { continue }
    latest = own.last_where(tried => tried.revision == revision) else continue
    if latest.ending.hang is some(words) { return "{machine.name} is stuck: r{revision} {words}\n" }
  }

  none
}

test "alerts names a machine whose newest revisions hang, until it measures a newer one" {
  with_sentry(() => {
    script_culprit(9, newest: 4)
    for revision in [3, 4] { script(["measure", "{revision}"], "", delay: 24h) }
    expect sentry("once").stdout == """
      m: measured 2 of 4 revisions, up to r2
        no slowdowns
        the newest revision failed: r4 hung: a run was killed after 600s

      """
    expect sentry("alerts") == CommandResult {
      exit_code: 3,
      stdout: "m is stuck: r3 hung: a run was killed after 600s\n",
    }

    list_up_to(5)
    expect sentry("once").stdout == "m: measured 3 of 5 revisions, up to r5\n  no slowdowns\n"
    expect sentry("alerts") == CommandResult { stdout: "no alerts\n" }
  })
}

test "alerts gives the all-clear just when no machine is stuck, however the turns end" (
  tries: [Try; 8],
  marked: Listed?,
) {
  with_sentry(() => {
    set_markers(`"[docs]"`, two_machines)
    write_file("state/revisions.txt", listing_of(numbers(1, 4), [marked else 0]))
    for at, tried in tries {
      write_try(at + 1, tried)
      stuck = Hardware.all.filter_map(machine => stuck_line(machine, tries[..=at])).join("")
      expect sentry("alerts")
        == if stuck.is_empty() {
          CommandResult { stdout: "no alerts\n" }
        } else {
          CommandResult { exit_code: 3, stdout: stuck }
        }
    }
  })
}

test "a stuck machine comes between the alerts and the count, with no notice or acceptance" {
  with_sentry(() => {
    write_history("arm", "sort 100 120")
    script_notices(4)
    write_file("state/revisions.txt", "1\n2\n3\n4\n")
    write_turn("x86/1.json", "x86", 1, 100)
    write_turn("x86/2.json", "x86", 2, 150)
    write_try(5, Try { machine: :arm, revision: 4, ending: :run_hangs })
    write_try(3, Try { machine: :x86, revision: 3, ending: :build_hangs })
    alert = "culprit: r2\n  arm sort: 20.0% slower (100 -> 120)\n"
    rest = """
      arm is stuck: r4 hung: a run was killed
      x86 is stuck: r3 hung: the build was killed
      unconfirmed: 1

      """
    expect sentry("alerts") == CommandResult { exit_code: 3, stdout: alert + rest }

    script(["build"], "", delay: 24h)
    expect sentry("once").exit_code == 0 and notices() == [alert]
    expect sentry("accept --revision 3 --reason why").exit_code == 1
    expect sentry("accept --revision 2 --reason why").exit_code == 0
    still_stuck = sentry("alerts")
    expect still_stuck.exit_code == 3 and still_stuck.stdout.starts_with("arm is stuck: r3 hung")
  })
}
