// These tests run the real main on a simulated machine.
import server/scenarios { CommandResult, run_command, write_file }

const two_machines = """
  \{"revisions": "list", "machines": [
    \{"name": "arm", "build": "build", "measure": "measure", "reachable": "ping"},
    \{"name": "x86", "build": "build", "measure": "measure"}]}
  """

fn with_sentry(scene: fn()) {
  scenarios.run(main, autostart: false, files: [("sentry.json", two_machines)], scene)
}

fn sentry(command: Str) -> CommandResult {
  run_command("{command} --config sentry.json --state state")
}

fn write_turn(file: Str, machine: Str, revision: Int, time: Int) {
  outcome = `{"measured":{"sort":` + "[{time},{time},{time}]" + `}}`
  write_file(
    "state/machines/{file}",
    "\{\"machine\":\"{machine}\",\"revision\":{revision},\"outcome\":{outcome}}",
  )
}

test "the report is made from the saved turns, in the order of their numbers" with scenarios {
  with_sentry(() => {
    write_file("state/revisions.txt", "1 First\n2 Second\n")
    write_turn("arm/9.json", "arm", 2, 150)
    write_turn("arm/10.json", "arm", 1, 100)
    write_turn("arm/11.json", "arm", 2, 150)
    write_file("state/machines/arm/12.json.saving~", "\{")
    expect sentry("report") == CommandResult {
      stdout: """
        arm: measured 2 of 2 revisions, up to r2
          sort: 50.0% slower (100 -> 150)
            culprit: r2 Second

        x86: nothing measured yet

        """,
    }
  })
}

test "state that's missing, damaged or from another machine is refused" with scenarios {
  with_sentry(() => {
    expect sentry("report")
      == CommandResult { exit_code: 1, stderr: "sentry: there's no folder state\n" }
    write_turn("arm/1.json", "x86", 1, 100)
    expect sentry("report") == CommandResult {
      exit_code: 1,
      stderr: "sentry: \"state/machines/arm/1.json\": it was measured on another machine, x86\n",
    }

    write_turn("arm/1.json", "arm", 1, 0)
    damaged = sentry("report")
    expect damaged.exit_code == 1 and damaged.stderr.contains("arm/1.json")
  })
}

test "a bad config is refused with its reason" with scenarios {
  with_sentry(() => {
    for (from, to, reason) in [
      (`"x86"`, `"ARM"`, "different names"),
      (`"x86"`, `"../x86"`, "letters, digits"),
      (`"list"`, `" "`, "must be a shell command"),
      (`"list"`, `"list", "poll_seconds": 0`, "must be above 0"),
      (`"list"`, `"list", "pol_seconds": 1`, "pol_seconds"),
      (`"list"`, `"list", "policy": {"min_runs": 11}`, "min_runs is above max_runs"),
      (`"list"`, `"list", "policy": {"max_wait_turns": 0}`, "max_wait_turns"),
    ] {
      write_file("sentry.json", two_machines.replace(from, to))
      refusal = sentry("report")
      expect refusal.exit_code == 2 and refusal.stderr.contains(reason)
    }
  })
}
