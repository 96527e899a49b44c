// Runs the real main on a simulated machine. The tests of each feature are in scenes/, which has
// two files of helpers: fake_library and saved_turns.
import server/scenarios { CommandResult, run_command, start_command, write_file }

with scenarios

pub const one_machine =
  `{"revisions": "list", "machines": [{"name": "m", "build": "build", "measure": "measure"}]}`

pub const two_machines = """
  \{"revisions": "list", "machines": [
    \{"name": "arm", "build": "build", "measure": "measure", "reachable": "ping"},
    \{"name": "x86", "build": "build", "measure": "measure"}]}
  """

pub fn with_sentry(scene: fn()) {
  scenarios.run(main, autostart: false, files: [("sentry.json", two_machines)], scene)
}

pub fn sentry(command: Str) -> CommandResult {
  run_command("{command} --config sentry.json --state state")
}

pub fn start_sentry(command: Str) -> scenarios.HostProcess {
  start_command("{command} --config sentry.json --state state")
}

test "a bad config is refused with its reason" {
  with_sentry(() => {
    for (from, to, reason) in [
      (`"x86"`, `"ARM"`, "different names"),
      (`"x86"`, `"../x86"`, "letters, digits"),
      (`"list"`, `" "`, "must be a shell command"),
      (`"list"`, `"list", "poll_seconds": 0`, "must be above 0"),
      (`"list"`, `"list", "pol_seconds": 1`, "pol_seconds"),
      (`"list"`, `"list", "policy": {"min_runs": 11}`, "min_runs is above max_runs"),
      (`"list"`, `"list", "policy": {"max_wait_turns": 0}`, "max_wait_turns"),
      (`"list"`, `"list", "skip_markers": ["[docs]", " "]`, "skip_markers"),
      (`"list"`, `"list", "skip_markers": [""]`, "can't be blank"),
      (`"list"`, `"list", "skip_markers": "[docs]"`, "skip_markers"),
    ] {
      write_file("sentry.json", two_machines.replace(from, to))
      refusal = sentry("report")
      expect refusal.exit_code == 2 and refusal.stderr.contains(reason)
    }
  })
}
