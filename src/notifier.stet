// Runs the `notify` command for the slowdowns that haven't been announced.
import system { unquoted_line }
import ./alerts { Alert }
import ./config { Config }
import ./ledger { Entry }
import ./regressions
import ./shell
import ./store

// Tries each notice that's due, in order. Returns whether they all succeeded.
pub fn announce_all(setup: Config, state: Path) -> Bool {
  command = setup.notify else return true
  found = setup.machines.flat_map(machine => regressions.load(state, machine.name, setup.policy))
  var all_succeeded = true
  for alert in alerts.of(alerts.not_covered(found, store.load_ledger(state, :announced))) {
    // Some may have been accepted during an earlier notice.
    due = Alert.of(alerts.not_covered(alert, store.load_ledger(state, :accepted))) else continue
    if not announce(due, command, setup.poll_timeout_seconds, state) { all_succeeded = false }
  }

  all_succeeded
}

// Returns false, having logged why, if the command didn't succeed.
fn announce(alert: Alert, command: Str, timeout: Duration, state: Path) -> Bool {
  notice = alerts.text_of(alert)
  match shell.run(command, [], timeout, keeps_output: false, input: notice) {
    :succeeded(_) => record(alert, state)
    :failed(detail) | :hung(detail) => {
      Log.line("couldn't notify of {alert[0].verdict_line}: {unquoted_line(detail)}")
      return false
    }
  }

  true
}

fn record(alert: Alert, state: Path) {
  added = alert.map(regression => Entry { scope: regression.scope, note: regression.verdict_line })
  _ = store.change_ledger(state, :announced, announced => announced.entries + added)
}
