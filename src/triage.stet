// The commands for going through the alerts. They don't take the sentry's lock.
import io
import ./alerts { Summary }
import ./config { Config }
import ./regressions { Regression }
import ./store

// Returns whether there are any.
pub fn print_alerts(setup: Config, state: Path) -> Bool {
  summary = Summary.of(load_regressions(setup, state))
  io.write_stdout(summary.text())
  not summary.alerts.is_empty()
}

fn load_regressions(setup: Config, state: Path) -> List<Regression> {
  store.check_exists(state)
  setup.machines.flat_map(machine => regressions.load(state, machine.name, setup.policy))
}
