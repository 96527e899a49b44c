// sentry report --config FILE --state FOLDER
import cli
import error
import io
import settings
import ./config { Config }
import ./report
import ./store { Journal }

// Benchmarks a library's newest revisions, and tracks each slowdown to the change that caused it.
data Sentry {
  config: cli.File,  // the JSON file that lists the machines and their commands
  state: cli.File,   // the folder that keeps the measurements
  command: Command,
}

type Command =
  | report  // print the culprits and ranges that have been found so far

Sentry is cli.Cli {
  config as "--config FILE", state as "--state FOLDER", command as "COMMAND"
}

fn print_report(setup: Config, state: Path) {
  if not io.exists(state) { fail error.other("there's no folder {state.display()}") }

  var sections = List<Text>()
  for machine in setup.machines {
    // A running sentry saves a revision before any turn on it, so the turns are read first.
    journal = Journal.load(state, machine.name)
    sections.push(report.for_machine(store.load_revisions(state), journal.past, setup.policy))
  }

  io.write_stdout(sections.join("\n"))
}

fn main() -> u8 {
  options = cli.read<Sentry>("sentry") catch e { return cli.report(e) }
  setup = settings.json_file<Config>(options.config.path()) catch e {
    return io.report(2, "sentry: {e}")
  }

  print_report(setup, options.state.path()) catch e { return io.report(1, "sentry: {e}") }
  0
}
