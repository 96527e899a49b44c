// sentry (watch | once | report | alerts | accept | reopen) --config FILE --state FOLDER
import cli
import error
import io
import settings
import sockets
import tasks
import ./config { Config }
import ./history { History }
import ./notifier
import ./poller { Board, Noticeboard }
import ./report
import ./shell
import ./store { Journal, Snapshot }
import ./triage { Accept, Reopen }
import ./worker { Worker }

// A timing gets into a history only from a saved turn, or from the worker that has just taken it.
claim never uses History.add except [Journal.load, Journal.record]
claim never uses Journal.record except [Worker.work_until_paused]

// A ledger is changed only by `accept`, by `reopen`, or after a notice has succeeded.
claim never uses store.change_ledger except [triage.accept, triage.reopen, notifier.record]
claim never uses notifier.record except [notifier.announce]

// Besides the config's commands, only these write a file. The ledgers' upgrade saves just what it
// read.
claim never uses files except [
  files.read,
  shell.run,
  store.lock,
  store.save_revisions,
  Journal.record,
  store.change_ledger,
  store.upgrade_ledger,
]

// Benchmarks a library's newest revisions, and tracks each slowdown to the change that caused it.
data Sentry {
  config: cli.File,  // the JSON file that lists the machines and their commands
  state: cli.File,   // the folder that keeps the measurements
  command: Command,
}

type Command =
  | watch(Work)     // keep polling and measuring until stopped
  | once(Work)      // poll once, work until every machine is idle, and print the report
  | report          // print the culprits and ranges that have been found so far
  | alerts          // print the outstanding slowdowns and stuck machines, and exit with 3 if any
  | accept(Accept)  // accept the slowdowns in one alert
  | reopen(Reopen)  // withdraw every acceptance that has a revision as a suspect

data Work {
  retry_failed: Bool,  // give the revisions that failed in earlier runs a fresh start
}

Work is cli.Cli

Sentry is cli.Cli {
  config as "--config FILE", state as "--state FOLDER", command as "COMMAND"
}

fn print_report(setup: Config, state: Path) {
  // Each machine gets one section, which is made from its own history alone.
  claim before report.for_machine(_, past, _, _, policy) {
    setup.machines.get(report.for_machine.calls.size)?.name == past.machine
      and policy == setup.policy
  }

  claim if succeeds { report.for_machine.calls.size == setup.machines.size }
  claim if succeeds {
    io.printed() == report.for_machine.calls.map(call => call.result else "").join("\n")
  }

  store.check_exists(state)
  accepted = store.load_ledger(state, :accepted)

  var sections = List<Text>()
  for machine in setup.machines {
    invariant sections == report.for_machine.calls.map(call => call.result else "")

    Snapshot { journal, list } = Snapshot.load(state, machine.name, setup.skip_markers)
    line = journal.line(setup.policy.max_wait_turns)
    sections.push(report.for_machine(list, journal.past, line, accepted, setup.policy))
  }

  io.write_stdout(sections.join("\n"))
}

fn load_workers(setup: Config, state: Path, work: Work) -> List<Worker> {
  setup.machines.map(machine => Worker.load(setup, machine, state, work.retry_failed))
}

// Ends only when it's canceled, or when one of its tasks fails.
fn watch(setup: Config, state: Path, work: Work) {
  _lock = store.lock(state)
  var workers = load_workers(setup, state, work)
  with Board = Noticeboard(store.load_revisions(state, setup.skip_markers)) {
    // If this gives no list, the machines carry on with the saved one.
    _ = poller.poll(setup, state)
    _ = tasks.all(
      () => tasks.each(edit workers, (_, worker) => worker.keep_working(setup)),
      () => poller.keep_polling(setup, state),
      () => notifier.keep_announcing(setup, state),
    )
  }
}

fn run_once(setup: Config, state: Path, work: Work) {
  _lock = store.lock(state)
  var workers = load_workers(setup, state, work)
  all_announced = with Board = Noticeboard(store.load_revisions(state, setup.skip_markers)) {
    if not poller.poll(setup, state) { fail error.other("there's no list of revisions to work on") }
    tasks.each(edit workers, (_, worker) => { _ = worker.work_until_paused(setup) })
    notifier.announce_once(setup, state)
  }

  print_report(setup, state)
  if workers.any(worker => worker.is_down) { fail error.other("a machine was unreachable") }
  if not all_announced { fail error.other("a notice failed") }
}

fn run(command: Command, setup: Config, state: Path) -> u8 {
  match command {
    :watch(work) => watch(setup, state, work)
    :once(work) => run_once(setup, state, work)
    :report => print_report(setup, state)
    :alerts => if triage.print_alerts(setup, state) { return 3 }
    :accept(request) => triage.accept(setup, state, request)
    :reopen(request) => triage.reopen(setup, state, request)
  }

  0
}

fn main() -> u8 {
  options = cli.read<Sentry>("sentry") catch e { return cli.report(e) }
  setup = settings.json_file<Config>(options.config.path()) catch e {
    return io.report(2, "sentry: {e}")
  }

  // A signal cancels the work, which then needs long enough to stop its commands.
  (exit_code, received) = sockets.until_signal([:int, :term, :hup], shell.grace * 3, () => {
    run(options.command, setup, options.state.path()) catch e {
      if tasks.is_canceled() { 1 } else { io.report(1, "sentry: {e}") }
    }
  })

  if received is some(signal) { Signals.exit_with_signal(signal) }
  exit_code
}
