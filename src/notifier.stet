// Runs the `notify` command for the slowdowns that haven't been announced.
import system { unquoted_line }
import tasks
import ./alerts { Alert }
import ./config { Config }
import ./ledger { Entry, Ledger }
import ./poller { Board }
import ./regressions { Regression, Verdict }
import ./shell
import ./store { LedgerFile, Snapshot }

// It works from the state folder, as `alerts` does, so it needn't wait for a machine's turn to end.
type Notifier { state: Path, surveys: Map<Text, Survey> = Map() }

// One machine's regressions that are ready for a notice. A long history is slow to load, so they're
// kept until the machine has another turn or the list changes.
data Survey { turn_count: Size, list_version: Int, ready: List<Regression> }

// Returns whether every notice succeeded.
pub fn announce_once(setup: Config, state: Path) -> Bool {
  upgrade_ledgers(setup, state)
  var notifier = Notifier { state }
  notifier.announce_all(setup)
}

pub fn keep_announcing(setup: Config, state: Path) {
  upgrade_ledgers(setup, state)
  var notifier = Notifier { state }
  loop {
    _ = notifier.announce_all(setup)
    if tasks.sleep(setup.poll_seconds) is not :woke { return }
  }
}

// The ledgers are read again and again for notices, and one in the older format can take seconds
// each time. So they're saved in today's format first, unless no notices are sent.
fn upgrade_ledgers(setup: Config, state: Path) {
  if setup.notify is none { return }
  for file in LedgerFile.all { store.upgrade_ledger(state, file) }
}

// Tries each notice that's due, in order. Returns whether they all succeeded.
fn Notifier.announce_all(edit self, setup: Config) -> Bool {
  command = setup.notify else return true
  announced = store.load_ledger(@state, :announced)
  var all_succeeded = true
  for alert in alerts.of(@due(setup, announced)) {
    // Turns, acceptances and reopenings go on during the earlier notices.
    latest = Alert.of(@due(setup, announced, only: alert[0].verdict)) else continue
    if not announce(latest, command, setup.poll_timeout_seconds, @state) { all_succeeded = false }
  }

  all_succeeded
}

// Returns the outstanding slowdowns that haven't been announced, or only those with one verdict.
fn Notifier.due(
  edit self,
  setup: Config,
  announced: Ledger,
  only: Verdict? = none,
) -> List<Regression> {
  var found = List<Regression>()
  for machine in setup.machines {
    @refresh(machine.name, setup)
    ready = @surveys[machine.name].ready
    found.append(ready.filter(regression => only is none or only == regression.verdict))
  }

  alerts.not_covered(alerts.not_covered(found, announced), store.load_ledger(@state, :accepted))
}

fn Notifier.refresh(edit self, machine: Str, setup: Config) {
  // These are read first, so that a change during the load is noticed next time.
  (turn_count, list_version) = (store.count_turns(@state, machine), Board.version())
  if @surveys.get(machine) is some(last)
      and last.turn_count == turn_count
      and last.list_version == list_version {
    return
  }

  saved = Snapshot.load(@state, machine, setup.skip_markers)
  var ready = regressions.of(saved.list, saved.journal.past, setup.policy)
  ready.retain(regression => is_ready(regression))
  @surveys[machine] = Survey { turn_count, list_version, ready }
}

// A range's announcement would cover its culprit, so it waits for a turn that may name one.
fn is_ready(regression: Regression) -> Bool {
  regression.verdict is not :unconfirmed and regression.is_settled
}

// Returns false, having logged why, if the command didn't succeed.
fn announce(alert: Alert, command: Str, timeout: Duration, state: Path) -> Bool {
  // Slowdowns are recorded only once the command has succeeded with their notice as its input.
  claim before record(announced, _) {
    announced == alert
      and last shell.run(line, _, _, _, input) returned :succeeded(_)
      and line == command
      and input == alerts.text_of(announced).bytes
  }

  claim if succeeds { result == (record returned _) }

  notice = alerts.text_of(alert)
  match shell.run(command, [], timeout, keeps_output: false, input: notice) {
    :succeeded(_) => record(alert, state)
    :failed(detail) | :hung(detail) => {
      Log.line("couldn't notify of {alert[0].verdict_line}: {unquoted_line(detail)}")
      return false
    }
  }

  true
}

fn record(alert: Alert, state: Path) {
  added = alert.map(regression => Entry { scope: regression.scope, note: regression.verdict_line })
  _ = store.change_ledger(state, :announced, announced => announced.plus(added))
}
