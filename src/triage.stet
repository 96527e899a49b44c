// The commands for going through the alerts. They don't take the sentry's lock.
import cli
import error
import io
import ./alerts { Summary }
import ./config { Config }
import ./history { History }
import ./ledger { Entry, Ledger }
import ./regressions { Regression, Verdict }
import ./revisions { Revision, Revisions }
import ./store { Snapshot }

// Returns whether there are any, or a machine is stuck.
pub fn print_alerts(setup: Config, state: Path) -> Bool {
  var found = List<Regression>(), stuck_lines = List<Text>()
  for_each_machine(setup, state, (list, past) => {
    found.append(regressions.of(list, past, setup.policy))
    if alerts.stuck_line(past) is some(line) { stuck_lines.push(line) }
  })

  summary = Summary.of(found, stuck_lines, store.load_ledger(state, :accepted))
  io.write_stdout(summary.text())
  not summary.is_all_clear()
}

pub type Reason = Text
  where not it.is_blank() and not it.has_controls(), "can't be blank or have a control character"

pub data Accept {
  revision: Revision,  // the culprit, or the slow end of the range
  after: Revision?,    // the fast end of the range
  machine: Text?,      // accept only this machine's slowdowns
  benchmark: Text?,    // accept only this benchmark's slowdowns
  reason: Reason,      // what the report is to say of them
}

pub Accept is cli.Cli {
  revision as "--revision N",
  after as "--after M",
  machine as "--machine NAME",
  benchmark as "--benchmark NAME",
  reason as "--reason TEXT"
}

pub fn accept(setup: Config, state: Path, request: Accept) {
  var found = List<Regression>()
  for_each_machine(
    setup,
    state,
    (list, past) => found.append(regressions.of(list, past, setup.policy)),
  )
  rows = store.change_ledger(state, :accepted, accepted => {
    added = request.acceptances(found, accepted)
    if added.is_empty() { fail error.other("no outstanding slowdown matches") }
    accepted.plus(added)
  })

  io.write_stdout("accepted {counted(rows.after - rows.before)}\n")
}

fn Accept.acceptances(self, found: [Regression], accepted: Ledger) -> List<Entry> {
  // Nothing is accepted beyond the slowdowns that were asked for.
  claim every entry in result {
    entry.note == @reason
      and (@machine is none or @machine == entry.scope.machine)
      and (@benchmark is none or @benchmark == entry.scope.benchmark)
      and any regression in found {
        regression.scope == entry.scope and match regression.verdict {
          :culprit(revision) => @after is none and @revision == revision
          :range(after, up_to) => @after == after and @revision == up_to
          :unconfirmed => false
        }
      }
  }

  chosen = alerts.not_covered(found.filter(regression => @matches(regression)), accepted)
  chosen.map(regression => Entry { scope: regression.scope, note: @reason })
}

fn Accept.matches(self, regression: Regression) -> Bool {
  wanted: Verdict = if @after is some(after) {
    :range(after, @revision)
  } else {
    :culprit(@revision)
  }

  regression.verdict == wanted
    and (@machine is none or @machine == regression.scope.machine)
    and (@benchmark is none or @benchmark == regression.scope.benchmark)
}

pub data Reopen {
  revision: Revision,  // a suspect of the acceptances to withdraw
}

pub Reopen is cli.Cli { revision as "--revision N" }

pub fn reopen(setup: Config, state: Path, request: Reopen) {
  // State that `report` would refuse is refused here too.
  for_each_machine(setup, state, (_, _) => {})
  rows = store.change_ledger(state, :accepted, accepted => {
    kept = accepted.without_suspect(request.revision)
    if kept.rows.size == accepted.rows.size {
      fail error.other("no acceptance has r{request.revision} as a suspect")
    }

    kept
  })

  io.write_stdout("reopened {counted(rows.before - rows.after)}\n")
}

// Scripts may read this, so a large number has no commas.
fn counted(count: Int) -> Text {
  if count == 1 { "1 slowdown" } else { "{count} slowdowns" }
}

// A long history is large, so just one machine's is loaded at a time.
fn for_each_machine(setup: Config, state: Path, visit: fn(Revisions, History)) {
  store.check_exists(state)
  for machine in setup.machines {
    saved = Snapshot.load(state, machine.name, setup.skip_markers)
    visit(saved.list, saved.journal.past)
  }
}
