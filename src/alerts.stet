// Gathers every machine's outstanding slowdowns under their verdicts, and names the stuck machines.
import ./history { History }
import ./ledger { Ledger }
import ./regressions { Regression, Verdict }
import ./report
import ./revisions { Revision }

// The outstanding slowdowns that have one verdict.
pub type Alert = List<Regression> where not it.is_empty()

pub fn not_covered(found: [Regression], dealt_with: Ledger) -> List<Regression> {
  claim result == found.filter(regression => not dealt_with.has_row_for(regression.scope))

  found.filter(regression => not dealt_with.covers(regression.scope))
}

// Returns the alerts by slow end, and then by fewest suspects. Each keeps its slowdowns in order.
pub fn of(found: [Regression]) -> List<Alert> {
  claim are_alerts_of(result, found)
  claim every regression in found {
    regression.verdict is :unconfirmed or any alert in result { alert.has(regression) }
  }

  groups = found.group_by(regression => regression.verdict)
  prove every verdict, group in groups { group[0].verdict == verdict }
  prove every verdict, group in groups { group == found.filter(each => each.verdict == verdict) }
  var gathered = List<Alert>()
  for verdict, alert in groups {
    invariant every done in gathered {
      groups.get(done[0].verdict) == done and done[0].verdict is not :unconfirmed
    }

    invariant every each: Verdict {
      gathered.count(done => done[0].verdict == each)
        == if groups.has(each) and not _rest.has(each) and each is not :unconfirmed { 1 } else { 0 }
    }

    if verdict is not :unconfirmed { gathered.push(alert) }
  }

  prove are_alerts_of(gathered, found)
  gathered.sort_by(alert => (alert[0].scope.slow_end(), alert[0].scope.suspects.size))
  gathered
}

// Each confirmed verdict has just one alert, which is all of its slowdowns and no others.
spec fn are_alerts_of(gathered: [Alert], open: [Regression]) -> Bool {
  every alert in gathered {
    alert[0].verdict is not :unconfirmed
      and alert == open.filter(each => each.verdict == alert[0].verdict)
  }
    and every regression in open {
      regression.verdict is :unconfirmed
        or gathered.count(alert => alert[0].verdict == regression.verdict) == 1
    }
}

pub fn text_of(alert: Alert) -> Text {
  lines = alert.map(each => "  {each.scope.machine} {each.scope.benchmark}: {each.change}")
  report.text_of([alert[0].verdict_line] + lines)
}

// Hangs can hide a slowdown, since they leave nothing to compare.
pub fn stuck_line(past: History) -> Text? {
  claim (result is none) == every revision: Revision { not past.is_stuck_at(revision) }

  "{past.machine} is stuck: {try report.failure_line(past, try past.stuck_at())}"
}

// What the `alerts` command prints.
pub data Summary { alerts: List<Alert>, stuck_lines: List<Text>, unconfirmed: Size }

pub fn Summary.of(found: [Regression], stuck_lines: [Text], accepted: Ledger) -> Summary {
  claim result.stuck_lines == stuck_lines
  claim are_alerts_of(result.alerts, found.filter(each => not accepted.has_row_for(each.scope)))

  // A slowdown is never hidden if one of its suspects wasn't accepted for its machine and
  // benchmark.
  claim every regression in found {
    regression.verdict is :unconfirmed
      or any alert in result.alerts { alert.has(regression) }
      or every suspect in regression.scope.suspects {
        any row in accepted.rows {
          row.machine == regression.scope.machine
            and row.benchmark == regression.scope.benchmark
            and accepted.has_suspect(row, suspect)
        }
      }
  }

  open = not_covered(found, accepted)
  unconfirmed = open.count(each => each.verdict is :unconfirmed)
  Summary { alerts: of(open), stuck_lines, unconfirmed }
}

pub fn Summary.is_all_clear(self) -> Bool { @alerts.is_empty() and @stuck_lines.is_empty() }

pub fn Summary.text(self) -> Text {
  listed = if @is_all_clear() {
    "no alerts\n"
  } else {
    @alerts.map(alert => text_of(alert)).join("") + report.text_of(@stuck_lines)
  }

  if @unconfirmed == 0 { listed } else { "{listed}unconfirmed: {@unconfirmed}\n" }
}
