// Gathers every machine's outstanding slowdowns under their verdicts.
import ./ledger { Ledger }
import ./regressions { Regression }
import ./report

// The outstanding slowdowns that have one verdict.
pub type Alert = List<Regression> where not it.is_empty()

pub fn not_covered(found: [Regression], dealt_with: Ledger) -> List<Regression> {
  found.filter(regression => not dealt_with.covers(regression.scope))
}

// Returns the alerts by slow end, and then by fewest suspects. Each keeps its slowdowns in order.
pub fn of(found: [Regression]) -> List<Alert> {
  confirmed = found.filter(regression => regression.verdict is not :unconfirmed)
  var gathered = List<Alert>()
  for _, alert in confirmed.group_by(regression => regression.verdict) { gathered.push(alert) }
  gathered.sort_by(alert => (alert[0].scope.slow_end(), alert[0].scope.suspects.size))
  gathered
}

pub fn text_of(alert: Alert) -> Text {
  lines = alert.map(each => "  {each.scope.machine} {each.scope.benchmark}: {each.change}")
  report.text_of([alert[0].verdict_line] + lines)
}

// What the `alerts` command prints.
pub data Summary { alerts: List<Alert>, unconfirmed: Size }

pub fn Summary.of(found: [Regression], accepted: Ledger) -> Summary {
  open = not_covered(found, accepted)
  Summary { alerts: of(open), unconfirmed: open.count(each => each.verdict is :unconfirmed) }
}

pub fn Summary.text(self) -> Text {
  listed = if @alerts.is_empty() {
    "no alerts\n"
  } else {
    @alerts.map(alert => text_of(alert)).join("")
  }

  if @unconfirmed == 0 { listed } else { "{listed}unconfirmed: {@unconfirmed}\n" }
}
